const minor = Message { bulletin: 1, rises: 0, level: :minor, arrival: Moment.epoch() + 10h }
const major = Message { bulletin: 2, rises: 1, level: :major, arrival: Moment.epoch() + 10h }

fn at(elapsed: Duration, message: Message = minor) -> Situation {
  Situation { message, km: 1, has_phone: true, now: Moment.epoch() + elapsed }
}

// Vic claims the household and reports on it.
fn Call.attempt(edit self, event: NewEvent, situation: Situation) {
  @apply(:claimed(:phone), "vic", situation)
  @apply(event, "vic", situation)
}

test "a claim keeps others out until it runs out" {
  var call = Call()
  expect call.status(at(0m)) == :waiting
  call.apply(:claimed(:phone), "vic", at(0m))
  expect call.status(at(10m - 1ms)) == :in_progress and call.status(at(10m)) == :waiting
  expect call.apply(:set_out(120), "val", at(9m)) fails :already_claimed
  expect call.apply(:released, "val", at(9m)) fails :not_your_claim

  call.apply(:claimed(:phone), "val", at(10m))
  expect call.apply(:spoke(minor), "vic", at(11m)) fails :not_your_claim
  call.apply(:spoke(minor), "val", at(30m))
  expect call.status(at(30m)) == :confirmed
  expect call.apply(:claimed(:phone), "vic", at(31m)) fails :already_confirmed
}

test "three misses put a home on the visit list, where it stays until someone sets out" {
  var call = Call()
  for miss in [Miss.voicemail, :no_answer, :voicemail] {
    expect call.status(at(0m)) == :waiting
    call.attempt(:missed(miss), at(0m))
  }

  expect call.visit_reason(at(0m)) == :unanswered
  call.apply(:claimed(:phone), "vic", at(0m))
  expect call.status(at(0m)) == :visit
  call.apply(:set_out(120), "vic", at(0m))
  expect call.status(at(119m)) == :in_progress and call.status(at(2h)) == :visit
}

test "a dead end, no phone or the last hour each call for a visit at once" {
  for (miss, reason) in [(Miss.bad_number, VisitReason.bad_number), (:nobody_home, :nobody_home)] {
    var call = Call()
    call.apply(if miss is :nobody_home { :set_out(120) } else { :claimed(:phone) }, "vic", at(0m))
    call.apply(:missed(miss), "vic", at(0m))
    expect call.status(at(0m)) == :visit and call.visit_reason(at(0m)) == reason
  }

  expect Call().visit_reason(Situation { ..at(0m), has_phone: false }) == :no_phone
  expect Call().status(at(9h - 1ms)) == :waiting
  expect Call().visit_reason(at(each(9h, 100h))) == :water_close
}

test "a home with no phone can't be rung, even on a claim that has run out, but can ring in" {
  situation = Situation { ..at(each(1m, 30m)), has_phone: false }
  var call = Call()
  call.apply(:claimed(:phone), "vic", at(0m))
  expect call.apply(:spoke(minor), "vic", situation) fails :no_phone
  expect call.apply(:spoke(minor), "val", situation) fails :not_your_claim
  call.apply(:rang_in(minor), "vic", situation)
  expect call.status(situation) == :confirmed
}

test "a rise reopens a call, even one that was under way" {
  var call = Call()
  call.apply(:claimed(:phone), "vic", at(0m))
  call.apply(:spoke(minor), "vic", at(1m, major))
  expect call.status(at(1m, major)) == :waiting

  call.attempt(:spoke(major), at(2m, major))
  call.apply(:rang_in(minor), "val", at(3m, major))
  expect call.status(at(3m, major)) == :confirmed
}

test "a household that rings in starts afresh if the warning rises" {
  var call = Call()
  call.attempt(:missed(:bad_number), at(0m))
  call.apply(:set_out(120), "vic", at(0m))
  call.apply(:rang_in(minor), "val", at(1m))
  expect call.status(at(1m)) == :confirmed and call.status(at(2m, major)) == :waiting
}

test "a promise keeps a home off the visit list until it's due, and tells nobody" {
  var call = Call()
  call.attempt(:missed(:bad_number), at(0m))
  call.apply(:promised("ned", minor, 30), "vic", at(0m))
  expect call.status(at(30m - 1ms)) == :in_progress and call.status(at(30m)) == :visit
  expect call.visit_reason(at(30m)) == :promise_overdue
  expect call.apply(:promised("nan", minor, 30), "vic", at(29m)) fails :already_promised

  call.apply(:promised("nan", minor, 30), "vic", at(30m))
  expect call.apply(:promise_failed("ned"), "vic", at(31m)) fails :no_such_promise
  call.apply(:promise_failed("nan"), "vic", at(31m))
  expect call.visit_reason(at(31m)) == :neighbor_failed
}

test "a promise doesn't keep a home off the visit list in the last hour" {
  var call = Call()
  call.apply(:promised("ned", minor, 120), "vic", at(8h))
  expect call.status(at(8h)) == :in_progress and call.status(at(9h)) == :visit
}

test "a neighbor can pass on only what they were given" {
  var call = Call()
  expect call.apply(:promise_kept("ned", minor), "vic", at(0m)) fails :no_such_promise
  call.apply(:promised("ned", minor, 30), "vic", at(0m))
  expect call.status(at(1m, major)) == :waiting
  expect call.apply(:promise_kept("ned", major), "vic", at(1m, major)) fails :no_such_promise
  expect call.apply(:promised("ned", minor, 30), "vic", at(1m, major)) fails :outdated_bulletin

  // Ned is given the new bulletin, and then word comes that he'd passed on the old one.
  call.apply(:promised("ned", major, 30), "vic", at(2m, major))
  call.apply(:promise_kept("ned", minor), "vic", at(3m, major))
  expect call.status(at(3m, major)) == :in_progress
  call.apply(:promise_kept("ned", major), "vic", at(50m, major))
  expect call.status(at(50m, major)) == :confirmed
}
