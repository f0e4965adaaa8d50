const minor = Message { bulletin: 1, rises: 0, level: :minor, arrival: Moment.epoch() + 10h }
const major = Message { bulletin: 2, rises: 1, level: :major, arrival: Moment.epoch() + 10h }

fn at(elapsed: Duration, message: Message = minor) -> Situation {
  Situation { message, has_phone: true, now: Moment.epoch() + elapsed }
}

// Vic claims the household and reports on it.
fn Call.attempt(edit self, event: Event, situation: Situation) {
  @apply(:claimed(:phone), "vic", situation)
  @apply(event, "vic", situation)
}

test "a claim keeps others out until it runs out" {
  var call = Call()
  expect call.status(at(0m)) == :waiting
  call.apply(:claimed(:phone), "vic", at(0m))
  expect call.status(at(10m - 1ms)) == :in_progress and call.status(at(10m)) == :waiting
  expect call.apply(:claimed(:visit), "val", at(9m)) fails :already_claimed
  expect call.apply(:released, "val", at(9m)) fails :not_your_claim

  call.apply(:claimed(:phone), "val", at(10m))
  expect call.apply(:spoke(minor), "vic", at(11m)) fails :not_your_claim
  call.apply(:spoke(minor), "val", at(30m))
  expect call.status(at(30m)) == :confirmed
  expect call.apply(:claimed(:phone), "vic", at(31m)) fails :already_confirmed
}

test "three misses put a home on the visit list, where it stays until someone sets out" {
  var call = Call()
  for miss in [Miss.voicemail, :no_answer, :voicemail] {
    expect call.status(at(0m)) == :waiting
    call.attempt(:missed(miss), at(0m))
  }

  expect call.visit_reason(at(0m)) == :unanswered
  call.apply(:claimed(:phone), "vic", at(0m))
  expect call.status(at(0m)) == :visit
  call.apply(:claimed(:visit), "vic", at(0m))
  expect call.status(at(119m)) == :in_progress and call.status(at(2h)) == :visit
}

test "a dead end, no phone or the last hour each call for a visit at once" {
  for (miss, reason) in [(Miss.bad_number, VisitReason.bad_number), (:nobody_home, :nobody_home)] {
    var call = Call()
    call.attempt(:missed(miss), at(0m))
    expect call.status(at(0m)) == :visit and call.visit_reason(at(0m)) == reason
  }

  expect Call().visit_reason(Situation { ..at(0m), has_phone: false }) == :no_phone
  expect Call().status(at(9h - 1ms)) == :waiting
  expect Call().visit_reason(at(each(9h, 100h))) == :water_close
}

test "a rise reopens a call, even one that was under way" {
  var call = Call()
  call.apply(:claimed(:phone), "vic", at(0m))
  call.apply(:spoke(minor), "vic", at(1m, major))
  expect call.status(at(1m, major)) == :waiting

  call.attempt(:spoke(major), at(2m, major))
  call.apply(:rang_in(minor), "val", at(3m, major))
  expect call.status(at(3m, major)) == :confirmed
}

test "a household that rings in starts afresh if the warning rises" {
  var call = Call()
  call.attempt(:missed(:bad_number), at(0m))
  call.apply(:claimed(:visit), "vic", at(0m))
  call.apply(:rang_in(minor), "val", at(1m))
  expect call.status(at(1m)) == :confirmed and call.status(at(2m, major)) == :waiting
}
