// Generated floods, in which the lists, the queue, the cards and the runs are compared with the
// model after every step.
import random
import server/scenarios
import ./common { with_server }
import ./model { Flags, Model, Outcome }
import ./trial { Action, Age, Height, Pause, Person, Plot, Trial }

type Actions = List<Action> where it.size <= 20

test "the lists, the queue, the cards and the runs agree with the model" (actions: Actions)
    with scenarios {
  set_time_limit(5m)
  with_server(() => {
    var trial = Trial()
    for action in actions { trial.take_step(action) }
  })
}

// Plays a flood of so many steps, and expects each of the `wanted` kinds to come up. A rare one can
// be missed by luck, as after any change to a weight, so up to three more floods look for it.
fn play_flood(seed: Int, steps: Int, wanted: Str, next: fn(edit random.Rng, Model) -> Action) {
  var rng = random.new(seed), missing = wanted.split_text(", ")
  for _ in 0..4 {
    with_server(() => {
      var trial = Trial()
      for _ in 0..steps { trial.take_step(next(edit rng, trial.model)) }
      missing.retain(kind => not trial.seen.has(kind))
    })

    if missing.is_empty() { break }
  }

  expect missing == []
}

// Mostly picks a household that `suits`, if there is one.
fn pick(edit rng: random.Rng, suits: fn(Int) -> Bool) -> Plot {
  suitable = [0, 1, 2, 3, 4].filter(i => suits(i))
  Plot(
    if suitable.is_empty() or rng.below(5) == 0 {
      rng.below(5)
    } else {
      suitable[rng.below(suitable.size)]
    }
  )
}

// Confirmed homes may always be dropped. `likely_slip` tries it without the flag.
fn likely_flags(edit rng: random.Rng) -> Flags {
  Flags { abandon_untold: rng.below(2) == 0, drop_told: true }
}

// How often `likely_action` draws each kind. The weights needn't add up to anything.
table Likely         | weight: F64 {
  change_level       | 4
  change_timing      | 5
  change_stretch     | 2
  move               | 3
  toggle_phone       | 1
  toggle_helper      | 3
  sign_up_again      | 1
  take_on            | 2
  release            | 2
  take_next          | 2
  report             | 2
  attempt            | 3
  miss               | 7
  promise            | 5
  kept               | 2
  failed             | 1
  set_out            | 2
  set_out_on_stretch | 1
  check_in           | 2
  back               | 3
  pause              | 6
}

fn draw<T: Copy>(edit rng: random.Rng, kinds: [T], weight: fn(T) -> F64) -> T {
  kinds[rng.weighted(kinds.map(weight)) else panic("some kind has a weight")]
}

// Actions that are drawn blindly seldom get as far as a kept promise. Most of these are accepted,
// few confirm anyone, and the water stays within a few hours.
fn likely_action(edit rng: random.Rng, now: Model) -> Action {
  (i, other) = (Plot(rng.below(5)), Plot(rng.below(5)))
  untold = pick(edit rng, home => now.is_untold(home))
  neighbor = pick(edit rng, home => not now.is_untold(home))
  promised = pick(edit rng, home => now.promiser(home) is not none)
  (a, b) = (Pause(5 * (1 + rng.below(12))), Pause(5 * (1 + rng.below(12))))
  age = Age([0, 0, 0, 0, 0, 1, 1, 2, -1][rng.below(9)])
  by = [Person.vic, :vic, :val, :olive][rng.below(4)]
  stranger: Plot? = if rng.below(6) == 0 { other } else { none }
  driver = if rng.below(3) == 0 { Person.all[rng.below(3)] } else { by }
  match draw(edit rng, Likely.all, kind => kind.weight) {
    :change_level => :change_level(Height(rng.below(3)), rng.below(4) == 0, some(0))
    :change_timing => if now.latest().start - now.now > rng.below(240) {
      :bring_forward(a, b)
    } else {
      :put_back(a, b)
    }
    :change_stretch =>
      :change_stretch(Height(rng.below(4) / 3), Height(rng.below(5) / 2), likely_flags(edit rng))
    :move => :move(promised, other, likely_flags(edit rng))
    :toggle_phone => :toggle_phone(i)
    :toggle_helper => :toggle_helper(i, other)
    :sign_up_again => :sign_up_again(i, rng.below(2) == 0)
    :take_on => :take_on(by, untold, rng.below(2) == 0)
    :release => :release(by, i)
    :take_next => :take_next(by)
    :report => :report(by, i, Outcome.all[rng.below(6)], age)
    :attempt => match Outcome.all[rng.below(6)] {
      :nobody_home => :visit(by, untold, :nobody_home, age)
      outcome => :ring(by, untold, outcome, age)
    }
    :miss => :ring(by, untold, [Outcome.no_answer, :voicemail][rng.below(2)], age)
    :promise => :promise(untold, neighbor, age, a)
    :kept => :kept(promised, age, stranger)
    :failed => :failed(promised, stranger)
    :set_out => :set_out(by, a, Height(rng.below(3)), 0, 4)
    :set_out_on_stretch => :set_out(by, a, Height(rng.below(3)), i, other)
    :check_in => :check_in(by, driver)
    :back => :back(by, driver)
    :pause => :pause(Pause(5 * (1 + rng.below(4))))
  }
}

test "a long flood agrees with the model, and reaches every list, reason and refusal"
    with scenarios {
  set_time_limit(5m)
  seed = each(1, 2, 3)
  wanted = "confirmed, in_progress, waiting, visit water_close, visit promise_overdue, "
    + "visit neighbor_failed, visit bad_number, visit nobody_home, visit no_phone, "
    + "visit unanswered, out of tries, helper, helper with no phone, next 200, next 204, "
    + "revise 409, claim 409, release 200, release 409, report 400, report 404, report 409, "
    + "promise 201, promise 409, kept 200, kept 409, failed 200, failed 409, "
    + "move 200, move 409, delete 204, delete 409, another try, "
    + "set out 201, set out 204, set out 409, check in 200, check in 403, check in 404, "
    + "back 204, back 403, back 404, to_do, visited, dropped, overdue, at risk, "
    + "look 200, look 204, own neighbor, hidden neighbor"
  play_flood(seed, 1_000, wanted, likely_action)
}

// How often `likely_slip` draws each kind.
table Slip             | weight: F64 {
  rang_in              | 3
  move                 | 3
  change_stretch       | 3
  change_level         | 2
  change_timing        | 2
  take_on              | 3
  release              | 1
  report               | 1
  check_in             | 1
  pause                | 1
  nobody_home_by_phone | 1
  likely_action        | 3
}

// Most of these are slips that should be refused, or lead up to one.
fn likely_slip(edit rng: random.Rng, now: Model) -> Action {
  (i, other, by) = (Plot(rng.below(5)), Plot(rng.below(5)), Person.all[rng.below(3)])
  flags = Flags { abandon_untold: rng.below(4) == 0, drop_told: rng.below(3) == 0 }
  untold = pick(edit rng, home => now.is_untold(home))
  claimed = pick(edit rng, home => now.homes[home].held is not none)
  revises = if rng.below(2) == 0 { some(Age([0, 0, 1, -1][rng.below(4)])) } else { none }
  match draw(edit rng, Slip.all, kind => kind.weight) {
    :rang_in => :report(by, untold, :rang_in, 0)
    :move => :move(i, other, flags)
    :change_stretch => :change_stretch(Height(rng.below(3)), Height(rng.below(3)), flags)
    :change_level => :change_level(Height(rng.below(3)), rng.below(2) == 0, revises)
    :change_timing => if now.arrival(2) > now.now {
      :bring_forward(40, 40)
    } else {
      :put_back(20, 20)
    }
    :take_on => :take_on(by, untold, rng.below(3) > 0)
    :release => :release(by, claimed)
    :report => :report(by, claimed, Outcome.all[rng.below(6)], 0)
    :check_in => :check_in(by, by)
    :pause => :pause(60)
    :nobody_home_by_phone => :ring(by, untold, :nobody_home, 0)
    :likely_action => likely_action(edit rng, now)
  }
}

test "a flood full of slips agrees with the model, and reaches each one" with scenarios {
  set_time_limit(5m)
  seed = each(1, 2, 3)
  wanted = "revise households_untold, revise households_dropped, move households_untold, "
    + "move households_dropped, dropped and at risk, dropped and safe, revise stale_revision, "
    + "report not_a_visit"
  play_flood(seed, 600, wanted, likely_slip)
}
