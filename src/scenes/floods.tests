// Generated floods, in which the lists, the queue, the cards and the runs are compared with the
// model after every step.
import random
import server/scenarios
import ./common { with_server }
import ./model { Flags, Model, Outcome }
import ./trial { Action, Age, Height, Pause, Person, Plot, Trial }

type Actions = List<Action> where it.size <= 20

test "the lists, the queue, the cards and the runs agree with the model" (actions: Actions)
    with scenarios {
  set_time_limit(5m)
  with_server(() => {
    var trial = Trial()
    for action in actions { trial.take_step(action) }
  })
}

// Mostly picks a household that `suits`, if there is one.
fn pick(edit rng: random.Rng, suits: fn(Int) -> Bool) -> Plot {
  suitable = [0, 1, 2, 3, 4].filter(i => suits(i))
  Plot(
    if suitable.is_empty() or rng.below(5) == 0 {
      rng.below(5)
    } else {
      suitable[rng.below(suitable.size)]
    }
  )
}

// Confirmed homes may always be dropped. `likely_slip` tries it without the flag.
fn likely_flags(edit rng: random.Rng) -> Flags {
  Flags { abandon_untold: rng.below(2) == 0, drop_told: true }
}

// Actions that are drawn blindly seldom get as far as a kept promise. Most of these are accepted,
// few confirm anyone, and the water stays within a few hours.
fn likely_action(edit rng: random.Rng, now: Model) -> Action {
  (i, other) = (Plot(rng.below(5)), Plot(rng.below(5)))
  untold = pick(edit rng, home => now.is_untold(home))
  neighbor = pick(edit rng, home => not now.is_untold(home))
  promised = pick(edit rng, home => now.promiser(home) is not none)
  (a, b) = (Pause(5 * (1 + rng.below(12))), Pause(5 * (1 + rng.below(12))))
  age = Age([0, 0, 0, 0, 0, 1, 1, 2, -1][rng.below(9)])
  by = [Person.vic, :vic, :val, :olive][rng.below(4)]
  stranger: Plot? = if rng.below(6) == 0 { other } else { none }
  driver = if rng.below(3) == 0 { Person.all[rng.below(3)] } else { by }
  match rng.below(59) {
    0..=3 => :change_level(Height(rng.below(3)), rng.below(4) == 0, some(0))
    4..=8 => if now.latest().start - now.now > rng.below(240) {
      :bring_forward(a, b)
    } else {
      :put_back(a, b)
    }
    9 | 50 =>
      :change_stretch(Height(rng.below(4) / 3), Height(rng.below(5) / 2), likely_flags(edit rng))
    10..=12 => :move(promised, other, likely_flags(edit rng))
    13 => :toggle_phone(i)
    14..=16 => :toggle_helper(i, other)
    17 => :sign_up_again(i, rng.below(2) == 0)
    18..=19 => :take_on(by, untold, rng.below(2) == 0)
    20..=21 => :release(by, i)
    22..=23 => :take_next(by)
    24..=25 => :report(by, i, Outcome.all[rng.below(6)], age)
    26..=28 => match Outcome.all[rng.below(6)] {
      :nobody_home => :visit(by, untold, :nobody_home, age)
      outcome => :ring(by, untold, outcome, age)
    }
    29..=35 => :ring(by, untold, [Outcome.no_answer, :voicemail][rng.below(2)], age)
    36..=40 => :promise(untold, neighbor, age, a)
    41..=42 => :kept(promised, age, stranger)
    43 => :failed(promised, stranger)
    51..=52 => :set_out(by, a, Height(rng.below(3)), 0, 4)
    53 => :set_out(by, a, Height(rng.below(3)), i, other)
    54..=55 => :check_in(by, driver)
    56..=58 => :back(by, driver)
    else => :pause(Pause(5 * (1 + rng.below(4))))
  }
}

test "a long flood agrees with the model, and reaches every list, reason and refusal"
    with scenarios {
  set_time_limit(5m)
  seed = each(1, 2, 3)
  with_server(() => {
    var trial = Trial(), rng = random.new(seed)
    for _ in 0..1_000 { trial.take_step(likely_action(edit rng, trial.model)) }

    wanted = "confirmed, in_progress, waiting, visit water_close, visit promise_overdue, "
      + "visit neighbor_failed, visit bad_number, visit nobody_home, visit no_phone, "
      + "visit unanswered, out of tries, helper, helper with no phone, next 200, next 204, "
      + "revise 409, claim 409, release 200, release 409, report 400, report 404, report 409, "
      + "promise 201, promise 409, kept 200, kept 409, failed 200, failed 409, "
      + "move 200, move 409, delete 204, delete 409, another try, "
      + "set out 201, set out 204, set out 409, check in 200, check in 403, check in 404, "
      + "back 204, back 403, back 404, to_do, visited, dropped, overdue, at risk, "
      + "look 200, look 204, own neighbor, hidden neighbor"
    for kind in wanted.split_text(", ") { expect trial.seen.has(kind) }
  })
}

// Most of these are slips that should be refused, or lead up to one.
fn likely_slip(edit rng: random.Rng, now: Model) -> Action {
  (i, other, by) = (Plot(rng.below(5)), Plot(rng.below(5)), Person.all[rng.below(3)])
  flags = Flags { abandon_untold: rng.below(4) == 0, drop_told: rng.below(3) == 0 }
  untold = pick(edit rng, home => now.is_untold(home))
  claimed = pick(edit rng, home => now.homes[home].held is not none)
  revises = if rng.below(2) == 0 { some(Age([0, 0, 1, -1][rng.below(4)])) } else { none }
  match rng.below(24) {
    0..=2 => :report(by, untold, :rang_in, 0)
    3..=5 => :move(i, other, flags)
    6..=8 => :change_stretch(Height(rng.below(3)), Height(rng.below(3)), flags)
    9..=10 => :change_level(Height(rng.below(3)), rng.below(2) == 0, revises)
    11..=12 => if now.arrival(2) > now.now { :bring_forward(40, 40) } else { :put_back(20, 20) }
    13..=15 => :take_on(by, untold, rng.below(3) > 0)
    16 => :release(by, claimed)
    17 => :report(by, claimed, Outcome.all[rng.below(6)], 0)
    18 => :check_in(by, by)
    19 => :pause(60)
    20 => :ring(by, untold, :nobody_home, 0)
    else => likely_action(edit rng, now)
  }
}

test "a flood full of slips agrees with the model, and reaches each one" with scenarios {
  set_time_limit(5m)
  seed = each(1, 2, 3)
  with_server(() => {
    var trial = Trial(), rng = random.new(seed)
    for _ in 0..600 { trial.take_step(likely_slip(edit rng, trial.model)) }

    wanted = "revise households_untold, revise households_dropped, move households_untold, "
      + "move households_dropped, dropped and at risk, dropped and safe, revise stale_revision, "
      + "report not_a_visit"
    for kind in wanted.split_text(", ") { expect trial.seen.has(kind) }
  })
}
