// Takes each action on the server and in model.tests, and then compares the two.
import json { Json }
import tasks
import server/scenarios { Reply, TestClient, wait }
import ./common { Scene, details, forecast_through, level_names, look_up, set_helpers, sign_up }
import ./model { Edition, Flags, Model, Outcome }

pub type Plot = Int where 0 <= it <= 4  // a household, or a ten-km reach of the river

pub type Height = Int where 0 <= it <= 2
pub type Pause = Int where 1 <= it <= 60

// How many bulletins old a report is. One that's -1 hasn't been issued.
pub type Age = Int where -1 <= it <= 2

// Vic and Val are volunteers, and Olive is an officer.
pub type Person = vic | val | olive

pub type Action =
  | change_level(Height, tell_again: Bool, revises: Age?)
  | bring_forward(Pause, Pause)
  | put_back(Pause, Pause)
  | change_stretch(cut_above: Height, cut_below: Height, Flags)
  | move(Plot, reach: Plot, Flags)
  | toggle_phone(Plot)
  | toggle_helper(Plot, helper: Plot)
  | sign_up_again(Plot, may_abandon: Bool)
  | take_on(Person, Plot, is_visit: Bool)
  | release(Person, Plot)
  | take_next(Person)
  | report(Person, Plot, Outcome, Age)
  | ring(Person, Plot, Outcome, Age)   // claims it first
  | visit(Person, Plot, Outcome, Age)  // and so does this
  | promise(Plot, neighbor: Plot, Age, Pause)
  | kept(Plot, Age, other_neighbor: Plot?)
  | failed(Plot, other_neighbor: Plot?)
  | set_out(Person, Pause, max_stops: Height, from: Plot, to: Plot)
  | check_in(Person, driver: Person)
  | back(Person, driver: Person)
  | pause(Pause)

// `seen` has the kinds of thing that have come up, so that a test can tell that it isn't idle.
// `run_ids` has each person's last run, even if it has ended.
pub data Trial {
  scene: Scene,
  resident: TestClient,
  model: Model,
  ids: List<Text>,
  run_ids: List<Text> = ["none", "none", "none"],
  seen: Set<Text> = Set(),
}

pub fn Trial.new() -> Trial {
  homes = List.filled_by(5, i => model.Home { km: 11 * i, has_phone: i != 1 })
  var trial = Trial {
    scene: Scene(),
    resident: sign_up("ann"),
    model: Model { homes, editions: [Edition { level: 0, start: 120, from_km: 0, to_km: 100 }] },
    ids: [],
  }

  trial.ids = List.filled_by(5, i => trial.add_home(Plot(i)))

  // The scene's own bulletin has another speed. It's never named, since a report is at most two
  // old.
  for _ in 0..3 {
    trial.revise(
      Edition { level: 0, start: 180, from_km: 0, to_km: 39 },
      Flags { abandon_untold: true },
    )
  }

  trial
}

// One resident signs up the first three homes, and an officer the others.
fn is_residents(i: Int) -> Bool { i <= 2 }

fn Trial.add_home(self, i: Plot) -> Text {
  (home, by) = (@model.homes[i], if is_residents(i) { @resident } else { @scene.olive })
  @scene.add_home("{i}", home.km, home.has_phone, by: by)
}

// The model's minutes are counted from when the scene began, two hours before its water.
fn Trial.moment(self, minute: Int) -> Moment { @scene.water_at(0) - 2h + 1m * minute }

fn Trial.minute(self, moment: Moment) -> Int { @scene.minute(moment) + 120 }

fn Trial.client(self, person: Person) -> TestClient {
  match person {
    :vic => @scene.vic
    :val => @scene.val
    :olive => @scene.olive
  }
}

fn Trial.agree(edit self, what: Str, reply: Reply, expected: Int) {
  expect (what, reply.status()) == (what, expected)
  @seen.add("{what} {expected}")
  if expected == 409 { @seen.add("{what} {reply.text_at("error")}") }
}

fn query_of(flags: Flags) -> Text {
  "abandon_untold={flags.abandon_untold}&drop_told={flags.drop_told}"
}

fn Trial.revise(edit self, edition: Edition, flags: Flags = Flags {}, revises: Int? = none) {
  points = [edition.from_km, edition.to_km].map(km => (km, @moment(edition.arrival(km))))
  body = forecast_through(level_names[edition.level], points)
  var query = "{query_of(flags)}&tell_again={edition.tell_again}"
  if revises is some(number) { query.add("&revises={number}") }
  reply = @scene.olive.put("{@scene.warning}?{query}", body)
  expected = @model.revise(edition, flags, revises)
  @agree("revise", reply, expected)
}

fn Trial.save_home(self, i: Plot) {
  home = @model.homes[i]
  body = details("{i}", home.km, home.has_phone)
  expect @scene.olive.put("/households/{@ids[i]}", body).status() == 200
  expect set_helpers(@scene.olive, @ids[i], home.helpers.map(helper => @ids[helper])) == 200
}

fn Trial.act(edit self, action: Action) {
  (scene, ids, bulletin) = (@scene, @ids, @model.editions.size)
  last = Edition { ..@model.latest(), tell_again: false }
  match action {
    :change_level(level, tell_again, revises) =>
      @revise(Edition { ..last, level, tell_again }, revises: revises.map(age => bulletin - age))
    :bring_forward(a, b) => @revise(Edition { ..last, start: last.start - a - b })
    :put_back(a, b) => @revise(Edition { ..last, start: last.start + 2 * (a + b) })
    :change_stretch(above, below, flags) =>
      @revise(Edition { ..last, from_km: 10 * above, to_km: 49 - 10 * below }, flags)
    :move(i, reach, flags) => {
      km = 10 * reach + i  // so that no two have the same arrival
      body = details("{i}", km, @model.homes[i].has_phone)
      reply = scene.olive.put("/households/{ids[i]}?{query_of(flags)}", body)
      expected = @model.move(i, km, flags)
      @agree("move", reply, expected)
    }
    :toggle_phone(i) => {
      @model.homes[i].has_phone = not @model.homes[i].has_phone
      @save_home(i)
    }
    :toggle_helper(i, helper) => {
      edit helpers = @model.homes[i].helpers
      if helpers.has(helper) {
        helpers.retain(other => other != helper)
      } else if helper != i {
        helpers.push(helper)
      }

      @save_home(i)
    }
    :sign_up_again(i, may_abandon) => {
      reply = scene.olive.delete("/households/{ids[i]}?abandon_untold={may_abandon}")
      if reply.status() == 204 { @ids[i] = @add_home(i) }
      expected = @model.sign_up_again(i, may_abandon)
      @agree("delete", reply, expected)
    }
    :take_on(by, i, is_visit) => {
      expected = @model.take_on(Int(by), i, is_visit)
      @agree(
        "claim",
        scene.take_on(@client(by), ids[i], if is_visit { "visit" } else { "phone" }),
        expected,
      )
    }
    :release(by, i) => {
      expected = @model.release(Int(by), i, is_officer: by is :olive)
      @agree("release", scene.release(@client(by), ids[i]), expected)
    }
    :take_next(by) => @take_next(by)
    :report(by, i, outcome, age) => {
      expected = @model.report(Int(by), i, outcome, bulletin - age)
      @agree("report", scene.report(@client(by), ids[i], outcome.name, bulletin - age), expected)
    }
    :ring(by, i, outcome, age) | :visit(by, i, outcome, age) => {
      @act(:take_on(by, i, action is :visit(_, _, _, _)))
      @act(:report(by, i, outcome, age))
    }
    :promise(i, neighbor, age, minutes) => {
      expected = @model.promise(Int(Person.vic), neighbor, i, bulletin - age, minutes)
      reply = scene.promise(scene.vic, ids[neighbor], [ids[i]], bulletin - age, minutes)
      @agree("promise", reply, expected)
    }
    :kept(i, age, other) => {
      neighbor = other else @model.promiser(i) else 0
      expected = @model.kept(Int(Person.vic), neighbor, i, bulletin - age)
      @agree("kept", scene.kept(scene.vic, ids[neighbor], ids[i], bulletin - age), expected)
    }
    :failed(i, other) => {
      neighbor = other else @model.promiser(i) else 0
      expected = @model.failed(Int(Person.vic), neighbor, i)
      @agree("failed", scene.failed(scene.vic, ids[neighbor], ids[i]), expected)
    }
    :set_out(by, pause, most, from, to) => {
      (minutes, max_stops, from_km, to_km) = (10 + pause, 1 + most, 10 * from, 10 * to + 4)
      more = ",\"minutes\":{minutes},\"max_stops\":{max_stops}"
        + ",\"from_km\":{from_km},\"to_km\":{to_km}"
      expected = @model.set_out(Int(by), minutes, max_stops, from_km, to_km)
      @agree("set out", scene.set_out(@client(by), more), expected)
    }
    :check_in(by, driver) => {
      expected = @model.check_in(Int(driver), by == driver or by is :olive)
      @agree("check in", scene.check_in(@client(by), @run_ids[Int(driver)]), expected)
    }
    :back(by, driver) => {
      expected = @model.back(Int(driver), by == driver or by is :olive)
      @agree("back", scene.back(@client(by), @run_ids[Int(driver)]), expected)
    }
    :pause(minutes) => {
      wait(1m * minutes)
      @model.now += minutes
    }
  }
}

fn Trial.take_next(edit self, by: Person) {
  (reply, held, queued) = (@scene.next(@client(by)), @model.rung_by(Int(by)), @model.queued())
  @agree("next", reply, if held.is_empty() and queued.is_empty() { 204 } else { 200 })
  if reply.status() == 204 { return }
  i = json.decode<ShownHome>(reply.body).number()
  if held.has(i) {
    if not @model.has_old_card(Int(by), i) { return }
  } else {
    expect held.is_empty() and queued.has(i)
    expect queued.all(other => @model.place(i) <= @model.place(other))
  }

  expect @model.take_on(Int(by), i, is_visit: false) == 200
}

data ShownHome is Json {
  name: Text,
  status: Text?,
  arrival: Moment?,
  cut_off: Bool?,
  visit_reason: Text?,
  call_by: Moment?,
  promise: ShownPromise?,
  claimed: ShownClaim?,
  stop: Text?,
}

data ShownClaim is Json { volunteer: Text, purpose: Text, until: Moment }

data ShownPromise is Json { due: Moment }

data ShownCard is Json { can_tell: List<ShownHome>, helpers: List<ShownHome> }

data ShownRun is Json {
  id: Text,
  volunteer: Text,
  name: Text,
  due: Moment,
  overdue: Bool,
  at_risk: Bool,
  stops: List<ShownHome>,
}

fn ShownHome.number(self) -> Int { @name.to_int() else panic("a home is named by its number") }

fn numbers(homes: [ShownHome]) -> List<Int> { homes.map(home => home.number()) }

fn homes_at(reply: Reply, list: Str) -> List<ShownHome> {
  json.decode<List<ShownHome>>(reply.json_at(list))
}

fn Trial.compare_board(edit self) {
  reply = @scene.board()
  affected = @model.affected().sorted_by(i => @model.arrival(i))
  for list in ["confirmed", "in_progress", "waiting", "visit"] {
    shown = homes_at(reply, list)
    expect (list, numbers(shown))
      == (list, affected.filter(i => @model.standing(i).starts_with(list)))
    for home in shown {
      standing = "{home.status else ""} {home.visit_reason else ""}".trim()
      expect standing == @model.standing(home.number())
      expect home.arrival == @moment(@model.arrival(home.number()))
      expect home.cut_off == @model.is_cut_off(home.number())
      expect home.promise.map(promise => @minute(promise.due))
        == @model.homes[home.number()].promise?.due
      expect home.claimed.map(held => @minute(held.until))
        == @model.running_claim(home.number())?.until
      @seen.add(standing)
    }
  }

  expect reply.int_at("volunteers_out") == @model.trips.size
  expect reply.int_at("volunteers_overdue") == @model.trips.count((by, _) => @model.is_overdue(by))
  expect reply.json_at("everyone_told") == "{affected.all(i => @model.standing(i) == "confirmed")}"
}

fn Trial.compare_queue(edit self) {
  shown = homes_at(@scene.vic.get("{@scene.warning}/queue"), "queue")
  expect numbers(shown).sorted() == @model.queued()
  expect numbers(shown).map(i => @model.place(i)).is_sorted()
  for home in shown {
    i = home.number()
    expect home.call_by == @moment(@model.call_by(i))
    if @model.place(i).0 { @seen.add("out of tries") }
    if @model.homes[i].misses.size >= 3 and not @model.place(i).0 { @seen.add("another try") }
    if home.call_by != home.arrival {
      @seen.add(if @model.homes[i].has_phone { "helper" } else { "helper with no phone" })
    }
  }
}

// These are all fetched at once, since a trial's requests have under a minute between them.
fn Trial.compare_cards(self) {
  affected = @model.affected()
  for at, reply in tasks.map(affected, i => @scene.card(@ids[i])) {
    (i, card) = (affected[at], json.decode<ShownCard>(reply.body))
    expect numbers(card.can_tell).sorted() == @model.can_tell(i)
    expect numbers(card.helpers).sorted() == @model.helpers_to_ring(i)
  }
}

// The resident looks at each of their homes. The model isn't told, since that changes nothing.
fn Trial.compare_own_cards(edit self) {
  for i in [0, 1, 2, 3, 4].filter(is_residents) {
    reply = look_up(@resident, @ids[i])
    expected = if @model.is_affected(i) { 200 } else { 204 }
    @agree("look", reply, expected)
    if expected == 204 { continue }
    home = json.decode<ShownHome>(reply.body)
    expect "{home.status else ""} {home.visit_reason else ""}".trim() == @model.standing(i)
    expect home.arrival == @moment(@model.arrival(i))
    expect reply.text_at("level") == level_names[@model.latest().level]

    card = json.decode<ShownCard>(reply.body)
    for (shown, all) in [
      (card.can_tell, @model.can_tell(i)),
      (card.helpers, @model.helpers_to_ring(i)),
    ] {
      expect numbers(shown).sorted() == all.filter(is_residents)
      for other in all {
        @seen.add(if is_residents(other) { "own neighbor" } else { "hidden neighbor" })
      }
    }
  }
}

fn Trial.compare_runs(edit self) {
  shown = json.decode<List<ShownRun>>(@scene.runs().json_at("runs"))
  expect shown.size == @model.trips.size and shown.map(run => run.due).is_sorted()
  for run in shown {
    by = Int(Person.from_name(run.name) else panic("a member is named for their Person"))
    @run_ids[by] = run.id
    stops = @model.stops(by)
    expect run.stops.map(home => (home.number(), "{home.stop else ""}")) == stops
    expect @minute(run.due) == @model.trips[by].due
    expect run.overdue == @model.is_overdue(by)
    expect run.at_risk == @model.is_at_risk(by)

    for (_, stop) in stops { @seen.add(stop) }
    if run.overdue { @seen.add("overdue") }
    if run.at_risk { @seen.add("at risk") }
    if stops.all(((i, stop)) => stop != "to_do" or not @model.is_cut_off(i))
        and stops.any(((i, stop)) => stop == "dropped" and @model.is_cut_off(i)) {
      @seen.add(if run.at_risk { "dropped and at risk" } else { "dropped and safe" })
    }
  }

  // Whatever the model says, a home only waits for a driver who's shown as out, and isn't late.
  for home in homes_at(@scene.board(), "in_progress") {
    if home.claimed is some(held) and held.purpose == "visit" {
      run = shown.first_where(it => it.volunteer == held.volunteer) else panic("nobody is out")
      expect not run.overdue and held.until <= run.due and numbers(run.stops).has(home.number())
    }
  }
}

pub fn Trial.take_step(edit self, action: Action) {
  // Requests take time, so the server's clock runs ahead of the model's. It mustn't by a minute.
  wait(1ms)
  expect Clock.now() < @moment(@model.now) + 55s
  @model.step += 1
  @act(action)
  @compare_own_cards()
  @compare_board()
  @compare_queue()
  @compare_cards()
  @compare_runs()
}
