// The households that a warning affects, and the four lists that they're shared among.
import error
import ./call { Call, Situation, Status }
import ./household { Household }
import ./state { State, Warning }

// It isn't safe to drive to a home once its water is this close.
const cut_off_lead = 30m

// An affected household, as it stands at one moment. `helpers_to_ring` are those of its helpers
// that have a phone.
pub data Entry {
  id: Text,
  home: Household,
  call: Call,
  situation: Situation,
  helpers_to_ring: List<Text>,
}

pub fn Entry.status(self) -> Status { @call.status(@situation) }
pub fn Entry.arrival(self) -> Moment { @situation.message.arrival }
pub fn Entry.is_cut_off(self) -> Bool { @arrival() - @situation.now <= cut_off_lead }

// Returns whether phoning hasn't been enough, and nobody is taking the word there yet.
pub fn Entry.needs_a_neighbor(self) -> Bool {
  claim result == @is_unreached()

  (not @situation.has_phone or @call.misses > 0 or @call.promise is not none)
    and @status() is not :confirmed
    and not @call.has_live_promise(@situation)
    and @call.live_hold(@situation.now)?.purpose != :visit
}

pub spec fn Entry.is_unreached(self) -> Bool {
  if @status() is :confirmed { return false }
  if @call.is_promised(@situation) or @call.is_claimed_for(:visit, @situation.now) { return false }
  not @situation.has_phone or @call.misses >= 1 or @call.promise is not none
}

// A neighbor who has made a promise, or was the last to keep one, is a helper too, even if no
// officer has listed them.
pub spec fn Entry.has_helper(self, id: Str) -> Bool {
  @home.helpers.has(id) or @call.has_neighbor(id)
}

// The queue and the cards each find these in their own way, and both are held to this.
pub spec fn Entry.relies_on(self, helper: Str) -> Bool { @is_unreached() and @has_helper(helper) }

pub fn Entry.is_being_rung_by(self, volunteer: Str) -> Bool {
  claim result
    == (@call.is_claimed_for(:phone, @situation.now)
      and @call.hold?.volunteer == volunteer
      and @status() is not :confirmed)

  hold = @call.live_hold(@situation.now) else return false
  hold.volunteer == volunteer and hold.purpose is :phone and @status() is not :confirmed
}

// One open warning at one moment. Who it affects is worked out each time, so a household that signs
// up or corrects its place during a flood is never left out.
pub data Flood { id: Text, warning: Warning, now: Moment }

pub fn find_flood(state: State, id: Str, now: Moment) -> Flood {
  claim succeeds == (state.warnings.row(id) is some(stored) and stored.ending is none)
  claim if succeeds {
    result.id == id and state.warnings.row(id) == result.warning and result.now == now
  }

  warning = error.found(state.warnings.get(id))
  if warning.ending is not none {
    fail error.conflict("This warning has ended.", code: "ended")
  }

  Flood { id, warning, now }
}

// Returns whether the entry has its own stored household and call, what the latest bulletin says to
// that place, and the present time.
pub spec fn Flood.is_current(self, state: State, entry: Entry) -> Bool {
  Situation { message, km, has_phone, now } = entry.situation
  state.households.row(entry.id) == entry.home
    and entry.call == state.call_of(entry.id, @id)
    and @warning.latest.says(entry.home.details.km, message)
    and km == entry.home.details.km
    and has_phone == (entry.home.details.phones.size > 0)
    and now == @now
}

// Returns none unless there's such a household and the warning affects it.
pub fn Flood.entry(self, state: State, id: Str) -> Entry? {
  claim (result is not none) == is_affected(state, @warning, id)
  claim if result is some(entry) { entry.id == id and @is_current(state, entry) }
  claim if result is some(entry) {
    every helper: Text {
      entry.helpers_to_ring.has(helper)
        == (entry.has_helper(helper)
          and state.households.row(helper) is some(theirs)
          and theirs.details.phones.size > 0)
    }
  }

  home = try state.households.get(id)
  if home.river != @warning.river { return none }
  km = home.details.km
  message = try @warning.latest.message_at(km)
  situation = Situation { message, km, has_phone: home.has_phone(), now: @now }
  call = state.calls.get((id, @id)) else Call()
  Entry { id, home, call, situation, helpers_to_ring: helpers_to_ring(state, home, call) }
}

fn helpers_to_ring(state: State, home: Household, call: Call) -> List<Text> {
  var ids: List<Text> = copy home.helpers
  if call.last_keeper is some(neighbor) { ids.push_unique(neighbor) }
  if call.promise is some(promise) { ids.push_unique(promise.neighbor) }
  ids.filter(id => state.households.read(id, helper => helper.has_phone()) == true)
}

// Returns the households that need a neighbor, and that this one could tell.
pub fn Flood.relying_on(self, state: State, helper: Str) -> List<Entry> {
  claim every entry in result { @entry(state, entry.id) == entry and entry.relies_on(helper) }
  claim every id: Text {
    if @entry(state, id) is some(entry) and entry.relies_on(helper) { result.has(entry) }
  }

  @helped_by(state, helper)
    .filter_map(id => @entry(state, id))
    .filter(entry => entry.needs_a_neighbor())
}

// Returns the ids of the households that list this helper, or have an open or a kept promise from
// them.
fn Flood.helped_by(self, state: State, helper: Str) -> Set<Text> {
  claim every id: Text {
    result.has(id) == (lists(state, id, helper) or @has_promised(state, helper, id))
  }

  var ids = Set.of(state.households.all_with_key(it => it.helper, helper).keys())
  prove every id: Text { ids.has(id) == lists(state, id, helper) }
  promised = state.calls.all_with_key(it => it.promiser, (helper, @id)).keys()
  prove every key in promised { key.1 == @id and @has_promised(state, helper, key.0) }
  prove every id: Text {
    if @has_promised(state, helper, id) { promised.has((id, @id)) }
  }

  for done, (id, _) in promised {
    invariant every other: Text {
      if lists(state, other, helper) { ids.has(other) }
    }

    invariant every key in promised[..done] { ids.has(key.0) }

    ids.add(id)
  }

  ids
}

spec fn lists(state: State, id: Str, helper: Str) -> Bool {
  state.households.row(id) is some(home) and home.helpers.has(helper)
}

spec fn Flood.has_promised(self, state: State, helper: Str, id: Str) -> Bool {
  state.call_of(id, @id).has_neighbor(helper)
}

pub spec fn is_affected(state: State, warning: Warning, id: Str) -> Bool {
  points = warning.latest.forecast.arrivals
  state.households.row(id) is some(home)
    and home.river == warning.river
    and points[0].km <= home.details.km <= points[points.size - 1].km
}

pub fn Flood.entries(self, state: State) -> List<Entry> {
  claim every id: Text {
    times_in(result, id) == if is_affected(state, @warning, id) { 1 } else { 0 }
  }

  claim every entry in result {
    @is_current(state, entry) and @entry(state, entry.id) == entry
  }

  claim every id: Text {
    if @entry(state, id) is some(entry) { result.has(entry) }
  }

  ids = state.households.all_with_key(it => it.river, @warning.river).keys()
  var entries = List<Entry>()
  for done, id in ids {
    invariant every other: Text {
      times_in(entries, other)
        == if ids[..done].has(other) and is_affected(state, @warning, other) { 1 } else { 0 }
    }

    if @entry(state, id) is some(entry) { entries.push(entry) }
  }

  entries
}

spec fn times_in(entries: [Entry], id: Str) -> Int { entries.count(entry => entry.id == id) }

// Each list starts with the household that has the least time.
pub data Board {
  confirmed: List<Entry> = [],
  in_progress: List<Entry> = [],
  waiting: List<Entry> = [],
  visit: List<Entry> = [],
}

spec fn Board.times_listed(self, id: Str) -> Int {
  times_in(@confirmed, id)
    + times_in(@in_progress, id)
    + times_in(@waiting, id)
    + times_in(@visit, id)
}

pub fn Flood.board(self, state: State) -> Board {
  // Every affected household is listed exactly once, and no other is listed.
  claim every id: Text {
    result.times_listed(id) == if is_affected(state, @warning, id) { 1 } else { 0 }
  }

  // Each is as it's stored, and is in the list for its status.
  claim every entry in result.confirmed { @belongs(state, entry, :confirmed) }
  claim every entry in result.in_progress { @belongs(state, entry, :in_progress) }
  claim every entry in result.waiting { @belongs(state, entry, :waiting) }
  claim every entry in result.visit { @belongs(state, entry, :visit) }
  claim result.is_in_order()

  var entries = @entries(state)
  entries.sort_by(entry => entry.arrival())
  share_out(entries)
}

spec fn Flood.belongs(self, state: State, entry: Entry, status: Status) -> Bool {
  @is_current(state, entry) and entry.status() == status
}

spec fn Board.is_in_order(self) -> Bool {
  is_by_arrival(@confirmed)
    and is_by_arrival(@in_progress)
    and is_by_arrival(@waiting)
    and is_by_arrival(@visit)
}

spec fn is_by_arrival(entries: [Entry]) -> Bool {
  every later in 0..entries.size {
    every earlier in 0..later { entries[earlier].arrival() <= entries[later].arrival() }
  }
}

fn share_out(take entries: List<Entry>) -> Board {
  claim every id: Text { result.times_listed(id) == times_in(old entries, id) }
  claim result.confirmed == (old entries).filter(entry => entry.status() is :confirmed)
  claim result.in_progress == (old entries).filter(entry => entry.status() is :in_progress)
  claim result.waiting == (old entries).filter(entry => entry.status() is :waiting)
  claim result.visit == (old entries).filter(entry => entry.status() is :visit)

  var board = Board {}
  for entry in take entries {
    match entry.status() {
      :confirmed => board.confirmed.push(entry)
      :in_progress => board.in_progress.push(entry)
      :waiting => board.waiting.push(entry)
      :visit => board.visit.push(entry)
    }
  }

  board
}
