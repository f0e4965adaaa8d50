// Who to ring next.
import ./board { Entry, Flood }
import ./state { State }

// How long to leave a household after a failed attempt, or a helper after a failed promise.
const retry_wait = 10m

// The time that's allowed for a neighbor to get to a home that can't be reached.
const head_start = 30m

// A household's place in the queue. The earlier `call_by` is, the sooner it's rung.
pub data Turn { entry: Entry, call_by: Moment }

// Returns the households that are ready to be rung, the most urgent first.
pub fn turns(entries: [Entry]) -> List<Turn> {
  // Nobody is forgotten: an untold household with a phone is in the queue, unless someone is
  // dealing with it or it was tried in the last ten minutes.
  claim every entry in entries {
    if is_left_alone(entry) { result.any(turn => turn.entry.id == entry.id) }
  }

  // It has just the households that README.md and NOTES.md describe.
  claim every entry in entries {
    if is_due(entry, entries) { result.any(turn => turn.entry == entry) }
  }

  claim every turn in result { entries.has(turn.entry) and is_due(turn.entry, entries) }

  // Nobody is handed a household that has been told, or that another volunteer has.
  claim every turn in result {
    turn.entry.status() is not :confirmed
      and (turn.entry.call.hold is not some(hold) or hold.until <= turn.entry.situation.now)
  }

  // A call is as urgent as the household's own arrival, or more so if it can tell a neighbor who
  // needs it. Then it's at least half an hour more urgent than that neighbor's arrival too.
  claim every turn in result {
    turn.call_by <= turn.entry.arrival()
      and every other in entries {
        if other.relies_on(turn.entry.id) { turn.call_by <= other.arrival() - 30m }
      }
      and (turn.call_by == turn.entry.arrival()
        or any other in entries { other.relies_on(turn.entry.id) })
  }

  // It's no more urgent than that, so nobody is passed without a reason.
  claim every turn in result {
    if any other in entries { other.relies_on(turn.entry.id) } {
      turn.call_by <= turn.entry.arrival() - 30m and any other in entries {
        other.relies_on(turn.entry.id)
          and turn.call_by == min(turn.entry.arrival(), other.arrival()) - 30m
      }
    }
  }

  // Nobody with tries left, or with no miss since a rise, is behind someone whose call is less
  // urgent.
  claim every later in 0..result.size {
    every earlier in 0..later {
      if is_in_turn(result[later].entry) { result[earlier].call_by <= result[later].call_by }
    }
  }

  needs = earliest_needs(entries)
  untold = untold_ids(entries)
  var due = entries
    .filter(entry => is_ready(entry) and has_someone_to_ring(entry, untold))
    .map(entry => Turn { entry, call_by: call_by(entry.arrival(), needs.get(entry.id)) })
  due.sort_by(order)
  due
}

// The homes that move a helper up the queue are just those that its card says it can tell.
pub proof fn queue_and_cards_agree(flood: Flood, state: State, helper: Text, other: Entry) {
  claim flood.relying_on(state, helper).has(other)
    == (flood.entries(state).has(other) and other.relies_on(helper))
}

spec fn is_due(entry: Entry, entries: [Entry]) -> Bool {
  now = entry.situation.now
  has_free_helper = any helper in entry.helpers_to_ring {
    not is_untold(entries, helper)
      and (entry.call.last_failure is not some((who, at)) or who != helper or now - at >= 10m)
  }

  entry.status() is :waiting | :visit
    and (entry.call.hold is not some(hold) or hold.until <= now)
    and (entry.call.last_miss is not some((_, at)) or now - at >= 10m)
    and (entry.situation.has_phone
      or (has_free_helper and not entry.call.is_promised(entry.situation)))
}

spec fn is_in_turn(entry: Entry) -> Bool {
  entry.call.misses < 3 or entry.call.rises_at_miss < entry.situation.message.rises
}

spec fn is_untold(entries: [Entry], id: Str) -> Bool {
  any entry in entries { entry.id == id and entry.status() is not :confirmed }
}

spec fn is_left_alone(entry: Entry) -> Bool {
  now = entry.situation.now
  entry.situation.has_phone
    and entry.status() is not :confirmed
    and (entry.call.hold is not some(hold) or hold.until <= now)
    and (entry.call.promise is not some(promise) or promise.due <= now)
    and (entry.call.last_miss is not some((_, at)) or now - at >= 10m)
}

// A home on the visit list is still rung, in case someone answers before a visitor gets there.
fn is_ready(entry: Entry) -> Bool {
  now = entry.situation.now
  entry.status() is :waiting | :visit
    and entry.call.live_hold(now) is none
    and (entry.call.last_miss is not some((_, at)) or now - at >= retry_wait)
}

fn untold_ids(entries: [Entry]) -> Set<Text> {
  claim every id: Text { result.has(id) == is_untold(entries, id) }

  Set.of(entries.filter(entry => entry.status() is not :confirmed).map(entry => entry.id))
}

// A home with no phone is chased through a helper, unless one is already on their way. One who's
// still untold will be asked about it during their own call.
fn has_someone_to_ring(entry: Entry, untold: Set<Text>) -> Bool {
  if entry.situation.has_phone { return true }
  if entry.call.has_live_promise(entry.situation) { return false }
  entry.helpers_to_ring.any(helper => not untold.has(helper) and not has_just_failed(entry, helper))
}

fn has_just_failed(entry: Entry, helper: Str) -> Bool {
  (neighbor, at) = entry.call.last_failure else return false
  neighbor == helper and entry.situation.now - at < retry_wait
}

// Returns, for each helper, when the water reaches the first of the homes that need them.
fn earliest_needs(entries: [Entry]) -> Map<Text, Moment> {
  claim every helper: Text { is_soon_enough(result.get(helper), entries, helper) }

  var needs = Map<Text, Moment>()
  for entry in entries {
    if not entry.needs_a_neighbor() { continue }
    add_need(edit needs, entry.home.helpers, entry.arrival())
    if entry.call.promise is some(promise) {
      add_need(edit needs, [promise.neighbor], entry.arrival())
    }

    if entry.call.last_keeper is some(neighbor) {
      add_need(edit needs, [neighbor], entry.arrival())
    }
  }

  needs
}

spec fn is_soon_enough(need: Moment?, entries: [Entry], helper: Str) -> Bool {
  (every entry in entries {
    if entry.relies_on(helper) { need is some(at) and at <= entry.arrival() }
  })
    and (need is not some(at)
      or any entry in entries { entry.relies_on(helper) and entry.arrival() == at })
}

fn add_need(edit needs: Map<Text, Moment>, helpers: [Text], arrival: Moment) {
  claim every id: Text {
    needs.get(id)
      == if helpers.has(id) {
        min((old needs).get(id) else arrival, arrival)
      } else {
        (old needs).get(id)
      }
  }

  for helper in helpers { needs[helper] = min(needs.get(helper) else arrival, arrival) }
}

// A helper is as urgent as the first home that they can tell, and needs time to get there.
fn call_by(arrival: Moment, need: Moment?) -> Moment {
  if need is some(theirs) { min(arrival, theirs) - head_start } else { arrival }
}

// Those who are out of tries go last, and take turns. Otherwise a few dead lines upstream could
// keep the volunteers from ever ringing anyone else.
fn order(turn: Turn) -> (Bool, Moment) {
  if out_of_tries_since(turn.entry) is some(at) { (true, at) } else { (false, turn.call_by) }
}

// Returns when a household that's out of tries was last tried. A rise or an overdue promise earns
// one more.
fn out_of_tries_since(entry: Entry) -> Moment? {
  (_, at) = try entry.call.last_miss
  if entry.call.rises_at_miss < entry.situation.message.rises { return none }
  is_unchased = entry.call.promise is some(promise) and at < promise.due <= entry.situation.now
  if entry.call.is_out_of_tries() and not is_unchased { at } else { none }
}
