// Who to ring next.
import ./board { Entry }

// How long to leave a household after a failed attempt.
const retry_wait = 10m

// A household's place in the queue. The earlier `call_by` is, the sooner it's rung.
pub data Turn { entry: Entry, call_by: Moment }

// Returns the households that are ready to be rung, the most urgent first.
pub fn turns(entries: [Entry]) -> List<Turn> {
  var due = entries.filter(is_due).map(entry => Turn { entry, call_by: entry.arrival() })
  due.sort_by(order)
  due
}

// A home on the visit list is still rung, in case someone answers before a visitor gets there.
fn is_due(entry: Entry) -> Bool {
  now = entry.situation.now
  entry.status() is :waiting | :visit
    and has_someone_to_ring(entry)
    and entry.call.live_hold(now) is none
    and (entry.call.last_miss is not some((_, at)) or now - at >= retry_wait)
}

// A neighbor who has promised can be rung to ask how it went.
fn has_someone_to_ring(entry: Entry) -> Bool {
  entry.home.has_phone() or entry.call.promise is not none
}

// Those who are out of tries go last, and take turns. Otherwise a few dead lines upstream could
// keep the volunteers from ever ringing anyone else.
fn order(turn: Turn) -> (Bool, Moment) {
  if given_up_at(turn.entry) is some(at) { (true, at) } else { (false, turn.call_by) }
}

// Returns when a household that's out of tries was last tried. An overdue promise earns one more.
fn given_up_at(entry: Entry) -> Moment? {
  (_, at) = try entry.call.last_miss
  is_unchased = entry.call.promise is some(promise) and at < promise.due <= entry.situation.now
  if entry.call.is_out_of_tries() and not is_unchased { at } else { none }
}
