// A volunteer's trip to visit households.
//
// Like a household's status, whether a run is overdue and what's left to do on it are worked out
// each time, from the calls and the clock.
import json { Json }
import ./board { Entry, Flood }
import ./call { NewEvent, Situation }
import ./forecast { Km }
import ./household { Phone }
import ./state { State }

pub const max_to_do = 10

// The minutes between check-ins.
pub type Interval = Int where 10 <= it <= 120

// `name` is the volunteer's, and is kept here since they may close their account while they're out.
// `homes` has every household that has been claimed on the run, and may include removed ones.
// `visited` has those whose last such claim was ended by the volunteer's own attempt.
// `bound_for` has those that they may be driving to, whatever has become of the claim.
pub data Run {
  id: Text,
  name: Text,
  phone: Phone?,
  minutes: Interval,
  due: Moment,
  homes: Set<Text> = Set(),
  visited: Set<Text> = Set(),
  bound_for: Set<Text> = Set(),
}

pub fn Run.is_overdue(self, now: Moment) -> Bool { now >= @due }

// ## What happens to a run
// These are the only changes to a run once it has started.

// The volunteer has now seen which stops are to do, and is bound for no others.
pub fn Run.check_in(edit self, to_do: [Text], now: Moment) {
  @due = now + 1m * @minutes
  @bound_for = Set.of(to_do)
}

// For a visit that's claimed by hand. The home may have been a stop before.
pub fn Run.add_stop(edit self, home: Str) {
  @homes.add(home)
  @visited.swap_remove(home)
  @bound_for.add(home)
}

// How a driver's visit claim came to an end.
pub type ClaimEnd =
  | attempted   // by their own attempt
  | given_up    // by anything else that they did
  | lost        // by someone else, while the stop was to do
  | not_needed  // by someone else, when the home was already confirmed

// `was` is the home as it stood before the event, which `by` reported.
pub fn ClaimEnd.of(event: NewEvent, by: Str, driver: Str, was: Entry) -> ClaimEnd {
  if by != driver {
    return if was.status() is :confirmed { :not_needed } else { :lost }
  }

  if event is :spoke(_) | :rang_in(_) | :missed(_) { :attempted } else { :given_up }
}

// The driver only knows that a stop is off if they end its claim themselves.
pub fn Run.end_claim(edit self, home: Str, how: ClaimEnd) {
  match how {
    :attempted => {
      @bound_for.swap_remove(home)

      // A visit that was claimed before there were runs isn't one of the stops.
      if @homes.has(home) { @visited.add(home) }
    }
    :given_up => @bound_for.swap_remove(home)

    // A stop can become to do between check-ins, as when the water comes sooner, so it may not be
    // in `bound_for` yet.
    :lost => @bound_for.add(home)
    :not_needed => {}
  }
}

// Returns whether the only change since `was` is that `bound_for` may have more homes.
pub fn Run.only_adds_risk_to(self, was: Run) -> Bool {
  @bound_for.has_all(was.bound_for) and self == Run { ..was, bound_for: @bound_for }
}

// ## Stops

pub type Progress = to_do | visited | dropped
pub Progress is Json

pub data Stop { entry: Entry, progress: Progress }

// Returns the run's households that the warning affects, with the least time first.
pub fn Run.stops(self, state: State, flood: Flood, volunteer: Str) -> List<Stop> {
  claim every stop in result {
    @homes.has(stop.entry.id)
      and flood.entry(state, stop.entry.id) == stop.entry
      and (stop.progress is :to_do) == awaits(stop.entry, volunteer)
  }

  claim every id: Text {
    if @homes.has(id) and flood.entry(state, id) is some(entry) {
      result.any(stop => stop.entry == entry)
    }
  }

  var stops = @homes.keys()
    .filter_map(id => flood.entry(state, id))
    .map(entry => Stop { entry, progress: @progress(entry, volunteer) })
  prove every id: Text {
    if @homes.has(id) and flood.entry(state, id) is some(entry) {
      stops.has(Stop { entry, progress: @progress(entry, volunteer) })
    }
  }

  stops.sort_by(stop => urgency(stop.entry))
  stops
}

// Returns the ids of the stops to do.
pub fn Run.to_do(self, state: State, flood: Flood, volunteer: Str) -> List<Text> {
  claim every id: Text {
    result.has(id)
      == (@homes.has(id) and flood.entry(state, id) is some(entry) and awaits(entry, volunteer))
  }

  @homes.keys().filter(id => flood.entry(state, id) is some(entry) and is_to_do(entry, volunteer))
}

fn Run.progress(self, entry: Entry, volunteer: Str) -> Progress {
  if is_to_do(entry, volunteer) { return :to_do }
  if @visited.has(entry.id) { :visited } else { :dropped }
}

// A claim that has run out still counts, since the volunteer may be on their way all the same.
fn is_to_do(entry: Entry, volunteer: Str) -> Bool {
  entry.status() is not :confirmed and entry.call.has_visit_claim(volunteer)
}

pub spec fn awaits(entry: Entry, volunteer: Str) -> Bool {
  entry.call.hold is some(hold)
    and hold.volunteer == volunteer
    and hold.purpose is :visit
    and entry.status() is not :confirmed
}

pub fn Run.is_at_risk(self, stops: [Stop]) -> Bool {
  stops.any(stop => {
    stop.entry.is_cut_off() and (stop.progress is :to_do or @bound_for.has(stop.entry.id))
  })
}

// Returns whether the volunteer may be driving to this home, and its water is half an hour away or
// less.
pub spec fn Run.is_endangered_by(
  self,
  state: State,
  flood: Flood,
  volunteer: Str,
  id: Str,
) -> Bool {
  @homes.has(id)
    and flood.entry(state, id) is some(entry)
    and (awaits(entry, volunteer) or @bound_for.has(id))
    and entry.arrival() - flood.now <= 30m
}

fn urgency(entry: Entry) -> (Moment, Km) { (entry.arrival(), entry.situation.km) }

// ## Where to send a volunteer

pub type StopCount = Int where 1 <= it <= max_to_do

// What a volunteer offers when they set out.
pub data Offer is Json {
  phone: Phone,
  minutes: Interval = 60,
  max_stops: StopCount = 3,
  from_km: Km = 0,
  to_km: Km = 10_000,
}

// Returns the homes to visit, with the least time first.
pub fn pick(entries: [Entry], volunteer: Str, offer: Offer) -> List<Entry> {
  claim result.size <= offer.max_stops
  claim every entry in result { entries.has(entry) and suits(entry, volunteer, offer) }

  // A home that suits is only left out if the run is full of homes that come before it.
  claim every entry in entries {
    if suits(entry, volunteer, offer) and not result.has(entry) {
      result.size == offer.max_stops and every other in result { is_no_later(other, entry) }
    }
  }

  var picked = entries.filter(entry => may_pick(entry, volunteer, offer))
  picked.sort_by(urgency)
  picked.truncate(offer.max_stops)
  picked
}

spec fn suits(entry: Entry, volunteer: Str, offer: Offer) -> Bool {
  Situation { message, km, has_phone: _, now } = entry.situation
  entry.status() is :visit
    and offer.from_km <= km <= offer.to_km
    and (entry.call.hold is not some(hold) or hold.volunteer == volunteer or hold.until <= now)
    and message.arrival - now > 30m
}

spec fn is_no_later(entry: Entry, other: Entry) -> Bool {
  entry.arrival() < other.arrival()
    or (entry.arrival() == other.arrival() and entry.situation.km <= other.situation.km)
}

fn may_pick(entry: Entry, volunteer: Str, offer: Offer) -> Bool {
  entry.status() is :visit
    and offer.from_km <= entry.situation.km <= offer.to_km
    and (entry.call.live_hold(entry.situation.now) is not some(hold) or hold.volunteer == volunteer)
    and not entry.is_cut_off()
}
