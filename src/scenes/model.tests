// A plain model of one warning, written from README.md and NOTES.md. It calls nothing of the
// server's. Times are whole minutes from the start, and households and people are small numbers.

pub type Outcome = spoke | rang_in | no_answer | voicemail | bad_number | nobody_home

// The water is at km 0 at minute `start`, and takes three minutes a km.
pub data Edition { level: Int, start: Int, from_km: Int, to_km: Int, tell_again: Bool = false }

pub fn Edition.arrival(self, km: Int) -> Int { @start + 3 * km }
fn Edition.reaches(self, km: Int) -> Bool { @from_km <= km <= @to_km }

pub data Words { bulletin: Int, level: Int, arrival: Int }
pub data Claim { by: Int, is_visit: Bool, until: Int, km: Int }

// `neighbor` is none once that household has been removed.
pub data Promise { neighbor: Int?, words: Words, due: Int }

pub data Home {
  km: Int,
  has_phone: Bool,
  helpers: List<Int> = [],
  heard: Words? = none,
  held: Claim? = none,
  promise: Promise? = none,
  last_keeper: Int? = none,
  misses: List<(Int, Int)> = [],  // the minute and the step of each
  missed_under: Int = 0,          // the bulletin that was the latest at the last miss
  dead_end: Text? = none,
  failure: (Int, Int)? = none,  // the neighbor and the minute
  empty_at: Int? = none,        // the minute of the last `nobody_home` since it was told
}

// `stops` says of each home whether the volunteer's own attempt ended their last claim on it.
// `bound_for` has the homes that they may be driving to, for all that anyone has heard from them.
pub data Trip { minutes: Int, due: Int, stops: Map<Int, Bool> = Map(), bound_for: Set<Int> = Set() }

// `trips` has the open runs, by volunteer.
pub data Model {
  homes: List<Home>,
  editions: List<Edition>,
  trips: Map<Int, Trip> = Map(),
  now: Int = 0,
  step: Int = 0,
}

pub fn Model.latest(self) -> Edition { @editions[@editions.size - 1] }
pub fn Model.arrival(self, i: Int) -> Int { @latest().arrival(@homes[i].km) }
pub fn Model.is_affected(self, i: Int) -> Bool { @latest().reaches(@homes[i].km) }
pub fn Model.is_cut_off(self, i: Int) -> Bool { @arrival(i) <= @now + 30 }
fn Model.everyone(self) -> List<Int> { List.filled_by(@homes.size, i => i) }
pub fn Model.affected(self) -> List<Int> { @everyone().filter(i => @is_affected(i)) }

// ## The lists

fn Model.has_risen_since(self, bulletin: Int) -> Bool {
  any n in bulletin..@editions.size {
    @editions[n].tell_again or @editions[n].level > @editions[n - 1].level
  }
}

fn Model.is_up_to_date(self, i: Int, words: Words) -> Bool {
  not @has_risen_since(words.bulletin)
    and words.level >= @latest().level
    and words.arrival - @arrival(i) <= 60
}

pub fn Model.is_untold(self, i: Int) -> Bool {
  @is_affected(i) and not (@homes[i].heard is some(words) and @is_up_to_date(i, words))
}

pub fn Model.running_claim(self, i: Int) -> Claim? {
  if @homes[i].held is some(held) and @now < held.until { held } else { none }
}

fn Model.is_promised(self, i: Int) -> Bool {
  @homes[i].promise is some(promise) and @now < promise.due and @is_up_to_date(i, promise.words)
}

// Returns the list, or for the visit list, the reason.
pub fn Model.standing(self, i: Int) -> Text {
  home = @homes[i]
  if not @is_untold(i) { return "confirmed" }
  if @running_claim(i)?.is_visit == true { return "in_progress" }
  if @arrival(i) - @now <= 60 { return "visit water_close" }
  if @is_promised(i) { return "in_progress" }
  if home.promise is some(promise) and promise.due <= @now { return "visit promise_overdue" }
  if home.dead_end is some(reason) { return "visit {reason}" }
  if not home.has_phone { return "visit no_phone" }
  if home.misses.size >= 3 { return "visit unanswered" }
  if @running_claim(i) is none { "waiting" } else { "in_progress" }
}

// ## The queue

fn Model.is_helper(self, helper: Int, i: Int) -> Bool {
  @homes[i].helpers.has(helper)
    or @homes[i].last_keeper == helper
    or (@homes[i].promise is some(promise) and promise.neighbor == helper)
}

pub fn Model.helpers_to_ring(self, i: Int) -> List<Int> {
  @everyone().filter(helper => @is_helper(helper, i) and @homes[helper].has_phone)
}

pub fn Model.can_tell(self, helper: Int) -> List<Int> {
  @everyone().filter(i => {
    home = @homes[i]
    is_unreachable = not home.has_phone or not home.misses.is_empty() or home.promise is not none
    is_seen_to = @is_promised(i) or @running_claim(i)?.is_visit == true
    @is_helper(helper, i) and @is_untold(i) and is_unreachable and not is_seen_to
  })
}

pub fn Model.call_by(self, i: Int) -> Int {
  @can_tell(i).map(other => min(@arrival(i), @arrival(other)) - 30).min() else @arrival(i)
}

fn Model.has_helper_to_ask(self, i: Int) -> Bool {
  not @is_promised(i) and @helpers_to_ring(i).any(helper => {
    is_resting = @homes[i].failure is some((who, minute)) and who == helper and @now < minute + 10
    not @is_untold(helper) and not is_resting
  })
}

// It's in no order, since ties may go either way.
pub fn Model.queued(self) -> List<Int> {
  @affected().filter(i => {
    (@standing(i) == "waiting" or @standing(i).starts_with("visit"))
      and @running_claim(i) is none
      and @homes[i].misses.all(((minute, _)) => @now - minute >= 10)
      and (@homes[i].has_phone or @has_helper_to_ask(i))
  })
}

// The queue is in order of this.
pub fn Model.place(self, i: Int) -> (Bool, Int) {
  home = @homes[i]
  if home.misses.size >= 3 and home.misses.last() is some((minute, step)) {
    is_owed_a_call = home.promise is some(promise) and minute < promise.due <= @now
    if not is_owed_a_call and not @has_risen_since(home.missed_under) { return (true, step) }
  }

  (false, @call_by(i))
}

pub fn Model.rung_by(self, by: Int) -> List<Int> {
  @everyone().filter(i => {
    @is_untold(i) and @running_claim(i) is some(held) and held.by == by and not held.is_visit
  })
}

// ## Runs

fn Model.is_visiting(self, by: Int, i: Int) -> Bool {
  @homes[i].held is some(held) and held.by == by and held.is_visit
}

fn Model.is_to_do(self, by: Int, i: Int) -> Bool { @is_untold(i) and @is_visiting(by, i) }

// Returns each stop and how it stands, with the least time first.
pub fn Model.stops(self, by: Int) -> List<(Int, Text)> {
  stops = @trips[by].stops
  @affected().filter(i => stops.has(i)).sorted_by(i => @arrival(i)).map(i => {
    stop: Text = if @is_to_do(by, i) { "to_do" } else if stops[i] { "visited" } else { "dropped" }
    (i, stop)
  })
}

pub fn Model.is_overdue(self, by: Int) -> Bool { @trips[by].due <= @now }

pub fn Model.is_at_risk(self, by: Int) -> Bool {
  @stops(by).any(((i, stop)) => {
    @is_cut_off(i) and (stop == "to_do" or (stop == "dropped" and @trips[by].bound_for.has(i)))
  })
}

fn Model.is_skipped(self, by: Int, i: Int) -> Bool {
  (@running_claim(i) is some(held) and held.by != by)
    or (@homes[i].empty_at is some(minute) and @now < minute + 60)
    or @is_cut_off(i)
}

// ## Changes
// Each returns the HTTP status that the server should give.

// What the sender says that they mean to do to homes that would leave the board.
pub data Flags { abandon_untold: Bool = false, drop_told: Bool = false }

fn Model.may_drop(self, i: Int, flags: Flags) -> Bool {
  not @is_affected(i) or flags.abandon_untold or (flags.drop_told and not @is_untold(i))
}

pub fn Model.revise(edit self, edition: Edition, flags: Flags, revises: Int?) -> Int {
  if revises is some(number) and number != @editions.size { return 409 }
  if revises is none and edition.level < @latest().level { return 409 }
  if not @everyone().all(i => edition.reaches(@homes[i].km) or @may_drop(i, flags)) { return 409 }
  @editions.push(edition)
  200
}

pub fn Model.move(edit self, i: Int, km: Int, flags: Flags) -> Int {
  if not @latest().reaches(km) and not @may_drop(i, flags) { return 409 }
  @homes[i].km = km
  200
}

// The household is removed, and signs up again as a new one.
pub fn Model.sign_up_again(edit self, i: Int, may_abandon: Bool) -> Int {
  if @is_untold(i) and not may_abandon { return 409 }
  @homes[i] = Home { km: @homes[i].km, has_phone: @homes[i].has_phone }
  for edit home in @homes {
    home.helpers.retain(helper => helper != i)
    if home.last_keeper == i { home.last_keeper = none }
    if edit home.promise is some(promise) and promise.neighbor == i { promise.neighbor = none }
    if home.failure is some((helper, _)) and helper == i { home.failure = none }
  }

  for by in @trips.keys() { @trips[by].stops.retain((home, _) => home != i) }

  204
}

// A driver only knows that a stop is off if they end its claim themselves.
fn Model.end_claim(edit self, by: Int, i: Int, was_untold: Bool) {
  if @homes[i].held is some(held) and held.is_visit {
    if held.by == by {
      @trips[by].bound_for.retain(home => home != i)
    } else if was_untold {
      @trips[held.by].bound_for.add(i)
    }
  }

  @homes[i].held = none
}

pub fn Model.take_on(edit self, by: Int, i: Int, is_visit: Bool) -> Int {
  if not @is_affected(i) { return 404 }
  if not @is_untold(i) or (@running_claim(i) is some(held) and held.by != by) { return 409 }
  @end_claim(by, i, was_untold: true)
  @homes[i].held = Claim { by, is_visit, until: @now + 10, km: @homes[i].km }
  if is_visit {
    @trips.get_or_insert(by, Trip { minutes: 120, due: 0 }).stops[i] = false
    @put_off_due(by)
  }

  200
}

pub fn Model.set_out(edit self, by: Int, minutes: Int, most: Int, from_km: Int, to_km: Int) -> Int {
  if from_km > to_km { return 400 }
  if @trips.has(by) { return 409 }
  var trip = Trip { minutes, due: @now + minutes }
  for i in @affected().sorted_by(home => @arrival(home)) {
    km = @homes[i].km
    is_wanted = @standing(i).starts_with("visit") and from_km <= km <= to_km
    if is_wanted and not @is_skipped(by, i) and trip.stops.size < most {
      trip.stops[i] = false
      trip.bound_for.add(i)
      @end_claim(by, i, was_untold: true)
      @homes[i].held = Claim { by, is_visit: true, until: trip.due, km }
    }
  }

  if trip.stops.is_empty() { return 204 }
  @trips[by] = trip
  201
}

pub fn Model.check_in(edit self, driver: Int, is_allowed: Bool) -> Int {
  if not @trips.has(driver) { return 404 }
  if not is_allowed { return 403 }
  @put_off_due(driver)
  200
}

pub fn Model.back(edit self, driver: Int, is_allowed: Bool) -> Int {
  if not @trips.has(driver) { return 404 }
  if not is_allowed { return 403 }
  @trips.retain((by, _) => by != driver)
  for i in @everyone().filter(home => @is_visiting(driver, home)) { @homes[i].held = none }
  204
}

fn Model.put_off_due(edit self, by: Int) {
  due = @now + @trips[by].minutes
  @trips[by].due = due
  @trips[by].bound_for = Set.of(@everyone().filter(home => @is_to_do(by, home)))
  for i in @everyone().filter(home => @is_to_do(by, home)) {
    if edit @homes[i].held is some(held) { held.until = due }
  }
}

pub fn Model.has_old_card(self, by: Int, i: Int) -> Bool {
  @homes[i].held is some(held) and held.by == by and held.km != @homes[i].km
}

pub fn Model.release(edit self, by: Int, i: Int, is_officer: Bool) -> Int {
  if not @is_affected(i) { return 404 }
  if not is_officer and @homes[i].held?.by != by { return 409 }
  @end_claim(by, i, @is_untold(i))
  200
}

fn Model.words(self, i: Int, bulletin: Int) -> Words? {
  (edition, km) = (try @editions.get(bulletin - 1), @homes[i].km)
  if not edition.reaches(km) { return none }
  Words { bulletin, level: edition.level, arrival: edition.arrival(km) }
}

pub fn Model.report(edit self, by: Int, i: Int, outcome: Outcome, bulletin: Int) -> Int {
  if not @is_affected(i) { return 404 }
  if outcome is :spoke | :rang_in and @words(i, bulletin) is none { return 400 }
  if outcome is not :rang_in and @homes[i].held?.by != by { return 409 }
  if outcome is :nobody_home and not @is_visiting(by, i) { return 409 }
  if outcome is :spoke and not @homes[i].has_phone and @homes[i].held?.is_visit == false {
    return 409
  }

  if outcome is :spoke | :rang_in and @words(i, bulletin) is some(words) {
    if @has_old_card(by, i) { return 409 }
    if @is_visiting(by, i) { @trips[by].stops[i] = true }
    @tell(by, i, words)
    return 200
  }

  if @is_visiting(by, i) { @trips[by].stops[i] = true }
  if outcome is :nobody_home { @homes[i].empty_at = @now }
  @end_claim(by, i, @is_untold(i))
  @homes[i].misses.push((@now, @step))
  @homes[i].missed_under = @editions.size
  if outcome is :bad_number | :nobody_home { @homes[i].dead_end = outcome.name }
  200
}

fn Model.tell(edit self, by: Int, i: Int, words: Words) {
  was_untold = @is_untold(i)
  if (@homes[i].heard?.bulletin else 0) <= words.bulletin { @homes[i].heard = words }
  is_done = not @is_untold(i)
  if is_done or @homes[i].held?.by == by { @end_claim(by, i, was_untold) }
  edit home = @homes[i]
  if is_done or (home.promise?.words.bulletin else 0) <= words.bulletin { home.promise = none }
  home.misses = []
  home.dead_end = none
  home.empty_at = none
}

pub fn Model.promise(
  edit self,
  by: Int,
  neighbor: Int,
  i: Int,
  bulletin: Int,
  minutes: Int,
) -> Int {
  if @is_untold(neighbor) { return 409 }
  if not @is_affected(i) { return 404 }
  words = @words(i, bulletin) else return 400
  if not @is_untold(i) or @is_promised(i) or not @is_up_to_date(i, words) { return 409 }
  if @has_old_card(by, i) { return 409 }
  var due = @now + minutes
  while due > @arrival(i) - 30 and due > @now + 10 { due -= 1 }
  @homes[i].promise = Promise { neighbor, words, due }
  @hang_up(by, i)
  201
}

pub fn Model.promiser(self, i: Int) -> Int? { (try @homes[i].promise).neighbor }

pub fn Model.kept(edit self, by: Int, neighbor: Int, i: Int, bulletin: Int) -> Int {
  if not @is_affected(i) { return 404 }
  named = @words(i, bulletin) else return 400
  given = @homes[i].promise?.words else return 409
  if @promiser(i) != neighbor or bulletin > given.bulletin { return 409 }
  (level, arrival) = (min(named.level, given.level), max(named.arrival, given.arrival))
  @tell(by, i, Words { bulletin, level, arrival })
  @homes[i].last_keeper = neighbor
  200
}

pub fn Model.failed(edit self, by: Int, neighbor: Int, i: Int) -> Int {
  if not @is_affected(i) { return 404 }
  if @promiser(i) != neighbor { return 409 }
  @homes[i].promise = none
  @homes[i].dead_end = "neighbor_failed"
  @homes[i].failure = (neighbor, @now)
  @hang_up(by, i)
  200
}

fn Model.hang_up(edit self, by: Int, i: Int) {
  if @homes[i].held is some(held) and held.by == by and not held.is_visit { @homes[i].held = none }
}
