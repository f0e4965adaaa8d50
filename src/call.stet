// The effort to tell one household of one warning.
//
// A household's status is never saved. It's worked out from what has been reported, the latest
// bulletin and the time, so there's no timer to miss and nothing to reset when the warning rises.
import json { Json }
import server/store
import ./forecast { Km, Message }

// A home needs a visit after this many failed attempts in a row, or once the water is this close.
const max_misses = 3
const visit_lead = 1h

// A promise is cut short to fall due this long before the water, but is left at least `least_time`.
const promise_lead = 30m
const least_time = 10m

// A visit claim has no fixed time, since it lasts until the volunteer's run is due.
const phone_claim_time = 10m

pub type Purpose = phone | visit
pub Purpose is Json

// A volunteer's claim on a household. `km` is the one on the card that they were sent with it, or
// none if an older release saved the claim.
pub data Hold { volunteer: Text, purpose: Purpose, until: Moment, km: Km? = none }

pub type Minutes = Int where 1 <= it <= 120

// A neighboring household's word that it will pass `message` on by `due`.
pub data Promise { neighbor: Text, message: Message, due: Moment }

// README.md's rule for when a promise that's made `now` falls due.
pub spec fn falls_due(minutes: Minutes, arrival: Moment, now: Moment) -> Moment {
  if minutes <= 10 or now + 1m * minutes <= arrival - 30m { return now + 1m * minutes }
  if arrival - 30m < now + 10m { now + 10m } else { arrival - 30m }
}

// How a household came to be told: a volunteer reached it, it reached a volunteer, or a neighbor
// reported back after speaking to it.
pub type How = spoke | rang_in | neighbor
pub How is Json

pub data Told { message: Message, how: How, at: Moment }

pub type Miss = no_answer | voicemail | bad_number | nobody_home
pub Miss is Json

pub type Status = confirmed | in_progress | waiting | visit
pub Status is Json

pub type VisitReason =
  | water_close
  | promise_overdue
  | neighbor_failed
  | bad_number
  | nobody_home
  | no_phone
  | unanswered

pub VisitReason is Json

// `message` is what the latest bulletin has to say to the household.
pub data Situation { message: Message, km: Km, has_phone: Bool, now: Moment }

// Only `apply` and `unclaimed` change one. `rises_at_miss` is how many rises there had been by the
// last miss, and `dead_end` is a report after which phoning isn't enough. `last_keeper` is the last
// neighbor who kept a promise, and `last_failure` is the last who couldn't, and when they said so.
pub type Call {
  pub readonly told: Told? = none,
  pub readonly hold: Hold? = none,
  pub readonly promise: Promise? = none,
  pub readonly misses: Size = 0,
  pub readonly last_miss: (Miss, Moment)? = none,
  pub readonly rises_at_miss: Int = 0,
  dead_end: VisitReason? = none,
  pub readonly last_keeper: Text? = none,
  pub readonly last_failure: (Text, Moment)? = none,
}

pub Call is store.Row

pub fn Call.new() -> Call { Call {} }

// ## Where a household stands

pub fn Call.status(self, situation: Situation) -> Status {
  claim result == @place_on_board(situation)

  // A household is confirmed only if it has been told of this level or a higher one.
  claim if result is :confirmed {
    @told is some(told) and not forecast.is_lower(told.message.level, situation.message.level)
  }

  claim if @told?.message == situation.message { result is :confirmed }

  // In the last hour, an untold home is on the visit list unless someone is on their way there.
  claim if situation.message.arrival - situation.now <= 1h {
    result is :confirmed | :visit
      or (@hold is some(hold) and hold.purpose is :visit and situation.now < hold.until)
  }

  // Nothing stays in progress once its time has run out.
  claim if result is :in_progress {
    (@hold is some(hold) and situation.now < hold.until)
      or (@promise is some(promise)
        and situation.now < promise.due
        and not forecast.is_lower(promise.message.level, situation.message.level))
  }

  // An untold home whose promise is overdue is never left just waiting.
  claim if @promise is some(promise) and situation.now >= promise.due { result is not :waiting }

  if @is_confirmed(situation) { return :confirmed }
  purpose = @live_hold(situation.now)?.purpose
  if purpose == :visit { return :in_progress }

  // Ringing a home again doesn't take it off the visit list.
  if @visit_reason(situation) is not none { return :visit }
  if purpose is not none or @has_live_promise(situation) { :in_progress } else { :waiting }
}

// README.md's table of the lists, row by row.
spec fn Call.place_on_board(self, situation: Situation) -> Status {
  if @told is some(told) and told.message.still_covers(situation.message) { return :confirmed }
  if @is_claimed_for(:visit, situation.now) { return :in_progress }
  if situation.message.arrival - situation.now <= 1h { return :visit }
  if @is_promised(situation) { return :in_progress }
  is_overdue = @promise is some(promise) and promise.due <= situation.now
  if is_overdue or @dead_end is not none or not situation.has_phone or @misses >= 3 {
    return :visit
  }

  if @is_claimed_for(:phone, situation.now) { :in_progress } else { :waiting }
}

pub spec fn Call.is_claimed_for(self, purpose: Purpose, now: Moment) -> Bool {
  @hold is some(hold) and hold.purpose == purpose and now < hold.until
}

// Returns whether a neighbor has an up-to-date message to pass on, and time left to do it.
pub spec fn Call.is_promised(self, situation: Situation) -> Bool {
  @promise is some(promise)
    and promise.message.still_covers(situation.message)
    and situation.now < promise.due
}

fn Call.is_confirmed(self, situation: Situation) -> Bool {
  @told is some(told) and told.message.still_covers(situation.message)
}

pub fn Call.live_hold(self, now: Moment) -> Hold? {
  if @hold is some(hold) and now < hold.until { hold } else { none }
}

// A promise to pass on a message that's out of date is no reason to stop trying.
pub fn Call.has_live_promise(self, situation: Situation) -> Bool {
  @promise is some(promise)
    and situation.now < promise.due
    and promise.message.still_covers(situation.message)
}

// Returns whether this neighbor has a promise open, or was the last to keep one.
pub spec fn Call.has_neighbor(self, id: Str) -> Bool {
  (@promise is some(promise) and promise.neighbor == id) or @last_keeper == id
}

pub fn Call.has_overdue_promise(self, now: Moment) -> Bool {
  @promise is some(promise) and now >= promise.due
}

// Returns why the home needs a visit, supposing that it hasn't been told.
pub fn Call.visit_reason(self, situation: Situation) -> VisitReason? {
  if situation.message.arrival - situation.now <= visit_lead { return :water_close }
  if @has_live_promise(situation) { return none }
  if @has_overdue_promise(situation.now) { return :promise_overdue }
  if @dead_end is not none { return @dead_end }
  if not situation.has_phone { return :no_phone }
  if @is_out_of_tries() { :unanswered } else { none }
}

pub fn Call.is_out_of_tries(self) -> Bool { @misses >= max_misses }

// Returns whether the km has been corrected since this volunteer claimed the household, so that the
// arrival on their card is for the wrong place.
pub fn Call.has_moved_since_claim(self, by: Str, situation: Situation) -> Bool {
  @is_held_by(by) and @hold?.km is some(km) and km != situation.km
}

// ## What can happen

// What a line of history can hold. A Message here is what was actually said, which may be from an
// older bulletin.
pub type Event =
  | claimed(Purpose)
  | released
  | taken_back  // by an officer, from whoever has the claim
  | spoke(Message)
  | rang_in(Message)
  | missed(Miss)
  | promised(neighbor: Text, message: Message, minutes: Minutes)
  | promise_kept(neighbor: Text, message: Message)
  | promise_failed(neighbor: Text)
  | set_out(Minutes)  // a visit claim that lasts until the volunteer's run is due
  | renewed(Minutes)  // by a check-in, for whoever has the visit claim

// What can happen today. A visit is claimed by `set_out`, and `claimed(:visit)` is only found in
// histories from before there were runs.
pub type NewEvent = Event where it is not :claimed(:visit)

pub type Refusal =
  | already_confirmed
  | already_claimed
  | not_your_claim
  | already_promised
  | outdated_bulletin
  | km_corrected
  | no_phone
  | not_a_visit
  | no_such_promise

pub spec fn Call.accepts(self, event: NewEvent, by: Str, situation: Situation) -> Bool {
  is_untold = @status(situation) is not :confirmed
  match event {
    :claimed(_) | :set_out(_) =>
      is_untold and (@hold is not some(hold) or hold.volunteer == by or hold.until <= situation.now)
    :missed(:nobody_home) => @hold is some(hold) and hold.volunteer == by and hold.purpose is :visit
    :released | :missed(_) => @hold is some(hold) and hold.volunteer == by
    :taken_back => true
    :renewed(_) => @hold is some(hold) and hold.purpose is :visit
    :spoke(_) => @hold is some(hold)
      and hold.volunteer == by
      and (situation.has_phone or hold.purpose is :visit)
      and @has_right_card(by, situation.km)
    :rang_in(_) => @has_right_card(by, situation.km)
    :promised(_, message, _) => is_untold
      and not @is_promised(situation)
      and message.still_covers(situation.message)
      and @has_right_card(by, situation.km)
    :promise_kept(neighbor, said) => @promise is some(made)
      and made.neighbor == neighbor
      and said.bulletin <= made.message.bulletin
    :promise_failed(neighbor) => @promise is some(made) and made.neighbor == neighbor
  }
}

// Returns whether any claim of this volunteer's was made with the household at `km`.
pub spec fn Call.has_right_card(self, by: Str, km: Km) -> Bool {
  @hold is not some(hold) or hold.volunteer != by or hold.km is none or hold.km == km
}

pub fn Call.apply(edit self, event: NewEvent, by: Str, situation: Situation) {
  claim succeeds == (old self).accepts(event, by, situation)
  claim if fails { self == old self }

  // Only a conversation tells a household, and it counts for just what was said. A neighbor's
  // counts for no more than was reported, and no more than the neighbor was told.
  claim @told == old @told
    or (event is :spoke(said) | :rang_in(said) and @told?.message == said)
    or (event is :promise_kept(neighbor, relayed)
      and old @promise is some(made)
      and made.neighbor == neighbor
      and @told is some(told)
      and told.message.bulletin == relayed.bulletin
      and forecast.says_no_more(told.message, relayed)
      and forecast.says_no_more(told.message, made.message))

  // A conversation is saved unless a newer one already has been, and so is a kept promise.
  claim if succeeds and event is :spoke(said) | :rang_in(said) {
    @told?.message == (old self).newer_of_told_and(said)
  }

  claim if succeeds and event is :promise_kept(_, said) and old @promise?.message == said {
    @told?.message == (old self).newer_of_told_and(said)
  }

  claim if old @told is some(was) {
    @told is some(told) and told.message.bulletin >= was.message.bulletin
  }

  // A promise or a voicemail tells nobody.
  claim if event is :promised(_, _, _) | :missed(_) { @told == old @told }

  // A claim that's still running never passes to someone else.
  claim if old @hold is some(was) and situation.now < was.until and @hold is some(hold) {
    hold.volunteer == was.volunteer
  }

  // A claim or a promise is only ever made by asking for it, and lasts for just the time that's
  // due.
  claim if succeeds and event is :claimed(_) {
    @hold == Hold { volunteer: by, purpose: :phone, until: situation.now + 10m, km: situation.km }
  } else if succeeds and event is :set_out(minutes) {
    @hold == Hold {
      volunteer: by,
      purpose: :visit,
      until: situation.now + 1m * minutes,
      km: situation.km,
    }
  } else if succeeds and event is :renewed(minutes) {
    old @hold is some(was) and @hold == Hold { ..was, until: situation.now + 1m * minutes }
  } else {
    @hold is none or @hold == old @hold
  }

  claim if succeeds and event is :promised(neighbor, message, minutes) {
    @promise == Promise {
      neighbor,
      message,
      due: falls_due(minutes, situation.message.arrival, situation.now),
    }
  } else {
    @promise is none or @promise == old @promise
  }

  // Each miss counts, and after a dead end or a failed promise the home is never left just waiting.
  claim if succeeds and event is :missed(miss) {
    @misses == old @misses + 1
      and @last_miss == (miss, situation.now)
      and @rises_at_miss == situation.message.rises
  } else {
    @rises_at_miss == old @rises_at_miss
  }

  claim if succeeds and event is :missed(:bad_number | :nobody_home) | :promise_failed(_) {
    @status(situation) is not :waiting
  }

  claim if succeeds and event is :promise_failed(neighbor) {
    @last_failure == (neighbor, situation.now)
  } else {
    @last_failure == old @last_failure
  }

  // A neighbor who kept a promise is remembered until another does.
  claim if succeeds and event is :promise_kept(neighbor, _) {
    @last_keeper == neighbor
  } else {
    @last_keeper == old @last_keeper
  }

  // Nobody waits on a new promise in the last half hour before the water, except for the ten
  // minutes that the neighbor needs to try.
  claim if @promise != old @promise and @promise is some(promise) {
    promise.due >= situation.now + 1m
      and (situation.message.arrival - promise.due >= 30m or promise.due - situation.now <= 10m)
  }

  // No claim or promise is given more than two hours.
  claim if @hold != old @hold and @hold is some(hold) { hold.until - situation.now <= 2h }
  claim if @promise != old @promise and @promise is some(promise) {
    promise.due - situation.now <= 2h
  }

  match event {
    :claimed(_) => @take_hold(:phone, phone_claim_time, by, situation)
    :set_out(minutes) => @take_hold(:visit, 1m * minutes, by, situation)
    :renewed(minutes) => @renew_visit(situation.now + 1m * minutes)
    :released => @end_hold(by)
    :taken_back => @hold = none
    :spoke(said) => {
      // Whoever claims a home with no phone to ring it is really ringing its helper. This comes
      // before `km_corrected`, whose advice to claim the home again wouldn't help them.
      if not situation.has_phone and @has_phone_claim(by) { fail Refusal.no_phone }
      @check_km(by, situation)
      @end_hold(by)
      @record_told(said, :spoke, by, situation)
    }
    :rang_in(said) => {
      @check_km(by, situation)
      @record_told(said, :rang_in, by, situation)
    }
    :missed(miss) => {
      // Ringing can't show that a home is empty, and saying so would keep drivers away from it.
      if miss is :nobody_home and @has_phone_claim(by) { fail Refusal.not_a_visit }
      @end_hold(by)
      @record_miss(miss, situation)
    }
    :promised(neighbor, message, minutes) => {
      // This comes before the promise's own refusals, since the volunteer's card is out of date.
      @check_km(by, situation)

      // It's the latest arrival that counts, even if the neighbor was given an earlier bulletin.
      limit = max(situation.message.arrival - promise_lead, situation.now + least_time)
      promise = Promise { neighbor, message, due: min(situation.now + 1m * minutes, limit) }
      @record_promise(promise, by, situation)
    }
    :promise_kept(neighbor, said) => {
      // A neighbor can't have passed on a newer bulletin than they were given.
      given = @promise_from(neighbor).message
      if said.bulletin > given.bulletin { fail Refusal.no_such_promise }

      // An older bulletin can be the more urgent, and so can the same one once a km is corrected.
      @record_told(said.limited_to(given), :neighbor, by, situation)
      @last_keeper = neighbor
    }
    :promise_failed(neighbor) => {
      _ = @promise_from(neighbor)
      @promise = none
      @dead_end = :neighbor_failed
      @last_failure = (neighbor, situation.now)
      @end_own_call(by)
    }
  }
}

// This needs no Situation, so it also suits a household that the warning no longer affects.
pub fn Call.unclaimed(self) -> Call { Call { ..self, hold: none } }

// Returns the call as `apply` leaves it. This is for claims, which can't edit a value.
pub fn Call.after(self, event: NewEvent, by: Str, situation: Situation) -> Call {
  var call = copy self
  call.apply(event, by, situation) catch _ {}
  call
}

spec fn Call.newer_of_told_and(self, said: Message) -> Message {
  if @told is some(told) and told.message.bulletin > said.bulletin { told.message } else { said }
}

fn Call.take_hold(edit self, purpose: Purpose, lasts: Duration, by: Str, situation: Situation) {
  if @is_confirmed(situation) { fail Refusal.already_confirmed }
  if @live_hold(situation.now) is some(hold) and hold.volunteer != by {
    fail Refusal.already_claimed
  }

  @hold = Hold { volunteer: by, purpose, until: situation.now + lasts, km: situation.km }
}

// A report names a bulletin but not an arrival, which is worked out from the km that's stored.
fn Call.check_km(self, by: Str, situation: Situation) {
  if @has_moved_since_claim(by, situation) { fail Refusal.km_corrected }
}

// The claim keeps its km, since checking in doesn't mean that they've read the new card.
fn Call.renew_visit(edit self, until: Moment) {
  if @hold is not some(hold) or hold.purpose is not :visit { fail Refusal.not_your_claim }
  @hold = Hold { ..hold, until }
}

// A long call can outlast its claim, so a lapsed one will do until someone else takes over.
fn Call.end_hold(edit self, by: Str) {
  if not @is_held_by(by) { fail Refusal.not_your_claim }
  @hold = none
}

fn Call.is_held_by(self, volunteer: Str) -> Bool {
  @hold is some(hold) and hold.volunteer == volunteer
}

fn Call.has_phone_claim(self, volunteer: Str) -> Bool {
  @is_held_by(volunteer) and @hold?.purpose == :phone
}

pub fn Call.has_visit_claim(self, volunteer: Str) -> Bool {
  @is_held_by(volunteer) and @hold?.purpose == :visit
}

// The volunteer may have claimed the household just to ring its neighbor. One who's on their way to
// visit keeps their claim.
fn Call.end_own_call(edit self, by: Str) {
  if @has_phone_claim(by) { @hold = none }
}

fn Call.record_promise(edit self, take promise: Promise, by: Str, situation: Situation) {
  if @is_confirmed(situation) { fail Refusal.already_confirmed }
  if @has_live_promise(situation) { fail Refusal.already_promised }
  if not promise.message.still_covers(situation.message) { fail Refusal.outdated_bulletin }
  @promise = promise
  @end_own_call(by)
}

fn Call.promise_from(self, neighbor: Str) -> Promise {
  if @promise is some(promise) and promise.neighbor == neighbor { return promise }
  fail Refusal.no_such_promise
}

fn Call.record_told(edit self, said: Message, how: How, by: Str, situation: Situation) {
  // Reports can come in out of order, and a late one mustn't undo a newer one.
  if @told is not some(told) or told.message.bulletin <= said.bulletin {
    @told = Told { message: said, how, at: situation.now }
  }

  // A claim or a promise that was left here would misplace the household if the warning rose.
  is_done = @is_confirmed(situation)
  if is_done or @is_held_by(by) { @hold = none }
  if is_done or (@promise is some(promise) and promise.message.bulletin <= said.bulletin) {
    @promise = none
  }

  @misses = 0
  @last_miss = none
  @dead_end = none
}

fn Call.record_miss(edit self, miss: Miss, situation: Situation) {
  @misses += 1
  @last_miss = (miss, situation.now)
  @rises_at_miss = situation.message.rises
  match miss {
    :no_answer | :voicemail => {}
    :bad_number => @dead_end = :bad_number
    :nobody_home => @dead_end = :nobody_home
  }
}
