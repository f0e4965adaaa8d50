// The effort to tell one household of one warning.
//
// A household's status is never saved. It's worked out from what has been reported, the latest
// bulletin and the time, so there's no timer to miss and nothing to reset when the warning rises.
import json { Json }
import server/store
import ./forecast { Message }

// A home needs a visit after this many failed attempts in a row, or once the water is this close.
const max_misses = 3
const visit_lead = 1h

pub table Purpose | lasts: Duration {
  phone           | 10m
  visit           | 2h
}

pub Purpose is Json

// A volunteer's claim on a household.
pub data Hold { volunteer: Text, purpose: Purpose, until: Moment }

// How a household came to be told: a volunteer reached it, or it reached a volunteer.
pub type How = spoke | rang_in
pub How is Json

pub data Told { message: Message, how: How, at: Moment }

pub type Miss = no_answer | voicemail | bad_number | nobody_home
pub Miss is Json

pub type Status = confirmed | in_progress | waiting | visit
pub Status is Json

pub type VisitReason = water_close | bad_number | nobody_home | no_phone | unanswered
pub VisitReason is Json

// `message` is what the latest bulletin has to say to the household.
pub data Situation { message: Message, has_phone: Bool, now: Moment }

// Only `apply` changes one. `dead_end` is a report after which phoning isn't enough.
pub type Call {
  pub readonly told: Told? = none,
  pub readonly hold: Hold? = none,
  pub readonly misses: Size = 0,
  pub readonly last_miss: (Miss, Moment)? = none,
  dead_end: VisitReason? = none,
}

pub Call is store.Row

pub fn Call.new() -> Call { Call {} }

// ## Where a household stands

pub fn Call.status(self, situation: Situation) -> Status {
  // A household is confirmed only if it has been told of this level or a higher one.
  claim if result is :confirmed {
    @told is some(told) and not forecast.is_lower(told.message.level, situation.message.level)
  }

  claim if @told?.message == situation.message { result is :confirmed }

  // In the last hour, an untold home is on the visit list unless someone is on their way there.
  claim if situation.message.arrival - situation.now <= 1h {
    result is :confirmed | :visit
      or (@hold is some(hold) and hold.purpose is :visit and situation.now < hold.until)
  }

  // Nothing stays in progress once its time has run out.
  claim if result is :in_progress { @hold is some(hold) and situation.now < hold.until }

  if @is_confirmed(situation) { return :confirmed }
  purpose = @live_hold(situation.now)?.purpose
  if purpose == :visit { return :in_progress }

  // Ringing a home again doesn't take it off the visit list.
  if @visit_reason(situation) is not none { return :visit }
  if purpose is not none { :in_progress } else { :waiting }
}

fn Call.is_confirmed(self, situation: Situation) -> Bool {
  @told is some(told) and told.message.still_covers(situation.message)
}

pub fn Call.live_hold(self, now: Moment) -> Hold? {
  if @hold is some(hold) and now < hold.until { hold } else { none }
}

// Returns why the home needs a visit, supposing that it hasn't been told.
pub fn Call.visit_reason(self, situation: Situation) -> VisitReason? {
  if situation.message.arrival - situation.now <= visit_lead { return :water_close }
  if @dead_end is not none { return @dead_end }
  if not situation.has_phone { return :no_phone }
  if @is_out_of_tries() { :unanswered } else { none }
}

pub fn Call.is_out_of_tries(self) -> Bool { @misses >= max_misses }

// ## What can happen

// A Message here is what was actually said, which may be from an older bulletin.
pub type Event =
  | claimed(Purpose)
  | released
  | taken_back  // by an officer, from whoever has the claim
  | spoke(Message)
  | rang_in(Message)
  | missed(Miss)

pub type Refusal = already_confirmed | already_claimed | not_your_claim

pub fn Call.apply(edit self, event: Event, by: Str, situation: Situation) {
  claim if fails { self == old self }

  // Only a conversation tells a household, and it counts for just what was said.
  claim @told == old @told or (event is :spoke(said) | :rang_in(said) and @told?.message == said)

  // A claim that's still running never passes to someone else.
  claim if old @hold is some(was) and situation.now < was.until and @hold is some(hold) {
    hold.volunteer == was.volunteer
  }

  // No claim is given for more than two hours.
  claim if @hold != old @hold and @hold is some(hold) { hold.until - situation.now <= 2h }

  match event {
    :claimed(purpose) => @take_hold(purpose, by, situation)
    :released => @end_hold(by)
    :taken_back => @hold = none
    :spoke(said) => {
      @end_hold(by)
      @record_told(said, :spoke, by, situation)
    }
    :rang_in(said) => @record_told(said, :rang_in, by, situation)
    :missed(miss) => {
      @end_hold(by)
      @record_miss(miss, situation.now)
    }
  }
}

fn Call.take_hold(edit self, purpose: Purpose, by: Str, situation: Situation) {
  if @is_confirmed(situation) { fail Refusal.already_confirmed }
  if @live_hold(situation.now) is some(hold) and hold.volunteer != by {
    fail Refusal.already_claimed
  }

  @hold = Hold { volunteer: by, purpose, until: situation.now + purpose.lasts }
}

// A long call can outlast its claim, so a lapsed one will do until someone else takes over.
fn Call.end_hold(edit self, by: Str) {
  if not @is_held_by(by) { fail Refusal.not_your_claim }
  @hold = none
}

fn Call.is_held_by(self, volunteer: Str) -> Bool {
  @hold is some(hold) and hold.volunteer == volunteer
}

fn Call.record_told(edit self, said: Message, how: How, by: Str, situation: Situation) {
  // Reports can come in out of order, and a late one mustn't undo a newer one.
  if @told is not some(told) or told.message.bulletin <= said.bulletin {
    @told = Told { message: said, how, at: situation.now }
  }

  // A claim that was left here would hide the household if the warning rose.
  if @is_confirmed(situation) or @is_held_by(by) { @hold = none }
  @misses = 0
  @last_miss = none
  @dead_end = none
}

fn Call.record_miss(edit self, miss: Miss, now: Moment) {
  @misses += 1
  @last_miss = (miss, now)
  match miss {
    :no_answer | :voicemail => {}
    :bad_number => @dead_end = :bad_number
    :nobody_home => @dead_end = :nobody_home
  }
}
