// Who may do what. Handlers don't test a caller's role or identity themselves.
import error
import json { Json }
import settings { Given, Secret }
import sha256
import server/http
import server/saved_state { Tx }
import server/verbs
import ./board
import ./call { NewEvent }
import ./household { Household }
import ./run { Run }
import ./state { State }

// A member's role is saved as its rank. Each role may do all that the lower ones may.
pub table Role | rank: Int {
  resident     | 0
  volunteer    | 1
  officer      | 2
  admin        | 3
}

pub Role is Json

pub fn role_at(rank: Int) -> Role {
  Role.all.first_where(role => role.rank == rank) else panic("only a Role's rank is ever saved")
}

// A duty officer or an admin, since main makes that the lowest staff role.
pub type Officer = http.Staff<Text>

// A volunteer, or anyone above one. They see the households that an open warning affects.
pub type Volunteer = verbs.HasRole<Text, 1>

pub fn is_volunteer(rank: Int) -> Bool { rank >= Role.volunteer.rank }
pub fn is_officer(rank: Int) -> Bool { rank >= Role.officer.rank }

// The code that a new member has to send, or none if anyone may join.
pub type JoinCode { secret: Secret? }

pub fn JoinCode.from_settings() -> JoinCode {
  secret = settings.secret("JOIN_CODE")
  if secret is some(code) and code.expose().char_count() < 12 {
    fail settings.invalid("JOIN_CODE", "needs at least 12 characters")
  }

  JoinCode { secret }
}

pub fn check_join_code(request: http.Request) {
  code = Given<JoinCode>.get().secret else return

  // This fails if the header is repeated, which is no more right than leaving it out.
  sent = request.header_bytes("join-code") catch error.Error { status: 400, .. } { none }
  if sent is not some(bytes) or not sha256.constant_time_eq(code.expose(), bytes) {
    fail error.forbidden("Send the join code in a Join-Code header.", code: "wrong_join_code")
  }
}

// A household that an officer signs up belongs to nobody, so that it stays when the officer leaves.
pub fn resident_for(tx: Tx) -> Text? {
  if is_officer(tx.role) { none } else { tx.user_id }
}

pub fn may_manage(member_id: Str, rank: Int, home: Household) -> Bool {
  is_officer(rank) or (home.resident is some(resident) and resident == member_id)
}

// A volunteer can give up their own claim, and an officer can take back anyone's.
pub fn release_by(tx: Tx) -> NewEvent {
  if is_officer(tx.role) { :taken_back } else { :released }
}

pub fn may_speak_for(member_id: Str, rank: Int, volunteer: Str) -> Bool {
  is_officer(rank) or (is_volunteer(rank) and member_id == volunteer)
}

// Returns the run's volunteer and the run, if the sender may check in on it or report it back.
pub fn own_run(state: State, tx: Tx, warning: Str, id: Str) -> (Text, Run) {
  ((_, volunteer), run) = error.found(state.runs.find(it => it.id, (warning, id)))
  if not may_speak_for(tx.user_id, tx.role, volunteer) {
    fail error.forbidden("That's another volunteer's run.")
  }

  (volunteer, run)
}

// Someone else's household gets 404, as if it didn't exist.
pub fn household(state: State, member_id: Str, rank: Int, id: Str) -> Household {
  claim succeeds
    == (state.households.row(id) is some(stored) and (rank >= 2 or stored.resident == member_id))
  claim if succeeds { state.households.row(id) == result }

  home = error.found(state.households.get(id))
  if not may_manage(member_id, rank, home) { fail error.not_found() }
  home
}

// Returns whether a household may be among the neighbors on a card that this member is sent.
pub fn may_see_neighbor(state: State, member_id: Str, rank: Int, id: Str) -> Bool {
  is_volunteer(rank) or state.households.read(id, home => may_manage(member_id, rank, home)) == true
}

// Officers can still look back once a household is no longer under a warning.
pub fn check_history(state: State, by: Volunteer, warning: Str, home: Str, now: Moment) {
  if is_officer(by.caller.role) {
    if not state.warnings.has(warning) or not state.households.has(home) { fail error.not_found() }
  } else {
    _ = error.found(board.find_flood(state, warning, now).entry(state, home))
  }
}
