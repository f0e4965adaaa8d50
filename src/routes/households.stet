// Signing a household up for calls, keeping its details right, and showing it its own card.
import error
import format { Flat }
import json { Json }
import server/http { Created, Reply, Request, Response, SignedIn }
import server/verbs { Verbs }
import ../access { Officer }
import ../board { Flood }
import ../household { Details, Helpers, Household }
import ../leaving { AbandonUntold, DropTold, MayDrop }
import ../paging { Cursor }
import ../state { database, State }
import ../views { Card }

pub fn add_routes(edit router: http.Router<Text>) {
  router.write("POST /rivers/:id/households", create)
  router.read("GET /rivers/:id/households", list_on_river)
  router.read("GET /households", list_own)
  router.read("GET /households/:id", show)
  router.read("GET /households/:id/warning", show_card)
  router.write("PUT /households/:id", update)
  router.write("DELETE /households/:id", remove)
  router.write("PUT /households/:id/helpers", set_helpers)
}

data HouseholdView is Json { id: Text, river: Text, details: Flat<Details>, helpers: List<Text> }
data Households is Json { households: List<HouseholdView>, next: Text? = none }

fn view(state: State, id: Str, home: Household) -> HouseholdView {
  helpers = home.helpers.filter(helper => state.households.has(helper))
  HouseholdView { id, river: home.river, details: Flat(home.details), helpers }
}

// A home beyond the end of its river could never be covered by a warning.
fn check_place(state: State, river_id: Str, details: Details) {
  river = error.found(state.rivers.get(river_id))
  error.check(details.km <= river.length_km, "km is beyond the end of the river", code: "off_river")
}

fn create(caller: SignedIn<Text>, request: Request, id: Str, details: Details) -> Response {
  database.write(request, caller, (state, tx) => {
    check_place(state, id, details)
    home = Household { river: id, resident: access.resident_for(tx), details }
    home_id = tx.new_id()
    state.households.insert(home_id, home)
    Created(view(state, home_id, home)).respond()
  })
}

fn list_on_river(_: Officer, request: Request, id: Str, cursor: Cursor) -> Households {
  database.read(request, state => {
    _ = error.found(state.rivers.get(id))
    page = state.households
      .all_with_key(it => it.river, id)
      .page(cursor.after, 200, (key, home) => view(state, key, home))
    Households { households: page.items, next: page.next }
  })
}

fn list_own(caller: SignedIn<Text>, request: Request) -> Households {
  database.read(request, state => Households { households: own_views(state, caller.id) })
}

fn own_views(state: State, member_id: Str) -> List<HouseholdView> {
  claim every shown in result {
    state.households.row(shown.id) is some(home)
      and home.resident == member_id
      and shown.details.value == home.details
  }

  rows = state.households.all_with_key(it => it.resident, member_id).to_list()
  rows.map(((id, home)) => view(state, id, home))
}

fn show(caller: SignedIn<Text>, request: Request, id: Str) -> HouseholdView {
  database.read(request, state => view_for(state, caller.id, caller.role, id))
}

fn view_for(state: State, member_id: Str, rank: Int, id: Str) -> HouseholdView {
  view(state, id, access.household(state, member_id, rank, id))
}

type Answer = shown(HouseholdView) | refused(error.Error)

fn answer(state: State, member_id: Str, rank: Int, id: Str) -> Answer {
  :shown(view_for(state, member_id, rank, id) catch failure { return :refused(failure) })
}

// Whichever household a resident or a volunteer asks for, neither the reply nor a refusal depends
// on the details of one that isn't theirs. Nothing calls this: it's here to be proved.
pub fn keeps_details_private(
  edit state: State,
  member_id: Str,
  rank: Int,
  asked: Str,
  id: Str,
  other: Details,
) -> ProofOnly<Bool> fails nothing {
  claim result

  var home = state.households.get(id) else return proof_only(true)
  if rank >= 2 or home.resident == member_id { return proof_only(true) }
  before = answer(state, member_id, rank, asked)
  spec original = state
  home.details = other
  state.households.put(id, home)
  prove if original.households.row(asked) is some(own) {
    identical(
      own.helpers.filter(helper => state.households.has(helper)),
      own.helpers.filter(helper => original.households.has(helper)),
    )
  }

  after = answer(state, member_id, rank, asked)
  proof_only(identical(before, after))
}

data OwnCard is Json { card: Flat<Card>, warning: Text }

fn show_card(caller: SignedIn<Text>, request: Request, id: Str) -> Response {
  now = Clock.now()
  found = database.read(request, state => card_for(state, caller.id, caller.role, id, now))
  http.json_of(200, found else return http.empty(204))
}

// Returns the household's card, or none if no open warning affects it. A card has its neighbors'
// details too, so it keeps only those that the member may see.
fn card_for(state: State, member_id: Str, rank: Int, id: Str, now: Moment) -> OwnCard? {
  claim succeeds
    == (state.households.row(id) is some(stored) and (rank >= 2 or stored.resident == member_id))

  // There's a card just when an open warning affects the household. It's the volunteers' card for
  // that warning and that moment, apart from the neighbors.
  claim if succeeds and result is none {
    every other: Text {
      if state.warnings.row(other) is some(warning) and warning.ending is none {
        not board.is_affected(state, warning, id)
      }
    }
  }

  claim if succeeds and result is some(own) {
    state.warnings.row(own.warning) is some(warning)
      and warning.ending is none
      and Flood { id: own.warning, warning, now }.entry(state, id) is some(entry)
      and is_cut_from(
        own.card.value,
        views.card(state, Flood { id: own.warning, warning, now }, entry),
        rank,
      )
  }

  // A resident is never shown someone else's household as a neighbor.
  claim if succeeds and result is some(own) and rank < 1 {
    own.card.value.can_tell.all(other => state.households.row(other.id)?.resident == member_id)
      and own.card.value.helpers.all(other => state.households.row(other.id)?.resident == member_id)
  }

  home = access.household(state, member_id, rank, id)
  (warning_id, warning) = try state.warnings.find(it => it.open_on, home.river)
  flood = Flood { id: warning_id, warning, now }
  var card = views.card(state, flood, try flood.entry(state, id))
  card.can_tell.retain(other => access.may_see_neighbor(state, member_id, rank, other.id))
  card.helpers.retain(other => access.may_see_neighbor(state, member_id, rank, other.id))
  OwnCard { card: Flat(card), warning: warning_id }
}

// Returns whether `card` is `whole`, or for a resident, differs from it only in its neighbors.
spec fn is_cut_from(card: Card, whole: Card, rank: Int) -> Bool {
  identical(card, Card { ..whole, can_tell: card.can_tell, helpers: card.helpers })
    and (rank < 1 or identical(card, whole))
}

fn update(
  caller: SignedIn<Text>,
  request: Request,
  id: Str,
  details: Details,
  abandon: AbandonUntold,
  drop: DropTold,
) -> Response {
  database.write(request, caller, (state, tx) => {
    var home = access.household(state, tx.user_id, tx.role, id)
    check_place(state, home.river, details)
    leaving.check_leaving(state, id, details.km, tx.now, MayDrop.for_edit(abandon, drop))
    home.details = details
    state.households.put(id, home)
    http.json_of(200, view(state, id, home))
  })
}

data NewHelpers is Json { helpers: Helpers }

// This is for officers, since it moves households up the queue, and residents can't see each other.
fn set_helpers(officer: Officer, request: Request, id: Str, new: NewHelpers) -> Response {
  database.write(request, officer, (state, _) => {
    var home = error.found(state.households.get(id))
    are_neighbors = Set.of(new.helpers).size == new.helpers.size
      and new.helpers.all(
        helper => helper != id and state.households.get(helper)?.river == home.river
      )
    error.check(
      are_neighbors,
      "list other households on the same river, once each",
      code: "unknown_neighbor",
    )
    home.helpers = new.helpers
    state.households.put(id, home)
    http.json_of(200, view(state, id, home))
  })
}

fn remove(caller: SignedIn<Text>, request: Request, id: Str, abandon: AbandonUntold) -> Response {
  database.write(request, caller, (state, tx) => {
    _ = access.household(state, tx.user_id, tx.role, id)
    leaving.check_leaving(state, id, none, tx.now, MayDrop.for_removal(abandon))
    state.remove_household(id)
    http.empty(204)
  })
}
