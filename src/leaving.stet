// Taking households off an open warning's board. A revision, an edit, a deletion or an ending can
// each do that, but only as far as its sender says that they mean it to.
import error
import server/http
import ./board { Entry, Flood }
import ./forecast { Km }
import ./state { State }

// Whom the sender lets a change take off the board.
pub type MayDrop = nobody | confirmed | anyone

pub spec fn MayDrop.covers(self, entry: Entry) -> Bool {
  self is :anyone or (self is :confirmed and entry.status() is :confirmed)
}

// ## What the sender says
// Each flag is read by itself, since a deletion or an ending ignores `drop_told`, even a malformed
// one. A handler turns its flags into a MayDrop, and passes on only that.

pub data AbandonUntold is http.Query { abandon_untold: Bool = false }
pub data DropTold is http.Query { drop_told: Bool = false }

// A typo in a revision or an edit could drop a confirmed household, which would miss the next rise.
pub fn MayDrop.for_edit(abandon: AbandonUntold, drop: DropTold) -> MayDrop {
  claim (result is :anyone) == abandon.abandon_untold
  claim (result is :nobody) == (not abandon.abandon_untold and not drop.drop_told)

  if abandon.abandon_untold { :anyone } else if drop.drop_told { :confirmed } else { :nobody }
}

// Whoever deletes a household or ends a warning means those who are confirmed to leave the board.
pub fn MayDrop.for_removal(abandon: AbandonUntold) -> MayDrop {
  claim (result is :anyone) == abandon.abandon_untold and result is not :nobody

  if abandon.abandon_untold { :anyone } else { :confirmed }
}

// ## The checks

// Checks a change that takes these households off the board.
pub fn check_dropping(dropped: [Entry], may_drop: MayDrop) {
  claim succeeds == every entry in dropped { may_drop.covers(entry) }

  if may_drop is :anyone { return }
  untold = dropped.count(entry => entry.status() is not :confirmed)
  if untold > 0 {
    fail error.conflict(
      "This would stop the calls to {untold} untold. If you mean to, add ?abandon_untold=true.",
      code: "households_untold",
    )
  }

  if may_drop is :nobody and not dropped.is_empty() {
    fail error.conflict(
      "This would take {dropped.size} confirmed off the board. If you mean to, add ?drop_told=true.",
      code: "households_dropped",
    )
  }
}

// Checks a household's move to `km`, or its removal if that's none.
pub fn check_leaving(state: State, home: Str, km: Km?, now: Moment, may_drop: MayDrop) {
  // It's refused just when it would drop the household from an open warning without the sender's
  // say.
  claim succeeds == every id: Text {
    if dropped_from(state, id, home, km, now) is some(entry) { may_drop.covers(entry) }
  }

  river = state.households.get(home)?.river else return
  (id, warning) = state.warnings.find(it => it.open_on, river) else return
  entry = Flood { id, warning, now }.entry(state, home) else return
  stays = km is some(place) and warning.latest.message_at(place) is not none
  if not stays { check_dropping([entry], may_drop) }
}

// Returns the household's entry, if that warning is open, affects it, and doesn't reach `km`.
spec fn dropped_from(state: State, id: Text, home: Str, km: Km?, now: Moment) -> Entry? {
  warning = try state.warnings.row(id)
  stays = km is some(place) and warning.latest.forecast.arrival_at(place) is not none
  if stays or warning.ending is not none {
    none
  } else {
    Flood { id, warning, now }.entry(state, home)
  }
}
