// The routes that volunteers use during a warning.
import error
import server/http { Request }
import server/verbs { Verbs }
import ./access { Volunteer }
import ./board
import ./state { database }
import ./views { BoardView, Card }

pub fn add_routes(edit router: http.Router<Text>) {
  router.read("GET /warnings/:id/board", show_board)
  router.read("GET /warnings/:id/households/:home", show_card)
}

// The lists aren't sent in pages, since a household could move between lists from one to the next.
fn show_board(_: Volunteer, request: Request, id: Str) -> BoardView {
  now = Clock.now()
  database.read(request, state => {
    flood = board.find_flood(state, id, now)
    views.board_view(flood, flood.board(state))
  })
}

fn show_card(_: Volunteer, request: Request, id: Str, home: Str) -> Card {
  now = Clock.now()
  database.read(request, state => {
    flood = board.find_flood(state, id, now)
    views.card(flood, error.found(flood.entry(state, home)))
  })
}
