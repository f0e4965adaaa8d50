// The rivers that the service covers. Households and warnings pick one by its id, so that two
// spellings of a name can't leave someone out of a warning.
import error
import json { Json }
import unicode
import server/http { Created, Reply, Request, Response, SignedIn }
import server/verbs { Verbs }
import ../access { Officer }
import ../forecast { Km }
import ../household { Name }
import ../state { database, River }

pub fn add_routes(edit router: http.Router<Text>) {
  router.read("GET /rivers", list)
  router.write("POST /rivers", create)
}

data NewRiver is Json { name: Name, length_km: Km }
data RiverView is Json { id: Text, name: Text, length_km: Km }
data Rivers is Json { rivers: List<RiverView> }

fn view(id: Str, river: River) -> RiverView {
  RiverView { id, name: river.name, length_km: river.length_km }
}

fn list(_: SignedIn<Text>, request: Request) -> Rivers {
  database.read(request, state => {
    Rivers { rivers: state.rivers.all().to_list().map(((id, river)) => view(id, river)) }
  })
}

fn create(officer: Officer, request: Request, new: NewRiver) -> Response {
  database.write(request, officer, (state, tx) => {
    key = unicode.name_key(new.name)
    if state.rivers.all().values().any(river => unicode.name_key(river.name) == key) {
      fail error.conflict("There's already a river with that name.", code: "taken")
    }

    (id, river) = (tx.new_id(), River { name: new.name, length_km: new.length_km })
    state.rivers.insert(id, river)
    Created(view(id, river)).respond()
  })
}
