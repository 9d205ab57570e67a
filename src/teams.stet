// The routes for a team's engineers.
import json { Json }
import server/http { Request, SignedIn }
import server/verbs { Verbs }
import ./access
import ./state { database }

pub fn add_routes(edit router: http.Router<Text>) { router.read("GET /team", show) }

data Engineer { id: Text, name: Text }
data TeamReply is Json { engineers: List<Engineer> }

fn show(caller: SignedIn<Text>, request: Request) -> TeamReply {
  accounts = database.members()
  database.read(request, state => {
    ids = state.engineers_of(access.viewer_for(state, caller).team())

    // A deleted account keeps its seat for a moment.
    TeamReply {
      engineers: ids.filter_map(id => Engineer { id, name: (try accounts.get(id)).name }),
    }
  })
}
