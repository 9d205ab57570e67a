// The routes that show and delete a team's audits.
import json { Json }
import server/http { Request, Response, SignedIn }
import server/verbs { Verbs }
import ./access
import ./state { Audit, database }

pub fn add_routes(edit router: http.Router<Text>) {
  router.read("GET /audits", list)
  router.write("DELETE /audits/:id", delete)
}

data Summary { id: Text, trace: Text, uploaded_at: Moment }
data Listing { audits: List<Summary>, next: Text? }
Listing is Json { writes_null = true }

data Wanted is http.Query { from: Text = "" }

// The newest come first.
fn list(caller: SignedIn<Text>, request: Request, wanted: Wanted) -> Listing {
  database.read(request, state => {
    viewer = access.viewer_for(state, caller)
    rows = state.audits.all().under(viewer.team()).reversed()
    page = rows.page(wanted.from, 50, ((_, id), stored) => {
      audit = try viewer.open(stored)
      Summary { id, trace: audit.trace.name, uploaded_at: audit.uploaded_at }
    })

    Listing { audits: page.items, next: page.next }
  })
}

fn delete(caller: SignedIn<Text>, request: Request, id: Str) -> Response {
  database.write(request, caller, (state, tx) => {
    viewer = access.writer_for(state, tx)
    _ = viewer.audit(state, id)  // This fails unless the team has such an audit.
    state.audits.remove(viewer.key(id))
    http.empty(204)
  })
}
