// The routes for a team's engineers and its format.
import codec
import error
import json { Json }
import server/http { Request, Response, SignedIn }
import server/private_rows { Private }
import server/verbs { Verbs }
import ./access
import ./formats { Format }
import ./state { database }

pub fn add_routes(edit router: http.Router<Text>) {
  router.read("GET /team", show)
  router.write("POST /team/invitations", invite)
  router.write("DELETE /team/engineers/:id", remove_engineer)
  router.read("GET /team/format", show_format)

  // allow(mass-assignment): every field of a format is the team's to choose.
  router.write("PUT /team/format", set_format)
}

data Engineer { id: Text, name: Text }
data TeamReply is Json { engineers: List<Engineer> }

fn show(caller: SignedIn<Text>, request: Request) -> TeamReply {
  accounts = database.members()
  database.read(request, state => {
    ids = state.engineers_of(access.viewer_for(state, caller).team())

    // A deleted account keeps its seat for a moment.
    TeamReply {
      engineers: ids.filter_map(id => Engineer { id, name: (try accounts.get(id)).name }),
    }
  })
}

const invitation_lifetime = 168h

data InvitationReply is Json { invitation: Text, expires: Moment }

fn invite(caller: SignedIn<Text>, request: Request) -> Response {
  database.write(request, caller, (state, tx) => {
    (code, expires) = (codec.hex(Random.bytes(32)), tx.now + invitation_lifetime)
    viewer = access.writer_for(state, tx)
    state.invite(tx, viewer.team(), code, expires)
    tx.mark_response_secret()
    http.json_of(201, InvitationReply { invitation: code, expires })
  })
}

// The engineer keeps their account, in a new team of their own.
fn remove_engineer(caller: SignedIn<Text>, request: Request, id: Str) -> Response {
  database.write(request, caller, (state, tx) => {
    viewer = access.writer_for(state, tx)
    if state.team_of(id) != viewer.team() { fail error.not_found() }

    // So a team can't be left with audits and no engineers.
    if id == tx.user_id {
      fail error.conflict("ask a teammate to remove you, or delete your account")
    }

    state.start_team(edit tx, id)
    tx.withhold_stored_responses(id)
    http.empty(204)
  })
}

fn show_format(caller: SignedIn<Text>, request: Request) -> Format {
  database.read(request, state => access.viewer_for(state, caller).format(state).spelled_out())
}

// Audits that were already uploaded keep the format that they came in.
fn set_format(caller: SignedIn<Text>, request: Request, format: Format) -> Response {
  format.validate()
  database.write(request, caller, (state, tx) => {
    viewer = access.writer_for(state, tx)
    state.formats.put(viewer.team(), Private(viewer.team(), format))
    http.json_of(200, format.spelled_out())
  })
}
