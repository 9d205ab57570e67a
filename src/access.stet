// Who may do what. An engineer may do anything with their own team's rows, and nothing with
// another's. Handlers look inside rows only through these functions.
import error
import server/private_rows { Reader }
import ./state { State }

// Who is asking. The field is private, so that handlers can't read a row themselves.
pub check Viewer { reader: Reader }

pub fn viewer_for(state: State, engineer: Str) -> Viewer {
  claim if succeeds { state.team_of(engineer) == some(result.reader.owner) }

  team = state.team_of(engineer) else fail error.forbidden("you aren't in a team")
  Viewer { reader: private_rows.read_as(team) }
}

pub fn Viewer.team(self) -> Str { @reader.owner }
