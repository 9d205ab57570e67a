// Who may do what. An engineer may do anything with their own team's rows, and nothing with
// another's. Handlers look inside rows only through these functions.
import error
import server/http { SignedIn }
import server/jobs
import server/private_rows { Private, Reader }
import server/saved_state { Tx }
import ./formats { Format }
import ./queue { QueuedAudit }
import ./state { Audit, AuditKey, Outcome, State }

// Who is asking. The field is private, so that handlers can't read a row themselves.
pub check Viewer { reader: Reader }

pub fn viewer_for(state: State, caller: SignedIn<Text>) -> Viewer {
  claim if succeeds { state.team_of(caller.id) == some(result.reader.owner) }

  Viewer { reader: private_rows.read_as(team_of(state, caller.id)) }
}

// Use this inside a change.
pub fn writer_for(state: State, tx: Tx) -> Viewer {
  claim if succeeds { state.team_of(tx.user_id) == some(result.reader.owner) }

  Viewer { reader: private_rows.read_as(team_of(state, tx.user_id)) }
}

fn team_of(state: State, engineer: Str) -> Text {
  state.team_of(engineer) else fail error.forbidden("you aren't in a team")
}

pub fn Viewer.team(self) -> Str { @reader.owner }
pub fn Viewer.key(self, id: Str) -> AuditKey { (@team(), id) }

// Returns none for another team's row.
pub fn Viewer.open<T>(self, stored: Private<T>) -> read T? {
  claim if result is not none { stored.owner == @reader.owner }

  stored.read(@reader)
}

// A team that hasn't described its files has the default format.
pub fn Viewer.format(self, state: State) -> Format {
  stored = state.formats.get(@team()) else return Format {}
  error.found(@open(stored))
}

// Another team's audit gets 404, as if it didn't exist.
pub fn Viewer.audit(self, state: State, id: Str) -> Audit {
  stored = error.found(state.audits.get(@key(id)))
  error.found(@open(stored))
}

pub fn Viewer.outcome(self, state: State, id: Str) -> Outcome? {
  stored = try state.outcomes.get(@key(id))
  @open(stored)
}

// A job may read just the audit that it was queued for.
pub fn audit_for_job(state: State, job: jobs.Job<QueuedAudit>) -> Audit? {
  stored = try state.audits.get((job.value.team, job.value.id))
  stored.read(private_rows.read_as(job.value.team))
}
