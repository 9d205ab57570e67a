// Proves that an audit's page and its JSON give away nothing of another team's. Nothing calls this.
import error
import server/http { Response, SignedIn }
import server/private_rows { Private }
import ./audits
import ./formats { Format }
import ./state { Audit, AuditKey, Outcome, State }

type Answer = replied(Response) | refused(error.Error)

fn answer(state: State, caller: SignedIn<Text>, id: Str, is_browser: Bool) -> Answer {
  :replied(audits.results(state, caller, id, is_browser) catch refusal { return :refused(refusal) })
}

// Adding, changing or removing another team's audit, outcome or format makes no difference to the
// reply or the refusal, whichever id is asked for.
pub fn other_teams_change_no_results(
  edit state: State,
  caller: SignedIn<Text>,
  id: Str,
  is_browser: Bool,
  other: AuditKey,
  audit: Private<Audit>?,
  outcome: Private<Outcome>?,
  format: Private<Format>?,
) -> ProofOnly<Bool> fails nothing {
  claim result

  if state.team_of(caller.id) == other.0 { return proof_only(true) }
  before = answer(state, caller, id, is_browser)
  if audit is some(row) { state.audits.put(other, row) } else { state.audits.remove(other) }
  if outcome is some(row) { state.outcomes.put(other, row) } else { state.outcomes.remove(other) }
  if format is some(row) { state.formats.put(other.0, row) } else { state.formats.remove(other.0) }
  after = answer(state, caller, id, is_browser)
  proof_only(identical(before, after))
}
