// The routes that show and delete a team's audits.
import format
import json { Json }
import server/http { Request, Response, SignedIn }
import server/verbs { Verbs }
import ./access
import ./rejection { Rejection }
import ./report { Report }
import ./state { Audit, Outcome, database }

pub fn add_routes(edit router: http.Router<Text>) {
  router.read("GET /audits", list)
  router.read("GET /audits/:id", show)
  router.write("DELETE /audits/:id", delete)
}

pub type Status = queued | done | rejected | failed

// `over_budget` counts lines, and is none until there's a report.
pub data Summary { id: Text, trace: Text, uploaded_at: Moment, status: Status, over_budget: Size? }

fn summary_of(id: Str, audit: Audit, outcome: Outcome?) -> Summary {
  status: Status = match outcome {
    none => :queued
    some(:done(_)) => :done
    some(:rejected(_)) => :rejected
    some(:failed) => :failed
  }

  over_budget: Size? = if outcome is some(:done(report)) {
    report.lines.count(line => line.is_over_budget)
  } else {
    none
  }

  Summary { id, trace: audit.trace.name, uploaded_at: audit.uploaded_at, status, over_budget }
}

pub data Listing { audits: List<Summary>, next: Text? }
Listing is Json { writes_null = true }

data Wanted is http.Query { from: Text = "" }

// The newest come first.
fn list(caller: SignedIn<Text>, request: Request, wanted: Wanted) -> Listing {
  database.read(request, state => {
    viewer = access.viewer_for(state, caller)
    rows = state.audits.all().under(viewer.team()).reversed()
    page = rows.page(wanted.from, 50, ((_, id), stored) => {
      summary_of(id, try viewer.open(stored), viewer.outcome(state, id))
    })

    Listing { audits: page.items, next: page.next }
  })
}

pub data Details { summary: format.Flat<Summary>, report: Report?, rejection: Rejection? }
Details is Json { writes_null = true }

fn show(caller: SignedIn<Text>, request: Request, id: Str) -> Details {
  database.read(request, state => {
    viewer = access.viewer_for(state, caller)
    outcome = viewer.outcome(state, id)
    Details {
      summary: format.Flat(summary_of(id, viewer.audit(state, id), outcome)),
      report: if outcome is some(:done(report)) { report } else { none },
      rejection: if outcome is some(:rejected(rejection)) { rejection } else { none },
    }
  })
}

fn delete(caller: SignedIn<Text>, request: Request, id: Str) -> Response {
  database.write(request, caller, (state, tx) => {
    viewer = access.writer_for(state, tx)
    _ = viewer.audit(state, id)  // This fails unless the team has such an audit.
    state.audits.remove(viewer.key(id))
    state.outcomes.remove(viewer.key(id))
    http.empty(204)
  })
}
