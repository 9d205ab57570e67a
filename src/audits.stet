// The routes that show and delete a team's audits.
import format
import json { Json }
import server/http { Anyone, Request, Response, SignedIn }
import server/verbs { Verbs }
import ./access
import ./audit_pages
import ./pages
import ./rejection { Rejection }
import ./report { Report }
import ./spool
import ./state { Audit, Outcome, State, database }

pub fn add_routes(edit router: http.Router<Text>) {
  router.read("GET /", (_: Anyone) => http.redirect("/audits"))
  router.read("GET /audits", list)
  router.read("GET /audits/:id", show)
  router.write("DELETE /audits/:id", delete)
}

pub type Status = queued | done | rejected | failed

// `over_budget` counts lines, and is none until there's a report.
pub data Summary { id: Text, trace: Text, uploaded_at: Moment, status: Status, over_budget: Size? }
Summary is Json { writes_null = true }

fn summary_of(id: Str, audit: Audit, outcome: Outcome?) -> Summary {
  status: Status = match outcome {
    none => :queued
    some(:done(_)) => :done
    some(:rejected(_)) => :rejected
    some(:failed) => :failed
  }

  over_budget: Size? = if outcome is some(:done(report)) {
    report.lines.count(line => line.is_over_budget)
  } else {
    none
  }

  Summary { id, trace: audit.trace.name, uploaded_at: audit.uploaded_at, status, over_budget }
}

pub data Listing { audits: List<Summary>, next: Text? }
Listing is Json { writes_null = true }

data Wanted is http.Query { from: Text = "" }

// The newest come first.
fn list(caller: SignedIn<Text>, request: Request, wanted: Wanted) -> Response {
  is_browser = pages.is_browser(request)
  response = database.read(request, state => {
    viewer = access.viewer_for(state, caller)
    rows = state.audits.all().under(viewer.team()).reversed()
    page = rows.page(wanted.from, 50, ((_, id), stored) => {
      summary_of(id, try viewer.open(stored), viewer.outcome(state, id))
    })

    listing = Listing { audits: page.items, next: page.next }
    if not is_browser { return http.json_of(200, listing) }
    audit_pages.list(listing, viewer.format(state).priorities.unit)
  })

  response.header("vary", "accept")
}

pub data Details { summary: format.Flat<Summary>, report: Report?, rejection: Rejection? }
Details is Json { writes_null = true }

fn show(caller: SignedIn<Text>, request: Request, id: Str) -> Response {
  is_browser = pages.is_browser(request)
  database.read(request, state => results(state, caller, id, is_browser)).header("vary", "accept")
}

pub fn results(state: State, caller: SignedIn<Text>, id: Str, is_browser: Bool) -> Response {
  viewer = access.viewer_for(state, caller)
  (audit, outcome) = (viewer.audit(state, id), viewer.outcome(state, id))
  details = Details {
    summary: format.Flat(summary_of(id, audit, outcome)),
    report: if outcome is some(:done(report)) { report } else { none },
    rejection: if outcome is some(:rejected(rejection)) { rejection } else { none },
  }

  if not is_browser { return http.json_of(200, details) }
  audit_pages.results(details, audit.format.priorities.unit)
}

fn delete(caller: SignedIn<Text>, request: Request, id: Str) -> Response {
  asker = access.viewer_for(database.state(), caller)
  response = database.write(request, caller, (state, tx) => {
    viewer = access.writer_for(state, tx)
    _ = viewer.audit(state, id)  // This fails unless the team has such an audit.
    state.audits.remove(viewer.key(id))
    state.outcomes.remove(viewer.key(id))
    http.empty(204)
  })

  // The files have left the team's quota, so their copies can't wait for the sweeper. It does get
  // any that can't be removed now, and the audit is deleted either way.
  spool.remove(asker.team(), id) catch _ {}
  response
}
