// The page that lists a team's audits and takes an upload, and the page of one audit's results.
import markup
import server/http { Response }
import ./audits { Details, Listing, Summary }
import ./pages
import ./report { CausesReport, LineReport, MissReport, Place, Report }
import ./trace { Time }
import ./units { Unit }

pub fn list(listing: Listing, budget_unit: Unit) -> Response {
  rows: List<Html> = listing.audits.map(audit => summary_row(audit))
  older: Html = if listing.next is some(from) {
    "<p><a href='/audits?from={from}'>Older audits</a></p>"
  } else {
    ""
  }

  pages.respond(
    200,
    "Audits",
    """
      <form method="post" action="/audits" enctype="multipart/form-data">
        <label>Trace <input type="file" name="trace" required></label>
        <label>Priority table <input type="file" name="priorities" required></label>
        <label>Budgets that replace the table's, in {budget_unit.name}, one in each row
          <textarea name="budget" rows="2" placeholder="UART_RX=25"></textarea></label>
        <button>Run audit</button>
      </form>
      <h2>Your team's audits</h2>
      <table><tr><th>Trace</th><th>Uploaded</th><th>Result</th></tr>{rows}</table>
      {older}
      <form method="post" action="/logout"><p><button>Sign out</button></p></form>
      """,
  )
}

fn summary_row(audit: Summary) -> Html {
  uploaded: Text = "{audit.uploaded_at}"
  """
    <tr><td><a href="/audits/{audit.id}">{title_of(audit)}</a></td><td>{uploaded}</td><td>{verdict(audit)}</td></tr>
    """
}

fn title_of(audit: Summary) -> Str {
  if audit.trace.is_blank() { "Unnamed trace" } else { audit.trace }
}

fn verdict(audit: Summary) -> Html {
  match (audit.status, audit.over_budget) {
    (:queued, _) => "Queued"
    (:rejected, _) => "<span class='bad'>Rejected</span>"
    (:failed, _) => "<span class='bad'>The server couldn't run this audit. Upload it again.</span>"
    (:done, some(0)) => "<span class='good'>No line is over budget</span>"
    (:done, some(count)) =>
      "<span class='bad'>{count.with_noun("line is", "lines are")} over budget</span>"
    (:done, none) => panic("an audit that's done has a report")
  }
}

// Times are shown in `unit`, which is that of the team's budgets.
pub fn results(details: Details, unit: Unit) -> Response {
  audit = details.summary.value
  var body: Html = "<p>{verdict(audit)}</p>"
  if audit.status is :queued {
    body.add("""
      <p>This page will update when the audit ends.</p><script src="/live.js"></script>
      """)
  }

  if details.rejection is some(rejection) { body.add("<p>{rejection.message()}</p>") }
  if details.report is some(report) { body.add(report_section(report, unit)) }
  body.add("""
    <p>Download the <a href="/audits/{audit.id}/trace">trace</a> or the
      <a href="/audits/{audit.id}/priorities">priority table</a>.</p>
    """)

  pages.respond(200, title_of(audit), body)
}

fn report_section(report: Report, unit: Unit) -> Html {
  rows: List<Html> = report.lines.map(line => line_row(line, unit))
  miss_headings: Html = if report.worst_misses is none {
    ""
  } else {
    "<th>Misses</th><th>Causes of the worst wait</th>"
  }

  var section: Html = """
    <table>
      <tr><th>Line</th><th>Priority</th><th>Worst latency</th><th>Budget</th><th>Preempted</th>
        <th>Masked windows</th><th>Costliest window</th>{miss_headings}</tr>
      {rows}
    </table>
    <p>Of {report.masked_windows.with_noun("masked window", "masked windows")} in
      {report.events.with_noun("event", "events")}, {report.delaying_windows} delayed an interrupt.</p>
    """

  if report.costliest_window is some(window) {
    section.add("""
      <p>The costliest window ran {span(window.opened, window.closed)}. It lasted
        {unit.show(window.length)}, and delayed interrupts by
        {unit.show(window.cost)} in all.</p>
      """)
  }

  if report.first_conflict is some(first) {
    section.add("""
      <p class="bad">{report.priority_conflicts.with_noun("handler", "handlers")} started on top of
        one with equal or higher priority, first at {place(first)}. That isn't counted as
        preemption. Check the priority table, and which way its numbers go.</p>
      """)
  }

  section.add(misses_section(report, unit))
  section
}

fn misses_section(report: Report, unit: Unit) -> Html {
  listed = report.worst_misses else return """
    <p>This audit ran before misses were counted. Upload the files again to see misses and causes.</p>
    """

  if listed.is_empty() { return "" }
  total = report.lines.sum(line => line.misses else panic("a report that lists misses counts them"))
  unlisted: Html = if total > listed.size {
    "<p>There are {total} misses in all. These {listed.size} went furthest over budget.</p>"
  } else {
    ""
  }

  rows: List<Html> = listed.map(miss => miss_row(miss, unit))
  """
    <h2>Worst misses</h2>
    {unlisted}
    <table>
      <tr><th>Line</th><th>Latency</th><th>Over by</th><th>Where</th><th>Causes</th></tr>
      {rows}
    </table>
    """
}

fn miss_row(miss: MissReport, unit: Unit) -> Html {
  """
    <tr><th scope="row">{miss.line}</th><td>{time_until(miss.entered, miss.latency, unit)}</td>
      <td>{time_until(miss.entered, miss.over_by, unit)}</td><td>{span(miss.raised, miss.entered)}</td>
      <td>{causes_list(miss.causes, unit)}</td></tr>
    """
}

// A wait that's still open at the end of the trace may have gone on.
fn time_until(entered: Place?, time: Time, unit: Unit) -> Text {
  if entered is none { "at least {unit.show(time)}" } else { unit.show(time) }
}

fn line_row(line: LineReport, unit: Unit) -> Html {
  latency: Html = match line.worst {
    some(worst) => "{time_until(worst.entered, worst.latency, unit)}<small>{span(worst.raised, worst.entered)}</small>"
    none => "never raised"
  }

  window: Html = match line.costliest_window {
    some(costliest) =>
      "{unit.show(costliest.cost)}<small>{span(costliest.opened, costliest.closed)}</small>"
    none => "none"
  }

  flag: Html = if line.is_over_budget { " <span class='bad'>over budget</span>" } else { "" }
  """
    <tr class="{if line.is_over_budget { "over" } else { "within" }}"><th scope="row">{line.name}{flag}</th>
      <td>{line.priority}</td><td>{latency}</td><td>{unit.show(line.budget)}</td><td>{line.preemptions}</td>
      <td>{line.masked_windows}<small>{unit.show(line.masked_time)} in all</small></td><td>{window}</td>{miss_cells(line, unit)}</tr>
    """
}

// A report from before misses were counted has no such cells.
fn miss_cells(line: LineReport, unit: Unit) -> Html {
  misses = line.misses else return ""
  lost: Html = if line.lost_raises is some(count) and count > 0 {
    "<small>{count.with_noun("lost raise", "lost raises")}</small>"
  } else {
    ""
  }

  causes: Html = if line.worst?.causes is some(found) { causes_list(found, unit) } else { "none" }
  "<td>{misses} of {line.waits.with_noun("wait", "waits")}{lost}</td><td>{causes}</td>"
}

// Causes that took no time are left out.
fn causes_list(causes: CausesReport, unit: Unit) -> Html {
  var items = List<Html>()
  if causes.window is some(window) {
    items.push("""
      <li>{unit.show(causes.masked)} masked<small>{unit.show(window.cost)} of it in the window
        {span(window.opened, window.closed)}</small></li>
      """)
  }

  for handler in causes.handlers {
    items.push("<li>{unit.show(handler.time)} behind {handler.name}</li>")
  }

  if causes.other_handlers > 0 {
    items.push("<li>{unit.show(causes.other_handlers)} behind other handlers</li>")
  }

  if causes.unexplained > 0 {
    items.push("<li>{unit.show(causes.unexplained)} unexplained</li>")
  }

  if items.is_empty() { "none" } else { "<ul>{items}</ul>" }
}

fn span(from: Place, to: Place?) -> Text {
  "from {place(from)} to {to.map(end => place(end)) else "the end of the trace"}"
}

fn place(at: Place) -> Text { "event {at.event_index} (row {at.row})" }
