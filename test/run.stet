// Checks the built server, for what a simulation can't show: the largest upload, a real kill, turns
// in the queue while audits take real time, and the data of earlier releases.
import exec
import io
import json
import multipart
import settings
import tasks
import web

const max_trace_bytes = 32 << 20
const line_count = 1_024

// The first release wrote this DATA. Dee's team had saved a format, and had one audit that was done
// and one that was queued. `old_audit` is what that release sent for the first.
const old_data = embed "old_data/"
const old_audit: Str = embed "old_audit.json"

// The last release that didn't count misses wrote this DATA, and sent this for Fay's one audit.
const data_before_misses = embed "data_before_misses/"
const audit_before_misses: Str = embed "audit_before_misses.json"

data Engineer { api: web.Client, cookie: Text }

// Starts the server, and waits until it says that it's ready.
fn start(folder: Str) -> exec.Child {
  program = settings.program("PROGRAM") else panic("PROGRAM isn't set")
  options = exec.Start {
    output: :pipe,
    error: :inherit,
    env: [exec.Variable { name: "DATA", value: folder }],
    overrides: exec.any_environment(),
  }

  :started(server) = exec.start(program, options) else panic("the server didn't start")
  if Exec.stream(server, :output)?.next() is none { panic("the server didn't start") }
  server
}

fn stop(take server: exec.Child) {
  if exec.stop(server, :term, 20s) is not :exited(0) { panic("the server didn't stop cleanly") }
}

fn sign_up(name: Str) -> Engineer { sign_in("/join", name) }

fn sign_in(path: Url, name: Str) -> Engineer {
  url = settings.url("URL") else panic("URL isn't set")
  api = web.Client { site: web.site(url), timeout: 1m }
  form = "name={name}&password=a+long+password"
  joined = api.post(path, :bytes("application/x-www-form-urlencoded", form))
  Engineer {
    api,
    cookie: (joined.header("set-cookie") else panic("there's no session")).cut(';').0,
  }
}

fn Engineer.send(
  self,
  method: Str,
  path: Url,
  body: web.Body = :empty,
  accept: Str = "application/json",
) -> web.SendResult {
  @api.send(path, web.Request {
    method,
    headers: [("cookie", @cookie), ("accept", accept)],
    body,
    credential_headers: web.allow_credential_headers(),
    max_body: max_trace_bytes,
  })
}

fn reply(take sent: web.SendResult) -> web.Response { sent.require_success(web.Request {}) }

const full_table = List.filled_by(line_count, line => "L{line},{line % 16},50\n").join("")

fn Engineer.send_trace(self, trace: Str, table: Str = full_table) -> web.SendResult {
  form =
    multipart.encode([:file("trace", "t.csv", "", trace), :file("priorities", "p.csv", "", table)])
  @send("POST", "/audits", :bytes(form.content_type, form.body))
}

// Returns the audit's id.
fn Engineer.upload(self, trace: Str, table: Str = full_table) -> Text {
  reply(@send_trace(trace, table)).json().at("id").text()
}

fn Engineer.audit(self, id: Str) -> json.Doc { reply(@send("GET", "/audits/{id}")).json() }

fn Engineer.ended(self, id: Str) -> json.Doc {
  for _ in 0..2_400 {
    audit = @audit(id)
    if audit.at("status").text() != "queued" { return audit }
    _ = tasks.sleep(50ms)
  }

  panic("the audit didn't end")
}

// Each line waits for 9.5 us many times, and the last event leaves L0 pending for 51 us.
fn largest_trace() -> Text {
  var trace = "", now = 0
  while trace.size < max_trace_bytes - 1_000 {
    line = now / 100 % line_count
    trace.add("{now},mask\n{now + 1},raise,L{line}\n{now + 9},unmask\n")
    trace.add("{now + 10}.5,enter,L{line}\n{now + 20},exit,L{line}\n")
    now += 100
  }

  trace.add("{now},raise,L0\n{now + 51},unmask\n")
  trace.pad_end(max_trace_bytes, '\n')
}

// Every line is pending through every window, which is the most work for a trace's size.
fn slow_trace(windows: Size) -> Text {
  var trace = List.filled_by(line_count, line => "0,raise,L{line}\n").join("")
  for time in 0..windows { trace.add("{time},mask,{98 + time % 2}\n") }
  trace
}

fn check_largest(ann: Engineer, id: Str, trace: Str) {
  audit = ann.ended(id)
  lines = audit.at("report").at("lines")
  if audit.at("over_budget").int() != 1
      or lines.item(0).at("worst").at("latency").int() != 51_000
      or lines.item(line_count - 1).at("worst").at("latency").int() != 9_500 {
    panic("the largest trace has the wrong report")
  }

  if reply(ann.send("GET", "/audits/{id}/trace")).text() != trace { panic("the trace has changed") }
  if ann.send_trace("{trace}\n").status() != 413 { panic("a trace over the limit wasn't refused") }
}

// With no budgets at all, every wait is a miss, and all but the last go equally far over.
fn check_most_misses(ann: Engineer, trace: Str) {
  audit = ann.ended(ann.upload(trace, full_table.replace(",50\n", ",0\n")))
  (lines, listed) = (audit.at("report").at("lines"), audit.at("report").at("worst_misses"))
  counts = List.filled_by(line_count, line => lines.item(line).at("misses").int())
  if counts.sum() != trace.count("raise")
      or listed.item(0).at("over_by").int() != 51_000
      or listed.item(99).at("line").text() != "L98"
      or listed.item(99).at("causes").at("masked").int() != 8_000 {
    panic("the trace with the most misses has the wrong report")
  }
}

// Every line is pending from start to end, and so each wait's causes span the whole trace.
fn check_longest_waits(ann: Engineer) {
  var trace = "0,enter,L15\n", runs = 0
  for line in 0..line_count { trace.add("0,raise,L{line}\n") }
  while trace.size < max_trace_bytes - 100 {
    trace.add("{3 * runs + 1},enter,L31\n{3 * runs + 3},exit,L31\n")
    runs += 1
  }

  id = ann.upload(trace)
  audit = ann.ended(id)
  last = audit.at("report").at("lines").item(line_count - 1)
  handlers = last.at("worst").at("causes").at("handlers")
  if handlers.item(0).at("time").int() != 2_000 * runs
      or handlers.item(1).at("time").int() != 1_000 * runs
      or not ann.page(id).contains("There are 1023 misses in all.") {
    panic("the longest waits have the wrong causes")
  }
}

// Neither may take longer for each mask or cell than for the one before.
fn check_deepest_and_widest(eve: Engineer) {
  _ = reply(
    eve.send("PUT", "/team/format", :bytes("application/json", `{"trace":{"masks":"nested"}}`))
  )
  depth = (max_trace_bytes - 100) / 16
  deepest = "0,raise,L0\n{"0,mask\n".repeat(depth)}{"1,unmask\n".repeat(depth - 1)}9,unmask"
  report = eve.ended(eve.upload(deepest))
  if report.at("report").at("costliest_window").at("cost").int() != 9_000 {
    panic("the deepest masks have the wrong cost")
  }

  widest = eve.ended(eve.upload("0,raise,L0".pad_end(max_trace_bytes - 1, ',') + "x"))
  if not widest.at("rejection").at("reason").text().contains("max_cells") {
    panic("the widest row wasn't rejected for its last cell")
  }
}

// The counter wraps in every second row, while L0 is pending from the first row to the last.
fn check_most_wraps(gus: Engineer) {
  format = `{"trace":{"wraps_at":4294967296}}`
  _ = reply(gus.send("PUT", "/team/format", :bytes("application/json", format)))
  wraps = (max_trace_bytes - 100) / 16
  trace = "0,raise,L0\n{"1,mask\n0,unmask\n".repeat(wraps)}0,enter,L0"
  audit = gus.ended(gus.upload(trace))
  line = audit.at("report").at("lines").item(0)
  if line.at("worst").at("latency").int() != wraps * 4_294_967_296_000
      or line.at("masked_time").int() != wraps * 4_294_967_295_000 {
    panic("the trace with the most wraps has the wrong report")
  }
}

fn check_turns(ann: Engineer, bo: Engineer) {
  slow = slow_trace(100_000)
  backlog = List.filled_by(20, _ => ann.upload(slow))
  _ = bo.ended(bo.upload("1,raise,L0"))
  if backlog.count(id => ann.audit(id).at("status").text() == "queued") < 10 {
    panic("one team's backlog held up another team")
  }
}

// Each of Cy's audits takes seconds, and Bo's takes milliseconds if there's a worker for it.
fn check_free_worker(cy: Engineer, bo: Engineer) {
  slow = slow_trace(1_000_000)
  ids = List.filled_by(2, _ => cy.upload(slow))
  _ = bo.ended(bo.upload("1,raise,L0"))
  if ids.any(id => cy.audit(id).at("status").text() != "queued") {
    panic("one team had both workers")
  }

  _ = reply(cy.send("DELETE", "/audits/{ids[1]}"))
  _ = cy.ended(ids[0])
}

fn restore(folder: Path, files: [(Str, [u8])]) {
  for inner in ["blobs", "spool"] { io.make_folders("{folder}/{inner}") }
  for (name, contents) in files {
    (first, rest) = name.cut('/')
    io.save(
      if rest is some(file) { "{folder}/{first}/{file}" } else { "{folder}/{first}" },
      contents,
    )
  }
}

// What's sent now for an audit that ended before misses were counted.
fn with_null_fields(sent_then: Str) -> Text {
  sent_then
    .replace(`,"worst":`, `,"misses":null,"lost_raises":null,"worst":`)
    .replace(`},"preemptions":`, `,"causes":null},"preemptions":`)
    .replace(`],"masked_windows":`, `],"worst_misses":null,"masked_windows":`)
}

fn check_old_data(dee: Engineer) {
  audits = reply(dee.send("GET", "/audits")).json()
  (queued, done) = (audits.at("audits").item(0), audits.at("audits").item(1))
  if reply(dee.send("GET", "/audits/{done.at("id").text()}")).text()
      != with_null_fields(old_audit) {
    panic("an old result has changed")
  }

  format = reply(dee.send("GET", "/team/format")).text()
  if format.count(`"max_cells":null`) != 2 { panic("an old format has a limit") }
  if not format.contains(`"masks":"switch","unmask_level":null`) {
    panic("an old format's masks have changed")
  }

  if not format.contains(`"wraps_at":null`) { panic("an old format has a counter that wraps") }

  // Both traces have a row with four cells, and so does the queued audit's table.
  for id in [queued.at("id").text(), dee.upload("1,raise,L0\n9,enter,L0,late")] {
    audit = dee.ended(id)
    line = audit.at("report").at("lines").item(0)
    if line.at("worst").at("latency").int() != 8_000 {
      panic("a trace in an old format has the wrong report")
    }

    if line.at("lost_raises").int() != 0
        or line.at("worst").at("causes").at("unexplained").int() != 8_000 {
      panic("an audit that ran after the upgrade lacks its causes")
    }
  }
}

fn Engineer.page(self, id: Str) -> Text {
  reply(@send("GET", "/audits/{id}", accept: "text/html")).text()
}

fn check_data_before_misses(fay: Engineer) {
  id = reply(fay.send("GET", "/audits")).json().at("audits").item(0).at("id").text()
  if reply(fay.send("GET", "/audits/{id}")).text() != with_null_fields(audit_before_misses) {
    panic("a result from before misses were counted has changed")
  }

  page = fay.page(id)
  if not page.contains(`<tr class="over"><th scope="row">MID`)
      or not page.contains("Upload the files again to see misses and causes.")
      or page.contains("<th>Misses</th>")
      or page.count("<td>") != 4 * 6 {
    panic("a result from before misses were counted has the wrong page")
  }

  trace = reply(fay.send("GET", "/audits/{id}/trace")).text()
  table = reply(fay.send("GET", "/audits/{id}/priorities")).text()
  again = fay.ended(fay.upload(trace, table))
  miss = again.at("report").at("worst_misses").item(0)
  if miss.at("line").text() != "MID"
      or miss.at("over_by").int() != 9_000
      or miss.at("causes").at("masked").int() != 6_000
      or miss.at("causes").at("handlers").item(0).at("time").int() != 11_000 {
    panic("the same files don't show their miss when they're uploaded again")
  }
}

fn main() {
  restore("before_misses", data_before_misses)
  upgraded = start("before_misses")
  check_data_before_misses(sign_in("/login", "fay"))
  stop(upgraded)

  restore("data", old_data)
  var server = start("data")
  check_old_data(sign_in("/login", "dee"))
  (ann, bo, trace) = (sign_up("ann"), sign_up("bo"), largest_trace())
  id = ann.upload(trace)
  _ = exec.stop(server, :kill, 0s)
  server = start("data")
  check_largest(ann, id, trace)
  check_most_misses(ann, trace)
  check_longest_waits(ann)
  check_deepest_and_widest(sign_up("eve"))
  check_most_wraps(sign_up("gus"))
  check_free_worker(sign_up("cy"), bo)
  check_turns(ann, bo)
  stop(server)
}
