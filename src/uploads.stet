// Takes in a trace and a priority table, and gives them back on request.
import error
import json { Json }
import multipart
import uuid
import server/attachments
import server/http { Accepted, Reply, Request, Response, SignedIn }
import server/private_rows { Private }
import server/rules
import server/verbs { Verbs }
import ./access
import ./formats { Format }
import ./pages
import ./queue
import ./rejection { Rejection }
import ./spool
import ./state { Audit, Upload, database }

const max_trace_bytes = 32 << 20
const max_table_bytes = 1 << 20
const max_budget_bytes = 200
const max_name_bytes = 200

pub fn add_routes(edit router: http.Router<Text>) {
  // The last MiB is for the form's fields and headers.
  max_body = max_trace_bytes + max_table_bytes + (1 << 20)
  router.with(http.Options { max_body, cpu: 2s }, group => group.write("POST /audits", upload))
  router.stream("GET /audits/:id/trace", download_trace)
  router.stream("GET /audits/:id/priorities", download_priorities)
}

data Queued is Json { id: Text }

fn upload(caller: SignedIn<Text>, request: Request, form: multipart.Form) -> Response {
  is_browser = pages.is_browser(request)
  trace = file_in(form, "trace", max_trace_bytes)
  priorities = file_in(form, "priorities", max_table_bytes)
  budgets = budgets_in(form)
  refuse_other_parts(form)
  (team, format) = team_and_format(caller)

  // The table is small, so a mistake in it needn't wait for its turn in the queue.
  _ = format.priorities.read(priorities.content, budgets) catch e { return refusal(e, is_browser) }

  id: Text = "{uuid.v7(Clock.now(), Random.bytes(16))}"
  spool.save(team, id, :trace, trace.content)
  spool.save(team, id, :priorities, priorities.content)

  contents = [trace.content[..], priorities.content[..]]
  folder = database.upload_folder()
  attachments.create_many(
    rules.caller(caller),
    team,
    folder,
    contents,
    database,
    (state, tx, files) => {
      viewer = access.writer_for(state, tx)
      if viewer.team() != team { fail error.conflict("your team changed during the upload") }
      audit = Audit {
        uploaded_at: tx.now,
        trace: Upload { name: name_of(trace), file: files[0] },
        priorities: Upload { name: name_of(priorities), file: files[1] },
        budgets,
        format,
      }

      state.audits.insert(viewer.key(id), Private(team, audit))
      queue.add(edit tx, team, id)
    },
  ) catch e {
    // Don't leave these to the sweeper, or a team that's over its quota could still fill the disk.
    if e.had_no_effect() { spool.remove(team, id) }
    fail e
  }

  if is_browser { return http.redirect("/audits/{id}") }
  Accepted(Queued { id }).respond()
}

fn team_and_format(caller: SignedIn<Text>) -> (Text, Format) {
  state = database.state()
  viewer = access.viewer_for(state, caller)
  (viewer.team(), viewer.format(state))
}

fn file_in(form: multipart.Form, field: Literal, max_bytes: Int) -> read multipart.UploadedFile {
  file = form.file(field) else fail error.bad_request("the form needs a file called {field}")
  if file.content.size > max_bytes {
    fail error.new(413, "the {field} file may have at most {max_bytes} bytes")
  }

  file
}

fn name_of(file: multipart.UploadedFile) -> Str {
  file.header.client_file_name.first_bytes(max_name_bytes)
}

// A field may hold several budgets, one in each row, as a text area sends them.
fn budgets_in(form: multipart.Form) -> List<Text> {
  var budgets = List<Text>()
  for field in form.fields.get_all("budget") {
    for row in field.split('\n') {
      error.check(
        row.size <= max_budget_bytes,
        "a budget may have at most {max_budget_bytes} bytes",
      )
      if not row.is_blank() { budgets.push(row.trim()) }
    }
  }

  budgets
}

// Any other part may be meant as a budget, and an audit that ignored it could pass a late line.
fn refuse_other_parts(form: multipart.Form) {
  error.check(
    form.files.all(file => file.header.field_name is "trace" | "priorities")
      and form.fields.all.all(((name, _)) => name == "budget"),
    "the form may only have the files trace and priorities, and text fields called budget",
  )
}

// This has the shape of the server's other errors. It quotes the team's file, so it isn't logged.
data Refusal is Json { error: Text = "bad_priorities", message: Text }

fn refusal(rejection: Rejection, is_browser: Bool) -> Response {
  if is_browser { return pages.problem(422, rejection.message()) }
  http.json(422, json.encode(Refusal { message: rejection.message() }))
}

fn download_trace(caller: SignedIn<Text>, edit out: http.Stream, request: Request, id: Str) {
  send(request, audit_for(caller, id).trace, edit out)
}

fn download_priorities(caller: SignedIn<Text>, edit out: http.Stream, request: Request, id: Str) {
  send(request, audit_for(caller, id).priorities, edit out)
}

fn audit_for(caller: SignedIn<Text>, id: Str) -> Audit {
  state = database.state()
  access.viewer_for(state, caller).audit(state, id)
}

fn send(request: Request, upload: Upload, edit out: http.Stream) {
  folder = database.upload_folder()
  attachments.send(request, folder, upload.file, "application/octet-stream", upload.name, edit out)
}
