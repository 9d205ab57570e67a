// Steps that the scenario tests share. Those run the real server on a simulated network, disk and
// clock.
import multipart
import system { FakeDisk }
import server/scenarios {
  Reply, TestClient, anonymous, as_user, becomes_true, power_loss, set_disk_fault, start,
}

pub const example_trace: Str = embed "../examples/trace.csv"
pub const example_table: Str = embed "../examples/priorities.csv"

pub fn sign_up(name: Str) -> TestClient {
  as_user(name).with_login(anonymous().post("/join", "name={name}&password={name}+password", :form))
}

pub fn log_in(name: Str) -> TestClient {
  as_user(name)
    .with_login(anonymous().post("/login", "name={name}&password={name}+password", :form))
}

pub fn post_form(client: TestClient, parts: [multipart.Part]) -> Reply {
  form = multipart.encode(parts) catch _ { panic("a test's form is valid") }
  client.with_header("content-type", form.content_type)
    .call_with_bytes("POST", "/audits", form.body)
}

pub fn send_files(
  client: TestClient,
  trace: Str = example_trace,
  table: Str = example_table,
  budget: Str = "",
) -> Reply {
  post_form(client, [
    :file("trace", "{client.name}.trace", "text/csv", trace),
    :file("priorities", "{client.name}.table", "text/csv", table),
    :field("budget", budget),
  ])
}

// Waits for an audit to end, and returns it.
pub fn ended(client: TestClient, id: Str) -> Reply {
  expect becomes_true(15m, () => client.get("/audits/{id}").text_at("status") != "queued")
  client.get("/audits/{id}")
}

// Uploads an audit, and restarts the server while it's still queued. `while_down` may edit the
// disk.
pub fn queue_and_restart(
  client: TestClient,
  trace: Str = example_trace,
  table: Str = example_table,
  while_down: nonblocking fn(edit FakeDisk),
) -> Text {
  set_disk_fault(:slow(1s))  // so that the outcome isn't saved before the power fails
  id = send_files(client, trace, table).text_at("id")
  power_loss()
  set_disk_fault(:ok)
  scenarios.main_host().edit_disk(while_down)
  start([])
  id
}

pub fn new_invitation(client: TestClient) -> Text {
  client.post("/team/invitations", "").text_at("invitation")
}

pub fn join(name: Str, invitation: Str) -> Reply {
  anonymous().post("/join", "name={name}&password={name}+password&invitation={invitation}", :form)
}

pub fn in_browser(client: TestClient) -> TestClient {
  client.with_header("accept", "text/html,application/xhtml+xml,*/*;q=0.8")
}
