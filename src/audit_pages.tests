import server/scenarios { TestClient, wait }
import ./main
import ./scenes { example_table, example_trace, in_browser, send_files, sign_up }

with scenarios

// Uploads as the form does, and returns the page that it leads to, once the audit has ended.
fn results_of(browser: TestClient, trace: Str, table: Str) -> Text {
  address = send_files(browser, trace, table).header("location")
  wait(5s)
  browser.get(address).body
}

test "the results page flags just the lines that are over budget" {
  scenarios.run(main.main, () => {
    ann = in_browser(sign_up("ann"))
    page = results_of(ann, example_trace, example_table)
    expect page.count(`<tr class="over">`) == 1
      and page.contains(`<tr class="over"><th scope="row">MOTOR_PWM`)
    expect page.contains("6.75 us<small>from event 2 (row 4) to event 4 (row 6)")
    expect page.contains("The costliest window ran from event 0 (row 2) to event 3 (row 5)")
    expect ann.get("/audits").contains("1 line is over budget")
  })
}

test "the results page explains a rejection, a starved line and a conflict" {
  scenarios.run(main.main, () => {
    ann = in_browser(sign_up("ann"))
    expect results_of(ann, "1,raise,A\n2,exit,A", "A,1,5").contains("Trace, event 1, row 2")

    page = results_of(ann, "1,raise,A\n2,enter,B\n9,enter,B", "A,1,5\nB,2,5")
    expect page.contains("at least 8 us") and page.contains("first at event 2 (row 3)")
  })
}

test "a team's text can't become markup" {
  scenarios.run(main.main, () => {
    ann = in_browser(sign_up("ann"))
    for page in [
      results_of(ann, "1,raise,<b>", "<b>,1,5"),
      results_of(ann, "1,raise,<b>", "A,1,5"),
      send_files(ann, table: "A,<b>,5").body,
    ] {
      expect page.contains("&lt;b&gt;") and not page.contains("<b>")
    }
  })
}
