import server/scenarios { TestClient, wait }
import ./main
import ./sample_files {
  file_of, four_lines, growing_misses, ignoring_task, mask_then_handler, seven_handlers,
  three_misses,
}
import ./scenes { example_table, example_trace, in_browser, send_files, sign_up }

with scenarios

// Uploads as the form does, and returns the page that it leads to, once the audit has ended.
fn results_of(browser: TestClient, trace: Str, table: Str) -> Text {
  sent = send_files(browser, file_of(trace), file_of(table))
  address = sent.header("location")
  wait(5s)
  browser.get(address).body
}

test "the results page flags just the lines that are over budget" {
  scenarios.run(main.main, () => {
    ann = in_browser(sign_up("ann"))
    page = results_of(ann, example_trace, example_table)
    expect page.count(`<tr class="over">`) == 1
      and page.contains(`<tr class="over"><th scope="row">MOTOR_PWM`)
    expect page.contains("6.75 us<small>from event 2 (row 4) to event 4 (row 6)")
    expect page.contains("The costliest window ran from event 0 (row 2) to event 3 (row 5)")
    expect ann.get("/audits").contains("1 line is over budget")
  })
}

// The words that some markup shows, with a bar after each cell, a semicolon after each item of a
// list, and small print in parentheses.
fn words_in(markup: Str) -> Text {
  marked = markup
    .replace("</td>", " | ")
    .replace("</th>", " | ")
    .replace("</li>", "; ")
    .replace("<small>", " (")
    .replace("</small>", ")")

  marked.split('<').map(part => part.cut('>').1 else part).join("").words().list().join(" ")
}

fn table_in(page: Str) -> List<Text> {
  rows = page.cut_text("</table>").0.split_text("<tr").list()
  rows[1..].map(row => words_in("<tr{row}"))
}

// Its figures were worked out by hand, and differ so that none can pass for another.
const busy_trace = """
  1,raise,LOW
  2,mask
  4,unmask
  5,mask,6
  6,raise,HIGH
  10,raise,STARVED
  12.5,unmask
  13,enter,LOW
  14,enter,HIGH
  15,exit,HIGH
  16,enter,HIGH
  17,exit,HIGH
  18,enter,HIGH
  19,mask,0
  21,unmask
  """

test "the results page shows each of a line's figures under its heading" {
  scenarios.run(main.main, () => {
    ann = in_browser(sign_up("ann"))
    page = results_of(ann, busy_trace, "LOW,4,30\nHIGH,7,7.25\nSTARVED,5,11\nIDLE,-8,9")
    expect table_in(page) == [
      "Line | Priority | Worst latency | Budget | Preempted | Masked windows | Costliest window | "
        + "Misses | Causes of the worst wait |",
      "LOW | 4 | 12 us (from event 0 (row 1) to event 7 (row 8)) | 30 us | 3 | 2 (9.5 us in all) | "
        + "7.5 us (from event 3 (row 4) to event 6 (row 7)) | 0 of 1 wait | "
        + "9.5 us masked (7.5 us of it in the window from event 3 (row 4) to event 6 (row 7)); "
        + "2.5 us unexplained; |",
      "HIGH over budget | 7 | 8 us (from event 4 (row 5) to event 8 (row 9)) | 7.25 us | 0 | "
        + "0 (0 us in all) | none | 1 of 1 wait | 8 us unexplained; |",
      "STARVED | 5 | at least 11 us (from event 5 (row 6) to the end of the trace) | 11 us | 0 | "
        + "1 (2.5 us in all) | 2.5 us (from event 3 (row 4) to event 6 (row 7)) | "
        + "0 of 1 wait | "
        + "2.5 us masked (2.5 us of it in the window from event 3 (row 4) to event 6 (row 7)); "
        + "5 us behind HIGH; 3.5 us unexplained; |",
      "IDLE | -8 | never raised | 9 us | 0 | 0 (0 us in all) | none | 0 of 0 waits | none |",
    ]

    expect words_in(page).contains("Of 3 masked windows in 15 events, 2 delayed an interrupt.")
    expect words_in(page).contains("It lasted 7.5 us, and delayed interrupts by 10 us in all.")
  })
}

test "a line's row has its lost raises, and no causes if its worst wait took no time" {
  scenarios.run(main.main, () => {
    page =
      results_of(in_browser(sign_up("ann")), "0,raise,HI / 0,raise,HI / 0,enter,HI", four_lines)
    expect table_in(page)[1].ends_with("| 0 of 1 wait (1 lost raise) | none |")
    expect page.count("<table>") == 1 and not page.contains("Worst misses")
    expect not page.contains("Upload the files again")
  })
}

test "a line's row names five handlers, and adds up the rest" {
  scenarios.run(main.main, () => {
    (trace, table) = seven_handlers()
    expect table_in(results_of(in_browser(sign_up("ann")), trace, table))[1].ends_with(
      "| 7 us behind H7; 6 us behind H6; 5 us behind H5; 4 us behind H4; 3 us behind H3; "
        + "3 us behind other handlers; |"
    )
  })
}

fn misses_in(page: Str) -> List<Text> {
  table_in(page.cut_text("<h2>Worst misses</h2>").1 else panic("the page lists misses"))
}

test "the results page lists a miss with its rows and its causes" {
  scenarios.run(main.main, () => {
    page = results_of(in_browser(sign_up("ann")), mask_then_handler, four_lines)
    expect misses_in(page) == [
      "Line | Latency | Over by | Where | Causes |",
      "MID | 19 us | 9 us | from event 1 (row 2) to event 6 (row 7) | "
        + "6 us masked (6 us of it in the window from event 0 (row 1) to event 3 (row 4)); "
        + "11 us behind HI; 2 us unexplained; |",
    ]
  })
}

test "the results page lists the worst miss first, and marks one that's still open" {
  scenarios.run(main.main, () => {
    ann = in_browser(sign_up("ann"))
    expect ann.put("/team/format", ignoring_task).status() == 200
    page = results_of(ann, three_misses, four_lines)
    expect table_in(page)[1].contains("| 1 of 2 waits (2 lost raises) |")
    expect misses_in(page)[1..] == [
      "HI | 15 us | 5 us | from event 3 (row 4) to event 6 (row 7) | 15 us unexplained; |",
      "MID | 15 us | 5 us | from event 9 (row 10) to event 10 (row 11) | 15 us unexplained; |",
      "LO | at least 102 us | at least 2 us | from event 8 (row 9) to the end of the trace | "
        + "77 us behind MID; 25 us unexplained; |",
    ]
  })
}

test "the results page says how many misses there are, if it can't list them all" {
  scenarios.run(main.main, () => {
    count = each(100, 101, 150)
    page = results_of(in_browser(sign_up("ann")), growing_misses(count), "A,2,5")
    listed = misses_in(page)[1..]
    expect listed.size == 100
    for at, row in listed {
      expect row.starts_with("A | {count - at + 5} us | {count - at} us |")
    }

    expect page.contains("There are {count} misses in all.") == (count > 100)
  })
}

test "an audit is only called clear if it was run, and no line is over budget" {
  scenarios.run(main.main, () => {
    ann = in_browser(sign_up("ann"))
    (trace, verdict) = each(
      ("0,raise,A\n5,enter,A", "No line is over budget"),
      ("0,raise,A\n0,raise,B\n5.001,enter,A", "2 lines are over budget"),
      ("0,exit,A", "Rejected"),
    )

    for page in [results_of(ann, trace, "A,1,5\nB,1,5"), ann.get("/audits").body] {
      expect page.contains(">{verdict}<")
      expect page.contains("class='good'") == (verdict == "No line is over budget")
    }
  })
}

test "the results page explains a rejection, a starved line and a conflict" {
  scenarios.run(main.main, () => {
    ann = in_browser(sign_up("ann"))
    expect results_of(ann, "1,raise,A\n2,exit,A", "A,1,5").contains("Trace, event 1, row 2")

    page = results_of(ann, "1,raise,A\n2,enter,B\n9,enter,B", "A,1,5\nB,2,5")
    expect page.contains("at least 8 us") and page.contains("first at event 2 (row 3)")
  })
}

test "the results page flags a line that's starved while only ignored rows go by" {
  scenarios.run(main.main, () => {
    ann = in_browser(sign_up("ann"))
    expect ann.put("/team/format", ignoring_task).status() == 200
    page = results_of(ann, "1,raise,A\n9000,TASK", "A,2,5")
    expect page.contains(">1 line is over budget<")
    expect words_in(page)
      .contains("at least 8999 us (from event 0 (row 1) to the end of the trace)")
  })
}

test "a team's text can't become markup" {
  scenarios.run(main.main, () => {
    ann = in_browser(sign_up("ann"))
    for page in [
      results_of(ann, "1,raise,<b>", "<b>,1,5"),
      results_of(ann, "1,enter,<b> / 1,raise,<b> / 9,exit,<b>", "<b>,1,5"),
      results_of(ann, "1,raise,<b>", "A,1,5"),
      send_files(ann, table: "A,<b>,5").body,
    ] {
      expect page.contains("&lt;b&gt;") and not page.contains("<b>")
    }
  })
}
