import tasks
import server/scenarios { TestClient, becomes_true, count_files_containing, kill, start, wait }
import ./main
import ./scenes { ended, example_table, example_trace, in_browser, post_form, send_files, sign_up }

with scenarios

test "both files stay attached to their audit until it's deleted" {
  scenarios.run(main.main, () => {
    ann = sign_up("ann")
    queued = send_files(ann)
    expect queued.status() == 202
    id = queued.text_at("id")
    kill()
    start([])
    expect ann.get("/audits").text_at("audits.0.id") == id
    expect ann.get("/audits/{id}/trace").body == example_trace
    expect ann.get("/audits/{id}/priorities").body == example_table
    wait(5m)  // The spool's copy has been swept by now.
    expect count_files_containing(example_trace) == 1

    expect ann.delete("/audits/{id}").status() == 204
    expect ann.get("/audits/{id}/trace").status() == 404
    expect becomes_true(1m, () => count_files_containing(example_trace) == 0)
  })
}

test "a missing file, a bad table or a bad budget is refused at once" {
  scenarios.run(main.main, () => {
    ann = sign_up("ann")
    expect post_form(ann, [:file("trace", "a.csv", "", example_trace)]).status() == 400
    expect send_files(ann, budget: "x".repeat(201)).status() == 400

    bad_table = send_files(ann, table: "A,1,5\nB,2")
    expect bad_table.status() == 422 and bad_table.contains("row 2")
    expect send_files(ann, budget: "SYSTICK=1\r\nSPI=1").status() == 422
    expect ann.get("/audits").int_at("audits.size") == 0
  })
}

test "a line's name may have 100 bytes, and a table 1 MiB" {
  scenarios.run(main.main, () => {
    ann = sign_up("ann")
    expect send_files(ann, "0,mask", "{"n".repeat(100)},5,10").status() == 202
    expect send_files(ann, "0,mask", "{"n".repeat(101)},5,10").status() == 422
    expect send_files(ann, "0,mask", "HI,5,10".pad_end(1_048_576, '\n')).status() == 202
    expect send_files(ann, "0,mask", "HI,5,10".pad_end(1_048_577, '\n')).status() == 413
  })
}

// Returns the audit's address.
fn upload_trace_called(client: TestClient, name: Str) -> Text {
  sent = post_form(client, [
    :file("trace", name, "", "0,mask"),
    :file("priorities", "table.csv", "", "HI,5,10"),
  ])

  "/audits/{sent.text_at("id")}"
}

test "a trace's name is cut to 200 bytes, and a blank one still gives its page a heading" {
  scenarios.run(main.main, () => {
    ann = sign_up("ann")
    expect ann.get(upload_trace_called(ann, "x".repeat(201))).text_at("trace") == "x".repeat(200)
    expect in_browser(ann).get(upload_trace_called(ann, " ")).contains("<h1>Unnamed trace</h1>")
  })
}

test "a budget of 1,000 is refused, and not read as 1" {
  scenarios.run(main.main, () => {
    sent = send_files(sign_up("ann"), "1,raise,A", "A,2,1,000")
    expect sent.status() == 422 and sent.contains("row 1") and sent.contains("max_cells")
  })
}

test "budgets that are sent as a file, or under another name, are refused" {
  scenarios.run(main.main, () => {
    sent = post_form(sign_up("ann"), [
      :file("trace", "trace.csv", "", "0,raise,A\n9,enter,A"),
      :file("priorities", "table.csv", "", "A,1,50"),
      each(multipart.Part.file("budget", "budgets.txt", "", "A=5"), :field("budgets", "A=5")),
    ])

    expect sent.status() == 400 and sent.contains("budget")
  })
}

type PartName = trace | priorities | budget | budgets | unit
data ExtraPart { name: PartName, is_file: Bool }

// Each extra part gives a line of its own a new budget, so the report shows whether it was read.
test "an upload is accepted only if every part of its form is used" (drawn: [ExtraPart?; 3]) {
  extras = drawn.filter_map(extra => extra)
  budgets = List.filled_by(extras.size, line => "L{line}=5")
  var parts: List<multipart.Part> = [
    :file("trace", "trace.csv", "", "0,mask"),
    :file("priorities", "table.csv", "", "L0,1,50\nL1,1,50\nL2,1,50"),
  ]

  for line, extra in extras {
    (name, budget) = (extra.name.name, budgets[line][..])
    parts.push(if extra.is_file { :file(name, "extra", "", budget) } else { :field(name, budget) })
  }

  scenarios.run(main.main, () => {
    ann = sign_up("ann")
    sent = post_form(ann, parts)
    if extras.all(extra => extra.name is :budget and not extra.is_file) {
      audit = ended(ann, sent.text_at("id"))
      for line in 0..extras.size { expect audit.int_at("report.lines.{line}.budget") == 5_000 }
    } else {
      expect sent.status() == 400 and ann.get("/audits").int_at("audits.size") == 0
    }
  })
}

test "when two requests delete the same audit, only one succeeds" {
  scenarios.run(main.main, () => {
    ann = sign_up("ann")
    id = send_files(ann).text_at("id")
    statuses =
      simulate(only: [], () => tasks.map_index(2, _ => ann.delete("/audits/{id}").status()))
    expect statuses.has(204) and statuses.has(404)
  })
}

test "an upload that the store refuses leaves no copy behind" {
  set_time_limit(5m)
  scenarios.run(main.main, () => {
    ann = sign_up("ann")
    for _ in 0..1_000 { _ = send_files(ann, "1,mask", "A,1,5") }
    expect send_files(ann).status() == 409
    expect becomes_true(10s, () => count_files_containing(example_trace) == 0)
  })
}
