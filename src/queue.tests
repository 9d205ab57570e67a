import server/scenarios {
  Reply, TestClient, becomes_true, power_loss, set_disk_fault, start, stored_rows, wait, write_file,
}
import ./main
import ./scenes { ended, example_table, in_browser, queue_and_restart, send_files, sign_up }

with scenarios

test "an audit runs in the background, and flags the lines that are over budget" {
  scenarios.run(main.main, () => {
    ann = sign_up("ann")
    audit = ended(ann, send_files(ann, budget: "UART_RX=12").text_at("id"))
    expect audit.text_at("status") == "done" and audit.int_at("over_budget") == 2
    expect audit.int_at("report.lines.0.worst.latency") == 6_750
    expect [0, 1, 2].map(i => audit.json_at("report.lines.{i}.is_over_budget"))
      == ["true", "false", "true"]
    expect audit.int_at("report.costliest_window.opened.event_index") == 0
    expect audit.json_at("report.costliest_window.level") == "null"
    expect ann.get("/audits").int_at("audits.0.over_budget") == 2
  })
}

test "a trace with an unmatched exit is rejected by the event's index" {
  scenarios.run(main.main, () => {
    ann = sign_up("ann")
    audit = ended(ann, send_files(ann, "# log\n1,raise,SYSTICK\n2,exit,SYSTICK").text_at("id"))
    expect audit.text_at("status") == "rejected" and audit.json_at("report") == "null"
    expect audit.json_at("over_budget") == "null"
    expect audit.int_at("rejection.event_index") == 1 and audit.int_at("rejection.row") == 3
  })
}

// This runs many times, with a crash, a power loss or a failed write at each step in turn.
test "whatever fails, an audit that was accepted gets its result" {
  set_time_limit(5m)
  scenarios.run(main.main, () => {
    teams = [sign_up("ann"), sign_up("bo")]
    replies = simulate(() => {
      sent = tasks.map_index(2, i => send_files(teams[i]))
      wait(1s)
      sent
    })

    for i, team in teams {
      listed = team.get("/audits")
      if replies[i].end is :status(202) { expect listed.contains(replies[i].text_at("id")) }

      // One whose reply was lost may have been saved too.
      if listed.int_at("audits.size") > 0 {
        expect ended(team, listed.text_at("audits.0.id")).int_at("over_budget") == 1
      }
    }
  })
}

test "an audit that's deleted as it runs leaves nothing behind" {
  scenarios.run(main.main, () => {
    ann = sign_up("ann")
    simulate(only: [], () => {
      id = send_files(ann).text_at("id")
      expect ann.delete("/audits/{id}").status() == 204
      wait(10s)
    })

    expect stored_rows("audits").is_empty() and stored_rows("outcomes").is_empty()
  })
}

// Returns an audit's id and a path. It stays queued until its table is put back there.
fn queue_and_hold(client: TestClient) -> (Text, Text) {
  var hidden = Text()
  id = queue_and_restart(client, disk => {
    hidden = disk.files.keys().first_where(path => path.ends_with(".priorities"))
      else panic("it's spooled")
    _ = disk.files.swap_remove(hidden)
  })

  (id, hidden)
}

test "a queued audit keeps the format that its team had when it was uploaded" {
  scenarios.run(main.main, () => {
    ann = sign_up("ann")
    expect ann.put("/team/format", `{"priorities":{"unit":"ms"}}`).status() == 200
    (id, hidden) = queue_and_hold(ann)

    // The same files can be read in this format, but mean something else.
    later = `{"trace":{"unit":"s"},"priorities":{"unit":"ns","most_urgent":"smallest"}}`
    expect ann.put("/team/format", later).status() == 200
    expect ann.get("/audits/{id}").text_at("status") == "queued"
    write_file(hidden, example_table)

    audit = ended(ann, id)
    expect audit.int_at("report.lines.0.worst.latency") == 6_750
    expect audit.int_at("report.lines.0.budget") == 4_000_000
    expect audit.int_at("report.lines.2.preemptions") == 2
    expect in_browser(ann).get("/audits/{id}").contains("<td>4 ms</td>")

    next = ended(ann, send_files(ann).text_at("id"))
    expect next.int_at("report.lines.0.worst.latency") == 6_750_000_000
    expect next.int_at("report.lines.0.budget") == 4
  })
}

test "a result is the same after a new format and a power loss" {
  scenarios.run(main.main, () => {
    ann = sign_up("ann")
    id = send_files(ann).text_at("id")
    first = ended(ann, id).body
    expect ann.put("/team/format", `{"trace":{"unit":"s"}}`).status() == 200
    power_loss()
    start([])
    wait(5m)
    expect ann.get("/audits/{id}").body == first
  })
}

test "an audit that can't be read for a while keeps its files, and is tried again" {
  scenarios.run(main.main, () => {
    ann = sign_up("ann")
    (id, hidden) = queue_and_hold(ann)
    wait(10m)
    expect ann.get("/audits/{id}").text_at("status") == "queued"
    write_file(hidden, example_table)
    expect ended(ann, id).int_at("over_budget") == 1
  })
}

test "whatever fails as a queued audit is deleted, it's either gone or gets its result" {
  set_time_limit(5m)
  scenarios.run(main.main, () => {
    ann = sign_up("ann")
    (id, hidden) = queue_and_hold(ann)
    deleted = simulate(() => ann.delete("/audits/{id}"))
    if ann.get("/audits/{id}").status() == 404 { return }
    expect deleted.end is not :status(204)
    write_file(hidden, example_table)
    expect ended(ann, id).int_at("over_budget") == 1
  })
}

test "an audit that's deleted as its files are read isn't logged as a failure" {
  scenarios.run(main.main, () => {
    ann = sign_up("ann")
    since = scenarios.checkpoint()
    simulate(only: [], () => {
      set_disk_fault(:slow(10ms))
      expect ann.delete("/audits/{send_files(ann).text_at("id")}").status() == 204
      wait(10s)
    })

    expect not since.was_logged("failed")
  })
}

test "an audit whose files are lost ends as failed" {
  scenarios.run(main.main, () => {
    ann = sign_up("ann")
    id = queue_and_restart(
      ann,
      disk => disk.files.retain((path, _) => not path.contains("/spool/")),
    )
    expect ann.get("/audits/{id}").text_at("status") == "queued"
    wait(2h)
    expect ann.get("/audits/{id}").text_at("status") == "failed"
  })
}

const late_trace = "0,raise,HI\n2,enter,HI\n3,exit,HI\n100,raise,HI\n900,enter,HI\n901,exit,HI\n"
const high_table = "HI,5,10\n"

// Queues an audit of those files, and replaces one of its copies while the server is down.
fn queue_with_copy(client: TestClient, kind: spool.Kind, contents: [u8]) -> Text {
  queue_and_restart(client, late_trace, high_table, disk => {
    path = disk.files.keys().first_where(path => path.ends_with(".{kind.name}"))
      else panic("it's spooled")
    disk.write_file(path, contents)
  })
}

fn audit_with_copy(kind: spool.Kind, contents: [u8]) -> Reply {
  ann = sign_up("ann")
  id = queue_with_copy(ann, kind, contents)
  expect ann.get("/audits/{id}/trace").body == late_trace
  ended(ann, id)
}

test "an audit whose copy is damaged ends as failed" {
  scenarios.run(main.main, () => {
    (kind, contents): (spool.Kind, Text) = each(
      (:trace, late_trace.first_bytes(32)),
      (:trace, ""),
      (:trace, late_trace.replace("900", "101")),
      (:trace, late_trace + "902,exit,HI"),
      (:priorities, high_table.first_bytes(6)),
      (:priorities, high_table.replace("10\n", "999")),
    )

    expect audit_with_copy(kind, contents).text_at("status") == "failed"
  })
}

test "a damaged copy is logged, and isn't tried again" {
  scenarios.run(main.main, () => {
    (ann, since) = (sign_up("ann"), scenarios.checkpoint())
    id = queue_with_copy(ann, :trace, "")
    wait(1m)
    expect ann.get("/audits/{id}").text_at("status") == "failed"
    expect since.was_logged("a copy in the spool differs from its upload")
  })
}

test "a failed audit has no results, and its pages say to upload it again" {
  scenarios.run(main.main, () => {
    ann = sign_up("ann")
    id = queue_with_copy(ann, :trace, "")
    audit = ended(ann, id)
    expect audit.text_at("status") == "failed"
    expect ["report", "rejection", "over_budget"].all(field => audit.json_at(field) == "null")
    for page in [in_browser(ann).get("/audits/{id}"), in_browser(ann).get("/audits")] {
      expect page.contains("The server couldn't run this audit. Upload it again.")
    }
  })
}

test "an audit whose copies are restored whole gets its result" {
  scenarios.run(main.main, () => {
    audit = audit_with_copy(:trace, late_trace)
    expect audit.int_at("report.events") == 6 and audit.int_at("report.lines.0.budget") == 10_000
    expect audit.int_at("report.lines.0.worst.latency") == 800_000
  })
}

fn count_queued(team: TestClient) -> Int { team.get("/audits").body.count(`"status":"queued"`) }

test "a third team waits for a turn, and not for the two backlogs ahead of it" {
  scenarios.run(main.main, () => {
    (ann, bo, cy) = (sign_up("ann"), sign_up("bo"), sign_up("cy"))
    set_disk_fault(:slow(10ms))  // so that each audit takes time
    _ = tasks.map_index(100, i => send_files(if i < 50 { ann } else { bo }))

    // Having had one turn doesn't cost Cy the next.
    for _ in 0..2 {
      _ = send_files(cy)
      before = [count_queued(ann), count_queued(bo)]
      while count_queued(cy) > 0 { wait(1ms) }

      // Each backlog may finish the audit that it's running, and one that was already in line.
      after = [count_queued(ann), count_queued(bo)]
      expect [0, 1].all(i => before[i] >= 10 and before[i] - after[i] <= 2)
      expect (after[0] - after[1]).abs() <= 2
    }

    expect becomes_true(1m, () => count_queued(ann) + count_queued(bo) == 0)
    expect [ann, bo].all(team => team.get("/audits").body.count(`"over_budget":1`) == 50)
  })
}
