import random
import server/scenarios { wait }
import ./boards { any_board }
import ./main
import ./model
import ./scenes { ended, in_browser, post_form, send_files, sign_up }
import ./writers { files_of }

with scenarios

test "the JSON that's sent for an upload is the model's report, in any team's format" (seed: u64) {
  var rng = random.new(seed)
  files = files_of(edit rng, any_board(edit rng))
  expected = model.report_of(files.board, files.format.trace.unit)
  scenarios.run(main.main, () => {
    ann = sign_up("ann")
    expect ann.put("/team/format", json.encode(files.format)).status() == 200
    sent = post_form(ann, [
      :file("trace", "trace", "", files.trace),
      :file("priorities", "table", "", files.table),
      :field("budget", files.budgets.join("\r\n")),
    ])

    audit = ended(ann, sent.text_at("id"))
    expect json.decode<Report>(audit.json_at("report")) == expected
    expect audit.int_at("over_budget") == expected.lines.count(line => line.is_over_budget)
  })
}

test "a team's audits are listed fifty at a time, with the newest first" {
  scenarios.run(main.main, () => {
    ann = sign_up("ann")
    var ids = List<Text>()
    for _ in 0..51 {
      ids.push(send_files(ann).text_at("id"))
      wait(1s)
    }

    first = ann.get("/audits")
    expect first.int_at("audits.size") == 50
    for at in 0..50 { expect first.text_at("audits.{at}.id") == ids[50 - at] }

    older: Text = "/audits?from={first.text_at("next")}"
    second = ann.get(older)
    expect second.int_at("audits.size") == 1 and second.text_at("audits.0.id") == ids[0]
    expect second.json_at("next") == "null"

    expect in_browser(ann).get("/audits").contains("<a href='{older}'>Older audits</a>")
    last_page = in_browser(ann).get(older)
    expect last_page.contains(ids[0]) and not last_page.contains("Older audits")
  })
}
