import random
import server/scenarios
import ./boards { any_board }
import ./main
import ./model
import ./scenes { ended, post_form, sign_up }
import ./writers { files_of }

with scenarios

test "the JSON that's sent for an upload is the model's report, in any team's format" (seed: u64) {
  var rng = random.new(seed)
  files = files_of(edit rng, any_board(edit rng))
  expected = model.report_of(files.board, files.format.trace.unit)
  scenarios.run(main.main, () => {
    ann = sign_up("ann")
    expect ann.put("/team/format", json.encode(files.format)).status() == 200
    sent = post_form(ann, [
      :file("trace", "trace", "", files.trace),
      :file("priorities", "table", "", files.table),
      :field("budget", files.budgets.join("\r\n")),
    ])

    audit = ended(ann, sent.text_at("id"))
    expect json.decode<Report>(audit.json_at("report")) == expected
    expect audit.int_at("over_budget") == expected.lines.count(line => line.is_over_budget)
  })
}
