import server/scenarios
import ./main
import ./scenes { ended, send_files, sign_up }

with scenarios

const example_format: Str = embed "../examples/format.json"

test "each team's files are read in its own format" {
  scenarios.run(main.main, () => {
    (ann, bo) = (sign_up("ann"), sign_up("bo"))
    expect ann.put("/team/format", example_format).status() == 200
    trace = "time cpu event irq\n1.5 0 PEND CAN\n1.500001 0 TASK idle\n1.500008 0 ISR_IN CAN\n"
    audit = ended(ann, send_files(ann, trace, "CAN;0;5").text_at("id"))
    expect audit.int_at("report.lines.0.worst.latency") == 8_000
      and audit.int_at("over_budget") == 1
    expect send_files(bo, trace, "CAN;0;5").status() == 422
  })
}

test "a format can be read and sent back unchanged" {
  scenarios.run(main.main, () => {
    ann = sign_up("ann")
    _ = ann.put("/team/format", each("\{}", `{"trace":{"columns":{"level":null}}}`))
    shown = ann.get("/team/format").body
    expect ann.put("/team/format", shown).body == shown
  })
}

test "a format that makes no sense is refused" {
  scenarios.run(main.main, () => {
    ann = sign_up("ann")
    for format in [
      `{"trace":{"unit":"cycles"}}`,
      `{"trace":{"columns":{"time":0}}}`,
      `{"trace":{"words":{"exit":"enter"}}}`,
      `{"priorities":{"layout":{"separator":""}}}`,
      `{"priorities":{"most_urgnet":"smallest"}}`,
    ] {
      expect ann.put("/team/format", format).status() == 400
    }
  })
}
