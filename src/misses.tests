import ./report { LineReport, MissReport, Place }
import ./report_helpers { audit_text, misses_in, times_in, worst_causes }
import ./sample_files {
  default_format, four_lines, growing_misses, ignoring_task, mask_then_handler, three_misses,
}

test "a wait that's longer than its budget is a miss, even if it's still open" {
  lines = audit_text(ignoring_task, three_misses, four_lines).lines
  expect lines.map(it => it.waits) == [2, 1, 0, 1]
  expect lines.map(it => it.misses) == [1, 1, 0, 1]
  expect lines.map(it => it.lost_raises) == [2, 0, 0, 0]
}

test "a lost raise doesn't put a line over budget" {
  report = audit_text(default_format, "0,raise,HI / 0,raise,HI / 0,enter,HI", four_lines)
  expect report.lines[0] is LineReport { lost_raises: some(1), misses: some(0), .. }
  expect not report.lines[0].is_over_budget and misses_in(report).is_empty()
}

test "a budget field decides what's a miss" {
  report = audit_text(ignoring_task, three_misses, four_lines, ["LO=102"])
  expect report.lines[3].misses == 0 and misses_in(report).map(it => it.line) == ["HI", "MID"]
}

test "a miss is listed with its place in the file and its causes" {
  report = audit_text(default_format, mask_then_handler, four_lines)
  expect misses_in(report) == [
    MissReport {
      line: "MID",
      latency: 19_000,
      raised: Place { event_index: 1, row: 2, time: 2_000 },
      entered: Place { event_index: 6, row: 7, time: 21_000 },
      over_by: 9_000,
      causes: worst_causes(report.lines[1]),
    },
  ]
}

test "the miss that went furthest over comes first, and of equals the one raised first" {
  table = each(four_lines, "LO,1,100 / PEER,3,100 / MID,3,10 / HI,5,10")
  listed = misses_in(audit_text(ignoring_task, three_misses, table))
  expect listed.map(it => it.line) == ["HI", "MID", "LO"]
  expect listed.map(it => (it.latency, it.over_by))
    == [(15_000, 5_000), (15_000, 5_000), (102_000, 2_000)]
  expect listed[2].entered is none
    and times_in(listed[2].causes) == (0, [("MID", 77_000)], 0, 25_000)
}

test "only the hundred worst misses are listed" {
  report = audit_text(default_format, growing_misses(150))
  expect report.lines[0].misses == 150
  expect misses_in(report).map(it => it.over_by) == List.filled_by(100, at => (150 - at) * 1_000)
}
