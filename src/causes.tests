import ./report { LineReport }
import ./report_helpers { audit_text, figures_of, times_in, worst_causes }
import ./sample_files {
  default_format, four_lines, mask_then_handler, nested_masks, seven_handlers,
}

fn middle_line(rows: Str, format: Str = default_format) -> LineReport {
  audit_text(format, rows, four_lines).lines[1]
}

test "a worst wait is put down to masking, to handlers and to nothing, even if it isn't a miss" {
  lines = audit_text(default_format, mask_then_handler, four_lines).lines
  (high, middle) = (worst_causes(lines[0]), worst_causes(lines[1]))
  expect lines.map(it => it.worst?.latency) == [3_000, 19_000, none, none]
  expect times_in(middle) == (6_000, [("HI", 11_000)], 0, 2_000)
  expect figures_of(middle.window) == (0, 3, 8_000, none, 6_000)
  expect times_in(high) == (2_000, [], 0, 1_000)
  expect figures_of(high.window) == (0, 3, 8_000, none, 2_000)
  expect lines.map(it => it.misses) == [0, 1, 0, 0]
}

test "the innermost handler is charged, and equals go in the table's order" {
  rows = "0,enter,PEER / 1,raise,MID / 4,enter,HI / 10,exit,HI / 13,exit,PEER / 13,enter,MID"
  found = worst_causes(middle_line(rows))
  expect times_in(found) == (0, [("HI", 6_000), ("PEER", 6_000)], 0, 0) and found.window is none
}

test "a line can wait behind its own handler" {
  line = middle_line("0,enter,MID / 1,raise,MID / 15,exit,MID / 15,enter,MID")
  expect times_in(worst_causes(line)) == (0, [("MID", 14_000)], 0, 0) and line.lost_raises == 0
}

test "a less urgent handler isn't charged" {
  rows = "0,enter,LO / 1,raise,MID / 13,enter,MID"
  expect times_in(worst_causes(middle_line(rows))) == (0, [], 0, 12_000)

  turned = middle_line(rows, `{"priorities":{"most_urgent":"smallest"}}`)
  expect times_in(worst_causes(turned)) == (0, [("LO", 12_000)], 0, 0)
}

test "an urgent handler isn't charged while a less urgent one runs on top of it" {
  rows = "0,enter,HI / 1,raise,MID / 3,enter,LO / 8,exit,LO / 12,exit,HI / 12,enter,MID"
  expect times_in(worst_causes(middle_line(rows))) == (0, [("HI", 6_000)], 0, 5_000)
}

test "masking is charged ahead of a handler, while the mask in force holds the line back" {
  rows = "0,enter,HI / 1,raise,MID / 2,mask,3 / 5,mask,1 / 9,unmask / 10,unmask / 12,exit,HI / "
    + "12,enter,MID"

  switch = worst_causes(middle_line(rows))
  expect times_in(switch) == (3_000, [("HI", 8_000)], 0, 0)
  expect figures_of(switch.window) == (2, 3, 3_000, 3, 3_000)

  nested = worst_causes(middle_line(rows, nested_masks))
  expect times_in(nested) == (8_000, [("HI", 3_000)], 0, 0)
  expect figures_of(nested.window) == (2, 5, 8_000, 3, 8_000)
}

test "a wait's window is the first of those that cost that wait the most" {
  line = middle_line(
    "0,mask / 0,raise,MID / 9,unmask / 9,enter,MID / 10,exit,MID / 20,mask / 20,raise,MID / "
      + "22,unmask / 22,enter,HI / 40,exit,HI / 40,mask / 42,unmask / 42,enter,MID"
  )

  expect line.waits == 2 and line.misses == 1 and line.worst?.latency == 22_000
  expect times_in(worst_causes(line)) == (4_000, [("HI", 18_000)], 0, 0)
  expect figures_of(worst_causes(line).window) == (5, 7, 2_000, none, 2_000)
  expect figures_of(line.costliest_window) == (0, 2, 9_000, none, 9_000)
}

test "a wait that took no time has no causes" {
  report = audit_text(default_format, "0,raise,HI / 0,raise,HI / 0,enter,HI", four_lines)
  found = worst_causes(report.lines[0])
  expect times_in(found) == (0, [], 0, 0) and found.window is none
}

test "five handlers are named, and the rest are added together" {
  (rows, table) = seven_handlers()
  found = worst_causes(audit_text(default_format, rows, table).lines[0])
  expect times_in(found)
    == (0, [("H7", 7_000), ("H6", 6_000), ("H5", 5_000), ("H4", 4_000), ("H3", 3_000)], 3_000, 0)
}
