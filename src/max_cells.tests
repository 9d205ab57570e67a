// Rows with more cells than their format allows.
import ./rejection { Rejection }
import ./report_helpers { audit_text, worst_wait }
import ./sample_files { default_format, ignoring_task }

test "rows that ran together are rejected, even if the first is ignored" {
  joined = each("4,unmask,5,raise,A", "4,TASK,idle5,raise,A")
  rows = "1,raise,A / 2,enter,A / 3,exit,A / {joined} / 90,enter,A"
  expect audit_text(ignoring_task, rows) fails Rejection { row: some(4), reason, .. }
    and reason.contains("max_cells")
}

test "a team may allow more cells, or any number" {
  late = "1,raise,A / 9,enter,A,late"
  expect audit_text(default_format, late) fails Rejection { row: some(2), .. }
  expect worst_wait(audit_text(`{"trace":{"layout":{"max_cells":4}}}`, late)).latency == 8_000

  joined = "1,raise,A / 2,enter,A / 3,exit,A / 4,unmask,5,raise,A / 90,enter,A"
  expect worst_wait(audit_text(`{"trace":{"layout":{"max_cells":null}}}`, joined)).latency == 1_000
}

test "empty cells at the end of a row don't count, and a comment has no limit" {
  report = audit_text(default_format, "1,raise,A,, / # a,b,c,d / 9,enter,A", "A,2,5,,")
  expect worst_wait(report).latency == 8_000 and report.lines[0].is_over_budget
}
