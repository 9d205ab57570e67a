// What the time of an ignored row does to a trace. wraps.tests has the wraps that such rows show.
import ./rejection { Rejection }
import ./report { WindowReport, WorstWait }
import ./report_helpers { audit_text, worst_wait }
import ./sample_files { ignoring_task, only_high, wrapping }

test "a starved line waits until the last ignored row" {
  report = audit_text(ignoring_task, "1,raise,A / 9000,TASK")
  expect worst_wait(report).latency == 8_999_000 and report.lines[0].is_over_budget
}

test "an ignored row's time doesn't count once an event follows it" {
  last = each("3,enter,A", "3,unmask")
  expect worst_wait(audit_text(ignoring_task, "1,raise,A / 9000,TASK / {last}")).latency == 2_000
}

test "without wraps_at, an ignored row is passed over if its time is earlier or isn't a decimal" {
  report = audit_text(ignoring_task, "0,mask / 1,raise,A / 9000,TASK / 20,TASK / x,TASK")
  expect report.events == 2 and report.masked_windows == 1 and report.lines[0].is_over_budget
  expect report.lines[0].worst is some(WorstWait { latency: 8_999_000, entered: none, .. })
  expect report.costliest_window
    is some(WindowReport { closed: none, length: 9_000_000, cost: 8_999_000, .. })
}

test "an ignored row is passed over, and shows no wrap, if its time isn't a plain decimal" {
  ignored = "{each("x", "", "-1", "+1", ".5", "1.2.3", "70000.x", "7e4")},TASK"
  expect worst_wait(audit_text(wrapping, "5,raise,A / {ignored} / 9,enter,A")).latency == 4_000
  expect worst_wait(audit_text(wrapping, "5,raise,A / 9,TASK / {ignored}")).latency == 4_000
}

test "an ignored row rejects nothing if it's out of order, or its time isn't a plain decimal" {
  (format, rows, latency) = each(
    (wrapping, "100,raise,HI / 65535,TASK", 65_435_000),
    (wrapping, "100,raise,HI / 103,TASK / 102,enter,HI", 65_538_000),
    (ignoring_task, "0,raise,HI / 900,TASK / 5,enter,HI", 5_000),
    (
      ignoring_task,
      "0,raise,HI / 900.0000,TASK / 20,TASK / x,TASK / ,TASK / -1,TASK / 2027-01-07,TASK",
      900_000,
    ),
  )

  expect worst_wait(audit_text(format, rows, only_high)).latency == latency
}

test "a starved line doesn't pass because an ignored row is at wraps_at or more" {
  time = each("70000", "65536")
  expect audit_text(wrapping, "100,raise,HI / {time},TASK", only_high) fails Rejection(e)
    and e.row == 2
    and e.reason == "\"{time}\" isn't below the format's wraps_at of 65536"

  rows = "{time},TASK / 1,raise,HI / 2,enter,HI"
  expect audit_text(wrapping, rows, only_high) fails Rejection { row: some(1), .. }
}

test "a starved line doesn't pass because an ignored row's time is too fine or too large" {
  (format, time) = (each(ignoring_task, wrapping), each("900.0001", "9223372036854775.808"))
  expect audit_text(format, "0,raise,HI / {time},TASK", only_high) fails Rejection(ignored)
    and ignored.row == 2
    and audit_text(format, "0,raise,HI / {time},unmask", only_high) fails Rejection(event)
    and ignored == event
}
