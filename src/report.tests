import ./priorities { TableFormat }
import ./report_helpers { audit_text, worst_wait }
import ./sample_files { default_format, only_high }

const example_trace: [u8] = embed "../examples/trace.csv"
const example_table: [u8] = embed "../examples/priorities.csv"

test "the example is audited" {
  report = of_files(Format {}, example_trace, example_table, [])
  expect report.lines.map(it => it.worst?.latency) == [6_750, 6_250, 12_250]
  expect report.lines.map(it => it.is_over_budget) == [true, false, false]
  expect report.lines.map(it => it.preemptions) == [0, 0, 2]
  expect report.lines.map(it => it.masked_time) == [6_500, 6_000, 8_000]
  expect report.masked_windows == 3 and report.delaying_windows == 2
  expect report.costliest_window == WindowReport {
    opened: Place { event_index: 0, row: 2, time: 100_000 },
    closed: Place { event_index: 3, row: 5, time: 110_000 },
    length: 10_000,
    level: none,
    cost: 14_500,
  }
}

test "priorities and levels are reported in the team's own numbers" {
  format = Format { priorities: TableFormat { most_urgent: :smallest } }
  trace_file = "0,mask,3\n0,raise,A\n0,raise,B\n1,enter,B\n2,enter,A"
  [a, b] = of_files(format, trace_file, "A,2,9\nB,3,9", []).lines else panic("two lines")
  expect (a.priority, a.masked_windows, a.preemptions) == (2, 0, 0)
  expect (b.priority, b.masked_windows, b.preemptions) == (3, 1, 1)
  expect b.costliest_window is some(window) and window.level == 3 and window.closed is none
}

test "a rejection names the unmatched exit's index and row" {
  expect of_files(Format {}, "# log\n\n1,raise,A\n2,exit,A", "A,1,5", []) fails e
    and e.message() == "Trace, event 1, row 4: this handler exit has no matching entry."
}

test "a row that can't be read is named ahead of an earlier unmatched exit" {
  expect audit_text(default_format, "0,exit,HI / 1,bogus,HI", only_high) fails Rejection(e)
    and e.message() == `Trace, event 1, row 2: "bogus" isn't one of the team's words for an event.`
}

test "a time may end with its point, but may not begin with it" {
  report = audit_text(default_format, "5.,raise,HI / 9,enter,HI", only_high)
  expect worst_wait(report).latency == 4_000
  expect audit_text(default_format, ".5,raise,HI", only_high) fails Rejection(e)
    and e.reason == `".5" isn't a time in us`
}

test "a budget field can be for a line with an equals sign in its name" {
  report = audit_text(default_format, "0,raise,A=B / 6,enter,A=B", "A=B,1,5", ["A=B=7"])
  expect report.lines[0].name == "A=B" and worst_wait(report).latency == 6_000
  expect report.lines[0].budget == 7_000 and not report.lines[0].is_over_budget
}

test "the longest possible wait is reported, but a cost that overflows is refused" {
  rest = "0,mask\n9223372036854775.807,unmask"
  report = of_files(Format {}, "0,raise,A\n{rest}", "A,1,5", [])
  expect report.lines[0].worst is some(worst)
    and worst.latency == Int.max_value()
    and worst.entered is none
  expect of_files(Format {}, "0,raise,A\n0,raise,B\n{rest}", "A,1,5\nB,1,5", []) fails Rejection {
    event_index: some(2),
    ..,
  }
}
