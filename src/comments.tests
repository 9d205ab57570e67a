// Which of a trace's rows are comments, and which could just as well be events.
import ./formats { Format }
import ./layout { Layout }
import ./priorities { TableFormat }
import ./recording { TraceColumns, TraceFormat }
import ./rejection { Rejection }
import ./report { of_files }
import ./report_helpers { audit_text, worst_wait }
import ./sample_files { default_format, only_high }

const line_first = `{"trace":{"columns":{"line":1,"event":2,"time":3,"level":null}}}`
const late_number_five = "#5,raise,0 / HI,raise,1 / HI,enter,2 / HI,exit,3 / #5,enter,900"

fn is_ambiguous_at(rejection: Rejection, row: Size) -> Bool {
  rejection.row == row and rejection.reason.contains("could be an event or a comment")
}

test "an event can be commented out in the default format" {
  report = audit_text(default_format, "#0,raise,HI / 1,raise,HI / 2,enter,HI", only_high)
  expect worst_wait(report).latency == 1_000
}

test "with the line first, a note is a comment, but an event can't be commented out" {
  (rows, table) = ("#line,event,time / # a note / HI,raise,1 / HI,enter,2", "#OLD,3,10 / HI,5,10")
  report = audit_text(line_first, rows, table)
  expect report.lines.map(it => it.name) == ["HI"] and worst_wait(report).latency == 1_000
  expect audit_text(line_first, rows.replace("a note", "HI,raise,0"), table) fails Rejection(e)
    and is_ambiguous_at(e, 2)
}

test "a line's events aren't dropped because its name starts like a comment" {
  format = Format {
    trace: TraceFormat { columns: TraceColumns { line: 1, time: 3, level: none } },
    priorities: TableFormat { layout: Layout { comment: "" } },
  }

  trace_file = "# line, event, time\n,mask,0\n#5,raise,1\n,unmask,899\n#5,enter,900"
  expect of_files(format, trace_file, "#5,1,50", []) fails Rejection {
    event_index: some(1),
    row: some(3),
    ..,
  }
}

test "a line called #5 doesn't vanish, whatever the table lists" {
  table = each("#5,3,10 / HI,5,10", only_high)
  expect audit_text(line_first, late_number_five, table) fails Rejection(e)
    and is_ambiguous_at(e, 1)
}

test "a line called #5 is audited if the files have no comments" {
  format = `{"priorities":{"layout":{"comment":""}},"trace":{"layout":{"comment":""},`
    + `"columns":{"line":1,"event":2,"time":3,"level":null}}}`

  report = audit_text(format, late_number_five, "#5,3,10 / HI,5,10")
  expect report.events == 5 and report.lines[0].name == "#5"
  expect worst_wait(report).latency == 900_000 and report.lines[0].is_over_budget
}

test "an ignored row's wrap isn't lost because its word starts like a comment" {
  format = `{"trace":{"layout":{"comment":"#"},"columns":{"event":1,"time":2},"wraps_at":65536,`
    + `"words":{"ignored":["#tick"]}}}`

  rows = "raise,0,HI / #tick,40000 / #tick,1 / enter,5,HI"
  expect audit_text(format, rows, only_high) fails Rejection(e) and is_ambiguous_at(e, 2)
  expect worst_wait(audit_text(format.replace(`"#"`, `""`), rows, only_high)).latency == 65_541_000
}

test "an event isn't dropped because an unused cell starts like a comment" {
  format = `{"trace":{"columns":{"time":2,"event":3,"line":4,"level":4}}}`
  expect audit_text(format, "#a,0,raise,HI / b,900,enter,HI", only_high) fails Rejection(e)
    and is_ambiguous_at(e, 1)
}

test "a row isn't a comment just because its time or its level would be refused" {
  row = each("#5,enter,900.0001", "#5,enter,99999999999999999999", "#,mask,900,all")
  format = line_first.replace("null", "4")
  expect audit_text(format, "HI,raise,1 / {row}", only_high) fails Rejection(e)
    and is_ambiguous_at(e, 2)
}

test "a header is skipped, even if it could be an event or a comment" {
  format = line_first.replace(`"columns"`, `"layout":{"skip_rows":1},"columns"`)
  expect audit_text(format, "#5,raise,0 / HI,raise,1", only_high).events == 1
}

test "if spaces are the separator, a mark with a space after it comments an event out" {
  format = line_first.replace(`"columns"`, `"layout":{"separator":" "},"columns"`)
  rest = "HI raise 1 / HI enter 2"
  report = audit_text(format, "# HI raise 0 / {rest}", only_high)
  expect report.events == 2 and worst_wait(report).latency == 1_000
  expect audit_text(format, "#HI raise 0 / {rest}", only_high) fails Rejection(e)
    and is_ambiguous_at(e, 1)
}
