import random
import ./boards { Board, Step, any_board, board_of, crowded_board, random_steps }
import ./layout { Layout }
import ./model
import ./priorities { TableFormat }
import ./recording { TraceColumns, TraceFormat }
import ./report_helpers { audit_text, figures_of, misses_in, times_in, worst_causes, worst_wait }
import ./sample_files {
  default_format, four_lines, growing_misses, ignoring_task, mask_then_handler, nested_masks,
  only_high, seven_handlers, three_misses, wrapping,
}
import ./trace { Event, Masking }
import ./writers { Files, files_of }

const example_trace: [u8] = embed "../examples/trace.csv"
const example_table: [u8] = embed "../examples/priorities.csv"

test "the example is audited" {
  report = of_files(Format {}, example_trace, example_table, [])
  expect report.lines.map(it => it.worst?.latency) == [6_750, 6_250, 12_250]
  expect report.lines.map(it => it.is_over_budget) == [true, false, false]
  expect report.lines.map(it => it.preemptions) == [0, 0, 2]
  expect report.lines.map(it => it.masked_time) == [6_500, 6_000, 8_000]
  expect report.masked_windows == 3 and report.delaying_windows == 2
  expect report.costliest_window == WindowReport {
    opened: Place { event_index: 0, row: 2, time: 100_000 },
    closed: Place { event_index: 3, row: 5, time: 110_000 },
    length: 10_000,
    level: none,
    cost: 14_500,
  }
}

test "priorities and levels are reported in the team's own numbers" {
  format = Format { priorities: TableFormat { most_urgent: :smallest } }
  trace_file = "0,mask,3\n0,raise,A\n0,raise,B\n1,enter,B\n2,enter,A"
  [a, b] = of_files(format, trace_file, "A,2,9\nB,3,9", []).lines else panic("two lines")
  expect (a.priority, a.masked_windows, a.preemptions) == (2, 0, 0)
  expect (b.priority, b.masked_windows, b.preemptions) == (3, 1, 1)
  expect b.costliest_window is some(window) and window.level == 3 and window.closed is none
}

test "a rejection names the unmatched exit's index and row" {
  expect of_files(Format {}, "# log\n\n1,raise,A\n2,exit,A", "A,1,5", []) fails e
    and e.message() == "Trace, event 1, row 4: this handler exit has no matching entry."
}

test "an inner unmask ends a window only if masks are a switch" {
  rows = "0,mask / 1,raise,A / 2,mask / 3,unmask / 50,unmask / 51,enter,A"
  nested = audit_text(nested_masks, rows)
  switch = audit_text(each(default_format, `{"trace":{"masks":"switch"}}`), rows)
  expect figures_of(nested.costliest_window) == (0, 4, 50_000, none, 49_000)
  expect figures_of(switch.costliest_window) == (0, 3, 3_000, none, 2_000)
  expect [nested, switch].all(it => it.masked_windows == 1 and worst_wait(it).latency == 50_000)
}

test "a stricter inner mask splits the outer one's window" {
  rows = "0,mask,2 / 1,raise,A / 10,mask / 12,raise,B / 20,unmask / 20,enter,B / 22,exit,B / "
    + "45,unmask / 45,enter,A"

  report = audit_text(nested_masks, rows, "A,2,5 / B,4,5")
  expect report.masked_windows == 3 and report.delaying_windows == 3
  expect figures_of(report.costliest_window) == (4, 7, 25_000, 2, 25_000)
  expect figures_of(report.lines[1].costliest_window) == (2, 4, 10_000, none, 8_000)
  expect report.lines.map(it => (it.masked_time, it.masked_windows)) == [(44_000, 3), (8_000, 1)]
}

test "an inner mask that's no stricter makes no window" {
  rows = "0,mask,4 / 1,raise,B / 2,mask,2 / 3,unmask / 9,unmask / 9,enter,B"
  report = audit_text(nested_masks, rows, "A,2,5 / B,4,5")
  expect report.masked_windows == 1
  expect figures_of(report.costliest_window) == (0, 4, 9_000, 4, 8_000)
}

fn audit_basepri(trace_format: Str) -> Report {
  format = `{"priorities":{"most_urgent":"smallest"},"trace":TRACE}`.replace("TRACE", trace_format)
  rows = "0,mask,5 / 1,raise,B / 4,mask,0 / 4,enter,B / 10,raise,C / 40,exit,B / 40,enter,C"
  audit_text(format, rows, "B,6,50 / C,7,50")
}

test "a BASEPRI of 0 isn't blamed if it's the unmask_level" {
  report = audit_basepri(each(`{"unmask_level":0}`, `{"unmask_level":0,"masks":"nested"}`))
  expect report.masked_windows == 1
  expect figures_of(report.costliest_window) == (0, 2, 4_000, 5, 3_000)
  expect report.lines[1].worst?.latency == 30_000 and report.lines[1].masked_time == 0
}

test "level 0 is like any other if there's no unmask_level" {
  report = audit_basepri(each(default_format, `{"unmask_level":null}`))
  expect report.masked_windows == 2
  expect figures_of(report.costliest_window) == (2, none, 36_000, 0, 30_000)
}

test "a wait that's longer than its budget is a miss, even if it's still open" {
  lines = audit_text(ignoring_task, three_misses, four_lines).lines
  expect lines.map(it => it.waits) == [2, 1, 0, 1]
  expect lines.map(it => it.misses) == [1, 1, 0, 1]
  expect lines.map(it => it.lost_raises) == [2, 0, 0, 0]
}

test "a lost raise doesn't put a line over budget" {
  report = audit_text(default_format, "0,raise,HI / 0,raise,HI / 0,enter,HI", four_lines)
  expect report.lines[0] is LineReport { lost_raises: some(1), misses: some(0), .. }
  expect not report.lines[0].is_over_budget and misses_in(report).is_empty()
}

test "a worst wait is put down to masking, to handlers and to nothing, even if it isn't a miss" {
  lines = audit_text(default_format, mask_then_handler, four_lines).lines
  (high, middle) = (worst_causes(lines[0]), worst_causes(lines[1]))
  expect lines.map(it => it.worst?.latency) == [3_000, 19_000, none, none]
  expect times_in(middle) == (6_000, [("HI", 11_000)], 0, 2_000)
  expect figures_of(middle.window) == (0, 3, 8_000, none, 6_000)
  expect times_in(high) == (2_000, [], 0, 1_000)
  expect figures_of(high.window) == (0, 3, 8_000, none, 2_000)
  expect lines.map(it => it.misses) == [0, 1, 0, 0]
}

fn middle_line(rows: Str, format: Str = default_format) -> LineReport {
  audit_text(format, rows, four_lines).lines[1]
}

test "the innermost handler is charged, and equals go in the table's order" {
  rows = "0,enter,PEER / 1,raise,MID / 4,enter,HI / 10,exit,HI / 13,exit,PEER / 13,enter,MID"
  found = worst_causes(middle_line(rows))
  expect times_in(found) == (0, [("HI", 6_000), ("PEER", 6_000)], 0, 0) and found.window is none
}

test "a line can wait behind its own handler" {
  line = middle_line("0,enter,MID / 1,raise,MID / 15,exit,MID / 15,enter,MID")
  expect times_in(worst_causes(line)) == (0, [("MID", 14_000)], 0, 0) and line.lost_raises == 0
}

test "a less urgent handler isn't charged" {
  rows = "0,enter,LO / 1,raise,MID / 13,enter,MID"
  expect times_in(worst_causes(middle_line(rows))) == (0, [], 0, 12_000)

  turned = middle_line(rows, `{"priorities":{"most_urgent":"smallest"}}`)
  expect times_in(worst_causes(turned)) == (0, [("LO", 12_000)], 0, 0)
}

test "an urgent handler isn't charged while a less urgent one runs on top of it" {
  rows = "0,enter,HI / 1,raise,MID / 3,enter,LO / 8,exit,LO / 12,exit,HI / 12,enter,MID"
  expect times_in(worst_causes(middle_line(rows))) == (0, [("HI", 6_000)], 0, 5_000)
}

test "masking is charged ahead of a handler, while the mask in force holds the line back" {
  rows = "0,enter,HI / 1,raise,MID / 2,mask,3 / 5,mask,1 / 9,unmask / 10,unmask / 12,exit,HI / "
    + "12,enter,MID"

  switch = worst_causes(middle_line(rows))
  expect times_in(switch) == (3_000, [("HI", 8_000)], 0, 0)
  expect figures_of(switch.window) == (2, 3, 3_000, 3, 3_000)

  nested = worst_causes(middle_line(rows, nested_masks))
  expect times_in(nested) == (8_000, [("HI", 3_000)], 0, 0)
  expect figures_of(nested.window) == (2, 5, 8_000, 3, 8_000)
}

test "a wait's window is the first of those that cost that wait the most" {
  line = middle_line(
    "0,mask / 0,raise,MID / 9,unmask / 9,enter,MID / 10,exit,MID / 20,mask / 20,raise,MID / "
      + "22,unmask / 22,enter,HI / 40,exit,HI / 40,mask / 42,unmask / 42,enter,MID"
  )

  expect line.waits == 2 and line.misses == 1 and line.worst?.latency == 22_000
  expect times_in(worst_causes(line)) == (4_000, [("HI", 18_000)], 0, 0)
  expect figures_of(worst_causes(line).window) == (5, 7, 2_000, none, 2_000)
  expect figures_of(line.costliest_window) == (0, 2, 9_000, none, 9_000)
}

test "a wait that took no time has no causes" {
  report = audit_text(default_format, "0,raise,HI / 0,raise,HI / 0,enter,HI", four_lines)
  found = worst_causes(report.lines[0])
  expect times_in(found) == (0, [], 0, 0) and found.window is none
}

test "five handlers are named, and the rest are added together" {
  (rows, table) = seven_handlers()
  found = worst_causes(audit_text(default_format, rows, table).lines[0])
  expect times_in(found)
    == (0, [("H7", 7_000), ("H6", 6_000), ("H5", 5_000), ("H4", 4_000), ("H3", 3_000)], 3_000, 0)
}

test "a miss is listed with its place in the file and its causes" {
  report = audit_text(default_format, mask_then_handler, four_lines)
  expect misses_in(report) == [
    MissReport {
      line: "MID",
      latency: 19_000,
      raised: Place { event_index: 1, row: 2, time: 2_000 },
      entered: Place { event_index: 6, row: 7, time: 21_000 },
      over_by: 9_000,
      causes: worst_causes(report.lines[1]),
    },
  ]
}

test "the miss that went furthest over comes first, and of equals the one raised first" {
  table = each(four_lines, "LO,1,100 / PEER,3,100 / MID,3,10 / HI,5,10")
  listed = misses_in(audit_text(ignoring_task, three_misses, table))
  expect listed.map(it => it.line) == ["HI", "MID", "LO"]
  expect listed.map(it => (it.latency, it.over_by))
    == [(15_000, 5_000), (15_000, 5_000), (102_000, 2_000)]
  expect listed[2].entered is none
    and times_in(listed[2].causes) == (0, [("MID", 77_000)], 0, 25_000)
}

test "a budget field decides what's a miss" {
  report = audit_text(ignoring_task, three_misses, four_lines, ["LO=102"])
  expect report.lines[3].misses == 0 and misses_in(report).map(it => it.line) == ["HI", "MID"]
}

test "only the hundred worst misses are listed" {
  report = audit_text(default_format, growing_misses(150))
  expect report.lines[0].misses == 150
  expect misses_in(report).map(it => it.over_by) == List.filled_by(100, at => (150 - at) * 1_000)
}

test "the longest possible wait is reported, but a cost that overflows is refused" {
  rest = "0,mask\n9223372036854775.807,unmask"
  report = of_files(Format {}, "0,raise,A\n{rest}", "A,1,5", [])
  expect report.lines[0].worst is some(worst)
    and worst.latency == Int.max_value()
    and worst.entered is none
  expect of_files(Format {}, "0,raise,A\n0,raise,B\n{rest}", "A,1,5\nB,1,5", []) fails Rejection {
    event_index: some(2),
    ..,
  }
}

expect json.try_decode<Format>(`{"trace":{"unit":"cycles"}}`) is none

// Returns the event's time, word, and line or level.
fn cells_of(board: Board, event: Event) -> [Text; 3] {
  (word, subject): (Text, Text) = match event.action {
    :raise(line) => ("raise", board.lines[line].name)
    :enter(line) => ("enter", board.lines[line].name)
    :exit(line) => ("exit", board.lines[line].name)
    :mask(some(level)) => ("mask", "{level}")
    :mask(none) => ("mask", "")
    :unmask => ("unmask", "")
  }

  ["{event.time}", word, subject]
}

// Writes the board's table, and audits these rows with it.
fn audit_rows(board: Board, format: TraceFormat, rows: [Text]) -> Report {
  table = board.lines.map(line => "{line.name},{line.priority},{line.budget}")
  priorities = TableFormat { unit: :ns, most_urgent: board.most_urgent }
  trace = TraceFormat { ..format, masks: board.masks, unmask_level: board.unmask_level }
  of_files(Format { trace, priorities }, rows.join("\n"), table.join("\n"), [])
}

fn audit(board: Board) -> Report {
  rows = board.events.map(event => cells_of(board, event).join(","))
  audit_rows(board, TraceFormat { unit: :ns }, rows)
}

test "the report agrees with the model" (
  steps: List<Step>,
  most_urgent: MostUrgent,
  masks: Masking,
) {
  board = board_of(steps, most_urgent, masks)
  if board.events.is_empty() {
    expect audit(board) fails Rejection { source: :trace, event_index: none, .. }
  } else {
    expect audit(board) == model.report_of(board)
  }
}

test "the report agrees with the model on a long trace" (seed: u64, most_urgent: MostUrgent) {
  var rng = random.new(seed)
  board = board_of(random_steps(edit rng, 300), most_urgent, each(Masking.all))
  expect audit(board) == model.report_of(board)
}

test "the report agrees with the model on a crowded board" (seed: u64) {
  var rng = random.new(seed)
  board = crowded_board(edit rng)
  report = audit(board)
  expect report == model.report_of(board)
  expect report.lines.sum(it => it.misses else 0) > 100
}

fn Files.audit(self) -> Report { of_files(@format, @trace, @table, @budgets) }

test "the report agrees with the model, in any team's format" (seed: u64) {
  var rng = random.new(seed)
  for _ in 0..10 {
    files = files_of(edit rng, any_board(edit rng))
    expect files.audit() == model.report_of(files.board, files.format.trace.unit)
  }
}

// The model is given the board's true times, and the file has only what its counter showed.
test "the report agrees with the model, if the board's counter wraps" (seed: u64) {
  var rng = random.new(seed)
  for _ in 0..10 {
    files = files_of(edit rng, any_board(edit rng), wraps: true)
    expect files.audit() == model.report_of(files.board, files.format.trace.unit)
  }
}

test "an exit that's added anywhere is rejected by its index and row, in any format" (seed: u64) {
  var rng = random.new(seed), board = any_board(edit rng)
  (index, line) = (rng.between(0, board.events.size), rng.below(4))
  before = board.events[..index]
  entries = before.count(event => event.action == :enter(line))
  if entries > before.count(event => event.action == :exit(line)) { return }

  time = before.last()?.time else 0
  board.events.insert(index, Event { time, action: :exit(line), row: 0 })
  files = files_of(edit rng, board)
  expect files.audit() fails Rejection { event_index, row, .. }
    and event_index == index
    and row == files.board.events[index].row
}

test "a trace that has lost any one newline is rejected at that row" (seed: u64) {
  var rng = random.new(seed)
  board = any_board(edit rng)
  rows = board.events.map(it => cells_of(board, it).filter(cell => cell != "").join(","))
  for lost in 1..rows.size {
    damaged = [rows[..lost].join("\n") + rows[lost..].join("\n")]
    expect audit_rows(board, TraceFormat { unit: :ns }, damaged) fails Rejection { row, .. }
      and row == lost
  }
}

// The file has no comments, and the mark is how some names, words, times or levels start.
test "no event passes for a comment, whichever of its values comes first" (seed: u64) {
  var rng = random.new(seed)
  board = any_board(edit rng)
  first = rng.below(3)
  comment = ["#", "U", "UART1", "Z", "e", "unmask", "mask", "r", "1", "-"][rng.below(10)]
  [time, event, line] = [[1, 2, 3], [3, 1, 2], [2, 3, 1]][first]
  format = TraceFormat {
    layout: Layout { comment },
    columns: TraceColumns { time, event, line, level: line },
    unit: :ns,
  }

  rows = board.events.map(it => {
    cells = cells_of(board, it)
    List.filled_by(3, column => cells[(first + column) % 3]).join(",")
  })

  if rows.find_where(row => row.starts_with(comment)) is some(index) {
    expect audit_rows(board, format, rows) fails Rejection { event_index, .. }
      and event_index == index
  } else {
    expect audit_rows(board, format, rows) == model.report_of(board)
  }
}
