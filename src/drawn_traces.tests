// Audits of traces that are drawn at random, whose reports have to be the model's.
import random
import ./boards { Board, Step, any_board, board_of, crowded_board, random_steps }
import ./formats { Format }
import ./layout { Layout }
import ./model
import ./priorities { MostUrgent, TableFormat }
import ./recording { TraceColumns, TraceFormat }
import ./rejection { Rejection }
import ./report { Report, of_files }
import ./trace { Event, Masking }
import ./writers { Files, files_of }

// Returns the event's time, word, and line or level.
fn cells_of(board: Board, event: Event) -> [Text; 3] {
  (word, subject): (Text, Text) = match event.action {
    :raise(line) => ("raise", board.lines[line].name)
    :enter(line) => ("enter", board.lines[line].name)
    :exit(line) => ("exit", board.lines[line].name)
    :mask(some(level)) => ("mask", "{level}")
    :mask(none) => ("mask", "")
    :unmask => ("unmask", "")
  }

  ["{event.time}", word, subject]
}

// Writes the board's table, and audits these rows with it.
fn audit_rows(board: Board, format: TraceFormat, rows: [Text]) -> Report {
  table = board.lines.map(line => "{line.name},{line.priority},{line.budget}")
  priorities = TableFormat { unit: :ns, most_urgent: board.most_urgent }
  trace = TraceFormat { ..format, masks: board.masks, unmask_level: board.unmask_level }
  of_files(Format { trace, priorities }, rows.join("\n"), table.join("\n"), [])
}

fn audit(board: Board) -> Report {
  rows = board.events.map(event => cells_of(board, event).join(","))
  audit_rows(board, TraceFormat { unit: :ns }, rows)
}

fn Files.audit(self) -> Report { of_files(@format, @trace, @table, @budgets) }

test "the report agrees with the model" (
  steps: List<Step>,
  most_urgent: MostUrgent,
  masks: Masking,
) {
  board = board_of(steps, most_urgent, masks)
  if board.events.is_empty() {
    expect audit(board) fails Rejection { source: :trace, event_index: none, .. }
  } else {
    expect audit(board) == model.report_of(board)
  }
}

test "the report agrees with the model on a long trace" (seed: u64, most_urgent: MostUrgent) {
  var rng = random.new(seed)
  board = board_of(random_steps(edit rng, 300), most_urgent, each(Masking.all))
  expect audit(board) == model.report_of(board)
}

test "the report agrees with the model on a crowded board" (seed: u64) {
  var rng = random.new(seed)
  board = crowded_board(edit rng)
  report = audit(board)
  expect report == model.report_of(board)
  expect report.lines.sum(it => it.misses else 0) > 100
}

test "the report agrees with the model, in any team's format" (seed: u64) {
  var rng = random.new(seed)
  for _ in 0..10 {
    files = files_of(edit rng, any_board(edit rng))
    expect files.audit() == model.report_of(files.board, files.format.trace.unit)
  }
}

// The model is given the board's true times, and the file has only what its counter showed.
test "the report agrees with the model, if the board's counter wraps" (seed: u64) {
  var rng = random.new(seed)
  for _ in 0..10 {
    files = files_of(edit rng, any_board(edit rng), wraps: true)
    expect files.audit() == model.report_of(files.board, files.format.trace.unit)
  }
}

test "an exit that's added anywhere is rejected by its index and row, in any format" (seed: u64) {
  var rng = random.new(seed), board = any_board(edit rng)
  (index, line) = (rng.between(0, board.events.size), rng.below(4))
  before = board.events[..index]
  entries = before.count(event => event.action == :enter(line))
  if entries > before.count(event => event.action == :exit(line)) { return }

  time = before.last()?.time else 0
  board.events.insert(index, Event { time, action: :exit(line), row: 0 })
  files = files_of(edit rng, board)
  expect files.audit() fails Rejection { event_index, row, .. }
    and event_index == index
    and row == files.board.events[index].row
}

test "a trace that has lost any one newline is rejected at that row" (seed: u64) {
  var rng = random.new(seed)
  board = any_board(edit rng)
  rows = board.events.map(it => cells_of(board, it).filter(cell => cell != "").join(","))
  for lost in 1..rows.size {
    damaged = [rows[..lost].join("\n") + rows[lost..].join("\n")]
    expect audit_rows(board, TraceFormat { unit: :ns }, damaged) fails Rejection { row, .. }
      and row == lost
  }
}

// The file has no comments, and the mark is how some names, words, times or levels start.
test "no event passes for a comment, whichever of its values comes first" (seed: u64) {
  var rng = random.new(seed)
  board = any_board(edit rng)
  first = rng.below(3)
  comment = ["#", "U", "UART1", "Z", "e", "unmask", "mask", "r", "1", "-"][rng.below(10)]
  [time, event, line] = [[1, 2, 3], [3, 1, 2], [2, 3, 1]][first]
  format = TraceFormat {
    layout: Layout { comment },
    columns: TraceColumns { time, event, line, level: line },
    unit: :ns,
  }

  rows = board.events.map(it => {
    cells = cells_of(board, it)
    List.filled_by(3, column => cells[(first + column) % 3]).join(",")
  })

  if rows.find_where(row => row.starts_with(comment)) is some(index) {
    expect audit_rows(board, format, rows) fails Rejection { event_index, .. }
      and event_index == index
  } else {
    expect audit_rows(board, format, rows) == model.report_of(board)
  }
}
