// Writes a board's files as some team might, in a format that's drawn at random. It calls none of
// the code that reads them.
import random { Rng }
import ./boards { Board }
import ./formats { Format }
import ./layout { Column, Layout }
import ./priorities { TableColumns, TableFormat }
import ./recording { TraceColumns, TraceFormat, Word, Words }
import ./trace { Action, Time }
import ./units { Unit }

// `board` has the rows that its events were written in, and how long ignored rows went on after.
pub data Files {
  board: Board,
  format: Format,
  trace: List<u8>,
  table: List<u8>,
  budgets: List<Text>,
}

const column_count = 6

fn one_of<T: Copy>(edit rng: Rng, choices: [T]) -> T { choices[rng.below(choices.size)] }

fn any_layout(edit rng: Rng) -> Layout {
  Layout {
    separator: one_of<Text>(edit rng, [",", ";", ":", "|", " ", "\t"]),
    skip_rows: rng.below(3),
    comment: one_of<Text>(edit rng, ["#", "//", ""]),
  }
}

// `max_cells` may be left out, null, or any number that leaves room for these columns.
fn any_max_cells(edit rng: Rng, columns: [Column]) -> Column?? {
  highest = columns.max() else panic("a file has columns")
  one_of<Column??>(edit rng, [none, some(none), some(some(highest + rng.below(3)))])
}

fn any_columns(edit rng: Rng) -> List<Column> {
  var columns = List.filled_by(column_count, i => Column(i + 1))
  rng.shuffle(edit columns)
  columns
}

fn any_format(edit rng: Rng, board: Board) -> Format {
  (layout, table_layout) = (any_layout(edit rng), any_layout(edit rng))
  (at, table_at) = (any_columns(edit rng), any_columns(edit rng))
  has_levels = board.events.any(event => event.action is :mask(some(_)))

  // Between spaces, only the last column can be empty, as a plain mask's level is.
  level_at: Column = if layout.separator == " " { column_count + 1 } else { at[rng.between(2, 3)] }
  level: Column? = if has_levels or rng.chance(0.5) { level_at } else { none }

  // Some words begin with others, or differ only in case, and any of them can mean anything.
  var words: List<Word> = ["raise", "enter", "IRQ", "IRQ_ON", "irq", "1", "→"]
  rng.shuffle(edit words)

  units: List<Unit> = if rng.chance(0.2) { [:cycles] } else { [:s, :ms, :us, :ns] }
  Format {
    trace: TraceFormat {
      layout: Layout {
        ..layout,
        max_cells: any_max_cells(edit rng, [at[0], at[1], at[2], level else 1]),
      },
      columns: TraceColumns { time: at[0], event: at[1], line: at[2], level },
      words: Words {
        raise: words[0],
        enter: words[1],
        exit: words[2],
        mask: words[3],
        unmask: words[4],
        ignored: copy words[5..],
      },
      unit: one_of(edit rng, units),
      masks: board.masks,
      unmask_level: board.unmask_level,
    },
    priorities: TableFormat {
      layout: Layout { ..table_layout, max_cells: any_max_cells(edit rng, table_at[..3]) },
      columns: TableColumns { line: table_at[0], priority: table_at[1], budget: table_at[2] },
      unit: one_of(edit rng, units),
      most_urgent: board.most_urgent,
    },
  }
}

fn places_in(unit: Unit) -> Size {
  match unit {
    :s => 9
    :ms => 6
    :us => 3
    :ns | :cycles => 0
  }
}

fn period_of(format: TraceFormat) -> Time? {
  (try format.wraps_at) * Int(10).pow(places_in(format.unit))
}

// Gives the board a counter that turns up to a dozen times, and starts the capture in its first
// turn, near enough to the end of it to wrap.
fn add_counter(edit rng: Rng, edit format: TraceFormat, edit board: Board) {
  start = board.events[0].time
  length = (board.events.last()?.time else start) + board.idle - start
  turn = length / rng.between(1, 12) / Int(10).pow(places_in(format.unit))
  format.wraps_at = min(turn + 2, 1 << 32)

  period = period_of(format) else panic("the counter wraps")
  new_start = period - 1 - rng.below(max(min(period, length), 1))
  for edit event in board.events { event.time = event.time - start + new_start }
}

// Moves the point by hand, and writes any number of the zeros that don't matter.
fn time_text(edit rng: Rng, time: Time, unit: Unit) -> Text {
  places = places_in(unit)
  digits = time.zero_pad(places + rng.between(1, 3))
  var fraction: Text = digits.last_bytes(places) + "0".repeat(rng.below(3))
  if rng.chance(0.7) {
    while fraction.ends_with("0") { _ = fraction.pop() }
  }

  whole = digits.first_bytes(digits.size - places)
  if fraction.is_empty() { whole } else { "{whole}.{fraction}" }
}

// A file that's being written. `rows` counts those that have ended, and `width` is how many of a
// row's cells may be filled.
data Sheet { layout: Layout, width: Size, row_end: Text, text: Text, rows: Size = 0 }

fn Sheet.new(edit rng: Rng, layout: Layout, columns: [Column]) -> Sheet {
  var sheet = Sheet {
    layout,
    width: min((layout.max_cells else columns.max()) else column_count, column_count),
    row_end: one_of<Text>(edit rng, ["\n", "\r\n"]),
    text: one_of<Text>(edit rng, ["", "\u{feff}"]),
  }

  for _ in 0..layout.skip_rows {
    sheet.add_row(one_of<Text>(edit rng, ["heading", "", "# 1", "a,b;c:d|e\tf ".repeat(10)]))
  }

  sheet
}

fn Sheet.add_row(edit self, row: Str) {
  @text.add("{row}{@row_end}")
  @rows += 1
}

// Fills the other columns with text that means nothing, and may add empty cells at the end.
fn Sheet.record(self, edit rng: Rng, values: [(Column, Text)]) -> Text {
  is_spaced = @layout.separator == " "
  var cells = List.filled_by(@width, _ => {
    one_of<Text>(
      edit rng,
      if is_spaced { ["7", "UART"] } else { ["7", "", "a{@layout.separator}b"] },
    )
  })

  for (column, value) in values {
    cells.grow_to(column, "")
    cells[column - 1] = value
  }

  if is_spaced {
    return cells.join(one_of<Text>(edit rng, [" ", "   ", "\t"]))
  }

  cells.grow_by(rng.below(4), "")
  cells
    .map(cell => {
      quote = if cell.contains(@layout.separator) or rng.chance(0.2) { `"` } else { "" }
      "{" ".repeat(rng.below(2))}{quote}{cell}{quote}{" ".repeat(rng.below(2))}"
    })
    .join(@layout.separator)
}

// Adds the record, at times after a blank row or a copy of it that's commented out. If there are
// any `telling` columns, the copy is only a comment once one of them starts with the mark.
fn Sheet.add_record(edit self, edit rng: Rng, values: [(Column, Text)], telling: [Column] = []) {
  if rng.chance(0.1) { @add_row(one_of<Text>(edit rng, ["", "  "])) }
  if rng.chance(0.1) and @layout.comment != "" {
    var copied = copy values
    if not telling.is_empty() and not telling.has(1) {
      marked = one_of(edit rng, telling)
      for edit value in copied {
        if value.0 == marked { value.1.insert(0, @layout.comment) }
      }
    }

    @add_row("{" ".repeat(rng.below(2))}{@layout.comment}{@record(edit rng, copied)}")
  }

  @add_row(@record(edit rng, values))
}

// The last row needn't be ended.
fn Sheet.finish(self, edit rng: Rng) -> List<u8> {
  copy (if rng.chance(0.5) { @text.trim_suffix(@row_end) } else { @text[..] }).bytes
}

// Adds an ignored row at this time, or else with one that isn't a plain decimal.
fn Sheet.add_ignored(edit self, edit rng: Rng, format: TraceFormat, time: Time?) {
  text = time.map(it => time_text(edit rng, it, format.unit))
    else one_of<Text>(edit rng, ["x", "-1", "9e99", "9.0.1", "2027-01-07"])

  word = one_of(edit rng, format.words.ignored)
  at = format.columns
  @add_record(edit rng, [(at.event, word), (at.time, text)], [at.event, at.time])
}

// Adds ignored rows between these times, enough that no whole turn of the counter goes unlogged.
// Some have no time.
fn Sheet.add_ticks(edit self, edit rng: Rng, format: TraceFormat, from: Time, until: Time) {
  period = period_of(format) else panic("the counter wraps")
  var now = from
  while until - now >= period or rng.chance(0.1) {
    now = min(now + one_of(edit rng, [period - 1, rng.below(period)]), until)
    @add_ignored(edit rng, format, now % period)
  }

  if rng.chance(0.1) { @add_ignored(edit rng, format, none) }
}

// Returns the trace, and notes each event's row.
fn write_trace(edit rng: Rng, format: TraceFormat, edit board: Board) -> List<u8> {
  (at, words) = (format.columns, format.words)
  var sheet = Sheet(edit rng, format.layout, [at.time, at.event, at.line, at.level else 1])
  period = period_of(format)
  var now = board.events.first()?.time else 0
  for edit event in board.events {
    if period is not none {
      sheet.add_ticks(edit rng, format, now, event.time)
    } else if rng.chance(0.1) {
      time = one_of<Time?>(edit rng, [none, event.time / 2, event.time, event.time * 2 + 9_000])
      sheet.add_ignored(edit rng, format, time)
    }

    var values: List<(Column, Text)> = match event.action {
      :raise(line) => [(at.event, words.raise), (at.line, board.lines[line].name)]
      :enter(line) => [(at.event, words.enter), (at.line, board.lines[line].name)]
      :exit(line) => [(at.event, words.exit), (at.line, board.lines[line].name)]
      :mask(_) => [(at.event, words.mask)]
      :unmask => [(at.event, words.unmask)]
    }

    if event.action is :mask(level) and at.level is some(column) {
      values.push((column, if level is some(number) { "{number}" } else { "" }))
    }

    now = event.time
    shown = period.map(it => now % it) else now
    values.push((at.time, time_text(edit rng, shown, format.unit)))
    sheet.add_record(edit rng, values, [at.event, at.time])
    event.row = sheet.rows
  }

  // Only an ignored row can show that the capture went on, and it needn't be the last of them.
  end = now + board.idle
  if period is some(turn) {
    sheet.add_ticks(edit rng, format, now, end)
    if board.idle > 0 { sheet.add_ignored(edit rng, format, end % turn) }
    sheet.add_ticks(edit rng, format, end, end)
    return sheet.finish(edit rng)
  }

  var times = List.filled_by(rng.below(3), _ => one_of<Time?>(edit rng, [none, end / 2, end]))
  if board.idle > 0 { times.push(end) }
  rng.shuffle(edit times)
  for time in times { sheet.add_ignored(edit rng, format, time) }

  sheet.finish(edit rng)
}

// Returns the table, and the budget fields that put some of its budgets right.
fn write_table(edit rng: Rng, format: TableFormat, board: Board) -> (List<u8>, List<Text>) {
  at = format.columns
  var sheet = Sheet(edit rng, format.layout, [at.line, at.priority, at.budget])
  var fields = List<Text>()
  for line in board.lines {
    var budget = time_text(edit rng, line.budget, format.unit)
    if rng.chance(0.3) { fields.push("{line.name}={replace(edit budget, "999")}") }
    sheet.add_record(edit rng, [
      (at.line, line.name),
      (at.priority, "{line.priority}"),
      (at.budget, budget),
    ])
  }

  rng.shuffle(edit fields)
  (sheet.finish(edit rng), fields)
}

pub fn files_of(edit rng: Rng, take board: Board, wraps: Bool = false) -> Files {
  var format = any_format(edit rng, board)
  board.idle = one_of<Time>(edit rng, [0, 0, 1, 9_000, 20_000_000_001])
  if wraps { add_counter(edit rng, edit format.trace, edit board) }
  trace = write_trace(edit rng, format.trace, edit board)
  (table, budgets) = write_table(edit rng, format.priorities, board)
  Files { board, format, trace, table, budgets }
}
