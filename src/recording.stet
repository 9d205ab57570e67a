// Reads a trace file in a team's format.
import json { Json }
import ./counter { Counter }
import ./layout { Column, Layout, rows_of, text_of, too_many_cells }
import ./priorities { MostUrgent }
import ./rejection { Rejection, quoted }
import ./trace { Action, Event, Line, Masking, Time, Trace }
import ./units { Unit, is_decimal, spells_decimal }

// `level` is read in a mask's row. It's none for a team whose masks have no levels.
pub data TraceColumns { time: Column = 1, event: Column = 2, line: Column = 3, level: Column? = 3 }

// The line and the level may share a column, since no event has both.
pub fn TraceColumns.overlap(self) -> Bool {
  @time == @event or @line == @time or @line == @event or @level == @time or @level == @event
}

pub fn TraceColumns.highest(self) -> Column {
  max(max(@time, @event), max(@line, @level else @line))
}

pub type Word = Text where 1 <= it.size <= 100

// What the event column says. A row with one of the `ignored` words isn't an event.
pub data Words {
  raise: Word = "raise",
  enter: Word = "enter",
  exit: Word = "exit",
  mask: Word = "mask",
  unmask: Word = "unmask",
  ignored: List<Word> = [],
}
  where ignored.size <= 100, "may ignore at most 100 words",
    are_distinct([raise, enter, exit, mask, unmask], ignored), "must all be different"

fn are_distinct(words: [Text], ignored: [Text]) -> Bool {
  Set.of(words).size == words.size and not words.any(word => ignored.has(word))
}

fn Words.has(self, word: Str) -> Bool {
  word == @raise
    or word == @enter
    or word == @exit
    or word == @mask
    or word == @unmask
    or @ignored.any(ignored => ignored == word)
}

pub type WrapsAt = Int where 1 <= it <= 4_294_967_296

// A mask at `unmask_level` is an unmask. That level is as the team writes it.
//
// `wraps_at` is the value, in `unit`, at which the board's counter goes back to 0. A file can't
// show a whole turn in which nothing was logged, and can't tell a wrap from a board that was reset.
pub data TraceFormat {
  layout: Layout = Layout {},
  columns: TraceColumns = TraceColumns {},
  words: Words = Words {},
  unit: Unit = :us,
  masks: Masking = :switch,
  unmask_level: i32? = none,
  wraps_at: WrapsAt? = none,
}

pub TraceFormat is Json { writes_null = true }

// How many cells a row may have, or none for any number.
pub fn TraceFormat.max_cells(self) -> Column? { @layout.max_cells else some(@columns.highest()) }

// How many ticks one turn of the counter takes, or none if it doesn't wrap.
fn TraceFormat.period(self) -> Time? { (try @wraps_at) * Int(10).pow(@unit.places) }

// What's wrong with a row, before it's known which event that is.
data BadEvent { reason: Text }

// The row is a record, and its word isn't one that the team ignores.
pub spec fn TraceFormat.holds_event(self, number: Int, row: [u8]) -> Bool {
  @layout.holds_record(number, row)
    and every word in @words.ignored { word != @layout.cell_of(row, @columns.event) }
}

// The row has a time and one of the team's words, whatever else is in it.
spec fn TraceFormat.could_be_logged(self, row: [u8]) -> Bool {
  opaque
  word = @layout.cell_of(row, @columns.event)
  spells_decimal(@layout.cell_of(row, @columns.time))
    and (word == @words.raise
      or word == @words.enter
      or word == @words.exit
      or word == @words.mask
      or word == @words.unmask
      or any ignored in @words.ignored { word == ignored })
}

// Past the headers, no row that reads as an event or an ignored row is a comment.
spec fn TraceFormat.hides_nothing(self, rows: [List<u8>]) -> Bool {
  every at, row in rows {
    if at >= @layout.skip_rows and @could_be_logged(row) { @layout.holds_record(at + 1, row) }
  }
}

spec fn TraceFormat.says_line(self, row: [u8], line: Int, lines: [Line]) -> Bool {
  0 <= line < lines.size and lines[line].name == @layout.cell_of(row, @columns.line)
}

spec fn TraceFormat.says_level(self, row: [u8], level: Int?, most_urgent: MostUrgent) -> Bool {
  column = @columns.level else return level is none
  cell = @layout.cell_of(row, column)
  if level is some(priority) { most_urgent.spells(cell, priority) } else { cell.size == 0 }
}

spec fn TraceFormat.says_unmask_level(self, row: [u8]) -> Bool {
  @columns.level is some(column)
    and @unmask_level is some(level)
    and parsed_int(@layout.cell_of(row, column)) is some(number)
    and number == level
}

spec fn TraceFormat.says(
  self,
  row: [u8],
  action: Action,
  lines: [Line],
  most_urgent: MostUrgent,
) -> Bool {
  word = @layout.cell_of(row, @columns.event)
  match action {
    :raise(line) => word == @words.raise and @says_line(row, line, lines)
    :enter(line) => word == @words.enter and @says_line(row, line, lines)
    :exit(line) => word == @words.exit and @says_line(row, line, lines)
    :mask(level) =>
      word == @words.mask and @says_level(row, level, most_urgent) and not @says_unmask_level(row)
    :unmask => word == @words.unmask or word == @words.mask and @says_unmask_level(row)
  }
}

// The time in a cell, if it has one that's below any `wraps_at`.
spec fn TraceFormat.reading_in(self, cell: [u8]) -> Time? {
  reading = try @unit.time_in(cell)
  if @wraps_at is some(limit) and reading >= limit * Int(10).power(@unit.places) { return none }
  reading
}

// What the counter showed at the row at `at`, if that's an event or an ignored row.
spec fn TraceFormat.reading_at(self, rows: [List<u8>], at: Int) -> Time? {
  row = try rows.get(at)
  if not @layout.holds_record(at + 1, row) { return none }
  @reading_in(@layout.cell_of(row, @columns.time))
}

// The last reading in the first `count` rows, or 0 if they have none.
spec fn TraceFormat.last_reading(self, rows: [List<u8>], count: Int) -> Int {
  if count <= 0 {
    0
  } else {
    @reading_at(rows, count - 1) else @last_reading(rows, count - 1)
  }
}

// That's `wraps_at` for each of the first `count` rows whose time goes down.
pub spec fn TraceFormat.added_by_wraps(self, rows: [List<u8>], count: Int) -> Int {
  claim if @wraps_at is none { result == 0 } else { result >= 0 }

  limit = @wraps_at else return 0
  if count <= 0 { return 0 }
  goes_down =
    @reading_at(rows, count - 1) is some(reading) and reading < @last_reading(rows, count - 1)

  @added_by_wraps(rows, count - 1) + if goes_down { limit * Int(10).power(@unit.places) } else { 0 }
}

// The row at `at` is an event or an ignored row, and has this time once the wraps are added.
pub spec fn TraceFormat.is_at(self, rows: [List<u8>], at: Int, time: Int) -> Bool {
  opaque
  written = time - @added_by_wraps(rows, at + 1)
  0 <= at < rows.size
    and @layout.holds_record(at + 1, rows[at])
    and @unit.spells(@layout.cell_of(rows[at], @columns.time), written)
    and if @wraps_at is some(limit) { written < limit * Int(10).power(@unit.places) }
}

// If the row at `at` is an event or an ignored row whose time is a plain decimal, that time counts.
spec fn TraceFormat.keeps_time(self, rows: [List<u8>], at: Int) -> Bool {
  opaque
  row = rows.get(at) else return true
  if @layout.holds_record(at + 1, row) and spells_decimal(@layout.cell_of(row, @columns.time)) {
    any time: Time { @is_at(rows, at, time) }
  }
}

proof fn time_is_reading_plus_wraps(format: TraceFormat, rows: [List<u8>], at: Int) {
  claim every time: Time {
    format.is_at(rows, at, time)
      == (format.reading_at(rows, at) is some(reading)
        and time == reading + format.added_by_wraps(rows, at + 1))
  }
}

// The event is what its row says.
spec fn TraceFormat.is_in(
  self,
  rows: [List<u8>],
  event: Event,
  lines: [Line],
  most_urgent: MostUrgent,
) -> Bool {
  opaque
  1 <= event.row <= rows.size
    and @holds_event(event.row, rows[event.row - 1])
    and @is_at(rows, event.row - 1, event.time)
    and @says(rows[event.row - 1], event.action, lines, most_urgent)
}

// No event is dropped, made up, misread, repeated or moved.
pub spec fn TraceFormat.records(
  self,
  rows: [List<u8>],
  trace: Trace,
  most_urgent: MostUrgent,
) -> Bool {
  (every event in trace.events { @is_in(rows, event, trace.lines, most_urgent) })
    and (every at, row in rows {
      if @holds_event(at + 1, row) {
        any event in trace.events { event.row == at + 1 }
      }
    })
    and every j in 0..trace.events.size {
      every i in 0..j { trace.events[i].row < trace.events[j].row }
    }
}

// The trace ends at the latest time among its last event and the rows after it, up to row `count`.
pub spec fn TraceFormat.has_end(self, rows: [List<u8>], count: Int, trace: Trace) -> Bool {
  last = trace.events.last() else return true
  (trace.end == last.time or any at in last.row..count { @is_at(rows, at, trace.end) })
    and every at in last.row..count {
      every time: Time {
        if @is_at(rows, at, time) { time <= trace.end }
      }
    }
}

// Each of the event's values has a cell to itself.
spec fn TraceColumns.are_apart_in(self, action: Action) -> Bool {
  @time != @event and match action {
    :raise(_) | :enter(_) | :exit(_) => @line != @time and @line != @event
    :mask(_) | :unmask => @level != some(@time) and @level != some(@event)
  }
}

// `lines` and `most_urgent` come from the priority table.
pub fn TraceFormat.read(self, file: [u8], lines: [Line], most_urgent: MostUrgent) -> Trace {
  spec rows = rows_of(file)
  claim if succeeds {
    result.lines == lines and result.masking == @masks and @records(rows, result, most_urgent)
  }

  claim if succeeds {
    every event in result.events { @columns.are_apart_in(event.action) }
  }

  claim if succeeds { @hides_nothing(rows) }
  claim if succeeds { @layout.are_within(rows, @max_cells()) }
  claim if succeeds {
    every at in 0..rows.size { @keeps_time(rows, at) }
  }

  claim if succeeds { @has_end(rows, rows.size, result) }

  // With `wraps_at`, no event is refused for being earlier than the one before.
  claim if @wraps_at is not none { Trace.add never returned false }

  if @columns.overlap() {
    fail Rejection { source: :trace, reason: "the team's format has two values in one column" }
  }

  var recorded = Trace(copy lines, @masks), positions = Map<Text, Size>()
  for position, line in lines {
    invariant every name, at in positions { at < lines.size and lines[at].name == name }

    positions[line.name] = position
  }

  var clock = Counter(@period())
  text = text_of(:trace, file)
  for at, row in text.split('\n') {
    invariant at <= rows.size and _rest.remaining() == rows[at..]
    invariant recorded.lines == lines and recorded.masking == @masks
    invariant clock.period == @period() and clock.added == @added_by_wraps(rows, at)
    invariant clock.last_reading == @last_reading(rows, at)
    invariant if @wraps_at is not none { recorded.end <= clock.added + clock.last_reading }
    invariant if @wraps_at is not none { Trace.add never returned false }
    invariant @has_end(rows, at, recorded)
    invariant every done in 0..at { @keeps_time(rows, done) }
    invariant @hides_nothing(rows[..at])
    invariant @layout.are_within(rows[..at], @max_cells())
    invariant every event in recorded.events {
      event.row <= at and @is_in(rows, event, lines, most_urgent)
    }

    invariant every done in 0..at {
      if @holds_event(done + 1, rows[done]) {
        any event in recorded.events { event.row == done + 1 }
      }
    }

    invariant every j in 0..recorded.events.size {
      every i in 0..j { recorded.events[i].row < recorded.events[j].row }
    }

    number = at + 1
    prove row.bytes == rows[at]
    proof time_is_reading_plus_wraps(self, rows, at)
    prove @last_reading(rows, number) == (@reading_at(rows, at) else clock.last_reading)
    if not @layout.is_record(number, row) {
      if number > @layout.skip_rows and @has_time_and_word(row) {
        fail Rejection {
          source: :trace,
          row: number,
          event_index: recorded.events.size,
          reason: "it could be an event or a comment, so the format needs another comment mark",
        }
      }

      continue
    }

    {
      if not @layout.has_at_most(row, @max_cells()) { fail BadEvent { reason: too_many_cells } }
      time_cell = @layout.cell(row, @columns.time)
      written = @read_action(row, positions, most_urgent)

      // An ignored row needn't have a time, but one that it has is read as an event's is.
      if written is none and not is_decimal(time_cell) {
        prove not @holds_event(number, row)
        continue
      }

      reading = @read_time(time_cell) else fail BadEvent { reason: @why_not_a_time(time_cell) }
      time = clock.advance(reading) else fail BadEvent {
        reason: "with wraps_at added for each wrap, its time is over 2^63 - 1",
      }

      prove @is_at(rows, at, time)
      action = written.map(it => @meaning_of(it, most_urgent)) else {
        prove not @holds_event(number, row)
        recorded.extend_to(time)
        continue
      }

      prove @says(row, action, lines, most_urgent)
      prove @holds_event(number, row)
      prove @is_in(rows, Event { time, action, row: number }, lines, most_urgent)
      if not recorded.add(Event { time, action, row: number }) {
        fail BadEvent { reason: "it's earlier than the event before it" }
      }
    } catch BadEvent { reason } {
      fail Rejection { source: :trace, row: number, event_index: recorded.events.size, reason }
    }
  }

  // An empty trace would pass every budget, and is more likely a capture that failed.
  if recorded.events.is_empty() {
    fail Rejection { source: :trace, reason: "it has no events" }
  }

  recorded
}

// That isn't so of a row that's commented out, if the mark spoils its time or its word.
fn TraceFormat.has_time_and_word(self, row: Str) -> Bool {
  claim result == @could_be_logged(row)

  is_decimal(@layout.cell(row, @columns.time)) and @words.has(@layout.cell(row, @columns.event))
}

// Returns the time as it's written, or none if the counter can't have shown it.
fn TraceFormat.read_time(self, cell: Str) -> Time? {
  claim result == @reading_in(cell)

  reading = try @unit.parse(cell)
  if @period() is some(period) and reading >= period { none } else { reading }
}

// This goes by the digits, since a time that's past `wraps_at` may be too large to parse.
fn TraceFormat.why_not_a_time(self, cell: Str) -> Text {
  whole = cell.cut('.').0
  is_number = not whole.is_empty() and whole.bytes.all(byte => byte.is_digit())
  if @wraps_at is some(limit)
      and is_number
      and not (whole.parse_digits(10) is some(number) and number < limit) {
    return "{quoted(cell)} isn't below the format's wraps_at of {limit}"
  }

  "{quoted(cell)} isn't a time in {@unit}"
}

// Returns none for a row that's ignored.
fn TraceFormat.read_action(
  self,
  row: Str,
  positions: Map<Text, Size>,
  most_urgent: MostUrgent,
) -> Action? {
  word = @layout.cell(row, @columns.event)
  if word == @words.raise { return :raise(@read_line(row, positions)) }
  if word == @words.enter { return :enter(@read_line(row, positions)) }
  if word == @words.exit { return :exit(@read_line(row, positions)) }
  if word == @words.mask { return :mask(@read_level(row, most_urgent)) }
  if word == @words.unmask { return :unmask }
  if @words.ignored.any(ignored => ignored == word) { return none }
  fail BadEvent { reason: "{quoted(word)} isn't one of the team's words for an event" }
}

fn TraceFormat.meaning_of(self, written: Action, most_urgent: MostUrgent) -> Action {
  level = @unmask_level else return written
  if written == :mask(most_urgent.convert(level)) { :unmask } else { written }
}

fn TraceFormat.read_line(self, row: Str, positions: Map<Text, Size>) -> Size {
  name = @layout.cell(row, @columns.line)
  positions.get(name) else fail BadEvent { reason: "{quoted(name)} isn't in the priority table" }
}

fn TraceFormat.read_level(self, row: Str, most_urgent: MostUrgent) -> Int? {
  cell = @layout.cell(row, try @columns.level)
  if cell.is_empty() { return none }
  level = most_urgent.parse(cell)
    else fail BadEvent { reason: "{quoted(cell)} isn't a mask's level" }
  level
}
