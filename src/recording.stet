// Reads a trace file in a team's format.
part recording_claims

import json { Json }
import ./counter { Counter }
import ./layout { Column, Layout, rows_of, text_of, too_many_cells }
import ./priorities { MostUrgent }
import ./rejection { Rejection, quoted }
import ./trace { Action, Event, Line, Masking, Time, Trace }
import ./units { Unit, is_decimal, spells_decimal }

// `level` is read in a mask's row. It's none for a team whose masks have no levels.
pub data TraceColumns { time: Column = 1, event: Column = 2, line: Column = 3, level: Column? = 3 }

// The line and the level may share a column, since no event has both.
pub fn TraceColumns.overlap(self) -> Bool {
  @time == @event or @line == @time or @line == @event or @level == @time or @level == @event
}

pub fn TraceColumns.highest(self) -> Column {
  max(max(@time, @event), max(@line, @level else @line))
}

pub type Word = Text where 1 <= it.size <= 100

// What the event column says. A row with one of the `ignored` words isn't an event.
pub data Words {
  raise: Word = "raise",
  enter: Word = "enter",
  exit: Word = "exit",
  mask: Word = "mask",
  unmask: Word = "unmask",
  ignored: List<Word> = [],
}
  where ignored.size <= 100, "may ignore at most 100 words",
    are_distinct([raise, enter, exit, mask, unmask], ignored), "must all be different"

fn are_distinct(words: [Text], ignored: [Text]) -> Bool {
  Set.of(words).size == words.size and not words.any(word => ignored.has(word))
}

fn Words.has(self, word: Str) -> Bool {
  word == @raise
    or word == @enter
    or word == @exit
    or word == @mask
    or word == @unmask
    or @ignored.any(ignored => ignored == word)
}

pub type WrapsAt = Int where 1 <= it <= 4_294_967_296

// A mask at `unmask_level` is an unmask. That level is as the team writes it.
//
// `wraps_at` is the value, in `unit`, at which the board's counter goes back to 0. A file can't
// show a whole turn in which nothing was logged, and can't tell a wrap from a board that was reset.
pub data TraceFormat {
  layout: Layout = Layout {},
  columns: TraceColumns = TraceColumns {},
  words: Words = Words {},
  unit: Unit = :us,
  masks: Masking = :switch,
  unmask_level: i32? = none,
  wraps_at: WrapsAt? = none,
}

pub TraceFormat is Json { writes_null = true }

// How many cells a row may have, or none for any number.
pub fn TraceFormat.max_cells(self) -> Column? { @layout.max_cells else some(@columns.highest()) }

// How many ticks one turn of the counter takes, or none if it doesn't wrap.
fn TraceFormat.period(self) -> Time? { (try @wraps_at) * Int(10).pow(@unit.places) }

// What a row says. Its time is as it's written, with no wraps added. A header, a comment, a blank
// row and an ignored row that has no time are all `skipped`.
type Row = event(reading: Time, action: Action) | ignored(reading: Time) | skipped

// What's wrong with a row, before it's known where that is.
data BadRow { reason: Text }

// The priority table, with each line's position by its name.
type Table { lines: [Line], positions: Map<Text, Size>, most_urgent: MostUrgent }
  claim every name, at in @positions { at < @lines.size and @lines[at].name == name }

fn Table.new(lines: [Line], most_urgent: MostUrgent) -> Table {
  claim result.lines == lines and result.most_urgent == most_urgent

  var positions = Map<Text, Size>()
  for position, line in lines { positions[line.name] = position }

  Table { lines, positions, most_urgent }
}

// `lines` and `most_urgent` come from the priority table.
pub fn TraceFormat.read(self, file: [u8], lines: [Line], most_urgent: MostUrgent) -> Trace {
  spec rows = rows_of(file)
  claim if succeeds {
    result.lines == lines and result.masking == @masks and @records(rows, result, most_urgent)
  }

  claim if succeeds {
    every event in result.events { @columns.are_apart_in(event.action) }
  }

  claim if succeeds { @hides_nothing(rows) }
  claim if succeeds { @layout.are_within(rows, @max_cells()) }
  claim if succeeds {
    every at in 0..rows.size { @keeps_time(rows, at) }
  }

  claim if succeeds { @has_end(rows, rows.size, result) }

  // With `wraps_at`, no event is refused for being earlier than the one before.
  claim if @wraps_at is not none { Trace.add never returned false }

  if @columns.overlap() {
    fail Rejection { source: :trace, reason: "the team's format has two values in one column" }
  }

  table = Table(lines, most_urgent)
  var recorded = Trace(copy lines, @masks), clock = Counter(@period())
  text = text_of(:trace, file)
  for at, row in text.split('\n') {
    invariant at <= rows.size and _rest.remaining() == rows[at..]
    invariant recorded.lines == lines and recorded.masking == @masks
    invariant clock.period == @period() and clock.added == @added_by_wraps(rows, at)
    invariant clock.last_reading == @last_reading(rows, at)
    invariant if @wraps_at is not none { recorded.end <= clock.added + clock.last_reading }
    invariant if @wraps_at is not none { Trace.add never returned false }
    invariant @has_end(rows, at, recorded)
    invariant every done in 0..at { @keeps_time(rows, done) }
    invariant @hides_nothing(rows[..at])
    invariant @layout.are_within(rows[..at], @max_cells())
    invariant every event in recorded.events {
      event.row <= at and @is_in(rows, event, lines, most_urgent)
    }

    invariant every done in 0..at {
      if @holds_event(done + 1, rows[done]) {
        any event in recorded.events { event.row == done + 1 }
      }
    }

    invariant every j in 0..recorded.events.size {
      every i in 0..j { recorded.events[i].row < recorded.events[j].row }
    }

    number = at + 1
    prove row.bytes == rows[at]
    proof time_is_reading_plus_wraps(self, rows, at)
    prove @last_reading(rows, number) == (@reading_at(rows, at) else clock.last_reading)

    {
      match @read_row(number, row, table) {
        :event(reading, action) => {
          event = Event { time: add_wraps(edit clock, reading), action, row: number }
          prove @is_at(rows, at, event.time)
          prove @is_in(rows, event, lines, most_urgent)
          prove if @wraps_at is not none { recorded.end <= event.time }
          if not recorded.add(event) {
            fail BadRow { reason: "it's earlier than the event before it" }
          }
        }
        :ignored(reading) => {
          time = add_wraps(edit clock, reading)
          prove @is_at(rows, at, time)
          recorded.extend_to(time)
        }
        :skipped => {}
      }
    } catch BadRow { reason } {
      fail Rejection { source: :trace, row: number, event_index: recorded.events.size, reason }
    }
  }

  // An empty trace would pass every budget, and is more likely a capture that failed.
  if recorded.events.is_empty() {
    fail Rejection { source: :trace, reason: "it has no events" }
  }

  recorded
}

fn add_wraps(edit clock: Counter, reading: Time) -> Time {
  clock.advance(reading)
    else fail BadRow { reason: "with wraps_at added for each wrap, its time is over 2^63 - 1" }
}

// `number` counts the file's rows from 1.
fn TraceFormat.read_row(self, number: Size, row: Str, table: Table) -> Row {
  claim if succeeds {
    @reads_as(number, row, result, table.lines, table.most_urgent)
  }

  claim if succeeds {
    if @layout.holds_record(number, row) {
      @layout.is_within(row, @max_cells())
    } else {
      number <= @layout.skip_rows or not @could_be_logged(row)
    }
  }

  if not @layout.is_record(number, row) {
    if number <= @layout.skip_rows or not @has_time_and_word(row) { return :skipped }
    fail BadRow {
      reason: "it could be an event or a comment, so the format needs another comment mark",
    }
  }

  if not @layout.has_at_most(row, @max_cells()) { fail BadRow { reason: too_many_cells } }
  time_cell = @layout.cell(row, @columns.time)
  match @read_action(row, table) {
    some(action) => :event(@read_time(time_cell), action)

    // An ignored row needn't have a time, but one that it has is read as an event's is.
    none if is_decimal(time_cell) => :ignored(@read_time(time_cell))
    none => :skipped
  }
}

// That isn't so of a row that's commented out, if the mark spoils its time or its word.
fn TraceFormat.has_time_and_word(self, row: Str) -> Bool {
  claim result == @could_be_logged(row)

  is_decimal(@layout.cell(row, @columns.time)) and @words.has(@layout.cell(row, @columns.event))
}

// Returns the time as it's written, with no wraps added.
fn TraceFormat.read_time(self, cell: Str) -> Time {
  claim if succeeds { @reading_in(cell) == result } else { @reading_in(cell) is none }

  match @unit.parse_below(cell, @wraps_at) {
    :time(reading) => reading
    :not_below(limit) => fail BadRow {
      reason: "{quoted(cell)} isn't below the format's wraps_at of {limit}",
    }
    :unreadable => fail BadRow { reason: "{quoted(cell)} isn't a time in {@unit}" }
  }
}

// Returns none for a row that's ignored.
fn TraceFormat.read_action(self, row: Str, table: Table) -> Action? {
  word = @layout.cell(row, @columns.event)
  if word == @words.raise { return :raise(@read_line(row, table)) }
  if word == @words.enter { return :enter(@read_line(row, table)) }
  if word == @words.exit { return :exit(@read_line(row, table)) }
  if word == @words.mask { return @read_mask(row, table.most_urgent) }
  if word == @words.unmask { return :unmask }
  if @words.ignored.any(ignored => ignored == word) { return none }
  fail BadRow { reason: "{quoted(word)} isn't one of the team's words for an event" }
}

fn TraceFormat.read_line(self, row: Str, table: Table) -> Size {
  name = @layout.cell(row, @columns.line)
  table.positions.get(name)
    else fail BadRow { reason: "{quoted(name)} isn't in the priority table" }
}

fn TraceFormat.read_mask(self, row: Str, most_urgent: MostUrgent) -> Action {
  cell = @layout.cell(row, @columns.level else return :mask(none))
  if cell.is_empty() { return :mask(none) }
  level = most_urgent.parse(cell) else fail BadRow { reason: "{quoted(cell)} isn't a mask's level" }
  is_unmask = @unmask_level is some(written) and level == most_urgent.convert(written)
  if is_unmask { :unmask } else { :mask(level) }
}
