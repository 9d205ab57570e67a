// Reads a trace file in a team's format.
part recording_claims

import json { Json }
import ./counter { Counter }
import ./layout { Column, Layout, rows_of, text_of, too_many_cells }
import ./priorities { MostUrgent }
import ./rejection { Rejection, quoted }
import ./trace { Action, Event, Line, Masking, Time, Trace }
import ./units { Unit, is_decimal, spells_decimal }

// `level` is read in a mask's row. It's none for a team whose masks have no levels.
pub data TraceColumns { time: Column = 1, event: Column = 2, line: Column = 3, level: Column? = 3 }

// The line and the level may share a column, since no event has both.
pub fn TraceColumns.overlap(self) -> Bool {
  @time == @event or @line == @time or @line == @event or @level == @time or @level == @event
}

pub fn TraceColumns.highest(self) -> Column {
  max(max(@time, @event), max(@line, @level else @line))
}

pub type Word = Text where 1 <= it.size <= 100

// What the event column says. A row with one of the `ignored` words isn't an event.
pub data Words {
  raise: Word = "raise",
  enter: Word = "enter",
  exit: Word = "exit",
  mask: Word = "mask",
  unmask: Word = "unmask",
  ignored: List<Word> = [],
}
  where ignored.size <= 100, "may ignore at most 100 words",
    are_distinct([raise, enter, exit, mask, unmask], ignored), "must all be different"

fn are_distinct(words: [Text], ignored: [Text]) -> Bool {
  Set.of(words).size == words.size and not words.any(word => ignored.has(word))
}

fn Words.has(self, word: Str) -> Bool {
  word == @raise
    or word == @enter
    or word == @exit
    or word == @mask
    or word == @unmask
    or @ignored.any(ignored => ignored == word)
}

pub type WrapsAt = Int where 1 <= it <= 4_294_967_296

// A mask at `unmask_level` is an unmask. That level is as the team writes it.
//
// `wraps_at` is the value, in `unit`, at which the board's counter goes back to 0. A file can't
// show a whole turn in which nothing was logged, and can't tell a wrap from a board that was reset.
pub data TraceFormat {
  layout: Layout = Layout {},
  columns: TraceColumns = TraceColumns {},
  words: Words = Words {},
  unit: Unit = :us,
  masks: Masking = :switch,
  unmask_level: i32? = none,
  wraps_at: WrapsAt? = none,
}

pub TraceFormat is Json { writes_null = true }

// How many cells a row may have, or none for any number.
pub fn TraceFormat.max_cells(self) -> Column? { @layout.max_cells else some(@columns.highest()) }

// How many ticks one turn of the counter takes, or none if it doesn't wrap.
fn TraceFormat.period(self) -> Time? { (try @wraps_at) * Int(10).pow(@unit.places) }

// What's wrong with a row, before it's known which event that is.
data BadEvent { reason: Text }

// `lines` and `most_urgent` come from the priority table.
pub fn TraceFormat.read(self, file: [u8], lines: [Line], most_urgent: MostUrgent) -> Trace {
  spec rows = rows_of(file)
  claim if succeeds {
    result.lines == lines and result.masking == @masks and @records(rows, result, most_urgent)
  }

  claim if succeeds {
    every event in result.events { @columns.are_apart_in(event.action) }
  }

  claim if succeeds { @hides_nothing(rows) }
  claim if succeeds { @layout.are_within(rows, @max_cells()) }
  claim if succeeds {
    every at in 0..rows.size { @keeps_time(rows, at) }
  }

  claim if succeeds { @has_end(rows, rows.size, result) }

  // With `wraps_at`, no event is refused for being earlier than the one before.
  claim if @wraps_at is not none { Trace.add never returned false }

  if @columns.overlap() {
    fail Rejection { source: :trace, reason: "the team's format has two values in one column" }
  }

  var recorded = Trace(copy lines, @masks), positions = Map<Text, Size>()
  for position, line in lines {
    invariant every name, at in positions { at < lines.size and lines[at].name == name }

    positions[line.name] = position
  }

  var clock = Counter(@period())
  text = text_of(:trace, file)
  for at, row in text.split('\n') {
    invariant at <= rows.size and _rest.remaining() == rows[at..]
    invariant recorded.lines == lines and recorded.masking == @masks
    invariant clock.period == @period() and clock.added == @added_by_wraps(rows, at)
    invariant clock.last_reading == @last_reading(rows, at)
    invariant if @wraps_at is not none { recorded.end <= clock.added + clock.last_reading }
    invariant if @wraps_at is not none { Trace.add never returned false }
    invariant @has_end(rows, at, recorded)
    invariant every done in 0..at { @keeps_time(rows, done) }
    invariant @hides_nothing(rows[..at])
    invariant @layout.are_within(rows[..at], @max_cells())
    invariant every event in recorded.events {
      event.row <= at and @is_in(rows, event, lines, most_urgent)
    }

    invariant every done in 0..at {
      if @holds_event(done + 1, rows[done]) {
        any event in recorded.events { event.row == done + 1 }
      }
    }

    invariant every j in 0..recorded.events.size {
      every i in 0..j { recorded.events[i].row < recorded.events[j].row }
    }

    number = at + 1
    prove row.bytes == rows[at]
    proof time_is_reading_plus_wraps(self, rows, at)
    prove @last_reading(rows, number) == (@reading_at(rows, at) else clock.last_reading)
    if not @layout.is_record(number, row) {
      if number > @layout.skip_rows and @has_time_and_word(row) {
        fail Rejection {
          source: :trace,
          row: number,
          event_index: recorded.events.size,
          reason: "it could be an event or a comment, so the format needs another comment mark",
        }
      }

      continue
    }

    {
      if not @layout.has_at_most(row, @max_cells()) { fail BadEvent { reason: too_many_cells } }
      time_cell = @layout.cell(row, @columns.time)
      written = @read_action(row, positions, most_urgent)

      // An ignored row needn't have a time, but one that it has is read as an event's is.
      if written is none and not is_decimal(time_cell) {
        prove not @holds_event(number, row)
        continue
      }

      reading = @read_time(time_cell)
      time = clock.advance(reading) else fail BadEvent {
        reason: "with wraps_at added for each wrap, its time is over 2^63 - 1",
      }

      prove @is_at(rows, at, time)
      action = written.map(it => @meaning_of(it, most_urgent)) else {
        prove not @holds_event(number, row)
        recorded.extend_to(time)
        continue
      }

      prove @says(row, action, lines, most_urgent)
      prove @holds_event(number, row)
      prove @is_in(rows, Event { time, action, row: number }, lines, most_urgent)
      if not recorded.add(Event { time, action, row: number }) {
        fail BadEvent { reason: "it's earlier than the event before it" }
      }
    } catch BadEvent { reason } {
      fail Rejection { source: :trace, row: number, event_index: recorded.events.size, reason }
    }
  }

  // An empty trace would pass every budget, and is more likely a capture that failed.
  if recorded.events.is_empty() {
    fail Rejection { source: :trace, reason: "it has no events" }
  }

  recorded
}

// That isn't so of a row that's commented out, if the mark spoils its time or its word.
fn TraceFormat.has_time_and_word(self, row: Str) -> Bool {
  claim result == @could_be_logged(row)

  is_decimal(@layout.cell(row, @columns.time)) and @words.has(@layout.cell(row, @columns.event))
}

// Returns the time as it's written, with no wraps added.
fn TraceFormat.read_time(self, cell: Str) -> Time {
  claim if succeeds { @reading_in(cell) == result } else { @reading_in(cell) is none }

  match @unit.parse_below(cell, @wraps_at) {
    :time(reading) => reading
    :not_below(limit) => fail BadEvent {
      reason: "{quoted(cell)} isn't below the format's wraps_at of {limit}",
    }
    :unreadable => fail BadEvent { reason: "{quoted(cell)} isn't a time in {@unit}" }
  }
}

// Returns none for a row that's ignored.
fn TraceFormat.read_action(
  self,
  row: Str,
  positions: Map<Text, Size>,
  most_urgent: MostUrgent,
) -> Action? {
  word = @layout.cell(row, @columns.event)
  if word == @words.raise { return :raise(@read_line(row, positions)) }
  if word == @words.enter { return :enter(@read_line(row, positions)) }
  if word == @words.exit { return :exit(@read_line(row, positions)) }
  if word == @words.mask { return :mask(@read_level(row, most_urgent)) }
  if word == @words.unmask { return :unmask }
  if @words.ignored.any(ignored => ignored == word) { return none }
  fail BadEvent { reason: "{quoted(word)} isn't one of the team's words for an event" }
}

fn TraceFormat.meaning_of(self, written: Action, most_urgent: MostUrgent) -> Action {
  level = @unmask_level else return written
  if written == :mask(most_urgent.convert(level)) { :unmask } else { written }
}

fn TraceFormat.read_line(self, row: Str, positions: Map<Text, Size>) -> Size {
  name = @layout.cell(row, @columns.line)
  positions.get(name) else fail BadEvent { reason: "{quoted(name)} isn't in the priority table" }
}

fn TraceFormat.read_level(self, row: Str, most_urgent: MostUrgent) -> Int? {
  cell = @layout.cell(row, try @columns.level)
  if cell.is_empty() { return none }
  level = most_urgent.parse(cell)
    else fail BadEvent { reason: "{quoted(cell)} isn't a mask's level" }
  level
}
