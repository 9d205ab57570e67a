// What reading a trace file has to give, in terms of its rows.
part of recording

// The row is a record, and its word isn't one that the team ignores.
pub spec fn TraceFormat.holds_event(self, number: Int, row: [u8]) -> Bool {
  @layout.holds_record(number, row)
    and every word in @words.ignored { word != @layout.cell_of(row, @columns.event) }
}

// The row has a time and one of the team's words, whatever else is in it.
spec fn TraceFormat.could_be_logged(self, row: [u8]) -> Bool {
  opaque
  word = @layout.cell_of(row, @columns.event)
  spells_decimal(@layout.cell_of(row, @columns.time))
    and (word == @words.raise
      or word == @words.enter
      or word == @words.exit
      or word == @words.mask
      or word == @words.unmask
      or any ignored in @words.ignored { word == ignored })
}

// Past the headers, no row that reads as an event or an ignored row is a comment.
spec fn TraceFormat.hides_nothing(self, rows: [List<u8>]) -> Bool {
  every at, row in rows {
    if at >= @layout.skip_rows and @could_be_logged(row) { @layout.holds_record(at + 1, row) }
  }
}

spec fn TraceFormat.says_line(self, row: [u8], line: Int, lines: [Line]) -> Bool {
  0 <= line < lines.size and lines[line].name == @layout.cell_of(row, @columns.line)
}

spec fn TraceFormat.says_level(self, row: [u8], level: Int?, most_urgent: MostUrgent) -> Bool {
  column = @columns.level else return level is none
  cell = @layout.cell_of(row, column)
  if level is some(priority) { most_urgent.spells(cell, priority) } else { cell.size == 0 }
}

spec fn TraceFormat.says_unmask_level(self, row: [u8]) -> Bool {
  @columns.level is some(column)
    and @unmask_level is some(level)
    and parsed_int(@layout.cell_of(row, column)) is some(number)
    and number == level
}

spec fn TraceFormat.says(
  self,
  row: [u8],
  action: Action,
  lines: [Line],
  most_urgent: MostUrgent,
) -> Bool {
  word = @layout.cell_of(row, @columns.event)
  match action {
    :raise(line) => word == @words.raise and @says_line(row, line, lines)
    :enter(line) => word == @words.enter and @says_line(row, line, lines)
    :exit(line) => word == @words.exit and @says_line(row, line, lines)
    :mask(level) =>
      word == @words.mask and @says_level(row, level, most_urgent) and not @says_unmask_level(row)
    :unmask => word == @words.unmask or word == @words.mask and @says_unmask_level(row)
  }
}

// How many ticks one turn of the counter takes, or none if it doesn't wrap.
spec fn TraceFormat.turn(self) -> Int? { (try @wraps_at) * Int(10).power(@unit.places) }

// The time in a cell, if it has one that's below any `wraps_at`.
spec fn TraceFormat.reading_in(self, cell: [u8]) -> Time? {
  reading = try @unit.time_in(cell)
  if @turn() is some(turn) and reading >= turn { return none }
  reading
}

// Row `number` says this. An event, or an ignored row that has a time, is never skipped.
spec fn TraceFormat.reads_as(
  self,
  number: Int,
  row: [u8],
  found: Row,
  lines: [Line],
  most_urgent: MostUrgent,
) -> Bool {
  time_cell = @layout.cell_of(row, @columns.time)
  (is_record, is_event) = (@layout.holds_record(number, row), @holds_event(number, row))
  match found {
    :event(reading, action) =>
      is_event and @reading_in(time_cell) == reading and @says(row, action, lines, most_urgent)
    :ignored(reading) => is_record and not is_event and @reading_in(time_cell) == reading
    :skipped => not is_event and not (is_record and spells_decimal(time_cell))
  }
}

// What the counter showed at the row at `at`, if that's an event or an ignored row.
spec fn TraceFormat.reading_at(self, rows: [List<u8>], at: Int) -> Time? {
  row = try rows.get(at)
  if not @layout.holds_record(at + 1, row) { return none }
  @reading_in(@layout.cell_of(row, @columns.time))
}

// The last reading in the first `count` rows, or 0 if they have none.
spec fn TraceFormat.last_reading(self, rows: [List<u8>], count: Int) -> Int {
  if count <= 0 {
    0
  } else {
    @reading_at(rows, count - 1) else @last_reading(rows, count - 1)
  }
}

// That's `wraps_at` for each of the first `count` rows whose time goes down.
pub spec fn TraceFormat.added_by_wraps(self, rows: [List<u8>], count: Int) -> Int {
  claim if @wraps_at is none { result == 0 } else { result >= 0 }

  turn = @turn() else return 0
  if count <= 0 { return 0 }
  goes_down =
    @reading_at(rows, count - 1) is some(reading) and reading < @last_reading(rows, count - 1)

  @added_by_wraps(rows, count - 1) + if goes_down { turn } else { 0 }
}

// The row at `at` is an event or an ignored row, and has this time once the wraps are added.
pub spec fn TraceFormat.is_at(self, rows: [List<u8>], at: Int, time: Int) -> Bool {
  opaque
  written = time - @added_by_wraps(rows, at + 1)
  0 <= at < rows.size
    and @layout.holds_record(at + 1, rows[at])
    and @unit.spells(@layout.cell_of(rows[at], @columns.time), written)
    and if @turn() is some(turn) { written < turn }
}

// If the row at `at` is an event or an ignored row whose time is a plain decimal, that time counts.
spec fn TraceFormat.keeps_time(self, rows: [List<u8>], at: Int) -> Bool {
  opaque
  row = rows.get(at) else return true
  if @layout.holds_record(at + 1, row) and spells_decimal(@layout.cell_of(row, @columns.time)) {
    any time: Time { @is_at(rows, at, time) }
  }
}

proof fn time_is_reading_plus_wraps(format: TraceFormat, rows: [List<u8>], at: Int) {
  claim every time: Time {
    format.is_at(rows, at, time)
      == (format.reading_at(rows, at) is some(reading)
        and time == reading + format.added_by_wraps(rows, at + 1))
  }
}

// The event is what its row says.
spec fn TraceFormat.is_in(
  self,
  rows: [List<u8>],
  event: Event,
  lines: [Line],
  most_urgent: MostUrgent,
) -> Bool {
  opaque
  1 <= event.row <= rows.size
    and @holds_event(event.row, rows[event.row - 1])
    and @is_at(rows, event.row - 1, event.time)
    and @says(rows[event.row - 1], event.action, lines, most_urgent)
}

// No event is dropped, made up, misread, repeated or moved.
pub spec fn TraceFormat.records(
  self,
  rows: [List<u8>],
  trace: Trace,
  most_urgent: MostUrgent,
) -> Bool {
  (every event in trace.events { @is_in(rows, event, trace.lines, most_urgent) })
    and (every at, row in rows {
      if @holds_event(at + 1, row) {
        any event in trace.events { event.row == at + 1 }
      }
    })
    and every j in 0..trace.events.size {
      every i in 0..j { trace.events[i].row < trace.events[j].row }
    }
}

// The trace ends at the latest time among its last event and the rows after it, up to row `count`.
pub spec fn TraceFormat.has_end(self, rows: [List<u8>], count: Int, trace: Trace) -> Bool {
  last = trace.events.last() else return true
  (trace.end == last.time or any at in last.row..count { @is_at(rows, at, trace.end) })
    and every at in last.row..count {
      every time: Time {
        if @is_at(rows, at, time) { time <= trace.end }
      }
    }
}

// Each of the event's values has a cell to itself.
spec fn TraceColumns.are_apart_in(self, action: Action) -> Bool {
  @time != @event and match action {
    :raise(_) | :enter(_) | :exit(_) => @line != @time and @line != @event
    :mask(_) | :unmask => @level != some(@time) and @level != some(@event)
  }
}
