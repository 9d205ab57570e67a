// What an engineer must never be told, stated of the rows of the file that they uploaded.
part of report

// The row at `at` is an event with this word, about this line.
spec fn row_says(format: Format, rows: [List<u8>], at: Int, word: [u8], name: [u8]) -> Bool {
  0 <= at < rows.size
    and format.trace.holds_event(at + 1, rows[at])
    and format.trace.layout.cell_of(rows[at], format.trace.columns.event) == word
    and format.trace.layout.cell_of(rows[at], format.trace.columns.line) == name
}

// One row raises a line at `start`. A later one is at `end`, and is any event, such as the line's
// entry, or an ignored row that no event follows. No row between them enters the line. Then the
// report has that line, with a latency at least that long, and flags it if that's over its budget.
pub proof fn no_wait_in_the_file_is_missed(
  format: Format,
  trace_file: [u8],
  table_file: [u8],
  budgets: [Text],
  name: Text,
  raised: Size,
  start: Time,
  later: Size,
  end: Time,
) {
  spec rows = rows_of(trace_file)

  require raised < later, row_says(format, rows, raised, format.trace.words.raise, name)
  require format.trace.is_at(rows, raised, start), format.trace.is_at(rows, later, end)
  require format.trace.holds_event(later + 1, rows[later])
    or every at in later..rows.size { not format.trace.holds_event(at + 1, rows[at]) }

  require every at in raised..later {
    not row_says(format, rows, at, format.trace.words.enter, name)
  }

  claim if of_files(format, trace_file, table_file, budgets) returns report {
    any line in report.lines {
      line.name == name
        and line.worst is some(worst)
        and worst.latency >= end - start
        and (line.is_over_budget or end - start <= line.budget)
    }
  }

  // The first row is an event of the trace, and the line is pending from there until the second
  // row's event, or else until the trace ends.
  if of_files(format, trace_file, table_file, budgets) returns report
      and format.priorities.read(table_file, budgets) returns table
      and format.trace.read(trace_file, table, format.priorities.most_urgent) returns trace {
    prove format.trace.records(rows, trace, format.priorities.most_urgent)
    if trace.events.find_where(event => event.row == raised + 1) is some(first) {
      last = trace.events.find_where(event => event.row == later + 1) else trace.events.size
      (layout, column) = (format.trace.layout, format.trace.columns.time)
      units.spells_one_time(
        format.trace.unit,
        layout.cell_of(rows[raised], column),
        trace.events[first].time - format.trace.added_by_wraps(rows, raised + 1),
        start - format.trace.added_by_wraps(rows, raised + 1),
      )
      if last < trace.events.size {
        units.spells_one_time(
          format.trace.unit,
          layout.cell_of(rows[later], column),
          trace.events[last].time - format.trace.added_by_wraps(rows, later + 1),
          end - format.trace.added_by_wraps(rows, later + 1),
        )
      } else {
        prove every event in trace.events { event.row <= later }
        prove end <= trace.end
      }

      prove first < last
      prove trace.events[first].action is :raise(_)
      if trace.events[first].action is :raise(line) {
        prove trace.lines[line].name == name

        // Each event in between comes from a row in between, and none of those enters the line.
        prove every i in first..last {
          raised < trace.events[i].row <= later
            and not row_says(format, rows, trace.events[i].row - 1, format.trace.words.enter, name)
        }

        prove every i in first..last { not is_entry(trace, line, i) }
        prove stays_pending(trace, line, first, last)

        // That gap is at least as long as the rows say, and the report's line has to cover it.
        prove time_of(trace, last) - trace.events[first].time >= end - start
        prove is_worst_wait(trace, line, report.lines[line].worst)
        prove is_flagged_just_if_late(trace, line, trace.lines[line].budget, report.lines[line])
      }
    }
  }
}
