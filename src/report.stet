// Audits a team's files. The report is saved and sent as it is, with names in place of positions.
import json { Json }
import ./findings { CostlyWindow, LineFindings }
import ./formats { Format }
import ./nesting { UnmatchedExit }
import ./priorities { MostUrgent }
import ./rejection { Rejection }
import ./trace { Line, Time, Trace }
import ./units { Unit }

// Where an event is in the trace.
pub data Place { event_index: Size, row: Size, time: Time }

// `entered` is none if the line was still pending when the trace ended.
pub data WorstWait { latency: Time, raised: Place, entered: Place? }

// `closed` is none if the mask was still on when the trace ended.
pub data WindowReport { opened: Place, closed: Place?, length: Time, level: Int?, cost: Time }

pub data LineReport {
  name: Text,
  priority: Int,
  budget: Time,
  is_over_budget: Bool,
  waits: Size,
  worst: WorstWait?,
  preemptions: Int,
  masked_windows: Size,
  masked_time: Time,
  costliest_window: WindowReport?,
}

// Every time in it is a number of `unit`.
pub data Report {
  unit: Unit,
  events: Size,
  lines: List<LineReport>,
  masked_windows: Size,
  delaying_windows: Size,
  costliest_window: WindowReport?,
  priority_conflicts: Int,
  first_conflict: Place?,
}

pub Report is Json { writes_null = true }
pub LineReport is Json { writes_null = true }
pub WindowReport is Json { writes_null = true }
pub WorstWait is Json { writes_null = true }

pub fn of_files(format: Format, trace_file: [u8], table_file: [u8], budgets: [Text]) -> Report {
  lines = format.priorities.read(table_file, budgets)
  most_urgent = format.priorities.most_urgent
  of_trace(format.trace.read(trace_file, lines, most_urgent), format.trace.unit.tick(), most_urgent)
}

fn of_trace(trace: Trace, unit: Unit, most_urgent: MostUrgent) -> Report {
  found = findings.of_trace(trace) catch UnmatchedExit { index } {
    fail Rejection {
      source: :trace,
      row: trace.events[index].row,
      event_index: index,
      reason: "this handler exit has no matching entry",
    }
  }

  var lines = List<LineReport>()
  for at, line in found.lines {
    lines.push(line_report(trace, trace.lines[at], line, most_urgent))
  }

  Report {
    unit,
    events: trace.events.size,
    lines,
    masked_windows: found.window_count,
    delaying_windows: found.delaying_window_count,
    costliest_window: found.costliest.map(costly => window_report(trace, costly, most_urgent)),
    priority_conflicts: found.conflicts,
    first_conflict: found.first_conflict.map(index => place_of(trace, index)),
  }
}

fn line_report(
  trace: Trace,
  line: Line,
  found: LineFindings,
  most_urgent: MostUrgent,
) -> LineReport {
  LineReport {
    name: line.name,
    priority: most_urgent.convert(line.priority),
    budget: line.budget,
    is_over_budget: found.is_over_budget,
    waits: found.wait_count,
    worst: found.worst.map(wait => WorstWait {
      latency: wait.latency(),
      raised: place_of(trace, wait.raised),
      entered: end_of(trace, wait.until),
    }),
    preemptions: found.preemptions,
    masked_windows: found.window_count,
    masked_time: found.masked_time,
    costliest_window: found.costliest.map(costly => window_report(trace, costly, most_urgent)),
  }
}

fn window_report(trace: Trace, costly: CostlyWindow, most_urgent: MostUrgent) -> WindowReport {
  window = costly.window
  cost = Int.of(costly.cost) else fail Rejection {
    source: :trace,
    row: trace.events[window.opened].row,
    event_index: window.opened,
    reason: "this window's delays add up to more than a 64-bit number holds",
  }

  WindowReport {
    opened: place_of(trace, window.opened),
    closed: end_of(trace, window.until),
    length: window.end - window.start,
    level: window.level.map(level => most_urgent.convert(level)),
    cost,
  }
}

fn place_of(trace: Trace, index: Size) -> Place {
  Place { event_index: index, row: trace.events[index].row, time: trace.events[index].time }
}

fn end_of(trace: Trace, until: Size) -> Place? {
  if until < trace.events.size { place_of(trace, until) } else { none }
}
