// Audits a team's files. The report is saved and sent as it is, with names in place of positions.
part harm, report_claims, report_proofs

import json { Json }
import ./blame { time_due_to }
import ./causes { Causes, Share, are_longest, handler_times, is_explained }
import ./costs { costs_to, count_delaying, is_first_largest, total_costs }
import ./findings { ExplainedMiss, LineFindings, count_misses, no_gap_exceeds }
import ./formats { Format }
import ./held_back { time_held_back }
import ./layout { rows_of }
import ./masks { CostlyWindow, Window }
import ./misses
import ./nesting { UnmatchedExit, is_unmatched_exit, times_preempted }
import ./priorities { MostUrgent }
import ./rejection { Rejection }
import ./trace { Line, Time, Trace, time_of }
import ./units { Unit }
import ./waits { Wait, is_entry, is_raise, is_wait_of, raises_lost, stays_pending, waits_begun }

// Where an event is in the trace.
pub data Place { event_index: Size, row: Size, time: Time }

// `closed` is none if the mask was still on when the trace ended.
pub data WindowReport { opened: Place, closed: Place?, length: Time, level: Int?, cost: Time }

pub data HandlerReport { name: Text, time: Time }

// What one wait's time went to. The cost of `window` is to that wait alone.
pub data CausesReport {
  masked: Time,
  window: WindowReport?,
  handlers: List<HandlerReport>,
  other_handlers: Time,
  unexplained: Time,
}

// `entered` is none if the line was still pending when the trace ended. `causes` is none only in a
// report that was saved before they were worked out.
pub data WorstWait { latency: Time, raised: Place, entered: Place?, causes: CausesReport? = none }

// `misses` and `lost_raises` are none only in a report that was saved before they were counted.
pub data LineReport {
  name: Text,
  priority: Int,
  budget: Time,
  is_over_budget: Bool,
  waits: Size,
  misses: Size? = none,
  lost_raises: Size? = none,
  worst: WorstWait?,
  preemptions: Int,
  masked_windows: Size,
  masked_time: Time,
  costliest_window: WindowReport?,
}

pub data MissReport {
  line: Text,
  latency: Time,
  raised: Place,
  entered: Place?,
  over_by: Time,
  causes: CausesReport,
}

// Every time in it is a number of `unit`. `worst_misses` is none only in a report that was saved
// before misses were counted.
pub data Report {
  unit: Unit,
  events: Size,
  lines: List<LineReport>,
  worst_misses: List<MissReport>? = none,
  masked_windows: Size,
  delaying_windows: Size,
  costliest_window: WindowReport?,
  priority_conflicts: Int,
  first_conflict: Place?,
}

pub Report is Json { writes_null = true }
pub LineReport is Json { writes_null = true }
pub WindowReport is Json { writes_null = true }
pub MissReport is Json { writes_null = true }
pub CausesReport is Json { writes_null = true }
pub WorstWait is Json { writes_null = true }

pub fn of_files(format: Format, trace_file: [u8], table_file: [u8], budgets: [Text]) -> Report {
  // So the claims of the two readers and of `of_trace` are about these files and this report.
  spec order = format.priorities.most_urgent
  claim if succeeds {
    format.priorities.read(table_file, budgets) returns table
      and format.trace.read(trace_file, table, order) returns trace
      and result == of_trace(trace, format.trace.unit.tick(), order)
  }

  claim if format.priorities.read(table_file, budgets) returns table
      and format.trace.read(trace_file, table, order) returns trace {
    (if of_trace(trace, format.trace.unit.tick(), order) succeeds { succeeds })
      and if of_trace(trace, format.trace.unit.tick(), order) fails why {
        fails sent and sent == why
      }
  }

  lines = format.priorities.read(table_file, budgets)
  most_urgent = format.priorities.most_urgent
  of_trace(format.trace.read(trace_file, lines, most_urgent), format.trace.unit.tick(), most_urgent)
}

// These claims carry those in findings.stet through to what's saved and sent.
fn of_trace(trace: Trace, unit: Unit, most_urgent: MostUrgent) -> Report {
  spec windows = masks.windows_of(trace)
  spec all_waits = waits.by_line(trace)
  spec totals = total_costs(windows, trace.lines, all_waits)
  spec has_unmatched_exit = any i in 0..trace.events.size { is_unmatched_exit(trace.events, i) }

  // No other trace is rejected.
  claim fails == (has_unmatched_exit or any cost in totals { cost > Int.max_value() })
  claim if has_unmatched_exit {
    fails Rejection { event_index: some(index), row, .. }
      and is_unmatched_exit(trace.events, index)
      and (every i in 0..index { not is_unmatched_exit(trace.events, i) })
      and row == trace.events[index].row
  }

  claim if succeeds { result.unit == unit and result.events == trace.events.size }
  claim if succeeds {
    result.lines.size == trace.lines.size and every line, reported in result.lines {
      is_report_of_line(trace, windows, line, all_waits[line], reported, most_urgent)
    }
  }

  claim if succeeds {
    result.worst_misses is some(listed)
      and are_worst_misses(trace, all_waits, listed)
      and every miss in listed { is_real_miss(trace, windows, all_waits, miss, most_urgent) }
  }

  claim if succeeds {
    result.masked_windows == windows.size
      and result.delaying_windows == totals.count(cost => cost > 0)
      and names_costliest(trace, result.costliest_window, windows, totals, most_urgent)
  }

  found = findings.of_trace(trace) catch UnmatchedExit { index } {
    fail Rejection {
      source: :trace,
      row: trace.events[index].row,
      event_index: index,
      reason: "this handler exit has no matching entry",
    }
  }

  var lines = List<LineReport>()
  for at, line in found.lines {
    invariant lines.size == at
    invariant every done, reported in lines {
      is_report_of_line(trace, windows, done, all_waits[done], reported, most_urgent)
    }

    lines.push(line_report(trace, trace.lines[at], line, most_urgent))
  }

  worst_misses = miss_reports(trace, found.worst_misses, most_urgent)
  proof shown_misses_are_true(
    trace, windows, all_waits, worst_misses, found.worst_misses, most_urgent,
  )
  Report {
    unit,
    events: trace.events.size,
    lines,
    worst_misses,
    masked_windows: found.window_count,
    delaying_windows: found.delaying_window_count,
    costliest_window: found.costliest.map(costly => window_report(trace, costly, most_urgent)),
    priority_conflicts: found.conflicts,
    first_conflict: found.first_conflict.map(index => place_of(trace, index)),
  }
}

fn line_report(
  trace: Trace,
  line: Line,
  found: LineFindings,
  most_urgent: MostUrgent,
) -> LineReport {
  LineReport {
    name: line.name,
    priority: most_urgent.convert(line.priority),
    budget: line.budget,
    is_over_budget: found.is_over_budget,
    waits: found.wait_count,
    misses: found.miss_count,
    lost_raises: found.lost_raises,
    worst: found.worst.map(worst => WorstWait {
      latency: worst.wait.latency(),
      raised: place_of(trace, worst.wait.raised),
      entered: end_of(trace, worst.wait.until),
      causes: causes_report(trace, worst.causes, most_urgent),
    }),
    preemptions: found.preemptions,
    masked_windows: found.window_count,
    masked_time: found.masked_time,
    costliest_window: found.costliest.map(costly => window_report(trace, costly, most_urgent)),
  }
}

fn miss_reports(trace: Trace, found: [ExplainedMiss], most_urgent: MostUrgent) -> List<MissReport> {
  claim if fails {
    any it in found {
      it.causes.window is some(costly) and Int.of(costly.cost) is none
    }
  }

  claim if succeeds { shows_misses(trace, result, found, most_urgent) }

  found.map(it => MissReport {
    line: trace.lines[it.miss.line].name,
    latency: it.miss.wait.latency(),
    raised: place_of(trace, it.miss.wait.raised),
    entered: end_of(trace, it.miss.wait.until),
    over_by: it.miss.over_by,
    causes: causes_report(trace, it.causes, most_urgent),
  })
}

fn causes_report(trace: Trace, found: Causes, most_urgent: MostUrgent) -> CausesReport {
  claim fails == (found.window is some(costly) and Int.of(costly.cost) is none)
  claim if succeeds { shows_causes(trace, result, found, most_urgent) }

  CausesReport {
    masked: found.masked,
    window: found.window.map(costly => window_report(trace, costly, most_urgent)),
    handlers: found.handlers.map(share => HandlerReport {
      name: trace.lines[share.line].name,
      time: share.time,
    }),
    other_handlers: found.other_handlers,
    unexplained: found.unexplained,
  }
}

fn window_report(trace: Trace, costly: CostlyWindow, most_urgent: MostUrgent) -> WindowReport {
  window = costly.window
  cost = Int.of(costly.cost) else fail Rejection {
    source: :trace,
    row: trace.events[window.opened].row,
    event_index: window.opened,
    reason: "this window's delays add up to more than a 64-bit number holds",
  }

  WindowReport {
    opened: place_of(trace, window.opened),
    closed: end_of(trace, window.until),
    length: window.end - window.start,
    level: window.level.map(level => most_urgent.convert(level)),
    cost,
  }
}

fn place_of(trace: Trace, index: Size) -> Place {
  Place { event_index: index, row: trace.events[index].row, time: trace.events[index].time }
}

fn end_of(trace: Trace, until: Size) -> Place? {
  require until <= trace.events.size

  if until < trace.events.size { place_of(trace, until) } else { none }
}
