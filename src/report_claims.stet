// What a report has to say of its trace. Its lines come first, and then its misses, a wait's
// causes, and the windows and events that it names.
part of report

// This covers every field of `reported`.
spec fn is_report_of_line(
  trace: Trace,
  windows: [Window],
  line: Int,
  line_waits: [Wait],
  reported: LineReport,
  most_urgent: MostUrgent,
) -> Bool {
  Line { name, priority, budget } = trace.lines.get(line) else return false
  costs = costs_to(windows, line_waits, priority)
  reported.name == name
    and reported.priority == as_written(priority, most_urgent)
    and reported.budget == budget
    and is_flagged_just_if_late(trace, line, budget, reported)
    and reported.waits == waits_begun(trace, line, trace.events.size)
    and (reported.misses is some(count) and count == count_misses(line_waits, budget))
    and (reported.lost_raises is some(lost) and lost == raises_lost(trace, line, trace.events.size))
    and is_worst_wait(trace, line, reported.worst)
    and has_its_causes(trace, windows, line, reported.worst, most_urgent)
    and reported.preemptions == times_preempted(trace, line, trace.events.size)
    and reported.masked_windows == count_delaying(trace, windows, line)
    and reported.masked_time == costs.sum()
    and reported.masked_time == time_held_back(trace, line, trace.events.size)
    and names_costliest(trace, reported.costliest_window, windows, costs, most_urgent)
}

spec fn is_flagged_just_if_late(
  trace: Trace,
  line: Int,
  budget: Int,
  reported: LineReport,
) -> Bool {
  reported.is_over_budget == not no_gap_exceeds(trace, line, budget)
    and reported.is_over_budget == (reported.misses is some(count) and count > 0)
}

// The wait is really in the trace, and none was longer. A line that was raised has one.
spec fn is_worst_wait(trace: Trace, line: Int, found: WorstWait?) -> Bool {
  worst = found else return every i in 0..trace.events.size { not is_raise(trace, line, i) }
  is_real_gap(trace, line, worst) and no_gap_exceeds(trace, line, worst.latency)
}

spec fn is_real_gap(trace: Trace, line: Int, worst: WorstWait) -> Bool {
  until = worst.entered?.event_index else trace.events.size
  stays_pending(trace, line, worst.raised.event_index, until)
    and (worst.entered is none or is_entry(trace, line, until))
    and is_place_of(trace, worst.raised, worst.raised.event_index)
    and is_end_at(trace, worst.entered, until)
    and worst.latency == time_of(trace, until) - trace.events[worst.raised.event_index].time
}

spec fn has_its_causes(
  trace: Trace,
  windows: [Window],
  line: Int,
  found: WorstWait?,
  most_urgent: MostUrgent,
) -> Bool {
  worst = found else return true
  worst.causes is some(reported) and any wait: Wait {
    is_wait_of(trace, line, wait)
      and wait.raised == worst.raised.event_index
      and wait.end - wait.start == worst.latency
      and are_causes_of(trace, windows, line, wait, reported, most_urgent)
  }
}

spec fn are_worst_misses(trace: Trace, all_waits: [List<Wait>], listed: [MissReport]) -> Bool {
  listed.size <= 100
    and all_waits.size == trace.lines.size
    and (every j in 0..listed.size {
      every i in 0..j {
        is_ahead_of(listed[i], listed[j].over_by, listed[j].raised.event_index)
      }
    })
    and every line, line_waits in all_waits {
      every wait in line_waits {
        accounts_for(listed, wait.end - wait.start - trace.lines[line].budget, wait.raised)
      }
    }
}

// A wait with these figures isn't a miss, or is listed, or is behind all of a full list.
spec fn accounts_for(listed: [MissReport], over_by: Int, raised: Int) -> Bool {
  over_by <= 0
    or (any miss in listed {
      miss.over_by == over_by and miss.raised.event_index == raised
    })
    or listed.size == 100 and every miss in listed { is_ahead_of(miss, over_by, raised) }
}

// The miss went further over budget than one with these figures, or as far and was raised earlier.
spec fn is_ahead_of(miss: MissReport, over_by: Int, raised: Int) -> Bool {
  miss.over_by > over_by or miss.over_by == over_by and miss.raised.event_index < raised
}

spec fn is_real_miss(
  trace: Trace,
  windows: [Window],
  all_waits: [List<Wait>],
  miss: MissReport,
  most_urgent: MostUrgent,
) -> Bool {
  any line, line_waits in all_waits {
    any wait in line_waits {
      describes_miss(trace, miss, line, wait)
        and are_causes_of(trace, windows, line, wait, miss.causes, most_urgent)
    }
  }
}

spec fn describes_miss(trace: Trace, miss: MissReport, line: Int, wait: Wait) -> Bool {
  0 <= line < trace.lines.size
    and miss.line == trace.lines[line].name
    and is_place_of(trace, miss.raised, wait.raised)
    and is_end_at(trace, miss.entered, wait.until)
    and miss.latency == wait.end - wait.start
    and miss.over_by == miss.latency - trace.lines[line].budget
    and miss.over_by > 0
}

spec fn are_causes_of(
  trace: Trace,
  windows: [Window],
  line: Int,
  wait: Wait,
  reported: CausesReport,
  most_urgent: MostUrgent,
) -> Bool {
  opaque
  priority = trace.lines.get(line)?.priority else return false
  times = handler_times(trace, priority, wait)
  behind_handlers = reported.handlers.sum(handler => handler.time) + reported.other_handlers
  reported.masked + behind_handlers + reported.unexplained == wait.end - wait.start
    and reported.masked == time_due_to(trace, priority, :masking, wait)
    and reported.unexplained == time_due_to(trace, priority, :unexplained, wait)
    and behind_handlers == times.sum()
    and (any shares: List<Share> {
      are_longest(shares, times) and names_shares(trace, reported.handlers, shares)
    })
    and names_costliest(
      trace,
      reported.window,
      windows,
      costs_to(windows, [wait], priority),
      most_urgent,
    )
}

spec fn names_shares(trace: Trace, named: [HandlerReport], shares: [Share]) -> Bool {
  named.size == shares.size and every at, share in shares {
    share.line < trace.lines.size
      and named[at].name == trace.lines[share.line].name
      and named[at].time == share.time
  }
}

// A window is named unless none cost anything, and it's the first of those that cost the most.
spec fn names_costliest(
  trace: Trace,
  found: WindowReport?,
  windows: [Window],
  costs: [Int],
  most_urgent: MostUrgent,
) -> Bool {
  named = found else return every cost in costs { cost == 0 }
  named.cost > 0 and any at, window in windows {
    describes(trace, named, window, most_urgent)
      and is_first_largest(costs, at)
      and costs[at] == named.cost
  }
}

spec fn describes(
  trace: Trace,
  named: WindowReport,
  window: Window,
  most_urgent: MostUrgent,
) -> Bool {
  is_place_of(trace, named.opened, window.opened)
    and is_end_at(trace, named.closed, window.until)
    and named.length == window.end - window.start
    and match window.level {
      some(level) => named.level is some(written) and written == as_written(level, most_urgent)
      none => named.level is none
    }
}

// A priority or a level, as the team wrote it.
spec fn as_written(priority: Int, most_urgent: MostUrgent) -> Int {
  if most_urgent is :smallest { -priority } else { priority }
}

spec fn is_place_of(trace: Trace, place: Place, index: Int) -> Bool {
  0 <= index < trace.events.size
    and place.event_index == index
    and place.row == trace.events[index].row
    and place.time == trace.events[index].time
}

spec fn is_end_at(trace: Trace, end: Place?, until: Int) -> Bool {
  if end is some(place) { is_place_of(trace, place, until) } else { until == trace.events.size }
}
