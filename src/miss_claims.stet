// What a report's misses and causes have to be, and proofs that showing the findings keeps that.
part of report

spec fn has_counts(trace: Trace, line: Int, line_waits: [Wait], reported: LineReport) -> Bool {
  0 <= line < trace.lines.size
    and reported.misses is some(count)
    and count == count_misses(line_waits, trace.lines[line].budget)
    and reported.is_over_budget == (count > 0)
    and reported.lost_raises is some(lost)
    and lost == raises_lost(trace, line, trace.events.size)
}

spec fn names_shares(trace: Trace, named: [HandlerReport], shares: [Share]) -> Bool {
  named.size == shares.size and every at, share in shares {
    share.line < trace.lines.size
      and named[at].name == trace.lines[share.line].name
      and named[at].time == share.time
  }
}

spec fn are_causes_of(
  trace: Trace,
  windows: [Window],
  line: Int,
  wait: Wait,
  reported: CausesReport,
  most_urgent: MostUrgent,
) -> Bool {
  opaque
  priority = trace.lines.get(line)?.priority else return false
  times = handler_times(trace, priority, wait)
  behind_handlers = reported.handlers.sum(handler => handler.time) + reported.other_handlers
  reported.masked + behind_handlers + reported.unexplained == wait.end - wait.start
    and reported.masked == time_due_to(trace, priority, :masking, wait)
    and reported.unexplained == time_due_to(trace, priority, :unexplained, wait)
    and behind_handlers == times.sum()
    and (any shares: List<Share> {
      are_longest(shares, times) and names_shares(trace, reported.handlers, shares)
    })
    and names_costliest(
      trace,
      reported.window,
      windows,
      costs_to(windows, [wait], priority),
      most_urgent,
    )
}

spec fn explains_worst(
  trace: Trace,
  windows: [Window],
  line: Int,
  reported: LineReport,
  most_urgent: MostUrgent,
) -> Bool {
  worst = reported.worst else return true
  worst.causes is some(found) and any wait: Wait {
    is_wait_of(trace, line, wait)
      and wait.raised == worst.raised.event_index
      and wait.end - wait.start == worst.latency
      and are_causes_of(trace, windows, line, wait, found, most_urgent)
  }
}

spec fn describes_miss(trace: Trace, miss: MissReport, line: Int, wait: Wait) -> Bool {
  0 <= line < trace.lines.size
    and miss.line == trace.lines[line].name
    and is_place_of(trace, miss.raised, wait.raised)
    and is_end_at(trace, miss.entered, wait.until)
    and miss.latency == wait.end - wait.start
    and miss.over_by == miss.latency - trace.lines[line].budget
    and miss.over_by > 0
}

// The miss went further over budget than one with these figures, or as far and was raised earlier.
spec fn is_ahead_of(miss: MissReport, over_by: Int, raised: Int) -> Bool {
  miss.over_by > over_by or miss.over_by == over_by and miss.raised.event_index < raised
}

// A wait with these figures isn't a miss, or is listed, or is behind all of a full list.
spec fn accounts_for(listed: [MissReport], over_by: Int, raised: Int) -> Bool {
  over_by <= 0
    or (any miss in listed {
      miss.over_by == over_by and miss.raised.event_index == raised
    })
    or listed.size == 100 and every miss in listed { is_ahead_of(miss, over_by, raised) }
}

spec fn are_worst_misses(trace: Trace, all_waits: [List<Wait>], listed: [MissReport]) -> Bool {
  listed.size <= 100
    and all_waits.size == trace.lines.size
    and (every j in 0..listed.size {
      every i in 0..j {
        is_ahead_of(listed[i], listed[j].over_by, listed[j].raised.event_index)
      }
    })
    and every line, line_waits in all_waits {
      every wait in line_waits {
        accounts_for(listed, wait.end - wait.start - trace.lines[line].budget, wait.raised)
      }
    }
}

spec fn is_real_miss(
  trace: Trace,
  windows: [Window],
  all_waits: [List<Wait>],
  miss: MissReport,
  most_urgent: MostUrgent,
) -> Bool {
  any line, line_waits in all_waits {
    any wait in line_waits {
      describes_miss(trace, miss, line, wait)
        and are_causes_of(trace, windows, line, wait, miss.causes, most_urgent)
    }
  }
}

spec fn shows_causes(
  trace: Trace,
  reported: CausesReport,
  found: Causes,
  most_urgent: MostUrgent,
) -> Bool {
  opaque
  reported.masked == found.masked
    and reported.other_handlers == found.other_handlers
    and reported.unexplained == found.unexplained
    and names_shares(trace, reported.handlers, found.handlers)
    and match found.window {
      some(costly) => reported.window is some(named)
        and describes(trace, named, costly.window, most_urgent)
        and named.cost == costly.cost
      none => reported.window is none
    }
}

proof fn shown_causes_are_true(
  trace: Trace,
  windows: [Window],
  line: Int,
  wait: Wait,
  reported: CausesReport,
  found: Causes,
  most_urgent: MostUrgent,
) {
  about is_explained(trace, windows, line, wait, found),
    shows_causes(trace, reported, found, most_urgent)
  claim if is_explained(trace, windows, line, wait, found)
      and shows_causes(trace, reported, found, most_urgent) {
    are_causes_of(trace, windows, line, wait, reported, most_urgent)
  }
}

spec fn shows_misses(
  trace: Trace,
  listed: [MissReport],
  found: [ExplainedMiss],
  most_urgent: MostUrgent,
) -> Bool {
  listed.size == found.size and every at, shown in listed {
    shown.line == trace.lines.get(found[at].miss.line)?.name
      and is_place_of(trace, shown.raised, found[at].miss.wait.raised)
      and is_end_at(trace, shown.entered, found[at].miss.wait.until)
      and shown.latency == found[at].miss.wait.end - found[at].miss.wait.start
      and shown.over_by == found[at].miss.over_by
      and shows_causes(trace, shown.causes, found[at].causes, most_urgent)
  }
}

proof fn shown_misses_are_true(
  trace: Trace,
  windows: [Window],
  all_waits: [List<Wait>],
  listed: [MissReport],
  found: [ExplainedMiss],
  most_urgent: MostUrgent,
) {
  require shows_misses(trace, listed, found, most_urgent)
  require misses.are_worst(trace, all_waits, found.map(it => it.miss))
  require every it in found {
    is_explained(trace, windows, it.miss.line, it.miss.wait, it.causes)
  }

  claim are_worst_misses(trace, all_waits, listed)
  claim every miss in listed { is_real_miss(trace, windows, all_waits, miss, most_urgent) }
}
