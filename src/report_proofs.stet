// Proves that the findings' causes and misses are still true as a report shows them.
part of report

spec fn shows_causes(
  trace: Trace,
  reported: CausesReport,
  found: Causes,
  most_urgent: MostUrgent,
) -> Bool {
  opaque
  reported.masked == found.masked
    and reported.other_handlers == found.other_handlers
    and reported.unexplained == found.unexplained
    and names_shares(trace, reported.handlers, found.handlers)
    and match found.window {
      some(costly) => reported.window is some(named)
        and describes(trace, named, costly.window, most_urgent)
        and named.cost == costly.cost
      none => reported.window is none
    }
}

proof fn shown_causes_are_true(
  trace: Trace,
  windows: [Window],
  line: Int,
  wait: Wait,
  reported: CausesReport,
  found: Causes,
  most_urgent: MostUrgent,
) {
  about is_explained(trace, windows, line, wait, found),
    shows_causes(trace, reported, found, most_urgent)
  claim if is_explained(trace, windows, line, wait, found)
      and shows_causes(trace, reported, found, most_urgent) {
    are_causes_of(trace, windows, line, wait, reported, most_urgent)
  }
}

spec fn shows_misses(
  trace: Trace,
  listed: [MissReport],
  found: [ExplainedMiss],
  most_urgent: MostUrgent,
) -> Bool {
  listed.size == found.size and every at, shown in listed {
    shown.line == trace.lines.get(found[at].miss.line)?.name
      and is_place_of(trace, shown.raised, found[at].miss.wait.raised)
      and is_end_at(trace, shown.entered, found[at].miss.wait.until)
      and shown.latency == found[at].miss.wait.end - found[at].miss.wait.start
      and shown.over_by == found[at].miss.over_by
      and shows_causes(trace, shown.causes, found[at].causes, most_urgent)
  }
}

proof fn shown_misses_are_true(
  trace: Trace,
  windows: [Window],
  all_waits: [List<Wait>],
  listed: [MissReport],
  found: [ExplainedMiss],
  most_urgent: MostUrgent,
) {
  require shows_misses(trace, listed, found, most_urgent)
  require misses.are_worst(trace, all_waits, found.map(it => it.miss))
  require every it in found {
    is_explained(trace, windows, it.miss.line, it.miss.wait, it.causes)
  }

  claim are_worst_misses(trace, all_waits, listed)
  claim every miss in listed { is_real_miss(trace, windows, all_waits, miss, most_urgent) }
}
