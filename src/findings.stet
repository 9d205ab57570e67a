// Puts the parts of the replay together. The claims here are the spec's rules, in terms of the
// trace's events alone.
import ./masks { Charge, Window, delays, is_charged, is_window_of }
import ./nesting { UnmatchedExit, is_unmatched_exit, times_preempted }
import ./trace { Line, Time, Trace }
import ./waits { Wait, is_wait_of, stays_pending }

// A window's cost to several lines can add up to more than a Time.
pub data CostlyWindow { window: Window, cost: i128 }

pub data LineFindings {
  wait_count: Size,
  worst: Wait?,
  is_over_budget: Bool,
  preemptions: Int,
  window_count: Size,  // the windows that were charged to this line
  masked_time: Time,
  costliest: CostlyWindow?,
}

pub data Findings {
  lines: List<LineFindings>,
  window_count: Size,
  delaying_window_count: Size,
  costliest: CostlyWindow?,
  conflicts: Int,
  first_conflict: Size?,
}

// The window is in the trace, and overlapped a time when this line was pending.
pub spec fn delayed_line(trace: Trace, window: Window, line: Int) -> Bool {
  0 <= line < trace.lines.size and is_window_of(trace, window) and any wait: Wait {
    is_wait_of(trace, line, wait) and delays(window, wait, trace.lines[line].priority)
  }
}

pub spec fn count_delaying(trace: Trace, windows: [Window], line: Int) -> Int {
  windows.count(window => delayed_line(trace, window, line))
}

// No raise of this line waited longer than `limit`, up to its entry or the end of the trace.
pub spec fn no_gap_exceeds(trace: Trace, line: Int, limit: Int) -> Bool {
  every until in 1..=trace.events.size {
    every raised in 0..until {
      if stays_pending(trace, line, raised, until) {
        trace.events[min(until, trace.events.size - 1)].time - trace.events[raised].time <= limit
      }
    }
  }
}

spec fn is_true_of(trace: Trace, line: Int, found: LineFindings) -> Bool {
  0 <= line < trace.lines.size
    and found.preemptions == times_preempted(trace, line, trace.events.size)
    and match found.worst {
      some(worst) => is_wait_of(trace, line, worst) and no_gap_exceeds(trace, line, worst.latency())
      none => every i in 0..trace.events.size { not waits.is_raise(trace, line, i) }
    }
    and found.is_over_budget == not no_gap_exceeds(trace, line, trace.lines[line].budget)
    and (found.window_count > 0) == (found.costliest is not none)
    and if found.costliest is some(costly) { delayed_line(trace, costly.window, line) }
}

pub fn of_trace(trace: Trace) -> Findings {
  claim fails == any i in 0..trace.events.size { is_unmatched_exit(trace.events, i) }
  claim if fails UnmatchedExit { index } { is_unmatched_exit(trace.events, index) }
  claim if succeeds {
    result.lines.size == trace.lines.size
      and every line, found in result.lines { is_true_of(trace, line, found) }
  }

  claim if succeeds {
    every line, found in result.lines {
      found.window_count == count_delaying(trace, masks.windows_of(trace), line)
    }
  }

  claim if succeeds and result.costliest is some(costly) {
    any line in 0..trace.lines.size { delayed_line(trace, costly.window, line) }
  }

  nested = nesting.replay(trace)
  windows = masks.windows_of(trace)
  var lines = List<LineFindings>(), costs = List.filled(windows.size, i128(0))
  for line, line_waits in waits.by_line(trace) {
    invariant lines.size == line and every done, found in lines { is_true_of(trace, done, found) }

    invariant every at, cost in costs {
      if cost > 0 {
        any other in 0..trace.lines.size { delayed_line(trace, windows[at], other) }
      }
    }

    charges = masks.charges(windows, line_waits, trace.lines[line].priority)
    prove every at, window in windows {
      is_charged(charges, at) == delayed_line(trace, window, line)
    }

    proof one_charge_each(trace, windows, line, charges)
    for charge in charges { costs[charge.window] += charge.delay }

    worst = line_waits.max_by(wait => wait.latency())
    lines.push(LineFindings {
      wait_count: line_waits.size,
      worst,
      is_over_budget: worst is some(wait) and wait.latency() > trace.lines[line].budget,
      preemptions: nested.preemptions[line],
      window_count: charges.size,
      masked_time: charges.sum(charge => charge.delay),
      costliest: charges
        .max_by(charge => charge.delay)
        .map(charge => CostlyWindow { window: windows[charge.window], cost: charge.delay }),
    })
  }

  Findings {
    lines,
    window_count: windows.size,
    delaying_window_count: costs.count(cost => cost > 0),
    costliest: costliest_of(windows, costs),
    conflicts: nested.conflicts,
    first_conflict: nested.first_conflict,
  }
}

fn costliest_of(windows: [Window], costs: [i128]) -> CostlyWindow? {
  at = try costs.find_max_by(cost => cost)
  if costs[at] > 0 { CostlyWindow { window: windows[at], cost: costs[at] } } else { none }
}

proof fn one_charge_each(trace: Trace, windows: [Window], line: Int, charges: [Charge]) {
  require every charge in charges { charge.window < windows.size }
  require every j in 0..charges.size {
    every i in 0..j { charges[i].window < charges[j].window }
  }

  require every at, window in windows {
    is_charged(charges, at) == delayed_line(trace, window, line)
  }

  claim charges.size == count_delaying(trace, windows, line)

  if windows.size == 0 { return }
  last = windows.size - 1
  rest = if charges.last()?.window == last { charges[..charges.size - 1] } else { charges }
  one_charge_each(trace, windows[..last], line, rest)
}
