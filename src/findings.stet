// Puts the parts of the replay together. The claims here are the spec's rules, in terms of the
// trace's events alone.
import ./causes { Causes, is_explained }
import ./charges {
  add_charges, are_charges_of, are_charges_over, charges_add_up, charges_cover_each_wait,
  costliest_of, for_waits, is_charged, one_charge_each,
}
import ./costs {
  costs_to, count_delaying, delayed_line, is_costliest, is_first_largest, total_cost, total_costs,
}
import ./held_back { time_held_back }
import ./masks { CostlyWindow, Window }
import ./misses { Miss, is_miss }
import ./nesting { UnmatchedExit, is_unmatched_exit, times_preempted }
import ./timeline { Period, are_cut_for, are_periods_of }
import ./trace { Time, Trace, time_of }
import ./waits { Wait, is_wait_of, raises_lost, stays_pending, waits_begun }

pub data ExplainedWait { wait: Wait, causes: Causes }
pub data ExplainedMiss { miss: Miss, causes: Causes }

pub data LineFindings {
  wait_count: Size,
  miss_count: Size,
  lost_raises: Size,
  worst: ExplainedWait?,
  is_over_budget: Bool,
  preemptions: Int,
  window_count: Size,  // the windows that were charged to this line
  masked_time: Time,
  costliest: CostlyWindow?,
}

pub data Findings {
  lines: List<LineFindings>,
  worst_misses: List<ExplainedMiss>,
  window_count: Size,
  delaying_window_count: Size,
  costliest: CostlyWindow?,
  conflicts: Int,
  first_conflict: Size?,
}

// No raise of this line waited longer than `limit`, up to its entry or the end of the trace.
pub spec fn no_gap_exceeds(trace: Trace, line: Int, limit: Int) -> Bool {
  every until in 1..=trace.events.size {
    every raised in 0..until {
      if stays_pending(trace, line, raised, until) {
        time_of(trace, until) - trace.events[raised].time <= limit
      }
    }
  }
}

spec fn is_true_of(trace: Trace, line: Int, found: LineFindings) -> Bool {
  0 <= line < trace.lines.size
    and found.preemptions == times_preempted(trace, line, trace.events.size)
    and found.masked_time == time_held_back(trace, line, trace.events.size)
    and found.wait_count == waits_begun(trace, line, trace.events.size)
    and match found.worst {
      some(ExplainedWait { wait, .. }) =>
        is_wait_of(trace, line, wait) and no_gap_exceeds(trace, line, wait.latency())
      none => every i in 0..trace.events.size { not waits.is_raise(trace, line, i) }
    }
    and found.is_over_budget == not no_gap_exceeds(trace, line, trace.lines[line].budget)
    and (found.window_count > 0) == (found.costliest is not none)
    and if found.costliest is some(costly) { delayed_line(trace, costly.window, line) }
}

pub spec fn has_costs(found: LineFindings, windows: [Window], costs: [Int]) -> Bool {
  found.masked_time == costs.sum()
    and is_costliest(found.costliest, windows, costs)
    and if found.costliest is some(costly) { costly.cost <= Int.max_value() }
}

pub spec fn count_misses(line_waits: [Wait], budget: Int) -> Int {
  line_waits.count(wait => wait.end - wait.start > budget)
}

spec fn has_counts(trace: Trace, line: Int, line_waits: [Wait], found: LineFindings) -> Bool {
  0 <= line < trace.lines.size
    and found.miss_count == count_misses(line_waits, trace.lines[line].budget)
    and found.is_over_budget == (found.miss_count > 0)
    and found.lost_raises == raises_lost(trace, line, trace.events.size)
}

pub fn of_trace(trace: Trace) -> Findings {
  claim fails == any i in 0..trace.events.size { is_unmatched_exit(trace.events, i) }
  claim if fails UnmatchedExit { index } {
    is_unmatched_exit(trace.events, index)
      and every i in 0..index { not is_unmatched_exit(trace.events, i) }
  }

  claim if succeeds {
    result.lines.size == trace.lines.size
      and every line, found in result.lines { is_true_of(trace, line, found) }
  }

  claim if succeeds {
    every line, found in result.lines {
      found.window_count == count_delaying(trace, masks.windows_of(trace), line)
    }
  }

  claim if succeeds and result.costliest is some(costly) {
    any line in 0..trace.lines.size { delayed_line(trace, costly.window, line) }
  }

  spec all_windows = masks.windows_of(trace)
  spec all_waits = waits.by_line(trace)
  claim if succeeds {
    every line, found in result.lines {
      has_costs(
        found,
        all_windows,
        costs_to(all_windows, all_waits[line], trace.lines[line].priority),
      )
    }
  }

  claim if succeeds {
    every line, found in result.lines { has_counts(trace, line, all_waits[line], found) }
  }

  claim if succeeds {
    misses.are_worst(trace, all_waits, result.worst_misses.map(found => found.miss))
  }

  claim if succeeds {
    every line, found in result.lines {
      if found.worst is some(worst) {
        is_explained(trace, all_windows, line, worst.wait, worst.causes)
      }
    }
  }

  claim if succeeds {
    every found in result.worst_misses {
      is_explained(trace, all_windows, found.miss.line, found.miss.wait, found.causes)
    }
  }

  spec totals = total_costs(all_windows, trace.lines, all_waits)
  claim if succeeds {
    result.window_count == all_windows.size
      and result.delaying_window_count == totals.count(cost => cost > 0)
      and is_costliest(result.costliest, all_windows, totals)
  }

  nested = nesting.replay(trace)
  windows = masks.windows_of(trace)
  waits_by_line = waits.by_line(trace)
  lost_raises = waits.lost_raises(trace)
  worst_waits = waits_by_line.map(line_waits => longest_of(line_waits))
  listed = misses.worst_of(trace, waits_by_line)
  periods = periods_for(trace, worst_waits, listed)
  var lines = List<LineFindings>(), costs = List.filled(windows.size, i128(0))
  for line, line_waits in waits_by_line {
    invariant lines.size == line and every done, found in lines { is_true_of(trace, done, found) }

    invariant every done, found in lines { has_counts(trace, done, all_waits[done], found) }

    invariant every done, found in lines {
      if found.worst is some(worst) { is_explained(trace, windows, done, worst.wait, worst.causes) }
    }

    invariant every done, found in lines {
      has_costs(found, windows, costs_to(windows, all_waits[done], trace.lines[done].priority))
    }

    invariant every at, cost in costs {
      cost == total_cost(windows[at], trace.lines, all_waits, line)
    }

    invariant every at, cost in costs {
      if cost > 0 {
        any other in 0..trace.lines.size { delayed_line(trace, windows[at], other) }
      }
    }

    charges = for_waits(windows, line_waits, trace.lines[line].priority)
    prove every at, window in windows {
      is_charged(charges, at) == delayed_line(trace, window, line)
    }

    proof one_charge_each(trace, windows, line, charges)
    spec line_costs = costs_to(windows, line_waits, trace.lines[line].priority)
    prove are_charges_of(charges, line_costs)
    proof charges_add_up(charges, line_costs)
    proof held_back.costs_add_up(trace, line, windows, line_waits)
    added = add_charges(edit costs, charges)
    prove every at, cost in costs {
      cost == total_cost(windows[at], trace.lines, all_waits, line + 1)
    }

    costliest = added.largest.map(at => CostlyWindow {
      window: windows[charges[at].window],
      cost: charges[at].delay,
    })

    prove if added.largest is some(at) { is_first_largest(line_costs, charges[at].window) }
    prove is_costliest(costliest, windows, line_costs)
    worst = worst_waits[line]
    prove if worst is some(wait) {
      are_charges_over(charges, windows, wait, trace.lines[line].priority)
    } by {
      if worst is some(wait) {
        charges_cover_each_wait(charges, windows, line_waits, wait, trace.lines[line].priority)
      }
    }

    lines.push(LineFindings {
      wait_count: line_waits.size,
      miss_count: line_waits.count(wait => is_miss(wait, trace.lines[line].budget)),
      lost_raises: lost_raises[line],
      worst: worst.map(wait => ExplainedWait {
        wait,
        causes: causes.explain(trace, windows, periods, charges, line, wait),
      }),
      is_over_budget: worst is some(wait) and is_miss(wait, trace.lines[line].budget),
      preemptions: nested.preemptions[line],
      window_count: charges.size,
      masked_time: added.total,
      costliest,
    })
  }

  prove every at, cost in costs { cost == totals[at] }
  worst_misses = listed.map(miss => explain_miss(trace, windows, periods, miss))
  prove worst_misses.map(found => found.miss) == listed
  Findings {
    lines,
    worst_misses,
    window_count: windows.size,
    delaying_window_count: costs.count(cost => cost > 0),
    costliest: costliest_of(windows, costs),
    conflicts: nested.conflicts,
    first_conflict: nested.first_conflict,
  }
}

fn longest_of(line_waits: [Wait]) -> Wait? { line_waits.max_by(wait => wait.latency()) }

fn periods_for(trace: Trace, worst_waits: [Wait?], listed: [Miss]) -> List<Period> {
  claim are_periods_of(trace, result)
  claim every worst in worst_waits {
    if worst is some(wait) { are_cut_for(result, wait) }
  }

  claim every miss in listed { are_cut_for(result, miss.wait) }

  timeline.periods_of(trace, worst_waits.filter_map(wait => wait) + listed.map(miss => miss.wait))
}

fn explain_miss(trace: Trace, windows: [Window], periods: [Period], miss: Miss) -> ExplainedMiss {
  proved require miss.line < trace.lines.size, is_wait_of(trace, miss.line, miss.wait)
  proved require masks.are_in_order(windows),
    are_periods_of(trace, periods),
    are_cut_for(periods, miss.wait)
  claim result.miss == miss and is_explained(trace, windows, miss.line, miss.wait, result.causes)

  charges = for_waits(windows, [miss.wait], trace.lines[miss.line].priority)
  ExplainedMiss {
    miss,
    causes: causes.explain(trace, windows, periods, charges, miss.line, miss.wait),
  }
}
