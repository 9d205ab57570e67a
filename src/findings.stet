// Puts the parts of the replay together. The claims here are the spec's rules, in terms of the
// trace's events alone.
import ./causes { Causes, are_charges_over, is_explained }
import ./held_back { time_held_back }
import ./masks { Charge, CostlyWindow, Window, cost_to, delays, is_charged, is_window_of }
import ./misses { Miss, is_miss }
import ./nesting { UnmatchedExit, is_unmatched_exit, times_preempted }
import ./timeline { Period, are_cut_for, are_periods_of }
import ./trace { Line, Time, Trace, time_of }
import ./waits { Wait, is_wait_of, raises_lost, stays_pending, waits_begun }

pub data ExplainedWait { wait: Wait, causes: Causes }
pub data ExplainedMiss { miss: Miss, causes: Causes }

pub data LineFindings {
  wait_count: Size,
  miss_count: Size,
  lost_raises: Size,
  worst: ExplainedWait?,
  is_over_budget: Bool,
  preemptions: Int,
  window_count: Size,  // the windows that were charged to this line
  masked_time: Time,
  costliest: CostlyWindow?,
}

pub data Findings {
  lines: List<LineFindings>,
  worst_misses: List<ExplainedMiss>,
  window_count: Size,
  delaying_window_count: Size,
  costliest: CostlyWindow?,
  conflicts: Int,
  first_conflict: Size?,
}

// The window is in the trace, and overlapped a time when this line was pending.
pub spec fn delayed_line(trace: Trace, window: Window, line: Int) -> Bool {
  0 <= line < trace.lines.size and is_window_of(trace, window) and any wait: Wait {
    is_wait_of(trace, line, wait) and delays(window, wait, trace.lines[line].priority)
  }
}

pub spec fn count_delaying(trace: Trace, windows: [Window], line: Int) -> Int {
  windows.count(window => delayed_line(trace, window, line))
}

// What each window cost one line.
pub spec fn costs_to(windows: [Window], line_waits: [Wait], priority: Int) -> [Int] {
  claim result.size == windows.size
  claim every at, cost in result { cost == cost_to(windows[at], line_waits, priority) }

  windows.map(window => cost_to(window, line_waits, priority))
}

// What one window cost the first `count` lines together.
spec fn total_cost(window: Window, lines: [Line], waits: [List<Wait>], count: Int) -> Int {
  claim result >= 0

  if not 0 < count <= min(lines.size, waits.size) { return 0 }
  total_cost(window, lines, waits, count - 1)
    + cost_to(window, waits[count - 1], lines[count - 1].priority)
}

pub spec fn total_costs(windows: [Window], lines: [Line], waits: [List<Wait>]) -> [Int] {
  claim result.size == windows.size
  claim every at, cost in result { cost == total_cost(windows[at], lines, waits, lines.size) }

  windows.map(window => total_cost(window, lines, waits, lines.size))
}

// No window cost more than the one at `at`, and none before it cost as much.
pub spec fn is_first_largest(costs: [Int], at: Int) -> Bool {
  0 <= at < costs.size
    and (every cost in costs { cost <= costs[at] })
    and every i in 0..at { costs[i] < costs[at] }
}

pub spec fn is_costliest(found: CostlyWindow?, windows: [Window], costs: [Int]) -> Bool {
  costly = found else return every cost in costs { cost == 0 }
  costly.cost > 0 and any at, window in windows {
    window == costly.window and is_first_largest(costs, at) and costs[at] == costly.cost
  }
}

// No raise of this line waited longer than `limit`, up to its entry or the end of the trace.
pub spec fn no_gap_exceeds(trace: Trace, line: Int, limit: Int) -> Bool {
  every until in 1..=trace.events.size {
    every raised in 0..until {
      if stays_pending(trace, line, raised, until) {
        time_of(trace, until) - trace.events[raised].time <= limit
      }
    }
  }
}

spec fn is_true_of(trace: Trace, line: Int, found: LineFindings) -> Bool {
  0 <= line < trace.lines.size
    and found.preemptions == times_preempted(trace, line, trace.events.size)
    and found.masked_time == time_held_back(trace, line, trace.events.size)
    and found.wait_count == waits_begun(trace, line, trace.events.size)
    and match found.worst {
      some(ExplainedWait { wait, .. }) =>
        is_wait_of(trace, line, wait) and no_gap_exceeds(trace, line, wait.latency())
      none => every i in 0..trace.events.size { not waits.is_raise(trace, line, i) }
    }
    and found.is_over_budget == not no_gap_exceeds(trace, line, trace.lines[line].budget)
    and (found.window_count > 0) == (found.costliest is not none)
    and if found.costliest is some(costly) { delayed_line(trace, costly.window, line) }
}

pub spec fn has_costs(found: LineFindings, windows: [Window], costs: [Int]) -> Bool {
  found.masked_time == costs.sum()
    and is_costliest(found.costliest, windows, costs)
    and if found.costliest is some(costly) { costly.cost <= Int.max_value() }
}

pub spec fn count_misses(line_waits: [Wait], budget: Int) -> Int {
  line_waits.count(wait => wait.end - wait.start > budget)
}

spec fn has_counts(trace: Trace, line: Int, line_waits: [Wait], found: LineFindings) -> Bool {
  0 <= line < trace.lines.size
    and found.miss_count == count_misses(line_waits, trace.lines[line].budget)
    and found.is_over_budget == (found.miss_count > 0)
    and found.lost_raises == raises_lost(trace, line, trace.events.size)
}

pub fn of_trace(trace: Trace) -> Findings {
  claim fails == any i in 0..trace.events.size { is_unmatched_exit(trace.events, i) }
  claim if fails UnmatchedExit { index } {
    is_unmatched_exit(trace.events, index)
      and every i in 0..index { not is_unmatched_exit(trace.events, i) }
  }

  claim if succeeds {
    result.lines.size == trace.lines.size
      and every line, found in result.lines { is_true_of(trace, line, found) }
  }

  claim if succeeds {
    every line, found in result.lines {
      found.window_count == count_delaying(trace, masks.windows_of(trace), line)
    }
  }

  claim if succeeds and result.costliest is some(costly) {
    any line in 0..trace.lines.size { delayed_line(trace, costly.window, line) }
  }

  spec all_windows = masks.windows_of(trace)
  spec all_waits = waits.by_line(trace)
  claim if succeeds {
    every line, found in result.lines {
      has_costs(
        found,
        all_windows,
        costs_to(all_windows, all_waits[line], trace.lines[line].priority),
      )
    }
  }

  claim if succeeds {
    every line, found in result.lines { has_counts(trace, line, all_waits[line], found) }
  }

  claim if succeeds {
    misses.are_worst(trace, all_waits, result.worst_misses.map(found => found.miss))
  }

  claim if succeeds {
    every line, found in result.lines {
      if found.worst is some(worst) {
        is_explained(trace, all_windows, line, worst.wait, worst.causes)
      }
    }
  }

  claim if succeeds {
    every found in result.worst_misses {
      is_explained(trace, all_windows, found.miss.line, found.miss.wait, found.causes)
    }
  }

  spec totals = total_costs(all_windows, trace.lines, all_waits)
  claim if succeeds {
    result.window_count == all_windows.size
      and result.delaying_window_count == totals.count(cost => cost > 0)
      and is_costliest(result.costliest, all_windows, totals)
  }

  nested = nesting.replay(trace)
  windows = masks.windows_of(trace)
  waits_by_line = waits.by_line(trace)
  lost_raises = waits.lost_raises(trace)
  worst_waits = waits_by_line.map(line_waits => longest_of(line_waits))
  listed = misses.worst_of(trace, waits_by_line)
  periods = periods_for(trace, worst_waits, listed)
  var lines = List<LineFindings>(), costs = List.filled(windows.size, i128(0))
  for line, line_waits in waits_by_line {
    invariant lines.size == line and every done, found in lines { is_true_of(trace, done, found) }

    invariant every done, found in lines { has_counts(trace, done, all_waits[done], found) }

    invariant every done, found in lines {
      if found.worst is some(worst) { is_explained(trace, windows, done, worst.wait, worst.causes) }
    }

    invariant every done, found in lines {
      has_costs(found, windows, costs_to(windows, all_waits[done], trace.lines[done].priority))
    }

    invariant every at, cost in costs {
      cost == total_cost(windows[at], trace.lines, all_waits, line)
    }

    invariant every at, cost in costs {
      if cost > 0 {
        any other in 0..trace.lines.size { delayed_line(trace, windows[at], other) }
      }
    }

    charges = masks.charges(windows, line_waits, trace.lines[line].priority)
    prove every at, window in windows {
      is_charged(charges, at) == delayed_line(trace, window, line)
    }

    proof one_charge_each(trace, windows, line, charges)
    spec line_costs = costs_to(windows, line_waits, trace.lines[line].priority)
    prove are_charges_of(charges, line_costs)
    proof charges_add_up(charges, line_costs)
    proof held_back.costs_add_up(trace, line, windows, line_waits)
    added = add_charges(edit costs, charges)
    prove every at, cost in costs {
      cost == total_cost(windows[at], trace.lines, all_waits, line + 1)
    }

    costliest = added.largest.map(at => CostlyWindow {
      window: windows[charges[at].window],
      cost: charges[at].delay,
    })

    prove if added.largest is some(at) { is_first_largest(line_costs, charges[at].window) }
    prove is_costliest(costliest, windows, line_costs)
    worst = worst_waits[line]
    prove if worst is some(wait) {
      are_charges_over(charges, windows, wait, trace.lines[line].priority)
    } by {
      if worst is some(wait) {
        charges_cover_each_wait(charges, windows, line_waits, wait, trace.lines[line].priority)
      }
    }

    lines.push(LineFindings {
      wait_count: line_waits.size,
      miss_count: line_waits.count(wait => is_miss(wait, trace.lines[line].budget)),
      lost_raises: lost_raises[line],
      worst: worst.map(wait => ExplainedWait {
        wait,
        causes: causes.explain(trace, windows, periods, charges, line, wait),
      }),
      is_over_budget: worst is some(wait) and is_miss(wait, trace.lines[line].budget),
      preemptions: nested.preemptions[line],
      window_count: charges.size,
      masked_time: added.total,
      costliest,
    })
  }

  prove every at, cost in costs { cost == totals[at] }
  worst_misses = listed.map(miss => explain_miss(trace, windows, periods, miss))
  prove worst_misses.map(found => found.miss) == listed
  Findings {
    lines,
    worst_misses,
    window_count: windows.size,
    delaying_window_count: costs.count(cost => cost > 0),
    costliest: costliest_of(windows, costs),
    conflicts: nested.conflicts,
    first_conflict: nested.first_conflict,
  }
}

fn longest_of(line_waits: [Wait]) -> Wait? { line_waits.max_by(wait => wait.latency()) }

fn periods_for(trace: Trace, worst_waits: [Wait?], listed: [Miss]) -> List<Period> {
  claim are_periods_of(trace, result)
  claim every worst in worst_waits {
    if worst is some(wait) { are_cut_for(result, wait) }
  }

  claim every miss in listed { are_cut_for(result, miss.wait) }

  timeline.periods_of(trace, worst_waits.filter_map(wait => wait) + listed.map(miss => miss.wait))
}

fn explain_miss(trace: Trace, windows: [Window], periods: [Period], miss: Miss) -> ExplainedMiss {
  proved require miss.line < trace.lines.size, is_wait_of(trace, miss.line, miss.wait)
  proved require masks.are_in_order(windows),
    are_periods_of(trace, periods),
    are_cut_for(periods, miss.wait)
  claim result.miss == miss and is_explained(trace, windows, miss.line, miss.wait, result.causes)

  charges = masks.charges(windows, [miss.wait], trace.lines[miss.line].priority)
  ExplainedMiss {
    miss,
    causes: causes.explain(trace, windows, periods, charges, miss.line, miss.wait),
  }
}

fn costliest_of(windows: [Window], costs: [i128]) -> CostlyWindow? {
  proved require costs.size == windows.size
  claim (result is none) == every cost in costs { cost <= 0 }
  claim if result is some(costly) {
    any at, cost in costs {
      windows[at] == costly.window
        and cost == costly.cost
        and cost > 0
        and (every other in costs { other <= cost })
        and every i in 0..at { costs[i] < cost }
    }
  }

  at = try costs.find_max_by(cost => cost)
  if costs[at] > 0 { CostlyWindow { window: windows[at], cost: costs[at] } } else { none }
}

// `largest` is the position of the first charge that no other exceeds.
data Added { total: Time, largest: Size? }

spec fn is_first_largest_charge(charges: [Charge], at: Int) -> Bool {
  0 <= at < charges.size
    and (every charge in charges { charge.delay <= charges[at].delay })
    and every i in 0..at { charges[i].delay < charges[at].delay }
}

// A line may have millions of charges, so this does all that's needed of them in one pass.
fn add_charges(edit costs: List<i128>, charges: [Charge]) -> Added {
  proved require are_in_order(charges)
  claim costs.size == (old costs).size
  claim every charge in charges {
    charge.window < costs.size and costs[charge.window] == (old costs)[charge.window] + charge.delay
  }

  claim every at, cost in costs { is_charged(charges, at) or cost == (old costs)[at] }
  claim result.total == charges.sum(charge => charge.delay)
  claim if result.largest is some(at) {
    is_first_largest_charge(charges, at)
  } else {
    charges.size == 0
  }

  var total = 0, largest = 0, most = 0
  for at, charge in charges {
    invariant at == 0 and largest == 0 and most == 0
      or is_first_largest_charge(charges[..at], largest) and most == charges[largest].delay

    costs[charge.window] += charge.delay
    total += charge.delay
    if charge.delay > most { (largest, most) = (at, charge.delay) }
  }

  Added { total, largest: if charges.is_empty() { none } else { largest } }
}

pub spec fn are_in_order(charges: [Charge]) -> Bool {
  every j in 0..charges.size {
    every i in 0..j { charges[i].window < charges[j].window }
  }
}

// The charges list just the costs that aren't 0.
spec fn are_charges_of(charges: [Charge], costs: [Int]) -> Bool {
  are_in_order(charges)
    and (every charge in charges {
      charge.window < costs.size and 0 < charge.delay and charge.delay == costs[charge.window]
    })
    and every at, cost in costs { cost == 0 or is_charged(charges, at) }
}

proof fn charges_add_up(charges: [Charge], costs: [Int]) {
  require are_charges_of(charges, costs)
  claim charges.sum(charge => charge.delay) == costs.sum()

  if costs.size == 0 { return }
  last = costs.size - 1
  rest = if charges.last()?.window == last { charges[..charges.size - 1] } else { charges }
  charges_add_up(rest, costs[..last])
}

proof fn charges_cover_each_wait(
  charges: [Charge],
  windows: [Window],
  line_waits: [Wait],
  wait: Wait,
  priority: Int,
) {
  require are_charges_of(charges, costs_to(windows, line_waits, priority)), line_waits.has(wait)
  claim are_charges_over(charges, windows, wait, priority)
}

proof fn one_charge_each(trace: Trace, windows: [Window], line: Int, charges: [Charge]) {
  require every charge in charges { charge.window < windows.size }
  require every j in 0..charges.size {
    every i in 0..j { charges[i].window < charges[j].window }
  }

  require every at, window in windows {
    is_charged(charges, at) == delayed_line(trace, window, line)
  }

  claim charges.size == count_delaying(trace, windows, line)

  if windows.size == 0 { return }
  last = windows.size - 1
  rest = if charges.last()?.window == last { charges[..charges.size - 1] } else { charges }
  one_charge_each(trace, windows[..last], line, rest)
}
