// Puts the parts of the replay together. The claims here are the spec's rules, in terms of the
// trace's events alone.
import ./causes { Causes, is_explained }
import ./charges { Bill, is_bill_of }
import ./costs { costs_to, count_delaying, is_costliest, total_cost, total_costs }
import ./held_back { time_held_back }
import ./masks { CostlyWindow, Window, are_all_windows }
import ./misses { Miss, is_miss }
import ./nesting { Nesting, UnmatchedExit, is_unmatched_exit, times_preempted }
import ./timeline { Period, are_cut_for, are_periods_of }
import ./trace { Line, Time, Trace, time_of }
import ./waits { Wait, are_all_waits, is_wait_of, raises_lost, stays_pending, waits_begun }

pub data ExplainedWait { wait: Wait, causes: Causes }
pub data ExplainedMiss { miss: Miss, causes: Causes }

pub data LineFindings {
  wait_count: Size,
  miss_count: Size,
  lost_raises: Size,
  worst: ExplainedWait?,
  is_over_budget: Bool,
  preemptions: Int,
  window_count: Size,  // the windows that were charged to this line
  masked_time: Time,
  costliest: CostlyWindow?,
}

pub data Findings {
  lines: List<LineFindings>,
  worst_misses: List<ExplainedMiss>,
  window_count: Size,
  delaying_window_count: Size,
  costliest: CostlyWindow?,
  conflicts: Int,
  first_conflict: Size?,
}

// No raise of this line waited longer than `limit`, up to its entry or the end of the trace.
pub spec fn no_gap_exceeds(trace: Trace, line: Int, limit: Int) -> Bool {
  every until in 1..=trace.events.size {
    every raised in 0..until {
      if stays_pending(trace, line, raised, until) {
        time_of(trace, until) - trace.events[raised].time <= limit
      }
    }
  }
}

pub spec fn count_misses(line_waits: [Wait], budget: Int) -> Int {
  line_waits.count(wait => wait.end - wait.start > budget)
}

spec fn has_worst_wait(trace: Trace, windows: [Window], line: Int, found: LineFindings) -> Bool {
  worst = found.worst
    else return every i in 0..trace.events.size { not waits.is_raise(trace, line, i) }

  is_wait_of(trace, line, worst.wait)
    and no_gap_exceeds(trace, line, worst.wait.latency())
    and is_explained(trace, windows, line, worst.wait, worst.causes)
}

// `costs` is what each window cost the line.
spec fn has_masking(
  trace: Trace,
  windows: [Window],
  costs: [Int],
  line: Int,
  found: LineFindings,
) -> Bool {
  found.window_count == count_delaying(trace, windows, line)
    and found.masked_time == costs.sum()
    and found.masked_time == time_held_back(trace, line, trace.events.size)
    and is_costliest(found.costliest, windows, costs)
    and (found.window_count > 0) == (found.costliest is not none)
    and if found.costliest is some(costly) { costly.cost <= Int.max_value() }
}

// This covers every field of `found`.
spec fn are_findings_of(
  trace: Trace,
  windows: [Window],
  line: Int,
  line_waits: [Wait],
  found: LineFindings,
) -> Bool {
  Line { priority, budget, .. } = trace.lines.get(line) else return false
  found.wait_count == waits_begun(trace, line, trace.events.size)
    and found.miss_count == count_misses(line_waits, budget)
    and found.lost_raises == raises_lost(trace, line, trace.events.size)
    and has_worst_wait(trace, windows, line, found)
    and found.is_over_budget == not no_gap_exceeds(trace, line, budget)
    and found.is_over_budget == (found.miss_count > 0)
    and found.preemptions == times_preempted(trace, line, trace.events.size)
    and has_masking(trace, windows, costs_to(windows, line_waits, priority), line, found)
}

pub fn of_trace(trace: Trace) -> Findings {
  claim fails == any i in 0..trace.events.size { is_unmatched_exit(trace.events, i) }
  claim if fails UnmatchedExit { index } {
    is_unmatched_exit(trace.events, index)
      and every i in 0..index { not is_unmatched_exit(trace.events, i) }
  }

  spec windows = masks.windows_of(trace)
  spec all_waits = waits.by_line(trace)
  claim if succeeds {
    result.lines.size == trace.lines.size and every line, found in result.lines {
      are_findings_of(trace, windows, line, all_waits[line], found)
    }
  }

  claim if succeeds {
    misses.are_worst(trace, all_waits, result.worst_misses.map(found => found.miss))
      and every found in result.worst_misses {
        is_explained(trace, windows, found.miss.line, found.miss.wait, found.causes)
      }
  }

  spec costs = total_costs(windows, trace.lines, all_waits)
  claim if succeeds {
    result.window_count == windows.size
      and result.delaying_window_count == costs.count(cost => cost > 0)
      and is_costliest(result.costliest, windows, costs)
  }

  replay = Replay(trace)
  var lines = List<LineFindings>(), totals = List.filled(replay.windows.size, i128(0))
  for line, line_waits in replay.waits {
    invariant lines.size == line and totals.size == windows.size
    invariant every done, found in lines {
      are_findings_of(trace, windows, done, all_waits[done], found)
    }

    invariant every at, total in totals {
      total == total_cost(windows[at], trace.lines, all_waits, line)
    }

    bill = charges.bill_line(replay.windows, line_waits, trace.lines[line].priority, edit totals)
    lines.push(replay.findings_for(line, bill))
  }

  prove every at, total in totals { total == costs[at] }
  worst_misses = replay.worst_misses.map(miss => replay.explain_miss(miss))
  prove worst_misses.map(found => found.miss) == replay.worst_misses
  Findings {
    lines,
    worst_misses,
    window_count: replay.windows.size,
    delaying_window_count: totals.count(total => total > 0),
    costliest: charges.costliest_of(replay.windows, totals),
    conflicts: replay.nesting.conflicts,
    first_conflict: replay.nesting.first_conflict,
  }
}

// What each pass over the trace found, before any window is charged.
type Replay {
  trace: read Trace,
  nesting: Nesting,
  windows: List<Window>,
  waits: List<List<Wait>>,
  lost_raises: List<Size>,
  worst_waits: List<Wait?>,
  worst_misses: List<Miss>,
  periods: List<Period>,
}
  claim are_all_windows(@trace, @windows) and masks.are_in_order(@windows)
  claim @nesting.preemptions.size == @trace.lines.size
    and every line, count in @nesting.preemptions {
      count == times_preempted(@trace, line, @trace.events.size)
    }
  claim @waits.size == @trace.lines.size and every line, line_waits in @waits {
    are_all_waits(@trace, line, line_waits)
      and line_waits.size == waits_begun(@trace, line, @trace.events.size)
  }
  claim @lost_raises.size == @trace.lines.size
    and every line, count in @lost_raises { count == raises_lost(@trace, line, @trace.events.size) }
  claim @worst_waits.size == @waits.size
    and every line, worst in @worst_waits { is_longest(worst, @waits[line]) }
  claim misses.are_worst(@trace, @waits, @worst_misses)
  claim are_periods_for(@trace, @periods, @worst_waits, @worst_misses)

fn Replay.new(trace: Trace) -> Replay {
  nested = nesting.replay(trace)
  windows = masks.windows_of(trace)
  all_waits = waits.by_line(trace)
  lost_raises = waits.lost_raises(trace)
  worst_waits = all_waits.map(line_waits => longest_of(line_waits))
  worst_misses = misses.worst_of(trace, all_waits)
  periods = periods_for(trace, worst_waits, worst_misses)
  Replay {
    trace,
    nesting: nested,
    windows,
    waits: all_waits,
    lost_raises,
    worst_waits,
    worst_misses,
    periods,
  }
}

fn Replay.findings_for(self, line: Size, bill: Bill) -> LineFindings {
  proved require line < @trace.lines.size,
    is_bill_of(bill, @windows, costs_to(@windows, @waits[line], @trace.lines[line].priority))
  claim are_findings_of(@trace, @windows, line, @waits[line], result)

  // The bill is in terms of windows and waits. These put it in terms of the trace's events.
  proof charges.count_the_delaying_windows(@trace, line, @windows, @waits[line], bill.charges)
  proof held_back.costs_add_up(@trace, line, @windows, @waits[line])
  proof charges.cover_each_wait(bill.charges, @windows, @waits[line], @trace.lines[line].priority)

  (worst, budget) = (@worst_waits[line], @trace.lines[line].budget)
  LineFindings {
    wait_count: @waits[line].size,
    miss_count: @waits[line].count(wait => is_miss(wait, budget)),
    lost_raises: @lost_raises[line],
    worst: worst.map(wait => ExplainedWait {
      wait,
      causes: causes.explain(@trace, @windows, @periods, bill.charges, line, wait),
    }),
    is_over_budget: worst is some(wait) and is_miss(wait, budget),
    preemptions: @nesting.preemptions[line],
    window_count: bill.charges.size,
    masked_time: bill.total,
    costliest: bill.costliest,
  }
}

fn Replay.explain_miss(self, miss: Miss) -> ExplainedMiss {
  proved require @worst_misses.has(miss)
  claim result.miss == miss and is_explained(@trace, @windows, miss.line, miss.wait, result.causes)

  charged = charges.for_waits(@windows, [miss.wait], @trace.lines[miss.line].priority)
  ExplainedMiss {
    miss,
    causes: causes.explain(@trace, @windows, @periods, charged, miss.line, miss.wait),
  }
}

spec fn is_longest(found: Wait?, line_waits: [Wait]) -> Bool {
  longest = found else return line_waits.size == 0
  line_waits.has(longest) and every wait in line_waits { wait.latency() <= longest.latency() }
}

fn longest_of(line_waits: [Wait]) -> Wait? {
  claim is_longest(result, line_waits)

  line_waits.max_by(wait => wait.latency())
}

// Each wait that has to be explained is made of whole periods.
spec fn are_periods_for(
  trace: Trace,
  periods: [Period],
  worst_waits: [Wait?],
  listed: [Miss],
) -> Bool {
  are_periods_of(trace, periods)
    and (every miss in listed { are_cut_for(periods, miss.wait) })
    and every worst in worst_waits {
      if worst is some(wait) { are_cut_for(periods, wait) }
    }
}

fn periods_for(trace: Trace, worst_waits: [Wait?], listed: [Miss]) -> List<Period> {
  claim are_periods_for(trace, result, worst_waits, listed)

  timeline.periods_of(trace, worst_waits.filter_map(wait => wait) + listed.map(miss => miss.wait))
}
