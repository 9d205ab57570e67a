// Charges masked windows to the lines that they delayed, and finds those that cost the most.
import ./costs { cost_to, costs_to, count_delaying, delay_to, delayed_line, delays, is_costliest }
import ./masks { CostlyWindow, Window, applies_to, is_window_of }
import ./trace { Time, Trace }
import ./waits { Wait, are_all_waits }

// `window` is a position in the list of windows, and `delay` is how long it held one line back.
pub data Charge { window: Size, delay: Time }

spec fn are_in_order(charges: [Charge]) -> Bool {
  every j in 0..charges.size {
    every i in 0..j { charges[i].window < charges[j].window }
  }
}

spec fn is_charged(charges: [Charge], window: Int) -> Bool {
  any charge in charges { charge.window == window }
}

// The charges list just the costs that aren't 0.
pub spec fn are_charges_of(charges: [Charge], costs: [Int]) -> Bool {
  are_in_order(charges)
    and (every charge in charges {
      charge.window < costs.size and 0 < charge.delay and charge.delay == costs[charge.window]
    })
    and every at, cost in costs { cost == 0 or is_charged(charges, at) }
}

// Each window that delayed the wait has a charge, which is at least that delay.
pub spec fn are_charges_over(
  charges: [Charge],
  windows: [Window],
  wait: Wait,
  priority: Int,
) -> Bool {
  are_in_order(charges)
    and (every charge in charges {
      charge.window < windows.size
        and charge.delay >= delay_to(windows[charge.window], wait, priority)
    })
    and every at, window in windows {
      delay_to(window, wait, priority) == 0 or is_charged(charges, at)
    }
}

// All of one line's charges, and what they come to.
pub data Bill { charges: List<Charge>, total: Time, costliest: CostlyWindow? }

// `costs` is what each window cost the line.
pub spec fn is_bill_of(bill: Bill, windows: [Window], costs: [Int]) -> Bool {
  are_charges_of(bill.charges, costs)
    and bill.total == costs.sum()
    and is_costliest(bill.costliest, windows, costs)
    and (bill.charges.size > 0) == (bill.costliest is not none)
    and if bill.costliest is some(costly) { costly.cost <= Int.max_value() }
}

// Charges a line with these waits and this priority, and adds each charge to its window's total.
pub fn bill_line(
  windows: [Window],
  line_waits: [Wait],
  priority: Int,
  edit totals: List<i128>,
) -> Bill {
  proved require masks.are_in_order(windows), waits.are_in_order(line_waits)
  proved require totals.size == windows.size
  spec costs = costs_to(windows, line_waits, priority)
  claim is_bill_of(result, windows, costs)
  claim totals.size == windows.size
    and every at, total in totals { total == (old totals)[at] + costs[at] }

  charges = for_waits(windows, line_waits, priority)
  proof charges_add_up(charges, costs)
  added = add_charges(edit totals, charges)
  costliest = added.largest.map(at => CostlyWindow {
    window: windows[charges[at].window],
    cost: charges[at].delay,
  })

  Bill { charges, total: added.total, costliest }
}

// Returns one charge for each window that delayed a line with these waits and this priority.
pub fn for_waits(windows: [Window], line_waits: [Wait], priority: Int) -> List<Charge> {
  proved require masks.are_in_order(windows), waits.are_in_order(line_waits)
  claim are_in_order(result)

  claim every at, window in windows {
    every wait in line_waits {
      if delays(window, wait, priority) { is_charged(result, at) }
    }
  }

  claim every charge in result {
    charge.window < windows.size
      and any wait in line_waits { delays(windows[charge.window], wait, priority) }
  }

  claim every charge in result {
    charge.window < windows.size
      and charge.delay == cost_to(windows[charge.window], line_waits, priority)
  }

  var found = List<Charge>()
  for done, wait in line_waits {
    // Each charge is its window's cost over the waits so far.
    invariant every charge in found {
      charge.window < windows.size
        and charge.delay == cost_to(windows[charge.window], line_waits[..done], priority)
    }

    invariant every charge in found {
      charge.window < windows.size
        and any i in 0..done { delays(windows[charge.window], line_waits[i], priority) }
    }

    // Every window that delayed one of the waits so far has a charge.
    invariant every at, window in windows {
      every i in 0..done {
        if delays(window, line_waits[i], priority) { is_charged(found, at) }
      }
    }

    // This wait adds its own delay to each window's cost.
    prove every window in windows {
      cost_to(window, line_waits[..done + 1], priority)
        == cost_to(window, line_waits[..done], priority) + delay_to(window, wait, priority)
    }

    first = windows.partition_point(window => window.end <= wait.start)
    for at in first..windows.size {
      invariant are_in_order(found)

      invariant every charge in found { charge.window <= at }

      // Only a window that delayed one of the waits is charged.
      invariant every charge in found {
        charge.window < windows.size
          and any i in 0..=done { delays(windows[charge.window], line_waits[i], priority) }
      }

      // So a window's first charge starts from nothing.
      invariant every other, window in windows {
        is_charged(found, other) or cost_to(window, line_waits[..done], priority) == 0
      }

      invariant every charge in found {
        charge.delay
          == cost_to(windows[charge.window], line_waits[..done], priority)
            + if charge.window < at { delay_to(windows[charge.window], wait, priority) } else { 0 }
      }

      window = windows[at]
      if window.start >= wait.end { break }
      delay = delay_of(window, wait, priority)
      if delay == 0 { continue }

      // A window spans two waits of a line if its handler started despite the mask.
      if edit found.last() is some(last) and last.window == at {
        last.delay += delay
      } else {
        found.push(Charge { window: at, delay })
      }
    }
  }

  found
}

fn delay_of(window: Window, wait: Wait, priority: Int) -> Time {
  shared = min(window.end, wait.end) - max(window.start, wait.start)
  if shared > 0 and applies_to(window.level, priority) { shared } else { 0 }
}

// `largest` is the position of the first charge that no other exceeds.
data Added { total: Time, largest: Size? }

spec fn is_first_largest_charge(charges: [Charge], at: Int) -> Bool {
  0 <= at < charges.size
    and (every charge in charges { charge.delay <= charges[at].delay })
    and every i in 0..at { charges[i].delay < charges[at].delay }
}

// A line may have millions of charges, so this does all that's needed of them in one pass.
fn add_charges(edit totals: List<i128>, charges: [Charge]) -> Added {
  proved require are_in_order(charges)
  claim totals.size == (old totals).size
  claim every charge in charges {
    charge.window < totals.size
      and totals[charge.window] == (old totals)[charge.window] + charge.delay
  }

  claim every at, total in totals { is_charged(charges, at) or total == (old totals)[at] }
  claim result.total == charges.sum(charge => charge.delay)
  claim if result.largest is some(at) {
    is_first_largest_charge(charges, at)
  } else {
    charges.size == 0
  }

  var total = 0, largest = 0, most = 0
  for at, charge in charges {
    invariant at == 0 and largest == 0 and most == 0
      or is_first_largest_charge(charges[..at], largest) and most == charges[largest].delay

    // No two charges are for one window, so each total is added to once at most.
    invariant every done in charges[..at] { done.window < totals.size }
    invariant every i, other in charges {
      if other.window < totals.size {
        totals[other.window] == (old totals)[other.window] + if i < at { other.delay } else { 0 }
      }
    }

    totals[charge.window] += charge.delay
    total += charge.delay
    if charge.delay > most { (largest, most) = (at, charge.delay) }
  }

  Added { total, largest: if charges.is_empty() { none } else { largest } }
}

// `costs` is what each window cost all of the lines together.
pub fn costliest_of(windows: [Window], costs: [i128]) -> CostlyWindow? {
  proved require costs.size == windows.size
  claim (result is none) == every cost in costs { cost <= 0 }
  claim if result is some(costly) {
    any at, cost in costs {
      windows[at] == costly.window
        and cost == costly.cost
        and cost > 0
        and (every other in costs { other <= cost })
        and every i in 0..at { costs[i] < cost }
    }
  }

  at = try costs.find_max_by(cost => cost)
  if costs[at] > 0 { CostlyWindow { window: windows[at], cost: costs[at] } } else { none }
}

// Returns the window that cost this one wait the most. `charges` may be for other waits too.
pub fn costliest_to_wait(
  windows: [Window],
  charges: [Charge],
  wait: Wait,
  priority: Int,
) -> CostlyWindow? {
  proved require are_charges_over(charges, windows, wait, priority)
  claim is_costliest(result, windows, costs_to(windows, [wait], priority))
  claim if result is some(costly) { costly.cost <= Int.max_value() }

  var costliest = 0, cost = 0
  for done, charge in charges {
    invariant cost >= 0
      and (cost == 0
        or 0 <= costliest < windows.size and cost == delay_to(windows[costliest], wait, priority))
    invariant every i in 0..done { delay_to(windows[charges[i].window], wait, priority) <= cost }
    invariant cost == 0 or every i in 0..costliest { delay_to(windows[i], wait, priority) < cost }

    // A window can't have cost one wait more than its charge, so most needn't be looked at.
    if charge.delay <= cost { continue }
    delay = delay_of(windows[charge.window], wait, priority)
    if delay > cost { (costliest, cost) = (charge.window, delay) }
  }

  if cost > 0 { CostlyWindow { window: windows[costliest], cost } } else { none }
}

proof fn charges_add_up(charges: [Charge], costs: [Int]) {
  require are_charges_of(charges, costs)
  claim charges.sum(charge => charge.delay) == costs.sum()

  if costs.size == 0 { return }
  last = costs.size - 1
  rest = if charges.last()?.window == last { charges[..charges.size - 1] } else { charges }
  charges_add_up(rest, costs[..last])
}

pub proof fn cover_each_wait(
  charges: [Charge],
  windows: [Window],
  line_waits: [Wait],
  priority: Int,
) {
  require are_charges_of(charges, costs_to(windows, line_waits, priority))
  claim every wait in line_waits { are_charges_over(charges, windows, wait, priority) }
}

pub proof fn count_the_delaying_windows(
  trace: Trace,
  line: Int,
  windows: [Window],
  line_waits: [Wait],
  charges: [Charge],
) {
  require 0 <= line < trace.lines.size, are_all_waits(trace, line, line_waits)
  require every window in windows { is_window_of(trace, window) }
  require are_charges_of(charges, costs_to(windows, line_waits, trace.lines[line].priority))
  claim charges.size == count_delaying(trace, windows, line)

  one_charge_each(trace, windows, line, charges)
}

proof fn one_charge_each(trace: Trace, windows: [Window], line: Int, charges: [Charge]) {
  require every charge in charges { charge.window < windows.size }
  require are_in_order(charges)

  require every at, window in windows {
    is_charged(charges, at) == delayed_line(trace, window, line)
  }

  claim charges.size == count_delaying(trace, windows, line)

  if windows.size == 0 { return }
  last = windows.size - 1
  rest = if charges.last()?.window == last { charges[..charges.size - 1] } else { charges }
  one_charge_each(trace, windows[..last], line, rest)
}
