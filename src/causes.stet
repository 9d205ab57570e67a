// Says what a wait's time went to.
import ./masks { Charge, CostlyWindow, Window }
import ./timeline { Period }
import ./trace { Time, Trace }
import ./waits { Wait }

const max_handlers = 5

// How much of a wait the handler of this line took.
pub data Share { line: Size, time: Time }

// The cost of `window` is to this wait alone.
pub data Causes {
  masked: Time,
  window: CostlyWindow?,
  handlers: List<Share>,
  other_handlers: Time,
  unexplained: Time,
}

pub data ExplainedWait { line: Size, wait: Wait, causes: Causes }

// `handlers` has a time for each line.
data Tally { masked: Time, handlers: List<Time>, unexplained: Time }

// `periods` were cut for this wait, and `charges` are for some of its line's waits that include it.
pub fn explain(
  trace: Trace,
  windows: [Window],
  periods: [Period],
  charges: [Charge],
  line: Size,
  wait: Wait,
) -> ExplainedWait {
  tally = tally_of(trace, periods, line, wait)
  handlers = longest_shares(tally.handlers)
  causes = Causes {
    masked: tally.masked,
    window: costliest_window(windows, charges, wait, trace.lines[line].priority),
    handlers,
    other_handlers: tally.handlers.sum() - handlers.sum(share => share.time),
    unexplained: tally.unexplained,
  }

  ExplainedWait { line, wait, causes }
}

fn tally_of(trace: Trace, periods: [Period], line: Size, wait: Wait) -> Tally {
  priority = trace.lines[line].priority
  var tally = Tally { masked: 0, handlers: List.filled(trace.lines.size, 0), unexplained: 0 }
  for period in periods {
    if period.from < wait.raised or period.until > wait.until { continue }
    for situation, time in period.spent {
      if situation.mask is some(level) and masks.applies_to(level, priority) {
        tally.masked += time
      } else if situation.handler is some(running) and trace.lines[running].priority >= priority {
        tally.handlers[running] += time
      } else {
        tally.unexplained += time
      }
    }
  }

  tally
}

// The sort is stable, so equals stay in the table's order.
fn longest_shares(times: [Time]) -> List<Share> {
  var shares = List<Share>()
  for line, time in times {
    if time > 0 { shares.push(Share { line, time }) }
  }

  shares.sort_by(share => -share.time)
  shares.truncate(max_handlers)
  shares
}

fn costliest_window(
  windows: [Window],
  charges: [Charge],
  wait: Wait,
  priority: Int,
) -> CostlyWindow? {
  var costliest = 0, cost = 0
  for charge in charges {
    // A window can't have cost one wait more than its charge, so most needn't be looked at.
    if charge.delay <= cost { continue }
    delay = masks.delay_of(windows[charge.window], wait, priority)
    if delay > cost { (costliest, cost) = (charge.window, delay) }
  }

  if cost > 0 { CostlyWindow { window: windows[costliest], cost } } else { none }
}
