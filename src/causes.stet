// Says what a wait's time went to. That takes as long as the wait has events, so it's only done for
// the waits that a report names.
import ./masks { CostlyWindow, Window }
import ./timeline { Stretch }
import ./trace { Time, Trace }
import ./waits { Wait }

const max_handlers = 5

// How much of a wait the handler of this line took.
pub data Share { line: Size, time: Time }

// The cost of `window` is to this wait alone.
pub data Causes {
  masked: Time,
  window: CostlyWindow?,
  handlers: List<Share>,
  other_handlers: Time,
  unexplained: Time,
}

pub data ExplainedWait { line: Size, wait: Wait, causes: Causes }

// `handlers` has a time for each line.
data Tally { masked: Time, handlers: List<Time>, unexplained: Time }

// `windows` and `stretches` are the whole trace's.
pub fn explain(
  trace: Trace,
  windows: [Window],
  stretches: [Stretch],
  line: Size,
  wait: Wait,
) -> ExplainedWait {
  tally = tally_of(trace, stretches, line, wait)
  handlers = longest_shares(tally.handlers)
  causes = Causes {
    masked: tally.masked,
    window: costliest_window(windows, wait, trace.lines[line].priority),
    handlers,
    other_handlers: tally.handlers.sum() - handlers.sum(share => share.time),
    unexplained: tally.unexplained,
  }

  ExplainedWait { line, wait, causes }
}

fn tally_of(trace: Trace, stretches: [Stretch], line: Size, wait: Wait) -> Tally {
  priority = trace.lines[line].priority
  var tally = Tally { masked: 0, handlers: List.filled(trace.lines.size, 0), unexplained: 0 }
  first = stretches.partition_point(stretch => stretch.after < wait.raised)
  for at in first..stretches.size {
    stretch = stretches[at]
    if stretch.after >= wait.until { break }
    if stretch.mask is some(level) and masks.applies_to(level, priority) {
      tally.masked += stretch.length
    } else if stretch.handler is some(running) and trace.lines[running].priority >= priority {
      tally.handlers[running] += stretch.length
    } else {
      tally.unexplained += stretch.length
    }
  }

  tally
}

// The sort is stable, so equals stay in the table's order.
fn longest_shares(times: [Time]) -> List<Share> {
  var shares = List<Share>()
  for line, time in times {
    if time > 0 { shares.push(Share { line, time }) }
  }

  shares.sort_by(share => -share.time)
  shares.truncate(max_handlers)
  shares
}

// This keeps no list, as `masks.charges` does, since a wait may span millions of windows.
fn costliest_window(windows: [Window], wait: Wait, priority: Int) -> CostlyWindow? {
  var costliest = 0, cost = 0
  first = windows.partition_point(window => window.end <= wait.start)
  for at in first..windows.size {
    if windows[at].start >= wait.end { break }
    delay = masks.delay_of(windows[at], wait, priority)
    if delay > cost { (costliest, cost) = (at, delay) }
  }

  if cost > 0 { CostlyWindow { window: windows[costliest], cost } } else { none }
}
