// Says what a wait's time went to.
import ./blame { Cause, time_due_to, time_until }
import ./charges { Charge, are_charges_over, costliest_to_wait }
import ./costs { costs_to, is_costliest }
import ./masks { CostlyWindow, Window }
import ./timeline { Period, Situation, are_cut_for, are_periods_of, reach, time_in }
import ./trace { Time, Trace, time_of }
import ./waits { Wait, is_wait_of }

const max_handlers = 5

// How much of a wait the handler of this line took.
pub data Share { line: Size, time: Time }

// The cost of `window` is to this wait alone.
pub data Causes {
  masked: Time,
  window: CostlyWindow?,
  handlers: List<Share>,
  other_handlers: Time,
  unexplained: Time,
}

// `handlers` has a time for each line.
data Tally { masked: Time, handlers: List<Time>, unexplained: Time }

// What each handler took of a wait at this priority.
pub spec fn handler_times(trace: Trace, priority: Int, wait: Wait) -> [Int] {
  claim result.size == trace.lines.size
  claim every line, time in result { time == time_due_to(trace, priority, :handler(line), wait) }

  range_list(0, trace.lines.size).map(line => time_due_to(trace, priority, :handler(line), wait))
}

// The share is longer than this one, or as long and earlier in the table.
spec fn is_ahead_of(share: Share, line: Int, time: Int) -> Bool {
  share.time > time or share.time == time and share.line < line
}

// Each share is a handler's whole time, and one that's left out took none, or is behind all five.
pub spec fn are_longest(shares: [Share], times: [Int]) -> Bool {
  shares.size <= 5
    and (every share in shares {
      share.line < times.size and share.time == times[share.line] and share.time > 0
    })
    and (every j in 0..shares.size {
      every i in 0..j { is_ahead_of(shares[i], shares[j].line, shares[j].time) }
    })
    and every line, time in times {
      time == 0
        or (any share in shares { share.line == line })
        or shares.size == 5 and every share in shares { is_ahead_of(share, line, time) }
    }
}

pub spec fn is_explained(
  trace: Trace,
  windows: [Window],
  line: Int,
  wait: Wait,
  causes: Causes,
) -> Bool {
  opaque
  priority = trace.lines.get(line)?.priority else return false
  times = handler_times(trace, priority, wait)
  named = causes.handlers.sum(share => share.time)
  causes.masked + named + causes.other_handlers + causes.unexplained == wait.end - wait.start
    and causes.masked == time_due_to(trace, priority, :masking, wait)
    and causes.unexplained == time_due_to(trace, priority, :unexplained, wait)
    and are_longest(causes.handlers, times)
    and named + causes.other_handlers == times.sum()
    and is_costliest(causes.window, windows, costs_to(windows, [wait], priority))
    and if causes.window is some(costly) { costly.cost <= Int.max_value() }
}

// `charges` may be for all of the line's waits, or for this one alone.
pub fn explain(
  trace: Trace,
  windows: [Window],
  periods: [Period],
  charges: [Charge],
  line: Size,
  wait: Wait,
) -> Causes {
  proved require line < trace.lines.size, is_wait_of(trace, line, wait)
  proved require are_periods_of(trace, periods), are_cut_for(periods, wait)
  proved require are_charges_over(charges, windows, wait, trace.lines[line].priority)
  claim is_explained(trace, windows, line, wait, result)

  priority = trace.lines[line].priority
  tally = tally_of(trace, periods, priority, wait)
  prove tally.handlers == handler_times(trace, priority, wait)
  handlers = longest_shares(tally.handlers)
  Causes {
    masked: tally.masked,
    window: costliest_to_wait(windows, charges, wait, priority),
    handlers,
    other_handlers: tally.handlers.sum() - handlers.sum(share => share.time),
    unexplained: tally.unexplained,
  }
}

// The tally has all of the time between these events, and gives each cause its due.
spec fn is_tally_of(trace: Trace, priority: Int, tally: Tally, from: Int, until: Int) -> Bool {
  tally.handlers.size == trace.lines.size
    and total_of(tally) == time_of(trace, until) - time_of(trace, from)
    and every cause: Cause {
      if is_known(trace, cause) {
        time_for(tally, cause)
          == time_until(trace, priority, cause, until) - time_until(trace, priority, cause, from)
      }
    }
}

spec fn is_known(trace: Trace, cause: Cause) -> Bool {
  if cause is :handler(line) { 0 <= line < trace.lines.size }
}

spec fn total_of(tally: Tally) -> Int { tally.masked + tally.handlers.sum() + tally.unexplained }

spec fn time_for(tally: Tally, cause: Cause) -> Int {
  match cause {
    :masking => tally.masked
    :handler(line) => tally.handlers.get(line) else 0
    :unexplained => tally.unexplained
  }
}

fn tally_of(trace: Trace, periods: [Period], priority: Int, wait: Wait) -> Tally {
  proved require wait.raised <= wait.until,
    are_periods_of(trace, periods),
    are_cut_for(periods, wait)
  claim is_tally_of(trace, priority, result, wait.raised, wait.until)

  var tally = Tally { masked: 0, handlers: List.filled(trace.lines.size, 0), unexplained: 0 }
  for at, period in periods {
    invariant is_tally_of(
      trace,
      priority,
      tally,
      wait.raised,
      max(wait.raised, min(reach(periods, at), wait.until)),
    )

    // A period is wholly inside the wait or wholly outside it.
    prove not period.from < wait.raised < period.until
      and not period.from < wait.until < period.until
    if wait.raised <= period.from and period.until <= wait.until {
      tally.add(trace, priority, period.spent)
    }
  }

  tally
}

fn Tally.add(edit self, trace: Trace, priority: Int, spent: Map<Situation, Time>) {
  claim @handlers.size == (old @handlers).size
  claim total_of(self) == total_of(old self) + spent.entry_list().sum(entry => entry.value)
  claim every cause: Cause {
    time_for(self, cause)
      == time_for(old self, cause) + time_in(trace, priority, cause, spent.entry_list())
  }

  for situation, time in spent {
    invariant @handlers.size == (old @handlers).size

    if situation.mask is some(level) and masks.applies_to(level, priority) {
      @masked += time
    } else if situation.handler is some(running) and trace.lines[running].priority >= priority {
      @handlers[running] += time
    } else {
      @unexplained += time
    }
  }
}

// The sort is stable, so equals stay in the table's order.
fn longest_shares(times: [Time]) -> List<Share> {
  claim are_longest(result, times)

  var shares = List<Share>()
  for line, time in times {
    invariant every share in shares {
      share.line < line and share.time == times[share.line] and share.time > 0
    }

    invariant every j in 0..shares.size {
      every i in 0..j { shares[i].line < shares[j].line }
    }

    invariant every done in 0..line {
      times[done] == 0 or any share in shares { share.line == done }
    }

    if time > 0 { shares.push(Share { line, time }) }
  }

  shares.sort_by(share => -share.time)
  shares.truncate(max_handlers)
  shares
}
