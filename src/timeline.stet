// Adds up how long each mask and handler was in the way, between the points where some waits begin
// and end. Those waits can then share one replay, however long they are.
import ./blame { Cause, cause_before, time_until }
import ./masks { are_levels_of, holds_back, open_before }
import ./nesting { running_before }
import ./trace { Time, Trace, time_of }
import ./waits { Wait }

// `mask` has the level that's in force, if any mask is open, and `handler` is the innermost that's
// running.
pub data Situation { mask: Int??, handler: Size? }

// How long each situation lasted from one event to a later one. `from` and `until` are events'
// indexes, as in a Wait.
pub data Period { from: Size, until: Size, spent: Map<Situation, Time> }

pub spec fn cause_in(trace: Trace, priority: Int, situation: Situation) -> Cause {
  if situation.mask is some(level) and holds_back(level, priority) { return :masking }
  innermost = situation.handler else return :unexplained
  line = trace.lines.get(innermost) else return :unexplained
  if line.priority >= priority { :handler(innermost) } else { :unexplained }
}

pub spec fn time_in(
  trace: Trace,
  priority: Int,
  cause: Cause,
  spent: [MapEntry<Situation, Time>],
) -> Int {
  spent.sum(entry => if cause_in(trace, priority, entry.key) == cause { entry.value } else { 0 })
}

// The entries have all of the time between these events, and give each cause its due.
pub spec fn is_spent(
  trace: Trace,
  spent: [MapEntry<Situation, Time>],
  from: Int,
  until: Int,
) -> Bool {
  spent.sum(entry => entry.value) == time_of(trace, until) - time_of(trace, from)
    and every priority: Int {
      every cause: Cause {
        time_in(trace, priority, cause, spent)
          == time_until(trace, priority, cause, until) - time_until(trace, priority, cause, from)
      }
    }
}

// Where the first `count` periods end.
pub spec fn reach(periods: [Period], count: Int) -> Int { periods.get(count - 1)?.until else 0 }

pub spec fn are_periods_of(trace: Trace, periods: [Period]) -> Bool {
  (every at, period in periods {
    period.from == reach(periods, at) and period.from < period.until
  })
    and (every j in 0..periods.size {
      every i in 0..j { periods[i].until <= periods[j].from }
    })
    and every period in periods {
      is_spent(trace, period.spent.entry_list(), period.from, period.until)
    }
}

spec fn is_cut_at(periods: [Period], index: Int) -> Bool {
  index == 0 or any period in periods { period.until == index }
}

pub spec fn are_cut_for(periods: [Period], wait: Wait) -> Bool {
  is_cut_at(periods, wait.raised) and is_cut_at(periods, wait.until)
}

// Cuts the trace into periods, so that each of these waits is made of whole ones.
pub fn periods_of(trace: Trace, named: [Wait]) -> List<Period> {
  claim are_periods_of(trace, result)
  claim every wait in named { are_cut_for(result, wait) }

  var is_cut = List.filled(trace.events.size + 1, false)
  for at, wait in named {
    invariant every done in named[..at] {
      done.raised < is_cut.size
        and done.until < is_cut.size
        and is_cut[done.raised]
        and is_cut[done.until]
    }

    is_cut[wait.raised] = true
    is_cut[wait.until] = true
  }

  var periods = List<Period>(), from = 0, spent = Map<Situation, Time>()
  var levels = List<Int?>(), running = List<Size>()
  for index, event in trace.events {
    invariant are_levels_of(levels, open_before(trace, index))
    invariant running == running_before(trace.events, index)
    invariant are_periods_of(trace, periods)
    invariant from == reach(periods, periods.size) and from <= index
    invariant is_spent(trace, spent.entry_list(), from, index)
    invariant every i in 0..=index {
      if is_cut[i] { is_cut_at(periods, i) }
    }

    masks.follow(edit levels, trace, index)
    match event.action {
      :enter(line) => running.push(line)
      :exit(_) => _ = running.pop()
      :raise(_) | :mask(_) | :unmask => {}
    }

    situation = Situation { mask: levels.last(), handler: running.last() }
    prove every priority: Int {
      cause_in(trace, priority, situation) == cause_before(trace, priority, index + 1)
    }

    length = trace.time_at(index + 1) - event.time
    if length > 0 { spent.get_or_insert(situation, 0) += length }
    prove is_spent(trace, spent.entry_list(), from, index + 1)

    if is_cut[index + 1] {
      periods.push(Period { from, until: index + 1, spent })
      from = index + 1
      spent = Map()
    }
  }

  periods
}
