// Adds up how long each mask and handler was in the way, between the points where some waits begin
// and end. Those waits can then share one replay, however long they are.
import ./masks
import ./trace { Time, Trace }
import ./waits { Wait }

// `mask` has the level that's in force, if any mask is open, and `handler` is the innermost that's
// running.
pub data Situation { mask: Int??, handler: Size? }

// How long each situation lasted from one event to a later one. `from` and `until` are events'
// indexes, as in a Wait.
pub data Period { from: Size, until: Size, spent: Map<Situation, Time> }

// Cuts the trace into periods, so that each of these waits is made of whole ones.
pub fn periods_of(trace: Trace, named: [Wait]) -> List<Period> {
  var is_cut = List.filled(trace.events.size + 1, false)
  for wait in named {
    is_cut[wait.raised] = true
    is_cut[wait.until] = true
  }

  var periods = List<Period>(), from = 0, spent = Map<Situation, Time>()
  var levels = List<Int?>(), running = List<Size>()
  for index, event in trace.events {
    masks.follow(edit levels, trace, index)
    match event.action {
      :enter(line) => running.push(line)
      :exit(_) => _ = running.pop()
      :raise(_) | :mask(_) | :unmask => {}
    }

    length = trace.time_at(index + 1) - event.time
    if length > 0 {
      spent.get_or_insert(Situation { mask: levels.last(), handler: running.last() }, 0) += length
    }

    if is_cut[index + 1] {
      periods.push(Period { from, until: index + 1, spent })
      from = index + 1
      spent = Map()
    }
  }

  periods
}
