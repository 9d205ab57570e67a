// Cuts a trace's time into stretches, in each of which the mask and the running handler stay the
// same.
import ./masks
import ./trace { Time, Trace }

// The time from the event at `after` to the next, or to the end of the trace. `mask` has the level
// that's in force, if any mask is open, and `handler` is the innermost that's running.
pub data Stretch { after: Size, length: Time, mask: Int??, handler: Size? }

// Stretches that take no time are left out, so the shortest rows, which share their times, cost no
// memory here.
pub fn of_trace(trace: Trace) -> List<Stretch> {
  var stretches = List<Stretch>(), levels = List<Int?>(), running = List<Size>()
  for index, event in trace.events {
    masks.follow(edit levels, trace, index)
    match event.action {
      :enter(line) => running.push(line)
      :exit(_) => _ = running.pop()
      :raise(_) | :mask(_) | :unmask => {}
    }

    length = trace.time_at(index + 1) - event.time
    if length > 0 {
      stretches.push(Stretch { after: index, length, mask: levels.last(), handler: running.last() })
    }
  }

  stretches
}
