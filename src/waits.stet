// Finds the times when each line was pending.
import ./trace { Time, Trace, time_of }

// A line is pending from a raise until its next entry, and further raises in between join that
// wait. `raised` and `until` are events' indexes. If the handler never starts, `until` is the
// number of events, and the wait lasts to the end of the trace.
pub data Wait { raised: Size, until: Size, start: Time, end: Time } where start <= end

pub fn Wait.latency(self) -> Time { @end - @start }

pub spec fn is_raise(trace: Trace, line: Int, index: Int) -> Bool {
  0 <= index < trace.events.size and trace.events[index].action is :raise(raised) and raised == line
}

pub spec fn is_entry(trace: Trace, line: Int, index: Int) -> Bool {
  0 <= index < trace.events.size
    and trace.events[index].action is :enter(entered)
    and entered == line
}

// The line is raised at `raised`, and isn't entered before `until`.
pub spec fn stays_pending(trace: Trace, line: Int, raised: Int, until: Int) -> Bool {
  is_raise(trace, line, raised)
    and raised < until <= trace.events.size
    and every i in raised..until { not is_entry(trace, line, i) }
}

pub spec fn is_wait_of(trace: Trace, line: Int, wait: Wait) -> Bool {
  stays_pending(trace, line, wait.raised, wait.until)
    and (wait.until == trace.events.size or is_entry(trace, line, wait.until))
    and wait.start == trace.events[wait.raised].time
    and wait.end == time_of(trace, wait.until)
}

// The line has been raised and not yet entered, just before the event at `index`.
pub spec fn is_pending_before(trace: Trace, line: Int, index: Int) -> Bool {
  if index <= 0 or is_entry(trace, line, index - 1) { return false }
  is_raise(trace, line, index - 1) or is_pending_before(trace, line, index - 1)
}

// How many of the first `count` events raised this line when it wasn't already pending.
pub spec fn waits_begun(trace: Trace, line: Int, count: Int) -> Int {
  if count <= 0 { return 0 }
  begins = is_raise(trace, line, count - 1) and not is_pending_before(trace, line, count - 1)
  waits_begun(trace, line, count - 1) + if begins { 1 } else { 0 }
}

// How many of them raised it when it was.
pub spec fn raises_lost(trace: Trace, line: Int, count: Int) -> Int {
  if count <= 0 { return 0 }
  is_lost = is_raise(trace, line, count - 1) and is_pending_before(trace, line, count - 1)
  raises_lost(trace, line, count - 1) + if is_lost { 1 } else { 0 }
}

pub spec fn covers(waits: [Wait], index: Int) -> Bool {
  any wait in waits { wait.raised <= index < wait.until }
}

pub spec fn are_in_order(waits: [Wait]) -> Bool {
  every j in 0..waits.size {
    every i in 0..j {
      waits[i].until <= waits[j].raised and waits[i].end <= waits[j].start
    }
  }
}

pub spec fn are_all_waits(trace: Trace, line: Int, line_waits: [Wait]) -> Bool {
  are_in_order(line_waits)
    and (every wait in line_waits { is_wait_of(trace, line, wait) })
    and every index in 0..trace.events.size {
      if is_raise(trace, line, index) { covers(line_waits, index) }
    }
}

// Returns each line's waits.
pub fn by_line(trace: Trace) -> List<List<Wait>> {
  claim result.size == trace.lines.size
  claim every line, waits in result { are_all_waits(trace, line, waits) }
  claim every line, waits in result { waits.size == waits_begun(trace, line, trace.events.size) }

  var found = List.filled(trace.lines.size, List<Wait>())
  var pending: List<Size?> = List.filled(trace.lines.size, none)
  for index, event in trace.events {
    invariant every waits in found { are_in_order(waits) }
    invariant every line, waits in found {
      every wait in waits { wait.until < (pending[line] else index) }
    }

    invariant every line, waits in found {
      every wait in waits { is_wait_of(trace, line, wait) }
    }

    invariant every line, since in pending {
      if since is some(raised) { stays_pending(trace, line, raised, index) }
    }

    invariant every line, waits in found {
      every i in 0..index {
        if is_raise(trace, line, i) {
          covers(waits, i) or pending[line] is some(raised) and raised <= i
        }
      }
    }

    invariant every line, since in pending {
      (since is not none) == is_pending_before(trace, line, index)
    }

    invariant every line, waits in found {
      waits.size + (if pending[line] is none { 0 } else { 1 }) == waits_begun(trace, line, index)
    }

    match event.action {
      :raise(line) => pending[line] = pending[line] else index
      :enter(line) => if pending[line].take() is some(raised) {
        found[line].push(wait_between(trace, raised, index))
      }
      :exit(_) | :mask(_) | :unmask => {}
    }
  }

  for line, since in pending {
    invariant every waits in found { are_in_order(waits) }

    if since is some(raised) {
      found[line].push(wait_between(trace, raised, trace.events.size))
    }
  }

  found
}

// Returns how often each line was raised while it was already pending.
pub fn lost_raises(trace: Trace) -> List<Size> {
  claim result.size == trace.lines.size
  claim every line, count in result { count == raises_lost(trace, line, trace.events.size) }

  var lost = List.filled(trace.lines.size, Size(0))
  var is_pending = List.filled(trace.lines.size, false)
  for index, event in trace.events {
    invariant every line, pending in is_pending { pending == is_pending_before(trace, line, index) }

    match event.action {
      :raise(line) if is_pending[line] => lost[line] += 1
      :raise(line) => is_pending[line] = true
      :enter(line) => is_pending[line] = false
      :exit(_) | :mask(_) | :unmask => {}
    }
  }

  lost
}

fn wait_between(trace: Trace, raised: Size, until: Size) -> Wait {
  Wait { raised, until, start: trace.time_at(raised), end: trace.time_at(until) }
}
