// What a wait's causes have to come to, in terms of the trace's events alone.
import ./masks { holds_back, open_before }
import ./nesting { running_before }
import ./trace { Trace, time_of }
import ./waits { Wait }

pub spec type Cause = masking | handler(Int) | unexplained

// What's keeping a line of this priority waiting, just before the event at `index`.
pub spec fn cause_before(trace: Trace, priority: Int, index: Int) -> Cause {
  if any level in open_before(trace, index) { holds_back(level, priority) } { return :masking }
  innermost = running_before(trace.events, index).last() else return :unexplained
  line = trace.lines.get(innermost) else return :unexplained
  if line.priority >= priority { :handler(innermost) } else { :unexplained }
}

// How long that was this cause, up to the event at `index`.
pub spec fn time_until(trace: Trace, priority: Int, cause: Cause, index: Int) -> Int {
  if not 0 < index <= trace.events.size { return 0 }
  step = time_of(trace, index) - time_of(trace, index - 1)
  time_until(trace, priority, cause, index - 1)
    + if cause_before(trace, priority, index) == cause { step } else { 0 }
}

pub spec fn time_due_to(trace: Trace, priority: Int, cause: Cause, wait: Wait) -> Int {
  time_until(trace, priority, cause, wait.until) - time_until(trace, priority, cause, wait.raised)
}
