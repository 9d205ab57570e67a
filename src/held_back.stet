// What a line's masked time has to come to, stated with no mention of windows or waits.
import ./masks { holds_back, open_before }
import ./trace { Trace }
import ./waits { is_pending_before }

// Just before the event at `index`, the line is pending and some open mask holds it back.
spec fn is_held_back(trace: Trace, line: Int, index: Int) -> Bool {
  0 <= line < trace.lines.size
    and is_pending_before(trace, line, index)
    and any level in open_before(trace, index) { holds_back(level, trace.lines[line].priority) }
}

// How long that was so, up to the event at `index`. One past the last is the end of the trace.
pub spec fn time_held_back(trace: Trace, line: Int, index: Int) -> Int {
  if not 0 < index <= trace.events.size { return 0 }
  step = (trace.events.get(index)?.time else trace.end) - trace.events[index - 1].time
  time_held_back(trace, line, index - 1) + if is_held_back(trace, line, index) { step } else { 0 }
}
