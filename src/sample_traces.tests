// Traces that have already been read, for the tests of each part of the replay.
import ./trace { Action, Event, Line, Masking, Trace }

// The positions of the sample lines. `low` and `peer` have the same priority.
pub const low = 0
pub const peer = 1
pub const middle = 2
pub const high = 3

pub fn trace_of(events: [(u32, Action)], masking: Masking = :switch) -> Trace {
  lines: List<Line> = [
    Line { name: "low", priority: 1, budget: 10 },
    Line { name: "peer", priority: 1, budget: 10 },
    Line { name: "middle", priority: 2, budget: 5 },
    Line { name: "high", priority: 3, budget: 2 },
  ]

  var trace = Trace(lines, masking)
  for index, (time, action) in events {
    if not trace.add(Event { time, action, row: index + 1 }) { panic("a sample is in order") }
  }

  trace
}
