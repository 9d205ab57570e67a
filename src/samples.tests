// Traces for the tests of the replay.
import ./trace { Action, Event, Line, Masking, Trace }

// The positions of the sample lines. `low` and `peer` have the same priority.
pub const low = 0
pub const peer = 1
pub const middle = 2
pub const high = 3

pub fn trace_of(events: [(u32, Action)], masking: Masking = :switch) -> Trace {
  lines: List<Line> = [
    Line { name: "low", priority: 1, budget: 10 },
    Line { name: "peer", priority: 1, budget: 10 },
    Line { name: "middle", priority: 2, budget: 5 },
    Line { name: "high", priority: 3, budget: 2 },
  ]

  var trace = Trace(lines, masking)
  for index, (time, action) in events {
    if not trace.add(Event { time, action, row: index + 1 }) { panic("a sample is in order") }
  }

  trace
}

// A file in which line A waits for 6 us, then for 7 us, and so on.
pub fn growing_misses(count: Size) -> Text {
  var rows = ""
  for k in 1..=count {
    served = 1_000 * k + 5 + k
    rows.add("{1_000 * k},raise,A\n{served},enter,A\n{served},exit,A\n")
  }

  rows
}
