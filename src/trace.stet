// A board's trace and its interrupt lines, whichever format they came in.

// An instant or a span, in the trace's own ticks.
pub type Time = Int where 0 <= it

// Here a larger priority is always more urgent. A team's table may count the other way.
pub data Line { name: Text, priority: Int, budget: Time }

// A line is named by its position in `Trace.lines`. A mask with a level holds back the lines at
// that priority and below, and one without holds back them all.
pub type Action = raise(Size) | enter(Size) | exit(Size) | mask(Int?) | unmask

pub fn Action.line(self) -> Size? {
  match self {
    :raise(line) | :enter(line) | :exit(line) => line
    :mask(_) | :unmask => none
  }
}

// With `switch`, a mask replaces any that's open. With `nested`, it opens one more. Either way, an
// unmask closes the latest that's open, if any is.
pub type Masking = switch | nested

// `row` is where the event is in its file, for a person to find it.
pub data Event { time: Time, action: Action, row: Size }

// `end` is the time of the last event, or later if the capture is known to have gone on.
pub type Trace {
  pub readonly lines: List<Line>,
  pub readonly masking: Masking,
  pub readonly events: List<Event> = [],
  pub readonly end: Time = 0,
}
  claim every event in @events { event.time <= @end }
  claim every event in @events {
    if event.action.line() is some(line) { line < @lines.size }
  }
  claim every j in 0..@events.size {
    every i in 0..j { @events[i].time <= @events[j].time }
  }

pub fn Trace.new(take lines: List<Line>, masking: Masking = :switch) -> Trace {
  Trace { lines, masking }
}

// The trace then ends at this event. Returns false, and adds nothing, if it's earlier than the
// last.
pub fn Trace.add(edit self, event: Event) -> Bool {
  require if event.action.line() is some(line) { line < @lines.size }
  claim @lines == old @lines and @events == if result { old @events + [event] } else { old @events }
  claim @end == if result { event.time } else { old @end }

  if @events.last() is some(last) and event.time < last.time { return false }
  @events.push(event)
  @end = event.time
  true
}

// Notes that the capture was still running at this time.
pub fn Trace.extend_to(edit self, time: Time) { @end = max(@end, time) }

// The time of the event at `index`. One past the last event stands for the end of the trace.
pub spec fn time_of(trace: Trace, index: Int) -> Int {
  trace.events.get(index)?.time else trace.end
}

pub fn Trace.time_at(self, index: Size) -> Time {
  require index <= @events.size
  claim result == time_of(self, index)

  if index < @events.size { @events[index].time } else { @end }
}
