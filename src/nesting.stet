// Replays the entries and exits of a trace, to find which handlers were preempted.
import ./trace { Event, Trace }

// `preemptions` says how often each line's handler was preempted. A *conflict* is an entry that
// came while a handler of equal or higher priority was running, which the table says can't happen.
pub data Nesting { preemptions: List<Int>, conflicts: Int = 0, first_conflict: Size? = none }

// The exit at `index` isn't that of the innermost running handler.
pub data UnmatchedExit { index: Size }

// The handlers that are running just before the event at `index`, with the innermost last.
pub spec fn running_before(events: [Event], index: Int) -> [Size] {
  if not 0 < index <= events.size { return [] }
  running = running_before(events, index - 1)
  match events[index - 1].action {
    :enter(line) => running + [line]
    :exit(_) if running.size > 0 => running[..running.size - 1]
    else => running
  }
}

pub spec fn is_unmatched_exit(events: [Event], index: Int) -> Bool {
  0 <= index < events.size
    and events[index].action is :exit(line)
    and running_before(events, index).last() != some(line)
}

// How many of the first `count` events entered a higher priority's handler on top of this line's.
pub spec fn times_preempted(trace: Trace, line: Int, count: Int) -> Int {
  // The most urgent lines are never reported as preempted.
  claim result == 0
    or 0 <= line < trace.lines.size
      and any other in trace.lines { other.priority > trace.lines[line].priority }

  if not (0 < count <= trace.events.size and 0 <= line < trace.lines.size) { return 0 }
  is_preempted = trace.events[count - 1].action is :enter(by)
    and running_before(trace.events, count - 1).last() is some(innermost)
    and innermost == line
    and trace.lines[by].priority > trace.lines[line].priority

  times_preempted(trace, line, count - 1) + if is_preempted { 1 } else { 0 }
}

pub fn replay(trace: Trace) -> Nesting {
  claim if succeeds {
    every i in 0..trace.events.size { not is_unmatched_exit(trace.events, i) }
  }

  claim if fails UnmatchedExit { index } {
    is_unmatched_exit(trace.events, index)
      and every i in 0..index { not is_unmatched_exit(trace.events, i) }
  }

  claim if succeeds {
    result.preemptions.size == trace.lines.size and every line, count in result.preemptions {
      count == times_preempted(trace, line, trace.events.size)
    }
  }

  var nesting = Nesting { preemptions: List.filled(trace.lines.size, 0) }, running = List<Size>()
  for index, event in trace.events {
    invariant running == running_before(trace.events, index)

    match event.action {
      :enter(line) => {
        if running.last() is some(innermost) {
          if trace.lines[line].priority > trace.lines[innermost].priority {
            nesting.preemptions[innermost] += 1
          } else {
            nesting.conflicts += 1
            nesting.first_conflict = nesting.first_conflict else index
          }
        }

        running.push(line)
      }
      :exit(line) => if running.pop() != some(line) { fail UnmatchedExit { index } }
      :raise(_) | :mask(_) | :unmask => {}
    }
  }

  nesting
}

// However the stack is kept, an accepted trace never has more exits than entries of a line so far.
pub proof fn exits_never_outrun_entries(events: [Event], line: Size, count: Size) {
  require count <= events.size, every i in 0..count { not is_unmatched_exit(events, i) }
  claim events[..count].count(event => event.action == :enter(line))
    == events[..count].count(event => event.action == :exit(line))
      + running_before(events, count).count(running => running == line)

  if count > 0 { exits_never_outrun_entries(events, line, count - 1) }
}
