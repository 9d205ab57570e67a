// What happened on a made-up board, before anyone wrote it in a file.
import random
import ./priorities { MostUrgent }
import ./trace { Action, Event, Line, Masking, Time }

// Unlike a Trace's, these priorities and levels are the team's own numbers. `idle` is how long the
// capture went on after the last event.
pub data Board {
  lines: List<Line>,
  events: List<Event>,
  most_urgent: MostUrgent,
  masks: Masking,
  unmask_level: i32? = none,
  idle: Time = 0,
}

// There are few lines and levels, so that steps often meet.
pub type SampleLine = Size where it < 4
pub type Level = Int where -1 <= it <= 2

// `exit` ends the innermost handler, if there is one, so that every exit is matched.
pub type Step = raise(SampleLine) | enter(SampleLine) | exit | mask(Level?) | unmask | tick

// Two of the lines have the same priority. Each event is given the row of a file with no others.
pub fn board_of(
  steps: [Step],
  most_urgent: MostUrgent,
  masks: Masking,
  tick: Time = 1,
  start: Time = 0,
) -> Board {
  var events = List<Event>(), running = List<Size>(), now = start
  for step in steps {
    action: Action = match step {
      :raise(line) => :raise(line)
      :enter(line) => {
        running.push(line)
        :enter(line)
      }
      :exit => :exit(running.pop() else continue)
      :mask(level) => :mask(level)
      :unmask => :unmask
      :tick => {
        now += tick
        continue
      }
    }

    events.push(Event { time: now, action, row: events.size + 1 })
  }

  lines: List<Line> = [
    Line { name: "UART", priority: 1, budget: 10 * tick },
    Line { name: "UART1", priority: 2, budget: 2 * tick },
    Line { name: "uart", priority: 1, budget: 0 },
    Line { name: "Zähler", priority: -1, budget: 5 * tick },
  ]

  Board { lines, events, most_urgent, masks }
}

pub fn random_steps(edit rng: random.Rng, count: Size) -> List<Step> {
  var steps: List<Step> = [:raise(rng.below(4))]
  for _ in 1..count {
    steps.push(match rng.below(12) {
      0 | 1 => :raise(rng.below(4))
      2 => :enter(rng.below(4))
      3 => :exit
      4 => :mask(none)
      5 => :mask(rng.between(-1, 2))
      6 | 7 => :unmask
      else => :tick
    })
  }

  steps
}

// Times may need all of a unit's places, and more digits than a float has.
pub fn any_board(edit rng: random.Rng) -> Board {
  most_urgent: MostUrgent = if rng.chance(0.5) { :largest } else { :smallest }
  masks: Masking = if rng.chance(0.5) { :switch } else { :nested }
  tick = [1, 250, 1_000, 1_000_000_007][rng.below(4)]
  start = [0, 999_999_990, 1_798_761_600_000_000_001][rng.below(3)]
  board = board_of(random_steps(edit rng, rng.between(1, 60)), most_urgent, masks, tick, start)
  Board { ..board, unmask_level: if rng.chance(0.5) { i32(rng.between(-1, 2)) } else { none } }
}

// It has too many misses to list, many of them equal, and waits behind more than five handlers.
pub fn crowded_board(edit rng: random.Rng) -> Board {
  lines = List.filled_by(9, line => Line {
    name: "L{line}",
    priority: rng.below(3),
    budget: rng.below(3),
  })

  var events = List<Event>(), now = 0
  for _ in 0..200 {
    served = rng.below(lines.size)
    mask: Action = if rng.chance(0.2) { :mask(rng.below(3)) } else { :unmask }
    actions: List<Action> = [
      :raise(rng.below(lines.size)),
      mask,
      :raise(served),
      :enter(served),
      :exit(served),
    ]
    for action in actions {
      now += rng.below(3)
      events.push(Event { time: now, action, row: events.size + 1 })
    }
  }

  Board { lines, events, most_urgent: :largest, masks: :switch }
}
