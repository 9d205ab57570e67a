import ./sample_traces { high, low, middle, trace_of }
import ./trace { Action }

fn charges_to(line: Size, events: [(u32, Action)]) -> List<Charge> {
  sample = trace_of(events)
  charges(windows_of(sample), waits.by_line(sample)[line], sample.lines[line].priority)
}

test "a window lasts until an unmask, another level or the end of the trace" {
  windows = windows_of(trace_of([
    (0, :unmask),
    (1, :mask(none)),
    (2, :mask(none)),
    (3, :unmask),
    (4, :mask(2)),
    (6, :mask(1)),
    (9, :raise(low)),
  ]))

  expect windows == [
    Window { opened: 1, until: 3, start: 1, end: 3, level: none },
    Window { opened: 4, until: 5, start: 4, end: 6, level: 2 },
    Window { opened: 5, until: 7, start: 6, end: 9, level: 1 },
  ]
}

test "with nested masks, a window lasts while the level in force stays the same" {
  events: List<(u32, Action)> = [
    (0, :unmask),  // No mask is open, so this doesn't cancel the next.
    (1, :mask(2)),
    (2, :mask(2)),
    (3, :mask(none)),
    (4, :mask(3)),
    (5, :unmask),
    (6, :unmask),
    (7, :unmask),
    (9, :raise(low)),
  ]

  expect windows_of(trace_of(events, :nested)) == [
    Window { opened: 1, until: 3, start: 1, end: 3, level: 2 },
    Window { opened: 3, until: 6, start: 3, end: 6, level: none },
    Window { opened: 6, until: 9, start: 6, end: 9, level: 2 },
  ]
}

test "a window is charged only for the time that it shares with a wait" {
  found = charges_to(low, [
    (0, :mask(none)),
    (5, :raise(low)),  // The first window only touches the wait.
    (5, :unmask),
    (6, :mask(none)),
    (9, :unmask),
    (10, :mask(none)),
    (11, :enter(low)),
    (20, :unmask),
    (21, :mask(none)),
    (30, :unmask),
  ])

  expect found == [Charge { window: 1, delay: 3 }, Charge { window: 2, delay: 1 }]
}

test "a mask with a level delays that priority and those below it" {
  line = each(low, middle, high)
  found = charges_to(line, [(0, :mask(2)), (1, :raise(line)), (4, :unmask), (5, :enter(line))])
  expect found.size == if line == high { 0 } else { 1 }
}

test "a window that spans two waits is charged once" {
  found = charges_to(high, [
    (0, :mask(none)),
    (1, :raise(high)),
    (2, :enter(high)),
    (3, :raise(high)),
    (7, :unmask),
  ])

  expect found == [Charge { window: 0, delay: 5 }]
}
