import ./sample_traces { high, low, middle, trace_of }
import ./trace { Action }

fn charges_to(line: Size, events: [(u32, Action)]) -> List<Charge> {
  sample = trace_of(events)
  for_waits(masks.windows_of(sample), waits.by_line(sample)[line], sample.lines[line].priority)
}

test "a window is charged only for the time that it shares with a wait" {
  found = charges_to(low, [
    (0, :mask(none)),
    (5, :raise(low)),  // The first window only touches the wait.
    (5, :unmask),
    (6, :mask(none)),
    (9, :unmask),
    (10, :mask(none)),
    (11, :enter(low)),
    (20, :unmask),
    (21, :mask(none)),
    (30, :unmask),
  ])

  expect found == [Charge { window: 1, delay: 3 }, Charge { window: 2, delay: 1 }]
}

test "a mask with a level delays that priority and those below it" {
  line = each(low, middle, high)
  found = charges_to(line, [(0, :mask(2)), (1, :raise(line)), (4, :unmask), (5, :enter(line))])
  expect found.size == if line == high { 0 } else { 1 }
}

test "a window that spans two waits is charged once" {
  found = charges_to(high, [
    (0, :mask(none)),
    (1, :raise(high)),
    (2, :enter(high)),
    (3, :raise(high)),
    (7, :unmask),
  ])

  expect found == [Charge { window: 0, delay: 5 }]
}
