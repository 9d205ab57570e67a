import ./sample_traces { high, low, trace_of }

test "a wait runs from the first raise to the next entry" {
  waits = by_line(trace_of([
    (10, :raise(low)),
    (12, :raise(low)),
    (17, :enter(low)),
    (18, :raise(low)),  // Its own handler is running.
    (20, :exit(low)),
    (21, :enter(low)),
  ]))

  expect waits[low] == [
    Wait { raised: 0, until: 2, start: 10, end: 17 },
    Wait { raised: 3, until: 5, start: 18, end: 21 },
  ]
}

test "a line that's never entered waits until the trace ends" {
  waits = by_line(trace_of([(1, :raise(low)), (2, :raise(high)), (9, :enter(high))]))
  expect waits[low] == [Wait { raised: 0, until: 3, start: 1, end: 9 }]
}

test "an entry with no raise isn't a wait" {
  expect by_line(trace_of([(1, :enter(low)), (2, :exit(low))]))[low].is_empty()
}
