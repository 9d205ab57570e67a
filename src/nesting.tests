import ./sample_traces { high, low, middle, peer, trace_of }

test "only the innermost handler is preempted, and only by a higher priority" {
  nesting = replay(trace_of([
    (0, :enter(low)),
    (1, :enter(middle)),
    (2, :enter(high)),
    (3, :exit(high)),
    (4, :exit(middle)),
    (5, :enter(high)),
  ]))

  expect nesting == Nesting { preemptions: [2, 0, 1, 0] }
}

test "an entry at an equal or lower priority is a conflict, and not a preemption" {
  (running, entered) = each((low, peer), (low, low), (high, middle))
  nesting = replay(trace_of([(0, :enter(running)), (1, :enter(entered))]))
  expect nesting == Nesting { preemptions: [0, 0, 0, 0], conflicts: 1, first_conflict: 1 }
}

test "an exit with no matching entry is rejected by its index" {
  expect replay(trace_of([(0, :raise(low)), (1, :exit(low))])) fails UnmatchedExit { index: 1 }

  twice = trace_of([(0, :enter(low)), (1, :exit(low)), (2, :exit(low))])
  expect replay(twice) fails UnmatchedExit { index: 2 }

  crossed = trace_of([(0, :enter(low)), (1, :enter(high)), (2, :exit(low)), (3, :exit(high))])
  expect replay(crossed) fails UnmatchedExit { index: 2 }
}
