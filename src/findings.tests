import ./sample_traces { high, low, middle, trace_of }

test "a line is over its budget only if a wait was longer than it" {
  end = each(u32(10), 11)
  served = of_trace(trace_of([(0, :raise(low)), (end, :enter(low))]))
  starved = of_trace(trace_of([(0, :raise(low)), (end, :raise(high))]))
  expect served.lines[low].is_over_budget == (end == 11)
  expect starved.lines[low].is_over_budget == (end == 11)
}

test "the costliest window is the one whose delays add up to the most" {
  found = of_trace(trace_of([
    (0, :raise(low)),
    (0, :mask(none)),
    (5, :unmask),
    (6, :raise(middle)),
    (6, :mask(none)),
    (9, :unmask),
  ]))

  expect found.costliest is some(costly) and costly.window.opened == 4 and costly.cost == 6
  expect found.lines[low].costliest is some(costly) and costly.window.opened == 1
}

test "an empty trace has nothing to report" {
  found = of_trace(trace_of([]))
  expect found.costliest is none and found.lines.all(line => line.worst is none)
}
