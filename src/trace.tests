test "events may share a time, but may not go back" {
  var trace = Trace([])
  expect trace.add(Event { time: 5, action: :mask(none), row: 1 })
  expect trace.add(Event { time: 5, action: :unmask, row: 2 })
  expect not trace.add(Event { time: 4, action: :unmask, row: 3 })
  expect trace.events.size == 2
}

test "a trace ends at its last event, unless it's extended after that" {
  var trace = Trace([])
  trace.extend_to(9)
  expect trace.add(Event { time: 5, action: :unmask, row: 1 }) and trace.time_at(1) == 5
  for time in [8, 6] { trace.extend_to(time) }
  expect trace.time_at(0) == 5 and trace.time_at(1) == 8
}
