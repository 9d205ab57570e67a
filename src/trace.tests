test "events may share a time, but may not go back" {
  var trace = Trace([])
  expect trace.add(Event { time: 5, action: :mask(none), row: 1 })
  expect trace.add(Event { time: 5, action: :unmask, row: 2 })
  expect not trace.add(Event { time: 4, action: :unmask, row: 3 })
  expect trace.events.size == 2
}
