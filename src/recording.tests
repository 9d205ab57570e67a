const sample_lines: List<Line> = [
  Line { name: "UART", priority: 1, budget: 50 },
  Line { name: "TIMER", priority: 2, budget: 5 },
]

test "each kind of event is read" {
  file = "# boot\n1,mask\n1.5,raise,TIMER\n2,mask,1\n2,enter,TIMER\n3,exit,TIMER\n4,unmask\n"
  expect TraceFormat {}.read(file, sample_lines, :largest).events == [
    Event { time: 1_000, action: :mask(none), row: 2 },
    Event { time: 1_500, action: :raise(1), row: 3 },
    Event { time: 2_000, action: :mask(1), row: 4 },
    Event { time: 2_000, action: :enter(1), row: 5 },
    Event { time: 3_000, action: :exit(1), row: 6 },
    Event { time: 4_000, action: :unmask, row: 7 },
  ]
}

test "a team can have its own columns, words and unit" {
  format = TraceFormat {
    layout: Layout { separator: " " },
    columns: TraceColumns { event: 1, line: 2, time: 3, level: 4 },
    words: Words { raise: "PEND", mask: "BASEPRI", ignored: ["TASK"] },
    unit: :cycles,
  }

  file = "PEND UART 7\nTASK idle\nBASEPRI - 9 5"
  expect format.read(file, sample_lines, :smallest).events
    == [Event { time: 7, action: :raise(0), row: 1 }, Event { time: 9, action: :mask(-5), row: 3 }]
}

test "masks have no levels if the format has no column for them" {
  format = TraceFormat { columns: TraceColumns { level: none } }
  expect format.read("1,mask,main.c", sample_lines, :largest).events[0].action == :mask(none)
}

test "a mask at the unmask_level is an unmask, whichever way priorities count" {
  file = "1,mask,3\n2,mask,03\n3,mask"
  events = TraceFormat { unmask_level: 3 }.read(file, sample_lines, each(MostUrgent.all)).events
  expect events.map(event => event.action) == [:unmask, :unmask, :mask(none)]
}

test "a mask at the unmask_level doesn't pass for a comment" {
  format = TraceFormat {
    layout: Layout { comment: "-" },
    columns: TraceColumns { line: 1, level: 1, time: 3 },
    unmask_level: -1,
  }

  expect format.read("5,mask,1\n-1,mask,2", sample_lines, :largest) fails Rejection {
    row: some(2),
    ..,
  }
}

test "a mask's time isn't taken for its level" {
  format = TraceFormat { columns: TraceColumns { event: 1, line: 2, time: 3 } }
  expect format.read("mask,,100", sample_lines, :smallest) fails Rejection { source: :trace, .. }
}

test "a stray quote in an unused cell doesn't hide a mask's level" {
  format = TraceFormat { columns: TraceColumns { level: 4 } }
  expect format.read(`1,mask,5" fan,0`, sample_lines, :largest).events[0].action == :mask(0)
}

fn refusal(file: Str) -> Text {
  _ = TraceFormat {}.read(file, sample_lines, :largest) catch e { return e.message() }
  "none"
}

test refusal {
  "# nothing"                               => "Trace: it has no events."
  "\n1,mask\nsoon,unmask"                   => `Trace, event 1, row 3: "soon" isn't a time in us.`
  "2,mask\n1,unmask"                        => "Trace, event 1, row 2: it's earlier than the event before it."
  "1,rise,UART"                             => `Trace, event 0, row 1: "rise" isn't one of the team's words for an event.`
  "1,exit,SPI"                              => `Trace, event 0, row 1: "SPI" isn't in the priority table.`
  "1,raise,UART,cpu0\r90,enter,UART,cpu0\r" => "Trace, row 1: rows must end in LF or CR LF, not CR alone."
  "1,mask,all"                              => `Trace, event 0, row 1: "all" isn't a mask's level.`
}

test "a word can't have two meanings" {
  words = each(`{"words":{"exit":"enter"}}`, `{"words":{"ignored":["mask"]}}`)
  expect json.try_decode<TraceFormat>(words) is none
}
