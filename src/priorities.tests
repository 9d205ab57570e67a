test "a table is read, and a budget field replaces one budget" {
  lines =
    TableFormat {}.read("# line, priority, budget\nUART, 1, 50\nTimer 2, -3, 0.5\n", ["UART = 7"])
  expect lines == [
    Line { name: "UART", priority: 1, budget: 7_000 },
    Line { name: "Timer 2", priority: -3, budget: 500 },
  ]
}

test "a team can have its own columns, unit and order of priorities" {
  format = TableFormat {
    layout: Layout { separator: " ", skip_rows: 1 },
    columns: TableColumns { priority: 1, budget: 2, line: 4 },
    unit: :cycles,
    most_urgent: :smallest,
  }

  [nmi, uart] =
    format.read("prio max vec name\n0 12 2 NMI\n5 900 37 UART", []) else panic("two lines")
  expect nmi.priority > uart.priority and uart.name == "UART" and uart.budget == 900
}

test "a line's number may be its priority, but a budget needs its own column" {
  numbered = TableFormat { columns: TableColumns { priority: 1, budget: 2 } }
  expect numbered.read("7,5", []) == [Line { name: "7", priority: 7, budget: 5_000 }]
  overlapping = TableFormat { columns: TableColumns { budget: each(1, 2) } }
  expect overlapping.read("7,5", []) fails Rejection { source: :priorities, .. }
}

fn refusal(file: Str, budgets: [Text]) -> Text {
  _ = TableFormat {}.read(file, budgets) catch e { return e.message() }
  "none"
}

test refusal {
  "# nothing", []         => "Priority table: it lists no lines."
  "A,1,5\n\nA,2,5", []    => `Priority table, row 3: "A" is listed twice.`
  ",1,5", []              => "Priority table, row 1: a line's name must have 1 to 100 bytes."
  "A,high,5", []          => `Priority table, row 1: "high" isn't a priority.`
  "A,2147483648,5", []    => `Priority table, row 1: "2147483648" isn't a priority.`
  "A,1", []               => `Priority table, row 1: "" isn't a budget in us.`
  "A,1,5", ["A"]          => `Budget field: "A" isn't LINE=BUDGET, with a budget in us.`
  "A,1,5", ["B=1"]        => `Budget field: "B" isn't in the priority table.`
  "A,1,5", ["A=1", "A=2"] => `Budget field: "A" is given twice.`
}

test "a name that isn't UTF-8 is refused, since it can't be told from others" {
  expect TableFormat {}.read(concat(["T", [0xe4], ",1,5"]), []) fails Rejection { row: some(1), .. }
  with_notes = TableFormat { layout: Layout { max_cells: 4 } }
  expect with_notes.read(concat(["Tä,1,5,", [0xe4]]), []).size == 1
}

fn table_of(count: Size) -> Text { List.filled_by(count, i => "IRQ{i},1,5").join("\n") }

test "a table has at most 1,024 lines" {
  expect refusal(table_of(1_024), []) == "none"
  expect refusal(table_of(1_025), []) == "Priority table, row 1025: there are over 1024 lines."
}
