fn records_of(layout: Layout, file: Str) -> List<(Size, Text)> {
  var rows = List<(Size, Text)>()
  for at, row in text_of(:trace, file).split('\n') {
    if layout.is_record(at + 1, row) { rows.push((at + 1, layout.cell(row, 1))) }
  }

  rows
}

test "headers, comments and blank rows are skipped, but keep their numbers" {
  rows = records_of(Layout { skip_rows: 1 }, "name\r\na\r\n\r\n  # note\r\nb")
  expect rows == [(2, "a"), (5, "b")]
  expect records_of(Layout { comment: "" }, "\u{feff}#1\n") == [(1, "#1")]
}

test "a CR may come beside an LF, but can't hide the rows that follow it" {
  expect records_of(Layout {}, each("a\n\rb\n\r", "a\r\r\nb\r")) == [(1, "a"), (2, "b")]
  file = each("\na,x\rb,y", "\n# note\rb")
  expect records_of(Layout { skip_rows: each(0, 2) }, file) fails Rejection { row: some(2), .. }
}

test "a row isn't a comment because its second cell starts like one" {
  expect records_of(Layout { separator: "\t" }, "\t#1\t5\n # note\n#\tnote") == [(1, "")]
  expect records_of(Layout {}, ",#1,5\n\t# note") == [(1, "")]
}

fn second_cell(separator: Separator, row: Str) -> Text { Layout { separator }.cell(row, 2) }

test second_cell {
  ",", "a, é ,c"        => "é"
  ",", "a,b\r"          => "b"
  ",", "a"              => ""
  ",", "a,,c"           => ""
  ",", `"a,x","b,y",c`  => "b,y"
  ",", `5" fan,b,c`     => "b"
  ",", `"a ""x"", y",b` => "b"
  "\t", "\tb"           => "b"
  " ", "  a \t b c"     => "b"
  " ", "a"              => ""
}

fn has_two_cells_at_most(separator: Separator, row: Str) -> Bool {
  Layout { separator }.has_at_most(row, 2)
}

test has_two_cells_at_most {
  ",", "a"            => true
  ",", "a,b,c"        => false
  ",", ",,c"          => false
  ",", "a,b,,,e,"     => false
  ",", "a,b, ,,\r"    => true
  ",", `a,b,""`       => true
  ",", `a,"b,c"`      => true
  ",", `a,5" fan,c`   => false
  "\t", "a\tb\t\t"    => true
  "\t", "\ta\tb"      => false
  " ", "  a \t b  \r" => true
  " ", `a "b c"`      => false
}

test "the largest max_cells is a limit too" {
  layout = Layout { separator: each(",", " ") }
  row = "x{layout.separator}".repeat(1_000)
  expect layout.has_at_most(row, 1_000) and not layout.has_at_most("{row}x", 1_000)
}
