fn rows_of(layout: Layout, file: Str) -> List<(Size, Text)> {
  var rows = List<(Size, Text)>()
  layout.each_row(:trace, file, (number, row) => rows.push((number, layout.cell(row, 1))))
  rows
}

test "headers, comments and blank rows are skipped, but keep their numbers" {
  rows = rows_of(Layout { skip_rows: 1 }, "name\r\na\r\n\r\n  # note\r\nb")
  expect rows == [(2, "a"), (5, "b")]
  expect rows_of(Layout { comment: "" }, "\u{feff}#1\n") == [(1, "#1")]
}

test "a CR may come beside an LF, but can't hide the rows that follow it" {
  expect rows_of(Layout {}, each("a\n\rb\n\r", "a\r\r\nb\r")) == [(1, "a"), (2, "b")]
  file = each("\na,x\rb,y", "\n# note\rb")
  expect rows_of(Layout { skip_rows: each(0, 2) }, file) fails Rejection { row: some(2), .. }
}

test "a row isn't a comment because its second cell starts like one" {
  expect rows_of(Layout { separator: "\t" }, "\t#1\t5\n # note\n#\tnote") == [(1, "")]
  expect rows_of(Layout {}, ",#1,5\n\t# note") == [(1, "")]
}

fn second_cell(separator: Separator, row: Str) -> Text { Layout { separator }.cell(row, 2) }

test second_cell {
  ",", "a, é ,c"        => "é"
  ",", "a,b\r"          => "b"
  ",", "a"              => ""
  ",", "a,,c"           => ""
  ",", `"a,x","b,y",c`  => "b,y"
  ",", `5" fan,b,c`     => "b"
  ",", `"a ""x"", y",b` => "b"
  "\t", "\tb"           => "b"
  " ", "  a \t b c"     => "b"
  " ", "a"              => ""
}
