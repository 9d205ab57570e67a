fn rows_of(layout: Layout, file: Str) -> List<(Size, Text)> {
  var rows = List<(Size, Text)>()
  layout.each_row(file, (number, row) => rows.push((number, layout.cell(row, 1))))
  rows
}

test "headers, comments and blank rows are skipped, but keep their numbers" {
  rows = rows_of(Layout { skip_rows: 1 }, "name\r\na\r\n\r\n  # note\r\nb")
  expect rows == [(2, "a"), (5, "b")]
  expect rows_of(Layout { comment: "" }, "\u{feff}#1\n") == [(1, "#1")]
}

fn second_cell(separator: Separator, row: Str) -> Text { Layout { separator }.cell(row, 2) }

test second_cell {
  ",", "a, é ,c"       => "é"
  ",", "a,b\r"         => "b"
  ",", "a"             => ""
  ",", "a,,c"          => ""
  ",", `"a,x","b,y",c` => "b,y"
  "\t", "\tb"          => "b"
  " ", "  a \t b c"    => "b"
  " ", "a"             => ""
}
