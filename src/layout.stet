// How a team's text file is cut into rows and cells.
import json { Json }
import server/store
import ./rejection { Rejection, Source }

const possible_separators = ascii_set(",;:| \t")

pub type Separator = Text
  where it.size == 1 and possible_separators.has(it[0]), "must be one of , ; : | space or tab"

// Columns count from 1.
pub type Column = Int where 1 <= it <= 1_000

pub type CommentMark = Text where it.size <= 100

// A separator of one space stands for any run of spaces and tabs. `skip_rows` is for a header. An
// empty `comment` means that the file has no comments. `max_cells` is none if it's left out, and
// then follows the file's columns. It's `some(none)`, or null, for no limit.
pub data Layout is Json {
  separator: Separator = ",",
  skip_rows: Size = 0,
  comment: CommentMark = "#",
  max_cells: Column?? = none,
}

// A layout that was saved before there was a `max_cells` has no limit.
pub Layout is store.Row {
  version = 2

  fn upgrade(take old: LayoutV1) -> Layout {
    Layout {
      separator: old.separator,
      skip_rows: old.skip_rows,
      comment: old.comment,
      max_cells: some(none),
    }
  }
}

data LayoutV1 { separator: Separator = ",", skip_rows: Size = 0, comment: CommentMark = "#" }
pub LayoutV1 is store.Row

const byte_order_mark = "\u{feff}"

pub spec fn rows_of(file: [u8]) -> List<List<u8>> {
  text = file.utf8_lossy()
  (text.strip_prefix(byte_order_mark) else text).parts('\n')
}

// A serial log may have stray bytes. They matter only in a cell that's used, which is then refused.
pub fn text_of(source: Source, file: [u8]) -> Text {
  claim if succeeds { result.bytes.parts('\n') == rows_of(file) }

  text = file.utf8_lossy()
  if text.has('\r') { refuse_lone_cr(source, text) }
  if text.strip_prefix(byte_order_mark) is some(rest) { rest } else { text }
}

// If a CR is meant to end a row, the rows after it would pass for unused cells or a comment.
fn refuse_lone_cr(source: Source, text: Str) {
  for at, row in text.split('\n') {
    if row.trim().has('\r') {
      fail Rejection { source, row: at + 1, reason: "rows must end in LF or CR LF, not CR alone" }
    }
  }
}

const whitespace = ascii_set(" \t\n\r\u{c}")

spec fn is_blank(text: [u8]) -> Bool {
  every char in utf8_chars(text) { is_blank_char(char) }
}

// The row isn't a header, a blank or a comment. `number` counts a file's rows from 1.
pub spec fn Layout.holds_record(self, number: Int, row: [u8]) -> Bool {
  opaque
  is_comment = @comment != ""
    and row.trim_start_chars(whitespace).starts_with(@comment)
    and not (@separator == "\t" and is_blank(row.cut('\t').0))

  number > @skip_rows and not is_blank(row) and not is_comment
}

pub fn Layout.is_record(self, number: Size, row: Str) -> Bool {
  claim result == @holds_record(number, row)

  number > @skip_rows and not @is_comment(row) and not row.is_blank()
}

// Where tabs separate cells, one at the start of a row is an empty cell, and not an indent.
fn Layout.is_comment(self, row: Str) -> Bool {
  if @comment.is_empty() or not row.trim_start().starts_with(@comment) { return false }
  @separator != "\t" or not row.cut('\t').0.is_blank()
}

// Where the first separator from `at` on is, apart from those between a pair of quotes.
spec fn cell_end(row: [u8], separator: u8, at: Int) -> Int {
  require 0 <= at <= row.size
  decreases row.size - at
  claim at <= result <= row.size

  if at == row.size or row[at] == separator { return at }
  if row[at] == '"' and row[at + 1..].find('"') is some(length) {
    return cell_end(row, separator, at + length + 2)
  }

  cell_end(row, separator, at + 1)
}

// The cell that's `skipped` cells after the one at `start`.
spec fn cell_after(row: [u8], separator: u8, start: Int, skipped: Int) -> [u8] {
  require 0 <= start <= row.size
  decreases row.size - start

  end = cell_end(row, separator, start)
  if skipped <= 0 { return row[start..end] }
  if end == row.size { [] } else { cell_after(row, separator, end + 1, skipped - 1) }
}

spec fn without_quotes(cell: [u8]) -> [u8] {
  is_quoted = cell.size >= 2 and cell[0] == '"' and cell[cell.size - 1] == '"'
  if is_quoted { cell[1..cell.size - 1] } else { cell }
}

pub spec fn Layout.cell_of(self, row: [u8], column: Int) -> [u8] {
  opaque
  if @separator == " " { return row.word_list().get(column - 1) else [] }
  without_quotes(cell_after(row, @separator[0], 0, column - 1).trim())
}

// The row has nothing past its first `max_cells` cells.
pub spec fn Layout.is_within(self, row: [u8], max_cells: Column?) -> Bool {
  opaque
  limit = max_cells else return true
  every column: Int {
    if column > limit { @cell_of(row, column).size == 0 }
  }
}

// That's so of every row that isn't a header, a blank or a comment.
pub spec fn Layout.are_within(self, rows: [List<u8>], max_cells: Column?) -> Bool {
  every at, row in rows {
    if @holds_record(at + 1, row) { @is_within(row, max_cells) }
  }
}

// Returns a cell without the spaces and quotes around it. One that the row lacks is empty.
pub fn Layout.cell(self, row: Str, column: Column) -> Str {
  claim result.bytes == @cell_of(row, column)

  if @separator == " " { return row.words().get(column - 1) else "" }

  separator = @separator[0]
  var start = 0
  for current in 1..column {
    invariant cell_after(row, separator, 0, column - 1)
      == cell_after(row, separator, start, column - current)

    end = find_cell_end(row, separator, start)
    if end == row.size { return "" }
    start = end + 1
  }

  unquoted(row[start..find_cell_end(row, separator, start)])
}

// Empty cells at the end of the row don't count.
pub fn Layout.has_at_most(self, row: Str, max_cells: Column?) -> Bool {
  claim result == @is_within(row, max_cells)

  limit = max_cells else return true
  if @separator == " " {
    prove @cell_of(row, limit + 1) == (row.bytes.word_list().get(limit) else [])
    return row.words().get(limit) is none
  }

  separator = @separator[0]
  var current = 1, start = 0
  loop {
    invariant every column: Int {
      if column >= current {
        cell_after(row, separator, 0, column - 1)
          == cell_after(row, separator, start, column - current)
      }
    }

    invariant every column in limit + 1..current { @cell_of(row, column).size == 0 }

    end = find_cell_end(row, separator, start)
    prove @cell_of(row, current) == without_quotes(row.bytes[start..end].trim())
    if current > limit and not unquoted(row[start..end]).is_empty() { return false }
    if end == row.size { return true }
    current += 1
    start = end + 1
  }
}

pub const too_many_cells = "it has more cells than the format's max_cells allows"

fn find_cell_end(row: [u8], separator: u8, start: Size) -> Size {
  require start <= row.size
  claim result == cell_end(row, separator, start)

  var at: Size = start
  while at < row.size and row[at] != separator {
    // A quote that's never closed is just text, or it would hide the rest of the row.
    if row[at] == '"' and row[at + 1..].find('"') is some(length) { at += length + 1 }
    at += 1
  }

  at
}

fn unquoted(cell: Str) -> Str {
  claim result.bytes == without_quotes(cell.bytes.trim())

  cell.trim().strip_prefix(`"`)?.strip_suffix(`"`) else cell.trim()
}
