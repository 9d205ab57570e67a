// Reads a priority table in a team's format, and the budget fields that come with it.
import json { Json }
import ./layout { Column, Layout, rows_of, text_of, too_many_cells }
import ./rejection { Rejection, quoted }
import ./trace { Line }
import ./units { Unit }

// This is enough for an NVIC, a GIC or a PLIC.
pub const max_lines = 1_024
pub const max_name_bytes = 100

// Which end of a team's priority numbers wins. On a Cortex-M it's the smallest.
pub type MostUrgent = largest | smallest

// Converts a team's number to a `Line.priority`, or back again.
pub fn MostUrgent.convert(self, priority: Int) -> Int {
  match self {
    :largest => priority
    :smallest => -priority
  }
}

// The text is how the team writes this `Line.priority`.
pub spec fn MostUrgent.spells(self, text: [u8], priority: Int) -> Bool {
  parsed_int(text) is some(number)
    and number == if self is :smallest { -priority } else { priority }
}

pub fn MostUrgent.parse(self, text: Str) -> Int? { @convert(try i32.of(try text.to_int())) }

pub data TableColumns { line: Column = 1, priority: Column = 2, budget: Column = 3 }

// The line and the priority may share a column, as on chips where a line's number is its priority.
pub fn TableColumns.overlap(self) -> Bool { @budget == @line or @budget == @priority }

pub fn TableColumns.highest(self) -> Column { max(@line, max(@priority, @budget)) }

pub data TableFormat is Json {
  layout: Layout = Layout {},
  columns: TableColumns = TableColumns {},
  unit: Unit = :us,
  most_urgent: MostUrgent = :largest,
}

// How many cells a row may have, or none for any number.
pub fn TableFormat.max_cells(self) -> Column? { @layout.max_cells else some(@columns.highest()) }

spec fn TableFormat.says(self, row: [u8], line: Line) -> Bool {
  line.name == @layout.cell_of(row, @columns.line)
    and @most_urgent.spells(@layout.cell_of(row, @columns.priority), line.priority)
    and @unit.spells(@layout.cell_of(row, @columns.budget), line.budget)
}

spec fn TableFormat.is_in(self, rows: [List<u8>], line: Line) -> Bool {
  any at, row in rows { @layout.holds_record(at + 1, row) and @says(row, line) }
}

pub spec fn have_distinct_names(lines: [Line]) -> Bool {
  every j in 0..lines.size {
    every i in 0..j { lines[i].name != lines[j].name }
  }
}

// Each line is what one of the rows says, and each row that holds a record has a line.
spec fn TableFormat.lists(self, rows: [List<u8>], lines: [Line]) -> Bool {
  (every line in lines { @is_in(rows, line) }) and every at, row in rows {
    if @layout.holds_record(at + 1, row) {
      any line in lines { @says(row, line) }
    }
  }
}

spec fn is_for(field: [u8], name: [u8]) -> Bool { field.cut_last('=').0.trim() == name }

// The line is as it was listed, but has the budget of the field that names it, if there is one.
spec fn TableFormat.is_amended(self, line: Line, listed: Line, budgets: [Text]) -> Bool {
  line.name == listed.name
    and line.priority == listed.priority
    and (line.budget == listed.budget or any field in budgets { is_for(field, line.name) })
    and every field in budgets {
      if is_for(field, line.name) {
        field.bytes.cut_last('=').1 is some(value) and @unit.spells(value.trim(), line.budget)
      }
    }
}

// Each of `budgets` is like "UART=12.5", and replaces that line's budget.
pub fn TableFormat.read(self, file: [u8], budgets: [Text]) -> List<Line> {
  claim if succeeds { have_distinct_names(result) }
  claim if succeeds { @layout.are_within(rows_of(file), @max_cells()) }
  claim if succeeds {
    @columns.budget != @columns.line and @columns.budget != @columns.priority
  }

  claim if succeeds {
    any listed: List<Line> {
      @lists(rows_of(file), listed)
        and result.size == listed.size
        and every at, line in result { @is_amended(line, listed[at], budgets) }
    }
  }

  if @columns.overlap() {
    fail Rejection { source: :priorities, reason: "the team's format has two values in one column" }
  }

  var lines = @read_lines(file)
  @replace_budgets(edit lines, budgets)
  lines
}

fn TableFormat.read_lines(self, file: [u8]) -> List<Line> {
  spec rows = rows_of(file)
  claim if succeeds { @lists(rows, result) and have_distinct_names(result) }
  claim if succeeds { @layout.are_within(rows, @max_cells()) }

  var lines = List<Line>()
  text = text_of(:priorities, file)
  for at, row in text.split('\n') {
    invariant at <= rows.size and _rest.remaining() == rows[at..]
    invariant @layout.are_within(rows[..at], @max_cells())
    invariant have_distinct_names(lines) and every line in lines { @is_in(rows, line) }
    invariant every done in 0..at {
      if @layout.holds_record(done + 1, rows[done]) {
        any line in lines { @says(rows[done], line) }
      }
    }

    number = at + 1
    if not @layout.is_record(number, row) { continue }
    if not @layout.has_at_most(row, @max_cells()) { fail bad_row(number, too_many_cells) }
    line = @read_line(number, row)
    if lines.size == max_lines { fail bad_row(number, "there are over {max_lines} lines") }
    if lines.any(other => other.name == line.name) {
      fail bad_row(number, "{quoted(line.name)} is listed twice")
    }

    lines.push(line)
  }

  if lines.is_empty() {
    fail Rejection { source: :priorities, reason: "it lists no lines" }
  }

  lines
}

fn TableFormat.read_line(self, number: Size, row: Str) -> Line {
  claim if succeeds { @says(row, result) }

  name = @layout.cell(row, @columns.line)
  if not 1 <= name.size <= max_name_bytes {
    fail bad_row(number, "a line's name must have 1 to {max_name_bytes} bytes")
  }

  // Every stray byte is read as this, so another line's events could pass for this one's.
  if name.contains("\u{fffd}") { fail bad_row(number, "{quoted(name)} isn't valid UTF-8") }

  priority_cell = @layout.cell(row, @columns.priority)
  priority = @most_urgent.parse(priority_cell)
    else fail bad_row(number, "{quoted(priority_cell)} isn't a priority")

  budget_cell = @layout.cell(row, @columns.budget)
  budget = @unit.parse(budget_cell)
    else fail bad_row(number, "{quoted(budget_cell)} isn't a budget in {@unit}")

  Line { name, priority, budget }
}

fn TableFormat.replace_budgets(self, edit lines: List<Line>, budgets: [Text]) {
  proved require have_distinct_names(lines)
  claim lines.size == (old lines).size
  claim if succeeds {
    every at, line in lines { @is_amended(line, (old lines)[at], budgets) }
  }

  var replaced = Set<Size>()
  for done, field in budgets {
    // The fields so far have been applied.
    invariant every at, line in lines { @is_amended(line, (old lines)[at], budgets[..done]) }
    invariant every at, line in lines {
      every i in 0..done {
        if is_for(budgets[i], line.name) { replaced.has(at) }
      }
    }

    (name, value) = field.cut_last('=')
    budget = @unit.parse(value?.trim() else "")
      else fail bad_budget("{quoted(field)} isn't LINE=BUDGET, with a budget in {@unit}")

    at = lines.find_where(line => line.name == name.trim())
      else fail bad_budget("{quoted(name)} isn't in the priority table")

    if replaced.has(at) { fail bad_budget("{quoted(name)} is given twice") }
    replaced.add(at)
    lines[at].budget = budget
  }
}

fn bad_row(row: Size, reason: Str) -> Rejection { Rejection { source: :priorities, row, reason } }
fn bad_budget(reason: Str) -> Rejection { Rejection { source: :budget, reason } }
