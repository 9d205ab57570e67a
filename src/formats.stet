// How a team writes its two files.
import error
import json { Json }
import ./layout { Column }
import ./priorities { TableFormat }
import ./recording { TraceFormat }

pub data Format is Json {
  trace: TraceFormat = TraceFormat {},
  priorities: TableFormat = TableFormat {},
} where trace.unit.tick() == priorities.unit.tick(), "must have both files in cycles, or neither"

// Fails with 400 unless a team may save this format. As `where` clauses, these checks would stop
// the store from loading a format that it already has.
pub fn Format.validate(self) {
  error.check(
    not @trace.columns.overlap(),
    "a trace's time and event each need a column of their own (level is in 3 by default)",
  )

  error.check(
    not @priorities.columns.overlap(),
    "a table's budget needs a column of its own (it's in 3 by default)",
  )

  check_max_cells(@trace.max_cells(), @trace.columns.highest())
  check_max_cells(@priorities.max_cells(), @priorities.columns.highest())
}

fn check_max_cells(max_cells: Column?, highest: Column) {
  limit = max_cells else return
  error.check(limit >= highest, "max_cells can't be below {highest}, its file's highest column")
}

// The same format, with the limits that are in force in place of any that were left out.
pub fn Format.spelled_out(take self) -> Format {
  @trace.layout.max_cells = some(@trace.max_cells())
  @priorities.layout.max_cells = some(@priorities.max_cells())
  self
}
