// How a team writes its two files.
import json { Json }
import ./priorities { TableFormat }
import ./recording { TraceFormat }

pub data Format is Json {
  trace: TraceFormat = TraceFormat {},
  priorities: TableFormat = TableFormat {},
} where trace.unit.tick() == priorities.unit.tick(), "must have both files in cycles, or neither"

// The same format, with the limits that are in force in place of any that were left out.
pub fn Format.spelled_out(take self) -> Format {
  @trace.layout.max_cells = some(@trace.max_cells())
  @priorities.layout.max_cells = some(@priorities.max_cells())
  self
}
