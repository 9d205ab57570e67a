// How a team writes its two files.
import json { Json }
import ./priorities { TableFormat }
import ./recording { TraceFormat }

pub data Format is Json {
  trace: TraceFormat = TraceFormat {},
  priorities: TableFormat = TableFormat {},
} where trace.unit.tick() == priorities.unit.tick(), "must have both files in cycles, or neither"
