// Helpers for the tests that audit a pair of files without the server, and look at the report.
import json
import ./formats { Format }
import ./report { CausesReport, LineReport, MissReport, Report, WindowReport, WorstWait, of_files }
import ./sample_files { file_of }

// The format is in JSON, as a team would send it.
pub fn audit_text(format: Str, rows: Str, table: Str = "A,2,5", budgets: [Text] = []) -> Report {
  of_files(json.decode_strict<Format>(format), file_of(rows), file_of(table), budgets)
}

pub fn worst_wait(report: Report, line: Size = 0) -> WorstWait {
  report.lines[line].worst else panic("the line was raised")
}

pub fn worst_causes(line: LineReport) -> CausesReport {
  line.worst?.causes else panic("the line was raised")
}

pub fn misses_in(report: Report) -> List<MissReport> {
  report.worst_misses else panic("a new report lists its misses")
}

// The window's first and last events, its length, its level and its cost.
pub fn figures_of(found: WindowReport?) -> (Size, Size?, Int, Int?, Int) {
  window = found else panic("a window is named")
  (window.opened.event_index, window.closed?.event_index, window.length, window.level, window.cost)
}

// The time that was masked, that each handler took, that other handlers took, and that's left.
pub fn times_in(found: CausesReport) -> (Int, List<(Text, Int)>, Int, Int) {
  handlers: List<(Text, Int)> = found.handlers.map(it => (it.name, it.time))
  (found.masked, handlers, found.other_handlers, found.unexplained)
}
