// Why an upload can't be audited.
import json { Json }

pub type Source = trace | priorities | budget

// `row` counts a file's rows from 1, and `event_index` counts a trace's events from 0.
pub data Rejection { source: Source, row: Size? = none, event_index: Size? = none, reason: Text }

pub Rejection is Json { writes_null = true }

pub fn Rejection.message(self) -> Text {
  var place: Text = match @source {
    :trace => "Trace"
    :priorities => "Priority table"
    :budget => "Budget field"
  }

  if @event_index is some(index) { place.add(", event {index}") }
  if @row is some(row) { place.add(", row {row}") }
  "{place}: {@reason}."
}

// Quotes a cell for a reason. A cell may be as long as its file, so this keeps only the start.
pub fn quoted(cell: Str) -> Text { json.quote(cell.first_bytes(100)) }
