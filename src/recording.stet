// Reads a trace file in a team's format.
import json { Json }
import ./layout { Column, Layout }
import ./priorities { MostUrgent }
import ./rejection { Rejection, quoted }
import ./trace { Action, Event, Line, Trace }
import ./units { Unit }

// `level` is read in a mask's row. It's none for a team whose masks have no levels.
pub data TraceColumns { time: Column = 1, event: Column = 2, line: Column = 3, level: Column? = 3 }

pub type Word = Text where 1 <= it.size <= 100

// What the event column says. A row with one of the `ignored` words isn't an event.
pub data Words {
  raise: Word = "raise",
  enter: Word = "enter",
  exit: Word = "exit",
  mask: Word = "mask",
  unmask: Word = "unmask",
  ignored: List<Word> = [],
}
  where ignored.size <= 100, "may ignore at most 100 words",
    are_distinct([raise, enter, exit, mask, unmask], ignored), "must all be different"

fn are_distinct(words: [Text], ignored: [Text]) -> Bool {
  Set.of(words).size == words.size and not words.any(word => ignored.has(word))
}

pub data TraceFormat is Json {
  layout: Layout = Layout {},
  columns: TraceColumns = TraceColumns {},
  words: Words = Words {},
  unit: Unit = :us,
}

// What's wrong with a row, before it's known which event that is.
data BadEvent { reason: Text }

// `lines` and `most_urgent` come from the priority table.
pub fn TraceFormat.read(self, file: [u8], lines: [Line], most_urgent: MostUrgent) -> Trace {
  var recorded = Trace(copy lines), positions = Map<Text, Size>()
  for position, line in lines { positions[line.name] = position }

  @layout.each_row(:trace, file, (number, row) => {
    {
      action = @read_action(row, positions, most_urgent) else return
      time_cell = @layout.cell(row, @columns.time)
      time = @unit.parse(time_cell)
        else fail BadEvent { reason: "{quoted(time_cell)} isn't a time in {@unit}" }
      if not recorded.add(Event { time, action, row: number }) {
        fail BadEvent { reason: "it's earlier than the event before it" }
      }
    } catch BadEvent { reason } {
      fail Rejection { source: :trace, row: number, event_index: recorded.events.size, reason }
    }
  })

  // An empty trace would pass every budget, and is more likely a capture that failed.
  if recorded.events.is_empty() {
    fail Rejection { source: :trace, reason: "it has no events" }
  }

  recorded
}

// Returns none for a row that's ignored.
fn TraceFormat.read_action(
  self,
  row: Str,
  positions: Map<Text, Size>,
  most_urgent: MostUrgent,
) -> Action? {
  word = @layout.cell(row, @columns.event)
  if word == @words.raise { return :raise(@read_line(row, positions)) }
  if word == @words.enter { return :enter(@read_line(row, positions)) }
  if word == @words.exit { return :exit(@read_line(row, positions)) }
  if word == @words.mask { return :mask(@read_level(row, most_urgent)) }
  if word == @words.unmask { return :unmask }
  if @words.ignored.any(ignored => ignored == word) { return none }
  fail BadEvent { reason: "{quoted(word)} isn't one of the team's words for an event" }
}

fn TraceFormat.read_line(self, row: Str, positions: Map<Text, Size>) -> Size {
  name = @layout.cell(row, @columns.line)
  positions.get(name) else fail BadEvent { reason: "{quoted(name)} isn't in the priority table" }
}

fn TraceFormat.read_level(self, row: Str, most_urgent: MostUrgent) -> Int? {
  cell = @layout.cell(row, try @columns.level)
  if cell.is_empty() { return none }
  level = most_urgent.parse(cell)
    else fail BadEvent { reason: "{quoted(cell)} isn't a mask's level" }
  level
}
