// A slow, plain auditor, written from SPEC.md and NOTES.md. It calls none of the real one's code,
// and never intersects two spans: it asks what was pending and masked from each event to the next.
import ./boards { Board }
import ./report {
  CausesReport, HandlerReport, LineReport, MissReport, Place, Report, WindowReport, WorstWait,
}
import ./units { Unit }

fn outranks(board: Board, priority: Int, other: Int) -> Bool {
  if board.most_urgent is :largest { priority > other } else { priority < other }
}

fn place(board: Board, index: Size) -> Place {
  Place { event_index: index, row: board.events[index].row, time: board.events[index].time }
}

// How long it is from this event to the next, or to the end of the capture.
fn time_after(board: Board, index: Size) -> Int {
  next = board.events.get(index + 1) else return board.idle
  next.time - board.events[index].time
}

// For each event, the raise that the line has been pending since, once that event has happened.
fn pending_since(board: Board, line: Size) -> List<Size?> {
  var states = List<Size?>(), since: Size? = none
  for index, event in board.events {
    if event.action == :raise(line) and since is none { since = index }
    if event.action == :enter(line) { since = none }
    states.push(since)
  }

  states
}

// A plain mask holds back most, and then the most urgent level.
fn strictest(board: Board, open: [Int?]) -> Int? {
  if open.has(none) { return none }
  levels = open.filter_map(level => level)
  if board.most_urgent is :largest { levels.max() } else { levels.min() }
}

data Masked { opened: Size, level: Int? }

// For each event, the window that's open once that event has happened.
fn windows_after(board: Board) -> List<Masked?> {
  var states = List<Masked?>(), open = List<Int?>(), window: Masked? = none
  for index, event in board.events {
    if event.action is :mask(_) | :unmask and board.masks is :switch { open.clear() }
    match event.action {
      :unmask => _ = open.pop()
      :mask(some(level)) if board.unmask_level is some(off) and level == off => _ = open.pop()
      :mask(level) => open.push(level)
      :raise(_) | :enter(_) | :exit(_) => {}
    }

    level = strictest(board, open)
    if open.is_empty() {
      window = none
    } else if not (window is some(current) and current.level == level) {
      window = Masked { opened: index, level }
    }

    states.push(window)
  }

  states
}

fn masked_since(board: Board) -> List<Size?> { windows_after(board).map(window => window?.opened) }

// Returns the event that ended what began at `start`, if any did, and how long it lasted.
fn end_of(board: Board, states: [Size?], start: Size) -> (Place?, Int) {
  var length = 0
  for index in start..states.size {
    if states[index] != start { return (place(board, index), length) }
    length += time_after(board, index)
  }

  (none, length)
}

fn starts_in(states: [Size?]) -> List<Size> {
  var starts = List<Size>()
  for index, since in states {
    if since == index { starts.push(index) }
  }

  starts
}

// For each event, how long the window that it opened held this line back.
fn held_back(board: Board, line: Size) -> List<Int> {
  (pending, masked) = (pending_since(board, line), windows_after(board))
  var held = List.filled(board.events.size, 0)
  for index in 0..board.events.size {
    window = masked[index] else continue
    is_above = window.level is some(level) and outranks(board, board.lines[line].priority, level)

    if pending[index] is not none and not is_above {
      held[window.opened] += time_after(board, index)
    }
  }

  held
}

fn costliest(board: Board, costs: [Int]) -> WindowReport? {
  cost = try costs.max()
  if cost == 0 { return none }
  opened = try costs.find(cost)
  (closed, length) = end_of(board, masked_since(board), opened)
  WindowReport {
    opened: place(board, opened),
    closed,
    length,
    level: windows_after(board)[opened]?.level,
    cost,
  }
}

// An entry that came while another handler was the innermost.
data Nested { index: Size, under: Size, is_preemption: Bool }

fn nested_entries(board: Board) -> List<Nested> {
  var nested = List<Nested>(), running = List<Size>()
  for index, event in board.events {
    if event.action is :exit(_) { _ = running.pop() }
    :enter(line) = event.action else continue
    if running.last() is some(under) {
      is_preemption = outranks(board, board.lines[line].priority, board.lines[under].priority)
      nested.push(Nested { index, under, is_preemption })
    }

    running.push(line)
  }

  nested
}

// For each event, the innermost handler that's running once that event has happened.
fn innermost_after(board: Board) -> List<Size?> {
  var states = List<Size?>(), running = List<Size>()
  for event in board.events {
    if event.action is :exit(_) { _ = running.pop() }
    if event.action is :enter(line) { running.push(line) }
    states.push(running.last())
  }

  states
}

// What the wait that began at `raised` went to.
fn causes_of(board: Board, line: Size, raised: Size) -> CausesReport {
  (masked, innermost) = (windows_after(board), innermost_after(board))
  priority = board.lines[line].priority
  var held = List.filled(board.events.size, 0), ran = List.filled(board.lines.size, 0)
  var unexplained = 0
  for index, since in pending_since(board, line) {
    if since != raised { continue }
    if masked[index] is some(window)
        and not (window.level is some(level) and outranks(board, priority, level)) {
      held[window.opened] += time_after(board, index)
    } else if innermost[index] is some(handler)
        and not outranks(board, priority, board.lines[handler].priority) {
      ran[handler] += time_after(board, index)
    } else {
      unexplained += time_after(board, index)
    }
  }

  var handlers = List<HandlerReport>()
  while handlers.size < 5 and ran.find_max_by(time => time) is some(longest) and ran[longest] > 0 {
    handlers.push(HandlerReport { name: board.lines[longest].name, time: ran[longest] })
    ran[longest] = 0
  }

  CausesReport {
    masked: held.sum(),
    window: costliest(board, held),
    handlers,
    other_handlers: ran.sum(),
    unexplained,
  }
}

fn line_report(board: Board, line: Size) -> LineReport {
  (pending, held) = (pending_since(board, line), held_back(board, line))
  var worst: WorstWait? = none
  for raised in starts_in(pending) {
    (entered, latency) = end_of(board, pending, raised)
    if latency > (worst?.latency else -1) {
      worst = WorstWait {
        latency,
        raised: place(board, raised),
        entered,
        causes: causes_of(board, line, raised),
      }
    }
  }

  waits = starts_in(pending)
  LineReport {
    name: board.lines[line].name,
    priority: board.lines[line].priority,
    budget: board.lines[line].budget,
    is_over_budget: (worst?.latency else 0) > board.lines[line].budget,
    waits: waits.size,
    misses: waits.count(raised => end_of(board, pending, raised).1 > board.lines[line].budget),
    lost_raises: board.events.count(event => event.action == :raise(line)) - waits.size,
    worst,
    preemptions: nested_entries(board).count(it => it.under == line and it.is_preemption),
    masked_windows: held.count(time => time > 0),
    masked_time: held.sum(),
    costliest_window: costliest(board, held),
  }
}

fn worst_misses(board: Board) -> List<MissReport> {
  var misses = List<MissReport>()
  for line, row in board.lines {
    pending = pending_since(board, line)
    for raised in starts_in(pending) {
      (entered, latency) = end_of(board, pending, raised)
      if latency <= row.budget { continue }
      misses.push(MissReport {
        line: row.name,
        latency,
        raised: place(board, raised),
        entered,
        over_by: latency - row.budget,
        causes: causes_of(board, line, raised),
      })
    }
  }

  misses.sort_by(miss => (-miss.over_by, miss.raised.row))
  misses.truncate(100)
  misses
}

// The board has to have an event, and no unmatched exit. `written_in` is its trace file's unit.
pub fn report_of(board: Board, written_in: Unit = :ns) -> Report {
  var costs = List.filled(board.events.size, 0)
  for line in 0..board.lines.size {
    for opened, time in held_back(board, line) { costs[opened] += time }
  }

  conflicts = nested_entries(board).filter(it => not it.is_preemption)
  Report {
    unit: if written_in is :cycles { :cycles } else { :ns },
    events: board.events.size,
    lines: List.filled_by(board.lines.size, line => line_report(board, line)),
    worst_misses: worst_misses(board),
    masked_windows: starts_in(masked_since(board)).size,
    delaying_windows: costs.count(cost => cost > 0),
    costliest_window: costliest(board, costs),
    priority_conflicts: conflicts.size,
    first_conflict: conflicts.first().map(it => place(board, it.index)),
  }
}
