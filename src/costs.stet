// What a masked window has to cost a line, and which window is the costliest.
import ./masks { CostlyWindow, Window, holds_back, is_window_of }
import ./trace { Line, Trace }
import ./waits { Wait, is_wait_of }

// The window masks this priority, and shares some time with the wait. Touching isn't enough.
pub spec fn delays(window: Window, wait: Wait, priority: Int) -> Bool {
  max(window.start, wait.start) < min(window.end, wait.end) and holds_back(window.level, priority)
}

pub spec fn delay_to(window: Window, wait: Wait, priority: Int) -> Int {
  if not delays(window, wait, priority) { return 0 }
  min(window.end, wait.end) - max(window.start, wait.start)
}

// How long the window held back a line with these waits and this priority.
pub spec fn cost_to(window: Window, line_waits: [Wait], priority: Int) -> Int {
  claim result >= 0

  // So a window is never charged to a line, or named for it, unless it overlapped one of its waits.
  claim (result > 0) == any wait in line_waits { delays(window, wait, priority) }

  last = line_waits.last() else return 0
  cost_to(window, line_waits[..line_waits.size - 1], priority) + delay_to(window, last, priority)
}

// What each window cost one line.
pub spec fn costs_to(windows: [Window], line_waits: [Wait], priority: Int) -> [Int] {
  claim result.size == windows.size
  claim every at, cost in result { cost == cost_to(windows[at], line_waits, priority) }

  windows.map(window => cost_to(window, line_waits, priority))
}

// What one window cost the first `count` lines together.
pub spec fn total_cost(window: Window, lines: [Line], waits: [List<Wait>], count: Int) -> Int {
  claim result >= 0
  claim result == 0 or any line in 0..min(lines.size, waits.size) {
    cost_to(window, waits[line], lines[line].priority) > 0
  }

  if not 0 < count <= min(lines.size, waits.size) { return 0 }
  total_cost(window, lines, waits, count - 1)
    + cost_to(window, waits[count - 1], lines[count - 1].priority)
}

pub spec fn total_costs(windows: [Window], lines: [Line], waits: [List<Wait>]) -> [Int] {
  claim result.size == windows.size
  claim every at, cost in result { cost == total_cost(windows[at], lines, waits, lines.size) }

  windows.map(window => total_cost(window, lines, waits, lines.size))
}

// The window is in the trace, and overlapped a time when this line was pending.
pub spec fn delayed_line(trace: Trace, window: Window, line: Int) -> Bool {
  0 <= line < trace.lines.size and is_window_of(trace, window) and any wait: Wait {
    is_wait_of(trace, line, wait) and delays(window, wait, trace.lines[line].priority)
  }
}

pub spec fn count_delaying(trace: Trace, windows: [Window], line: Int) -> Int {
  windows.count(window => delayed_line(trace, window, line))
}

// No window cost more than the one at `at`, and none before it cost as much.
pub spec fn is_first_largest(costs: [Int], at: Int) -> Bool {
  0 <= at < costs.size
    and (every cost in costs { cost <= costs[at] })
    and every i in 0..at { costs[i] < costs[at] }
}

pub spec fn is_costliest(found: CostlyWindow?, windows: [Window], costs: [Int]) -> Bool {
  costly = found else return every cost in costs { cost == 0 }
  costly.cost > 0 and any at, window in windows {
    window == costly.window and is_first_largest(costs, at) and costs[at] == costly.cost
  }
}
