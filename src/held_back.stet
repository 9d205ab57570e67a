// What a line's masked time has to come to, and a proof that its windows' costs add up to that.
import ./costs { cost_to, costs_to, delay_to }
import ./masks { Window, are_all_windows, holds_back, is_window_of, open_before }
import ./trace { Trace, time_of }
import ./waits { Wait, are_all_waits, is_pending_before, is_wait_of }

// Just before the event at `index`, the line is pending and some open mask holds it back.
spec fn is_held_back(trace: Trace, line: Int, index: Int) -> Bool {
  0 <= line < trace.lines.size
    and is_pending_before(trace, line, index)
    and any level in open_before(trace, index) { holds_back(level, trace.lines[line].priority) }
}

// How long that was so, up to the event at `index`.
pub spec fn time_held_back(trace: Trace, line: Int, index: Int) -> Int {
  if not 0 < index <= trace.events.size { return 0 }
  step = time_of(trace, index) - time_of(trace, index - 1)
  time_held_back(trace, line, index - 1) + if is_held_back(trace, line, index) { step } else { 0 }
}

// The proof counts the costs only up to some event, and shows that moving on to the next adds the
// same to them as to `time_held_back`.
pub proof fn costs_add_up(trace: Trace, line: Int, windows: [Window], line_waits: [Wait]) {
  require 0 <= line < trace.lines.size
  require are_all_windows(trace, windows), are_all_waits(trace, line, line_waits)
  claim costs_to(windows, line_waits, trace.lines[line].priority).sum()
    == time_held_back(trace, line, trace.events.size)

  total_is_time_held_back(trace, line, windows, line_waits, trace.events.size)
  whole_total(trace, line, windows, line_waits)
}

// How long the window shared with these waits, up to the event at `index`.
spec fn overlap_until(trace: Trace, window: Window, line_waits: [Wait], index: Int) -> Int {
  claim index > 0 or result == 0

  wait = line_waits.last() else return 0
  (from, to) = (max(window.opened, wait.raised), min(min(window.until, wait.until), index))
  overlap_until(trace, window, line_waits[..line_waits.size - 1], index)
    + if from < to { time_of(trace, to) - time_of(trace, from) } else { 0 }
}

// The same for all of the windows that mask this priority.
spec fn total_until(
  trace: Trace,
  windows: [Window],
  line_waits: [Wait],
  priority: Int,
  index: Int,
) -> Int {
  claim index > 0 or result == 0

  window = windows.last() else return 0
  total_until(trace, windows[..windows.size - 1], line_waits, priority, index)
    + if holds_back(window.level, priority) {
      overlap_until(trace, window, line_waits, index)
    } else {
      0
    }
}

proof fn overlap_grows(trace: Trace, window: Window, line_waits: [Wait], index: Int) {
  require waits.are_in_order(line_waits)
  claim overlap_until(trace, window, line_waits, index + 1)
    == overlap_until(trace, window, line_waits, index)
      + if window.opened <= index < window.until and waits.covers(line_waits, index) {
        time_of(trace, index + 1) - time_of(trace, index)
      } else {
        0
      }

  if line_waits.size > 0 {
    overlap_grows(trace, window, line_waits[..line_waits.size - 1], index)
  }
}

spec fn masks_at(windows: [Window], priority: Int, index: Int) -> Bool {
  any window in windows {
    window.opened <= index < window.until and holds_back(window.level, priority)
  }
}

proof fn total_grows(
  trace: Trace,
  windows: [Window],
  line_waits: [Wait],
  priority: Int,
  index: Int,
) {
  require masks.are_apart(windows), waits.are_in_order(line_waits)
  claim total_until(trace, windows, line_waits, priority, index + 1)
    == total_until(trace, windows, line_waits, priority, index)
      + if masks_at(windows, priority, index) and waits.covers(line_waits, index) {
        time_of(trace, index + 1) - time_of(trace, index)
      } else {
        0
      }

  window = windows.last() else return
  overlap_grows(trace, window, line_waits, index)
  total_grows(trace, windows[..windows.size - 1], line_waits, priority, index)
}

proof fn waits_cover_pending(trace: Trace, line: Int, line_waits: [Wait], index: Int) {
  require are_all_waits(trace, line, line_waits), 0 <= index < trace.events.size
  claim waits.covers(line_waits, index) == is_pending_before(trace, line, index + 1)

  if index > 0 { waits_cover_pending(trace, line, line_waits, index - 1) }
}

proof fn windows_cover_masks(trace: Trace, windows: [Window], priority: Int, index: Int) {
  require are_all_windows(trace, windows), 0 <= index < trace.events.size
  claim masks_at(windows, priority, index)
    == any level in open_before(trace, index + 1) { holds_back(level, priority) }
}

proof fn total_is_time_held_back(
  trace: Trace,
  line: Int,
  windows: [Window],
  line_waits: [Wait],
  index: Int,
) {
  require 0 <= line < trace.lines.size, 0 <= index <= trace.events.size
  require are_all_windows(trace, windows), are_all_waits(trace, line, line_waits)
  claim total_until(trace, windows, line_waits, trace.lines[line].priority, index)
    == time_held_back(trace, line, index)

  if index == 0 { return }
  total_is_time_held_back(trace, line, windows, line_waits, index - 1)
  total_grows(trace, windows, line_waits, trace.lines[line].priority, index - 1)
  waits_cover_pending(trace, line, line_waits, index - 1)
  windows_cover_masks(trace, windows, trace.lines[line].priority, index - 1)
}

proof fn whole_overlap(trace: Trace, line: Int, window: Window, line_waits: [Wait], priority: Int) {
  require is_window_of(trace, window), every wait in line_waits { is_wait_of(trace, line, wait) }
  claim cost_to(window, line_waits, priority)
    == if holds_back(window.level, priority) {
      overlap_until(trace, window, line_waits, trace.events.size)
    } else {
      0
    }

  if line_waits.size > 0 {
    whole_overlap(trace, line, window, line_waits[..line_waits.size - 1], priority)
  }
}

proof fn whole_total(trace: Trace, line: Int, windows: [Window], line_waits: [Wait]) {
  require 0 <= line < trace.lines.size, every window in windows { is_window_of(trace, window) }
  require every wait in line_waits { is_wait_of(trace, line, wait) }
  claim costs_to(windows, line_waits, trace.lines[line].priority).sum()
    == total_until(trace, windows, line_waits, trace.lines[line].priority, trace.events.size)

  window = windows.last() else return
  whole_overlap(trace, line, window, line_waits, trace.lines[line].priority)
  whole_total(trace, line, windows[..windows.size - 1], line_waits)
}
