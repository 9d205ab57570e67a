// Finds the masked windows of a trace.
import ./trace { Time, Trace, time_of }

// A window lasts while the level in force stays the same, so with nested masks an unmask may open
// one. `opened` and `until` are events' indexes, as in a Wait.
pub data Window { opened: Size, until: Size, start: Time, end: Time, level: Int? }
  where start <= end

// A window's cost to several lines can add up to more than a Time.
pub data CostlyWindow { window: Window, cost: i128 }

// The levels of the masks that are open just before the event at `index`, with the latest last.
pub spec fn open_before(trace: Trace, index: Int) -> [Int?] {
  if not 0 < index <= trace.events.size { return [] }
  open = open_before(trace, index - 1)
  match trace.events[index - 1].action {
    :mask(level) => if trace.masking is :nested { open + [level] } else { [level] }
    :unmask if open.size > 0 => open[..open.size - 1]
    else => open
  }
}

pub spec fn holds_back(level: Int?, priority: Int) -> Bool {
  if level is some(highest) { priority <= highest }
}

pub fn applies_to(level: Int?, priority: Int) -> Bool { priority <= (level else return true) }

// The level of the open mask that holds back most, or none if no mask is open.
pub spec fn in_force(open: [Int?]) -> Int?? {
  claim (result is none) == (open.size == 0)
  claim if result is some(level) {
    open.has(level) and every other in open {
      if level is some(highest) { other is some(lower) and lower <= highest }
    }
  }

  latest = open.last() else return none
  outer = in_force(open[..open.size - 1]) else return some(latest)
  some(stricter(outer, latest))
}

fn stricter(level: Int?, other: Int?) -> Int? { max(try level, try other) }

// This level is in force once the event at `index` has happened.
spec fn is_masked_after(trace: Trace, level: Int?, index: Int) -> Bool {
  in_force(open_before(trace, index + 1)) == some(level)
}

// The event at `opened` puts this level in force, and nothing lifts or changes it before `until`.
spec fn stays_masked(trace: Trace, level: Int?, opened: Int, until: Int) -> Bool {
  0 <= opened < until <= trace.events.size
    and not is_masked_after(trace, level, opened - 1)
    and every i in opened..until { is_masked_after(trace, level, i) }
}

pub spec fn is_window_of(trace: Trace, window: Window) -> Bool {
  stays_masked(trace, window.level, window.opened, window.until)
    and not is_masked_after(trace, window.level, window.until)
    and window.start == trace.events[window.opened].time
    and window.end == time_of(trace, window.until)
}

pub spec fn are_in_order(windows: [Window]) -> Bool {
  every j in 0..windows.size {
    every i in 0..j { windows[i].end <= windows[j].start }
  }
}

// No event is in two windows, even ones that took no time.
pub spec fn are_apart(windows: [Window]) -> Bool {
  every j in 0..windows.size {
    every i in 0..j { windows[i].until <= windows[j].opened }
  }
}

pub spec fn covers(windows: [Window], index: Int) -> Bool {
  any window in windows { window.opened <= index < window.until }
}

pub spec fn are_all_windows(trace: Trace, windows: [Window]) -> Bool {
  are_apart(windows)
    and (every window in windows { is_window_of(trace, window) })
    and every index in 0..trace.events.size {
      if open_before(trace, index + 1).size > 0 { covers(windows, index) }
    }
}

pub fn windows_of(trace: Trace) -> List<Window> {
  claim are_all_windows(trace, result) and are_in_order(result)

  var windows = List<Window>(), open: (Size, Int?)? = none, levels = List<Int?>()
  for index in 0..trace.events.size {
    // `levels` follows the open masks, and the open window is at the level in force.
    invariant are_levels_of(levels, open_before(trace, index))
    invariant open.map(it => it.1) == in_force(open_before(trace, index))
    invariant every window in windows { window.until <= (open?.0 else index) }
    invariant if open is some((opened, level)) { stays_masked(trace, level, opened, index) }

    // Each masked event so far is in a window that has ended, or in the one that's open.
    invariant every i in 0..index {
      if open_before(trace, i + 1).size > 0 {
        covers(windows, i) or open is some((opened, _)) and opened <= i
      }
    }

    follow(edit levels, trace, index)
    if open is some((opened, level)) and levels.last() != some(level) {
      windows.push(window_between(trace, opened, index, level))
      open = none
    }

    if open is none and levels.last() is some(level) { open = (index, level) }
  }

  if open is some((opened, level)) {
    windows.push(window_between(trace, opened, trace.events.size, level))
  }

  windows
}

// For each open mask, `levels` has the level that's in force while that one is the latest. So an
// unmask needn't search the rest, however deep they nest.
pub spec fn are_levels_of(levels: [Int?], open: [Int?]) -> Bool {
  levels.size == open.size
    and every depth, level in levels { in_force(open[..depth + 1]) == some(level) }
}

// Brings `levels` past the event at `index`.
pub fn follow(edit levels: List<Int?>, trace: Trace, index: Size) {
  proved require index < trace.events.size, are_levels_of(levels, open_before(trace, index))
  claim are_levels_of(levels, open_before(trace, index + 1))
  claim levels.last() == in_force(open_before(trace, index + 1))

  match trace.events[index].action {
    :mask(level) => {
      if trace.masking is :switch { levels.clear() }
      levels.push(stricter(levels.last() else level, level))
    }
    :unmask => _ = levels.pop()
    :raise(_) | :enter(_) | :exit(_) => {}
  }
}

fn window_between(trace: Trace, opened: Size, until: Size, level: Int?) -> Window {
  Window { opened, until, start: trace.time_at(opened), end: trace.time_at(until), level }
}
