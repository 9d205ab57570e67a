// Finds the masked windows of a trace, and charges them to the lines that they delayed.
import ./trace { Action, Time, Trace }
import ./waits { Wait }

// Masking is a switch, and doesn't nest. A window lasts until an unmask, a mask at another level or
// the end of the trace. `opened` and `until` are events' indexes, as in a Wait.
pub data Window { opened: Size, until: Size, start: Time, end: Time, level: Int? }
  where start <= end

// `window` is a position in the list of windows, and `delay` is how long it held one line back.
pub data Charge { window: Size, delay: Time }

// The levels of the masks that are open just before the event at `index`, with the latest last.
pub spec fn open_before(trace: Trace, index: Int) -> [Int?] {
  if not 0 < index <= trace.events.size { return [] }
  open = open_before(trace, index - 1)
  match trace.events[index - 1].action {
    :mask(level) => if trace.masking is :nested { open + [level] } else { [level] }
    :unmask if open.size > 0 => open[..open.size - 1]
    else => open
  }
}

pub spec fn holds_back(level: Int?, priority: Int) -> Bool {
  if level is some(highest) { priority <= highest }
}

fn ends_window(action: Action, level: Int?) -> Bool {
  match action {
    :unmask => true
    :mask(new_level) => new_level != level
    :raise(_) | :enter(_) | :exit(_) => false
  }
}

// The event at `opened` sets this mask, and nothing lifts or changes it before `until`.
spec fn stays_masked(trace: Trace, level: Int?, opened: Int, until: Int) -> Bool {
  0 <= opened < until <= trace.events.size
    and trace.events[opened].action == :mask(level)
    and every i in opened..until {
      trace.events[i].action is not :unmask
        and if trace.events[i].action is :mask(other) { other == level }
    }
}

pub spec fn is_window_of(trace: Trace, window: Window) -> Bool {
  stays_masked(trace, window.level, window.opened, window.until)
    and not stays_masked(trace, window.level, window.opened, window.until + 1)
    and window.start == trace.events[window.opened].time
    and window.end == (trace.events.get(window.until)?.time else trace.end)
}

pub spec fn are_in_order(windows: [Window]) -> Bool {
  every j in 0..windows.size {
    every i in 0..j { windows[i].end <= windows[j].start }
  }
}

spec fn covers(windows: [Window], index: Int) -> Bool {
  any window in windows { window.opened <= index < window.until }
}

pub fn windows_of(trace: Trace) -> List<Window> {
  claim every window in result { is_window_of(trace, window) }
  claim every index, event in trace.events {
    if event.action is :mask(_) { covers(result, index) }
  }

  claim are_in_order(result)

  // So no window is counted twice, even if it took no time.
  claim every j in 0..result.size {
    every i in 0..j { result[i].until <= result[j].opened }
  }

  var windows = List<Window>(), open: (Size, Int?)? = none
  for index, event in trace.events {
    invariant every window in windows {
      window.until <= (open?.0 else index) and window.until < index
    }

    invariant if open is some((opened, level)) { stays_masked(trace, level, opened, index) }

    // Each mask so far is in a window that has ended, or in the one that's open.
    invariant every i in 0..index {
      if trace.events[i].action is :mask(_) {
        covers(windows, i) or open is some((opened, _)) and opened <= i
      }
    }

    if open is some((opened, level)) and ends_window(event.action, level) {
      windows.push(window_between(trace, opened, index, level))
      open = none
    }

    if open is none and event.action is :mask(level) { open = (index, level) }
  }

  if open is some((opened, level)) {
    windows.push(window_between(trace, opened, trace.events.size, level))
  }

  windows
}

fn window_between(trace: Trace, opened: Size, until: Size, level: Int?) -> Window {
  Window { opened, until, start: trace.time_at(opened), end: trace.time_at(until), level }
}

// The window masks this priority, and shares some time with the wait. Touching isn't enough.
pub spec fn delays(window: Window, wait: Wait, priority: Int) -> Bool {
  max(window.start, wait.start) < min(window.end, wait.end)
    and if window.level is some(level) { priority <= level }
}

pub spec fn delay_to(window: Window, wait: Wait, priority: Int) -> Int {
  if not delays(window, wait, priority) { return 0 }
  min(window.end, wait.end) - max(window.start, wait.start)
}

// How long the window held back a line with these waits and this priority.
pub spec fn cost_to(window: Window, line_waits: [Wait], priority: Int) -> Int {
  claim result >= 0
  claim (result > 0) == any wait in line_waits { delays(window, wait, priority) }

  last = line_waits.last() else return 0
  cost_to(window, line_waits[..line_waits.size - 1], priority) + delay_to(window, last, priority)
}

pub spec fn is_charged(charges: [Charge], window: Int) -> Bool {
  any charge in charges { charge.window == window }
}

// Returns one charge for each window that delayed a line with these waits and this priority.
pub fn charges(windows: [Window], line_waits: [Wait], priority: Int) -> List<Charge> {
  proved require are_in_order(windows), waits.are_in_order(line_waits)
  claim every j in 0..result.size {
    every i in 0..j { result[i].window < result[j].window }
  }

  claim every at, window in windows {
    every wait in line_waits {
      if delays(window, wait, priority) { is_charged(result, at) }
    }
  }

  claim every charge in result {
    charge.window < windows.size
      and any wait in line_waits { delays(windows[charge.window], wait, priority) }
  }

  claim every charge in result {
    charge.window < windows.size
      and charge.delay == cost_to(windows[charge.window], line_waits, priority)
  }

  var found = List<Charge>()
  for done, wait in line_waits {
    // Each charge is its window's cost over the waits so far.
    invariant every charge in found {
      charge.window < windows.size
        and charge.delay == cost_to(windows[charge.window], line_waits[..done], priority)
    }

    invariant every charge in found {
      charge.window < windows.size
        and any i in 0..done { delays(windows[charge.window], line_waits[i], priority) }
    }

    invariant every at, window in windows {
      every i in 0..done {
        if delays(window, line_waits[i], priority) { is_charged(found, at) }
      }
    }

    prove every window in windows {
      cost_to(window, line_waits[..done + 1], priority)
        == cost_to(window, line_waits[..done], priority) + delay_to(window, wait, priority)
    }

    prove every at, window in windows {
      is_charged(found, at) or cost_to(window, line_waits[..done], priority) == 0
    }

    first = windows.partition_point(window => window.end <= wait.start)
    for at in first..windows.size {
      invariant every j in 0..found.size {
        every i in 0..j { found[i].window < found[j].window }
      }

      invariant every charge in found { charge.window <= at }

      // Only a window that delayed one of the waits is charged.
      invariant every charge in found {
        charge.window < windows.size
          and any i in 0..=done { delays(windows[charge.window], line_waits[i], priority) }
      }

      // So a window's first charge starts from nothing.
      invariant every other, window in windows {
        is_charged(found, other) or cost_to(window, line_waits[..done], priority) == 0
      }

      invariant every charge in found {
        charge.delay
          == cost_to(windows[charge.window], line_waits[..done], priority)
            + if charge.window < at { delay_to(windows[charge.window], wait, priority) } else { 0 }
      }

      window = windows[at]
      if window.start >= wait.end { break }
      delay = min(window.end, wait.end) - max(window.start, wait.start)
      if delay <= 0 or (window.level is some(level) and priority > level) { continue }

      // A window spans two waits of a line if its handler started despite the mask.
      if edit found.last() is some(last) and last.window == at {
        last.delay += delay
      } else {
        found.push(Charge { window: at, delay })
      }
    }
  }

  found
}
