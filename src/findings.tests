import random
import ./samples { high, low, middle, trace_of }
import ./trace { Action, Event }

test "a line is over its budget only if a wait was longer than it" {
  end = each(u32(10), 11)
  served = of_trace(trace_of([(0, :raise(low)), (end, :enter(low))]))
  starved = of_trace(trace_of([(0, :raise(low)), (end, :raise(high))]))
  expect served.lines[low].is_over_budget == (end == 11)
  expect starved.lines[low].is_over_budget == (end == 11)
}

test "the costliest window is the one whose delays add up to the most" {
  found = of_trace(trace_of([
    (0, :raise(low)),
    (0, :mask(none)),
    (5, :unmask),
    (6, :raise(middle)),
    (6, :mask(none)),
    (9, :unmask),
  ]))

  expect found.costliest is some(costly) and costly.window.opened == 4 and costly.cost == 6
  expect found.lines[low].costliest is some(costly) and costly.window.opened == 1
}

test "an empty trace has nothing to report" {
  found = of_trace(trace_of([]))
  expect found.costliest is none and found.lines.all(line => line.worst is none)
}

// The rest of this file compares the replay with a model that steps through time a tick at a time.

type SampleLine = Size where it < 4
type Level = Int where 0 <= it <= 3
type Step = raise(SampleLine) | enter(SampleLine) | exit | mask(Level?) | unmask | tick

fn trace_from(steps: [Step]) -> Trace {
  var events = List<(u32, Action)>(), running = List<Size>(), now = u32(0)
  for step in steps {
    match step {
      :raise(line) => events.push((now, :raise(line)))
      :enter(line) => {
        running.push(line)
        events.push((now, :enter(line)))
      }
      :exit => if running.pop() is some(line) { events.push((now, :exit(line))) }
      :mask(level) => events.push((now, :mask(level)))
      :unmask => events.push((now, :unmask))
      :tick => now += 1
    }
  }

  trace_of(events)
}

// For each event, the ticks for which the window that it opened held this line back. Also returns
// the most ticks for which the line was pending at a stretch.
fn model(sample: Trace, line: Size) -> (List<Int>, Int) {
  var held = List.filled(sample.events.size, 0), longest = 0, waited = 0, is_pending = false
  var opened: Size? = none, level: Int? = none
  for now in 0..(sample.events.last()?.time else 0) {
    for index, event in sample.events {
      if event.time != now { continue }
      if event.action == :raise(line) { is_pending = true }
      if event.action == :enter(line) {
        is_pending = false
        waited = 0
      }

      if event.action is :unmask { opened = none }
      if event.action is :mask(wanted) and (opened is none or wanted != level) {
        opened = index
        level = wanted
      }
    }

    if not is_pending { continue }
    waited += 1
    longest = max(longest, waited)
    if opened is some(index) and sample.lines[line].priority <= (level else 99) { held[index] += 1 }
  }

  (held, longest)
}

// The first of the largest costs, with the index of the event that opened its window.
fn first_largest(costs: [Int]) -> (Int, i128)? {
  most = try costs.max()
  if most == 0 { none } else { (try costs.find(most), most) }
}

fn expect_agreement(sample: Trace) {
  found = of_trace(sample)
  var costs = List.filled(sample.events.size, 0)
  for line, actual in found.lines {
    (held, longest) = model(sample, line)
    for index, ticks in held { costs[index] += ticks }
    expect (actual.worst?.latency() else 0) == longest
    expect actual.is_over_budget == (longest > sample.lines[line].budget)
    expect actual.window_count == held.count(ticks => ticks > 0)
    expect actual.masked_time == held.sum()
    expect actual.costliest.map(it => (Int(it.window.opened), it.cost)) == first_largest(held)
  }

  expect found.delaying_window_count == costs.count(cost => cost > 0)
  expect found.costliest.map(it => (Int(it.window.opened), it.cost)) == first_largest(costs)
}

test "the replay agrees with the model" (steps: List<Step>) { expect_agreement(trace_from(steps)) }

test "the replay agrees with the model on a long trace" (seed: u64) {
  var rng = random.new(seed), steps = List<Step>()
  for _ in 0..300 {
    steps.push(match rng.below(12) {
      0 | 1 => :raise(rng.below(4))
      2 => :enter(rng.below(4))
      3 => :exit
      4 => :mask(none)
      5 => :mask(rng.below(4))
      6 | 7 => :unmask
      else => :tick
    })
  }

  expect_agreement(trace_from(steps))
}
