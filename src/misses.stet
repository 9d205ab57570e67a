// Finds the waits that were longer than their lines' budgets.
import ./trace { Time, Trace }
import ./waits { Wait, is_raise, is_wait_of }

const max_listed = 100

pub data Miss { line: Size, wait: Wait, over_by: Time }

pub fn is_miss(wait: Wait, budget: Time) -> Bool { wait.latency() > budget }

fn Miss.is_worse_than(self, other: Miss) -> Bool {
  @over_by > other.over_by or @over_by == other.over_by and @wait.raised < other.wait.raised
}

// The miss went further over budget than one with these figures, or as far and was raised earlier.
spec fn is_ahead_of(miss: Miss, over_by: Int, raised: Int) -> Bool {
  miss.over_by > over_by or miss.over_by == over_by and miss.wait.raised < raised
}

spec fn is_miss_in(trace: Trace, all_waits: [List<Wait>], miss: Miss) -> Bool {
  miss.line < min(trace.lines.size, all_waits.size)
    and all_waits[miss.line].has(miss.wait)
    and miss.over_by == miss.wait.end - miss.wait.start - trace.lines[miss.line].budget
    and miss.over_by > 0
}

spec fn are_in_order(worst: [Miss]) -> Bool {
  worst.size <= 100 and every j in 0..worst.size {
    every i in 0..j {
      is_ahead_of(worst[i], worst[j].over_by, worst[j].wait.raised)
    }
  }
}

// A wait with these figures isn't a miss, or is listed, or is behind all of a full list.
spec fn accounts_for(worst: [Miss], over_by: Int, raised: Int) -> Bool {
  over_by <= 0
    or (any miss in worst { miss.over_by == over_by and miss.wait.raised == raised })
    or worst.size == 100 and every miss in worst { is_ahead_of(miss, over_by, raised) }
}

spec fn accounts_for_all(worst: [Miss], line_waits: [Wait], budget: Int) -> Bool {
  every wait in line_waits {
    accounts_for(worst, wait.end - wait.start - budget, wait.raised)
  }
}

pub spec fn are_worst(trace: Trace, all_waits: [List<Wait>], worst: [Miss]) -> Bool {
  all_waits.size == trace.lines.size
    and are_in_order(worst)
    and (every miss in worst { is_miss_in(trace, all_waits, miss) })
    and every line, line_waits in all_waits {
      accounts_for_all(worst, line_waits, trace.lines[line].budget)
    }
}

// Returns the misses that went furthest over budget, with the worst first. A trace may have
// millions, so this never holds the rest.
pub fn worst_of(trace: Trace, all_waits: [List<Wait>]) -> List<Miss> {
  proved require all_waits.size == trace.lines.size
  proved require every line, line_waits in all_waits {
    waits.are_in_order(line_waits) and every wait in line_waits { is_wait_of(trace, line, wait) }
  }

  claim are_worst(trace, all_waits, result)

  var worst = List<Miss>()
  for line, line_waits in all_waits {
    invariant every miss in worst { is_miss_in(trace, all_waits, miss) }

    budget = trace.lines[line].budget
    for at, wait in line_waits {
      // Each listed miss comes before this wait, so none is listed twice.
      invariant every miss in worst {
        miss.line <= line and is_raise(trace, miss.line, miss.wait.raised)
      }

      invariant every miss in worst {
        miss.line < line or at > 0 and miss.wait.raised <= line_waits[at - 1].raised
      }

      invariant every done in 0..at {
        accounts_for(
          worst,
          line_waits[done].end - line_waits[done].start - budget,
          line_waits[done].raised,
        )
      }

      if is_miss(wait, budget) {
        consider(edit worst, Miss { line, wait, over_by: wait.latency() - budget })
      }
    }
  }

  worst
}

fn consider(edit worst: List<Miss>, miss: Miss) {
  proved require are_in_order(worst),
    every listed in worst { listed.wait.raised != miss.wait.raised }
  claim are_in_order(worst)
  claim every listed in worst { listed == miss or (old worst).has(listed) }
  claim accounts_for(worst, miss.over_by, miss.wait.raised)
  claim every over_by: Int {
    every raised: Int {
      if accounts_for(old worst, over_by, raised) { accounts_for(worst, over_by, raised) }
    }
  }

  worst.insert(worst.partition_point(listed => listed.is_worse_than(miss)), miss)
  worst.truncate(max_listed)
}
