// Finds the waits that were longer than their lines' budgets.
import ./trace { Line, Time }
import ./waits { Wait }

const max_listed = 100

pub data Miss { line: Size, wait: Wait, over_by: Time }

pub fn is_miss(wait: Wait, budget: Time) -> Bool { wait.latency() > budget }

fn Miss.is_worse_than(self, other: Miss) -> Bool {
  @over_by > other.over_by or @over_by == other.over_by and @wait.raised < other.wait.raised
}

// Returns the misses that went furthest over budget, with the worst first. A trace may have
// millions, so this never holds the rest.
pub fn worst_of(lines: [Line], all_waits: [List<Wait>]) -> List<Miss> {
  var worst = List<Miss>()
  for line, line_waits in all_waits {
    budget = lines[line].budget
    for wait in line_waits {
      if is_miss(wait, budget) {
        consider(edit worst, Miss { line, wait, over_by: wait.latency() - budget })
      }
    }
  }

  worst
}

fn consider(edit worst: List<Miss>, miss: Miss) {
  worst.insert(worst.partition_point(listed => listed.is_worse_than(miss)), miss)
  worst.truncate(max_listed)
}
