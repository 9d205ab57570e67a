// Finds the waits that were longer than their lines' budgets.
import ./trace { Time }
import ./waits { Wait }

pub fn is_miss(wait: Wait, budget: Time) -> Bool { wait.latency() > budget }
