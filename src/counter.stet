// Follows the counter that a board takes its timestamps from, which may go back to 0.
import ./trace { Time }

// `period` is how many ticks one turn takes, or none if the counter doesn't wrap. `added` is what
// the wraps so far come to.
pub type Counter {
  pub readonly period: Time?,
  pub readonly last_reading: Time = 0,
  pub readonly added: i128 = 0,
}
  claim @added >= 0
  claim if @period is some(period) { @last_reading < period } else { @added == 0 }

pub fn Counter.new(period: Time?) -> Counter {
  require period != 0

  Counter { period }
}

spec fn Counter.now(self) -> Int { @added + @last_reading }

// Returns the next reading's time, or none if that's too large. Its wrap counts either way.
pub fn Counter.advance(edit self, reading: Time) -> Time? {
  require if @period is some(period) { reading < period }

  claim if result is some(time) { time == @now() } else { @now() > Int.max_value() }

  // Time never goes back, and no turn is made up: less than one passes between two readings.
  claim if @period is some(period) { 0 <= @now() - (old self).now() < period }

  if @period is some(period) and reading < @last_reading { @added += period }
  @last_reading = reading
  Time.of(@added + reading)
}
