// The units that teams write times in. The replay counts whole ticks, which are nanoseconds, or
// cycles for a trace that's in cycles.
import json { Json }
import ./trace { Time }

pub table Unit | places: Size {
  s            | 9
  ms           | 6
  us           | 3
  ns           | 0
  cycles       | 0
}

pub Unit is Json

pub fn Unit.tick(self) -> Unit {
  if self is :cycles { :cycles } else { :ns }
}

// Reads a number such as 12 or 12.5. Returns none unless it's a whole number of ticks that fits.
pub fn Unit.parse(self, text: Str) -> Time? {
  (whole, after_point) = text.cut('.')
  ticks = try (try whole.parse_digits(10)).checked_mul(Int(10).pow(@places))
  fraction = after_point else return ticks
  places = min(@places, fraction.size)
  if fraction.bytes[places..].any(digit => digit != '0') { return none }
  if places == 0 { return ticks }
  ticks.checked_add((try fraction.bytes[..places].parse_digits(10)) * Int(10).pow(@places - places))
}

// Writes ticks in this unit, exactly, as in "12.5 us".
pub fn Unit.show(self, ticks: Time) -> Text {
  scale = Int(10).pow(@places)
  var number = "{ticks / scale}"
  if ticks % scale != 0 {
    number.add(".{(ticks % scale).zero_pad(@places)}")
    while number.ends_with("0") { _ = number.pop() }
  }

  "{number} {@name}"
}
