// The units that teams write times in. The replay counts whole ticks, which are nanoseconds, or
// cycles for a trace that's in cycles.
import json { Json }
import ./trace { Time }

pub table Unit | places: Size {
  s            | 9
  ms           | 6
  us           | 3
  ns           | 0
  cycles       | 0
}

pub Unit is Json

pub fn Unit.tick(self) -> Unit {
  if self is :cycles { :cycles } else { :ns }
}

// The text is a plain decimal, such as 12 or 12.5, however large or fine.
pub spec fn spells_decimal(text: [u8]) -> Bool {
  (whole, after_point) = text.cut('.')
  fraction = after_point else []
  whole.size > 0
    and (every byte in whole { byte.is_digit() })
    and every byte in fraction { byte.is_digit() }
}

pub fn is_decimal(text: Str) -> Bool {
  claim result == spells_decimal(text)

  (whole, after_point) = text.cut('.')
  fraction = after_point else ""
  not whole.is_empty()
    and whole.bytes.all(byte => byte.is_digit())
    and fraction.bytes.all(byte => byte.is_digit())
}

// The text is a plain decimal, and that many of this unit are exactly `ticks`.
pub spec fn Unit.spells(self, text: [u8], ticks: Int) -> Bool {
  (whole, after_point) = text.cut('.')
  fraction = after_point else []
  scale = Int(10).power(fraction.size)
  spells_decimal(text)
    and ticks * scale
      == (value_of_digits(whole, 10) * scale + value_of_digits(fraction, 10))
        * Int(10).power(@places)
}

// The time that the text spells, if it spells one.
pub spec fn Unit.time_in(self, text: [u8]) -> Time? {
  opaque

  claim if result is some(time) { @spells(text, time) }
  claim every time: Time {
    if @spells(text, time) { result == time }
  } by {
    spelled_time_adds_up(self, text, time)
  }

  ticks = @ticks_in(text)
  if @spells(text, ticks) { Time.of(ticks) } else { none }
}

// Reads a number such as 12 or 12.5. Returns none unless it's a whole number of ticks that fits.
pub fn Unit.parse(self, text: Str) -> Time? {
  claim if result is some(time) { @spells(text, time) }
  claim every time: Time {
    if @spells(text, time) { result == time }
  }

  if @parse_below(text, none) is :time(time) { time } else { none }
}

// `not_below` has the limit. It goes by the digits before the point, whatever comes after them.
pub type Parsed = time(Time) | not_below(Int) | unreadable

// The same, for a number that has to be below any `limit`, which is in this unit.
pub fn Unit.parse_below(self, text: Str, limit: Int?) -> Parsed {
  claim every time: Time {
    (result == :time(time)) == (@spells(text, time) and @is_below(time, limit))
  }

  prove every time: Time {
    if @spells(text, time) { @adds_up_to(text, time) }
  } by {
    spelled_time_adds_up(self, text, time)
  }

  (digits, after_point) = text.cut('.')
  whole = digits.parse_digits(10) else {
    // A number that's too large to parse is past any limit.
    return if limit is some(bound) and is_decimal(digits) { :not_below(bound) } else { :unreadable }
  }

  if limit is some(bound) and whole >= bound { return :not_below(bound) }
  ticks = whole.checked_mul(Int(10).pow(@places)) else return :unreadable
  fraction = @parse_fraction(after_point else return :time(ticks)) else return :unreadable
  :time(ticks.checked_add(fraction) else return :unreadable)
}

spec fn Unit.is_below(self, ticks: Int, limit: Int?) -> Bool {
  if limit is some(bound) { ticks < bound * Int(10).power(@places) }
}

// What the digits after a point come to. Returns none unless that's a whole number of ticks.
fn Unit.parse_fraction(self, digits: [u8]) -> Time? {
  spec kept = min(@places, digits.size)
  claim (result is not none)
    == ((every digit in digits { digit.is_digit() })
      and every i in kept..digits.size { digits[i] == '0' })

  claim if result is some(ticks) {
    ticks == value_of_digits(digits[..kept], 10) * Int(10).power(@places - kept)
      and ticks * Int(10).power(digits.size) == value_of_digits(digits, 10) * Int(10).power(@places)
      and ticks < Int(10).power(@places)
  }

  places = min(@places, digits.size)
  if digits[places..].any(digit => digit != '0') { return none }
  proof zeros_scale(digits, places)
  proof power_of_sum(10, places, digits.size - places)
  proof power_of_sum(10, places, @places - places)
  proof digits_are_below_power(digits[..places])
  if places == 0 { return 0 }
  (try digits[..places].parse_digits(10)) * Int(10).pow(@places - places)
}

// Writes ticks in this unit, exactly, as in "12.5 us".
pub fn Unit.show(self, ticks: Time) -> Text {
  scale = Int(10).pow(@places)
  var number = "{ticks / scale}"
  if ticks % scale != 0 {
    number.add(".{(ticks % scale).zero_pad(@places)}")
    while number.ends_with("0") { _ = number.pop() }
  }

  "{number} {@name}"
}

proof fn digits_are_below_power(digits: [u8]) {
  claim if every digit in digits { digit.is_digit() } {
    value_of_digits(digits, 10) < Int(10).power(digits.size)
  }

  if digits.size > 0 { digits_are_below_power(digits[..digits.size - 1]) }
}

proof fn zeros_scale(digits: [u8], kept: Int) {
  require 0 <= kept <= digits.size, every i in kept..digits.size { digits[i] == '0' }
  claim value_of_digits(digits, 10)
    == value_of_digits(digits[..kept], 10) * Int(10).power(digits.size - kept)

  if kept < digits.size { zeros_scale(digits[..digits.size - 1], kept) }
}

// What the digits come to, as far as this unit's places.
spec fn Unit.ticks_in(self, text: [u8]) -> Int {
  (whole, after_point) = text.cut('.')
  fraction = after_point else []
  kept = min(@places, fraction.size)
  value_of_digits(whole, 10) * Int(10).power(@places)
    + value_of_digits(fraction[..kept], 10) * Int(10).power(@places - kept)
}

// The digits past this unit's places are zeros, and the rest come to `ticks`.
spec fn Unit.adds_up_to(self, text: [u8], ticks: Int) -> Bool {
  fraction = text.cut('.').1 else []
  kept = min(@places, fraction.size)
  (every i in kept..fraction.size { fraction[i] == '0' }) and ticks == @ticks_in(text)
}

proof fn spelled_time_adds_up(unit: Unit, text: [u8], ticks: Int) {
  claim if unit.spells(text, ticks) { unit.adds_up_to(text, ticks) }

  if not unit.spells(text, ticks) { return }
  (whole, after_point) = text.cut('.')
  fraction = after_point else []
  rest = ticks - value_of_digits(whole, 10) * Int(10).power(unit.places)
  if fraction.size <= unit.places {
    power_of_sum(10, fraction.size, unit.places - fraction.size)
    prove rest == value_of_digits(fraction, 10) * Int(10).power(unit.places - fraction.size)
  } else {
    power_of_sum(10, unit.places, fraction.size - unit.places)
    multiple_ends_in_zeros(fraction, unit.places, rest)
  }
}

proof fn multiple_ends_in_zeros(digits: [u8], kept: Int, value: Int) {
  require 0 <= kept <= digits.size, every digit in digits { digit.is_digit() }
  require value_of_digits(digits, 10) == value * Int(10).power(digits.size - kept)
  claim value == value_of_digits(digits[..kept], 10)
  claim every i in kept..digits.size { digits[i] == '0' }

  if kept < digits.size {
    multiple_ends_in_zeros(digits[..digits.size - 1], kept, value)
  }
}

pub proof fn spells_one_time(unit: Unit, text: [u8], time: Int, other: Int) {
  require unit.spells(text, time), unit.spells(text, other)
  claim time == other
}
