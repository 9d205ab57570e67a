fn parsed(unit: Unit, text: Str) -> Time? { unit.parse(text) }

test parsed {
  :us, "12"                  => 12_000
  :us, "12.5"                => 12_500
  :us, "0.001000"            => 1
  :us, "0.0001"              => none
  :s, "1798761600.000000001" => 1_798_761_600_000_000_001
  :s, "9223372036.854775807" => Int.max_value()
  :s, "9223372036.854775808" => none
  :s, "9223372037"           => none
  :cycles, "7.0"             => 7
  :cycles, "7.5"             => none
  :ms, ""                    => none
  :ms, "-1"                  => none
  :ms, "1.-1"                => none
  :ms, "1e3"                 => none
  :us, "1.00é"               => none
}

expect Unit.us.show(12_050) == "12.05 us"
expect Unit.us.show(10_000) == "10 us"

test "a time reads back as it's shown" (unit: Unit, ticks: Time) {
  expect unit.parse(unit.show(ticks).cut(' ').0) == ticks
}
