// Formats, tables and traces that several tests share, as a team would send them.

// Tests write a file on one line, with its rows parted by " / ".
pub fn file_of(rows: Str) -> Text { rows.replace(" / ", "\n") }

pub const default_format = `{}`
pub const ignoring_task = `{"trace":{"words":{"ignored":["TASK"]}}}`
pub const wrapping = `{"trace":{"wraps_at":65536,"words":{"ignored":["TASK"]}}}`
pub const nested_masks = `{"trace":{"masks":"nested"}}`

pub const only_high = "HI,5,10"
pub const four_lines = "HI,5,10 / MID,3,10 / PEER,3,100 / LO,1,100"

pub const mask_then_handler =
  "0,mask / 2,raise,MID / 6,raise,HI / 8,unmask / 9,enter,HI / 20,exit,HI / 21,enter,MID"

pub const three_misses = "0,raise,HI / 10,enter,HI / 11,exit,HI / 20,raise,HI / 25,raise,HI / "
  + "26,raise,HI / 35,enter,HI / 36,exit,HI / 40,raise,LO / 50,raise,MID / 65,enter,MID / 142,TASK"

// Returns a trace and its table. Line A waits while H1 runs for 1 us, H2 for 2 us, and so on.
pub fn seven_handlers() -> (Text, Text) {
  var rows = "0,raise,A", table = "A,1,5", now = 0
  for k in 1..=7 {
    rows.add(" / {now},enter,H{k} / {now + k},exit,H{k}")
    table.add(" / H{k},2,5")
    now += k
  }

  ("{rows} / 28,enter,A", table)
}

// A file in which line A waits for 6 us, then for 7 us, and so on.
pub fn growing_misses(count: Size) -> Text {
  var rows = ""
  for k in 1..=count {
    served = 1_000 * k + 5 + k
    rows.add("{1_000 * k},raise,A\n{served},enter,A\n{served},exit,A\n")
  }

  rows
}
