// Traces from a counter that goes back to 0.
import ./rejection { Rejection }
import ./report { Place, WindowReport }
import ./report_helpers { audit_text, misses_in, times_in, worst_causes, worst_wait }
import ./sample_files { default_format, only_high, wrapping }

const high_and_low = "HI,5,10 / LO,1,100"

test "a wait is measured across a wrap" {
  within = audit_text(wrapping, "65530,raise,HI / 4,enter,HI / 6,exit,HI", high_and_low)
  worst = worst_wait(within)
  expect worst.latency == 10_000 and not within.lines[0].is_over_budget
  expect worst.raised == Place { event_index: 0, row: 1, time: 65_530_000 }
  expect worst.entered == Place { event_index: 1, row: 2, time: 65_540_000 }

  late = audit_text(wrapping, "65530,raise,HI / 5,enter,HI / 6,exit,HI", high_and_low)
  expect worst_wait(late).latency == 11_000 and late.lines[0].misses == 1
  expect misses_in(late).map(it => it.over_by) == [1_000]
}

test "a time that goes down is rejected if there's no wraps_at" {
  format = each(default_format, `{"trace":{"wraps_at":null}}`)
  expect audit_text(
    format,
    "65530,raise,HI / 4,enter,HI / 6,exit,HI",
    high_and_low,
  ) fails Rejection(e)
    and e.message() == "Trace, event 1, row 2: it's earlier than the event before it."
}

test "windows and causes are measured across a wrap, and an equal time isn't one" {
  rows = "65500,mask / 65525,raise,LO / 65534,raise,HI / 3,unmask / 3,enter,HI / 20,exit,HI / "
    + "22,enter,LO"

  report = audit_text(wrapping, rows, high_and_low)
  expect report.lines.map(it => it.worst?.latency) == [5_000, 33_000]
  expect times_in(worst_causes(report.lines[0])) == (5_000, [], 0, 0)
  expect times_in(worst_causes(report.lines[1])) == (14_000, [("HI", 17_000)], 0, 2_000)
  expect report.costliest_window == WindowReport {
    opened: Place { event_index: 0, row: 1, time: 65_500_000 },
    closed: Place { event_index: 3, row: 4, time: 65_539_000 },
    length: 39_000,
    level: none,
    cost: 19_000,
  }
}

test "a wait can span two wraps" {
  rows = "60000,raise,LO / 100,raise,HI / 100,enter,HI / 40000,exit,HI / 50,enter,LO"
  report = audit_text(wrapping, rows, high_and_low)
  expect report.lines.map(it => it.worst?.latency) == [0, 71_122_000]
  expect worst_wait(report, 1).entered?.time == 131_122_000
  expect times_in(worst_causes(report.lines[1])) == (0, [("HI", 39_900_000)], 0, 31_222_000)
}

test "a starved line waits through the wraps that only ignored rows show" {
  rows = "60000,raise,A / 100,TASK / 40000,TASK / 50,TASK"
  expect worst_wait(audit_text(wrapping, rows)).latency == 71_122_000
  expect worst_wait(audit_text(wrapping, "{rows} / 60001,enter,A")).latency == 131_073_000
  expect worst_wait(audit_text(wrapping, "1,raise,A / 60000,TASK / 2,enter,A")).latency
    == 65_537_000
  expect worst_wait(audit_text(wrapping, "60000,TASK / 1,raise,A")).raised.time == 65_537_000
}

test "with wraps_at, times in any order are accepted" (times: List<u8>) {
  rows = times.map(time => "{time},{if time % 2 == 0 { "TASK" } else { "raise,A" }} / ").join("")
  report = audit_text(wrapping, "255,raise,A / {rows}0,enter,A")
  expect report.events == 2 + times.count(time => time % 2 == 1) and report.lines[0].is_over_budget
}

test "a time may be just below wraps_at, but no more" {
  report = audit_text(wrapping, "65535.999,raise,HI / 0,enter,HI", high_and_low)
  expect worst_wait(report).latency == 1

  time =
    each("65536", "65536.001", "65536.0001", "65536.x", "9223372036854776", "99999999999999999999")
  expect audit_text(wrapping, "0,raise,HI / {time},enter,HI", high_and_low) fails Rejection(e)
    and e.message()
      == "Trace, event 1, row 2: \"{time}\" isn't below the format's wraps_at of 65536."
}

test "wraps_at isn't blamed for a time that's just unreadable" {
  time = each("soon", "", "-1", "1.0001", "1.x", "70000x")
  expect audit_text(wrapping, "{time},raise,A") fails Rejection { reason, .. }
    and reason == "\"{time}\" isn't a time in us"
}

const wrapping_seconds = `{"trace":{"unit":"s","wraps_at":4294967296,"words":{"ignored":["TASK"]}}}`

test "an event that the wraps take over 2^63 - 1 is rejected" {
  rows = "3,raise,HI / 2,enter,HI / 1,exit,HI"
  expect worst_wait(audit_text(wrapping_seconds, rows, high_and_low)).latency
    == 4_294_967_295 * 1_000_000_000

  last = each("0", "633437444.854775808")
  expect audit_text(wrapping_seconds, "{rows} / {last},raise,HI", high_and_low) fails Rejection {
    event_index: some(3),
    row: some(4),
    reason,
    ..,
  } and reason.contains("wraps_at")

  latest = audit_text(wrapping_seconds, "{rows} / 633437444.854775807,raise,LO", high_and_low)
  expect worst_wait(latest, 1).raised.time == Int.max_value()
}

test "an ignored row that the wraps take over 2^63 - 1 is rejected" {
  rows = "3,raise,HI / 2,TASK / 1,TASK / 0,TASK{each("", " / 5,enter,HI")}"
  expect audit_text(wrapping_seconds, rows, only_high) fails Rejection { row: some(4), reason, .. }
    and reason == "with wraps_at added for each wrap, its time is over 2^63 - 1"
}
