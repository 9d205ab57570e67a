import ./report { Report }
import ./report_helpers { audit_text, figures_of, worst_wait }
import ./sample_files { default_format, nested_masks }
import ./sample_traces { low, trace_of }
import ./trace { Action }

test "a window lasts until an unmask, another level or the end of the trace" {
  windows = windows_of(trace_of([
    (0, :unmask),
    (1, :mask(none)),
    (2, :mask(none)),
    (3, :unmask),
    (4, :mask(2)),
    (6, :mask(1)),
    (9, :raise(low)),
  ]))

  expect windows == [
    Window { opened: 1, until: 3, start: 1, end: 3, level: none },
    Window { opened: 4, until: 5, start: 4, end: 6, level: 2 },
    Window { opened: 5, until: 7, start: 6, end: 9, level: 1 },
  ]
}

test "with nested masks, a window lasts while the level in force stays the same" {
  events: List<(u32, Action)> = [
    (0, :unmask),  // No mask is open, so this doesn't cancel the next.
    (1, :mask(2)),
    (2, :mask(2)),
    (3, :mask(none)),
    (4, :mask(3)),
    (5, :unmask),
    (6, :unmask),
    (7, :unmask),
    (9, :raise(low)),
  ]

  expect windows_of(trace_of(events, :nested)) == [
    Window { opened: 1, until: 3, start: 1, end: 3, level: 2 },
    Window { opened: 3, until: 6, start: 3, end: 6, level: none },
    Window { opened: 6, until: 9, start: 6, end: 9, level: 2 },
  ]
}

test "an inner unmask ends a window only if masks are a switch" {
  rows = "0,mask / 1,raise,A / 2,mask / 3,unmask / 50,unmask / 51,enter,A"
  nested = audit_text(nested_masks, rows)
  switch = audit_text(each(default_format, `{"trace":{"masks":"switch"}}`), rows)
  expect figures_of(nested.costliest_window) == (0, 4, 50_000, none, 49_000)
  expect figures_of(switch.costliest_window) == (0, 3, 3_000, none, 2_000)
  expect [nested, switch].all(it => it.masked_windows == 1 and worst_wait(it).latency == 50_000)
}

test "a stricter inner mask splits the outer one's window" {
  rows = "0,mask,2 / 1,raise,A / 10,mask / 12,raise,B / 20,unmask / 20,enter,B / 22,exit,B / "
    + "45,unmask / 45,enter,A"

  report = audit_text(nested_masks, rows, "A,2,5 / B,4,5")
  expect report.masked_windows == 3 and report.delaying_windows == 3
  expect figures_of(report.costliest_window) == (4, 7, 25_000, 2, 25_000)
  expect figures_of(report.lines[1].costliest_window) == (2, 4, 10_000, none, 8_000)
  expect report.lines.map(it => (it.masked_time, it.masked_windows)) == [(44_000, 3), (8_000, 1)]
}

test "an inner mask that's no stricter makes no window" {
  rows = "0,mask,4 / 1,raise,B / 2,mask,2 / 3,unmask / 9,unmask / 9,enter,B"
  report = audit_text(nested_masks, rows, "A,2,5 / B,4,5")
  expect report.masked_windows == 1
  expect figures_of(report.costliest_window) == (0, 4, 9_000, 4, 8_000)
}

fn audit_basepri(trace_format: Str) -> Report {
  format = `{"priorities":{"most_urgent":"smallest"},"trace":TRACE}`.replace("TRACE", trace_format)
  rows = "0,mask,5 / 1,raise,B / 4,mask,0 / 4,enter,B / 10,raise,C / 40,exit,B / 40,enter,C"
  audit_text(format, rows, "B,6,50 / C,7,50")
}

test "a BASEPRI of 0 isn't blamed if it's the unmask_level" {
  report = audit_basepri(each(`{"unmask_level":0}`, `{"unmask_level":0,"masks":"nested"}`))
  expect report.masked_windows == 1
  expect figures_of(report.costliest_window) == (0, 2, 4_000, 5, 3_000)
  expect report.lines[1].worst?.latency == 30_000 and report.lines[1].masked_time == 0
}

test "level 0 is like any other if there's no unmask_level" {
  report = audit_basepri(each(default_format, `{"unmask_level":null}`))
  expect report.masked_windows == 2
  expect figures_of(report.costliest_window) == (2, none, 36_000, 0, 30_000)
}
