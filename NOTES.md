# Notes

## Rules that must always hold
1. A handler is never counted as preempted by an interrupt of equal or lower priority.
2. A line's worst latency is never below any raise-to-entry gap for that line in the trace. A line
   that's still waiting is measured to the trace's end, ignored rows included.
3. A line is flagged exactly when it's over its budget, which is exactly when it has misses.
4. Every miss is counted once, and no miss that's left off `worst_misses` went further over budget
   than one that's on it.
5. A masked window is charged to an interrupt only if it overlapped that interrupt's pending time. A
   line's masked time is exactly the time when it was pending and some open mask held it back.
6. The window that cost the most is named, if any window delayed a line.
7. A wait's causes add up to exactly its latency, and masking or a handler is charged exactly the
   time that the rules under "Misses and causes" give it.
8. A trace with a handler exit that has no matching entry is rejected, and the rejection names the
   event's index.
9. No event in an accepted trace is dropped or misread, and no row that reads as an event or an
   ignored row is taken for a comment.
10. No row with more cells than its format allows ever gets into a report.
11. With `wraps_at`, no trace is rejected just because its time goes down.
12. An audit that was accepted gets a result, even if the server crashes, and that result never
    changes. A report or a rejection is always that of the files that were uploaded.
13. Nobody sees or changes another team's audits.
14. Once someone has left a team, no invitation from before lets anyone in.

## Other rules
These are the ones that neither SPEC.md nor README.md gives.

**The replay**
- Events with the same time happen in the file's order.
- Raises of a line that's already pending join its wait, which counts from the first.
- A window or a handler that's still open lasts until the trace ends. So a capture may end inside a
  handler, though one that begins inside a handler is rejected at that handler's exit.
- A plain mask is above every priority, so it delays any line.
- An unmask closes the latest mask that's open, and does nothing if none is. The same goes for a mask
  at the `unmask_level`. That setting does nothing in a format whose masks have no levels.
- The mask in force is the open one that holds back most: a plain one, else the most urgent level.
- A window lasts while the level in force stays the same. So an inner mask that's no stricter makes
  no window. A stricter one ends the outer window, and its unmask opens a new one at the outer level.
- A window's cost is the sum of the time that it overlapped the pending time of each line that it
  masks, even if a handler was holding that line up too. One that only touches a pending time isn't
  charged. Of equally costly windows, the first is named.

**Misses and causes**
- A wait that's still open at the trace's end is a miss if it's already longer than its budget.
- In `worst_misses`, the one that went furthest over budget comes first, and of equals, the one whose
  raise is earlier in the file.
- Every moment of a wait goes to the first of these that applies:
  1. Masking, if the mask in force holds that line back.
  2. The innermost running handler, if it's at least as urgent as the line. That may be the line's own.
  3. Unexplained.
- The `cost` of a wait's `window` is to that wait alone.
- In a wait's `handlers`, each one's runs are added together. The longest comes first, equals go in
  the table's order, and one that took no time is left out.

**Rows and cells**
- Rows end in LF or CR LF. A file with a CR in the middle of any row, even a header or a comment,
  is refused, with the reason. So is one whose rows end in CR alone.
- A separator between a pair of double quotes is part of its cell, unless the separator is a space.
  A quote that's never closed is just text. Cells that the format doesn't name are ignored.
- A cell at the end of a row is empty, as far as `max_cells` goes, if it holds only spaces or `""`.
- A comment may be indented, but not by a tab if tabs are the separator.
- A line's name has to be UTF-8. Stray bytes in a comment or an unused cell do no harm.
- An event's time is a plain decimal, which is digits, and then perhaps a point and any more of them.
  So `5.` is one, and `.5` and `-1` aren't.
- A row that starts with the comment mark has a time even if no event could have that decimal. So
  with the line first, `#5,enter,900.0001` rejects the trace.
- An ignored row may be out of order. Without `wraps_at`, one that's earlier is passed over. With it,
  one shows a wrap even before the first event.

**Rejections**
- A bad table or budget field is refused at once, with 422. A bad trace is accepted, and its audit
  ends as `rejected`.
- A trace is rejected if it has no events, or an unknown line or word. A row that can't be read is
  named ahead of an unmatched exit.
- An event's index counts from 0. Headers, comments and ignored rows aren't events, so a rejection
  also gives the row of the file, which counts from 1.
- An ignored row's rejection has the index and the reason that an event there would get.
- If a time is `wraps_at` or more, or the wraps make it too large, the reason names `wraps_at`.

**Formats and uploads**
- A format is refused with 400 if a `max_cells` is below the highest column that it names for that
  file.
- So is one with two values in one column, except a trace's line and level, or a table's line and
  priority. If a team has one already, files in that format aren't read.
- A form with any part but the two files and `budget` text fields is refused, with 400.
- Budget fields are in the table's unit.
- A file's name is cut to 200 bytes.
- Each upload makes a new audit, even if it repeats an idempotency key.

**The queue**
- An audit's copies in DATA/spool go when it's deleted, or within a few minutes of its end or its
  team's. Any other file there is removed too, or is logged if it can't be. A folder is left alone.
- Deleting an audit doesn't stop it once it's running.

**The results page**
- It's headed "Unnamed trace" if the trace's file name is blank.
- A line whose raises weren't logged is "never raised", even if its handler ran.
- It leaves out a cause that took no time, and has no table of misses if there are none. If some
  aren't listed, it says how many there are in all.
- If a queued audit's page has lost its event stream, the audit is deleted, or six such pages are in
  view at once, it notices the audit's end within about 15 seconds of being able to reach the server.
  A hidden tab notices as soon as it's shown, if it hasn't already.

**Teams**
- An engineer is in one team, and all of its engineers have the same rights. Each new team has full
  quotas.
- An invitation lasts a week. When anyone leaves a team, every invitation that it had open gets 403,
  whoever made it.
- A removed engineer keeps their account, in a new and empty team. Nobody can remove themselves.
- A team's data is deleted with its last engineer's account.

**Data from earlier releases**
- What was saved before a setting or a figure existed has null for it. So an old format, or that of
  an audit that was queued then, has no `wraps_at` and no limit on cells, though a team that never
  saved a format has the default limit. An old report has null for `worst_misses`, `misses`,
  `lost_raises` and `causes`, and its page says to upload the files again. An audit that was still
  queued gets them all.
