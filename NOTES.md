# Notes

## Rules that must always hold
1. A handler is never counted as preempted by an interrupt of equal or lower priority.
2. A line's worst latency is never below any raise-to-entry gap for that line in the trace. A line
   that's still waiting is measured to the trace's end, ignored rows included.
3. A line is flagged exactly when it's over its budget, which is exactly when it has misses.
4. Every miss is counted once, and no miss that's left off `worst_misses` went further over budget
   than one that's on it.
5. A masked window is charged to an interrupt only if it overlapped that interrupt's pending time. A
   line's masked time is exactly the time when it was pending and some open mask held it back.
6. The window that cost the most is named, if any window delayed a line.
7. A wait's causes add up to exactly its latency, and masking or a handler is charged exactly the
   time that the rules under "Misses and causes" give it.
8. A trace with a handler exit that has no matching entry is rejected, and the rejection names the
   event's index.
9. No event in an accepted trace is dropped or misread, and no row that reads as an event or an
   ignored row is taken for a comment.
10. No row with more cells than its format allows ever gets into a report.
11. With `wraps_at`, no trace is rejected just because its time goes down.
12. An audit that was accepted gets a result, even if the server crashes, and that result never
    changes. A report or a rejection is always that of the files that were uploaded.
13. Nobody sees or changes another team's audits.
14. Once someone has left a team, no invitation from before lets anyone in.

## Other rules
**The replay**
- Events with the same time happen in the file's order.
- Raises of a line that's already pending join its wait, which counts from the first. An entry serves
  them all, as with a pending bit.
- A trace ends at the latest time among its last event and the ignored rows after it. An ignored row
  isn't an event, and being out of order doesn't reject it. It's passed over if it's earlier and
  there's no `wraps_at`, or if its time isn't a plain decimal.
- An ignored row rejects the trace if its time is a plain decimal that no event could have: finer
  than a nanosecond or cycle, `wraps_at` or more, or over 2^63 - 1, as written or with the wraps added.
  The rejection has its row, and the index and reason that an event there would get.
- A wait or a window that's still open lasts until the trace ends. Such a wait counts toward its
  line's worst latency and its budget.
- An entry with no raise is accepted, and has no latency. So a line whose raises weren't logged is
  "never raised", even if its handler ran.
- A latency that equals the budget is within it.
- Only the innermost running handler is preempted. An entry on top of a handler of equal or higher
  priority is accepted, and reported as a priority conflict.
- An exit matches only the innermost running handler. So a capture that begins inside a handler is
  rejected. One that ends inside a handler is accepted.
- A plain mask is above every priority, so it delays any line. A mask with a level delays the lines
  at that priority and below.
- If `masks` is `switch`, a mask replaces any that's open. If it's `nested`, every mask opens one
  more. An unmask closes the latest that's open, and does nothing if none is.
- A mask at the format's `unmask_level` is an unmask, so with `nested` it closes only the latest
  mask. That setting does nothing in a format whose masks have no levels.
- The mask in force is the open one that holds back most: a plain one, else the most urgent level.
- A window lasts while the level in force stays the same. So an inner mask that's no stricter makes
  no window. A stricter one ends the outer window, and its unmask opens a new one at the outer level.
- A window's cost is the sum of the time that it overlapped the pending time of each line that it
  masks, even if a handler was holding that line up too.
- A window that only touches a pending time isn't charged.
- Of equal waits or equally costly windows, the first is named.

**A counter that wraps**
- With `wraps_at`, a time that's below the one before it is one wrap, and `wraps_at` is added to it
  and to all later ones. An equal time isn't a wrap. Every time in the report has the wraps added.
- The times that are compared are those of events and of ignored rows, even before the first event.
- An event or an ignored row rejects the trace if its written time is `wraps_at` or more, or if the
  wraps take it over 2^63 - 1 nanoseconds or cycles. Either reason names `wraps_at`.

**Misses and causes**
- A miss is a wait that's longer than its line's budget, even one that's still open at the trace's end.
- A lost raise is one that came while its line was already pending. It puts no line over budget.
- `worst_misses` has the 100 misses, of all lines together, that went furthest over budget. The
  furthest comes first, and of equals, the one whose raise is earlier in the file.
- Each of those has causes, and so does each line's worst wait, even if it isn't a miss.
- Every moment of a wait goes to the first of these that applies:
  1. Masking, if the mask in force holds that line back.
  2. The innermost running handler, if it's at least as urgent as the line. That may be the line's
     own. A handler that never exits runs until the trace ends.
  3. Unexplained.
- A wait's `window` is the one that cost that wait the most, and its `cost` is to that wait alone.
- A wait's `handlers` are the five that took the most of it, with each one's runs added together.
  The longest comes first, equals go in the table's order, and one that took no time is left out.
- The results page leaves out a cause that took no time, and has no table of misses if there are
  none. If some aren't listed, it says how many there are in all.

**Uploads**
- A trace and a table are text with one record in each row, and each team describes its own columns,
  words and units.
- An event's index counts from 0. Headers, comments and ignored rows aren't events, so a rejection
  also gives the row of the file, which counts from 1.
- A bad table or budget field is refused at once, with 422. A bad trace is accepted, and its audit
  ends as `rejected`.
- A form with any part but the two files and `budget` text fields is refused, with 400.
- A trace is also rejected for having no events, an unknown line or word, a time that goes back
  without `wraps_at`, or a costliest window whose cost is over 2^63 - 1. A row that can't be read is
  named ahead of an unmatched exit.
- Rows end in LF or CR LF. A file with a CR in the middle of any row, even a header or a comment,
  is refused, with the reason. So is one whose rows end in CR alone.
- A separator between a pair of double quotes is part of its cell, unless the separator is a space.
  A quote that's never closed is just text. Cells that the format doesn't name are ignored.
- A row with more than `max_cells` cells can't be read, even if its word is ignored. Headers and
  comments have no limit. Cells at its end don't count if they hold only spaces or `""`.
- A `max_cells` below the highest column that the format names for its file is refused, with 400.
- A comment may be indented, but not by a tab if tabs are the separator.
- Past the headers, a trace's row that starts with the comment mark rejects the trace if it has a
  plain decimal in its time column and one of the format's words, even an ignored one, in its event
  column. That's so even if no event could have that time, as in `#5,enter,900.0001`.
- A line's name has to be UTF-8. Stray bytes in a comment or an unused cell do no harm.
- A time is a plain decimal that isn't negative, and is a whole number of nanoseconds or cycles. A
  plain decimal is digits, and then perhaps a point and any more of them. So `5.` is one, and `.5` isn't.
- Budget fields are in the table's unit.
- A format can't have two values in one column, except a trace's line and level, or a table's line
  and priority. It's refused with 400. If a team has one already, files in that format aren't read.
- An audit keeps the format that its team had when it was uploaded.
- Each upload makes a new audit, even if it repeats an idempotency key.
- Two audits run at once, and only one for each team. One that the server can't run is retried for an
  hour, and then ends as `failed`.
- A queued audit's files have a second copy in DATA/spool, which goes when it's deleted, or within
  a few minutes of its end or its team's. An audit that's restored from a backup without that copy
  ends as `failed`, though its files can still be downloaded.
- Those copies go as soon whatever else is in DATA/spool. Any other file there is removed too, or is
  logged if it can't be. A folder there is left alone, with its contents.
- If either copy differs from its upload, the audit ends as `failed` when its turn comes, and isn't
  retried.
- A queued audit's page reloads as soon as the audit ends. If it has lost its event stream, the audit
  is deleted, or six such pages are in view at once, it notices within about 15 seconds of being
  able to reach the server. A hidden tab notices as soon as it's shown, if it hasn't already.

**Teams**
- Anyone may sign up, and each new team has full quotas. There's none on reports' memory or on a
  team's CPU time, and deleting an audit doesn't stop it once it's running.
- An engineer is in one team, and all of its engineers have the same rights.
- An invitation works once, for a week. From the moment that anyone leaves a team, every invitation
  that it had open gets 403, whoever made it. Later ones work.
- A removed engineer keeps their account, in a new and empty team. Nobody can remove themselves.
- A team's data is deleted with its last engineer's account.

**Data from earlier releases**
- What was saved before a setting or a figure existed has null for it. So an old format, or that of
  an audit that was queued then, has no `wraps_at` and no limit on cells, though a team that never
  saved a format has the default limit. An old report has no misses or causes, and its page says to
  upload the files again. An audit that was still queued gets them all.

**Limits**
- A trace may have 32 MiB. A table may have 1 MiB and 1,024 lines, with names of up to 100 bytes.
- A team may keep 1,000 audits, 8 GiB of files and 100 open invitations.
