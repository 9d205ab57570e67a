# Notes

## Open questions about the spec
- **What is "a format of the team's own"?** We take it that teams differ. A trace and a table are
  text with one record in each row, and each team describes its own columns, words and units.
- **Lower than what, in "a masked window that delayed a lower priority"?** We take it to mean the
  mask's level. A plain mask is above every priority, so it delays any line. A mask with a level,
  like ARM's BASEPRI, delays the lines at that priority and below.
- **What does a window cost?** We add up the time that it overlapped the pending time of each line
  that it masks, even if a handler was holding that line up too.
- **Does an event's index count from 0?** We say so. Headers, comments and ignored rows aren't
  events, so a rejection also gives the row of the file, which counts from 1.

## Rules that must always hold
1. A handler is never counted as preempted by an interrupt of equal or lower priority.
2. A line's worst latency is never below any raise-to-entry gap for that line in the trace.
3. A masked window is charged to an interrupt only if it overlapped that interrupt's pending time.
4. A trace with a handler exit that has no matching entry is rejected, and the rejection names the
   event's index.
5. A line is flagged exactly when it's over its budget.
6. An audit that was accepted gets a result, even if the server crashes, and that result never
   changes.
7. Nobody sees or changes another team's audits.
