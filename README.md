# Interrupt Latency Auditor

An HTTP service that tells a firmware team whether an interrupt missed its latency budget. Upload a
board's trace and a priority table. It replays the trace in the background, and reports each line's
worst raise-to-entry latency, how often its handler was preempted, and the masked windows that
delayed it. It also counts each line's misses, and says what the worst waits were spent on: masking,
which handlers, or nothing that the trace shows.

## Running it

    stet build
    tmp/main

It listens on `HOST` and `PORT` (127.0.0.1:8080), and keeps its data in `DATA` (data/). Open it in a
browser to sign up and upload. An audit's page updates itself when the audit ends, and flags each
line that's over its budget. Other clients get JSON from the same addresses:

    curl -c cookies 127.0.0.1:8080/join -d 'name=ann&password=a+long+password'
    curl -b cookies 127.0.0.1:8080/audits -F trace=@examples/trace.csv \
      -F priorities=@examples/priorities.csv -F budget=UART_RX=12
    curl -b cookies 127.0.0.1:8080/audits/ID

| Route | What it does |
|-|-|
| `POST /audits` | Queues an audit of the files `trace` and `priorities`. Each `budget` field, such as `UART_RX=12`, replaces one of the table's budgets |
| `GET /audits` | Lists the team's audits, newest first. Pass `next` as `?from=` for more |
| `GET /audits/:id` | Its `status` is `queued`, `done` with a `report`, `rejected` with a `rejection`, or `failed` |
| `GET /audits/:id/events` | Sends the event `changed` at once, and again when the audit ends |
| `GET /audits/:id/trace`, `…/priorities` | Downloads the uploaded files |
| `DELETE /audits/:id` | Deletes an audit and its files |
| `GET`, `PUT /team/format` | Shows or replaces the team's file formats |
| `GET /team`, `DELETE /team/engineers/:id` | Lists the team's engineers, or removes one |
| `POST /team/invitations` | Makes a code that someone can join the team with |
| `POST /join` | Takes a form with `name`, `password` and an optional `invitation`. Without one, it starts a new team |
| `POST /login`, `POST /logout`, `DELETE /me` | Signs in or out, or deletes the account |

In JSON, a report's times are whole nanoseconds, or cycles if the files are in cycles. These
fields are about misses, and NOTES.md has their rules:

| Field | In | Meaning |
|-|-|-|
| `misses` | each line | How many of its `waits` were longer than its budget |
| `lost_raises` | each line | How many raises came while it was already pending |
| `worst_misses` | the report | The 100 misses that went furthest over budget, each with its `line`, `latency`, `raised`, `entered`, `over_by` and `causes` |
| `causes` | those, and each line's `worst` | How much of the wait was `masked`, the `window` that cost it most, the five `handlers` that took most, the time of any `other_handlers`, and what's `unexplained` |

They're null in a report that was saved before misses were counted. Upload its files again to get them.

## Your team's formats

Both files are text, with one record in each row. [examples/](examples) shows the default format:

    # time (us), event, line or mask level        # line, priority, budget (us)
    100, mask                                     MOTOR_PWM, 3, 4
    102, raise, UART_RX                           UART_RX, 1, 30

The events are `raise`, `enter`, `exit`, `mask` and `unmask`. A mask may have a level, and then
holds back only that priority and those below it. **By default, a larger priority is more urgent,**
so for a Cortex-M set `most_urgent`, and an `unmask_level` of 0 if you log BASEPRI. To describe your
own files, send what differs from the default:

    curl -b cookies -X PUT 127.0.0.1:8080/team/format --json @examples/format.json

| Setting | In | Meaning |
|-|-|-|
| `layout` | both | The `separator` (one of `,` `;` `:` `\|`, a tab, or a space for any whitespace), how many header rows to skip (`skip_rows`), and what a `comment` row starts with |
| `layout.max_cells` | both | How many cells a row may have, up to 1,000, or null for no limit. If it's left out, it's the file's highest column. A longer row is refused, since it may be two that ran together. Empty cells at its end don't count |
| `columns` | both | Where each value is, counting from 1: a trace's `time`, `event`, `line` and `level` (null if masks have none), and a table's `line`, `priority` and `budget`. One that's left out keeps its default, so `level` stays in 3 even if `line` moves |
| `unit` | both | `s`, `ms`, `us`, `ns` or `cycles` |
| `words` | `trace` | Your word for each event, and a list of `ignored` ones. An ignored row after the last event shows that the trace went on until its time. One whose time is too fine or too large for an event rejects the trace |
| `masks` | `trace` | `switch` (the default) if a mask replaces the one before, or `nested` if each mask has an unmask of its own |
| `unmask_level` | `trace` | A mask at this level is an unmask, as a BASEPRI of 0 is. By default it's null, for none |
| `wraps_at` | `trace` | The value, in the trace's `unit`, at which the board's counter goes back to 0: a whole number from 1 to 4294967296. By default it's null, and an event whose time goes down rejects the trace |
| `most_urgent` | `priorities` | `largest` or `smallest` |

**An event can't be commented out unless your format has its `time` or its `event` in column 1.** Nor
can an ignored row. With the line, the level or an unused cell first, `# HI,raise,0` still has a time
and a word in their columns, just as an event of a line called `#5` does. It could be an event or a
comment, so it rejects the trace. Delete such a row, or change `comment` if it's real. If spaces are
the separator, a mark with a space after it is a cell of its own, and moves the others along by one.

With `wraps_at`, whenever the time goes down, even in an ignored row, the counter has wrapped once.
`wraps_at` is added to that time and to all later ones, in the report but not in the downloaded file.
An event or an ignored row that's written at `wraps_at` or more rejects the trace, as does one that
the wraps take over 2^63 - 1 nanoseconds or cycles. There are two limits, and the service guesses at
neither:
- **A file can't show a whole turn of the counter in which nothing was logged,** so a wait that spans
  one is reported too short. Log something more often than once a turn. An ignored row will do.
- **A file can't tell a wrap from a board that was reset,** so a reset that sends the time down is
  read as a wrap. So is a row that's logged out of order.

## Limits
- Damage that adds no cells past `max_cells`, such as two stray quotes, can still be misread. So can
  a row that has run on from a header or a comment.
- A device that queues its raises isn't modelled. An entry serves every raise before it, so raises at
  0 and 1 with entries at 2 and 900 have a worst latency of 2, and not 899.
- Sign-up is open, so the service belongs on a trusted network. One team can fill the server's
  memory with reports, and two can hold up everyone's audits.
- A backup needs all of `DATA`. A queued audit that's restored without DATA/spool, or with a damaged
  copy there, ends as `failed`. Download its files and upload them again.

## What's proved and what's tested

### Proved

Of reading the files, in any format, if they're accepted:
- The trace's events are just the rows that aren't headers, comments, blank or ignored, in order.
  Each has its row's kind, line and level. A mask at the `unmask_level` is an unmask.
- Past the headers, no row of the trace is taken for a comment if it has a plain decimal in its time
  column and one of the format's words in its event column.
- Without `wraps_at`, each event has exactly the time that's written in its row.
- With `wraps_at`, each event's written time is below it. The event has that time, plus `wraps_at` for
  each wrap so far. A wrap is an event or an ignored row whose time is below the one before.
- If an ignored row's time is a plain decimal, it's one that an event could have: whole nanoseconds or
  cycles, below any `wraps_at`, and at most 2^63 - 1 with its wraps added.
- The trace ends at the latest time among its last event and the ignored rows after it, with their
  wraps added.
- The lines are just the table's rows that aren't headers, comments or blank, with their names and
  priorities. Each has its row's budget, unless a budget field gives it another.
- No cell is read as two of an event's values, or as a budget and something else.
- No row but a header or a comment has anything past the `max_cells` that's in force.

It's also proved that with `wraps_at`, no event ever fails the check that times are in order.

Those rules leave two kinds of row out, with no warning:
- A row that starts with the comment mark is a comment if it's in the table, or if it lacks a time or
  one of the format's words. So a line called `#5` that has no events is left out of the report.
- An ignored row is passed over if its time is empty, negative or any other text that isn't a plain
  decimal. It shows no wrap and doesn't extend the trace.

Of the report, once both files have been read:
- A handler is counted as preempted exactly when a higher priority's handler starts directly on top
  of it.
- A line's worst latency is a wait that's really in the trace, and none of its raises waited longer.
  A raise waits until the line's next entry, or else until the trace ends.
  [src/harm.stet](src/harm.stet) also proves from the file's rows that no such wait is missed.
- A line is flagged exactly when one of its raises waited longer than its budget.
- Each line has its own budget, priority and counts of waits and lost raises.
- Every miss is counted once, and a line has misses exactly when it's flagged.
- `worst_misses` has real misses with their own figures, each once and in order. One is left off only
  if there are 100 that went further over budget, or as far and were raised earlier.
- Each listed miss and each line's worst wait has causes, which add up to exactly its latency. Each
  cause has exactly the time that the rules in NOTES.md give it.
- A wait's causes name the five handlers that took the most of it, in order, and the window that
  cost it the most. Of equal windows, they name the first.
- A line is charged for just the windows that masked its priority and overlapped its pending time,
  and its masked time is the sum of those overlaps.
- A line's masked time is exactly the time when it was pending and some open mask held it back,
  whether masks nest or are a switch.
- The window that cost the most is named, for each line and for the whole trace, unless none delayed
  anything. Its ends, length, level and cost are right, and so are the counts of windows.
- A trace is rejected if a handler exit doesn't match the innermost running handler, with the first
  such exit's index and row. Otherwise it's rejected only if a window costs over 2^63 - 1.

Of the queue:
- An audit is only worked out from its own format and budget fields, and from copies that have the
  SHA-256 that was saved with its uploads. Both copies are checked on every run, by a comparison
  that's itself only tested.

The proofs about files and reports end before the report is saved or shown. Nor do they rule out a
panic or running out of time, which ends an audit as `failed`.

Of the stored data, for every route and job. These trust sign-in and the store:
- A team's audits, results and format are only read from the store for one of its engineers, or by
  the queue.
- An audit's page and its JSON, or the refusal to show them, are the same whatever audits, results
  and formats other teams have. That says nothing of timing.
- Only a team's engineers add or delete its audits, change its format, invite people or remove each
  other. No audit or result is ever rewritten, and a result is deleted only with its audit. These are
  also checked as each change is saved.

### Checked as each change is saved
- Joining a team uses up one of its invitations.
- A team has at most 1,000 audits and 100 open invitations.

### Only tested
- That well-formed files are accepted, even across a wrap, how many nanoseconds each unit is, the
  count of priority conflicts, and which of a line's equally long waits is named. Drawn traces are
  written in drawn formats, and their whole report is compared with a plain model's.
- Which values of `wraps_at` are refused, that it's null in old data, and the index, row and reason
  of the rejections that it brings. Drawn traces are also written as a wrapping counter would show
  them, and their report is compared with the model's of the true times.
- What `max_cells` is if it's left out, and that the first release's results, formats and queued
  audits are kept as they were.
- That a result from before misses were counted keeps its figures, has nulls for the new ones, and
  says on its page to upload the files again.
- The row and the reason that are given if a row could be an event or a comment.
- That no part of an upload's form is ignored.
- That the report which is sent as JSON is that of the uploaded files and budget fields, in the
  format that the team had then, and that the page shows its figures.
- That the list of audits, the downloads and the event stream give away nothing of another team's.
- That a team's earlier invitations are refused from the moment that an account is deleted, and that
  later ones work.
- That an accepted audit gets its result despite crashes and disk faults.
- That an audit with a damaged copy ends as `failed`, and one with whole copies doesn't.
- That a deleted audit's copies don't stay in the spool, nor a finished one's, whatever else is there.
- That teams take turns, even behind two backlogs, and that no team has both workers.
- That a queued audit's page reloads when the audit ends, even with many tabs open. test/reload.sh
  runs the page's script in Node against the built server, and is skipped without `nodejs`. No page
  has been run or drawn in a browser.

The largest trace, 32 MiB or about two million events, takes about a second and up to 350 MB, or
about 700 MB if its rows are very short, even if every wait is a miss. One in which 1,024 lines stay
pending through millions of windows takes 80 to 110 seconds, or about 270 seconds and 970 MB with the
shortest rows that `wraps_at` allows. Reports stay in memory, and a team's may come to 1.5 GB, if each
has 1,024 lines with long names that all waited behind five handlers.
