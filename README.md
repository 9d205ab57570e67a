# Interrupt Latency Auditor

This HTTP service tells a firmware team whether an interrupt missed its deadline on a board, and why.
You upload two text files:

- The **trace** records when each interrupt line was raised, when its handler started and finished,
  and when masking was turned on or off.
- The **priority table** gives each line's priority and its latency budget.

The service replays the trace in the background. A line *waits* from a raise until its handler starts,
and a wait that's longer than the budget is a *miss*. The report gives each line's worst wait, flags
the lines that missed, and says what held them up: a *masked window*, which is a stretch of time with
masking on, or a handler that was running.

## Running an audit

Build the server and start it. It listens on `HOST` and `PORT`, which are 127.0.0.1 and 8080 by
default, and keeps its data in the folder `DATA`, which is data/ by default.

    stet build
    tmp/main

You can now open it in a browser, sign up and upload your files. An audit's page updates itself when
the audit ends. Other clients get JSON from the same addresses.

To audit the files in [examples/](examples), run these commands in a second terminal, from the top of
the project. They need `curl` and `jq`. They sign up, upload the files, wait for the audit to end,
and print part of its result.

```sh
api() { curl -s -b tmp/cookies -c tmp/cookies "127.0.0.1:8080$@"; }

api /join -d 'name=ann&password=a+long+password' > /dev/null
id=$(api /audits -F trace=@examples/trace.csv -F priorities=@examples/priorities.csv | jq -r .id)
while [ "$(api /audits/$id | jq -r .status)" = queued ]; do sleep 1; done
api /audits/$id | jq -c '.report
  | (.lines[] | {name, budget, worst: .worst.latency, is_over_budget}),
    (.worst_misses[] | {line, over_by} + (.causes | {masked, mask_row: .window.opened.row, unexplained}))'
```

They print this:

```json
{"name":"MOTOR_PWM","budget":4000,"worst":6750,"is_over_budget":true}
{"name":"SYSTICK","budget":20000,"worst":6250,"is_over_budget":false}
{"name":"UART_RX","budget":30000,"worst":12250,"is_over_budget":false}
{"line":"MOTOR_PWM","over_by":2750,"masked":6500,"mask_row":2,"unexplained":250}
```

Those times are in nanoseconds. MOTOR_PWM has a budget of 4 us, but once waited 6.75 us, so it's
flagged. The other two lines were within their budgets. The last row explains the miss. For 6.5 us,
MOTOR_PWM was held back by the mask in row 2 of the trace, so that's the code to shorten. Nothing in
the trace accounts for the other 0.25 us.

## Reading a result

An audit's `status` is `queued` until it ends in one of three ways:

- A `done` audit has a `report`.
- A `rejected` audit has a `rejection`, which says what's wrong with the trace, and where.
- A `failed` audit is one that the server couldn't run. Upload its files again.

In JSON, a report's times are whole nanoseconds, or cycles if the files are in cycles. These are its
main fields, and [NOTES.md](NOTES.md) has the exact rules behind them.

| Field | In | Meaning |
|-|-|-|
| `worst` | each line | Its longest wait, with the `latency`, where it was `raised` and `entered`, and its `causes` |
| `is_over_budget` | each line | Whether that wait was longer than its `budget` |
| `misses` | each line | How many of its `waits` were longer than its budget |
| `lost_raises` | each line | How many raises came while it was already pending |
| `preemptions` | each line | How often a more urgent handler started directly on top of its own |
| `masked_windows`, `masked_time` | each line | How many windows delayed it, and for how long in all |
| `costliest_window` | each line, and the report | The window that delayed that line the most, or all lines together |
| `worst_misses` | the report | The 100 misses that went furthest over budget, each with its `line`, `latency`, `raised`, `entered`, `over_by` and `causes` |
| `causes` | those, and each line's `worst` | How much of the wait was `masked`, the `window` that cost it most, the five `handlers` that took most, the time of any `other_handlers`, and what's `unexplained` |
| `priority_conflicts` | the report | How many handlers started on top of one that's at least as urgent. If any did, check the table and which way its numbers go |

## Routes

| Route | What it does |
|-|-|
| `POST /audits` | Queues an audit of the files `trace` and `priorities`. Each `budget` field, such as `UART_RX=12`, replaces one of the table's budgets |
| `GET /audits` | Lists the team's audits, newest first and 50 at a time. Pass `next` as `?from=` for more |
| `GET /audits/:id` | Shows an audit, with its result once it has ended |
| `GET /audits/:id/events` | Sends the event `changed` at once, and again when the audit ends |
| `GET /audits/:id/trace`, `…/priorities` | Downloads the uploaded files |
| `DELETE /audits/:id` | Deletes an audit and its files |
| `GET`, `PUT /team/format` | Shows or replaces the team's file formats |
| `GET /team`, `DELETE /team/engineers/:id` | Lists the team's engineers, or removes one |
| `POST /team/invitations` | Makes a code that someone can join the team with |
| `POST /join` | Takes a form with `name`, `password` and an optional `invitation`. Without one, it starts a new team |
| `POST /login`, `POST /logout`, `DELETE /me` | Signs in or out, or deletes the account |

## Your team's formats

Both files are text, with one record in each row. [examples/](examples) shows the default format:

    # time (us), event, line or mask level        # line, priority, budget (us)
    100, mask                                     MOTOR_PWM, 3, 4
    102, raise, UART_RX                           UART_RX, 1, 30

The events are `raise`, `enter`, `exit`, `mask` and `unmask`. A mask may have a level, and then
holds back only that priority and those below it. **By default, a larger priority is more urgent,**
so for a Cortex-M set `most_urgent`, and an `unmask_level` of 0 if you log BASEPRI. To describe your
own files, send what differs from the default:

    curl -b tmp/cookies -X PUT 127.0.0.1:8080/team/format --json @examples/format.json

| Setting | In | Meaning |
|-|-|-|
| `layout` | both | The `separator` (one of `,` `;` `:` `\|`, a tab, or a space for any whitespace), how many header rows to skip (`skip_rows`), and what a `comment` row starts with |
| `layout.max_cells` | both | How many cells a row may have, up to 1,000, or null for no limit. If it's left out, it's the file's highest column. A longer row is refused, since it may be two that ran together. Empty cells at its end don't count |
| `columns` | both | Where each value is, counting from 1: a trace's `time`, `event`, `line` and `level` (null if masks have none), and a table's `line`, `priority` and `budget`. One that's left out keeps its default, so `level` stays in 3 even if `line` moves |
| `unit` | both | `s`, `ms`, `us`, `ns` or `cycles` |
| `words` | `trace` | Your word for each event, and a list of `ignored` ones. An ignored row after the last event shows that the trace went on until its time |
| `masks` | `trace` | `switch` (the default) if a mask replaces the one before, or `nested` if each mask has an unmask of its own |
| `unmask_level` | `trace` | A mask at this level is an unmask, as a BASEPRI of 0 is. By default it's null, for none |
| `wraps_at` | `trace` | The value, in the trace's `unit`, at which the board's counter goes back to 0: a whole number from 1 to 4294967296. By default it's null, and an event whose time goes down rejects the trace |
| `most_urgent` | `priorities` | `largest` or `smallest` |

## Limits

### Sizes

| What | Limit |
|-|-|
| A trace | 32 MiB, which is about two million events |
| A priority table | 1 MiB and 1,024 lines, with names of up to 100 bytes |
| An upload's form | 1,000 parts, counting the two files. One `budget` field may have many rows, each with one budget of up to 200 bytes |
| A time | A whole number of nanoseconds or cycles, up to 2^63 - 1 |
| A team | 1,000 audits, 8 GiB of files and 100 open invitations |

### Time and memory

| A trace of 32 MiB | Time | Memory |
|-|-|-|
| With ordinary rows, even if every wait is a miss | About a second | Up to 350 MB |
| With very short rows | Under 3 seconds | Up to 780 MB |
| With 1,024 lines that stay pending through millions of windows | 50 to 115 seconds | About 280 MB |
| The same, with the shortest rows that `wraps_at` allows | 190 to 270 seconds | Up to 970 MB |

Reports stay in memory. A team's may come to 1.5 GB, if each has 1,024 lines with long names that all
waited behind five handlers.

### What an audit can miss

- A trace with no raises says "No line is over budget". A handler that starts with no raise before it
  has no latency, so make sure that your board logs its raises.
- A device that queues its raises isn't modelled. An entry serves every raise before it, so raises at
  0 and 1 with entries at 2 and 900 have a worst latency of 2, and not 899.
- A file can't show a whole turn of a wrapping counter in which nothing was logged, so a wait that
  spans one is reported too short. Log something more often than once a turn. An ignored row will do.
- A file can't tell a wrap from a board that was reset. With `wraps_at`, a reset that sends the time
  down is read as a wrap, and so is a row that's logged out of order.
- Damage that adds no cells past `max_cells`, such as two stray quotes, can still be misread. So can
  a row that has run on from a header or a comment.

### Running the server

- Sign-up is open, so the service belongs on a trusted network. One team can fill the server's
  memory with reports.
- Two audits run at once, and only one for each team, so two teams can hold up everyone's audits.
- An audit that the server can't run is retried for an hour, and then ends as `failed`. It shows as
  `queued` while it's retried. One with a damaged copy of its files isn't retried.
- A backup needs all of `DATA`. A queued audit that's restored without its copies in DATA/spool, or
  with a damaged one, ends as `failed`. Download its files and upload them again.

## The fine print on comments and wraps

**An event can't be commented out unless your format has its `time` or its `event` in column 1.** Nor
can an ignored row. With the line, the level or an unused cell first, `# HI,raise,0` still has a time
and a word in their columns, just as an event of a line called `#5` does. It could be an event or a
comment, so it rejects the trace. Delete such a row, or change `comment` if it's real. If spaces are
the separator, a mark with a space after it is a cell of its own, and moves the others along by one.
So `# HI raise 0` is a comment.

**Any other row that starts with the comment mark is left out, with no warning.** That includes every
such row of the table, so a line called `#5` that has no events isn't in the report.

**With `wraps_at`, the counter has wrapped once whenever the time goes down,** even in an ignored row.
`wraps_at` is added to that time and to all later ones, in the report but not in the downloaded file.
An event rejects the trace if it's written at `wraps_at` or more, or if the wraps take it over the
limit on a time.

**An ignored row's time is read as an event's is, if it's a plain decimal** such as `12` or `12.5`. So
it rejects the trace if it's too large, or finer than a nanosecond or a cycle. If the time is empty,
negative or any other text, the row is passed over with no warning. It then shows no wrap and doesn't
extend the trace.

## What's proved and what's only tested

What's *proved* holds for every input. What's *only tested* has been tried on chosen or random inputs.
To check both, run `stet prove --thorough` and then `stet test --thorough --scripts`.

The proofs about files and reports end before the report is saved or shown. Nor do they rule out a
panic or running out of time, which ends an audit as `failed`.

### Your files are read as you wrote them

These are proved of any files that are accepted, in any format:
- The trace's events are just the rows that aren't headers, comments, blank or ignored, in order.
  Each has its row's kind, line and level. A mask at the `unmask_level` is an unmask.
- Past the headers, no row of the trace is taken for a comment if it has a plain decimal in its time
  column and one of the format's words in its event column.
- The lines are just the table's rows that aren't headers, comments or blank, with their names and
  priorities. Each has its row's budget, unless a budget field gives it another.
- No cell is read as two of an event's values, or as a budget and something else. No row but a header
  or a comment has anything past the `max_cells` that's in force.

It's only tested that well-formed files are accepted, that a row which can't be read is named with the
right reason, that `max_cells` has the right default, and that no part of an upload's form is ignored.

### Times are exact, even across a wrap

These are proved of any trace that's accepted:
- Each event has exactly the time that's written in its row, plus any `wraps_at` for each wrap so far.
  The written time is below any `wraps_at`.
- If an ignored row's time is a plain decimal, it's one that an event could have.
- The trace ends at the latest time among its last event and the ignored rows after it, with their
  wraps added.

It's also proved that with `wraps_at`, no event ever fails the check that times are in order.

It's only tested that each unit has the right number of nanoseconds, that a bad `wraps_at` is refused,
and that a well-formed trace is accepted across a wrap.

### A late line is flagged

These are proved once both files have been read:
- A line's worst latency is a wait that's really in the trace, and none of its raises waited longer.
  A raise waits until the line's next entry, or else until the trace ends.
  [src/harm.stet](src/harm.stet) also proves from the file's rows that no such wait is missed.
- A line is flagged exactly when one of its raises waited longer than its budget, which is exactly
  when it has misses.
- Each line has its own budget and priority, and the right counts of waits, misses and lost raises.
- `worst_misses` has real misses with their own figures, each once and in order. One is left off only
  if there are 100 that went further over budget, or as far and were raised earlier.
- A trace is rejected if a handler exit doesn't match the innermost running handler, with the first
  such exit's index and row. Otherwise it's rejected only if a window costs over 2^63 - 1.

It's only tested that the first of a line's equally long waits is the one that's named.

### The right window or handler is blamed

These are also proved once both files have been read:
- A handler is counted as preempted exactly when a higher priority's handler starts directly on top
  of it.
- A line is charged for just the windows that masked its priority and overlapped its pending time.
  Its masked time is the sum of those overlaps. That's exactly the time when it was pending and some
  open mask held it back, whether masks nest or are a switch.
- The window that cost the most is named, for each line and for the whole trace, unless none delayed
  anything. Its ends, length, level and cost are right, and so are the counts of windows.
- Each listed miss and each line's worst wait has causes, which add up to exactly its latency. Each
  cause has exactly the time that the rules in NOTES.md give it.
- A wait's causes name the five handlers that took the most of it, in order, and the window that
  cost it the most. Of equal windows, they name the first.

The count of priority conflicts is only tested.

### You get the result of what you uploaded

It's proved that an audit is only worked out from its own format and budget fields, and from copies
that have the SHA-256 that was saved with its uploads. Both copies are checked on every run, by a
comparison that's itself only tested.

The rest is only tested:
- The report that's sent as JSON is that of the uploaded files and budget fields, in the format that
  the team had then, and the page shows its figures. Random traces are written in random formats, and
  their whole report is compared with a plain model's.
- An accepted audit gets its result despite crashes and disk faults. One with a damaged copy ends as
  `failed`, and one with whole copies doesn't.
- Teams take turns, even behind two backlogs, and no team has both workers.
- A queued audit's page reloads when the audit ends, even with many tabs open. test/reload.sh runs the
  page's script in Node against the built server, and is skipped without `nodejs`. No page has been
  run or drawn in a browser.
- The results, formats and queued audits that earlier releases saved are kept as they were, with
  nulls for the figures and settings that came later.

### Your team's data is its own

These are proved of the stored data, for every route and job. The proofs trust sign-in and the store.
- A team's audits, results and format are only read from the store for one of its engineers, or by
  the queue.
- An audit's page and its JSON, or the refusal to show them, are the same whatever audits, results
  and formats other teams have. That says nothing of timing.
- Only a team's engineers add or delete its audits, change its format, invite people or remove each
  other. No audit or result is ever rewritten, and a result is deleted only with its audit. These are
  also checked as each change is saved.

Two rules aren't proved, but are checked as each change is saved: joining a team uses up one of its
invitations, and a team stays within its limits on audits and open invitations.

The rest is only tested:
- The list of audits, the downloads and the event stream give away nothing of another team's.
- A team's earlier invitations are refused from the moment that anyone leaves it, and later ones work.
- The copies of a deleted or finished audit don't stay in DATA/spool, whatever else is there.
