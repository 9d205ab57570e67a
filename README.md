# Interrupt Latency Auditor

An HTTP service that tells a firmware team whether an interrupt missed its latency budget. Upload a
board's trace and a priority table. It replays the trace in the background, and reports each line's
worst raise-to-entry latency, how often its handler was preempted, and the masked windows that
delayed it.

## Running it

    stet build
    tmp/main

It listens on `HOST` and `PORT` (127.0.0.1:8080), and keeps its data in `DATA` (data/). Open it in a
browser to sign up and upload. An audit's page updates itself when the audit ends, and flags each
line that's over its budget. Other clients get JSON from the same addresses:

    curl -c cookies 127.0.0.1:8080/join -d 'name=ann&password=a+long+password'
    curl -b cookies 127.0.0.1:8080/audits -F trace=@examples/trace.csv \
      -F priorities=@examples/priorities.csv -F budget=UART_RX=12
    curl -b cookies 127.0.0.1:8080/audits/ID

| Route | What it does |
|-|-|
| `POST /audits` | Queues an audit of the files `trace` and `priorities`. Each `budget` field, such as `UART_RX=12`, replaces one of the table's budgets |
| `GET /audits` | Lists the team's audits, newest first. Pass `next` as `?from=` for more |
| `GET /audits/:id` | Its `status` is `queued`, `done` with a `report`, `rejected` with a `rejection`, or `failed` |
| `GET /audits/:id/events` | Sends the event `changed` at once, and again when the audit ends |
| `GET /audits/:id/trace`, `…/priorities` | Downloads the uploaded files |
| `DELETE /audits/:id` | Deletes an audit and its files |
| `GET`, `PUT /team/format` | Shows or replaces the team's file formats |
| `GET /team`, `DELETE /team/engineers/:id` | Lists the team's engineers, or removes one |
| `POST /team/invitations` | Makes a code that someone can join the team with |
| `POST /join` | Takes a form with `name`, `password` and an optional `invitation`. Without one, it starts a new team |
| `POST /login`, `POST /logout`, `DELETE /me` | Signs in or out, or deletes the account |

In JSON, a report's times are whole nanoseconds, or cycles if the files are in cycles.

## Your team's formats

Both files are text, with one record in each row. [examples/](examples) shows the default format:

    # time (us), event, line or mask level        # line, priority, budget (us)
    100, mask                                     MOTOR_PWM, 3, 4
    102, raise, UART_RX                           UART_RX, 1, 30

The events are `raise`, `enter`, `exit`, `mask` and `unmask`. A mask may have a level, and then
holds back only that priority and those below it. **By default, a larger priority is more urgent,**
so for a Cortex-M set `most_urgent`. To describe your own files, send what differs from the default:

    curl -b cookies -X PUT 127.0.0.1:8080/team/format --json @examples/format.json

| Setting | In | Meaning |
|-|-|-|
| `layout` | both | The `separator` (one of `,` `;` `:` `\|`, a tab, or a space for any whitespace), how many header rows to skip (`skip_rows`), and what a `comment` row starts with |
| `columns` | both | Where each value is, counting from 1: a trace's `time`, `event`, `line` and `level` (null if masks have none), and a table's `line`, `priority` and `budget` |
| `unit` | both | `s`, `ms`, `us`, `ns` or `cycles` |
| `words` | `trace` | Your word for each event, and a list of `ignored` ones |
| `most_urgent` | `priorities` | `largest` or `smallest` |

## What's proved and what's tested

These are proved of the report, for any trace once it has been read:
- A handler is counted as preempted exactly when a higher priority's handler starts on top of it.
- A line's worst latency is a gap that's really in the trace, and no raise of that line waited longer.
- A line is flagged exactly when one of its raises waited longer than its budget.
- A line's count of masked windows is just those that masked its priority and overlapped its pending
  time. The window that's named as the costliest is one of those.
- A trace with a handler exit that has no matching entry is rejected, with such an exit's index.

It's also proved that the stored rows of a team's audits, results and format are only opened for one
of its engineers, or by the queue. That trusts sign-in and the store.

These are only tested:
- Reading the files, accepting a good trace, and showing the report as JSON or as a page.
- That no route gives away another team's files, or anything else about its audits.
- How much each window cost, which one cost the most, and the count of delaying windows in the whole
  trace. Those are compared with a model that steps through the trace a tick at a time.
- That an accepted audit gets its result despite crashes and disk faults, and that teams take turns.
- That the results page's stream reports the end of an audit. The few lines of script that then
  reload the page haven't been run in a browser.

Every change is checked as it's saved, so that no team changes another's data and no result is
rewritten.

The largest trace, 32 MiB or about two million events, takes about a second and up to 350 MB. One
in which 1,024 lines stay pending through millions of windows takes about 80 seconds.
