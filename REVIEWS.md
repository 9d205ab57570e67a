# Reviews

## 2027-01-07, of f45d2be

Three bugs, none of them in the replay or in `wraps_at`. Below, rows are parted by " / ", times are
in us, and the table is `HI,5,10` unless another is given.

### What I tried
All of it was through the built server.
- 1,500 random traces, in drawn units, separators, mask rules and `wraps_at`. Their latencies, misses,
  causes, masked times and preemptions all matched a model that I wrote apart from the tests' own.
- The edges of `wraps_at` and of 2^63 - 1, misspelt settings, odd numbers, quotes, stray bytes and
  file names, extra form parts, and a form that's cut short or sent slowly.
- A stranger, another team, a removed engineer's open stream, repeated requests, four people with
  one invitation, two who remove each other at once, 1,001 audits, and deleting a team while it's busy.
- Six kills and stops while audits ran and formats changed. All 36 audits got the right result.
- A spool that's linked to another folder, and stored files that are cut short or missing.
- Traces of 32 MiB in about 20 shapes. They took under 3 s and up to 780 MB, apart from the two
  with 1,024 lines always pending, which took 99 and 114 s.

No page was drawn in a browser, and I didn't fill the disk or the server's memory.

### Bugs

**1. A line called `#5` vanishes from the audit, which then passes.**
- Input: the format `{"trace":{"columns":{"line":1,"event":2,"time":3,"level":null}}}`, the table
  `#5,3,10 / HI,5,10`, and the trace `#5,raise,0 / HI,raise,1 / HI,enter,2 / HI,exit,3 / #5,enter,900`.
- Right answer: a refusal. NOTES.md says that a trace is rejected if a row could be an event or a
  comment, "as with a line called #5", and rule 8 says that no event is dropped. `#5` waited 900
  against a budget of 10, and is flagged if both files' `comment` is `""`.
- What it did: the audit is `done`, with 3 events and only HI, and its page says "No line is over
  budget". The same trace is rightly rejected if the table has `"#5"` in quotes.

**2. A queued audit whose spool file is cut short gets a wrong result for good, with no warning.**
This takes damage to `DATA`, such as a restore that was interrupted. No crash caused it.
- Input: upload `0,raise,HI / 2,enter,HI / 3,exit,HI / 100,raise,HI / 900,enter,HI / 901,exit,HI` behind
  a slow audit, and stop the server while it's queued. Cut its `.trace` file in DATA/spool to 32
  bytes, and start the server.
- Right answer: HI waited 800 and is over budget, or else the audit ends as `failed`, as NOTES.md says
  it does when that copy is missing. See rules 2 and 8. A download that's cut short does get 503.
- What it did: the audit is `done`, with 3 events, a worst latency of 2 and "No line is over budget",
  while its download still has all six rows. With the file cut to nothing, the good trace is
  `rejected` for having no events. With the `.priorities` file cut to 6 bytes, HI's budget is 1.

**3. A folder in DATA/spool stops finished audits' copies from being removed.** This one is minor.
- Input: finish some audits, and make the folder DATA/spool/.snapshot/hourly.0, as a file server may.
- Right answer: each copy goes "within a few minutes of its end", as NOTES.md says.
- What it did: all 26 files were still there after nearly nine minutes. Every four minutes, the log
  said that a background task had failed because the folder isn't empty.

### For the owner to decide
These are as README.md or NOTES.md describes, but each gave a misleading answer with no warning.
`tick` is an ignored word.

A late line passes:
- An ignored row is passed over if its time is `wraps_at` or more, or can't be read. With `wraps_at`
  65536, `100,raise,HI / 70000,tick` is a wait of 0, though it shows that the setting is wrong. So is
  `0,raise,HI / 900.0001,tick` in any format in us. Should they be rejected?
- Without `wraps_at`, an ignored row stops counting once an event follows it, even an earlier one.
  `0,raise,HI / 900,tick / 5,mask` is a wait of 5.
- A row is a comment if its first cell starts with the mark, even if that's an unused cell or an
  ignored word. With the event first, `wraps_at` 65536 and `#tick` ignored,
  `raise,0,HI / #tick,40000 / #tick,1 / enter,5,HI` is a wait of 5. With `tick`, it's 65541.
- A raise is lost if it has run on from a comment, or if `skip_rows` is 1 and the file has no header.
  `# boot0,raise,HI / 900,enter,HI` is "never raised". A row that has run on between two stray quotes
  is lost too. A trace with entries and no raises at all says "No line is over budget". Should
  entries without a raise be counted in the report?
- A whole turn in which nothing was logged isn't seen, so a wait of 65541 is reported as 5.
- Queued raises aren't modelled. Raises at 0 and 1 with entries at 2 and 900 have a worst wait of 2.

A line that was on time is flagged:
- With `wraps_at` 65536, one ignored row that's out of order adds a turn.
  `100,raise,HI / 103,tick / 102,enter,HI` is a wait of 65538, and not 2. This is the open question in
  NOTES.md. A reset does the same to a line that's pending. The report doesn't say how many wraps it
  added, or where, which would let an engineer notice.

Other harm:
- Anyone may sign up, and one upload can keep one of the two workers busy for nearly two minutes.
- A queued audit whose spool copy is missing shows as `queued` while it's retried, though its files
  can be downloaded. I didn't wait the hour for it to end as `failed`.

## 2027-01-07, of 364ddf9

Two more bugs, both minor, and no wrong report. The code is the same as in the review above, so its
three bugs are still open.

### What I tried
All of it was through the built server, and mostly where that review didn't look.
- 400 results pages of random traces, in every pair of units and with markup in their names. Each
  cell of their tables matched the JSON. Also the browser's forms, stale cookies and other sites' posts.
- Odd budget fields, UTF-16, NULs and a second byte order mark in a file, and odd formats.
- One DATA taken through three earlier releases and then this one, with a kill and queued audits at
  each step. Its formats, results and invitations were kept. So were 60 drawn formats across restarts.
- Memory filled with reports under `STET_MEMORY=512M`, a trace that doesn't fit in that, and writes
  that fail at a limit on file size. Other teams' small audits went on while memory was short, and
  what was queued finished once there was room.
- 40 uploads of 32 MiB at once, the 8 GiB quota, an upload that took five minutes, the pages and the
  list of the largest reports, one and two cores, 12 kills of one audit, and two servers on one DATA.
- Deleting audits and accounts, and that their files leave the disk.
- The hour of retries for a missing spool copy, with a kill in it. It ended as `failed` after 67 minutes.

No page was drawn, since I found no browser here. The disk itself was never full.

### Bugs

**1. For a moment after an account is deleted, its team's invitations still work.** Whoever has a
code gets the audits that should have been deleted, and keeps them. It's a narrow race.
- Input: Ann, who's alone in her team, uploads an audit, makes an invitation and sends `DELETE /me`.
  As soon as she has the 204, send `POST /join` with a new name and that code. Repeat with new teams.
- Right answer: 403, and the audit is gone. NOTES.md says that "when anyone leaves a team, its open
  invitations are withdrawn", and that "a team's data is deleted with its last engineer's account".
- What it did: 11 of 142 joins got 201. The new account could read Ann's audit or download her trace,
  even after a restart. If Ann had a teammate, 7 of 112 got in. None of 144 did after a pause of
  50 ms or more.

**2. One allowed trace takes four and a half minutes and 970 MB.** It's contrived, but anyone who
signs up can send it, and it holds one of the two workers.
- Input: the format `{"trace":{"wraps_at":2,"masks":"nested","words":{"mask":"m","unmask":"u"}}}`, and
  a table of `L0,0,10` to `L1023,1023,10`. The trace raises each line at 0, and then has `0,m,5000`,
  and `1,m / 0,u` over and over up to 32 MiB.
- Right answer: README.md says that a trace "in which 1,024 lines stay pending through millions of
  windows takes 80 to 110 seconds", and that very short rows take about 700 MB.
- What it did: the audit was `done` after 268 s on a quiet machine, and after 253 s in another run.

### For the owner to decide
- Some refusals reach a browser as a bare code. A wrong password shows `bad_password`, and a name
  that's in use shows "That didn't work" and `taken`. An upload past 8 GiB has the message
  `over_quota`, which doesn't say to delete audits. Should they be sentences?
- A trace that needs more memory than the server has just shows as "Queued" while it's retried. Should
  its page say that it has failed so far?
- A form may have 1,000 parts, which NOTES.md doesn't say. So 999 `budget` fields get 413, though a
  table may have 1,024 lines. One field with 1,024 rows works.
