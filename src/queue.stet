// Runs audits in the background. The queue is saved along with the audits, so a restart loses none.
import cores
import error
import io
import json { Json }
import logging
import tasks
import server/http
import server/jobs
import server/private_rows { Private }
import server/saved_state { Tx }
import ./access
import ./report
import ./spool
import ./state { Audit, Outcome, State, database }

pub data QueuedAudit { team: Text, id: Text }
pub QueuedAudit is Json { is_saved = true }

data Audits {}

Audits is jobs.Queue {
  name = "audits"
  Value = QueuedAudit
}

// A large trace takes about a second. The worst that the limits allow, with every line pending
// through millions of windows, takes up to five minutes.
const max_cpu = 10m

// Teams take turns, and no team can have both workers.
const options = jobs.Options {
  max_concurrent: 2,
  max_concurrent_per_owner: 1,
  give_up: :after(1h),
  try_timeout: 30m,
  limits: tasks.Limits { cpu: :total(max_cpu + 1m) },
}

pub fn add_worker(edit router: http.Router<Text>) {
  router.background(() => Audits {}.run(database, :exact, work, save, options))
}

// Call this in the change that saves the audit, once its files are in the spool.
pub fn add(edit tx: Tx, team: Str, id: Str) {
  Audits {}.add(edit tx, team, QueuedAudit { team, id })
}

// Returns none if the audit was deleted. If this fails, the queue tries it again.
fn work(job: jobs.Job<QueuedAudit>) -> Outcome? {
  audit = try access.audit_for_job(database.state(), job)

  // The queue doesn't tell the audit when it gives up, so the last try has to end with an outcome,
  // even after a panic. Its CPU limit is below the queue's for that reason.
  tasks.isolated(
    limits: tasks.Limits { cpu: :total(max_cpu) },
    () => outcome_of(job.value, audit),
  ) catch e {
    failure = match e {
      // This one isn't retried, since another try would only read the same damage.
      DamagedCopy(_) => return give_up(job.value, "a copy in the spool differs from its upload")

      // These are retried, until the last try.
      tasks.StopReport(stop) => error.other("the audit was stopped: {stop.reason}")
      io.Error(unread) => unread.error()
      error.Error(other) => other
    }

    // Its files may have gone because it was deleted just now.
    if access.audit_for_job(database.state(), job) is none { return none }
    if not job.is_last_try { fail failure }
    give_up(job.value, failure.detail())
  }
}

fn give_up(queued: QueuedAudit, cause: LogLine) -> Outcome {
  logging.error("audit failed", [("id", "{queued.id}"), ("cause", cause)])
  :failed
}

// One of an audit's copies in the spool isn't what was uploaded.
data DamagedCopy {}

// Returns the audit's report or its rejection.
fn outcome_of(queued: QueuedAudit, audit: Audit) -> Outcome {
  // An audit is only ever worked out from what was uploaded.
  claim before report.of_files(format, trace_file, table_file, budgets) {
    audit.trace.matches(trace_file)
      and audit.priorities.matches(table_file)
      and format == audit.format
      and budgets == audit.budgets
  }

  trace = spool.read(queued.team, queued.id, :trace)
  priorities = spool.read(queued.team, queued.id, :priorities)
  outcome = cores.compute(() => {
    if not audit.trace.matches(trace) or not audit.priorities.matches(priorities) {
      fail DamagedCopy {}
    }

    Outcome.done(report.of_files(audit.format, trace, priorities, audit.budgets)) catch rejection {
      Outcome.rejected(rejection)
    }
  })

  outcome else fail error.unavailable("the audit was interrupted")
}

fn save(edit state: State, edit _tx: Tx, queued: QueuedAudit, outcome: Outcome?) {
  key = (queued.team, queued.id)
  if outcome is some(ended) and state.audits.has(key) {
    state.outcomes.insert(key, Private(queued.team, ended))
  }
}
