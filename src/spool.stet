// The copies of an audit's files that the queue reads, since an attachment can only be sent to a
// client. They're saved before their audit is, and swept away once it's no longer queued.
// Deleting an audit removes them at once.
import io
import logging
import tasks
import server/http
import ./state { State, database }

pub type Kind = trace | priorities

// This is far longer than an upload may take to save its audit.
const sweep_interval = 2m

fn folder() -> Path { "{database.upload_folder().path}/spool" }

fn path(team: Str, id: Str, kind: Kind) -> Path { "{folder()}/{team}.{id}.{kind.name}" }

pub fn save(team: Str, id: Str, kind: Kind, contents: [u8]) {
  io.make_folders(folder())
  io.save(path(team, id, kind), contents)
}

pub fn read(team: Str, id: Str, kind: Kind) -> List<u8> { io.read(path(team, id, kind)) }

pub fn remove(team: Str, id: Str) {
  for kind in Kind.all { io.remove(path(team, id, kind)) }
}

pub fn add_sweeper(edit router: http.Router<Text>) { router.background(keep_sweeping) }

fn keep_sweeping() {
  var unneeded = Set<Text>()
  while tasks.sleep(sweep_interval) is :woke {
    unneeded = sweep(unneeded) catch e { fail e.error() }
  }
}

// A file may belong to an audit that's about to be saved, so it's only removed if the last sweep
// found it unneeded too. Returns those that the next sweep may remove.
fn sweep(unneeded_before: Set<Text>) -> Set<Text> {
  names = io.list_names(folder()) catch e {
    if e.reason is :missing { return Set() }
    fail e
  }

  var unneeded = Set<Text>()
  for name in names {
    if is_needed(database.state(), name) { continue }
    unneeded.add(name)
    if not unneeded_before.has(name) { continue }

    // One that can't be removed mustn't keep the rest on the disk.
    remove_unless_folder("{folder()}/{name}") catch e {
      if e.reason is :canceled { fail e }
      logging.warn("a file in the spool wasn't removed", [("cause", e.error().detail())])
    }
  }

  unneeded
}

// We make no folders in the spool, so any is someone else's, such as a file server's .snapshot.
fn remove_unless_folder(entry: Path) {
  if io.stat_no_follow(entry)?.kind != :folder { io.remove(entry) }
}

// A crash may also leave a half-written file, under some other name.
fn is_needed(state: State, name: Str) -> Bool {
  [team, id, _] = name.split('.').list() else return false
  state.audits.has((team, id)) and not state.outcomes.has((team, id))
}
