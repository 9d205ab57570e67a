// The stored data, and the rules that every change to it follows.
import codec
import error
import sha256
import server/attachments
import server/private_rows { Private }
import server/saved_state { Tx }
import server/store
import ./formats { Format }
import ./rejection { Rejection }
import ./report { Report }

// An engineer's place in a team. Everyone has exactly one.
pub data Seat { team: Text }
pub data SeatIndexes { team: store.Index<Text> }

pub SeatIndexes is store.Indexes<Text, Seat> {
  fn add_keys(edit self, _engineer: Text, seat: Seat) { @team.add(seat.team) }
}

// An invitation is stored under the hash of its code, and works once.
pub data Invitation { team: Text, expires: Moment }
pub data InvitationIndexes { team: store.Index<Text> }

pub InvitationIndexes is store.Indexes<[u8; 32], Invitation> {
  fn add_keys(edit self, _hash: [u8; 32], invitation: Invitation) { @team.add(invitation.team) }
}

pub data Upload { name: Text, file: attachments.File }

// These are the bytes that were uploaded, going by the hash that was saved with them.
pub fn Upload.matches(self, contents: [u8]) -> Bool {
  codec.hex(sha256.sha256(contents)) == @file.sha256
}

// All that an audit is worked out from.
pub data Audit {
  uploaded_at: Moment,
  trace: Upload,
  priorities: Upload,
  budgets: List<Text>,
  format: Format,
}

// How an audit ended. One that has no outcome is still queued. `failed` is the server's own fault.
pub type Outcome = done(Report) | rejected(Rejection) | failed

// A team's id, and then the audit's own.
pub type AuditKey = (Text, Text)

// A `Private` row belongs to a team, and only access.stet can look inside it.
pub type State {
  seats: store.Table<Text, Seat, store.InMemory, SeatIndexes> = store.Table(),  // by engineer
  invitations: store.Table<[u8; 32], Invitation, store.InMemory, InvitationIndexes> = store.Table(),
  pub formats: store.Table<Text, Private<Format>> = store.Table(),  // by team
  pub audits: store.Table<AuditKey, Private<Audit>> = store.Table(),
  pub outcomes: store.Table<AuditKey, Private<Outcome>> = store.Table(),
}

pub State is store.Tables

pub const database = saved_state.Database<State>.new()

pub fn State.team_of(self, engineer: Str) -> Text? { @seats.get(engineer)?.team }

pub fn State.engineers_of(self, team: Str) -> List<Text> {
  @seats.all_with_key(it => it.team, team).keys()
}

// An engineer who's in a team already leaves it.
pub fn State.start_team(edit self, edit tx: Tx, engineer: Str) {
  @leave_team(engineer)
  @seats.insert(engineer, Seat { team: tx.new_id() })
}

// This is the one way out of a team. It withdraws all of the team's invitations, since whoever
// leaves may have kept a code to get back in with.
fn State.leave_team(edit self, engineer: Str) {
  team = @team_of(engineer) else return
  @seats.remove(engineer)
  for hash in @invitations.all_with_key(it => it.team, team).keys() { @invitations.remove(hash) }
}

pub fn State.invite(edit self, tx: Tx, team: Str, code: Str, expires: Moment) {
  // Leavers go first, or the new invitation would pass for one from before they left.
  for engineer in @leavers_of(tx, team) { @leave_team(engineer) }

  for (hash, invitation) in @invitations.all_with_key(it => it.team, team).to_list() {
    if invitation.expires <= tx.now { @invitations.remove(hash) }
  }

  @invitations.insert(sha256.sha256(code), Invitation { team, expires })
}

pub fn State.accept_invitation(edit self, tx: Tx, engineer: Str, code: Str) {
  hash = sha256.sha256(code)
  invitation = @invitations.get(hash) else fail bad_invitation()
  if invitation.expires <= tx.now or not @leavers_of(tx, invitation.team).is_empty() {
    fail bad_invitation()
  }

  @seats.insert(engineer, Seat { team: invitation.team })
  @invitations.remove(hash)
}

fn bad_invitation() -> error.Error {
  error.forbidden("that invitation is unknown, used or expired", code: "bad_invitation")
}

// The team's engineers whose accounts have been deleted, but for whom `remove_member` has yet to
// run. While there are any, all of its invitations are from before they left.
fn State.leavers_of(self, tx: Tx, team: Str) -> List<Text> {
  @engineers_of(team).filter(engineer => tx.members.get(engineer) is none)
}

// Runs a moment after an account has been deleted, and the library calls it as that member. A
// team's data goes with its last engineer.
pub fn State.remove_member(edit self, edit tx: Tx, _member_id: Str) {
  // A new table won't compile until it's listed here.
  State { seats: _, invitations: _, formats: _, audits: _, outcomes: _ } = self
  team = @team_of(tx.user_id) else return
  @leave_team(tx.user_id)
  if @seats.count_by(it => it.team, team) > 0 { return }
  @formats.remove(team)
  _ = @audits.remove_range(:under(team))
  _ = @outcomes.remove_range(:under(team))
}

pub State is saved_state.Stored {
  keeps_members = true
  keeps_files = true
  keeps_jobs = true

  fn rules(before: State, after: State, edit tx: Tx) {
    // A new table won't compile until it's listed here.
    State { seats, invitations, formats, audits, outcomes } = after
    own_team = before.team_of(tx.user_id)

    only_own_seats = seats.all_changes(before.seats, (engineer, old_seat, _) => match old_seat {
      some(seat) => own_team == seat.team
      none => engineer == tx.user_id
    })

    kept_only_own_seats =
      tx.keeps_rule("only a teammate takes an engineer's seat away", only_own_seats)
    proved require kept_only_own_seats

    was_invited = seats.all_new_values(
      before.seats,
      seat => seat.team,
      team => {
        before.seats.count_by(it => it.team, team) == 0
          or invitations.count_by(it => it.team, team)
            < before.invitations.count_by(it => it.team, team)
      },
    )

    // This one isn't proved, since a proof doesn't know that a new team's id is unused.
    tx.guard_rule("joining a team uses up one of its invitations", was_invited)

    by_engineer =
      invitations.all_new_values(before.invitations, it => it.team, team => own_team == team)
    kept_by_engineer = tx.keeps_rule("only its engineers invite people to a team", by_engineer)
    proved require kept_by_engineer

    invitation_count = own_team.map(team => invitations.count_by(it => it.team, team)) else 0
    tx.guard_rule(
      "a team has at most 100 open invitations",
      invitation_count <= 100,
      message: "Your team has 100 open invitations.",
    )

    only_own_format = formats.all_changes(before.formats, (team, _, new_row) => {
      own_team == team and (new_row is none or new_row?.owner == team)
    })

    kept_only_own_format = tx.keeps_rule("only its team changes a format", only_own_format)
    proved require kept_only_own_format

    only_own_audits = audits.all_changes(before.audits, ((team, _), old_row, new_row) => {
      own_team == team and (new_row is none or old_row is none and new_row?.owner == team)
    })

    kept_only_own_audits =
      tx.keeps_rule("only its team adds or removes an audit, and nobody edits one", only_own_audits)
    proved require kept_only_own_audits

    // A job's change has no user.
    set_once = outcomes.all_changes(before.outcomes, (key, old_row, new_row) => match new_row {
      some(row) => old_row is none and tx.user_id == "" and audits.has(key) and row.owner == key.0
      none => not audits.has(key)
    })

    kept_set_once = tx.keeps_rule("only the queue sets an outcome, and it never changes", set_once)
    proved require kept_set_once

    none_left =
      audits.all_changes(before.audits, (key, _, _) => audits.has(key) or not outcomes.has(key))
    kept_none_left = tx.keeps_rule("an outcome is deleted with its audit", none_left)
    proved require kept_none_left

    audit_count = own_team.map(team => audits.count_under(team)) else 0
    tx.guard_rule(
      "a team keeps at most 1,000 audits",
      audit_count <= 1_000,
      message: "Your team has 1,000 audits, so delete some first.",
    )
  }
}
