// The stored data, and the rules that every change to it follows.
import server/saved_state { Tx }
import server/store

// An engineer's place in a team. Everyone has exactly one.
pub data Seat { team: Text }
pub data SeatIndexes { team: store.Index<Text> }

pub SeatIndexes is store.Indexes<Text, Seat> {
  fn add_keys(edit self, _engineer: Text, seat: Seat) { @team.add(seat.team) }
}

pub type State {
  seats: store.Table<Text, Seat, store.InMemory, SeatIndexes> = store.Table(),  // by engineer
}

pub State is store.Tables

pub const database = saved_state.Database<State>.new()

pub fn State.team_of(self, engineer: Str) -> Text? { @seats.get(engineer)?.team }

pub fn State.engineers_of(self, team: Str) -> List<Text> {
  @seats.all_with_key(it => it.team, team).keys()
}

pub fn State.start_team(edit self, edit tx: Tx, engineer: Str) {
  @seats.put(engineer, Seat { team: tx.new_id() })
}

// Runs after an account has been deleted. The library calls it as that member.
pub fn State.remove_member(edit self, edit tx: Tx, _member_id: Str) {
  State { seats: _ } = self  // A new table won't compile until it's listed here.
  @seats.remove(tx.user_id)
}

pub State is saved_state.Stored {
  keeps_members = true

  fn rules(before: State, after: State, edit tx: Tx) {
    State { seats } = after  // A new table won't compile until it's listed here.

    only_own_seat = seats.all_changes(before.seats, (engineer, _, _) => engineer == tx.user_id)
    tx.guard_rule("an engineer can change only their own seat", only_own_seat)
  }
}
