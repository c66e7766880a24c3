// What a host does. `Staff` refuses anyone else.
import calls
import fields
import server/backend { Staff, Tx }
import ../share/terms { Pace }
import ./access
import ./account
import ./match_row { Match }
import ./progress
import ./roles { Role }
import ./standings
import ./state { database, State }

// `tournaments` has the titles of the running ones that they're in.
pub data FreePlayer {
  key id: Text,
  name: Text,
  email: Text,
  points: Int,
  waiting_since: Moment?,
  tournaments: List<Text>,
}

pub FreePlayer is fields.Fields

// Everyone who could be paired now.
export query free_players(_: Staff) -> List<FreePlayer> {
  db = database.state()
  running = progress.running(db).map(id => access.any_tournament(db, id))
  var free = List<FreePlayer>()
  for member in database.members().list().items {
    if not account.is_active(member) or db.current_match(member.id) is not none { continue }
    free.push(FreePlayer {
      id: member.id,
      name: account.name_of(db, member.id),
      email: member.name,
      points: standings.record_of(db, member.id).points,
      waiting_since: db.waiting.get(member.id),
      tournaments: running.filter(it => it.is_still_in(member.id)).map(it => it.title),
    })
  }

  free
}

// Starts a match in which `one` is Shade first, and returns its id.
export mutation pair(
  _: Staff,
  edit db: State,
  edit tx: Tx,
  one: Text,
  two: Text,
  pace: Pace,
) -> Text {
  claim if succeeds {
    db.matches.row(result) == Match { one, two, pace, changed_at: tx.now }
      and db.matches.differs_only_at(old db.matches, result)
  }

  // Neither of them was in a match already.
  claim every other_id: Text {
    if succeeds and (old db).matches.row(other_id) is some(other) {
      not other.is_being_played_by(one) and not other.is_being_played_by(two)
    }
  }

  if one == two { fail calls.invalid("Choose two different players.") }
  check_is_free(db, tx, one)
  check_is_free(db, tx, two)
  start_match(edit db, edit tx, Match { one, two, pace, changed_at: tx.now })
}

// Returns the match's id.
pub fn start_match(edit db: State, edit tx: Tx, paired: Match) -> Text {
  id = tx.new_id()
  db.matches.insert(id, paired)
  db.waiting.remove(paired.one)
  db.waiting.remove(paired.two)
  id
}

fn check_is_free(db: State, tx: Tx, id: Str) {
  check_can_play(db, tx, id)
  if db.current_match(id) is not none {
    fail calls.invalid("{account.name_of(db, id)} is already in a match.")
  }
}

pub fn check_can_play(db: State, tx: Tx, id: Str) {
  member = tx.members.get(id) else fail calls.not_found("There's no such player.")
  name = account.name_of(db, id)
  match account.status_of(member) {
    :active => {}
    :disabled => fail calls.invalid("{name}'s account is disabled.")
    :invited => fail calls.invalid("{name} hasn't accepted their invitation yet.")
  }
}

export mutation call_off(_: Staff, edit db: State, edit tx: Tx, id: Text) {
  claim succeeds
    == ((old tx).role >= Role.host.rank()
      and (old db).matches.row(id) is some(was)
      and was.ending is none
      and was.seat_of((old tx).user_id) is none)
  claim if succeeds { db.ending_of(id) == :called_off }
  claim db.matches.differs_only_at(old db.matches, id)

  saved = access.match_to_call_off(db, tx, id)
  db.matches.put(id, saved.ended(:called_off, tx.now))
}
