// Asking the host for a match.
import calls
import server/backend { Tx, User }
import ./state { State }

pub type Status = free | waiting(since: Moment) | playing(match_id: Text)

export query my_status(user: User, db: State) -> Status {
  if db.current_match(user.id) is some(id) { return :playing(id) }
  if db.waiting.get(user.id) is some(since) { :waiting(since) } else { :free }
}

// Asking again, as from a second device, keeps the player's place in line.
export mutation set_waiting(user: User, edit db: State, edit tx: Tx, is_waiting: Bool) {
  claim fails == (is_waiting and (old db).current_match(user.id) is not none)
  claim if succeeds and is_waiting {
    db.waiting.row(user.id) == ((old db).waiting.row(user.id) else tx.now)
  }

  claim if not is_waiting { db.waiting.row(user.id) is none }

  if not is_waiting {
    db.waiting.remove(user.id)
  } else if db.current_match(user.id) is not none {
    fail calls.invalid("You're already in a match.")
  } else if not db.waiting.has(user.id) {
    db.waiting.insert(user.id, tx.now)
  }
}
