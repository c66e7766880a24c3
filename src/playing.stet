// What a player does in a match.
import calls
import server/backend { Tx, User }
import ../share/round { Move }
import ./access
import ./match_row { Match }
import ./state { State }

// `moves_seen` is how many moves the player's screen showed. A gap's number means somewhere else
// once the stack has grown, so a move from a screen that's behind is refused.
export mutation place(
  user: User,
  edit db: State,
  edit tx: Tx,
  id: Text,
  moves_seen: Int,
  move: Move,
) {
  (saved, _) = access.own_match(db, user, id)
  if moves_seen != access.board(db, user, id).move_count() {
    fail calls.invalid("The stack has changed since you saw it. Take another look.")
  }

  (game, finishes) = access.game_after(db, user, id, move)
  var updated = Match { ..saved, changed_at: tx.now }
  if finishes is some(both) { updated.ending = :played_out(both) }
  db.games.put(id, game)
  db.matches.put(id, updated)
}
