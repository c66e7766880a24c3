// How a match may change. `State.rules` applies these to every change, whichever mutation made it.
import server/saved_state { Tx }
import ../share/game { Game, seat_after }
import ../share/round { Move }
import ./match_row { Match }
import ./roles { Role }

pub fn keeps_pairing(was: Match?, now: Match?, tx: Tx) -> Bool {
  saved = now else return false
  earlier = was else return tx.role >= Role.host.rank() and saved.ending is none
  saved.one == earlier.one and saved.two == earlier.two and saved.pace == earlier.pace
}

pub fn adds_own_move(saved: Match, was: Game, now: Game, tx: Tx) -> Bool {
  seat = seat_after(was.move_count()) else return false
  saved.ending is none
    and saved.player(seat) == tx.user_id
    and now.move_count() == was.move_count() + 1
    and begins_with(now.first.moves, was.first.moves)
    and begins_with(now.second.moves, was.second.moves)
}

fn begins_with(moves: [Move], earlier: [Move]) -> Bool {
  earlier.size <= moves.size and moves[..earlier.size] == earlier
}

pub fn ends_fairly(_was: Match, now: Match, game: Game, tx: Tx) -> Bool {
  if now.changed_at != tx.now { return false }
  match now.ending {
    none => game.finishes() is none
    some(:played_out(finishes)) => game.finishes() == finishes
    else => false
  }
}
