// How a match may change. `State.rules` applies these to every change, whichever mutation made it.
import server/saved_state { Tx }
import ../share/game { Game, Seat, seat_after }
import ../share/round { Move }
import ./match_row { Match }
import ./roles { Role }

pub fn keeps_pairing(was: Match?, now: Match?, tx: Tx) -> Bool {
  saved = now else return false
  earlier = was else return tx.role >= Role.host.rank() and saved.ending is none
  saved.one == earlier.one
    and saved.two == earlier.two
    and saved.pace == earlier.pace
    and saved.fixture == earlier.fixture
}

pub fn adds_own_move(saved: Match, was: Game, now: Game, tx: Tx) -> Bool {
  seat = seat_after(was.move_count()) else return false
  saved.ending is none
    and saved.player(seat) == tx.user_id
    and now.move_count() == was.move_count() + 1
    and begins_with(now.first.moves, was.first.moves)
    and begins_with(now.second.moves, was.second.moves)
}

fn begins_with(moves: [Move], earlier: [Move]) -> Bool {
  earlier.size <= moves.size and moves[..earlier.size] == earlier
}

// `started_at` is when the server started.
pub fn ends_fairly(was: Match, now: Match, game: Game, started_at: Moment, tx: Tx) -> Bool {
  ending = now.ending else return game.finishes() is none
  match ending {
    :played_out(finishes) => game.finishes() == finishes
    :resigned(seat) => was.player(seat) == tx.user_id
    :timed_out(seat) => has_played(game, seat) and is_called_late(was, game, seat, started_at, tx)
    :did_not_play(seat) => not has_played(game, seat)
      and (was.player(seat) == tx.user_id or is_called_late(was, game, seat, started_at, tx))
    :called_off => tx.role >= Role.host.rank() and tx.user_id != was.one and tx.user_id != was.two
  }
}

fn has_played(game: Game, seat: Seat) -> Bool {
  game.move_count() >= 2 or (game.move_count() == 1 and seat == :one)
}

// It's this seat's turn, their time is up, and their rival is the one who says so.
fn is_called_late(saved: Match, game: Game, seat: Seat, started_at: Moment, tx: Tx) -> Bool {
  seat_after(game.move_count()) == seat
    and tx.now >= saved.changed_at + saved.pace.time_to_move
    and tx.now >= started_at + saved.pace.grace
    and saved.player(seat.rival()) == tx.user_id
}
