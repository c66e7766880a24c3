// What a player does in a match.
//
// A route that tried a move without saving it could give away the rival's angles by its finishes.
// So each other export here claims that it never uses `place`, and secrecy.tests fails for a new
// one.
import calls
import server/backend { Tx, User }
import ../share/game { Finishes, Game, Seat, seat_after }
import ../share/round { Move }
import ../share/terms { Ending }
import ./access
import ./match_row { Match }
import ./state { State }

// `moves_seen` is how many moves the player's screen showed. A gap's number means somewhere else
// once the stack has grown, so a move from a screen that's behind is refused.
export mutation place(
  user: User,
  edit db: State,
  edit tx: Tx,
  id: Text,
  moves_seen: Int,
  move: Move,
) {
  spec was = (old db).game(id)

  // A move is taken exactly if it's fair, however late it is.
  claim succeeds
    == (seat_in(old db, user, id) is some(seat)
      and was.allows(seat, move)
      and moves_seen == was.moves().size)

  // What's saved is the very move that was asked for, in that match alone.
  claim if succeeds { db.game(id).moves() == was.moves() + [move] }
  claim db.games.differs_only_at(old db.games, id)
  claim db.matches.differs_only_at(old db.matches, id)

  // No other table gets a copy of its angle, and nor does the match's row, which anyone may see.
  claim identical(db, State { ..old db, games: db.games, matches: db.matches })
  claim if succeeds and (old db).matches.row(id) is some(earlier) {
    db.matches.row(id) == Match { ..earlier, changed_at: tx.now, ending: db.ending_of(id) }
  }

  // The sixteenth ends the match, with the light that each player's stack passed as Glow.
  claim if succeeds {
    match db.ending_of(id) {
      none => db.game(id).moves().size < 16
      some(:played_out(Finishes { one, two })) => db.game(id).moves().size == 16
        and one == db.game(id).light_as_glow(:one)
        and two == db.game(id).light_as_glow(:two)
      else => false
    }
  }

  (saved, _) = access.own_match(db, user, id)
  if moves_seen != access.board(db, user, id).move_count() {
    fail calls.invalid("The stack has changed since you saw it. Take another look.")
  }

  (game, finishes) = access.game_after(db, user, id, move)
  var updated = Match { ..saved, changed_at: tx.now }
  if finishes is some(both) { updated.ending = :played_out(both) }
  db.games.put(id, game)
  db.matches.put(id, updated)
}

export mutation resign(user: User, edit db: State, edit tx: Tx, id: Text) {
  spec own_seat = seat_in(old db, user, id)
  claim succeeds == (own_seat is not none)
  claim if own_seat is some(own) { db.ending_of(id) == :resigned(own) }
  claim db.matches.differs_only_at(old db.matches, id)
  claim never uses place

  (saved, seat) = access.own_match(db, user, id)
  db.matches.put(id, saved.ended(:resigned(seat), tx.now))
}

// A host may pair someone who didn't ask, so they can leave at no cost until their first filter.
export mutation decline(user: User, edit db: State, edit tx: Tx, id: Text) {
  spec own_seat = seat_in(old db, user, id)
  claim succeeds == (own_seat is some(own) and not has_moved((old db).game(id), own))
  claim if succeeds and own_seat is some(own) { db.ending_of(id) == :did_not_play(own) }
  claim db.matches.differs_only_at(old db.matches, id)
  claim never uses place

  (saved, seat) = access.own_match(db, user, id)
  if access.board(db, user, id).has_played(seat) {
    fail calls.invalid("You've already placed a filter. To leave now, resign.")
  }

  db.matches.put(id, saved.ended(:did_not_play(seat), tx.now))
}

// Nothing ends by itself when the time is up, so that friends can wait for each other.
export mutation end_overdue(user: User, edit db: State, edit tx: Tx, id: Text) {
  spec late_seat = overdue_seat(old db, id, (old tx).now)
  claim succeeds == (late_seat is some(late) and seat_in(old db, user, id) == late.rival())
  claim if succeeds and late_seat is some(late) {
    if has_moved((old db).game(id), late) {
      db.ending_of(id) == :timed_out(late)
    } else {
      db.ending_of(id) == :did_not_play(late)
    }
  }

  claim db.matches.differs_only_at(old db.matches, id)
  claim never uses place

  (saved, seat) = access.own_match(db, user, id)
  (board, rival) = (access.board(db, user, id), seat.rival())
  if board.seat_to_move() != rival { fail calls.invalid("Your rival isn't late. It's your turn.") }
  if tx.now < saved.move_is_due(db.started_at()) {
    fail calls.invalid("Your rival still has time to move.")
  }

  ending: Ending = if board.has_played(rival) { :timed_out(rival) } else { :did_not_play(rival) }
  db.matches.put(id, saved.ended(ending, tx.now))
}

// The user's seat, if they're in this match and it hasn't ended.
spec fn seat_in(db: State, user: User, id: Str) -> Seat? {
  saved = try db.matches.row(id)
  if saved.ending is none { saved.seat_of(user.id) } else { none }
}

spec fn has_moved(game: Game, seat: Seat) -> Bool {
  claim result == (game.moves().size >= (if seat == :one { 1 } else { 2 }))

  prove seat_after(0) == :one and seat_after(1) == :two

  any turn in 0..game.moves().size { seat_after(turn) == seat }
}

// The seat whose turn it is, if its time is up.
spec fn overdue_seat(db: State, id: Str, now: Moment) -> Seat? {
  if db.time_is_up(id, now) { seat_after(db.game(id).moves().size) } else { none }
}
