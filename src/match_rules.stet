// How the line, a match, its game and its pencil marks may change. match_rules.tests breaks each
// rule on purpose.
import server/private_rows { Private }
import server/saved_state { Tx }
import ../share/game { Game, Seat, seat_after }
import ../share/round { Move }
import ../share/terms { Ending }
import ./match_row { Match }
import ./roles { Role }
import ./state { State }

pub fn check(before: State, after: State, edit tx: Tx) {
  kept_asking =
    tx.keeps_rule("only I can ask for a match for myself", keeps_asking(before, after, tx))
  proved require kept_asking

  kept_pairing = tx.keeps_rule(
    "only a host starts a match, and its players and pace stay",
    keeps_pairing(before, after, tx),
  )
  proved require kept_pairing

  kept_ended = tx.keeps_rule("a match that has ended never changes", keeps_ended(before, after))
  proved require kept_ended

  kept_turns = tx.keeps_rule(
    "a game only grows, by one move of the player whose turn it is",
    keeps_turns(before, after, tx),
  )
  proved require kept_turns

  kept_clock = tx.keeps_rule("each move gets its full time", keeps_clock(before, after, tx))
  proved require kept_clock

  // Otherwise a player could put off their deadline forever.
  kept_deadline = tx.keeps_rule("only a move restarts the clock", keeps_deadline(before, after))
  proved require kept_deadline

  // Otherwise a route could renew the grace, or cut it short.
  kept_start =
    tx.keeps_rule("the server's start is noted once, as it happens", keeps_start(before, after, tx))
  proved require kept_start

  kept_playing = tx.keeps_rule(
    "the last move plays a match out, and no other ends it",
    keeps_playing(before, after),
  )
  proved require kept_playing

  kept_endings = tx.keeps_rule(
    "a match only ends in a way that the rules allow",
    keeps_endings(before, after, tx),
  )
  proved require kept_endings

  kept_marks = tx.keeps_rule("only I can change my pencil marks", keeps_marks(before, after, tx))
  proved require kept_marks
}

fn keeps_asking(before: State, after: State, tx: Tx) -> Bool {
  after.waiting.all_changes(before.waiting, (id, _, since) => {
    id == tx.user_id or (since is none and tx.role >= Role.host.rank())
  })
}

fn keeps_pairing(before: State, after: State, tx: Tx) -> Bool {
  after.matches.all_changes(before.matches, (_, was, now) => {
    saved = now else return false
    earlier = was else return tx.role >= Role.host.rank() and saved.ending is none
    saved.one == earlier.one
      and saved.two == earlier.two
      and saved.pace == earlier.pace
      and saved.fixture == earlier.fixture
  })
}

fn keeps_ended(before: State, after: State) -> Bool {
  after.matches.all_old_rows(before.matches, was => was.ending is none)
}

fn keeps_turns(before: State, after: State, tx: Tx) -> Bool {
  after.games.all_changes(before.games, (id, was, now) => {
    (earlier, later) = (was else Private(id, Game {}), now else return false)
    before.matches.get(id) is some(saved)
      and earlier.read(private_rows.read_as(earlier.owner)) is some(old_game)
      and later.read(private_rows.read_as(id)) is some(new_game)
      and adds_own_move(saved, old_game, new_game, tx)
  })
}

fn adds_own_move(saved: Match, was: Game, now: Game, tx: Tx) -> Bool {
  seat = seat_after(was.move_count()) else return false
  saved.ending is none
    and saved.player(seat) == tx.user_id
    and now.move_count() == was.move_count() + 1
    and begins_with(now.first.moves, was.first.moves)
    and begins_with(now.second.moves, was.second.moves)
}

fn begins_with(moves: [Move], earlier: [Move]) -> Bool {
  earlier.size <= moves.size and moves[..earlier.size] == earlier
}

fn keeps_clock(before: State, after: State, tx: Tx) -> Bool {
  after.games.all_changes(before.games, (id, _, _) => after.matches.get(id)?.changed_at == tx.now)
    and after.matches.all_changes(before.matches, (_, _, saved) => saved?.changed_at == tx.now)
}

fn keeps_deadline(before: State, after: State) -> Bool {
  after.matches.all_changes(before.matches, (id, was, now) => {
    was is none or now?.ending is not none or after.games.get(id) != before.games.get(id)
  })
}

fn keeps_start(before: State, after: State, tx: Tx) -> Bool {
  after.this_run.all_changes(before.this_run, (_, was, now) => was is none and now == tx.now)
}

fn keeps_playing(before: State, after: State) -> Bool {
  after.games.all_changes(before.games, (id, _, now) => {
    now is some(stored)
      and stored.read(private_rows.read_as(id)) is some(game)
      and after.matches.get(id)?.ending == game.finishes().map(both => Ending.played_out(both))
  })
}

fn keeps_endings(before: State, after: State, tx: Tx) -> Bool {
  after.matches.all_changes(before.matches, (id, was, now) => {
    (some(earlier), some(later)) = (was, now) else return true
    stored = after.games.get(id) else Private(id, Game {})
    stored.read(private_rows.read_as(stored.owner)) is some(game)
      and ends_fairly(earlier, later, game, after.started_at(), tx)
  })
}

// `started_at` is when the server started.
fn ends_fairly(was: Match, now: Match, game: Game, started_at: Moment, tx: Tx) -> Bool {
  ending = now.ending else return game.finishes() is none
  match ending {
    :played_out(finishes) => game.finishes() == finishes
    :resigned(seat) => was.player(seat) == tx.user_id
    :timed_out(seat) => has_played(game, seat) and is_called_late(was, game, seat, started_at, tx)
    :did_not_play(seat) => not has_played(game, seat)
      and (was.player(seat) == tx.user_id or is_called_late(was, game, seat, started_at, tx))
    :called_off => tx.role >= Role.host.rank() and tx.user_id != was.one and tx.user_id != was.two
  }
}

fn has_played(game: Game, seat: Seat) -> Bool {
  game.move_count() >= 2 or (game.move_count() == 1 and seat == :one)
}

// It's this seat's turn, their time is up, and their rival is the one who says so.
fn is_called_late(saved: Match, game: Game, seat: Seat, started_at: Moment, tx: Tx) -> Bool {
  seat_after(game.move_count()) == seat
    and tx.now >= saved.changed_at + saved.pace.time_to_move
    and tx.now >= started_at + saved.pace.grace
    and saved.player(seat.rival()) == tx.user_id
}

fn keeps_marks(before: State, after: State, tx: Tx) -> Bool {
  after.marks.all_changes(before.marks, (key, _, row) => {
    key.0 == tx.user_id and row?.owner == tx.user_id
  })
}
