// Who may see and do what. An export that's only for hosts says so by taking `Staff`. For any other
// test of the user, queries and mutations call these functions.
import calls
import server/backend { Staff, Tx, User }
import server/members { Member }
import server/private_rows { Private }
import ../share/board { Board, seen_by }
import ../share/game { Finishes, Game, Seat }
import ../share/mark { Mark }
import ../share/phrases { stopping_own_match }
import ../share/round { Move }
import ./match_row { Match }
import ./progress
import ./roles { Role }
import ./state { State }
import ./tournament_row { Tournament }

pub fn is_host(rank: Int) -> Bool { rank >= Role.host.rank() }
pub fn is_admin(rank: Int) -> Bool { rank >= Role.admin.rank() }

// Hosts and admins can change the accounts of a lower rank, and admins also each other's. Nobody
// can change their own, so an admin is always left. The library enforces that, going by `top_role`
// in state.stet, and this only tells the page.
pub fn may_change(staff: Staff, member: Member) -> Bool {
  member.role < staff.role
    or (member.role == staff.role and is_admin(staff.role) and member.id != staff.id)
}

pub fn check_may_give_roles(staff: Staff) {
  if not is_admin(staff.role) { fail calls.forbidden("You aren't allowed to do that.") }
}

pub fn check_may_invite_as(staff: Staff, role: Role) {
  if role is not :player { check_may_give_roles(staff) }
}

// Every player may watch every match.
pub fn any_match(db: State, id: Str) -> Match {
  db.matches.get(id) else fail calls.not_found("There's no such match.")
}

// A match that the user is playing now, and their seat in it.
pub fn own_match(db: State, user: User, id: Str) -> (Match, Seat) {
  saved = any_match(db, id)
  seat = saved.seat_of(user.id) else fail calls.forbidden("You aren't playing in this match.")
  if saved.ending is not none { fail calls.invalid("This match is over.") }
  (saved, seat)
}

// A host who is losing mustn't be able to make the match disappear.
pub fn may_call_off(saved: Match, user_id: Str, rank: Int) -> Bool {
  is_host(rank) and saved.seat_of(user_id) is none
}

pub fn match_to_call_off(db: State, tx: Tx, id: Str) -> Match {
  saved = any_match(db, id)
  if not may_call_off(saved, tx.user_id, tx.role) {
    fail calls.forbidden("You can't call off a match that you're playing in.")
  }

  if saved.ending is not none { fail calls.invalid("This match is over.") }
  saved
}

// Nor may they do that by stopping its tournament.
pub fn check_may_cut_short(db: State, tx: Tx, match_id: Str) {
  saved = any_match(db, match_id)
  if saved.ending is none and not may_call_off(saved, tx.user_id, tx.role) {
    fail calls.forbidden(stopping_own_match)
  }
}

// Nor may a host lock their rival out, and then win on time.
pub fn check_may_disable(db: State, tx: Tx, player_id: Str) {
  own = db.current_match(tx.user_id) else return
  if player_id != tx.user_id and db.current_match(player_id) == own {
    fail calls.forbidden("You can't disable your rival during your match.")
  }
}

// Every player may look at every tournament.
pub fn any_tournament(db: State, id: Str) -> Tournament {
  db.tournaments.get(id) else fail calls.not_found("There's no such tournament.")
}

// A tournament that's running, and the heat that it has reached.
pub fn running_tournament(db: State, id: Str) -> (Tournament, Int) {
  saved = any_tournament(db, id)
  :running(heat) =
    progress.stage_of(db, id, saved) else fail calls.invalid("This tournament is over.")
  (saved, heat)
}

// This is the only way for an angle to leave the store.
pub fn board(db: State, user: User, id: Str) -> Board {
  claim before seen_by(_, seat) { seat == db.matches.row(id)?.seat_of(user.id) }
  claim if succeeds { last seen_by returned shown and result == shown }
  claim succeeds == (db.matches.row(id) is not none)
  claim if succeeds {
    result == seen_by(db.game(id), db.matches.row(id)?.seat_of(user.id))
  }

  own_seat = any_match(db, id).seat_of(user.id)
  stored = stored_game(db, id)
  game = stored.read(private_rows.read_as(stored.owner)) else panic("that's its owner")
  seen_by(game, own_seat)
}

// Returns the game as it should be saved after the user's move, and its finishes if it's over.
pub fn game_after(db: State, user: User, id: Str, move: Move) -> (Private<Game>, Finishes?) {
  // Trying a move for the rival would show which filters they have left.
  claim before Game.after(_, mover, _) { db.matches.row(id)?.seat_of(user.id) == mover }

  (_, seat) = own_match(db, user, id)
  stored = stored_game(db, id)
  game = stored.read(private_rows.read_as(stored.owner)) else panic("that's its owner")
  next = game.after(seat, move) catch refusal { fail calls.invalid(refusal.message) }
  (Private(id, next), next.finishes())
}

// A game has no row until its first move.
fn stored_game(db: State, id: Str) -> Private<Game> { db.games.get(id) else Private(id, Game {}) }

pub fn own_marks(db: State, user: User, id: Str) -> List<Mark> {
  claim before private_rows.read_as(owner) { owner == user.id }

  stored = db.marks.get((user.id, id)) else return []
  stored.read(private_rows.read_as(user.id)) else panic("marks are saved under their owner's id")
}
