// Proves that the replies to these requests don't depend on a secret. Nothing calls this code.
import calls { CallError }
import error
import server/backend { Tx, User }
import server/private_rows { Private }
import ../share/board { look_alike }
import ../share/game { Game }
import ../share/mark { Mark }
import ../share/match_view { MatchView }
import ../share/round { Move }
import ./matches { MatchPage }
import ./pencil
import ./playing
import ./state { State }

// Every query that can look inside a saved game or pencil marks. Add a case for each new one.
pub type Query = show(id: Text) | mine(before: Text?) | under_way | lately_ended | marks(id: Text)

// The same for mutations.
pub type Mutation =
  | place(moves_seen: Int, move: Move)
  | decline
  | end_overdue
  | set_mark(mark: Mark, is_marked: Bool)

type Reply =
  | one_match(MatchView)
  | page(MatchPage)
  | list(List<MatchView>)
  | marks(List<Mark>)
  | done
  | refused(CallError)
  | failed(error.Error)

fn reply_to(db: State, user: User, query: Query) -> Reply {
  or_refusal(() => match query {
    :show(id) => :one_match(matches.show(user, db, id))
    :mine(before) => :page(matches.mine(user, db, before))
    :under_way => :list(matches.under_way(user, db))
    :lately_ended => :list(matches.lately_ended(user, db))
    :marks(id) => :marks(pencil.marks(user, db, id))
  })
}

fn reply_on_trying(
  take draft: State,
  user: User,
  edit tx: Tx,
  id: Text,
  mutation: Mutation,
) -> Reply {
  or_refusal(() => {
    match mutation {
      // allow(lost-edit): only the reply is compared.
      :place(moves_seen, move) => playing.place(user, edit draft, edit tx, id, moves_seen, move)
      :decline => playing.decline(user, edit draft, edit tx, id)
      :end_overdue => playing.end_overdue(user, edit draft, edit tx, id)
      :set_mark(mark, is_marked) => pencil.set(user, edit draft, edit tx, id, mark, is_marked)
    }

    :done
  })
}

fn or_refusal(call: fn() -> Reply fails CallError | error.Error) -> Reply {
  call() catch failure {
    match failure {
      CallError(refusal) => :refused(refusal)
      error.Error(fault) => :failed(fault)
    }
  }
}

// Swapping a game for any other that looks the same to the user changes no query's reply. That's
// for any role, at any turn, and however the match has ended.
pub fn no_query_tells_an_angle(
  edit db: State,
  user: User,
  query: Query,
  id: Text,
  other: Private<Game>,
) -> ProofOnly<Bool> fails nothing {
  claim result

  spec was = db.game(id)
  spec seat = db.matches.row(id)?.seat_of(user.id)
  before = reply_to(db, user, query)
  db.games.put(id, other)
  after = reply_to(db, user, query)
  proof board.alike_games_give_one_board(was, db.game(id), seat)
  proof_only(if look_alike(was, db.game(id), seat) { identical(before, after) })
}

// Nor does it change whether a mutation is refused, or why.
pub fn no_refusal_tells_an_angle(
  edit db: State,
  user: User,
  edit tx: Tx,
  asked_id: Text,
  mutation: Mutation,
  id: Text,
  other: Private<Game>,
) -> ProofOnly<Bool> fails nothing {
  claim result

  spec was = db.game(id)
  spec seat = db.matches.row(id)?.seat_of(user.id)
  before = reply_on_trying(copy db, user, edit tx, asked_id, mutation)
  db.games.put(id, other)
  after = reply_on_trying(copy db, user, edit tx, asked_id, mutation)
  proof board.alike_games_give_one_board(was, db.game(id), seat)
  proof {
    if mutation is :place(_, move) and seat is some(own) {
      board.alike_games_allow_the_same(was, db.game(id), own, move)
    }
  }

  proof_only(if look_alike(was, db.game(id), seat) { identical(before, after) })
}

// Whatever marks someone else has, or none, the user gets the same replies.
pub fn no_reply_tells_a_mark(
  edit db: State,
  user: User,
  edit tx: Tx,
  query: Query,
  asked_id: Text,
  mutation: Mutation,
  key: (Text, Text),
  other: Private<List<Mark>>,
) -> ProofOnly<Bool> fails nothing {
  claim result

  if key.0 == user.id { return proof_only(true) }
  before = (reply_to(db, user, query), reply_on_trying(copy db, user, edit tx, asked_id, mutation))
  db.marks.put(key, other)
  after = (reply_to(db, user, query), reply_on_trying(copy db, user, edit tx, asked_id, mutation))
  proof_only(identical(before, after))
}
