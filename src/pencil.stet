// A player's pencil marks, which are saved so that a slow match can go on from another device.
import server/backend { Tx, User }
import server/private_rows { Private }
import ../share/mark { Mark, set_mark }
import ./access
import ./state { State }

export query marks(user: User, db: State, id: Text) -> List<Mark> { access.own_marks(db, user, id) }

// allow(mass-assignment): all of a mark is the player's to choose, and its owner is kept outside it.
export mutation set(
  user: User,
  edit db: State,
  edit tx: Tx,
  id: Text,
  mark: Mark,
  is_marked: Bool,
) {
  claim identical(db, State { ..old db, marks: db.marks })
  claim succeeds == ((old db).matches.row(id)?.is_being_played_by(user.id) == true)

  // That mark is set or cleared, and the player's others stay. The server always gives `user` and
  // `tx` the same id, but the prover doesn't know that.
  claim every it: Mark {
    if succeeds and tx.user_id == user.id {
      access.own_marks(db, user, id).has(it)
        == (if it == mark { is_marked } else { access.own_marks(old db, user, id).has(it) })
    }
  }

  claim db.marks.differs_only_at(old db.marks, (tx.user_id, id))

  _ = access.own_match(db, user, id)
  var own = access.own_marks(db, user, id)
  set_mark(edit own, mark, is_marked)
  db.marks.put((tx.user_id, id), Private(tx.user_id, own))
}
