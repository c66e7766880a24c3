// A player's pencil marks, which are saved so that a slow match can go on from another device.
import server/backend { Tx, User }
import server/private_rows { Private }
import ../share/mark { Mark, set_mark }
import ./access
import ./state { State }

export query marks(user: User, db: State, id: Text) -> List<Mark> { access.own_marks(db, user, id) }

// allow(mass-assignment): all of a mark is the player's to choose, and its owner is kept outside it.
export mutation set(
  user: User,
  edit db: State,
  edit tx: Tx,
  id: Text,
  mark: Mark,
  is_marked: Bool,
) {
  claim identical(db, State { ..old db, marks: db.marks })

  _ = access.own_match(db, user, id)
  var own = access.own_marks(db, user, id)
  set_mark(edit own, mark, is_marked)
  db.marks.put((tx.user_id, id), Private(tx.user_id, own))
}
