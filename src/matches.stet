// Looking at matches.
import server/backend { Now, User }
import ../share/match_view { MatchView }
import ./access
import ./account
import ./state { State }

export query show(user: User, db: State, id: Text) -> MatchView { view_of(db, user, id) }

// The time for the next move, rounded up. It's by the server's clock, since a device's may be
// wrong.
export query minutes_left(_: User, now: Now, db: State, id: Text) -> Int {
  max(0, (access.any_match(db, id).move_is_due() - now).ms().ceil_div(60_000))
}

export query may_call_off(user: User, db: State, id: Text) -> Bool {
  access.may_call_off(access.any_match(db, id), user.id, user.role)
}

fn view_of(db: State, user: User, id: Str) -> MatchView {
  saved = access.any_match(db, id)
  MatchView {
    id,
    one: account.name_of(db, saved.one),
    two: account.name_of(db, saved.two),
    my_seat: saved.seat_of(user.id),
    changed_at: saved.changed_at,
    ending: saved.ending,
    board: access.board(db, user, id),
  }
}
