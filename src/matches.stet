// Looking at matches.
import server/backend { User }
import ../share/match_view { MatchView }
import ./access
import ./account
import ./state { State }

export query show(user: User, db: State, id: Text) -> MatchView { view_of(db, user, id) }

fn view_of(db: State, user: User, id: Str) -> MatchView {
  saved = access.any_match(db, id)
  MatchView {
    id,
    one: account.name_of(db, saved.one),
    two: account.name_of(db, saved.two),
    my_seat: saved.seat_of(user.id),
    pace: saved.pace,
    changed_at: saved.changed_at,
    ending: saved.ending,
    board: access.board(db, user, id),
  }
}
