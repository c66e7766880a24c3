// Looking at matches.
import calls
import server/backend { Now, User }
import ../share/match_view { MatchView, TournamentLink }
import ./access
import ./account
import ./state { State }

export query show(user: User, db: State, id: Text) -> MatchView { view_of(db, user, id) }

// `next` is what to pass as `before` for the following page, if there is one.
pub data MatchPage { items: List<MatchView>, next: Text? }

const page_size = 8

// This list and the next have the newest match first.
export query mine(user: User, db: State, before: Text?) -> MatchPage {
  newest_first = db.matches.all_with_key(it => it.player, user.id).reversed()
  page = newest_first.page(before else "", page_size, (id, _) => some(copy id))
  MatchPage { items: page.items.map(id => view_of(db, user, id)), next: page.next }
}

export query under_way(user: User, db: State) -> List<MatchView> {
  ids = db.matches.all_with_key(it => it.has_ended, false).reversed().keys()
  ids.map(id => view_of(db, user, id))
}

// Other people's matches, with the last to end first.
export query lately_ended(user: User, db: State) -> List<MatchView> {
  latest_first = db.matches.all_by(it => it.ended_at).reversed()
  page = latest_first.page("", page_size, (id, saved) => {
    if saved.seat_of(user.id) is none { some(copy id) } else { none }
  })

  page.items.map(id => view_of(db, user, id))
}

// The time for the next move, rounded up. It's by the server's clock, since a device's may be
// wrong.
export query minutes_left(_: User, now: Now, db: State, id: Text) -> Int {
  claim if succeeds { (result == 0) == db.time_is_up(id, now) }

  due = access.any_match(db, id).move_is_due(db.started_at())
  max(0, (due - now).micros().ceil_div(60_000_000))
}

export query may_call_off(user: User, db: State, id: Text) -> Bool {
  access.may_call_off(access.any_match(db, id), user.id, user.role)
}

fn view_of(db: State, user: User, id: Str) -> MatchView {
  saved = access.any_match(db, id)
  MatchView {
    id,
    one: account.name_of(db, saved.one),
    two: account.name_of(db, saved.two),
    my_seat: saved.seat_of(user.id),
    changed_at: saved.changed_at,
    ending: saved.ending,
    board: access.board(db, user, id),
    tournament: link_to(db, saved.fixture),
  }
}

fn link_to(db: State, fixture: (Text, Int)?) -> TournamentLink? {
  (id, number) = try fixture
  saved = access.any_tournament(db, id)
  heat = saved.schedule.get(number)?.heat else fail calls.not_found("There's no such fixture.")
  TournamentLink { id, title: saved.title, heat }
}
