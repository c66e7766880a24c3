// Looking at tournaments.
import server/backend { User }
import ../share/tournament_view { Entrant, FixtureView, TournamentView }
import ./access
import ./account
import ./state { State }

export query show(user: User, db: State, id: Text) -> TournamentView {
  saved = access.any_tournament(db, id)
  TournamentView {
    id,
    title: saved.title,
    pace: saved.pace,
    entrants: saved.entrants.map(entrant => Entrant {
      id: entrant,
      name: account.name_of(db, entrant),
      is_me: entrant == user.id,
    }),
    fixtures: List.filled_by(saved.schedule.size, number => {
      FixtureView { number, fixture: saved.schedule[number] }
    }),
  }
}
