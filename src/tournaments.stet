// Looking at tournaments.
import fields
import server/backend { User }
import ../share/tournament_view { Entrant, FixtureView, Stage, TournamentView }
import ./access
import ./account
import ./progress
import ./ranking { Decided, rank_of, scores_of }
import ./state { State }

pub data Listed { key id: Text, title: Text, stage: Stage, entrants: Int, created_at: Moment }

pub Listed is fields.Fields

// Those that are running come first, and then the newest.
export query list(_: User, db: State) -> List<Listed> {
  all = db.tournaments.all().reversed().map(row => {
    (id, saved) = (row.key(), row.value())
    Listed {
      id,
      title: saved.title,
      stage: progress.quick_stage_of(db, id, saved),
      entrants: saved.entrants.size,
      created_at: saved.created_at,
    }
  })

  all.sorted_by(it => it.stage is not :running(_))
}

export query show(user: User, db: State, id: Text) -> TournamentView {
  saved = access.any_tournament(db, id)
  fixtures = List.filled_by(saved.schedule.size, number => FixtureView {
    number,
    fixture: saved.schedule[number],
    progress: progress.of_fixture(db, id, number),
    match_id: progress.match_of(db, id, number),
  })

  scores = scores_of(fixtures.filter_map(result_of), saved.entrants.size)
  entrants = List.filled_by(scores.size, place => Entrant {
    id: saved.entrants[place],
    name: account.name_of(db, saved.entrants[place]),
    is_me: saved.entrants[place] == user.id,
    has_withdrawn: saved.withdrawn.has(saved.entrants[place]),
    rank: rank_of(scores[place], scores),
    score: scores[place],
  })

  stage = progress.stage_of(db, id, saved)
  TournamentView { id, title: saved.title, pace: saved.pace, stage, entrants, fixtures }
}

fn result_of(shown: FixtureView) -> Decided? {
  :decided(outcome) = shown.progress else return none
  Decided { fixture: shown.fixture, outcome }
}
