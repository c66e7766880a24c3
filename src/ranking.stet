// A tournament's table. Entrants go by their places in its list.
import ../share/fixture { Fixture, Outcome }
import ../share/tournament_view { Score }

pub data Decided { fixture: Fixture, outcome: Outcome }

pub fn scores_of(results: [Decided], count: Size) -> List<Score> {
  claim result.size == count
  claim every entrant, score in result { score.points == results.sum(it => points_in(it, entrant)) }

  // `taken[a][b]` is the points that a took from b.
  var taken = List.filled(count, List.filled(count, 0))
  for done, Decided { fixture, outcome } in results {
    invariant taken.size == count
    invariant every entrant, row in taken {
      row.sum() == results[..done].sum(it => points_in(it, entrant))
    }

    taken[fixture.one][fixture.two] += outcome.points_for(:one)
    taken[fixture.two][fixture.one] += outcome.points_for(:two)
  }

  points = taken.map(row => row.sum())
  List.filled_by(count, entrant => {
    var score = Score { points: points[entrant], among_equals: 0, strength: 0 }
    for rival, from_rival in taken[entrant] {
      if points[rival] == score.points { score.among_equals += from_rival }
      score.strength += from_rival * points[rival]
    }

    score
  })
}

spec fn points_in(decided: Decided, entrant: Int) -> Int {
  (if decided.fixture.one == entrant { decided.outcome.points_for(:one) } else { 0 })
    + (if decided.fixture.two == entrant { decided.outcome.points_for(:two) } else { 0 })
}

pub fn rank_of(score: Score, all: [Score]) -> Int {
  claim result == 1 + all.count(other => is_ahead(other, score))

  // Nobody wins with fewer points than someone else.
  claim if result == 1 {
    every other in all { other.points <= score.points }
  }

  1 + all.count(other => in_order(other) > in_order(score))
}

fn in_order(score: Score) -> (Int, Int, Int) { (score.points, score.among_equals, score.strength) }

spec fn is_ahead(a: Score, b: Score) -> Bool {
  if a.points != b.points { return a.points > b.points }
  if a.among_equals != b.among_equals { return a.among_equals > b.among_equals }
  a.strength > b.strength
}
