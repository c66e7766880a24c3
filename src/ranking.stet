// A tournament's table. Entrants go by their places in its list.
import ../share/fixture { Fixture, Outcome }
import ../share/tournament_view { Score }

pub data Decided { fixture: Fixture, outcome: Outcome }

pub fn scores_of(results: [Decided], count: Size) -> List<Score> {
  claim result.size == count

  // `taken[a][b]` is the points that a took from b.
  var taken = List.filled(count, List.filled(count, 0))
  for Decided { fixture, outcome } in results {
    taken[fixture.one][fixture.two] += outcome.points_for(:one)
    taken[fixture.two][fixture.one] += outcome.points_for(:two)
  }

  points = taken.map(row => row.sum())
  List.filled_by(count, entrant => {
    var score = Score { points: points[entrant], among_equals: 0, strength: 0 }
    for rival, from_rival in taken[entrant] {
      if points[rival] == score.points { score.among_equals += from_rival }
      score.strength += from_rival * points[rival]
    }

    score
  })
}

pub fn rank_of(score: Score, all: [Score]) -> Int {
  claim result == 1 + all.count(other => is_ahead(other, score))

  // Nobody wins with fewer points than someone else.
  claim if result == 1 {
    every other in all { other.points <= score.points }
  }

  1 + all.count(other => in_order(other) > in_order(score))
}

fn in_order(score: Score) -> (Int, Int, Int) { (score.points, score.among_equals, score.strength) }

spec fn is_ahead(a: Score, b: Score) -> Bool {
  if a.points != b.points { return a.points > b.points }
  if a.among_equals != b.among_equals { return a.among_equals > b.among_equals }
  a.strength > b.strength
}
