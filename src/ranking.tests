import random
import ./schedule { schedule_for }
import ./helpers/plain_table { plain_table }

fn met(one: Int, two: Int, outcome: Outcome = :won(:one)) -> Decided {
  Decided { fixture: Fixture { heat: 1, one, two }, outcome }
}

// Each entrant's rank, points, points among equals and strength.
fn table_of(results: [Decided], count: Size) -> List<(Int, Int, Int, Int)> {
  scores = scores_of(results, count)
  scores.map(it => (rank_of(it, scores), it.points, it.among_equals, it.strength))
}

test "points among equals come before strength, and aren't worked out again for those still level" {
  (ann, bo, cy, di, ed) = (0, 1, 2, 3, 4)
  wins = [(ann, bo), (ann, ed), (bo, cy), (bo, di), (cy, ann), (di, ed), (ed, bo)]
  draws = [(ann, di), (cy, di), (cy, ed)]
  results = wins.map(((a, b)) => met(a, b)) + draws.map(((a, b)) => met(a, b, :drawn))
  expect table_of(results, 5)
    == [(1, 5, 0, 18), (2, 4, 4, 16), (3, 4, 1, 17), (4, 4, 1, 15), (5, 3, 0, 12)]
}

test "three who beat each other in a ring are all first" {
  expect table_of([met(0, 1), met(1, 2), met(2, 0)], 3) == List.filled(3, (1, 2, 2, 4))
}

test "before any result, everyone is level" {
  expect table_of([], 3) == List.filled(3, (1, 0, 0, 0))
}

const worth: List<(Outcome, Int, Int)> = [
  (:won(:one), 2, 0),
  (:won(:two), 0, 2),
  (:drawn, 1, 1),
  (:forfeited(:by_one(:one)), 0, 2),
  (:forfeited(:by_one(:two)), 2, 0),
  (:forfeited(:by_both), 0, 0),
]

test "the table agrees with a plain one" (count: fixture.EntrantCount, seed: u64) {
  var rng = random.new(seed), results = List<Decided>(), taken = List<(Int, Int, Int)>()
  for it in schedule_for(count) {
    (outcome, to_one, to_two) = worth.get(rng.below(worth.size + 1)) else continue
    results.push(Decided { fixture: it, outcome })
    taken.extend([(it.one, it.two, to_one), (it.two, it.one, to_two)])
  }

  expect table_of(results, count) == plain_table(taken, count)
}
