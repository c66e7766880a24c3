fn heat_sizes(count: EntrantCount) -> List<Int> {
  var sizes = Map<Int, Int>()
  for fixture in schedule_for(count) { sizes.get_or_insert(fixture.heat, 0) += 1 }
  sizes.values()
}

fn times_as_shade(count: EntrantCount, entrant: Int) -> Int {
  schedule_for(count).count(it => it.one == entrant)
}

test "eight get 7 heats of 4, and each is Shade first 3 or 4 times" {
  expect heat_sizes(8) == List.filled(7, 4)
  expect times_as_shade(8, each(0..8)) is 3 | 4
}

test "five get 5 heats of 2, and each sits out once and is Shade first twice" {
  entrant = each(0..5)
  expect heat_sizes(5) == List.filled(5, 2) and times_as_shade(5, entrant) == 2
  expect Set.of(schedule_for(5).filter(it => it.has(entrant)).map(it => it.heat)).size == 4
}

expect schedule_for(16).size == 120

test "every size keeps the schedule's rules, and lists the heats in order" {
  count = EntrantCount.of(each(3..=16)) else never
  fixtures = schedule_for(count)
  expect is_all_play_all(fixtures, count)
  expect heat_sizes(count) == List.filled(count - 1 + count % 2, count / 2)
  expect fixtures == fixtures.sorted_by(it => it.heat)
}

fn fixtures_of(rows: [(Int, Int, Int)]) -> List<Fixture> {
  rows.map(((heat, one, two)) => Fixture { heat, one, two })
}

test "a schedule that breaks any one rule isn't all-play-all" {
  fair: List<(Int, Int, Int)> = [(1, 0, 1), (2, 1, 2), (3, 2, 0)]
  expect is_all_play_all(fixtures_of(fair), 3)
  expect not is_all_play_all(fixtures_of(fair[..2]), 3)
  expect not is_all_play_all(fixtures_of(fair + [(3, 1, 1)]), 3)

  // A rematch, two in one heat, always Shade first, and a heat too many.
  last = each((3, 1, 0), (2, 2, 0), (3, 0, 2), (4, 2, 0))
  expect not is_all_play_all(fixtures_of(fair[..2] + [last]), 3)
}
