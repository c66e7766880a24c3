// A model of a tournament's table, which shares no code with ranking.stet.

// Each entrant's rank, points, points among equals and strength. `taken` has who took how many
// points from whom.
pub fn plain_table(taken: [(Int, Int, Int)], count: Size) -> List<(Int, Int, Int, Int)> {
  points = List.filled_by(count, me => taken.filter(it => it.0 == me).sum(it => it.2))
  figures = List.filled_by(count, me => {
    mine = taken.filter(it => it.0 == me)
    from_equals = mine.filter(it => points[it.1] == points[me])
    (points[me], from_equals.sum(it => it.2), mine.sum(it => it.2 * points[it.1]))
  })

  best_first = figures.sorted().reversed()
  figures.map(it => (1 + (best_first.find(it) else never), it.0, it.1, it.2))
}
