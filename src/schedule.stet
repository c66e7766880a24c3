// Who meets whom in each heat of a tournament.
import ../share/fixture { EntrantCount, Fixture, fewest_entrants, most_entrants }

// An odd number of entrants stand in a ring. In each heat the next of them is left out, and the
// others pair off at equal steps to that one's left and right. With an even number, the last
// entrant stays outside the ring, and meets whoever is left out.
pub fn schedule_for(count: EntrantCount) -> List<Fixture> {
  ring = if count % 2 == 1 { count } else { count - 1 }
  var fixtures = List<Fixture>()
  for left_out in 0..ring {
    heat = left_out + 1
    if ring < count { fixtures.push(seated(heat, left_out, count - 1, heat)) }
    for step in 1..=ring / 2 {
      fixtures.push(seated(heat, (left_out + step) % ring, (left_out + ring - step) % ring, step))
    }
  }

  fixtures
}

// Swapping the seats at every other turn evens out who is Shade first.
fn seated(heat: Int, one: Int, two: Int, turn: Int) -> Fixture {
  if turn % 2 == 1 { Fixture { heat, one, two } } else { Fixture { heat, one: two, two: one } }
}

// What a schedule has to be, however it's made.
fn is_all_play_all(fixtures: [Fixture], count: Int) -> Bool {
  heats = if count % 2 == 0 { count - 1 } else { count }
  fixtures.all(it => 1 <= it.heat <= heats and 0 <= it.one < count and 0 <= it.two < count)
    and fixtures.all(it => it.one != it.two)
    and every entrant in 0..count { is_fair_to(fixtures, entrant, count, heats) }
}

// They meet each rival once, never two in a heat, and are Shade first in half, give or take one.
fn is_fair_to(fixtures: [Fixture], entrant: Int, count: Int, heats: Int) -> Bool {
  own = fixtures.filter(it => it.has(entrant))
  (every rival in 0..count { rival == entrant or own.count(it => it.has(rival)) == 1 })
    and (every heat in 1..=heats { own.count(it => it.heat == heat) <= 1 })
    and (own.count(it => it.one == entrant) - own.count(it => it.two == entrant)).abs() <= 1
}

// There are so few sizes that the compiler can try them all.
const is_right_for_every_size = every count in fewest_entrants..=most_entrants {
  is_all_play_all(schedule_for(count), count)
}

claim is_right_for_every_size
