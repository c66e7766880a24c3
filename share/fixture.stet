// One pair's meeting in a tournament.
import ./game { Seat }

pub const fewest_entrants = 3
pub const most_entrants = 16

pub type EntrantCount = Int where fewest_entrants <= it <= most_entrants

// Heats count from 1. `one` and `two` are places in the list of entrants, and `one` is Shade first.
pub data Fixture { heat: Int, one: Int, two: Int }

pub fn Fixture.entrant(self, seat: Seat) -> Int {
  if seat == :one { @one } else { @two }
}

pub fn Fixture.has(self, entrant: Int) -> Bool { @one == entrant or @two == entrant }
