// One pair's meeting in a tournament.
import ./game { Seat }
import ./terms { Ending }

pub const fewest_entrants = 3
pub const most_entrants = 16

pub type EntrantCount = Int where fewest_entrants <= it <= most_entrants

// Heats count from 1. `one` and `two` are places in the list of entrants, and `one` is Shade first.
pub data Fixture { heat: Int, one: Int, two: Int }

pub fn Fixture.entrant(self, seat: Seat) -> Int {
  if seat == :one { @one } else { @two }
}

pub fn Fixture.has(self, entrant: Int) -> Bool { @one == entrant or @two == entrant }

pub fn heats_in(schedule: [Fixture]) -> Int { schedule.max_by(it => it.heat)?.heat else 0 }

pub type Forfeit = by_one(Seat) | by_both
pub type Outcome = won(Seat) | drawn | forfeited(Forfeit)
pub type Progress = waiting | playing | decided(Outcome)

pub fn Outcome.points_for(self, seat: Seat) -> Int {
  match self {
    :won(winner) => if seat == winner { 2 } else { 0 }
    :drawn => 1
    :forfeited(:by_one(absent)) => if seat == absent { 0 } else { 2 }
    :forfeited(:by_both) => 0
  }
}

// Returns none until the fixture is decided.
pub fn Progress.points_for(self, seat: Seat) -> Int? {
  if self is :decided(outcome) { outcome.points_for(seat) } else { none }
}

// Where a fixture stands, given how its latest match has ended, if it has.
pub fn progress_after(ending: Ending?) -> Progress {
  claim (result == :playing) == (ending is none)
  claim (result == :waiting) == (ending == :called_off)
  claim (result is :decided(:forfeited(_))) == (ending is some(:did_not_play(_)))

  // A match that counts in the standings is worth the same here.
  claim every seat: Seat {
    if ending?.verdict_for(seat) is some(verdict) {
      result.points_for(seat)
        == (if verdict == :won { 2 } else if verdict == :drew { 1 } else { 0 })
    }
  }

  claim if ending is some(:did_not_play(absent)) {
    result.points_for(absent) == 0 and result.points_for(absent.rival()) == 2
  }

  match ending {
    none => :playing
    some(:called_off) => :waiting
    some(:did_not_play(seat)) => :decided(:forfeited(:by_one(seat)))
    some(:resigned(loser) | :timed_out(loser)) => :decided(:won(loser.rival()))
    some(:played_out(finishes)) =>
      :decided(if finishes.winner() is some(winner) { :won(winner) } else { :drawn })
  }
}
