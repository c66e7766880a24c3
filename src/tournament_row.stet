// A saved tournament. Every player may see all of this.
import ../share/fixture { Fixture, Forfeit, heats_in }
import ../share/terms { Pace }

// `entrants` are ids, which the schedule gives by their places in that list.
pub data Tournament {
  title: Text,
  pace: Pace,
  created_at: Moment,
  entrants: List<Text>,
  schedule: List<Fixture>,
  withdrawn: List<Text> = [],
  is_stopped: Bool = false,
}

// The ids of a fixture's entrants, with the one who is Shade first in front.
pub fn Tournament.players(self, number: Int) -> (Text, Text) {
  (@entrants[@schedule[number].one], @entrants[@schedule[number].two])
}

pub fn Tournament.heat_count(self) -> Int { heats_in(@schedule) }

pub fn Tournament.is_still_in(self, user_id: Str) -> Bool {
  @entrants.has(user_id) and not @withdrawn.has(user_id)
}

// How a fixture was last started.
pub type Start = paired(match_id: Text) | forfeited(Forfeit)
