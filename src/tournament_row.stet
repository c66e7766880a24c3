// A saved tournament. Every player may see all of this.
import ../share/fixture { Fixture }
import ../share/terms { Pace }

// `entrants` are ids, which the schedule gives by their places in that list.
pub data Tournament {
  title: Text,
  pace: Pace,
  created_at: Moment,
  entrants: List<Text>,
  schedule: List<Fixture>,
}
