// A tournament as one person is shown it.
import ./fixture { Fixture }
import ./terms { Pace }

pub data Entrant { key id: Text, name: Text, is_me: Bool }
pub data FixtureView { key number: Int, fixture: Fixture }

// The entrants are in the order that the fixtures go by.
pub data TournamentView {
  key id: Text,
  title: Text,
  pace: Pace,
  entrants: List<Entrant>,
  fixtures: List<FixtureView>,
}
