// A tournament as one person is shown it.
import fields
import ./fixture { Fixture, Progress, heats_in }
import ./game { Seat }
import ./name_order { name_order }
import ./terms { Pace }

// `heat` is the earliest that's undecided.
pub type Stage = running(heat: Int) | finished | stopped

// `among_equals` is the points taken from the others who have as many.
pub data Score { points: Int, among_equals: Int, strength: Int }

pub data Entrant {
  key id: Text,
  name: Text,
  is_me: Bool,
  has_withdrawn: Bool,
  rank: Int,
  score: Score,
}

pub Score is fields.Fields
pub Entrant is fields.Fields

// `match_id` is its latest match. If the fixture is waiting, that one was called off.
pub data FixtureView { key number: Int, fixture: Fixture, progress: Progress, match_id: Text? }

// The entrants are in the order that the fixtures go by.
pub data TournamentView {
  key id: Text,
  title: Text,
  pace: Pace,
  stage: Stage,
  entrants: List<Entrant>,
  fixtures: List<FixtureView>,
}

// Two names from before there were rules may be the same. They go by id, as in the standings.
pub fn TournamentView.in_table_order(self) -> List<Entrant> {
  @entrants.sorted_by(it => (it.rank, name_order(it.name), it.id[..]))
}

pub fn TournamentView.winners(self) -> List<Entrant> {
  if @stage == :finished { @in_table_order().filter(it => it.rank == 1) } else { [] }
}

pub fn TournamentView.name_in(self, fixture: Fixture, seat: Seat) -> Text {
  @entrants[fixture.entrant(seat)].name
}

// As in "ann vs bo".
pub fn TournamentView.names_in(self, fixture: Fixture) -> Text {
  "{@name_in(fixture, :one)} vs {@name_in(fixture, :two)}"
}

pub fn TournamentView.being_played(self) -> List<Fixture> {
  @fixtures.filter(it => it.progress == :playing).map(it => it.fixture)
}

// Whether the person who is shown this is playing one of its matches.
pub fn TournamentView.am_i_playing(self) -> Bool {
  place = @entrants.find_where(it => it.is_me) else return false
  @being_played().any(it => it.has(place))
}

pub fn TournamentView.latest_matches(self) -> List<Text> { @fixtures.filter_map(it => it.match_id) }

pub fn TournamentView.heat_count(self) -> Int { heats_in(@fixtures.map(it => it.fixture)) }
