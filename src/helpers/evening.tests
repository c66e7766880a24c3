// A tournament, and the people at it.
import calls { Seen }
import test_tabs { BrowserTab }
import server/scenarios { TestClient }
import ../../share/sample_games { rescued }
import ../../share/terms { Pace }
import ../../share/tournament_view { TournamentView }
import ../heats { Due, Offer }
import ../lobby
import ../matches
import ../organizing
import ../playing
import ../standings
import ../tournaments
import ../withdrawing
import ./accounts { id_of, invited, signed_in }
import ./pairing { Pairing, make_moves }

// A tournament, the admin who hosts it, and each entrant by name.
pub data Evening { id: Text, host: TestClient, people: Map<Text, TestClient> }

pub const three: List<Text> = ["ann", "bo", "cy"]
pub const four: List<Text> = three + ["di"]
pub const five: List<Text> = four + ["ed"]

pub fn entered(names: [Text], pace: Pace = :quick) -> Evening {
  (people, host) = (Map.of(names, name => (copy name, invited(name).0)), signed_in("admin"))
  Evening { id: create_by_name(host, "Friday", names, pace), host, people }
}

pub fn create_by_name(host: TestClient, title: Str, names: [Text], pace: Pace = :quick) -> Text {
  host.send(Server.organizing.create(title, pace, names.map(name => id_of(host, name))))
}

pub fn Evening.person(self, name: Str) -> TestClient { copy (@people.get(name) else never) }

pub fn Evening.shown(self) -> TournamentView { @host.send(Server.tournaments.show(@id)) }

pub fn open_tournament(person: TestClient, evening: Evening) -> BrowserTab {
  person.open_tab("/tournaments/{evening.id}")
}

// What the host's screen would send.
pub fn offered(evening: Evening) -> Seen<Offer> {
  Seen.of(evening.host.send(Server.heats.next(evening.id)) else panic("there's nothing to start"))
}

pub fn start_heat(evening: Evening) { evening.host.send(Server.heats.start(offered(evening))) }

// Why a press for this heat is refused, though no screen offers it.
pub fn refusal_of_heat(evening: Evening, heat: Int) -> Text {
  size = evening.people.size / 2
  fixtures =
    List.filled_by(size, i => Due { number: (heat - 1) * size + i, replaces: none, forfeit: none })
  refusal_of(evening, Seen.of(Offer { tournament: evening.id, heat, fixtures }))
}

pub fn refusal_of(evening: Evening, seen: Seen<Offer>) -> Text {
  evening.host.send(Server.heats.start(seen)) catch e { return e.message }
  "It was accepted."
}

pub const out_of_date = "The tournament has changed since you saw it. Take another look."

fn match_id_of(evening: Evening, name: Str) -> Text {
  :playing(id) = evening.person(name).send(Server.lobby.my_status()) else panic("they're free")
  id
}

// The match that this person is in, in either seat.
pub fn table_of(evening: Evening, name: Str) -> Pairing {
  id = match_id_of(evening, name)
  shown = evening.host.send(Server.matches.show(id))
  Pairing { id, host: evening.host, one: evening.person(shown.one), two: evening.person(shown.two) }
}

pub fn resign(evening: Evening, name: Str) {
  evening.person(name).send(Server.playing.resign(match_id_of(evening, name)))
}

pub fn draw(evening: Evening, name: Str) { make_moves(table_of(evening, name), rescued + rescued) }

pub fn leave(evening: Evening, name: Str) {
  evening.person(name).send(Server.withdrawing.myself(evening.id))
}

// The host opens the confirmation, and accepts it at once.
pub fn stop(evening: Evening) {
  evening.host.send(Server.organizing.stop(evening.id, evening.shown().latest_matches()))
}

// Starts every heat. Each of `wins` is as in "ann beats bo", and the other matches are drawn.
pub fn play_through(evening: Evening, wins: [Str]) {
  while evening.shown().stage is :running(_) {
    start_heat(evening)
    for it in evening.host.send(Server.matches.under_way()) {
      if wins.has("{it.one} beats {it.two}") {
        resign(evening, it.two)
      } else if wins.has("{it.two} beats {it.one}") {
        resign(evening, it.one)
      } else {
        draw(evening, it.one)
      }
    }
  }
}

pub const close_finish: List<Str> = [
  "ann beats bo", "ann beats ed", "bo beats cy", "bo beats di", "cy beats ann", "di beats ed",
  "ed beats bo",
]

pub fn under_way(evening: Evening) -> List<Text> {
  evening.host.send(Server.matches.under_way()).map(it => "{it.one} vs {it.two}").sorted()
}

pub fn ranks(evening: Evening) -> List<Text> {
  evening.shown().entrants.sorted_by(it => it.rank).map(it => {
    "{it.rank}. {it.name} {it.score.points}, {it.score.among_equals}, {it.score.strength}"
  })
}

pub fn points(evening: Evening) -> List<Int> { evening.shown().entrants.map(it => it.score.points) }

pub fn winners(evening: Evening) -> List<Text> { evening.shown().winners().map(it => it.name) }

// Each player's wins, draws and losses.
pub fn all_time(evening: Evening) -> List<Text> {
  evening.host.send(Server.standings.list())
    .map(it => "{it.name} {it.record.won}-{it.record.drew}-{it.record.lost}")
}
