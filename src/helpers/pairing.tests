// A match, and the people at it.
import test_tabs { BrowserTab }
import server/scenarios { TestClient }
import ../../share/game { seat_after }
import ../../share/match_view { MatchView }
import ../../share/round { Move }
import ../../share/terms { Pace }
import ../hosting
import ../matches
import ../playing
import ./accounts { id_of, invited, signed_in }

// The players go by their seats. `one` is Shade first, and so has the first move.
pub data Pairing { id: Text, host: TestClient, one: TestClient, two: TestClient }

// Adds ann and bo, and pairs them with ann in seat one.
pub fn paired(pace: Pace = :quick) -> Pairing {
  ((ann, ann_id), (bo, bo_id), host) = (invited("ann"), invited("bo"), signed_in("admin"))
  Pairing { id: host.send(Server.hosting.pair(ann_id, bo_id, pace)), host, one: ann, two: bo }
}

pub fn pair_by_name(host: TestClient, one: Str, two: Str) -> Text {
  host.send(Server.hosting.pair(id_of(host, one), id_of(host, two), :quick))
}

// The match as its host sees it.
pub fn watched(pairing: Pairing) -> MatchView { pairing.host.send(Server.matches.show(pairing.id)) }

// Has each move made by the player whose turn it is.
pub fn make_moves(pairing: Pairing, moves: [Move]) {
  made = watched(pairing).board.move_count()
  for i, move in moves {
    player = if seat_after(made + i) == :one { pairing.one } else { pairing.two }
    player.send(Server.playing.place(pairing.id, made + i, move))
  }
}

pub fn open_match(person: TestClient, pairing: Pairing) -> BrowserTab {
  person.open_tab("/matches/{pairing.id}")
}
