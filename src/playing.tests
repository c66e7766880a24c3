import tasks
import server/scenarios { TestClient, anonymous, kill, start }
import ../share/game { Finishes, seat_after }
import ../share/match_view { MatchView }
import ../share/round { brightest, rescued }
import ./account { joined }
import ./hosting { paired, Pairing }
import ./lobby
import ./main { play }
import ./matches

with scenarios

// The match as its host sees it.
pub fn watched(pairing: Pairing) -> MatchView { pairing.host.send(Server.matches.show(pairing.id)) }

// Has each move made by the player whose turn it is.
pub fn make_moves(pairing: Pairing, moves: [Move]) {
  made = watched(pairing).board.move_count()
  for i, move in moves {
    player = if seat_after(made + i) == :one { pairing.ann } else { pairing.bo }
    player.send(Server.playing.place(pairing.id, made + i, move))
  }
}

test "the sixteenth filter ends the match, and frees both players" {
  play(() => {
    pairing = paired()
    make_moves(pairing, rescued + brightest[..7])
    expect watched(pairing).ending is none
    make_moves(pairing, brightest[7..])
    expect watched(pairing).ending == :played_out(Finishes { one: 32, two: 16 })
    for player in [pairing.ann, pairing.bo] {
      expect player.send(Server.lobby.my_status()) == :free
      expect refusal(player, pairing.id, 16, rescued[0]) == "This match is over."
    }
  })
}

fn refusal(player: TestClient, id: Str, moves_seen: Int, move: Move) -> Text {
  player.send(Server.playing.place(id, moves_seen, move)) catch e { return e.message }
  "It was accepted."
}

test "a move that isn't allowed is refused with the reason" {
  play(() => {
    pairing = paired()
    Pairing { id, ann, bo, host } = pairing
    make_moves(pairing, rescued[..2])
    fair = rescued[2]
    expect refusal(bo, id, 2, fair) == "It isn't your turn."
    expect refusal(ann, id, 2, rescued[0]) == "You've already used that filter in this round."
    for gap in [-1, 3, Int.max_value()] {
      expect refusal(ann, id, 2, Move { ..fair, gap }) == "There's no such place in the stack."
    }

    expect refusal(ann, id, 0, fair) == "The stack has changed since you saw it. Take another look."
    expect refusal(ann, "another", 2, fair) == "There's no such match."
    expect refusal(host, id, 2, fair) == "You aren't playing in this match."
    expect refusal(joined("cy"), id, 2, fair) == "You aren't playing in this match."
    expect anonymous().send(Server.matches.show(id)) fails e and e.kind is :signed_out
    expect watched(pairing).board.move_count() == 2
  })
}

test "a player moves on two devices at once, and only one filter goes in" {
  play(() => {
    pairing = paired()

    // Bo ends the first round and begins the second, so both of these would be in turn.
    make_moves(pairing, rescued[..7])
    placing = Server.playing.place(pairing.id, 7, Move { angle: :deg135, gap: 0 })
    simulate(only: [], () => {
      replies = tasks.map_index(2, _ => pairing.bo.post_call(placing))
      expect replies.count(reply => reply.status() == 200) == 1
    })

    expect watched(pairing).board.move_count() == 8
  })
}

test "a match goes on after a restart" {
  play(() => {
    pairing = paired()
    make_moves(pairing, rescued[..5])
    earlier = pairing.ann.send(Server.matches.show(pairing.id))
    kill()
    start([])
    expect pairing.ann.send(Server.matches.show(pairing.id)) == earlier
    make_moves(pairing, rescued[5..])
    expect watched(pairing).board.finish_of(:two) == 16
  })
}

test "a move is saved once, even if the server crashes or its disk fails" {
  set_time_limit(120s)
  play(() => {
    pairing = paired()
    same_call = pairing.ann.with_header("idempotency-key", "first-move")
    placing = Server.playing.place(pairing.id, 0, rescued[0])
    _ = simulate(() => same_call.post_call(placing))
    same_call.send(placing)
    expect watched(pairing).board.move_count() == 1
  })
}
