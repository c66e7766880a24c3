import tasks
import server/scenarios { TestClient, anonymous, kill, start, wait }
import ../share/game { Finishes }
import ../share/sample_games { brightest, rescued }
import ../share/terms { Pace }
import ./hosting
import ./lobby
import ./main { play }
import ./matches
import ./helpers/accounts { joined }
import ./helpers/pairing { Pairing, make_moves, pair_by_name, paired, watched }

with scenarios

test "the sixteenth filter ends the match, and frees both players" {
  play(() => {
    pairing = paired()
    make_moves(pairing, rescued + brightest[..7])
    expect watched(pairing).ending is none
    make_moves(pairing, brightest[7..])
    expect watched(pairing).ending == :played_out(Finishes { one: 32, two: 16 })
    for player in [pairing.one, pairing.two] {
      expect player.send(Server.lobby.my_status()) == :free
      expect refusal(player, pairing.id, 16, rescued[0]) == "This match is over."
    }
  })
}

fn refusal(player: TestClient, id: Str, moves_seen: Int, move: Move) -> Text {
  player.send(Server.playing.place(id, moves_seen, move)) catch e { return e.message }
  "It was accepted."
}

test "a move that isn't allowed is refused with the reason" {
  play(() => {
    pairing = paired()
    Pairing { id, host, one: ann, two: bo } = pairing
    make_moves(pairing, rescued[..2])
    fair = rescued[2]
    expect refusal(bo, id, 2, fair) == "It isn't your turn."
    expect refusal(ann, id, 2, rescued[0]) == "You've already used that filter in this round."
    for gap in [-1, 3, Int.max_value()] {
      expect refusal(ann, id, 2, Move { ..fair, gap }) == "There's no such place in the stack."
    }

    expect refusal(ann, id, 0, fair) == "The stack has changed since you saw it. Take another look."
    expect refusal(ann, "another", 2, fair) == "There's no such match."
    expect refusal(host, id, 2, fair) == "You aren't playing in this match."
    expect refusal(joined("cy"), id, 2, fair) == "You aren't playing in this match."
    expect anonymous().send(Server.matches.show(id)) fails e and e.kind is :signed_out
    expect watched(pairing).board.move_count() == 2
  })
}

test "a player moves on two devices at once, and only one filter goes in" {
  play(() => {
    pairing = paired()

    // Bo ends the first round and begins the second, so both of these would be in turn.
    make_moves(pairing, rescued[..7])
    placing = Server.playing.place(pairing.id, 7, Move { angle: :deg135, gap: 0 })
    simulate(only: [], () => {
      replies = tasks.map_index(2, _ => pairing.two.post_call(placing))
      expect replies.count(reply => reply.status() == 200) == 1
    })

    expect watched(pairing).board.move_count() == 8
  })
}

test "a match goes on after a restart" {
  play(() => {
    pairing = paired()
    make_moves(pairing, rescued[..5])
    earlier = pairing.one.send(Server.matches.show(pairing.id))
    kill()
    start([])
    expect pairing.one.send(Server.matches.show(pairing.id)) == earlier
    make_moves(pairing, rescued[5..])
    expect watched(pairing).board.finish_of(:two) == 16
  })
}

test "a move is saved once, even if the server crashes or its disk fails" {
  set_time_limit(120s)
  play(() => {
    pairing = paired()
    same_call = pairing.one.with_header("idempotency-key", "first-move")
    placing = Server.playing.place(pairing.id, 0, rescued[0])
    _ = simulate(() => same_call.post_call(placing))
    same_call.send(placing)
    expect watched(pairing).board.move_count() == 1
  })
}

test "a player resigns, in or out of turn, and nobody else can do it for them" {
  play(() => {
    pairing = paired()
    make_moves(pairing, rescued[..each(2, 3)])
    resigning = Server.playing.resign(pairing.id)
    expect pairing.host.send(resigning) fails e and e.kind is :forbidden
    pairing.two.send(resigning)
    expect pairing.one.send(resigning) fails e and e.message == "This match is over."
    expect watched(pairing).ending == :resigned(:two)

    // The round never ended, so its filters stay face down.
    expect watched(pairing).board.first.turns.all(turn => turn.angle is none)
  })
}

test "a player can decline a match only until their first filter" {
  play(() => {
    pairing = paired()
    make_moves(pairing, rescued[..1])
    declining = Server.playing.decline(pairing.id)
    expect pairing.one.send(declining) fails e and e.message.contains("already placed a filter")
    pairing.two.send(declining)
    expect watched(pairing).ending == :did_not_play(:two)
  })
}

test "a win on time can be claimed once the move is overdue, and only by the one who's waiting" {
  (pace, allowed) = each((Pace.quick, 5m), (Pace.daily, 24h))
  play(() => {
    pairing = paired(pace)
    claiming = Server.playing.end_overdue(pairing.id)
    wait(4m)
    make_moves(pairing, rescued[..2])
    wait(allowed - 5s)
    expect pairing.two.send(claiming) fails e and e.message == "Your rival still has time to move."
    wait(5s)
    expect pairing.one.send(claiming) fails e and e.message.contains("It's your turn.")
    pairing.two.send(claiming)
    expect watched(pairing).ending == :timed_out(:one)
  })
}

test "someone who never placed a filter doesn't lose on time" {
  play(() => {
    pairing = paired()
    make_moves(pairing, rescued[..1])
    wait(5m)
    pairing.one.send(Server.playing.end_overdue(pairing.id))
    expect watched(pairing).ending == :did_not_play(:two)
  })
}

test "of a late move and a claim that cross, exactly one counts" {
  play(() => {
    pairing = paired()
    make_moves(pairing, rescued[..2])
    wait(6m)
    players = [pairing.one, pairing.two]
    sent = [Server.playing.place(pairing.id, 2, rescued[2]), Server.playing.end_overdue(pairing.id)]
    simulate(only: [], () => { _ = tasks.map_index(2, i => players[i].post_call(sent[i])) })
    shown = watched(pairing)
    expect (shown.board.move_count(), shown.ending) is (3, none) | (2, some(:timed_out(:one)))
  })
}

test "a host calls off other people's match, but not their own" {
  play(() => {
    pairing = paired()
    calling_off = Server.hosting.call_off(pairing.id)
    expect pairing.one.send(calling_off) fails e and e.kind is :forbidden
    pairing.host.send(calling_off)
    expect watched(pairing).ending == :called_off
    expect pairing.host.send(calling_off) fails e and e.message == "This match is over."

    own = pair_by_name(pairing.host, "admin", "ann")
    expect pairing.host.send(Server.hosting.call_off(own)) fails e
      and e.message == "You can't call off a match that you're playing in."
  })
}
