// What a restart does to the clocks.
import test_tabs
import server/scenarios { kill, set_disk_fault, start, wait }
import ../share/sample_games { rescued }
import ../share/terms { Ending }
import ./main { play }
import ./matches
import ./playing
import ./helpers/pairing { Pairing, make_moves, open_match, paired, watched }

with scenarios

// Bo tries to end the match because Ann is late.
fn bo_can_claim(pairing: Pairing) -> Bool {
  pairing.two.send(Server.playing.end_overdue(pairing.id)) catch e {
    expect e.message == "Your rival still has time to move."
    return false
  }

  true
}

fn minutes_left(pairing: Pairing) -> Int {
  pairing.host.send(Server.matches.minutes_left(pairing.id))
}

fn stop_for(outage: Duration) {
  kill()
  wait(outage)
  start([])
}

test "after six minutes of outage, the player to move has five more" {
  play(() => {
    pairing = paired()
    make_moves(pairing, rescued[..2])
    wait(1m)
    stop_for(6m)
    expect not bo_can_claim(pairing)
    wait(299s)
    expect not bo_can_claim(pairing)
    wait(1s)
    expect bo_can_claim(pairing) and watched(pairing).ending == :timed_out(:one)
  })
}

test "everyone's clock shows the grace, even on a screen that stayed open" with test_tabs {
  set_time_limit(5m)
  play(() => {
    pairing = paired()
    make_moves(pairing, rescued[..2])
    tabs = [pairing.one, pairing.two, pairing.host].map(it => open_match(it, pairing))
    wait(each(1m, 6m))
    stop_for(6m)
    expect open_match(pairing.two, pairing).is_visible("5 min left")
    wait(45s)
    expect tabs.all(tab => tab.is_visible("5 min left") and not tab.is_visible("Claim the win"))
  })
}

test "a move during the grace gives the rival their usual time" {
  play(() => {
    pairing = paired()
    make_moves(pairing, rescued[..2])
    stop_for(7m)
    wait(2m)
    make_moves(pairing, rescued[2..3])
    claiming = Server.playing.end_overdue(pairing.id)
    wait(299s)
    expect pairing.one.send(claiming) fails e and e.message == "Your rival still has time to move."
    wait(1s)
    pairing.one.send(claiming)
    expect watched(pairing).ending == :timed_out(:two)
  })
}

test "a 24-hour match has 12 hours of grace, which never brings a deadline forward" {
  play(() => {
    pairing = paired(:daily)
    make_moves(pairing, rescued[..2])
    stop_for(1h)
    expect minutes_left(pairing) == 23 * 60
    stop_for(22h)
    expect minutes_left(pairing) == 12 * 60
    wait(12h - 1s)
    expect not bo_can_claim(pairing)
    wait(1s)
    expect bo_can_claim(pairing)
  })
}

test "the grace covers a move that was overdue, even a first one, but not a match that has ended" {
  (made, ending) = each((2, Ending.timed_out(:one)), (0, Ending.did_not_play(:one)))
  play(() => {
    pairing = paired()
    make_moves(pairing, rescued[..made])
    wait(8m)
    expect minutes_left(pairing) == 0
    stop_for(1s)
    expect minutes_left(pairing) == 5 and not bo_can_claim(pairing)
    wait(5m)
    expect bo_can_claim(pairing)

    ended = watched(pairing)
    stop_for(1s)
    expect ended.ending == ending and watched(pairing) == ended
  })
}

test "a server whose disk is full still starts, and gives the grace" {
  play(() => {
    pairing = paired()
    set_disk_fault(:full)
    stop_for(6m)
    expect minutes_left(pairing) == 5
  })
}
