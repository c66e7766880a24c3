// What a restart does to the clocks.
import test_tabs
import server/scenarios { kill, start, wait }
import ../share/round { rescued }
import ./hosting { paired, Pairing }
import ./main { play }
import ./matches { open_match }
import ./playing { make_moves, watched }

with scenarios

// Bo tries to end the match because Ann is late.
fn bo_can_claim(pairing: Pairing) -> Bool {
  pairing.bo.send(Server.playing.end_overdue(pairing.id)) catch e {
    expect e.message == "Your rival still has time to move."
    return false
  }

  true
}

test "after six minutes of outage, the player to move has five more" with test_tabs {
  play(() => {
    pairing = paired()
    make_moves(pairing, rescued[..2])
    wait(1m)
    kill()
    wait(6m)
    start([])
    expect not bo_can_claim(pairing)
  })
}
