import test_tabs { css }
import server/scenarios { wait }
import server/two_worlds
import ../share/sample_games { rescued }
import ./main { play }
import ./helpers/accounts { rename_each }
import ./helpers/evening { create_by_name }
import ./helpers/pairing { make_moves, open_match, paired }

with scenarios

const guess = Mark { round: 1, filter: 2, angle: :deg45 }

test "marks stay with their filter, and are judged when the round ends" with test_tabs {
  play(() => {
    pairing = paired()
    make_moves(pairing, rescued[..4])
    pairing.one.send(Server.pencil.set(pairing.id, guess, true))
    ann = open_match(pairing.one, pairing)
    ann.click("Pencil marks for filter 4")
    for degrees in [0, 135, 45, 0] { ann.click("Could be {degrees}°") }
    wait(1s)
    ann.reload()
    expect ann.texts(css(".guess")) == ["45?", "45/135?"]

    make_moves(pairing, rescued[4..] + rescued[..3])
    wait(2s)
    expect ann.texts(css(".guess")) == ["✗ 45", "✓ 45/135"]
    ann.click("On to round 2")
    expect ann.count(css(".guess")) == 0 and ann.count(css(".pencil")) == 2
  })
}

test "someone who's watching has no pencil" with test_tabs {
  play(() => {
    pairing = paired()
    make_moves(pairing, rescued[..2])
    expect open_match(pairing.host, pairing).count(css(".pencil")) == 0
    expect pairing.host.send(Server.pencil.set(pairing.id, guess, true)) fails e
      and e.kind is :forbidden
  })
}

test "nobody else can tell that a player has made a mark" {
  set_time_limit(5m)
  two_worlds.run(play, worlds => {
    pairing = paired()
    make_moves(pairing, rescued[..2])
    _ = worlds.secretly(
      owner: pairing.one,
      outsiders: [pairing.two, pairing.host],
      () => pairing.one.post_call(Server.pencil.set(pairing.id, guess, true)),
    )
    rename_each([pairing.two, pairing.host])
    _ = create_by_name(pairing.host, "Friday", ["admin", "ann", "bo"])
  })
}
