import test_tabs { css }
import server/scenarios
import ../share/sample_games { blacked_out, brightest, rescued }
import ./hosting
import ./main { play }
import ./playing
import ./helpers/accounts { joined }
import ./helpers/page { column }
import ./helpers/pairing { Pairing, make_moves, pair_by_name, paired }

with scenarios

test "the standings count each kind of result, and equal points share a rank" with test_tabs {
  play(() => {
    first = paired()
    Pairing { host, one: ann, two: bo, .. } = first
    cy = joined("cy")

    // Ann wins by 32 to 16, and then they draw at 0. Cy resigns to the admin, and to Bo.
    make_moves(first, rescued + brightest)
    make_moves(Pairing { ..first, id: pair_by_name(host, "ann", "bo") }, blacked_out + blacked_out)
    cy.send(Server.playing.resign(pair_by_name(host, "cy", "admin")))
    cy.send(Server.playing.resign(pair_by_name(host, "bo", "cy")))

    // None of these counts.
    host.send(Server.hosting.call_off(pair_by_name(host, "ann", "cy")))
    bo.send(Server.playing.decline(pair_by_name(host, "bo", "cy")))
    _ = pair_by_name(host, "ann", "bo")

    tab = ann.open_tab("/standings")
    expect tab.texts(css("tbody b")) == ["ann", "bo", "Admin", "cy"]
    expect column(tab, "Standings", 1) == "1,1,3,4" and column(tab, "Standings", 3) == "3,3,2,0"
    expect [4, 5, 6].map(number => column(tab, "Standings", number))
      == ["1,1,1,0", "1,1,0,0", "0,1,0,2"]
    expect column(tab, "Standings", 7) == "32,16,,"
    expect tab.texts(css("tbody tr:has(.badge) b")) == ["ann"]
  })
}

test "the standings are empty until a match has a result" with test_tabs {
  play(() => {
    expect paired().one.open_tab("/standings").is_visible("Nobody has finished a match yet.")
  })
}
