import test_tabs { BrowserTab, css }
import server/scenarios { wait }
import ../share/sample_games { blacked_out, brightest, rescued }
import ./main { play }
import ./helpers/accounts { joined }
import ./helpers/page { insert, news, on_bench, reading }
import ./helpers/pairing { make_moves, open_match, paired, watched }

with scenarios

test "two players take turns, and each sees only their own angles" with test_tabs {
  play(() => {
    pairing = paired()
    (ann, bo) = (open_match(pairing.one, pairing), open_match(pairing.two, pairing))
    expect news(ann) == "Your turn: You're Shade. Put the crystal out."
    expect news(bo) == "ann's turn: You're Glow. Keep the crystal bright."
    expect ann.texts(css(".who b")) == ["You", "bo"]
    expect bo.count(css(".slot")) == 0 and bo.is_disabled("Insert")

    insert(ann, 0, "In the beam")
    wait(2s)
    insert(bo, 90, "Before filter 1")
    wait(2s)
    expect reading(ann) == "0"
    insert(ann, 135, "Between filters 2 and 1")
    wait(2s)

    host = open_match(pairing.host, pairing)
    expect [ann, bo, host].map(tab => reading(tab)) == ["64", "64", "64"]
    expect [ann, bo, host].map(tab => on_bench(tab)) == ["? 135° 0°", "90° ? ?", "? ? ?"]
    expect [ann, bo, host].map(tab => tab.count(css(".bench .slats"))) == [2, 1, 0]
    expect ann.texts(css(".hand button")) == ["45°", "90°"]
    expect host.count(css(".hand, .slot, .passing")) == 0
  })
}

test "the eighth filter turns them all over, and then the sides swap" with test_tabs {
  play(() => {
    pairing = paired()
    make_moves(pairing, rescued[..7])
    (ann, bo) = (open_match(pairing.one, pairing), open_match(pairing.two, pairing))
    expect on_bench(ann) == "135° 0° ? ? 45° ? 90°"
    insert(bo, 135, "After filter 3")
    wait(2s)
    expect on_bench(ann) == "135° 0° 0° 45° 45° 90° 90° 135°" and on_bench(bo) == on_bench(ann)
    expect ann.texts(css(".passing")) == ["256", "128", "128", "64", "64", "32", "32"]
    expect ann.is_visible("Round 1 is over. Your rival finished with 16 units.")
    expect ann.texts(css(".finish")) == ["–", "16"]

    bo.click("On to round 2")
    expect news(bo) == "Your turn: Now you're Shade. Hold the finish under 16 to win."
    expect news(ann) == "bo's turn: Now you're Glow. Finish above 16 to win."
    expect bo.texts(css(".who small")) == ["Glow in round 2", "Shade in round 2"]
    expect on_bench(bo) == "" and reading(bo) == "256" and bo.count(css(".hand button")) == 4
  })
}

test "each player's card names the round that their finish comes from" with test_tabs {
  play(() => {
    pairing = paired()
    tab = open_match(each(pairing.one, pairing.host), pairing)
    expect cards(tab)
      == "Shade in round 1, –, Finish in round 2, Glow in round 1, –, Finish in round 1"
    make_moves(pairing, rescued + brightest)
    wait(2s)
    tab.click("Round 2")
    expect cards(tab)
      == "Glow in round 2, 32, Finish in round 2, Shade in round 2, 16, Finish in round 1"
  })
}

fn cards(tab: BrowserTab) -> Text { tab.texts(css(".who small, .score > *")).join(", ") }

test "a player who can no longer win is told what would draw" with test_tabs {
  (first_round, anns_goal, bos_goal) = each(
    (brightest, "Finish with a perfect 32 to draw.", "Hold the finish under 32 to win."),
    (blacked_out, "Finish with any light at all to win.", "Put the crystal out to draw."),
  )
  play(() => {
    pairing = paired()
    make_moves(pairing, first_round)
    expect news(open_match(pairing.one, pairing)).ends_with(anns_goal)
    expect news(open_match(pairing.two, pairing)).ends_with(bos_goal)
  })
}

test "each player is told who won, and by how much" with test_tabs {
  (second_round, anns_news, bos_news) = each(
    (brightest, "You won: 32 units to 16.", "Your rival won: 32 units to 16."),
    (blacked_out, "Your rival won: 16 units to 0.", "You won: 16 units to 0."),
    (rescued, "It's a draw: 16 units to 16.", "It's a draw: 16 units to 16."),
  )
  play(() => {
    pairing = paired()
    make_moves(pairing, rescued + second_round)
    expect news(open_match(pairing.one, pairing)) == anns_news
    expect news(open_match(pairing.two, pairing)) == bos_news
  })
}

test "a filter goes in once, whatever the network does" with test_tabs {
  play(() => {
    pairing = paired()
    ann = open_match(pairing.one, pairing)
    ann.set_network(each(:lost_request(1), :lost_reply(1), :repeat(5s)))
    insert(ann, 45, "In the beam")
    wait(45s)
    expect watched(pairing).board.move_count() == 1 and on_bench(ann) == "45°"
    expect not ann.screen().contains("has changed")
  })
}

test "a place that was picked is dropped if the stack grows meanwhile" with test_tabs {
  play(() => {
    pairing = paired()
    ann = open_match(pairing.one, pairing)
    ann.click("45° filter")
    ann.click("In the beam")
    make_moves(pairing, rescued[..2])
    wait(2s)
    expect on_bench(ann) == "0° ?" and ann.is_disabled("Insert")
  })
}

test "the turns list where each filter went and what it did, but not the rival's angles"
    with test_tabs {
  play(() => {
    pairing = paired()
    make_moves(pairing, rescued[..7])
    bo = open_match(pairing.two, pairing)
    expect bo.texts(css(".turn .heading")).join(", ")
      == "1. Shade, 2. Glow 0°, 3. Shade, 4. Glow 45°, 5. Shade, 6. Glow 90°, 7. Shade"
    expect bo.texts(css(".turn .place")).join(", ")
      == "alone, after 1, after 2, between 2 and 3, between 4 and 3, between 5 and 3, before 1"
    expect bo.texts(css(".turn .change")).join(", ")
      == "256 → 256, 256 → 256, 256 → 0, 0 → 64, 64 → 64, 64 → 64, 64 → 32"
  })
}

test "a player looks back at an earlier turn, until the next move comes" with test_tabs {
  play(() => {
    pairing = paired()
    make_moves(pairing, rescued[..5])
    ann = open_match(pairing.one, pairing)
    ann.click(css(".turns li:nth-child(3) button"))
    expect on_bench(ann) == "0° ? 90°" and reading(ann) == "0" and not ann.is_visible("Insert")
    make_moves(pairing, rescued[5..6])
    wait(2s)
    expect on_bench(ann) == "0° ? ? 45° ? 90°" and reading(ann) == "64"
  })
}

test "the clock runs down, and then the player who's waiting claims the win" with test_tabs {
  play(() => {
    pairing = paired()
    make_moves(pairing, rescued[..2])
    (ann, bo) = (open_match(pairing.one, pairing), open_match(pairing.two, pairing))
    expect bo.is_visible("5 min left")
    wait(270s)
    expect bo.is_visible("Under a minute") and not bo.is_visible("Claim the win")
    wait(35s)
    expect ann.is_visible("Time is up") and not ann.is_visible("Claim the win")
    bo.click("Claim the win")
    wait(2s)
    expect news(ann) == "Your rival won: You ran out of time." and not ann.is_visible("Insert")
  })
}

test "from an hour up, the clock shows whole hours" with test_tabs {
  play(() => {
    pairing = paired(:daily)
    ann = open_match(pairing.one, pairing)
    expect ann.is_visible("24 h left")
    wait(90m)
    expect ann.is_visible("22 h left")
  })
}

test "a player stops waiting for a rival who never played, and nobody scores" with test_tabs {
  play(() => {
    pairing = paired()
    bo = open_match(pairing.two, pairing)
    wait(6m)
    bo.click("Stop waiting")
    expect news(bo) == "No result: Your rival didn't play."
    bo.click("Standings")
    expect bo.is_visible("Nobody has finished a match yet.")
  })
}

test "resigning, declining and calling off are each offered to the right person" with test_tabs {
  (i, verb, outcome) = each(
    (0, "Resign", "Your rival won: You resigned."),
    (1, "Decline", "No result: Your rival didn't play."),
    (2, "Call off", "No result: The host called it off."),
  )
  play(() => {
    pairing = paired(:daily)
    make_moves(pairing, rescued[..1])
    tabs = [pairing.one, pairing.two, pairing.host, joined("cy")].map(it => open_match(it, pairing))
    expect tabs.count(tab => tab.is_visible(verb)) == 1 and tabs[i].is_visible("24 h left")
    tabs[i].click(verb)
    expect watched(pairing).ending is none
    tabs[i].click("{verb} the match")
    wait(2s)
    expect news(tabs[0]) == outcome
  })
}

test "after a match, a player gets back in line from its screen" with test_tabs {
  play(() => {
    pairing = paired()
    make_moves(pairing, rescued + rescued)
    ann = open_match(pairing.one, pairing)
    ann.click("Ask for another match")
    expect ann.is_visible("You're in line")
  })
}

test "the crystal and each turn's bar are drawn as bright as their figures" with test_tabs {
  play(() => {
    pairing = paired()
    make_moves(pairing, rescued)
    tab = open_match(pairing.host, pairing)
    tab.click("Round 1")
    for (turn, bar, glow) in [(2, "1", "1"), (3, "0", "0"), (8, "0.0625", "0.5")] {
      tab.click(css(".turns li:nth-child({turn}) button"))
      expect style_of(tab, ".turn[aria-pressed=true] .meter") == "--share:{bar}"
      expect style_of(tab, ".bench .crystal") == "--light:{glow}"
    }
  })
}

fn style_of(tab: BrowserTab, selector: Str) -> Text {
  (tab.attribute(css(selector), "style") else "").replace(" ", "").replace(";", "")
}
