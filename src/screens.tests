// Getting around the page.
import test_tabs { css }
import server/scenarios { anonymous }
import ../share/sample_games { rescued }
import ./main { play }
import ./helpers/accounts { joined, signed_in }
import ./helpers/evening { create_by_name }
import ./helpers/page { fill_in, for_anyone, for_hosts, for_players }
import ./helpers/pairing { make_moves, open_match, paired }

with scenarios

test "Play, in the top bar, leads to the first screen" with test_tabs {
  play(() => {
    tab = joined("ann").open_tab("/learn")
    tab.click("Play")
    expect tab.address() == "/" and tab.is_visible("Ready to play?")
  })
}

test "every link on every screen leads to a screen that its reader may see" with test_tabs {
  set_time_limit(10m)
  (who, addresses) = each((0, for_anyone), (1, for_players), (2, for_hosts))
  play(() => {
    pairing = paired()
    make_moves(pairing, rescued[..2])
    cup = create_by_name(pairing.host, "Friday", ["admin", "ann", "bo"])
    tab = [anonymous(), pairing.one, pairing.host][who].open_tab("/")
    for address in addresses.map(it => fill_in(it, pairing.id, cup)) {
      tab.visit(address)
      for label in tab.texts(css("a")) {
        link = css("a", text: label)
        destination = tab.attribute(link, "href")
        tab.click(link)
        expect tab.address() == destination and not tab.is_visible("Back to the game")
        tab.visit(address)
      }

      expect tab.is_visible("Back to the game") == (address == "/nowhere")
    }
  })
}

test "on a phone, the crystal's reading is in view wherever a place in the beam is" with test_tabs {
  set_time_limit(10m)
  (placed, reading) = each((5, "64"), (7, "32"))
  play(() => {
    pairing = paired()
    make_moves(pairing, rescued[..placed])
    tab = open_match(pairing.two, pairing)
    tab.resize(390, 800)
    tab.click("135° filter")
    expect tab.texts(css(".gauge b")) == [reading]

    // The page shows between its two bars.
    top = tab.bounding_box(css(".shell > header")).height
    bottom = tab.bounding_box(css(".shell nav")).y
    for _ in 0..12 {
      gauge = tab.bounding_box(css(".gauge"))
      expect top <= gauge.y and gauge.y + gauge.height <= bottom
      tab.scroll_by(css(".gauge"), 0.0, 80.0)
    }

    // That scrolled past the first place, and as far as the last.
    places = tab.bounding_boxes(css(".slot"))
    expect places[0].y < top and places[placed].y < tab.bounding_box(css(".tray")).y
  })
}

test "a host's top bar fits on one line on a tablet" with test_tabs {
  set_time_limit(10m)
  play(() => {
    tab = signed_in("admin").open_tab("/")
    for width in [769, 1057] {
      tab.resize(width, 400)
      expect not tab.overflows_horizontally(css("html"))
      expect tab.bounding_box(css(".brand")).height < 40.0
    }
  })
}
