// Whatever someone is called, the numbers and buttons beside their name stay in view.
import test_tabs { BrowserTab, css }
import server/scenarios { wait }
import ./lobby
import ./main { play }
import ./matches
import ./playing
import ./helpers/accounts { invited, rename, signed_in }
import ./helpers/evening { create_by_name }
import ./helpers/page { fill_in }
import ./helpers/pairing { pair_by_name }

with scenarios, test_tabs

// Whether there are `count` of these, and none has to be scrolled sideways to.
fn are_in_view(tab: BrowserTab, selector: Str, count: Int) -> Bool {
  (frame, boxes) = (tab.bounding_box(css("main > :first-child")), tab.bounding_boxes(css(selector)))
  boxes.size == count and boxes.all(box => {
    frame.x - 1.0 <= box.x and box.x + box.width <= frame.x + frame.width + 1.0
  })
}

const ranks_and_points = "tbody tr > :is(:nth-child(1), :nth-child(3))"
const choose_buttons = "tbody button"

test "a long name leaves the standings' points and the desk's buttons in view" {
  set_time_limit(10m)
  play(() => {
    ((maria, _), (bo, _), host) = (invited("maria"), invited("bo"), signed_in("admin"))
    rename(maria, "María del Carmen Fernández")
    bo.send(Server.playing.resign(pair_by_name(host, "maria", "bo")))
    (his, hers, desk) =
      (bo.open_tab("/standings"), maria.open_tab("/standings"), host.open_tab("/host"))
    his.resize(390, 800)
    expect his.texts(css(ranks_and_points)) == ["1", "2", "2", "0"]
    expect are_in_view(his, ranks_and_points, 4)

    longest = "W".repeat(100)
    rename(maria, longest)
    wait(3s)
    for width in [1200, 390] {
      for tab in [his, hers, desk] { tab.resize(width, 800) }
      expect are_in_view(his, ranks_and_points, 4) and are_in_view(hers, ranks_and_points, 4)
      expect are_in_view(desk, choose_buttons, 3)
    }

    for label in ["Choose {longest}", "Choose bo", "Start the match"] { desk.click(label) }
    expect host.send(Server.matches.under_way()).map(it => (it.one, it.two)) == [(longest, "bo")]
  })
}

// The fifth is one letter with 99 vowel signs, which has no place to break.
const awkward_names: List<Text> = [
  "W".repeat(100),
  "Wm ".repeat(33),
  "李".repeat(100),
  "ש".repeat(100),
  "क{"\u{93E}".repeat(99)}",
  "a{"\u{FDFD}".repeat(99)}",
]

// Each screen's numbers and buttons that have to stay in view, and how many there are.
const beside_names: List<(Text, Text, Int)> = [
  ("/standings", ranks_and_points, 4),
  ("/tournaments/CUP", ".ranks tbody tr > :not(:nth-child(2))", 12),
  ("/tournaments/CUP", ".grid .points, .heats .points", 15),
  ("/host", "{choose_buttons}, tbody tr > :nth-child(4)", 6),
]

test "no name moves or covers a rank, points or a Choose button, on any screen that has them" {
  set_time_limit(10m)
  width = each(360, 390, 800, 1200, 2560)
  play(() => {
    // Her address and her tournament's title are as awkward as her name.
    mailbox = "w".repeat(60)
    ((ann, _), (bo, _)) = (invited(mailbox, :host), invited("bo"))
    bo.send(Server.playing.resign(pair_by_name(ann, mailbox, "bo")))
    cup = create_by_name(ann, "W".repeat(60), [mailbox, "bo", "admin"])
    ann.send(Server.lobby.set_waiting(true))
    tab = ann.open_tab("/")
    tab.resize(width, 800)
    for name in awkward_names {
      rename(ann, name)
      for (address, selector, count) in beside_names {
        tab.visit(fill_in(address, cup: cup))
        expect are_in_view(tab, selector, count)
        expect not tab.overflows_horizontally(css("html, tbody tr > *"))
      }
    }
  })
}

test "a host can choose entrants with awkward names on a phone" {
  set_time_limit(10m)
  play(() => {
    for i, name in awkward_names { rename(invited("p{i}").0, name) }
    tab = signed_in("admin").open_tab("/tournaments/new")
    tab.resize(390, 800)
    for i in 0..awkward_names.size {
      tab.click("Entrants")
      expect are_in_view(tab, "[role=option]", 7 - i)
      tab.click(css("[role=option]", showing: "p{i}@example.com"))
    }

    expect tab.is_visible("6 chosen, of 3 to 16.") and not tab.overflows_horizontally(css("form"))
  })
}
