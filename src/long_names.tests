// Whatever someone is called, each screen fits, and the numbers and buttons beside their name stay
// in view.
import test_tabs { BrowserTab, css }
import server/scenarios { wait }
import ./lobby
import ./main { play }
import ./matches
import ./playing
import ./helpers/accounts { invite, invited, joined, rename, signed_in }
import ./helpers/evening {
  Evening, create_by_name, entered, leave, open_tournament, resign, start_heat, table_of,
}
import ./helpers/page { ask_to_stop, fill_in, for_hosts, notices }
import ./helpers/pairing { pair_by_name }

with scenarios, test_tabs

// Whether there are `count` of these, and none has to be scrolled sideways to.
fn are_in_view(tab: BrowserTab, selector: Str, count: Int) -> Bool {
  (frame, boxes) = (tab.bounding_box(css("main > :first-child")), tab.bounding_boxes(css(selector)))
  boxes.size == count and boxes.all(box => {
    frame.x - 1.0 <= box.x and box.x + box.width <= frame.x + frame.width + 1.0
  })
}

const ranks_and_points = "tbody tr > :is(:nth-child(1), :nth-child(3))"
const choose_buttons = "tbody button"

test "a long name leaves the standings' points and the desk's buttons in view" {
  set_time_limit(10m)
  play(() => {
    ((maria, _), (bo, _), host) = (invited("maria"), invited("bo"), signed_in("admin"))
    rename(maria, "María del Carmen Fernández")
    bo.send(Server.playing.resign(pair_by_name(host, "maria", "bo")))
    (his, hers, desk) =
      (bo.open_tab("/standings"), maria.open_tab("/standings"), host.open_tab("/host"))
    his.resize(390, 800)
    expect his.texts(css(ranks_and_points)) == ["1", "2", "2", "0"]
    expect are_in_view(his, ranks_and_points, 4)

    longest = "W".repeat(100)
    rename(maria, longest)
    wait(3s)
    for width in [1200, 390] {
      for tab in [his, hers, desk] { tab.resize(width, 800) }
      expect are_in_view(his, ranks_and_points, 4) and are_in_view(hers, ranks_and_points, 4)
      expect are_in_view(desk, choose_buttons, 3)
    }

    for label in ["Choose {longest}", "Choose bo", "Start the match"] { desk.click(label) }
    expect host.send(Server.matches.under_way()).map(it => (it.one, it.two)) == [(longest, "bo")]
  })
}

// The fifth is one letter with 99 vowel signs, which has no place to break.
const awkward_names: List<Text> = [
  "W".repeat(100),
  "Wm ".repeat(33),
  "李".repeat(100),
  "ש".repeat(100),
  "क{"\u{93E}".repeat(99)}",
  "a{"\u{FDFD}".repeat(99)}",
]

// Each screen's numbers and buttons that have to stay in view, and how many there are.
const beside_names: List<(Text, Text, Int)> = [
  ("/standings", ranks_and_points, 4),
  ("/tournaments/CUP", ".ranks tbody tr > :not(:nth-child(2))", 12),
  ("/tournaments/CUP", ".grid .points, .heats .points", 15),
  ("/host", "{choose_buttons}, tbody tr > :nth-child(4)", 6),
]

test "no name moves or covers a rank, points or a Choose button, on any screen that has them" {
  set_time_limit(10m)
  width = each(360, 390, 800, 1200, 2560)
  play(() => {
    // Her address and her tournament's title are as awkward as her name.
    mailbox = "w".repeat(60)
    ((ann, _), (bo, _)) = (invited(mailbox, :host), invited("bo"))
    bo.send(Server.playing.resign(pair_by_name(ann, mailbox, "bo")))
    cup = create_by_name(ann, "W".repeat(60), [mailbox, "bo", "admin"])
    ann.send(Server.lobby.set_waiting(true))
    tab = ann.open_tab("/")
    tab.resize(width, 800)
    for name in awkward_names {
      rename(ann, name)
      for (address, selector, count) in beside_names {
        tab.visit(fill_in(address, cup: cup))
        expect are_in_view(tab, selector, count)
        expect not tab.overflows_horizontally(css("html, tbody tr > *"))
      }
    }
  })
}

test "a host can choose entrants with awkward names on a phone" {
  set_time_limit(10m)
  play(() => {
    for i, name in awkward_names { rename(invited("p{i}").0, name) }
    tab = signed_in("admin").open_tab("/tournaments/new")
    tab.resize(390, 800)
    for i in 0..awkward_names.size {
      tab.click("Entrants")
      expect are_in_view(tab, "[role=option]", 7 - i)
      tab.click(css("[role=option]", showing: "p{i}@example.com"))
    }

    expect tab.is_visible("6 chosen, of 3 to 16.") and not tab.overflows_horizontally(css("form"))
  })
}

test "a long name doesn't make a screen wider than a phone" {
  set_time_limit(10m)
  play(() => {
    name = "w".repeat(60)
    ((host, _), ann) = (invited(name, :admin), joined("ann"))
    id = pair_by_name(host, "ann", name)
    ann.send(Server.playing.resign(id))
    cup = create_by_name(host, name, ["admin", "ann", name])
    tab = each(host, signed_in("admin")).open_tab("/")
    tab.resize(360, 700)
    for address in for_hosts {
      tab.visit(fill_in(address, id, cup))
      expect not tab.overflows_horizontally(css("html"))
    }
  })
}

test "sixteen with long names don't make the page wider than a phone" {
  set_time_limit(10m)
  play(() => {
    names = List.filled_by(16, i => "{i}{"w".repeat(58)}")
    first = entered(names)
    evening = Evening { ..first, id: create_by_name(first.host, "W".repeat(60), names) }
    leave(evening, names[1])
    start_heat(evening)
    resign(evening, names[0])
    match_id = table_of(evening, names[2]).id

    tab = each(evening.host, evening.person(names[2])).open_tab("/")
    tab.resize(390, 800)
    for address in [
      "/",
      "/host",
      "/matches/{match_id}",
      "/tournaments",
      "/tournaments/{evening.id}",
    ] {
      tab.visit(address)
      expect not tab.overflows_horizontally(css("html"))
    }

    // The grid scrolls in its own box, but all three of the table's numbers are in view.
    strength = tab.bounding_box(css("table[aria-label='Table'] th:last-child"))
    expect strength.x + strength.width <= 390.0
  })
}

test "a confirmation that names sixteen long names can be read and accepted on a phone" {
  set_time_limit(10m)
  play(() => {
    names = List.filled_by(16, i => "{i}{"w".repeat(58)}")
    evening = entered(names)
    start_heat(evening)
    desk = open_tournament(evening.host, evening)
    desk.resize(390, 800)
    question = ask_to_stop(desk)
    expect question.starts_with("8 matches are going on") and names.all(it => question.contains(it))
    expect not desk.overflows_horizontally(css("dialog"))
    desk.click("Stop it")
    expect evening.shown().stage == :stopped
  })
}

test "a notice of many long names can be read and dismissed on a phone" {
  set_time_limit(10m)
  play(() => {
    (di, _) = invited("di", :admin)
    for i in 0..20 { invite(di, "{i}{"W".repeat(98)}", :host, mailbox: "p{i}") }

    office = signed_in("admin").open_tab("/people")
    office.resize(390, 800)
    office.click("Disable di@example.com")
    notice = css(".toasts [data-kind=warning]")
    expect office.bounding_box(notice).y >= 0.0 and not office.overflows_horizontally(notice)
    office.click("Dismiss")
    expect notices(office).is_empty()
  })
}
