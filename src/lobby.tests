import test_tabs { BrowserTab, css, open_tab }
import server/scenarios { TestClient, anonymous, wait }
import ../share/sample_games { brightest, rescued }
import ./hosting
import ./main { play }
import ./matches
import ./playing
import ./helpers/accounts { join_by_form, joined, signed_in }
import ./helpers/pairing { Pairing, make_moves, pair_by_name, paired }

with scenarios

test "a newcomer asks for a match, and changes their mind" with test_tabs {
  play(() => {
    tab = open_tab("/")
    join_by_form(tab, "ann")
    tab.click("Ask for a match")
    expect tab.is_visible("You're in line")
    wait(1s)
    tab.click("Leave the line")
    expect tab.is_visible("Ask for a match")
  })
}

test "asking twice keeps a player's place in line" {
  play(() => {
    ann = joined("ann")
    ann.send(Server.lobby.set_waiting(true))
    at_first = ann.send(Server.lobby.my_status())
    wait(1m)
    ann.send(Server.lobby.set_waiting(true))
    expect at_first is :waiting(_) and ann.send(Server.lobby.my_status()) == at_first
  })
}

test "a visitor can't ask for a match" {
  play(() => {
    expect anonymous().send(Server.lobby.set_waiting(true)) fails e and e.kind is :signed_out
  })
}

fn listed(tab: BrowserTab, list: Str) -> Text {
  tab.texts(
    css("[aria-label='{list}'] a, [aria-label='{list}'] .progress, [aria-label='{list}'] .badge")
  ).join(" | ")
}

test "the first screen lists a player's own matches apart from other people's" with test_tabs {
  play(() => {
    first = paired()
    make_moves(first, rescued + brightest)
    second = Pairing { ..first, id: pair_by_name(first.host, "ann", "bo") }
    make_moves(second, rescued + rescued[..2])

    (ann, cy) = (first.one.open_tab("/"), joined("cy").open_tab("/"))
    expect listed(ann, "Your matches")
      == "ann vs bo | Round 2, turn 3 | bo's turn | ann vs bo | 32–16 | You won"
    expect listed(cy, "Other tables")
      == "ann vs bo | Round 2, turn 3 | bo's turn | ann vs bo | 32–16 | ann won"
    expect listed(ann, "Other tables") == "" and cy.is_visible("You haven't played yet.")
    ann.click("Go to your match")
    expect ann.address() == "/matches/{second.id}"
  })
}

test "a player's older matches are on the next page" with test_tabs {
  play(() => {
    Pairing { id, host, one: ann, .. } = paired()
    ann.send(Server.playing.resign(id))
    call_off_eight(host, "bo", "ann")

    tab = ann.open_tab("/")
    expect tab.count(css(".progress")) == 8
    expect not listed(host.open_tab("/"), "Other tables").contains("resigned")
    tab.click("Older")
    expect listed(tab, "Your matches") == "ann vs bo | You resigned | Your rival won"
  })
}

fn call_off_eight(host: TestClient, one: Str, two: Str) {
  for _ in 0..8 {
    host.send(Server.hosting.call_off(pair_by_name(host, one, two)))
  }
}

test "a slow match is listed first when it ends, though many began after it" with test_tabs {
  play(() => {
    (slow, _, _) = (paired(:daily), joined("cy"), joined("di"))
    call_off_eight(slow.host, "cy", "di")
    wait(1h)
    slow.one.send(Server.playing.resign(slow.id))
    expect listed(slow.host.open_tab("/"), "Other tables").starts_with("ann vs bo | ann resigned")
  })
}

test "a player's own matches don't crowd out other people's" with test_tabs {
  play(() => {
    (theirs, cy, _) = (paired(), joined("cy"), joined("di"))
    theirs.one.send(Server.playing.resign(theirs.id))
    call_off_eight(theirs.host, "cy", "di")
    expect listed(cy.open_tab("/"), "Other tables") == "ann vs bo | ann resigned | bo won"
  })
}

type TableNumber = Int where 0 <= it <= 2

// Each step starts a match at one of three tables, or ends the one that's going on there.
test "each list has the right matches, in whatever order they begin and end" (
  steps: [TableNumber; 40],
) {
  set_time_limit(120s)
  play(() => {
    (host, tables) = (signed_in("admin"), [("ann", "bo"), ("cy", "di"), ("ed", "flo")])
    players = tables.map(names => joined(names.0))
    for names in tables { _ = joined(names.1) }

    // These have each match's table and id, with the latest first.
    var begun = List<(Int, Text)>(), ended = List<(Int, Text)>()
    for table in steps {
      wait(1s)
      if begun.first_where(it => it.0 == table and not ended.has(it)) is some(going) {
        players[table].send(Server.playing.resign(going.1))
        ended.insert(0, going)
      } else {
        begun.insert(0, (table, pair_by_name(host, tables[table].0, tables[table].1)))
      }
    }

    for table, player in players {
      expect player.send(Server.matches.under_way()).map(it => it.id)
        == begun.filter(it => not ended.has(it)).map(it => it.1)
      expect player.send(Server.matches.mine(none)).items.map(it => it.id)
        == first_eight_ids(begun.filter(it => it.0 == table))
      expect player.send(Server.matches.lately_ended()).map(it => it.id)
        == first_eight_ids(ended.filter(it => it.0 != table))
    }
  })
}

fn first_eight_ids(found: [(Int, Text)]) -> List<Text> {
  found[..min(8, found.size)].map(it => it.1)
}
