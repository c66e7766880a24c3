// What a tab's title and its notice say of its player's match.
import test_tabs { BrowserTab, css }
import server/scenarios { kill, start, wait }
import ../share/sample_games { rescued }
import ./main { play }
import ./people
import ./playing
import ./helpers/accounts { invited, signed_in }
import ./helpers/evening {
  create_by_name, entered, four, open_tournament, resign, start_heat, table_of, under_way,
}
import ./helpers/page { fill_in, for_anyone, for_hosts }
import ./helpers/pairing { Pairing, make_moves, open_match, pair_by_name, paired }

with scenarios, test_tabs

// How each title begins, after the 30 seconds that a hidden tab may take.
fn titles_soon(tabs: [BrowserTab]) -> List<Text> {
  wait(30s)
  tabs.map(tab => Text(tab.title().cut_text(" · ").0))
}

test "a tab in the background says in its title when the turn comes" {
  play(() => {
    pairing = paired()
    bo = open_match(pairing.two, pairing)
    bo.hide()
    make_moves(pairing, rescued[..1])
    wait(61s)
    expect bo.title() == "Your turn · ann vs bo"
  })
}

test "a hidden tournament tab tells its entrant of their match, and whose turn it is" {
  play(() => {
    evening = entered(four)
    tabs = [evening.person("ann"), evening.person("di"), evening.host].map(
      person => open_tournament(person, evening)
    )
    for tab in tabs { tab.hide() }

    start_heat(evening)
    expect titles_soon(tabs) == ["Your turn", "You have a match", "Friday"]
    make_moves(table_of(evening, "ann"), rescued[..1])
    expect titles_soon(tabs) == ["You have a match", "Your turn", "Friday"]
    resign(evening, "di")
    wait(30s)
    expect tabs.all(tab => tab.title() == "Friday")
  })
}

test "the tab of a match that has ended tells of the next heat's" {
  play(() => {
    evening = entered(four)
    start_heat(evening)
    tab = open_match(evening.person("ann"), table_of(evening, "ann"))
    tab.hide()
    for loser in ["di", "cy"] { resign(evening, loser) }
    wait(30s)
    expect tab.title() == "You won · ann vs di"

    start_heat(evening)
    expect under_way(evening).has("cy vs ann") and titles_soon([tab]) == ["You have a match"]
  })
}

test "someone who practices while they wait is told, and nothing is said once they're disabled" {
  play(() => {
    ((ed, ed_id), _, host) = (invited("ed"), invited("bo"), signed_in("admin"))
    tab = ed.open_tab("/")
    tab.click("Ask for a match")
    tab.click("Practice while you wait")
    tab.hide()
    table = ed.open_tab("/matches/{pair_by_name(host, "ed", "bo")}", browser: "phone")
    table.hide()
    expect titles_soon([tab, table]) == ["Your turn", "Your turn"]
    _ = host.send(Server.people.set_disabled(ed_id, true))
    expect titles_soon([tab, table]) == ["Practice", "Sign in again"]
  })
}

test "a match's own screen keeps its title, and the others tell of it as I move between them" {
  play(() => {
    tab = paired().two.open_tab("/")
    expect tab.title() == "You have a match · Between the Filters"
    tab.click("Go to your match")
    expect tab.title() == "ann's turn · ann vs bo"
    for label in ["Practice", "Standings", "Your account"] {
      tab.click(label)
      expect tab.title() == "You have a match · Between the Filters"
    }
  })
}

test "a notice tells of my match on every screen but its own and the first" {
  play(() => {
    (pairing, _, _) = (paired(), invited("cy"), invited("di"))
    other = pair_by_name(pairing.host, "cy", "di")
    tab = pairing.one.open_tab("/")
    screens: List<(Text, Bool, Text)> = [
      ("/standings", true, "Your turn · Between the Filters"),
      ("/matches/{other}", true, "Your turn · Between the Filters"),
      ("/", false, "Your turn · Between the Filters"),
      ("/matches/{pairing.id}", false, "Your turn · ann vs bo"),

      // This is an error page, whose address only ends like the match's.
      ("/tournaments/{pairing.id}", false, "Your turn · Between the Filters"),
    ]
    for (address, has_notice, title) in screens {
      tab.visit(address)
      expect tab.screen().contains("You have a match to play.") == has_notice
      expect tab.title() == title
    }
  })
}

test "the notice comes and goes as I move between screens, and goes when the match ends" {
  play(() => {
    pairing = paired()
    tab = pairing.one.open_tab("/")
    steps = [
      ("Standings", 1), ("Learn", 1), ("Play", 0), ("Learn", 1), ("Go to it", 0), ("Learn", 1),
    ]
    for (label, notices) in steps {
      tab.click(label)
      wait(1s)
      expect tab.count(css(".toasts [data-kind=info]", showing: "You have a match to play."))
        == notices
    }

    pairing.two.send(Server.playing.decline(pairing.id))
    wait(2s)
    expect not tab.screen().contains("You have a match to play.")
  })
}

test "signing out in one tab takes my match out of every tab's title" {
  play(() => {
    pairing = paired()
    hidden = [open_match(pairing.one, pairing), pairing.one.open_tab("/learn")]
    for tab in hidden { tab.hide() }
    expect titles_soon(hidden) == ["Your turn", "Your turn"]
    pairing.one.open_tab("/").click("Sign out")
    wait(30s)
    expect hidden.map(tab => tab.title()) == ["Between the Filters", "How to play"]
  })
}

test "a hidden tab catches up after the network or the server has been down" {
  is_restart = each(false, true)
  play(() => {
    pairing = paired(:daily)
    tab = pairing.two.open_tab("/learn")
    tab.hide()
    if is_restart { kill() } else { tab.set_network(:offline) }
    wait(3m)
    if is_restart { start([]) } else { tab.set_network(:ok) }
    make_moves(pairing, rescued[..1])
    expect titles_soon([tab]) == ["Your turn"]
  })
}

test "every screen's title follows my match, hidden or not, until it ends or I'm signed out" {
  set_time_limit(10m)
  (address, is_hidden) = (each(for_hosts + ["/matches/OTHER"]), each(true, false))
  play(() => {
    ((ann, ann_id), (bo, _), host) = (invited("ann", :host), invited("bo"), signed_in("admin"))
    _ = invited("cy")
    last = pair_by_name(host, "ann", "bo")
    bo.send(Server.playing.resign(last))
    cup = create_by_name(host, "Friday", ["ann", "bo", "cy"])
    other = pair_by_name(host, "admin", "cy")
    tab = ann.open_tab(fill_in(address, last, cup).replace("OTHER", other))
    if is_hidden { tab.hide() }
    usual = tab.title()

    pairing = Pairing { id: pair_by_name(host, "ann", "bo"), host, one: ann, two: bo }
    expect titles_soon([tab]) == ["Your turn"]
    make_moves(pairing, rescued[..1])
    expect titles_soon([tab]) == ["You have a match"]
    bo.send(Server.playing.decline(pairing.id))
    wait(30s)
    expect tab.title() == usual

    _ = pair_by_name(host, "bo", "ann")
    expect titles_soon([tab]) == ["You have a match"]
    _ = host.send(Server.people.set_disabled(ann_id, true))
    wait(30s)

    // A screen that visitors may use can carry on as a visitor's.
    expect tab.title() == "Sign in again" or (for_anyone.has(address) and tab.title() == usual)
  })
}
