// What a tab's title says of its player's match.
import test_tabs { BrowserTab }
import server/scenarios { wait }
import ../share/round { rescued }
import ./account { signed_in }
import ./heats { resign, start_heat, table_of }
import ./hosting { Pairing, pair_by_name }
import ./main { play }
import ./organizing { create_by_name, entered, four }
import ./people { invited }
import ./playing { make_moves }
import ./screens { for_hosts }
import ./tournaments { open_tournament }

with scenarios, test_tabs

// How each title begins, after the 30 seconds that a hidden tab may take.
fn titles_soon(tabs: [BrowserTab]) -> List<Text> {
  wait(30s)
  tabs.map(tab => Text(tab.title().cut_text(" · ").0))
}

test "a hidden tournament tab tells its entrant of their match, and whose turn it is" {
  play(() => {
    evening = entered(four)
    tabs = [evening.person("ann"), evening.person("di"), evening.host].map(
      person => open_tournament(person, evening)
    )
    for tab in tabs { tab.hide() }

    start_heat(evening)
    expect titles_soon(tabs) == ["Your turn", "You have a match", "Friday"]
    make_moves(table_of(evening, "ann"), rescued[..1])
    expect titles_soon(tabs) == ["You have a match", "Your turn", "Friday"]
    resign(evening, "di")
    wait(30s)
    expect tabs.all(tab => tab.title() == "Friday")
  })
}

test "every screen's title follows my match, hidden or not, until it ends or I'm signed out" {
  set_time_limit(10m)
  (address, is_hidden) = (each(for_hosts + ["/matches/OTHER"]), each(true, false))
  play(() => {
    ((ann, ann_id), (bo, _), host) = (invited("ann", :host), invited("bo"), signed_in("admin"))
    _ = invited("cy")
    last = pair_by_name(host, "ann", "bo")
    bo.send(Server.playing.resign(last))
    cup = create_by_name(host, "Friday", ["ann", "bo", "cy"])
    other = pair_by_name(host, "admin", "cy")
    tab = ann.open_tab(address.replace("ID", last).replace("CUP", cup).replace("OTHER", other))
    if is_hidden { tab.hide() }
    usual = tab.title()

    pairing = Pairing { id: pair_by_name(host, "ann", "bo"), host, ann, bo }
    expect titles_soon([tab]) == ["Your turn"]
    make_moves(pairing, rescued[..1])
    expect titles_soon([tab]) == ["You have a match"]
    bo.send(Server.playing.decline(pairing.id))
    wait(30s)
    expect tab.title() == usual

    _ = pair_by_name(host, "bo", "ann")
    expect titles_soon([tab]) == ["You have a match"]
    _ = host.send(Server.people.set_disabled(ann_id, true))
    wait(30s)
    expect tab.title() == "Sign in again"
  })
}
