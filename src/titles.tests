// What a tab's title says of its player's match.
import test_tabs { BrowserTab }
import server/scenarios { wait }
import ../share/round { rescued }
import ./heats { resign, start_heat, table_of }
import ./main { play }
import ./organizing { entered, four }
import ./playing { make_moves }
import ./tournaments { open_tournament }

with scenarios, test_tabs

// How each title begins, after the 30 seconds that a hidden tab may take.
fn titles_soon(tabs: [BrowserTab]) -> List<Text> {
  wait(30s)
  tabs.map(tab => Text(tab.title().cut_text(" · ").0))
}

test "a hidden tournament tab tells its entrant of their match, and whose turn it is" {
  play(() => {
    evening = entered(four)
    tabs = [evening.person("ann"), evening.person("di"), evening.host].map(
      person => open_tournament(person, evening)
    )
    for tab in tabs { tab.hide() }

    start_heat(evening)
    expect titles_soon(tabs) == ["Your turn", "You have a match", "Friday"]
    make_moves(table_of(evening, "ann"), rescued[..1])
    expect titles_soon(tabs) == ["You have a match", "Your turn", "Friday"]
    resign(evening, "di")
    wait(30s)
    expect tabs.all(tab => tab.title() == "Friday")
  })
}
