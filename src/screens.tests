// Getting around the page.
import test_tabs
import server/scenarios
import ./account { joined }
import ./main { play }

with scenarios

test "Play, in the top bar, leads to the first screen" with test_tabs {
  play(() => {
    tab = joined("ann").open_tab("/learn")
    tab.click("Play")
    expect tab.address() == "/" and tab.is_visible("Ready to play?")
  })
}
