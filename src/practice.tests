import test_tabs { BrowserTab, css, open_tab }
import server/scenarios { wait }
import ./main { play }
import ./helpers/accounts { joined }
import ./helpers/page { insert, news, on_bench, reading }

with scenarios

fn play_round(tab: BrowserTab) {
  for placed, degrees in [0, 45, 90, 135] {
    wait(3s)
    expect tab.count(css(".bench .slats")) == placed
    tab.click("{degrees}° filter")
    tab.click(css(".source + .gap .slot"))
    tab.click("Insert")
  }

  wait(3s)
  expect tab.count(css(".bench .slats")) == 8
}

test "a visitor plays a whole match with the computer, and then starts on the other side"
    with test_tabs {
  play(() => {
    tab = open_tab("/practice")
    play_round(tab)
    theirs = reading(tab)
    tab.click("On to round 2")
    play_round(tab)
    expect tab.texts(css(".finish")) == [reading(tab), theirs] and news(tab).contains("units to")

    tab.click("New game")
    wait(3s)
    expect news(tab) == "Your turn: You're Glow. Keep the crystal bright." and on_bench(tab) == "?"
  })
}

test "a practice game outlasts a look at the lessons, but not a reload" with test_tabs {
  play(() => {
    tab = joined("ann").open_tab("/practice")
    insert(tab, 45, "In the beam")
    wait(3s)
    stack = on_bench(tab)
    expect stack is "45° ?" | "? 45°"
    for label in ["Learn", "Practice"] { tab.click(label) }
    expect on_bench(tab) == stack
    tab.reload()
    expect on_bench(tab) == ""
  })
}
