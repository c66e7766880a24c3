import test_tabs { css, open_tab }
import server/scenarios
import ./main { play }
import ./helpers/page { insert, reading }

with scenarios

test "the first screen shows a third filter relighting a dark crystal" with test_tabs {
  play(() => {
    tab = open_tab("/")
    expect reading(tab) == "0"
    tab.click("Slip one between them")
    expect reading(tab) == "64"
  })
}

test "a visitor solves the four lessons" with test_tabs {
  play(() => {
    tab = open_tab("/learn")
    expect tab.texts(css(".pairs small"))
      == ["passes all: 256", "passes half: 128", "passes none: 0"]
    insert(tab, 90, "After filter 1")
    expect reading(tab) == "0"

    tab.click("Next lesson")
    insert(tab, 45, "Between filters 1 and 2")
    expect tab.texts(css(".angle")) == ["0°", "45°", "90°"]
    expect tab.texts(css(".passing")) == ["256", "128"] and reading(tab) == "64"
    expect tab.attribute(css(".piece.side-glow .slats"), "transform") == "rotate(45)"

    tab.click("Next lesson")
    insert(tab, 90, "After filter 3")
    tab.click("Next lesson")
    expect tab.texts(css(".angle")) == ["0°", "45°", "face down"]
    insert(tab, 90, "Between filters 2 and 3")
    expect tab.texts(css(".angle")) == ["0°", "45°", "90°", "135°"] and reading(tab) == "32"
  })
}

test "a wrong answer can be tried again" with test_tabs {
  play(() => {
    tab = open_tab("/learn")
    insert(tab, 45, "Before filter 1")
    expect tab.is_visible("That leaves 128 units, and you can get 0.")
    tab.click("Try again")
    expect reading(tab) == "256" and tab.is_disabled("Insert")
  })
}
