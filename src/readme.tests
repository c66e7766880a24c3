// README.md's example, step by step.
import test_tabs { BrowserTab, css, open_tab }
import server/scenarios { wait }
import ./main { play }
import ./helpers/accounts { join_by_form, sign_in_by_form }
import ./helpers/page { column, news }

// Each plays these filters in turn, at the crystal's end.
fn play_round(shade: BrowserTab, glow: BrowserTab, angles: [Int]) {
  for degrees in angles {
    for tab in [shade, glow] {
      tab.click("{degrees}° filter")
      tab.click(css(".gap:has(+ .target) .slot"))
      tab.click("Insert")
      wait(2s)
    }
  }
}

test "a newcomer who follows README.md plays a whole match" with scenarios, test_tabs {
  set_time_limit(2m)
  play(() => {
    (admin, ann) = (open_tab("/"), open_tab("/", browser: "private"))
    sign_in_by_form(admin, "admin", "a-password")
    join_by_form(ann, "ann")
    ann.click("Ask for a match")
    for label in ["Host", "Choose Admin", "Choose ann", "Start the match", "Go to it"] {
      admin.click(label)
    }

    wait(2s)
    ann.click("Go to your match")
    play_round(admin, ann, [0, 45, 90, 135])
    for tab in [admin, ann] { tab.click("On to round 2") }
    play_round(ann, admin, [0, 90, 45, 135])
    expect news(ann) == "You won: 32 units to 0."
    ann.click("Standings")
    expect ann.texts(css("tbody b")) == ["ann", "Admin"] and column(ann, "Standings", 3) == "2,0"
  })
}
