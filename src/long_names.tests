// Whatever someone is called, the numbers and buttons beside their name stay in view.
import test_tabs { BrowserTab, css }
import server/scenarios { wait }
import ./account { signed_in }
import ./hosting { pair_by_name }
import ./main { play }
import ./matches
import ./names { rename }
import ./people { invited }
import ./playing

with scenarios, test_tabs

// Whether there are `count` of these, and none has to be scrolled sideways to.
fn are_in_view(tab: BrowserTab, selector: Str, count: Int) -> Bool {
  (frame, boxes) = (tab.bounding_box(css("main > :first-child")), tab.bounding_boxes(css(selector)))
  boxes.size == count and boxes.all(box => {
    frame.x - 1.0 <= box.x and box.x + box.width <= frame.x + frame.width + 1.0
  })
}

const ranks_and_points = "tbody tr > :is(:nth-child(1), :nth-child(3))"
const choose_buttons = "tbody button"

test "a long name leaves the standings' points and the desk's buttons in view" {
  set_time_limit(10m)
  play(() => {
    ((maria, _), (bo, _), host) = (invited("maria"), invited("bo"), signed_in("admin"))
    rename(maria, "María del Carmen Fernández")
    bo.send(Server.playing.resign(pair_by_name(host, "maria", "bo")))
    (his, hers, desk) =
      (bo.open_tab("/standings"), maria.open_tab("/standings"), host.open_tab("/host"))
    his.resize(390, 800)
    expect his.texts(css(ranks_and_points)) == ["1", "2", "2", "0"]
    expect are_in_view(his, ranks_and_points, 4)

    longest = "W".repeat(100)
    rename(maria, longest)
    wait(3s)
    for width in [1200, 390] {
      for tab in [his, hers, desk] { tab.resize(width, 800) }
      expect are_in_view(his, ranks_and_points, 4) and are_in_view(hers, ranks_and_points, 4)
      expect are_in_view(desk, choose_buttons, 3)
    }

    for label in ["Choose {longest}", "Choose bo", "Start the match"] { desk.click(label) }
    expect host.send(Server.matches.under_way()).map(it => (it.one, it.two)) == [(longest, "bo")]
  })
}
