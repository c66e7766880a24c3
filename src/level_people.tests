// The order of people who are level.
import test_tabs { BrowserTab, css }
import server/scenarios { TestClient, wait }
import ./heats { play_through, resign }
import ./hosting { pair_by_name }
import ./main { play }
import ./names { rename }
import ./organizing { Evening, entered }
import ./tournaments { open_tournament }

with scenarios, test_tabs

// They're entered in this order, and their mailboxes are p0, p1 and so on.
fn entered_as(names: [Text]) -> Evening {
  evening = entered(List.filled_by(names.size, i => "p{i}"))
  var people = Map<Text, TestClient>()
  for i, name in names {
    rename(evening.person("p{i}"), name)
    people[name] = evening.person("p{i}")
  }

  Evening { ..evening, people }
}

// Each row's cell in this column of the table or the standings.
fn column(tab: BrowserTab, number: Int) -> Text {
  tab.texts(css("tr:has(b) > :nth-child({number})")).join("")
}

test "level people go by name in the table, the grid, the winners and the standings" {
  set_time_limit(5m)
  play(() => {
    in_order: List<Text> = ["ann", "Bo", "cy", "de Vries", "Émile", "Zed"]
    evening = entered_as(in_order.reversed())
    tab = open_tournament(evening.host, evening)
    expect tab.texts(css(".entrant b")) == in_order
    expect tab.texts(css(".row-name")).join(" ") == "1. ann 2. Bo 3. cy 4. de Vries 5. Émile 6. Zed"
    expect column(tab, 1) == "111111"

    play_through(evening, [])
    wait(2s)
    expect tab.is_visible("ann, Bo, cy, de Vries, Émile and Zed won.")
    for address in ["/tournaments/{evening.id}", "/standings"] {
      tab.visit(address)
      expect tab.texts(css("tbody b")) == in_order
      expect column(tab, 1) == "111111" and column(tab, 3) == "555555"
    }

    _ = pair_by_name(evening.host, "p0", "p5")
    resign(evening, "ann")
    wait(2s)
    expect tab.texts(css("tbody b")) == ["Zed", "ann", "Bo", "cy", "de Vries", "Émile"]
    expect column(tab, 1) == "122222"
  })
}
