import test_tabs { BrowserTab, css }
import server/scenarios { anonymous, wait }
import ./hosting
import ./main { play }
import ./helpers/accounts { joined, rename }
import ./helpers/evening {
  Evening, all_time, close_finish, create_by_name, entered, five, four, leave, open_tournament,
  play_through, ranks, resign, start_heat, stop, table_of, three, winners,
}
import ./helpers/page { fill_in, rows }

with scenarios

fn heat(tab: BrowserTab, number: Int) -> Text {
  tab.texts(css("[aria-label='Heat {number}'] :is(.name, .points, .state)")).join(" ")
}

test "five are ranked by points, then among equals, and then by strength" {
  set_time_limit(2m)
  play(() => {
    evening = entered(five)
    play_through(evening, close_finish)
    expect ranks(evening)
      == ["1. ann 5, 0, 18", "2. bo 4, 4, 16", "3. cy 4, 1, 17", "4. di 4, 1, 15", "5. ed 3, 0, 12"]
    expect winners(evening) == ["ann"]
    expect all_time(evening) == ["ann 2-1-1", "bo 2-0-2", "cy 1-2-1", "di 1-2-1", "ed 1-1-2"]
  })
}

const close_finish_grid: List<Text> = [
  "1. ann | – | 2 | 0 | 1 | 2",
  "2. bo | 0 | – | 2 | 2 | 0",
  "3. cy | 2 | 0 | – | 1 | 1",
  "4. di | 1 | 0 | 1 | – | 2",
  "5. ed | 0 | 2 | 1 | 0 | –",
]

test "the table, the grid and the heats fill in without a reload" with test_tabs {
  set_time_limit(2m)
  play(() => {
    evening = entered(five)
    tab = open_tournament(joined("flo"), evening)
    expect rows(tab, "Table")[4] == "1 | ed | 0 | 0 | 0" and tab.is_visible("Running, heat 1")
    expect heat(tab, 1) == "bo · ed · Waiting di · cy · Waiting"
    expect tab.texts(css(".sitting-out")) == five.map(name => "{name} sits out.")

    play_through(evening, close_finish)
    wait(2s)
    expect rows(tab, "Table") == [
      "1 | ann | 5 | 0 | 18",
      "2 | bo | 4 | 4 | 16",
      "3 | cy | 4 | 1 | 17",
      "4 | di | 4 | 1 | 15",
      "5 | ed | 3 | 0 | 12",
    ]
    expect rows(tab, "Results") == close_finish_grid
    expect heat(tab, 1) == "bo 0 ed 2 Played di 1 cy 1 Drawn" and tab.is_visible("ann won.")

    tab.click("di vs cy: Drawn")
    expect tab.is_visible("It's a draw")
  })
}

test "the grid follows the table's order, and not the order of entry" with test_tabs {
  set_time_limit(2m)
  play(() => {
    evening = entered(five.reversed())
    tab = open_tournament(evening.host, evening)
    expect rows(tab, "Results")[0] == "1. ann | – | · | · | · | ·"

    // A name moves an entrant among those who share a rank.
    rename(evening.person("ann"), "zoe")
    wait(2s)
    expect tab.texts(css(".row-name")) == ["1. bo", "2. cy", "3. di", "4. ed", "5. zoe"]
    expect tab.texts(css(".grid thead th")) == ["Entrant", "1", "2", "3", "4", "5"]
    rename(evening.person("ann"), "ann")

    play_through(evening, close_finish)
    wait(2s)
    expect rows(tab, "Results") == close_finish_grid
  })
}

test "forfeits look different from wins, and whoever has withdrawn is marked" with test_tabs {
  play(() => {
    evening = entered(four)
    tab = open_tournament(evening.person("bo"), evening)
    leave(evening, "ann")
    start_heat(evening)
    evening.host.send(Server.hosting.call_off(table_of(evening, "bo").id))
    wait(2s)
    expect heat(tab, 1) == "ann 0 F di 2 F Forfeit bo · cy · Called off"

    start_heat(evening)
    wait(2s)
    expect heat(tab, 1).ends_with("bo · cy · Playing")
    resign(evening, "cy")
    stop(evening)
    wait(2s)
    expect tab.texts(css(".entrant > *")) == ["bo", "You", "di", "ann", "Withdrawn", "cy"]
    expect rows(tab, "Results") == [
      "1. bo | – | · | · | 2",
      "2. di | · | – | 2 F | ·",
      "3. ann | · | 0 F | – | ·",
      "4. cy | 0 | · | · | –",
    ]
    expect tab.texts(css("table .won")) == ["2"] and heat(tab, 2).ends_with("Not played")
    expect tab.texts(css(".conclusion")) == ["A host stopped this tournament, so it has no winner."]
  })
}

test "a finished tournament names all its winners as they're called now" with test_tabs {
  play(() => {
    evening = entered(three)
    play_through(evening, ["ann beats bo", "bo beats cy", "cy beats ann"])
    rename(evening.person("bo"), "Bo Ray")
    expect open_tournament(evening.host, evening).is_visible("ann, Bo Ray and cy won.")
  })
}

test "the list has running tournaments first, and then the newest" with test_tabs {
  play(() => {
    tab = joined("flo").open_tab("/")
    tab.click("Tournaments")
    expect tab.is_visible("There hasn't been a tournament yet.")

    first = entered(three)
    later = ["Finished", "Newer", "Stopped"].map(title => Evening {
      ..first,
      id: create_by_name(first.host, title, three),
    })

    play_through(later[0], ["ann beats bo", "bo beats cy", "cy beats ann"])
    stop(later[2])
    start_heat(first)
    resign(first, "cy")
    wait(2s)
    expect tab.texts(css("tbody :is(a, .badge)")).join(" | ")
      == "Newer | Running, heat 1 | Friday | Running, heat 2 | Stopped | Stopped | Finished | Finished"
    tab.click("Friday")
    expect tab.address() == "/tournaments/{first.id}"
  })
}

test "a visitor is refused both the list and a tournament" with test_tabs {
  play(() => {
    evening = entered(three)
    expect anonymous().send(Server.tournaments.list()) fails e and e.kind is :signed_out
    tab = anonymous().open_tab(fill_in(each("/tournaments", "/tournaments/CUP"), cup: evening.id))
    expect not tab.screen().contains("Friday") and not tab.is_visible("Tournaments")
  })
}
