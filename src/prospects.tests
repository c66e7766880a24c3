import test_tabs { BrowserTab, css }
import server/scenarios { wait }
import ./main { play }
import ./helpers/evening {
  Evening, create_by_name, entered, four, leave, resign, start_heat, stop, table_of, three,
}
import ./helpers/pairing { open_match, pair_by_name }

with scenarios

fn outlook(tab: BrowserTab) -> Text {
  wait(2s)
  tab.texts(css(".prospects :is(a, p)")).join(": ")
}

test "an entrant's first screen gives their next rival, or says that they sit out" with test_tabs {
  play(() => {
    evening = entered(three)
    (ann, cy) = (evening.person("ann").open_tab("/"), evening.person("cy").open_tab("/"))
    expect outlook(ann) == "Friday: You sit out heat 1. Your next rival is cy, in heat 2."
    expect outlook(cy) == "Friday: Your next rival is bo, in heat 1."
    expect outlook(evening.host.open_tab("/")) == ""

    start_heat(evening)
    expect outlook(cy) == "Friday: You're playing bo in heat 1."
    expect cy.texts(css("[aria-label='Your matches'] small"))[0].ends_with(" · Friday")
    resign(evening, "cy")
    expect outlook(ann) == "Friday: Your next rival is cy, in heat 2."
    start_heat(evening)
    resign(evening, "cy")
    expect outlook(cy) == "Friday: You sit out heat 3. You have no fixtures left."

    start_heat(evening)
    resign(evening, "bo")
    expect outlook(ann) == "" and outlook(cy) == ""
  })
}

test "it looks past a decided fixture, and leaves out whoever has withdrawn" with test_tabs {
  play(() => {
    evening = entered(four)
    (ann, cy) = (evening.person("ann").open_tab("/"), evening.person("cy").open_tab("/"))
    start_heat(evening)
    resign(evening, "di")
    leave(evening, "cy")
    expect outlook(ann) == "Friday: Your next rival is cy, in heat 2. They've withdrawn."
    expect outlook(cy) == ""
    ann.click("Friday")
    expect ann.address() == "/tournaments/{evening.id}"
  })
}

fn way_on(tab: BrowserTab) -> Text {
  wait(2s)
  tab.texts(css(".round-bar .primary")).join(", ")
}

test "a tournament's match leads back to it, until the player is done with it" with test_tabs {
  play(() => {
    evening = entered(four)
    _ = create_by_name(evening.host, "Cup", three)
    start_heat(evening)
    table = table_of(evening, "ann")
    (ann, watcher) = (open_match(table.one, table), open_match(evening.person("bo"), table))
    expect way_on(ann) == ""
    resign(evening, "di")
    expect way_on(ann) == "Back to the tournament" and way_on(watcher) == ""
    ann.click("Back to the tournament")
    expect ann.address() == "/tournaments/{evening.id}"
    ann.back()

    if each(true, false) { leave(evening, "ann") } else { stop(evening) }
    expect way_on(ann) == "Ask for another match"
  })
}

test "it leads back during later heats, and not once the tournament has finished" with test_tabs {
  play(() => {
    evening = entered(three)
    start_heat(evening)
    bo = open_match(evening.person("bo"), table_of(evening, "bo"))
    resign(evening, "cy")
    for loser in ["cy", "bo"] {
      start_heat(evening)
      expect way_on(bo) == "Back to the tournament"
      resign(evening, loser)
    }

    expect way_on(bo) == "Ask for another match"
  })
}

test "an entrant's match that was paired by hand offers another" with test_tabs {
  play(() => {
    evening = entered(three)
    _ = pair_by_name(evening.host, "ann", "bo")
    ann = open_match(evening.person("ann"), table_of(evening, "ann"))
    resign(evening, "bo")
    expect way_on(ann) == "Ask for another match"
  })
}

fn marked(desk: BrowserTab) -> Text {
  wait(2s)
  desk.texts(css(".named > *")).join(", ")
}

test "the host's desk marks the entrants of running tournaments" with test_tabs {
  play(() => {
    friday = entered(three)
    cup = Evening { ..friday, id: create_by_name(friday.host, "Cup", ["admin", "ann", "bo"]) }
    desk = friday.host.open_tab("/host")
    expect marked(desk)
      == "Admin, In Cup, ann, In Cup, In Friday, bo, In Cup, In Friday, cy, In Friday"
    stop(cup)
    leave(friday, "bo")
    expect marked(desk) == "Admin, ann, In Friday, bo, cy, In Friday"

    leave(friday, "cy")
    for _ in 0..3 { start_heat(friday) }
    expect marked(desk) == "Admin, ann, bo, cy"
  })
}
