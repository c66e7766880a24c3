// Stopping a tournament, which calls off its matches.
import test_tabs { BrowserTab, css }
import server/scenarios { kill, start, wait }
import ../share/round { rescued }
import ./heats { all_time, draw, points, resign, start_heat, table_of, under_way, winners }
import ./hosting { pair_by_name }
import ./lobby
import ./main { play }
import ./matches { news, open_match }
import ./organizing { Evening, create_by_name, entered, five, four, three }
import ./people { invited }
import ./playing { make_moves, watched }
import ./tournaments { open_tournament }

with scenarios

// The host opens the confirmation, and accepts it at once.
pub fn stop(evening: Evening) {
  evening.host.send(Server.organizing.stop(evening.id, evening.shown().latest_matches()))
}

// Opens the confirmation, and returns what it says about matches.
fn ask_to_stop(desk: BrowserTab) -> Text {
  desk.click("Stop the tournament")
  desk.texts(css("dialog p")).join("").cut_text(" The tournament will keep its table").0
}

test "a stop names the match that's going on, and calls it off once it's accepted" with test_tabs {
  play(() => {
    evening = entered(four)
    start_heat(evening)
    resign(evening, "di")
    table = table_of(evening, "bo")
    make_moves(table, rescued[..3])
    (desk, bo) = (open_tournament(evening.host, evening), open_match(evening.person("bo"), table))

    earlier = evening.shown()
    expect ask_to_stop(desk) == "1 match is going on, and will be called off: bo vs cy."
    desk.click("Cancel")
    expect evening.shown() == earlier
    make_moves(table, rescued[3..4])

    _ = ask_to_stop(desk)
    desk.click("Stop it")
    wait(2s)
    expect desk.is_visible("A host stopped this tournament, so it has no winner.")
    expect points(evening) == [2, 0, 0, 0] and winners(evening).is_empty()
    expect news(bo) == "No result: The host called it off."
    expect make_moves(table, rescued[4..5]) fails e and e.message == "This match is over."
    expect all_time(evening) == ["ann 1-0-0", "di 0-0-1"]
  })
}

test "one stop calls off eight matches, and leaves their players free and out of line" {
  set_time_limit(2m)
  play(() => {
    names = List.filled_by(16, i => "p{i}")
    evening = entered(names)
    evening.person("p0").send(Server.lobby.set_waiting(true))
    start_heat(evening)
    match_ids = evening.shown().latest_matches()
    expect stop(Evening { ..evening, host: evening.person("p0") }) fails e and e.kind is :forbidden
    expect under_way(evening).size == 8

    stop(evening)
    for _ in 0..2 {
      expect evening.shown().stage == :stopped and under_way(evening).is_empty()
      expect match_ids.all(id => evening.host.send(Server.matches.show(id)).ending == :called_off)
      free = evening.host.send(Server.hosting.free_players())
      expect names.all(name => free.any(it => it.name == name and it.waiting_since is none))
      kill()
      start([])
    }
  })
}

test "a stop leaves alone a match by hand, and another tournament's" with test_tabs {
  set_time_limit(2m)
  play(() => {
    (friday, _) = (entered(five), invited("flo"))
    cup = entered(["gus", "hal", "ivy"])
    for evening in [friday, cup] { start_heat(evening) }
    _ = pair_by_name(friday.host, "ann", "flo")

    desk = open_tournament(friday.host, friday)
    expect ask_to_stop(desk)
      == "2 matches are going on, and will be called off: bo vs ed and di vs cy."
    desk.click("Stop it")
    expect friday.shown().stage == :stopped and under_way(friday) == ["ann vs flo", "hal vs ivy"]

    resign(friday, "ann")
    resign(cup, "ivy")
    expect points(friday) == [0, 0, 0, 0, 0] and points(cup) == [0, 2, 0]
    expect all_time(friday) == ["flo 1-0-0", "hal 1-0-0", "ann 0-0-1", "ivy 0-0-1"]
  })
}
