// Stopping a tournament, which calls off its matches.
import tasks
import test_tabs
import server/scenarios { kill, start, wait }
import ../share/sample_games { rescued }
import ./heats
import ./hosting
import ./lobby
import ./main { play }
import ./matches
import ./organizing
import ./playing
import ./helpers/accounts { invited }
import ./helpers/evening {
  Evening, all_time, create_by_name, draw, entered, five, four, leave, offered, open_tournament,
  points, resign, start_heat, stop, table_of, three, under_way, winners,
}
import ./helpers/page { ask_to_stop, column, news }
import ./helpers/pairing { make_moves, open_match, pair_by_name, watched }

with scenarios

test "a stop names the match that's going on, and calls it off once it's accepted" with test_tabs {
  play(() => {
    evening = entered(four)
    start_heat(evening)
    resign(evening, "di")
    table = table_of(evening, "bo")
    make_moves(table, rescued[..3])
    (desk, bo) = (open_tournament(evening.host, evening), open_match(evening.person("bo"), table))

    earlier = evening.shown()
    expect ask_to_stop(desk) == "1 match is going on, and will be called off: bo vs cy."
    desk.click("Cancel")
    expect evening.shown() == earlier
    make_moves(table, rescued[3..4])

    _ = ask_to_stop(desk)
    desk.click("Stop it")
    wait(2s)
    expect desk.is_visible("A host stopped this tournament, so it has no winner.")
    expect points(evening) == [2, 0, 0, 0] and winners(evening).is_empty()
    expect news(bo) == "No result: The host called it off."
    expect make_moves(table, rescued[4..5]) fails e and e.message == "This match is over."
    expect all_time(evening) == ["ann 1-0-0", "di 0-0-1"]
  })
}

test "one stop calls off eight matches, and leaves their players free and out of line" {
  set_time_limit(2m)
  play(() => {
    names = List.filled_by(16, i => "p{i}")
    evening = entered(names)
    evening.person("p0").send(Server.lobby.set_waiting(true))
    start_heat(evening)
    match_ids = evening.shown().latest_matches()
    expect stop(Evening { ..evening, host: evening.person("p0") }) fails e and e.kind is :forbidden
    expect under_way(evening).size == 8

    stop(evening)
    for _ in 0..2 {
      expect evening.shown().stage == :stopped and under_way(evening).is_empty()
      expect match_ids.all(id => evening.host.send(Server.matches.show(id)).ending == :called_off)
      free = evening.host.send(Server.hosting.free_players())
      expect names.all(name => free.any(it => it.name == name and it.waiting_since is none))
      kill()
      start([])
    }
  })
}

test "a stop leaves alone a match by hand, and another tournament's" with test_tabs {
  set_time_limit(2m)
  play(() => {
    (friday, _) = (entered(five), invited("flo"))
    cup = entered(["gus", "hal", "ivy"])
    for evening in [friday, cup] { start_heat(evening) }
    _ = pair_by_name(friday.host, "ann", "flo")

    desk = open_tournament(friday.host, friday)
    expect ask_to_stop(desk)
      == "2 matches are going on, and will be called off: bo vs ed and di vs cy."
    desk.click("Stop it")
    expect friday.shown().stage == :stopped and under_way(friday) == ["ann vs flo", "hal vs ivy"]

    resign(friday, "ann")
    resign(cup, "ivy")
    expect points(friday) == [0, 0, 0, 0, 0] and points(cup) == [0, 2, 0]
    expect all_time(friday) == ["flo 1-0-0", "hal 1-0-0", "ann 0-0-1", "ivy 0-0-1"]
  })
}

const both_of_heat_1 = "2 matches are going on, and will be called off: ann vs di and bo vs cy."
const unseen = "A match has started since you were asked, so nothing was stopped."

test "a match that ends while the confirmation is open keeps its result" with test_tabs {
  play(() => {
    evening = entered(four)
    start_heat(evening)
    (desk, other) = (open_tournament(evening.host, evening), table_of(evening, "bo"))
    expect ask_to_stop(desk) == both_of_heat_1
    draw(evening, "ann")
    wait(each(0s, 2s))
    desk.click("Stop it")
    expect evening.shown().stage == :stopped and watched(other).ending == :called_off
    expect column(desk, "Table", 3) == "1,1,0,0"
  })
}

test "a stop goes ahead if the whole heat ends while the confirmation is open" with test_tabs {
  play(() => {
    evening = entered(four)
    start_heat(evening)
    desk = open_tournament(evening.host, evening)
    expect ask_to_stop(desk) == both_of_heat_1
    for loser in ["di", "cy"] { resign(evening, loser) }
    wait(2s)
    desk.click("Stop it")
    expect evening.shown().stage == :stopped and points(evening) == [2, 2, 0, 0]
  })
}

test "a stop is refused if a heat has started since its confirmation opened" with test_tabs {
  play(() => {
    evening = entered(four)
    desk = open_tournament(evening.host, evening)
    expect ask_to_stop(desk) == "No match is going on."
    start_heat(Evening { ..evening, host: invited("hal", :host).0 })

    // The screen behind the confirmation may or may not have caught up.
    wait(each(0s, 2s))
    earlier = evening.shown()
    desk.click("Stop it")
    expect desk.screen().contains(unseen) and evening.shown() == earlier
    expect under_way(evening) == ["ann vs di", "bo vs cy"]

    expect ask_to_stop(desk) == both_of_heat_1
    desk.click("Stop it")
    expect evening.shown().stage == :stopped and under_way(evening).is_empty()
  })
}

test "a new match for a pair that was named refuses the stop, even once it has ended" {
  play(() => {
    evening = entered(four)
    start_heat(evening)
    stopping = Server.organizing.stop(evening.id, evening.shown().latest_matches())
    evening.host.send(Server.hosting.call_off(table_of(evening, "bo").id))
    start_heat(evening)
    if each(true, false) { resign(evening, "bo") }
    earlier = evening.shown()
    expect evening.host.send(stopping) fails e and e.message == unseen
    expect evening.shown() == earlier
  })
}

test "forfeits start no match, so they don't refuse a stop" {
  play(() => {
    evening = entered(four)
    stopping = Server.organizing.stop(evening.id, evening.shown().latest_matches())
    for name in ["cy", "di"] { leave(evening, name) }
    start_heat(evening)
    evening.host.send(stopping)
    expect evening.shown().stage == :stopped and points(evening) == [2, 2, 0, 0]
  })
}

test "a match that was called off refuses the stop, unless its fixture was then forfeited"
    with test_tabs {
  is_forfeited = each(false, true)
  play(() => {
    evening = entered(three)
    desk = open_tournament(evening.host, evening)
    expect ask_to_stop(desk) == "No match is going on."
    second = Evening { ..evening, host: invited("hal", :host).0 }
    start_heat(second)
    second.host.send(Server.hosting.call_off(table_of(evening, "bo").id))
    if is_forfeited {
      leave(evening, "cy")
      start_heat(second)
    }

    wait(2s)
    desk.click("Stop it")
    if is_forfeited {
      expect evening.shown().stage == :stopped and points(evening) == [0, 2, 0]
    } else {
      expect desk.screen().contains(unseen) and evening.shown().stage == :running(1)
    }
  })
}

test "of a start and a stop that cross, exactly one counts" {
  play(() => {
    evening = entered(three)
    seen = offered(evening)
    simulate(only: [], () => {
      statuses = tasks.map_index(2, i => {
        if i == 0 {
          return evening.host.post_call(Server.heats.start(seen)).status()
        }

        evening.host.post_call(Server.organizing.stop(evening.id, [])).status()
      })

      expect statuses.count(status => status == 200) == 1
    })

    expect (evening.shown().stage, under_way(evening).size) is (:stopped, 0) | (:running(1), 1)
  })
}

// ann and bo have each beaten cy, and are one filter from drawing the last fixture.
fn at_last_filter() -> Evening {
  evening = entered(three)
  for _ in 0..2 {
    start_heat(evening)
    resign(evening, "cy")
  }

  start_heat(evening)
  make_moves(table_of(evening, "ann"), rescued + rescued[..7])
  evening
}

test "of the last filter and a stop that cross, exactly one counts" {
  set_time_limit(2m)
  play(() => {
    evening = at_last_filter()
    (table, seen) = (table_of(evening, "ann"), evening.shown().latest_matches())
    statuses = simulate(only: [], () => tasks.map_index(2, i => {
      if i == 0 {
        return table.one.post_call(Server.playing.place(table.id, 15, rescued[7])).status()
      }

      evening.host.post_call(Server.organizing.stop(evening.id, seen)).status()
    }))

    if statuses == [200, 400] {
      expect watched(table).ending is some(:played_out(_)) and evening.shown().stage == :finished
      expect winners(evening) == ["ann", "bo"]
    } else {
      expect statuses == [400, 200] and evening.shown().stage == :stopped
      expect watched(table).ending == :called_off and watched(table).board.move_count() == 15
    }
  })
}

test "the host is told if the tournament finishes while the confirmation is open" with test_tabs {
  play(() => {
    evening = at_last_filter()
    desk = open_tournament(evening.host, evening)
    _ = ask_to_stop(desk)
    make_moves(table_of(evening, "ann"), rescued[7..])

    // Once the screen has caught up, there's no question left to answer.
    accepts_at_once = each(true, false)
    if accepts_at_once { desk.click("Stop it") }
    wait(2s)
    expect desk.screen().contains("This tournament is over.") == accepts_at_once
    expect desk.is_visible("ann and bo won.") and not desk.is_visible("Stop it")
  })
}

test "a stop is saved whole or not at all, even if the server crashes or its disk fails" {
  set_time_limit(5m)
  play(() => {
    evening = entered(four)
    start_heat(evening)
    same_call = evening.host.with_header("idempotency-key", "closing-time")
    stopping = Server.organizing.stop(evening.id, evening.shown().latest_matches())
    _ = simulate(() => same_call.post_call(stopping))
    expect (evening.shown().stage, under_way(evening).size) is (:stopped, 0) | (:running(1), 2)
    same_call.send(stopping)
    expect evening.shown().stage == :stopped and under_way(evening).is_empty()
  })
}

test "a host can't call off their own match by stopping its tournament" with test_tabs {
  play(() => {
    players = entered(three)
    evening = Evening {
      ..players,
      id: create_by_name(players.host, "Cup", ["ann", "bo", "admin", "cy"]),
    }

    desk = open_tournament(evening.host, evening)
    _ = ask_to_stop(desk)
    start_heat(evening)
    earlier = evening.shown()
    wait(2s)
    desk.click("Stop it")
    expect desk.screen().contains(unseen)

    reason = "You can't stop a tournament while you're playing one of its matches."
    expect desk.is_disabled("Stop the tournament") and desk.is_visible(reason)
    expect stop(evening) fails e and e.kind is :forbidden and e.message == reason
    expect evening.shown() == earlier and under_way(evening) == ["ann vs cy", "bo vs Admin"]

    if each(true, false) {
      stop(Evening { ..evening, host: invited("hal", :host).0 })
      expect evening.shown().stage == :stopped and under_way(evening).is_empty()
      return
    }

    // Neither a match that has ended nor one that was paired by hand is in their way.
    resign(evening, "bo")
    _ = pair_by_name(evening.host, "bo", "admin")
    wait(2s)
    expect ask_to_stop(desk) == "1 match is going on, and will be called off: ann vs cy."
    desk.click("Stop it")
    expect points(evening) == [0, 0, 2, 0] and under_way(evening) == ["bo vs Admin"]
  })
}
