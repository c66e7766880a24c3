import tasks
import test_tabs { css }
import server/scenarios { kill, wait }
import ../share/sample_games { rescued }
import ./lobby
import ./main { play }
import ./matches
import ./people
import ./playing
import ./helpers/accounts { id_of, invited }
import ./helpers/evening {
  all_time, entered, four, leave, offered, open_tournament, out_of_date, points, refusal_of,
  refusal_of_heat, resign, start_heat, table_of, three, under_way, winners,
}
import ./helpers/pairing { make_moves, open_match, pair_by_name, watched }

with scenarios

test "a heat waits for everyone, starts once for two hosts, and holds up the next" {
  set_time_limit(2m)
  play(() => {
    evening = entered(four, :daily)
    (ann, hosts) = (evening.person("ann"), [evening.host, invited("hal", :host).0])
    ann.send(Server.lobby.set_waiting(true))
    _ = pair_by_name(evening.host, "cy", "di")
    seen = offered(evening)
    expect refusal_of(evening, seen) == "cy and di are still in another match."
    expect under_way(evening) == ["cy vs di"] and ann.send(Server.lobby.my_status()) is :waiting(_)

    resign(evening, "di")
    expect points(evening) == [0, 0, 0, 0]
    expect ann.send(Server.heats.start(seen)) fails e and e.kind is :forbidden
    simulate(only: [], () => {
      replies = tasks.map_index(2, i => hosts[i].post_call(Server.heats.start(seen)))
      expect replies.count(reply => reply.status() == 200) == 1
    })

    expect under_way(evening) == ["ann vs di", "bo vs cy"]
    expect ann.send(Server.matches.minutes_left(table_of(evening, "ann").id)) == 24 * 60
    for loser in ["di", "cy"] {
      expect refusal_of_heat(evening, 2) == "Heat 1 is still being played."
      kill()
      scenarios.start([])
      expect refusal_of_heat(evening, 2) == "Heat 1 is still being played."
      resign(evening, loser)
    }

    expect ann.send(Server.lobby.my_status()) == :free
    expect refusal_of(evening, seen) == out_of_date and refusal_of_heat(evening, 3) == out_of_date
    expect refusal_of_heat(evening, 2) == "It was accepted."
  })
}

test "a heat is saved whole and once, even if the server crashes or its disk fails" {
  set_time_limit(5m)
  play(() => {
    evening = entered(four)
    same_call = evening.host.with_header("idempotency-key", "first-heat")
    starting = Server.heats.start(offered(evening))
    _ = simulate(() => same_call.post_call(starting))
    expect under_way(evening).size is 0 | 2
    same_call.send(starting)
    expect under_way(evening) == ["ann vs di", "bo vs cy"]
  })
}

test "whoever sits out holds nothing up" {
  play(() => {
    evening = entered(three)
    own = pair_by_name(evening.host, "bo", "admin")
    expect refusal_of(evening, offered(evening)) == "bo is still in another match."
    evening.host.send(Server.playing.decline(own))
    _ = pair_by_name(evening.host, "ann", "admin")
    start_heat(evening)
    expect under_way(evening) == ["ann vs Admin", "bo vs cy"]
  })
}

test "declining or never playing is a forfeit, which the standings don't count" with test_tabs {
  play(() => {
    evening = entered(three)
    start_heat(evening)
    resign(evening, "cy")

    start_heat(evening)
    expect under_way(evening) == ["cy vs ann"]
    wait(5m)
    ann = open_match(evening.person("ann"), table_of(evening, "ann"))
    ann.click("Claim the forfeit")
    expect ann.texts(css(".tournament"))
      == ["Friday, heat 2. Your rival forfeited. You took 2 points in the tournament."]

    start_heat(evening)
    bo = open_match(evening.person("bo"), table_of(evening, "bo"))
    bo.click("Decline")
    expect bo.screen().contains("You'll forfeit, and your rival will get 2 points in Friday.")
    expect points(evening) == [2, 2, 0]
    bo.click("Decline the match")
    bo.click("Friday")
    expect bo.texts(css("table tr:first-child .forfeit")) == ["2 F", "2 F"]
    expect points(evening) == [4, 2, 0] and winners(evening) == ["ann"]
    expect evening.shown().fixtures.map(it => it.progress) == [
      :decided(:won(:one)),
      :decided(:forfeited(:by_one(:one))),
      :decided(:forfeited(:by_one(:two))),
    ]
    expect all_time(evening) == ["bo 1-0-0", "cy 0-0-1"]
  })
}

test "a fixture whose match is called off waits for a new one, with the same seats" {
  play(() => {
    evening = entered(four)
    start_heat(evening)
    first = table_of(evening, "ann")
    make_moves(first, rescued[..3])
    evening.host.send(Server.hosting.call_off(first.id))
    expect points(evening) == [0, 0, 0, 0] and refusal_of_heat(evening, 2) == out_of_date

    start_heat(evening)
    second = table_of(evening, "ann")
    expect under_way(evening) == ["ann vs di", "bo vs cy"]
    expect second.id != first.id and watched(second).board.move_count() == 0

    resign(evening, "ann")
    expect refusal_of_heat(evening, 2) == "Heat 1 is still being played."
    resign(evening, "cy")
    expect points(evening) == [0, 2, 0, 2] and evening.shown().fixtures[0].match_id == second.id
    expect refusal_of_heat(evening, 2) == "It was accepted."
    expect watched(first).board.first.turns.map(turn => turn.angle) == [none, none, none]
  })
}

test "a late press doesn't restart a match that has been called off since" {
  play(() => {
    evening = entered(three)
    for _ in 0..2 {
      seen = offered(evening)
      start_heat(evening)
      evening.host.send(Server.hosting.call_off(table_of(evening, "bo").id))
      expect refusal_of(evening, seen) == out_of_date and under_way(evening).is_empty()
    }
  })
}

test "someone who is disabled forfeits, once the host has seen that they will" {
  play(() => {
    evening = entered(four)
    (seen, di) = (offered(evening), id_of(evening.host, "di"))
    _ = evening.host.send(Server.people.set_disabled(di, true))
    expect refusal_of(evening, seen) == out_of_date

    // Ann won't be playing, so her other match holds nothing up.
    _ = pair_by_name(evening.host, "ann", "admin")
    start_heat(evening)
    _ = evening.host.send(Server.people.set_disabled(di, false))
    expect under_way(evening) == ["ann vs Admin", "bo vs cy"] and points(evening) == [2, 0, 0, 0]
  })
}

test "a host starts each heat with one press, and is told why one can't start" with test_tabs {
  play(() => {
    evening = entered(four)
    _ = pair_by_name(evening.host, "cy", "di")
    (desk, ann) =
      (open_tournament(evening.host, evening), open_tournament(evening.person("ann"), evening))
    expect desk.is_visible("This starts 2 matches.") and ann.count(css(".host-actions")) == 0
    desk.click("Start heat 1")
    expect desk.screen().contains("cy and di are still in another match.")

    resign(evening, "di")
    desk.click("Start heat 1")
    expect desk.is_visible("Heat 1 is being played.")
      and not desk.is_disabled("Stop the tournament")

    evening.host.send(Server.hosting.call_off(table_of(evening, "ann").id))
    wait(2s)
    expect desk.is_visible("This starts 1 match.")
    desk.click("Resume heat 1")
    expect under_way(evening) == ["ann vs di", "bo vs cy"]

    for loser in ["di", "cy"] { resign(evening, loser) }
    wait(2s)
    desk.click("Start heat 2")
    expect under_way(evening) == ["cy vs ann", "di vs bo"]
  })
}

test "a press that was meant for a heat of forfeits doesn't start the next" with test_tabs {
  play(() => {
    evening = entered(four)
    for name in ["cy", "di"] { leave(evening, name) }
    (first, second) =
      (open_tournament(evening.host, evening), open_tournament(invited("hal", :host).0, evening))
    expect first.is_visible("This starts 0 matches. di and cy will forfeit.")

    // The second press is either slow to arrive, or is made just after its button has changed.
    if each(true, false) {
      second.set_network(:late_request(5s))
      second.click("Start heat 1")
      first.click("Start heat 1")
    } else {
      first.click("Start heat 1")
      wait(2s)
      second.click("Start heat 2")
    }

    wait(10s)
    expect evening.shown().stage == :running(2)
  })
}

test "a match that's paired by hand is in no tournament, even between a fixture's entrants"
    with test_tabs {
  play(() => {
    evening = entered(three)
    _ = pair_by_name(evening.host, "bo", "cy")
    bo = open_match(evening.person("bo"), table_of(evening, "bo"))
    bo.click("Decline")
    expect bo.is_visible("It won't count for either of you.") and not bo.is_visible("Friday")
    bo.click("Decline the match")
    expect evening.shown().fixtures.all(it => it.progress == :waiting)
  })
}
