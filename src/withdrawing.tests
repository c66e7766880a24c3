// Withdrawing, and how a tournament ends.
import test_tabs { css }
import server/scenarios { anonymous }
import ./heats
import ./hosting
import ./main { play }
import ./organizing
import ./people
import ./tournaments
import ./helpers/accounts { id_of, rename }
import ./helpers/evening {
  Evening, all_time, draw, entered, four, leave, offered, open_tournament, out_of_date,
  play_through, points, ranks, refusal_of, refusal_of_heat, resign, start_heat, stop, table_of,
  three, under_way, winners,
}

with scenarios

fn check_is_over(evening: Evening) {
  (over, earlier) = ("This tournament is over.", evening.shown())
  expect leave(evening, "cy") fails e and e.message == over
  expect evening.host.send(
    Server.withdrawing.entrant(evening.id, id_of(evening.host, "cy"))
  ) fails e and e.message == over
  expect stop(evening) fails e and e.message == over
  expect refusal_of_heat(evening, 2) == over
  expect evening.host.send(Server.heats.next(evening.id)) is none and evening.shown() == earlier
}

test "three who beat each other all win, and then only their names can change" {
  play(() => {
    evening = entered(three)
    play_through(evening, ["ann beats bo", "bo beats cy", "cy beats ann"])
    expect ranks(evening) == ["1. ann 2, 2, 4", "1. bo 2, 2, 4", "1. cy 2, 2, 4"]
    rename(evening.person("bo"), "Bo Ray")
    expect winners(evening) == ["ann", "Bo Ray", "cy"]
    check_is_over(evening)
  })
}

test "those who have withdrawn or are disabled forfeit, and enabling them undoes nothing" {
  play(() => {
    evening = entered(four)
    (host, ann, di) = (evening.host, id_of(evening.host, "ann"), id_of(evening.host, "di"))
    leave(evening, "cy")
    _ = host.send(Server.people.set_disabled(di, true))
    expect evening.person("bo").send(Server.withdrawing.entrant(evening.id, ann)) fails e
      and e.kind is :forbidden

    for _ in 0..2 {
      seen = offered(evening)
      start_heat(evening)
      stage = evening.shown().stage
      expect refusal_of(evening, seen) == out_of_date and evening.shown().stage == stage
      expect under_way(evening).is_empty()
    }

    start_heat(evening)
    expect under_way(evening) == ["ann vs bo"]
    resign(evening, "bo")
    expect ranks(evening) == ["1. ann 6, 0, 8", "2. bo 4, 0, 0", "3. cy 0, 0, 0", "3. di 0, 0, 0"]
    expect all_time(evening) == ["ann 1-0-0", "bo 0-0-1"]

    earlier = evening.shown()
    expect earlier.entrants.map(it => it.has_withdrawn) == [false, false, true, false]
    _ = host.send(Server.people.set_disabled(di, false))
    expect evening.shown() == earlier
  })
}

test "everyone ranked first wins, even if they've withdrawn or have no points" {
  play(() => {
    evening = entered(three)
    for name in three { leave(evening, name) }
    play_through(evening, [])
    expect points(evening) == [0, 0, 0] and winners(evening) == three
  })
}

test "a withdrawn entrant plays on, and a host stops the tournament between its heats" {
  play(() => {
    evening = entered(four)
    start_heat(evening)
    leave(evening, "ann")
    resign(evening, "di")
    expect points(evening) == [2, 0, 0, 0]

    draw(evening, "bo")
    expect evening.person("bo")
        .send(Server.organizing.stop(evening.id, evening.shown().latest_matches())) fails e
      and e.kind is :forbidden
    stop(evening)
    expect points(evening) == [2, 1, 1, 0] and winners(evening).is_empty()
    expect evening.shown().stage == :stopped
    check_is_over(evening)
    expect anonymous().send(Server.tournaments.show(evening.id)) fails e and e.kind is :signed_out
  })
}

test "a host withdraws an entrant once, who then forfeits a fixture that was called off" {
  play(() => {
    evening = entered(three)
    start_heat(evening)
    removing = Server.withdrawing.entrant(evening.id, id_of(evening.host, "bo"))
    evening.host.send(removing)
    expect evening.host.send(removing) fails e and e.message == "bo has already withdrawn."
    expect evening.host.send(Server.withdrawing.myself(evening.id)) fails e and e.kind is :not_found

    evening.host.send(Server.hosting.call_off(table_of(evening, "bo").id))
    start_heat(evening)
    expect under_way(evening).is_empty() and points(evening) == [0, 0, 2]
  })
}

fn withdrawn(evening: Evening) -> List<Text> {
  evening.shown().entrants.filter(it => it.has_withdrawn).map(it => it.name)
}

test "withdrawing and stopping are each confirmed first" with test_tabs {
  play(() => {
    evening = entered(three)
    (desk, ann) =
      (open_tournament(evening.host, evening), open_tournament(evening.person("ann"), evening))
    ann.click("Withdraw from the tournament")
    expect withdrawn(evening).is_empty()
    ann.click("Withdraw me")
    expect withdrawn(evening) == ["ann"] and not ann.is_visible("Withdraw from the tournament")

    expect desk.is_disabled("Withdraw") and not desk.is_visible("Withdraw from the tournament")
    desk.type("Entrant to withdraw", "cy")
    desk.click("Withdraw")
    expect desk.is_visible("Withdraw cy?") and withdrawn(evening) == ["ann"]
    desk.click("Withdraw them")
    expect withdrawn(evening) == ["ann", "cy"]

    desk.click("Stop the tournament")
    expect evening.shown().stage == :running(1)
    desk.click("Stop it")
    expect evening.shown().stage == :stopped and desk.count(css(".host-actions")) == 0
  })
}
