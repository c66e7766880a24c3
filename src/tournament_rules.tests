// These tests break each rule about tournaments on purpose.
import ../share/fixture { Fixture }
import ../share/terms { Ending }
import ./tournament_row { Start }
import ./helpers/broken_rule { first_broken_rule }

const host = Role.host.rank()

// Its fixtures are ann-di and bo-cy, then di-bo and cy-ann, and then cy-di and ann-bo.
const friday = Tournament {
  title: "Friday",
  pace: :quick,
  created_at: Moment.epoch(),
  entrants: ["ann", "bo", "cy", "di"],
  schedule: schedule_for(4),
}

// A State in which that tournament, "t", has just been created.
fn created() -> State {
  var db = State {}
  db.note_start(Moment.epoch())
  db.tournaments.insert("t", friday)
  db
}

// Unless a test says otherwise, the edit is made by a host who isn't an entrant.
fn broken_by(
  before: State,
  user_id: Str = "hal",
  role: Int = host,
  make_edit: fn(edit State),
) -> Text? {
  first_broken_rule(before, user_id, role, Moment.epoch(), make_edit)
}

test "only a host creates a tournament, and its terms stay" {
  rule = "only a host creates a tournament, and its terms stay"
  expect broken_by(created(), db => db.tournaments.put("u", friday)) is none
  expect broken_by(created(), "ann", 0, db => db.tournaments.put("u", friday)) == rule
  expect broken_by(created(), db => db.tournaments.remove("t")) == rule

  changed = each(
    Tournament { ..friday, title: "Monday" },
    Tournament { ..friday, pace: :daily },
    Tournament { ..friday, entrants: friday.entrants.reversed() },
    Tournament { ..friday, schedule: friday.schedule.reversed() },
  )
  expect broken_by(created(), db => db.tournaments.put("t", changed)) == rule
}

test "a tournament's schedule is all-play-all" {
  unfair = each(
    Tournament { ..friday, entrants: ["ann", "bo", "cy", "ann"] },
    Tournament { ..friday, schedule: friday.schedule[1..] },
    Tournament { ..friday, schedule: friday.schedule + [Fixture { heat: 3, one: 0, two: 3 }] },
  )
  expect broken_by(created(), db => db.tournaments.put("u", unfair))
    == "a tournament's schedule is all-play-all"
}

fn match_for(number: Int) -> Match {
  (one, two) = friday.players(number)
  Match { one, two, pace: :quick, changed_at: Moment.epoch(), fixture: ("t", number) }
}

// Starts each of these fixtures. Their matches' ids are `prefix` and their numbers.
fn start(edit db: State, numbers: [Int], prefix: Str = "m") {
  for number in numbers {
    db.matches.put("{prefix}{number}", match_for(number))
    db.starts.put(("t", number), :paired("{prefix}{number}"))
  }
}

// Heat 1 has started. di has resigned to ann, and bo's match with cy has this ending.
fn in_first_heat(ending: Ending?) -> State {
  var db = created()
  start(edit db, [0, 1])
  db.matches.put("m0", match_for(0).ended(:resigned(:two), Moment.epoch()))
  db.matches.put("m1", Match { ..match_for(1), ending })
  db
}

test "only a host starts a fixture, and only one that's waiting" {
  rule = "only a host starts a fixture, and only one that's waiting"
  expect broken_by(created(), db => start(edit db, [0, 1])) is none
  expect broken_by(created(), "ann", 0, db => db.starts.put(("t", 0), :forfeited(:by_both))) == rule
  expect broken_by(in_first_heat(:called_off), db => start(edit db, [1], "again")) is none
  expect broken_by(in_first_heat(none), db => start(edit db, [0], "again")) == rule
  expect broken_by(in_first_heat(none), db => db.starts.remove(("t", each(0, 1)))) == rule
}

test "a heat starts together, once every earlier one is decided" {
  rule = "a heat starts together, once every earlier one is decided"
  expect broken_by(created(), db => start(edit db, [0])) == rule
  expect broken_by(created(), db => start(edit db, [2, 3])) == rule
  expect broken_by(in_first_heat(:called_off), db => start(edit db, [2, 3])) == rule
  expect broken_by(in_first_heat(:did_not_play(:one)), db => start(edit db, [2, 3])) is none
  expect broken_by(in_first_heat(:did_not_play(:one)), db => start(edit db, [4, 5])) == rule
}

test "a fixture gets its own new match, unless someone is absent" {
  rule = "a fixture gets its own new match, unless someone is absent"
  before = in_first_heat(:called_off)
  unfair: Start = each(:forfeited(:by_one(:one)), :forfeited(:by_both), :paired("m0"), :paired("x"))
  expect broken_by(before, db => db.starts.put(("t", 1), unfair)) == rule

  for other in [
    Match { ..match_for(1), one: "cy", two: "bo" },
    Match { ..match_for(1), pace: :daily },
    Match { ..match_for(1), fixture: none },
  ] {
    expect broken_by(before, db => {
      db.matches.put("x", other)
      db.starts.put(("t", 1), :paired("x"))
    }) == rule
  }
}

test "a match only names the fixture that it was started for" {
  expect broken_by(created(), db => db.matches.put("x", match_for(0)))
    == "a match only names the fixture that it was started for"
  expect broken_by(in_first_heat(none), db => db.matches.put("m1", Match {
    ..match_for(1),
    fixture: none,
  })) == "only a host starts a match, and its players and pace stay"
}

fn without(withdrawn: List<Text>) -> Tournament { Tournament { ..friday, withdrawn } }

test "whoever has withdrawn forfeits, and their rival doesn't" {
  rule = "a fixture gets its own new match, unless someone is absent"
  var before = in_first_heat(:called_off)
  before.tournaments.put("t", without(["cy"]))
  expect broken_by(before, db => db.starts.put(("t", 1), :forfeited(:by_one(:two)))) is none
  expect broken_by(before, db => db.starts.put(("t", 1), :forfeited(:by_one(:one)))) == rule
  expect broken_by(before, db => db.starts.put(("t", 1), :forfeited(:by_both))) == rule
  expect broken_by(before, db => start(edit db, [1], "again")) == rule
}

test "only I or a host can withdraw me, and that's for good" {
  rule = "only I or a host can withdraw me, and that's for good"
  var before = created()
  expect broken_by(before, "ann", 0, db => db.tournaments.put("t", without(["ann"]))) is none
  expect broken_by(before, db => db.tournaments.put("t", without(["ann"]))) is none
  expect broken_by(before, "bo", 0, db => db.tournaments.put("t", without(["ann"]))) == rule

  before.tournaments.put("t", without(["ann"]))
  expect broken_by(before, each("ann", "hal"), db => db.tournaments.put("t", friday)) == rule
}

const stopped = Tournament { ..friday, is_stopped: true }

test "a tournament that has ended never changes" {
  rule = "a tournament that has ended never changes"
  var before = created()
  before.tournaments.put("t", stopped)
  expect broken_by(before, db => db.tournaments.put("t", friday)) == rule
  expect broken_by(before, db => start(edit db, [0, 1])) == rule

  var finished = created()
  for number in 0..6 { finished.starts.put(("t", number), :forfeited(:by_both)) }
  expect broken_by(finished, db => db.tournaments.put("t", each(stopped, without(["ann"])))) == rule
}

test "only a host stops a tournament, and no match of it goes on" {
  rule = "only a host stops a tournament, and no match of it goes on"
  expect broken_by(in_first_heat(:called_off), db => db.tournaments.put("t", stopped)) is none
  expect broken_by(in_first_heat(none), db => db.tournaments.put("t", stopped)) == rule
  expect broken_by(created(), "ann", 0, db => db.tournaments.put("t", stopped)) == rule
}

test "a stop has to call off the matches, and can't if one is the host's own" {
  stopping = in_first_heat(none)
  for user_id in ["hal", "ann", "bo"] {
    broken = broken_by(stopping, user_id, db => {
      db.matches.put("m1", match_for(1).ended(:called_off, Moment.epoch()))
      db.tournaments.put("t", stopped)
    })

    expect broken
      == (if user_id == "bo" { "a match only ends in a way that the rules allow" } else { none })
  }
}
