// As state.tests does for the other rules, these break each rule about tournaments on purpose.
import ../share/fixture { Fixture }
import ./schedule { schedule_for }
import ./state { State }

const host = Role.host.rank()

// Its fixtures are ann-di and bo-cy, then di-bo and cy-ann, and then cy-di and ann-bo.
const friday = Tournament {
  title: "Friday",
  pace: :quick,
  created_at: Moment.epoch(),
  entrants: ["ann", "bo", "cy", "di"],
  schedule: schedule_for(4),
}

// A State in which that tournament, "t", has just been created.
fn created() -> State {
  var db = State {}
  db.note_start(Moment.epoch())
  db.tournaments.insert("t", friday)
  db
}

// Returns the first rule that this edit breaks.
fn broken_by(
  before: State,
  user_id: Str = "hal",
  role: Int = host,
  make_edit: fn(edit State),
) -> Text? {
  var after = copy before, tx = saved_state.fake_tx(user_id, Moment.epoch(), role)
  make_edit(edit after)
  saved_state.run_rules(before, after, edit tx)
  "{(try tx.broken_rule).text()}"
}

test "only a host creates a tournament, and its terms stay" {
  rule = "only a host creates a tournament, and its terms stay"
  expect broken_by(created(), db => db.tournaments.put("u", friday)) is none
  expect broken_by(created(), "ann", 0, db => db.tournaments.put("u", friday)) == rule
  expect broken_by(created(), db => db.tournaments.remove("t")) == rule

  changed = each(
    Tournament { ..friday, title: "Monday" },
    Tournament { ..friday, pace: :daily },
    Tournament { ..friday, entrants: friday.entrants.reversed() },
    Tournament { ..friday, schedule: friday.schedule.reversed() },
  )
  expect broken_by(created(), db => db.tournaments.put("t", changed)) == rule
}

test "a tournament's schedule is all-play-all" {
  unfair = each(
    Tournament { ..friday, entrants: ["ann", "bo", "cy", "ann"] },
    Tournament { ..friday, schedule: friday.schedule[1..] },
    Tournament { ..friday, schedule: friday.schedule + [Fixture { heat: 3, one: 0, two: 3 }] },
  )
  expect broken_by(created(), db => db.tournaments.put("u", unfair))
    == "a tournament's schedule is all-play-all"
}
