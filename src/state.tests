// These tests break each rule in `State.rules` on purpose. The mutations never do, so nothing else
// would notice if a rule were weakened or removed.
import ../share/game { Finishes, game_of }
import ../share/round { Move, blacked_out, brightest, rescued }
import ../share/terms { Ending }

// Returns whether the rules let `user_id` make this edit, starting from a State in which Ann has
// asked for a match, and Di is playing Ed. They have made `moves`.
fn is_allowed(
  user_id: Str,
  role: Int = 0,
  moves: [Move] = rescued[..2],
  elapsed: Duration = 0s,
  make_edit: fn(edit State),
) -> Bool {
  var before = State {}
  before.waiting.insert("ann", Moment.epoch())
  before.matches.insert("1", match_of("di", "ed"))
  before.games.insert("1", stored(moves))
  var after = copy before, tx = saved_state.fake_tx(user_id, Moment.epoch() + elapsed, role)
  make_edit(edit after)
  saved_state.run_rules(before, after, edit tx)
  tx.broken_rule is none  // It's an Error, whose text() is the rule's message, or else its name.
}

fn stored(moves: [Move]) -> Private<Game> { Private("1", game_of(moves)) }

fn match_of(one: Text, two: Text) -> Match {
  Match { one, two, pace: :quick, changed_at: Moment.epoch() }
}

test "only a host can set someone else's name" {
  expect is_allowed("ann", current => current.names.put("ann", "Ann"))
  expect not is_allowed("bo", current => current.names.put("ann", "Ann"))
  expect is_allowed("bo", Role.host.rank(), current => current.names.put("ann", "Ann"))
}

test "only I can ask for a match for myself" {
  expect is_allowed("bo", db => db.waiting.put("bo", Moment.epoch()))
  expect not is_allowed("cy", each(0, Role.host.rank()), db => db.waiting.put("bo", Moment.epoch()))
  expect not is_allowed("bo", db => db.waiting.remove("ann"))
  expect is_allowed("bo", Role.host.rank(), db => db.waiting.remove("ann"))
}

test "only a host starts a match, and its players and pace stay" {
  host = Role.host.rank()
  expect is_allowed("cy", host, db => db.matches.put("2", match_of("ann", "bo")))
  expect not is_allowed("ann", db => db.matches.put("2", match_of("ann", "bo")))
  expect not is_allowed("cy", host, db => db.matches.put("1", match_of("di", "cy")))
  expect not is_allowed("cy", host, db => db.matches.put("1", Match {
    ..match_of("di", "ed"),
    pace: :daily,
  }))

  expect not is_allowed("cy", host, db => db.matches.remove("1"))
}

test "a game only grows, by one move of the player whose turn it is" {
  next = stored(rescued[..3])
  expect is_allowed("di", db => db.games.put("1", next))
  expect not is_allowed(each("ed", "cy"), Role.admin.rank(), db => db.games.put("1", next))

  (taken_back, two_moves, turned) = (rescued[..1], rescued[..4], blacked_out[..3])
  unfair = stored(each(taken_back, two_moves, turned))
  expect not is_allowed("di", db => db.games.put("1", unfair))
  expect not is_allowed("di", db => db.games.remove("1"))

  of_another_match = Private("2", game_of(rescued[..3]))
  expect not is_allowed("di", db => db.games.put("1", of_another_match))
}

fn end(edit db: State, ending: Ending, elapsed: Duration = 0s) {
  _ = db.matches.update("1", saved => { saved = saved.ended(ending, Moment.epoch() + elapsed) })
}

test "a match that's played out ends with the finishes that its filters gave" {
  moves = rescued + brightest
  (whole, real, swapped) =
    (stored(moves), Finishes { one: 32, two: 16 }, Finishes { one: 16, two: 32 })
  finishes = each(real, swapped)
  is_saved = is_allowed("di", moves: moves[..15], db => {
    db.games.put("1", whole)
    end(edit db, :played_out(finishes))
  })

  expect is_saved == (finishes == real)
  expect not is_allowed("di", db => end(edit db, :played_out(real)))
}

test "a match that has ended never changes" {
  var before = State {}, tx = saved_state.fake_tx("cy", Moment.epoch(), Role.admin.rank())
  before.matches.insert("1", match_of("di", "ed"))
  reopened = copy before
  end(edit before, :called_off)
  saved_state.run_rules(before, reopened, edit tx)
  expect tx.broken_rule?.text() == "a match that has ended never changes"
}

test "nobody resigns for me, and I can't decline once I've played" {
  expect is_allowed("di", db => end(edit db, :resigned(:one)))
  expect not is_allowed(each("ed", "cy"), Role.admin.rank(), db => end(edit db, :resigned(:one)))
  expect is_allowed("di", moves: [], db => end(edit db, :did_not_play(:one)))
  expect not is_allowed("ed", moves: [], db => end(edit db, :did_not_play(:one)))
  expect not is_allowed("di", db => end(edit db, :did_not_play(:one)))
}

test "I only lose on time if it's my turn, my time is up, and I've played" {
  expect is_allowed("ed", elapsed: 5m, db => end(edit db, :timed_out(:one), 5m))
  expect not is_allowed("ed", elapsed: 299s, db => end(edit db, :timed_out(:one), 299s))
  expect not is_allowed("di", elapsed: 5m, db => end(edit db, :timed_out(:two), 5m))
  expect not is_allowed("ed", moves: [], elapsed: 5m, db => end(edit db, :timed_out(:one), 5m))
}

test "only a host who isn't playing calls off a match" {
  expect is_allowed("cy", Role.host.rank(), db => end(edit db, :called_off))
  expect not is_allowed("cy", db => end(edit db, :called_off))
  expect not is_allowed(each("di", "ed"), Role.admin.rank(), db => end(edit db, :called_off))
}

test "only I can change my pencil marks" {
  expect is_allowed("di", db => db.marks.put(("di", "1"), Private("di", List<Mark>())))
  planted = Private(each("di", "ed"), List<Mark>())
  expect not is_allowed("ed", db => db.marks.put(("di", "1"), planted))
}

test "each move gets its full time" {
  next = stored(rescued[..3])
  expect not is_allowed("di", elapsed: 1m, db => db.games.put("1", next))
  backdated = match_of("ann", "bo")
  expect not is_allowed("cy", Role.host.rank(), elapsed: 1m, db => db.matches.put("2", backdated))
}

test "only a move restarts the clock" {
  restarted = Match { ..match_of("di", "ed"), changed_at: Moment.epoch() + 4m }
  expect not is_allowed(each("di", "cy"), elapsed: 4m, db => db.matches.put("1", restarted))
  expect is_allowed("di", elapsed: 4m, db => {
    db.games.put("1", stored(rescued[..3]))
    db.matches.put("1", restarted)
  })
}

test "the sixteenth filter can't leave its match going" {
  moves = rescued + brightest
  expect not is_allowed("di", moves: moves[..15], db => db.games.put("1", stored(moves)))
}

test "nobody slips out of a finished game's result" {
  moves = rescued + brightest
  expect not is_allowed("di", moves: moves[..15], db => {
    db.games.put("1", stored(moves))
    end(edit db, :resigned(:one))
  })
}

test "a player who moves late can't charge their own delay to their rival" {
  expect not is_allowed("di", elapsed: 5m, db => {
    db.games.put("1", stored(rescued[..3]))
    end(edit db, :timed_out(:two), 5m)
  })
}
