// These tests break each rule about matches on purpose. The mutations never do, so nothing else
// would notice if a rule were weakened or removed.
import ../share/game { Finishes }
import ../share/mark { Mark }
import ../share/sample_games { blacked_out, brightest, game_of, rescued }
import ./state { start_key }
import ./helpers/broken_rule { first_broken_rule }

const fair_ending = "a match only ends in a way that the rules allow"
const plays_out = "the last move plays a match out, and no other ends it"

// Tries an edit on a State in which Ann has asked for a match, and Di is playing Ed. They have made
// `moves`. `elapsed` and `started` count from the last of those, to this edit and to the server's
// start.
fn broken_by(
  user_id: Str,
  role: Int = 0,
  moves: [Move] = rescued[..2],
  elapsed: Duration = 0s,
  started: Duration = -1h,
  make_edit: fn(edit State),
) -> Text? {
  var before = State {}
  before.note_start(Moment.epoch() + started)
  before.waiting.insert("ann", Moment.epoch())
  before.matches.insert("1", match_of("di", "ed"))
  before.games.insert("1", stored(moves))
  first_broken_rule(before, user_id, role, Moment.epoch() + elapsed, make_edit)
}

fn stored(moves: [Move]) -> Private<Game> { Private("1", game_of(moves)) }

fn match_of(one: Text, two: Text) -> Match {
  Match { one, two, pace: :quick, changed_at: Moment.epoch() }
}

test "only I can ask for a match for myself" {
  rule = "only I can ask for a match for myself"
  expect broken_by("bo", db => db.waiting.put("bo", Moment.epoch())) is none
  expect broken_by("cy", each(0, Role.host.rank()), db => db.waiting.put("bo", Moment.epoch()))
    == rule
  expect broken_by("bo", db => db.waiting.remove("ann")) == rule
  expect broken_by("bo", Role.host.rank(), db => db.waiting.remove("ann")) is none
}

test "only a host starts a match, and its players and pace stay" {
  rule = "only a host starts a match, and its players and pace stay"
  host = Role.host.rank()
  expect broken_by("cy", host, db => db.matches.put("2", match_of("ann", "bo"))) is none
  expect broken_by("ann", db => db.matches.put("2", match_of("ann", "bo"))) == rule
  expect broken_by("cy", host, db => db.matches.put("1", match_of("di", "cy"))) == rule
  expect broken_by("cy", host, db => db.matches.put("1", Match {
    ..match_of("di", "ed"),
    pace: :daily,
  })) == rule

  expect broken_by("cy", host, db => db.matches.remove("1")) == rule

  already_lost = match_of("ann", "bo").ended(:resigned(:one), Moment.epoch())
  expect broken_by("cy", host, db => db.matches.put("2", already_lost)) == rule
}

test "a game only grows, by one move of the player whose turn it is" {
  rule = "a game only grows, by one move of the player whose turn it is"
  next = stored(rescued[..3])
  expect broken_by("di", db => db.games.put("1", next)) is none
  expect broken_by(each("ed", "cy"), Role.admin.rank(), db => db.games.put("1", next)) == rule

  (taken_back, two_moves, turned) = (rescued[..1], rescued[..4], blacked_out[..3])
  unfair = stored(each(taken_back, two_moves, turned))
  expect broken_by("di", db => db.games.put("1", unfair)) == rule
  expect broken_by("di", db => db.games.remove("1")) == rule

  of_another_match = Private("2", game_of(rescued[..3]))
  expect broken_by("di", db => db.games.put("1", of_another_match)) == rule
}

fn end(edit db: State, ending: Ending, elapsed: Duration = 0s) {
  _ = db.matches.update("1", saved => { saved = saved.ended(ending, Moment.epoch() + elapsed) })
}

test "a match that's played out ends with the finishes that its filters gave" {
  moves = rescued + brightest
  (whole, real, swapped) =
    (stored(moves), Finishes { one: 32, two: 16 }, Finishes { one: 16, two: 32 })
  finishes = each(real, swapped)
  broken = broken_by("di", moves: moves[..15], db => {
    db.games.put("1", whole)
    end(edit db, :played_out(finishes))
  })

  expect if finishes == real { broken is none } else { broken == plays_out }
  expect broken_by("di", db => end(edit db, :played_out(real))) == fair_ending
}

test "a match that has ended never changes" {
  var before = State {}
  before.note_start(Moment.epoch())
  before.matches.insert("1", match_of("di", "ed"))
  end(edit before, :called_off)
  broken = first_broken_rule(before, "cy", Role.admin.rank(), Moment.epoch(), db => {
    db.matches.put("1", match_of("di", "ed"))
  })

  expect broken == "a match that has ended never changes"
}

test "nobody resigns for me, and I can't decline once I've played" {
  expect broken_by("di", db => end(edit db, :resigned(:one))) is none
  expect broken_by(each("ed", "cy"), Role.admin.rank(), db => end(edit db, :resigned(:one)))
    == fair_ending
  expect broken_by("di", moves: [], db => end(edit db, :did_not_play(:one))) is none
  expect broken_by("ed", moves: [], db => end(edit db, :did_not_play(:one))) == fair_ending
  expect broken_by("di", db => end(edit db, :did_not_play(:one))) == fair_ending
}

test "I only lose on time if it's my turn, my time is up, and I've played" {
  expect broken_by("ed", elapsed: 5m, db => end(edit db, :timed_out(:one), 5m)) is none
  expect broken_by("ed", elapsed: 299s, db => end(edit db, :timed_out(:one), 299s)) == fair_ending
  expect broken_by("di", elapsed: 5m, db => end(edit db, :timed_out(:two), 5m)) == fair_ending
  expect broken_by("ed", moves: [], elapsed: 5m, db => end(edit db, :timed_out(:one), 5m))
    == fair_ending

  opening = rescued[..1]
  expect broken_by("di", moves: opening, elapsed: 5m, db => end(edit db, :timed_out(:two), 5m))
    == fair_ending
  expect broken_by("cy", elapsed: 5m, db => end(edit db, :timed_out(:one), 5m)) == fair_ending
}

test "nobody calls me late during the grace, whether or not I've played" {
  (made, ending) = each((2, Ending.timed_out(:one)), (0, Ending.did_not_play(:one)))
  (moves, elapsed) = (rescued[..made], each(7m, 719s, 12m))
  broken = broken_by(
    "ed",
    moves: moves,
    elapsed: elapsed,
    started: 7m,
    db => end(edit db, ending, elapsed),
  )
  expect if elapsed == 12m { broken is none } else { broken == fair_ending }
}

test "the server's start is noted once, as it happens" {
  rule = "the server's start is noted once, as it happens"
  expect broken_by(each("di", ""), db => db.this_run.put(start_key, Moment.epoch())) == rule
  expect broken_by("ed", db => db.this_run.remove(start_key)) == rule
}

test "only a host who isn't playing calls off a match" {
  expect broken_by("cy", Role.host.rank(), db => end(edit db, :called_off)) is none
  expect broken_by("cy", db => end(edit db, :called_off)) == fair_ending
  expect broken_by(each("di", "ed"), Role.admin.rank(), db => end(edit db, :called_off))
    == fair_ending
}

test "only I can change my pencil marks" {
  rule = "only I can change my pencil marks"
  expect broken_by("di", db => db.marks.put(("di", "1"), Private("di", List<Mark>()))) is none
  planted = Private(each("di", "ed"), List<Mark>())
  expect broken_by("ed", db => db.marks.put(("di", "1"), planted)) == rule
  expect broken_by("di", db => db.marks.put(("di", "1"), Private("ed", List<Mark>()))) == rule
}

test "each move gets its full time" {
  rule = "each move gets its full time"
  next = stored(rescued[..3])
  expect broken_by("di", elapsed: 1m, db => db.games.put("1", next)) == rule
  backdated = match_of("ann", "bo")
  expect broken_by("cy", Role.host.rank(), elapsed: 1m, db => db.matches.put("2", backdated))
    == rule
}

test "only a move restarts the clock" {
  rule = "only a move restarts the clock"
  restarted = Match { ..match_of("di", "ed"), changed_at: Moment.epoch() + 4m }
  expect broken_by(each("di", "cy"), elapsed: 4m, db => db.matches.put("1", restarted)) == rule
  expect broken_by("di", elapsed: 4m, db => {
    db.games.put("1", stored(rescued[..3]))
    db.matches.put("1", restarted)
  }) is none
}

test "the sixteenth filter can't leave its match going" {
  moves = rescued + brightest
  expect broken_by("di", moves: moves[..15], db => db.games.put("1", stored(moves))) == plays_out
}

test "nobody slips out of a finished game's result" {
  moves = rescued + brightest
  expect broken_by("di", moves: moves[..15], db => {
    db.games.put("1", stored(moves))
    end(edit db, :resigned(:one))
  }) == plays_out
}

test "a player who moves late can't charge their own delay to their rival" {
  expect broken_by("di", elapsed: 5m, db => {
    db.games.put("1", stored(rescued[..3]))
    end(edit db, :timed_out(:two), 5m)
  }) == plays_out
}
