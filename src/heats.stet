// Starting a tournament's heats, which only a host does.
import calls { Seen }
import server/backend { Staff, Tx }
import server/members { Members }
import ../share/fixture { Forfeit }
import ../share/name_order { name_order }
import ../share/phrases { listed }
import ./access
import ./account
import ./hosting
import ./match_row { Match }
import ./progress
import ./state { database, State }
import ./tournament_row { Tournament }

// All that a press would do. `replaces` is the fixture's match that was called off, so an offer
// from before that match was started isn't the same as one from after.
pub data Offer { tournament: Text, heat: Int, fixtures: List<Due> }
pub data Due { key number: Int, replaces: Text?, forfeit: Forfeit? }

// Returns none if there's nothing to start.
export query next(_: Staff, id: Text) -> Offer? {
  db = database.state()
  saved = access.any_tournament(db, id)
  :running(heat) = progress.stage_of(db, id, saved) else return none
  fixtures = due_in(db, database.members(), id, saved, heat)
  if fixtures.is_empty() { none } else { Offer { tournament: id, heat, fixtures } }
}

export mutation start(_: Staff, edit db: State, edit tx: Tx, seen: Seen<Offer>) {
  // A press does just what its screen offered, or else nothing.
  spec offer = seen.value
  claim if fails { identical(db, old db) }
  claim if succeeds {
    (old db).tournaments.row(offer.tournament) is some(row)
      and every due in offer.fixtures { is_started(old db, db, offer.tournament, row, due, tx.now) }
  }

  claim every key: (Text, Int) {
    db.starts.row(key) == (old db).starts.row(key)
      or (key.0 == offer.tournament and offer.fixtures.any(due => due.number == key.1))
  }

  id = seen.value.tournament
  (saved, heat) = access.running_tournament(db, id)
  fixtures = due_in(db, tx.members, id, saved, heat)
  if fixtures.is_empty() { fail calls.invalid("Heat {heat} is still being played.") }
  seen.check_unchanged(
    Offer { tournament: id, heat, fixtures },
    message: "The tournament has changed since you saw it. Take another look.",
  )
  check_are_free(db, saved, fixtures)

  for done, due in fixtures {
    invariant tx.now == (old tx).now and identical(tx.members, (old tx).members)
    invariant every match_id: Text {
      if (old db).matches.row(match_id) is some(other) { db.matches.row(match_id) == other }
    }

    invariant every match_id: Text { db.ending_of(match_id) == (old db).ending_of(match_id) }

    invariant every key: (Text, Int) {
      db.starts.row(key) == (old db).starts.row(key)
        or (key.0 == id and any i in 0..done { fixtures[i].number == key.1 })
    }

    invariant every i in 0..done { is_started(old db, db, id, saved, fixtures[i], tx.now) }

    key = (copy id, due.number)
    if due.forfeit is some(forfeit) {
      db.starts.put(key, :forfeited(forfeit))
    } else {
      (one, two) = saved.players(due.number)
      paired = Match { one, two, pace: saved.pace, changed_at: tx.now, fixture: key }
      match_id = hosting.start_match(edit db, edit tx, paired)
      db.starts.put(key, :paired(match_id))
    }
  }
}

// The fixture is forfeited as the offer said, or else it has a new match.
spec fn is_started(
  before: State,
  after: State,
  id: Text,
  saved: Tournament,
  due: Due,
  now: Moment,
) -> Bool {
  key = (id, due.number)
  if due.forfeit is some(forfeit) { return after.starts.row(key) == :forfeited(forfeit) }
  (one, two) = saved.players(due.number)
  after.starts.row(key) is some(:paired(match_id))
    and before.matches.row(match_id) is none
    and after.matches.row(match_id)
      == Match { one, two, pace: saved.pace, changed_at: now, fixture: key }
}

fn due_in(db: State, everyone: Members, id: Str, saved: Tournament, heat: Int) -> List<Due> {
  // It has each waiting fixture of the heat once, and no other.
  claim every it in result { is_due(db, everyone, id, saved, heat, it) }
  claim every i, a in result {
    every j, b in result {
      if i < j { a.number < b.number }
    }
  }

  claim every number, fixture in saved.schedule {
    if fixture.heat == heat and progress.of_fixture(db, id, number) == :waiting {
      result.any(it => it.number == number)
    }
  }

  var due = List<Due>()
  for number, fixture in saved.schedule {
    invariant every it in due {
      it.number < number and is_due(db, everyone, id, saved, heat, it)
    }

    invariant every i, a in due {
      every j, b in due {
        if i < j { a.number < b.number }
      }
    }

    invariant every earlier in 0..number {
      if saved.schedule[earlier].heat == heat and progress.of_fixture(db, id, earlier) == :waiting {
        due.any(it => it.number == earlier)
      }
    }

    if fixture.heat != heat or progress.of_fixture(db, id, number) != :waiting { continue }
    (one, two) = saved.players(number)
    forfeit = forfeit_when(is_absent(everyone, saved, one), is_absent(everyone, saved, two))
    due.push(Due { number, replaces: progress.match_of(db, id, number), forfeit })
  }

  due
}

spec fn is_due(
  db: State,
  everyone: Members,
  id: Str,
  saved: Tournament,
  heat: Int,
  due: Due,
) -> Bool {
  if saved.schedule.get(due.number)?.heat != heat { return false }
  (one, two) = saved.players(due.number)
  progress.of_fixture(db, id, due.number) == :waiting
    and due.forfeit
      == forfeit_when(is_absent(everyone, saved, one), is_absent(everyone, saved, two))
}

fn is_absent(everyone: Members, saved: Tournament, entrant: Str) -> Bool {
  saved.withdrawn.has(entrant) or everyone.get(entrant)?.disabled == true
}

table forfeit_when(one_is_absent: Bool, two_is_absent: Bool) -> Forfeit? {
  false | false => none
  true  | false => :by_one(:one)
  false | true  => :by_one(:two)
  true  | true  => :by_both
}

fn check_are_free(db: State, saved: Tournament, fixtures: [Due]) {
  var busy = List<Text>()
  for due in fixtures {
    if due.forfeit is not none { continue }
    (one, two) = saved.players(due.number)
    for player in [one, two] {
      if db.current_match(player) is not none { busy.push(account.name_of(db, player)) }
    }
  }

  if busy.is_empty() { return }
  verb = if busy.size == 1 { "is" } else { "are" }
  busy.sort_by(name => name_order(name))
  fail calls.invalid("{listed(busy)} {verb} still in another match.")
}
