// Starting a tournament's heats, which only a host does.
import calls { Seen }
import server/backend { Staff, Tx }
import server/members { Members }
import ../share/fixture { Forfeit }
import ../share/phrases { listed }
import ./access
import ./account
import ./hosting
import ./match_row { Match }
import ./progress
import ./state { database, State }
import ./tournament_row { Tournament }

// All that a press would do. `replaces` is the fixture's match that was called off, so an offer
// from before that match was started isn't the same as one from after.
pub data Offer { tournament: Text, heat: Int, fixtures: List<Due> }
pub data Due { key number: Int, replaces: Text?, forfeit: Forfeit? }

// Returns none if there's nothing to start.
export query next(_: Staff, id: Text) -> Offer? {
  db = database.state()
  saved = access.any_tournament(db, id)
  :running(heat) = progress.stage_of(db, id, saved) else return none
  fixtures = due_in(db, database.members(), id, saved, heat)
  if fixtures.is_empty() { none } else { Offer { tournament: id, heat, fixtures } }
}

export mutation start(_: Staff, edit db: State, edit tx: Tx, seen: Seen<Offer>) {
  id = seen.value.tournament
  saved = access.any_tournament(db, id)
  :running(heat) =
    progress.stage_of(db, id, saved) else fail calls.invalid("This tournament is over.")
  fixtures = due_in(db, tx.members, id, saved, heat)
  if fixtures.is_empty() { fail calls.invalid("Heat {heat} is still being played.") }
  seen.check_unchanged(
    Offer { tournament: id, heat, fixtures },
    message: "The tournament has changed since you saw it. Take another look.",
  )
  check_are_free(db, saved, fixtures)

  for due in fixtures {
    key = (copy id, due.number)
    if due.forfeit is some(forfeit) {
      db.starts.put(key, :forfeited(forfeit))
    } else {
      (one, two) = saved.players(due.number)
      paired = Match { one, two, pace: saved.pace, changed_at: tx.now, fixture: key }
      match_id = hosting.start_match(edit db, edit tx, paired)
      db.starts.put(key, :paired(match_id))
    }
  }
}

fn due_in(db: State, everyone: Members, id: Str, saved: Tournament, heat: Int) -> List<Due> {
  var due = List<Due>()
  for number, fixture in saved.schedule {
    if fixture.heat != heat or progress.of_fixture(db, id, number) != :waiting { continue }
    (one, two) = saved.players(number)
    forfeit = forfeit_when(is_absent(everyone, saved, one), is_absent(everyone, saved, two))
    due.push(Due { number, replaces: progress.match_of(db, id, number), forfeit })
  }

  due
}

fn is_absent(everyone: Members, saved: Tournament, entrant: Str) -> Bool {
  saved.withdrawn.has(entrant) or everyone.get(entrant)?.disabled == true
}

table forfeit_when(one_is_absent: Bool, two_is_absent: Bool) -> Forfeit? {
  false | false => none
  true  | false => :by_one(:one)
  false | true  => :by_one(:two)
  true  | true  => :by_both
}

fn check_are_free(db: State, saved: Tournament, fixtures: [Due]) {
  var busy = List<Text>()
  for due in fixtures {
    if due.forfeit is not none { continue }
    (one, two) = saved.players(due.number)
    for player in [one, two] {
      if db.current_match(player) is not none { busy.push(account.name_of(db, player)) }
    }
  }

  if busy.is_empty() { return }
  verb = if busy.size == 1 { "is" } else { "are" }
  fail calls.invalid("{listed(busy.sorted())} {verb} still in another match.")
}
