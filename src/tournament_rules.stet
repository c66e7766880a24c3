// How a tournament may change. tournament_rules.tests breaks each rule on purpose.
import server/saved_state { Tx }
import ../share/fixture { EntrantCount }
import ./match_row { Match }
import ./progress
import ./roles { Role }
import ./schedule { schedule_for }
import ./state { State }
import ./tournament_row { Tournament }

pub fn check(before: State, after: State, edit tx: Tx) {
  kept_terms = tx.keeps_rule(
    "only a host creates a tournament, and its terms stay",
    keeps_terms(before, after, tx),
  )
  proved require kept_terms

  kept_schedule =
    tx.keeps_rule("a tournament's schedule is all-play-all", keeps_schedule(before, after))
  proved require kept_schedule

  kept_decided = tx.keeps_rule(
    "only a host starts a fixture, and only one that's waiting",
    keeps_decided(before, after, tx),
  )
  proved require kept_decided

  kept_order = tx.keeps_rule(
    "a heat starts together, once every earlier one is decided",
    keeps_order(before, after),
  )
  proved require kept_order

  kept_fixtures = tx.keeps_rule(
    "a fixture gets its own new match, unless someone is absent",
    keeps_fixtures(before, after, tx),
  )
  proved require kept_fixtures

  kept_links = tx.keeps_rule(
    "a match only names the fixture that it was started for",
    keeps_links(before, after),
  )
  proved require kept_links

  kept_withdrawals = tx.keeps_rule(
    "only I or a host can withdraw me, and that's for good",
    keeps_withdrawals(before, after, tx),
  )
  proved require kept_withdrawals

  kept_over = tx.keeps_rule("a tournament that has ended never changes", keeps_over(before, after))
  proved require kept_over

  kept_stops = tx.keeps_rule(
    "only a host stops a tournament, and no match of it goes on",
    keeps_stops(before, after, tx),
  )
  proved require kept_stops
}

fn keeps_terms(before: State, after: State, tx: Tx) -> Bool {
  after.tournaments.all_changes(before.tournaments, (_, was, now) => {
    saved = now else return false
    earlier = was else return tx.role >= Role.host.rank()
    saved.title == earlier.title
      and saved.pace == earlier.pace
      and saved.created_at == earlier.created_at
      and saved.entrants == earlier.entrants
      and saved.schedule == earlier.schedule
  })
}

fn keeps_schedule(before: State, after: State) -> Bool {
  after.tournaments.all_changes(before.tournaments, (_, was, now) => {
    was is not none or (now is some(saved) and pairs_everyone_once(saved))
  })
}

// schedule.stet shows that each of its schedules is all-play-all.
fn pairs_everyone_once(saved: Tournament) -> Bool {
  count = EntrantCount.of(saved.entrants.size) else return false
  Set.of(saved.entrants).size == count and saved.schedule == schedule_for(count)
}

fn keeps_decided(before: State, after: State, tx: Tx) -> Bool {
  after.starts.all_changes(before.starts, (key, _, _) => {
    tx.role >= Role.host.rank() and progress.of_fixture(before, key.0, key.1) == :waiting
  })
}

fn keeps_order(before: State, after: State) -> Bool {
  after.starts.all_changes(before.starts, (key, _, _) => {
    starts_with_its_heat(before, after, key.0, key.1)
  })
}

// Every earlier heat was decided already, and nothing in this fixture's heat is left waiting.
fn starts_with_its_heat(before: State, after: State, id: Str, number: Int) -> Bool {
  saved = before.tournaments.get(id) else return false
  heat = saved.schedule.get(number)?.heat else return false
  every other, fixture in saved.schedule {
    (fixture.heat >= heat or progress.is_decided(before, id, other))
      and (fixture.heat != heat or progress.of_fixture(after, id, other) != :waiting)
  }
}

fn keeps_fixtures(before: State, after: State, tx: Tx) -> Bool {
  after.starts.all_changes(before.starts, (key, _, _) => {
    starts_fairly(before, after, key.0, key.1, tx)
  })
}

// Exactly those who are absent forfeit. If neither is, they get a new match, in the fixture's
// seats.
fn starts_fairly(before: State, after: State, id: Str, number: Int, tx: Tx) -> Bool {
  saved = before.tournaments.get(id) else return false
  (one, two) = saved.players(number)
  absent = (is_absent(saved, one, tx), is_absent(saved, two, tx))
  start = after.starts.get((id, number)) else return false
  match start {
    :forfeited(:by_one(seat)) => absent == (seat == :one, seat == :two)
    :forfeited(:by_both) => absent == (true, true)
    :paired(match_id) => absent == (false, false)
      and not before.matches.has(match_id)
      and after.matches.get(match_id)
        == Match { one, two, pace: saved.pace, changed_at: tx.now, fixture: (Text(id), number) }
  }
}

// heats.stet has a copy of this on purpose, so that one slip can't change both it and its check.
fn is_absent(saved: Tournament, entrant: Str, tx: Tx) -> Bool {
  saved.withdrawn.has(entrant) or tx.members.get(entrant)?.disabled == true
}

fn keeps_links(before: State, after: State) -> Bool {
  after.matches.all_changes(before.matches, (id, was, now) => {
    was is not none
      or (if now?.fixture is some(key) { after.starts.get(key) == :paired(id) } else { true })
  })
}

fn keeps_withdrawals(before: State, after: State, tx: Tx) -> Bool {
  after.tournaments.all_changes(before.tournaments, (_, was, now) => {
    now is some(saved) and withdraws_fairly(was, saved, tx)
  })
}

fn withdraws_fairly(was: Tournament?, now: Tournament, tx: Tx) -> Bool {
  earlier = was else return now.withdrawn.is_empty()
  earlier.withdrawn.all(entrant => now.withdrawn.has(entrant)) and now.withdrawn.all(entrant => {
    earlier.withdrawn.has(entrant) or entrant == tx.user_id or tx.role >= Role.host.rank()
  })
}

fn keeps_over(before: State, after: State) -> Bool {
  were_running = after.tournaments.all_changes(before.tournaments, (id, was, _) => {
    earlier = was else return true
    progress.stage_of(before, id, earlier) is :running(_)
  })

  were_running and after.starts.all_changes(before.starts, (key, _, _) => {
    after.tournaments.get(key.0)?.is_stopped == false
  })
}

fn keeps_stops(before: State, after: State, tx: Tx) -> Bool {
  after.tournaments.all_changes(before.tournaments, (id, _, now) => {
    saved = now else return true
    not saved.is_stopped
      or (tx.role >= Role.host.rank() and not progress.has_match_going_on(after, id, saved))
  })
}
