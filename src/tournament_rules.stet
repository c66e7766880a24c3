// How a tournament may change. `State.rules` applies these to every change, whichever mutation made
// it.
import server/saved_state { Tx }
import ../share/fixture { EntrantCount }
import ./match_row { Match }
import ./progress
import ./roles { Role }
import ./schedule { schedule_for }
import ./state { State }
import ./tournament_row { Tournament }

pub fn keeps_terms(was: Tournament?, now: Tournament?, tx: Tx) -> Bool {
  saved = now else return false
  earlier = was else return tx.role >= Role.host.rank()
  saved.title == earlier.title
    and saved.pace == earlier.pace
    and saved.created_at == earlier.created_at
    and saved.entrants == earlier.entrants
    and saved.schedule == earlier.schedule
}

// schedule.stet shows that each of its schedules is all-play-all.
pub fn pairs_everyone_once(saved: Tournament) -> Bool {
  count = EntrantCount.of(saved.entrants.size) else return false
  Set.of(saved.entrants).size == count and saved.schedule == schedule_for(count)
}

// Every earlier heat was decided already, and nothing in this fixture's heat is left waiting.
pub fn starts_with_its_heat(before: State, after: State, id: Str, number: Int) -> Bool {
  saved = before.tournaments.get(id) else return false
  heat = saved.schedule.get(number)?.heat else return false
  every other, fixture in saved.schedule {
    (fixture.heat >= heat or progress.is_decided(before, id, other))
      and (fixture.heat != heat or progress.of_fixture(after, id, other) != :waiting)
  }
}

// Exactly those who are absent forfeit. If neither is, they get a new match, in the fixture's
// seats.
pub fn starts_fairly(before: State, after: State, id: Str, number: Int, tx: Tx) -> Bool {
  saved = before.tournaments.get(id) else return false
  (one, two) = saved.players(number)
  absent = (is_absent(saved, one, tx), is_absent(saved, two, tx))
  start = after.starts.get((id, number)) else return false
  match start {
    :forfeited(:by_one(seat)) => absent == (seat == :one, seat == :two)
    :forfeited(:by_both) => absent == (true, true)
    :paired(match_id) => absent == (false, false)
      and not before.matches.has(match_id)
      and after.matches.get(match_id)
        == Match { one, two, pace: saved.pace, changed_at: tx.now, fixture: (Text(id), number) }
  }
}

fn is_absent(saved: Tournament, entrant: Str, tx: Tx) -> Bool {
  saved.withdrawn.has(entrant) or tx.members.get(entrant)?.disabled == true
}

pub fn withdraws_fairly(was: Tournament?, now: Tournament, tx: Tx) -> Bool {
  earlier = was else return now.withdrawn.is_empty()
  earlier.withdrawn.all(entrant => now.withdrawn.has(entrant)) and now.withdrawn.all(entrant => {
    earlier.withdrawn.has(entrant) or entrant == tx.user_id or tx.role >= Role.host.rank()
  })
}
