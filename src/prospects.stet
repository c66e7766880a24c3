// What's next for an entrant in each tournament that's running.
import server/backend { User }
import ./access
import ./account
import ./progress
import ./state { State }
import ./tournament_row { Tournament }

// `sits_out` is a heat that they sit out before `next`, their earliest undecided fixture.
pub data Prospect { key id: Text, title: Text, sits_out: Int?, next: Meeting? }
pub data Meeting { heat: Int, rival: Text, is_playing: Bool, has_rival_withdrawn: Bool }

export query mine(user: User, db: State) -> List<Prospect> {
  progress.running(db).filter_map(id => {
    saved = access.any_tournament(db, id)
    if saved.is_still_in(user.id) { some(prospect_of(db, id, saved, user.id)) } else { none }
  })
}

fn prospect_of(db: State, id: Str, saved: Tournament, user_id: Str) -> Prospect {
  place = saved.entrants.find(user_id) else panic("they're an entrant")
  current = progress.current_heat(db, id, saved) else panic("it's running")
  var sits_out: Int? = none
  for heat in current..=saved.heat_count() {
    number = saved.schedule.find_where(it => it.heat == heat and it.has(place)) else {
      sits_out = heat
      continue
    }

    if progress.is_decided(db, id, number) { continue }
    (one, two) = saved.players(number)
    rival = if one == user_id { two } else { one }
    next = Meeting {
      heat,
      rival: account.name_of(db, rival),
      is_playing: progress.of_fixture(db, id, number) == :playing,
      has_rival_withdrawn: saved.withdrawn.has(rival),
    }

    return Prospect { id, title: saved.title, sits_out, next }
  }

  Prospect { id, title: saved.title, sits_out, next: none }
}
