// How a tournament may change. `State.rules` applies these to every change, whichever mutation made
// it.
import server/saved_state { Tx }
import ./roles { Role }
import ./schedule { is_all_play_all }
import ./tournament_row { Tournament }

pub fn keeps_terms(was: Tournament?, now: Tournament?, tx: Tx) -> Bool {
  saved = now else return false
  earlier = was else return tx.role >= Role.host.rank()
  saved.title == earlier.title
    and saved.pace == earlier.pace
    and saved.created_at == earlier.created_at
    and saved.entrants == earlier.entrants
    and saved.schedule == earlier.schedule
}

pub fn pairs_everyone_once(saved: Tournament) -> Bool {
  Set.of(saved.entrants).size == saved.entrants.size
    and is_all_play_all(saved.schedule, saved.entrants.size)
}
