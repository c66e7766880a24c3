// How a match may change. `State.rules` applies these to every change, and they're written without
// the mutations' helpers, so that one mistake can't be in both.
import server/saved_state { Tx }
import ./match_row { Match }
import ./roles { Role }

pub fn keeps_pairing(was: Match?, now: Match?, tx: Tx) -> Bool {
  saved = now else return false
  earlier = was else return tx.role >= Role.host.rank() and saved.ending is none
  saved.one == earlier.one and saved.two == earlier.two and saved.pace == earlier.pace
}
