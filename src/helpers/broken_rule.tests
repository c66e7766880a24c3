// Trying an edit against `State.rules`, with no server.
import server/saved_state
import ../state { State }

// Returns the first rule that the edit breaks, so that one rule can't cover for another.
pub fn first_broken_rule(
  before: State,
  user_id: Str,
  role: Int,
  now: Moment,
  make_edit: fn(edit State),
) -> Text? {
  var after = copy before, tx = saved_state.fake_tx(user_id, now, role)
  make_edit(edit after)
  saved_state.run_rules(before, after, edit tx)
  "{(try tx.broken_rule).text()}"
}
