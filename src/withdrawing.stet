// Leaving a tournament for good. Nothing is forfeited until a fixture is started.
import calls
import server/backend { Staff, User }
import ./access
import ./account
import ./progress
import ./state { State }

export mutation myself(user: User, edit db: State, id: Text) { withdraw(edit db, id, user.id) }

export mutation entrant(_: Staff, edit db: State, id: Text, entrant_id: Text) {
  withdraw(edit db, id, entrant_id)
}

fn withdraw(edit db: State, id: Str, entrant_id: Str) {
  claim succeeds
    == ((old db).tournaments.row(id) is some(was)
      and progress.stage_of(old db, id, was) is :running(_)
      and was.is_still_in(entrant_id))
  claim if succeeds and (old db).tournaments.row(id) is some(was) {
    db.tournaments.row(id)?.withdrawn == was.withdrawn + [entrant_id]
  }

  // Their results stay, and a match that's going on carries on.
  claim identical(db, State { ..old db, tournaments: db.tournaments })

  var saved = access.running_tournament(db, id).0
  if not saved.entrants.has(entrant_id) { fail calls.not_found("There's no such entrant.") }
  if saved.withdrawn.has(entrant_id) {
    fail calls.invalid("{account.name_of(db, entrant_id)} has already withdrawn.")
  }

  saved.withdrawn.push(entrant_id)
  db.tournaments.put(id, saved)
}
