// What a host does to run a tournament. `Staff` refuses anyone else.
import calls
import unicode
import server/backend { Staff, Tx }
import ../share/fixture { EntrantCount, fewest_entrants, most_entrants }
import ../share/terms { Pace }
import ./access
import ./account
import ./hosting
import ./match_row { Match }
import ./names { is_hidden }
import ./progress
import ./roles { Role }
import ./schedule { schedule_for }
import ./state { database, State }
import ./tournament_row { Tournament }

pub data Candidate { key id: Text, name: Text, email: Text, is_in_line: Bool }

// Everyone who could be entered.
export query candidates(_: Staff) -> List<Candidate> {
  db = database.state()
  active = database.members().list().items.filter(account.is_active)
  active.map(member => Candidate {
    id: member.id,
    name: account.name_of(db, member.id),
    email: member.name,
    is_in_line: db.waiting.has(member.id),
  })
}

const longest_title = 60

// Returns the new tournament's id.
export mutation create(
  _: Staff,
  edit db: State,
  edit tx: Tx,
  title: Text,
  pace: Pace,
  entrants: List<Text>,
) -> Text {
  claim if succeeds {
    db.tournaments.row(result) is some(saved)
      and saved.title == title
      and saved.pace == pace
      and saved.entrants == entrants
  }

  // No match starts, and nobody leaves the line.
  claim identical(db, State { ..old db, tournaments: db.tournaments })

  if is_blank(title) or title.char_count() > longest_title {
    fail calls.invalid("Enter a title of up to {longest_title} characters.", field: "title")
  }

  count = EntrantCount.of(entrants.size)
    else fail calls.invalid("Choose {fewest_entrants} to {most_entrants} entrants.")
  if Set.of(entrants).size != count { fail calls.invalid("Nobody can be entered twice.") }
  for entrant in entrants { hosting.check_can_play(db, tx, entrant) }

  id = tx.new_id()
  schedule = schedule_for(count)
  db.tournaments.insert(id, Tournament { title, pace, created_at: tx.now, entrants, schedule })
  id
}

// `Str.is_blank` only knows ASCII's spaces.
fn is_blank(title: Str) -> Bool { unicode.words(title).all(word => word.chars.all(is_hidden)) }

// Calls off the tournament's matches that are going on. `seen_matches` is each fixture's latest
// match as it was when the host was asked to confirm, so any of them may have ended since.
export mutation stop(_: Staff, edit db: State, edit tx: Tx, id: Text, seen_matches: List<Text>) {
  claim succeeds
    == ((old db).tournaments.row(id) is some(was)
      and progress.stage_of(old db, id, was) is :running(_)
      and every match_id: Text {
        if progress.is_latest_match(old db, id, was, match_id) {
          seen_matches.has(match_id)
            and (old db).matches.row(match_id) is some(latest)
            and (latest.ending is not none
              or ((old tx).role >= Role.host.rank() and latest.seat_of((old tx).user_id) is none))
        }
      })

  // It happens whole or not at all.
  claim if fails { identical(db, old db) }
  claim if succeeds and (old db).tournaments.row(id) is some(was) {
    db.tournaments.row(id) == Tournament { ..was, is_stopped: true }
      and not progress.has_match_going_on(db, id, was)
  }

  // The only matches to change are its own that were going on, and they're called off.
  claim every match_id: Text {
    db.matches.row(match_id) == (old db).matches.row(match_id)
      or ((old db).tournaments.row(id) is some(was)
        and progress.is_latest_match(old db, id, was, match_id)
        and is_called_off(old db, db, match_id, tx.now))
  }

  // No other tournament changes, and nobody is put in line.
  claim db.tournaments.differs_only_at(old db.tournaments, id)
  claim identical(db, State { ..old db, tournaments: db.tournaments, matches: db.matches })

  (saved, _) = access.running_tournament(db, id)
  match_ids = progress.latest_matches(db, id, saved)
  if not match_ids.all(match_id => seen_matches.has(match_id)) {
    fail calls.invalid("A match has started since you were asked, so nothing was stopped.")
  }

  for match_id in match_ids { access.check_may_cut_short(db, tx, match_id) }
  for done, match_id in match_ids {
    invariant every i in 0..done { db.ending_of(match_ids[i]) is not none }

    latest = access.any_match(db, match_id)
    if latest.ending is none { db.matches.put(match_id, latest.ended(:called_off, tx.now)) }
  }

  db.tournaments.put(id, Tournament { ..saved, is_stopped: true })
}

spec fn is_called_off(before: State, after: State, match_id: Str, now: Moment) -> Bool {
  before.matches.row(match_id) is some(was)
    and was.ending is none
    and after.matches.row(match_id) == Match { ..was, ending: :called_off, changed_at: now }
}
