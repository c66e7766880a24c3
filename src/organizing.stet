// What a host does to run a tournament. `Staff` refuses anyone else.
import calls
import unicode
import server/backend { Staff, Tx }
import ../share/fixture { EntrantCount, fewest_entrants, most_entrants }
import ../share/terms { Pace }
import ./access
import ./account
import ./hosting
import ./names { is_hidden }
import ./progress
import ./schedule { schedule_for }
import ./state { database, State }
import ./tournament_row { Tournament }

pub data Candidate { key id: Text, name: Text, email: Text, is_in_line: Bool }

// Everyone who could be entered.
export query candidates(_: Staff) -> List<Candidate> {
  db = database.state()
  able =
    database.members().list().items.filter(member => not member.disabled and not member.invited)
  able.map(member => Candidate {
    id: member.id,
    name: account.name_of(db, member.id),
    email: member.name,
    is_in_line: db.waiting.has(member.id),
  })
}

const longest_title = 60

// Returns the new tournament's id.
export mutation create(
  _: Staff,
  edit db: State,
  edit tx: Tx,
  title: Text,
  pace: Pace,
  entrants: List<Text>,
) -> Text {
  claim if succeeds {
    db.tournaments.row(result) is some(saved)
      and saved.title == title
      and saved.pace == pace
      and saved.entrants == entrants
  }

  // No match starts, and nobody leaves the line.
  claim identical(db, State { ..old db, tournaments: db.tournaments })

  if is_blank(title) or title.char_count() > longest_title {
    fail calls.invalid("Enter a title of up to {longest_title} characters.", field: "title")
  }

  count = EntrantCount.of(entrants.size)
    else fail calls.invalid("Choose {fewest_entrants} to {most_entrants} entrants.")
  if Set.of(entrants).size != count { fail calls.invalid("Nobody can be entered twice.") }
  for entrant in entrants { hosting.check_can_play(db, tx, entrant) }

  id = tx.new_id()
  schedule = schedule_for(count)
  db.tournaments.insert(id, Tournament { title, pace, created_at: tx.now, entrants, schedule })
  id
}

// `Str.is_blank` only knows ASCII's spaces.
fn is_blank(title: Str) -> Bool { unicode.words(title).all(word => word.chars.all(is_hidden)) }

// Calls off the tournament's matches that are going on. `seen_matches` is each fixture's latest
// match as it was when the host was asked to confirm, so any of them may have ended since.
export mutation stop(_: Staff, edit db: State, edit tx: Tx, id: Text, seen_matches: List<Text>) {
  // It keeps its table, and nobody is put in line.
  claim identical(db, State { ..old db, tournaments: db.tournaments, matches: db.matches })

  saved = access.running_tournament(db, id)
  match_ids = progress.latest_matches(db, id, saved)
  if not match_ids.all(match_id => seen_matches.has(match_id)) {
    fail calls.invalid("A match has started since you were asked, so nothing was stopped.")
  }

  for match_id in match_ids { access.check_may_cut_short(db, tx, match_id) }
  for match_id in match_ids {
    latest = access.any_match(db, match_id)
    if latest.ending is none { db.matches.put(match_id, latest.ended(:called_off, tx.now)) }
  }

  db.tournaments.put(id, Tournament { ..saved, is_stopped: true })
}
