// How everyone has done. It's all counted from the matches' indexes, so there's no tally to go
// wrong.
import fields
import server/backend { User }
import ../share/name_order { name_order }
import ../share/terms { Verdict }
import ./state { State }

// `brightest` is their best finish as Glow, in a match that was played out.
pub data Record { points: Int, won: Int, drew: Int, lost: Int, brightest: Int? }
pub data Standing { key id: Text, rank: Int, name: Text, is_me: Bool, record: Record }

pub Record is fields.Fields
pub Standing is fields.Fields

pub fn record_of(db: State, id: Str) -> Record {
  claim result.won == matches_giving(db, id, :won)
  claim result.drew == matches_giving(db, id, :drew)
  claim result.lost == matches_giving(db, id, :lost)
  claim result.points == 2 * result.won + result.drew

  (won, drew) = (count(db, id, :won), count(db, id, :drew))
  best = db.matches.all_by(it => it.finish).under(id).reversed().limit(1).values().first()
  brightest = best?.finish_of(id)
  Record { points: 2 * won + drew, won, drew, lost: count(db, id, :lost), brightest }
}

fn count(db: State, id: Str, verdict: Verdict) -> Int {
  claim result == matches_giving(db, id, verdict)

  db.matches.count_by(it => it.verdict, (id, Int(verdict)))
}

// How many saved matches have this verdict for this player, as far as the store can count.
spec fn matches_giving(db: State, id: Str, verdict: Verdict) -> Int {
  min(db.matches.contents().filter((_, saved) => saved.gives(id, verdict)).size(), 1 << 50)
}

// Everyone who has a result, with the most points first.
export query list(user: User, db: State) -> List<Standing> {
  var all = List<Standing>()
  for row in db.names.all() {
    (id, record) = (row.key(), record_of(db, row.key()))
    if record.won + record.drew + record.lost == 0 { continue }
    all.push(Standing { id, rank: 1, name: row.value(), is_me: id == user.id, record })
  }

  all.sort_by(it => (-it.record.points, name_order(it.name)))
  for i in 1..all.size {
    is_tied = all[i].record.points == all[i - 1].record.points
    all[i].rank = if is_tied { all[i - 1].rank } else { i + 1 }
  }

  all
}
