// What the server saves, and the rules that it follows. Rows are held in memory, and each change is
// synced to a log on disk before the reply is sent.
import server/members
import server/private_rows { Private }
import server/saved_state
import server/store
import ../share/game { Game }
import ../share/mark { Mark }
import ../share/terms { Ending }
import ./match_row { Match, MatchIndexes }
import ./match_rules
import ./name_rules
import ./names { NameIndexes, UserName, key_of }
import ./progress
import ./roles { Role }
import ./tournament_row { Start, Tournament }
import ./tournament_rules

pub type State {
  // By user id. Show these to others, and not email addresses.
  pub names: store.Table<Text, UserName, store.InMemory, NameIndexes> = store.Table(),

  // When each player asked for a match, by user id.
  pub waiting: store.Table<Text, Moment> = store.Table(),

  // By id, so the oldest comes first.
  pub matches: store.Table<Text, Match, store.InMemory, MatchIndexes> = store.Table(),

  // Each match's moves, under its id. The match owns them, since neither player may see them all.
  pub games: store.Table<Text, Private<Game>> = store.Table(),

  // By user id and match id.
  pub marks: store.Table<(Text, Text), Private<List<Mark>>> = store.Table(),

  // By id, so the oldest comes first.
  pub tournaments: store.Table<Text, Tournament> = store.Table(),

  // By tournament id and the fixture's place in its schedule. There's no row until it's started.
  pub starts: store.Table<(Text, Int), Start> = store.Table(),

  // Its one row is when this server started. It isn't saved, so a start needs no room on the disk.
  pub this_run: store.Table<Text, Moment, store.Unsaved> = store.Table(),
}

pub State is store.Tables

pub const start_key = "start"

pub fn State.note_start(edit self, now: Moment) { @this_run.insert(start_key, now) }

pub fn State.started_at(self) -> Moment {
  @this_run.get(start_key) else panic("main notes the start before it serves")
}

// Both the next move's usual deadline and the grace after the server's start have passed.
pub spec fn State.time_is_up(self, id: Str, now: Moment) -> Bool {
  saved = @matches.row(id) else return false
  (usual, grace) = if saved.pace == :quick { (5m, 5m) } else { (24h, 12h) }
  now >= saved.changed_at + usual and now >= @started_at() + grace
}

// How many people have this name, however it's typed.
pub fn State.holders_of(self, name: Str) -> Int {
  spec holders = @names.contents().filter((_, held) => key_of(held) == key_of(name))
  claim result == min(holders.size(), 1 << 50)  // The store counts no further.

  @names.count_by(it => it.by_key, key_of(name))
}

// The id of the match that this player is in now.
pub fn State.current_match(self, user_id: Str) -> Text? {
  claim every id: Text {
    (result == id) == (@matches.row(id) is some(saved) and saved.is_being_played_by(user_id))
  }

  @matches.find(it => it.playing_now, user_id)?.0
}

// A match's game as it's saved, for claims. It has no row until its first move.
pub spec fn State.game(self, id: Str) -> Game {
  stored = @games.row(id) else return Game {}
  stored.read(private_rows.read_as(stored.owner)) else Game {}
}

pub spec fn State.ending_of(self, id: Str) -> Ending? { @matches.row(id)?.ending }

pub const database = saved_state.Database<State>.new()

// Users sign in with an email address that they've shown is theirs. Their session is in a cookie.
pub const store_options: saved_state.Options = saved_state.Options {
  members: members.Options {
    token_transport: :cookie,
    names: :confirmed_emails,
    // So that an admin who leaves can be removed by another.
    top_role: Role.admin.rank(),
  },
}

pub State is saved_state.Stored {
  keeps_members = true
  keeps_jobs = true
  staff_role = Role.host.rank()  // The lowest rank for an export that takes `Staff`.

  // This runs after every change, whichever mutation, job or sign-up made it. If a rule is broken,
  // nothing is saved. Each rule that has a `proved require` is also proved of every route and job.
  fn rules(before: State, after: State, edit tx: saved_state.Tx) {
    // A new table won't compile until it's listed here, which is the time to give it rules.
    State {
      names: _,
      waiting: _,
      matches: _,
      games: _,
      marks: _,
      tournaments: _,
      starts: _,
      this_run: _,
    } = after

    name_rules.check(before, after, edit tx)
    match_rules.check(before, after, edit tx)
    tournament_rules.check(before, after, edit tx)

    // What the rules above are for. No change to any table takes a result away, or alters it.
    if not tx.skips_proof {
      proved require every id: Text {
        every number: Int {
          if progress.of_fixture(before, id, number) is :decided(outcome) {
            progress.of_fixture(after, id, number) == :decided(outcome)
          }
        }
      }

      // Nor does any leave a stopped tournament with a match going on.
      proved require every id: Text {
        if progress.is_quiet_if_stopped(before, id) { progress.is_quiet_if_stopped(after, id) }
      }
    }
  }
}
