// How far a tournament has got. A fixture's result is read from its match, so there's no copy of it
// to go wrong.
import ../share/fixture { Progress, progress_after }
import ../share/tournament_view { Stage }
import ./state { State }
import ./tournament_row { Tournament }

pub fn of_fixture(db: State, id: Str, number: Int) -> Progress {
  match db.starts.get((id, number)) {
    none => :waiting
    some(:forfeited(forfeit)) => :decided(:forfeited(forfeit))
    some(:paired(match_id)) => progress_after(db.matches.get(match_id)?.ending)
  }
}

pub fn is_decided(db: State, id: Str, number: Int) -> Bool {
  of_fixture(db, id, number) is :decided(_)
}

// The fixture's latest match, even if that was called off.
pub fn match_of(db: State, id: Str, number: Int) -> Text? {
  if db.starts.get((id, number)) is some(:paired(match_id)) { match_id } else { none }
}

pub fn latest_matches(db: State, id: Str, saved: Tournament) -> List<Text> {
  claim every match_id: Text {
    result.has(match_id) == is_latest_match(db, id, saved, match_id)
  }

  List.filled_by(saved.schedule.size, number => match_of(db, id, number)).filter_map(it => it)
}

pub spec fn is_latest_match(db: State, id: Str, saved: Tournament, match_id: Text) -> Bool {
  any number in 0..saved.schedule.size { db.starts.row((id, number)) == :paired(match_id) }
}

// The earliest heat that has an undecided fixture. It's none once they're all decided.
pub fn current_heat(db: State, id: Str, saved: Tournament) -> Int? {
  claim every number, fixture in saved.schedule {
    is_decided(db, id, number) or (result is some(heat) and heat <= fixture.heat)
  }

  claim if result is some(heat) {
    any number, fixture in saved.schedule {
      fixture.heat == heat and not is_decided(db, id, number)
    }
  }

  var earliest: Int? = none
  for number, fixture in saved.schedule {
    if not is_decided(db, id, number) { earliest = min(earliest else fixture.heat, fixture.heat) }
  }

  earliest
}

pub fn has_match_going_on(db: State, id: Str, saved: Tournament) -> Bool {
  any number in 0..saved.schedule.size { of_fixture(db, id, number) == :playing }
}

pub spec fn is_quiet_if_stopped(db: State, id: Str) -> Bool {
  saved = db.tournaments.row(id) else return true
  not (saved.is_stopped and has_match_going_on(db, id, saved))
}

// Where a tournament stands. This looks up every fixture, so lists use the shortcut below.
pub fn stage_of(db: State, id: Str, saved: Tournament) -> Stage {
  claim (result == :finished)
    == (not saved.is_stopped
      and every number in 0..saved.schedule.size { is_decided(db, id, number) })

  if saved.is_stopped { return :stopped }
  if current_heat(db, id, saved) is some(heat) { :running(heat) } else { :finished }
}

// How a tournament has ended, or none while it's running. No heat starts before the earlier ones
// are decided, so this shortcut only has to look up the last heat's fixtures.
fn quick_ending_of(db: State, id: Str, saved: Tournament) -> Stage? {
  if saved.is_stopped { return :stopped }
  last = saved.heat_count()
  is_open = any number, fixture in saved.schedule {
    fixture.heat == last and not is_decided(db, id, number)
  }

  if is_open { none } else { :finished }
}

// The same as `stage_of`, but quick for a tournament that has ended, as most in a list have.
pub fn quick_stage_of(db: State, id: Str, saved: Tournament) -> Stage {
  quick_ending_of(db, id, saved) else stage_of(db, id, saved)
}

// The ids of the tournaments that are running, with the newest first.
pub fn running(db: State) -> List<Text> {
  var ids = List<Text>()
  for row in db.tournaments.all().reversed() {
    id = row.key()
    if row.read(saved => quick_ending_of(db, id, saved) is none) { ids.push(id) }
  }

  ids
}
