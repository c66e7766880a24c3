// A saved match. Every player may see all of this. The moves are kept apart, in `State.games`.
import server/store
import ../share/game { Seat }
import ../share/terms { Ending, Pace, Verdict }

// `one` and `two` are the players' ids. `changed_at` is when the match began, had its latest move,
// or ended. `fixture` is a tournament's id and the fixture's number, unless it was paired by hand.
pub data Match {
  one: Text,
  two: Text,
  pace: Pace,
  changed_at: Moment,
  ending: Ending? = none,
  fixture: (Text, Int)? = none,
} where one != two

pub fn Match.player(self, seat: Seat) -> Text {
  claim @seat_of(result) == seat

  if seat == :one { @one } else { @two }
}

pub fn Match.seat_of(self, user_id: Str) -> Seat? {
  claim (result == :one) == (user_id == @one)
  claim (result == :two) == (user_id == @two)

  if user_id == @one { :one } else if user_id == @two { :two } else { none }
}

// How bright this player finished as Glow, if the match was played out.
pub fn Match.finish_of(self, user_id: Str) -> Int? {
  some(:played_out(finishes)) = @ending else return none
  if (try @seat_of(user_id)) == :one { finishes.one } else { finishes.two }
}

pub spec fn Match.is_being_played_by(self, user_id: Str) -> Bool {
  @ending is none and (user_id == @one or user_id == @two)
}

// Whether the match has ended with this verdict for this player.
pub spec fn Match.gives(self, user_id: Str, verdict: Verdict) -> Bool {
  @seat_of(user_id) is some(seat) and @ending?.verdict_for(seat) == verdict
}

// Nobody can move while the server is down, so a grace runs from when it started.
pub fn Match.move_is_due(self, started_at: Moment) -> Moment {
  max(@changed_at + @pace.time_to_move, started_at + @pace.grace)
}

pub fn Match.ended(self, ending: Ending, at: Moment) -> Match {
  Match { ..self, ending, changed_at: at }
}

pub data MatchIndexes {
  player: store.Index<Text>,
  playing_now: store.Index<Text>,
  has_ended: store.Index<Bool>,
  ended_at: store.Index<Moment>,
  verdict: store.Index<(Text, Int)>,  // by player and Verdict
  finish: store.Index<(Text, Int)>,   // by player and brightness
}

pub MatchIndexes is store.Indexes<Text, Match> {
  fn add_keys(edit self, _id: Text, saved: Match) {
    claim every id: Text {
      every verdict: Verdict {
        @verdict.has((id, Int(verdict)))
          == ((old @verdict).has((id, Int(verdict))) or saved.gives(id, verdict))
      }
    }

    claim every id: Text {
      @playing_now.has(id) == ((old @playing_now).has(id) or saved.is_being_played_by(id))
    }

    @has_ended.add(saved.ending is not none)
    if saved.ending is not none { @ended_at.add(saved.changed_at) }
    for seat in Seat.all {
      id = saved.player(seat)
      @player.add(id)

      // This key is unique, so the store refuses to put anyone in two matches at once.
      if saved.ending is none { @playing_now.add_unique(id) }
      if saved.ending?.verdict_for(seat) is some(verdict) { @verdict.add((id, Int(verdict))) }
      if saved.finish_of(id) is some(finish) { @finish.add((id, finish)) }
    }
  }
}
