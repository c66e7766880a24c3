// How fast a match is played, and how it can end.
import ./game { Finishes, Seat }

// `grace` is the least time that a move has after the server starts.
pub table Pace | time_to_move: Duration | grace: Duration | label: Str {
  quick        | 5m                     | 5m              | "5 minutes a move"
  daily        | 24h                    | 12h             | "24 hours a move"
}

// A case's seat is the one that resigned, was late, or never placed a filter.
pub type Ending =
  | played_out(Finishes)
  | resigned(Seat)
  | timed_out(Seat)
  | did_not_play(Seat)
  | called_off

pub type Verdict = won | drew | lost

// Returns none if the match counts for nobody.
pub fn Ending.verdict_for(self, seat: Seat) -> Verdict? {
  claim if self is :played_out(Finishes { one, two }) {
    (mine, theirs) = if seat == :one { (one, two) } else { (two, one) }
    (result == :won) == (mine > theirs)
      and (result == :lost) == (mine < theirs)
      and result is not none
  }

  claim if self is :resigned(loser) | :timed_out(loser) {
    result == (if seat == loser { Verdict.lost } else { Verdict.won })
  }

  claim (result is none) == (self is :did_not_play(_) | :called_off)

  winner: Seat? = match self {
    :played_out(finishes) => finishes.winner()
    :resigned(loser) | :timed_out(loser) => loser.rival()
    :did_not_play(_) | :called_off => return none
  }

  if winner is none { :drew } else if winner == seat { :won } else { :lost }
}

// However a match ends, nobody wins unless their rival loses, and it never counts for just one.
pub proof fn verdicts_agree(ending: Ending) {
  claim (ending.verdict_for(:one), ending.verdict_for(:two)) is (some(:won), some(:lost))
    | (some(:lost), some(:won))
    | (some(:drew), some(:drew))
    | (none, none)
}
