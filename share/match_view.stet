// A match as one person is shown it.
import ./board { Board }
import ./game { Seat }
import ./terms { Ending }

// `one` and `two` are the players' names. `my_seat` is none for someone who is only watching.
pub data MatchView {
  key id: Text,
  one: Text,
  two: Text,
  my_seat: Seat?,
  changed_at: Moment,
  ending: Ending?,
  board: Board,
  tournament: TournamentLink? = none,
}

// The tournament that a match is in, and its heat there.
pub data TournamentLink { id: Text, title: Text, heat: Int }

pub fn MatchView.name(self, seat: Seat) -> Text {
  if seat == :one { @one } else { @two }
}

pub fn MatchView.seat_to_move(self) -> Seat? {
  if @ending is none { @board.seat_to_move() } else { none }
}

pub fn MatchView.is_my_turn(self) -> Bool { @my_seat is not none and @seat_to_move() == @my_seat }
