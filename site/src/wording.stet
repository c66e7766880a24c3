// How a match is put into words, for a player or for someone who's watching.
import ../../share/game { Seat }
import ../../share/match_view { MatchView }
import ../../share/optics { Brightness }
import ../../share/round { Side }
import ../../share/terms { Ending }

// A player at the start of a sentence. A rival isn't named, since their name could be "You".
pub fn who(shown: MatchView, seat: Seat) -> Text {
  claim if shown.my_seat is some(own) { (result == "You") == (seat == own) }

  if shown.my_seat is none { return shown.name(seat) }
  if shown.my_seat == seat { "You" } else { "Your rival" }
}

pub fn headline(shown: MatchView) -> Text {
  // A player is told that they won exactly if they did, whatever anyone is called.
  claim if shown.my_seat is some(own) and shown.ending is some(ended) {
    (result == "You won") == (ended.verdict_for(own) == :won)
  }

  if shown.ending is some(ending) { return result_of(shown, ending) }
  seat = shown.seat_to_move() else panic("a match goes on only while there's a move to make")
  if shown.is_my_turn() { "Your turn" } else { "{shown.name(seat)}'s turn" }
}

fn result_of(shown: MatchView, ending: Ending) -> Text {
  winner: Seat = match ending.verdict_for(:one) {
    none => return "No result"
    some(:drew) => return "It's a draw"
    some(:won) => :one
    some(:lost) => :two
  }

  "{who(shown, winner)} won"
}

// The line under the headline.
pub fn detail(shown: MatchView) -> Text {
  if shown.ending is some(ending) { "{how_it_ended(shown, ending)}." } else { stakes(shown) }
}

pub fn how_it_ended(shown: MatchView, ending: Ending) -> Text {
  match ending {
    :played_out(finishes) =>
      "{max(finishes.one, finishes.two)} units to {min(finishes.one, finishes.two)}"
    :resigned(seat) => "{who(shown, seat)} resigned"
    :timed_out(seat) => "{who(shown, seat)} ran out of time"
    :did_not_play(seat) => "{who(shown, seat)} didn't play"
    :called_off => "The host called it off"
  }
}

// What a tournament makes of a match that has no result in the standings.
pub fn in_tournament(shown: MatchView) -> Text {
  match shown.ending {
    some(:did_not_play(seat)) =>
      "{who(shown, seat)} forfeited. {who(shown, seat.rival())} took 2 points in the tournament."
    some(:called_off) => "This match decided nothing."
    else => ""
  }
}

fn stakes(shown: MatchView) -> Text {
  match (shown.board.first.finish(), shown.my_seat) {
    (none, some(seat)) => "You're {seat.side_in(1).title}. {seat.side_in(1).aim}."
    (some(target), some(seat)) =>
      "Now you're {seat.side_in(2).title}. {goal(seat.side_in(2), target)}."
    (_, none) => "Every angle is hidden until its round ends."
  }
}

// No finish is above 32, since a stack with all four angles halves the beam at least three times.
fn goal(side: Side, target: Brightness) -> Text {
  match (side, target) {
    (:glow, 0) => "Finish with any light at all to win"
    (:glow, 32) => "Finish with a perfect 32 to draw"
    (:glow, _) => "Finish above {target} to win"
    (:shade, 0) => "Put the crystal out to draw"
    (:shade, _) => "Hold the finish under {target} to win"
  }
}
