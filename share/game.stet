// Two rounds, with the sides swapped between them. A Game has every angle in it, so the server
// never sends one. What it sends is in board.stet.
import ./optics { Brightness, light_through }
import ./round { Move, Refusal, Round, Side, side_at, stack_of, turns_in_round }

// Seat one is Shade in the first round, and Glow in the second.
pub type Seat = one | two
pub type RoundNumber = Int where 1 <= it <= 2

pub fn Seat.rival(self) -> Seat {
  claim result != self

  if self == :one { :two } else { :one }
}

pub table seat_on(side: Side, number: RoundNumber) -> Seat {
  :shade | 1 => :one
  :glow  | 1 => :two
  :shade | _ => :two
  :glow  | _ => :one
}

pub fn Seat.side_in(self, number: RoundNumber) -> Side {
  claim (result == :glow) == ((self, number) is (:two, 1) | (:one, 2))

  if self == seat_on(:glow, number) { :glow } else { :shade }
}

// The round that's being played after this many moves, or else the last one.
pub fn round_after(move_count: Int) -> RoundNumber {
  if move_count < turns_in_round { 1 } else { 2 }
}

// Whose turn it is after this many moves. It's none once both rounds are over.
pub fn seat_after(move_count: Int) -> Seat? {
  claim if 0 <= move_count < 8 { (result == :one) == (move_count % 2 == 0) }
  claim if 8 <= move_count < 16 { (result == :two) == (move_count % 2 == 0) }
  claim (result is none) == (move_count >= 16)

  if move_count >= 2 * turns_in_round { return none }
  seat_on(side_at(move_count), round_after(move_count))
}

pub data Game { first: Round = Round {}, second: Round = Round {} }
  where first.is_over() or second.moves.is_empty()

pub fn Game.move_count(self) -> Int { @first.moves.size + @second.moves.size }

pub spec fn Game.moves(self) -> [Move] { @first.moves + @second.moves }

// It's this seat's turn, and the round that's being played allows the move.
pub spec fn Game.allows(self, seat: Seat, move: Move) -> Bool {
  round = if @first.moves.size < 8 { @first } else { @second }
  seat_after(@moves().size) == seat and round.allows(move)
}

// Returns the game as it is once `seat` has made this move.
pub fn Game.after(self, seat: Seat, move: Move) -> Game fails Refusal {
  claim succeeds == @allows(seat, move)
  claim if succeeds { result.moves() == @moves() + [move] }

  if seat_after(@move_count()) != seat { fail Refusal.not_your_turn }
  if @first.is_over() {
    Game { first: @first, second: @second.after(move) }
  } else {
    Game { first: @first.after(move) }
  }
}

// How bright each seat finished as Glow.
pub data Finishes { one: Brightness, two: Brightness }

// The light through the stack of the round in which this seat is Glow.
pub spec fn Game.light_as_glow(self, seat: Seat) -> Int {
  light_through(stack_of(if seat == :two { @first.moves } else { @second.moves }))
}

pub fn Game.finishes(self) -> Finishes? {
  claim (result is none) == (@first.moves.size + @second.moves.size < 16)
  claim if result is some(Finishes { one, two }) {
    one == @light_as_glow(:one) and two == @light_as_glow(:two)
  }

  Finishes { one: try @second.finish(), two: try @first.finish() }
}

// Returns none for a draw.
pub fn Finishes.winner(self) -> Seat? {
  claim (result == :one) == (@one > @two)
  claim (result == :two) == (@two > @one)

  if @one == @two { none } else if @one > @two { :one } else { :two }
}

// The winner is the one whose stack passed more light when they were Glow.
pub proof fn brighter_stack_wins(game: Game, seat: Seat, other: Seat) {
  require game.move_count() == 16 and seat != other

  claim (game.finishes()?.winner() == seat)
    == (game.light_as_glow(seat) > game.light_as_glow(other))
}
