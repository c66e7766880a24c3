// Moves for tests to play.
import ./game { Game, seat_after }
import ./optics { Angle }
import ./round { Move }

// Makes moves from pairs of degrees and a gap.
pub fn moves_of(pairs: [(Int, Int)]) -> List<Move> {
  pairs.map(((degrees, gap)) => Move { angle: Angle.all[degrees / 45], gap })
}

// Glow rescues the light from 0. The stack ends as 135 0 0 45 45 90 90 135, which passes 16 units.
pub const rescued: List<Move> =
  moves_of([(0, 0), (0, 1), (90, 2), (45, 2), (45, 3), (90, 4), (135, 0), (135, 7)])

// The stack ends as 0 0 45 45 90 90 135 135, which passes 32 units.
pub const brightest: List<Move> =
  moves_of([(0, 0), (0, 1), (45, 2), (45, 3), (90, 4), (90, 5), (135, 6), (135, 7)])

// The first two filters are crossed, and nobody parts them.
pub const blacked_out: List<Move> =
  moves_of([(0, 0), (90, 1), (45, 2), (45, 3), (90, 4), (0, 5), (135, 6), (135, 7)])

pub fn game_of(moves: [Move]) -> Game {
  var game = Game {}
  for count, move in moves { game = game.after(seat_after(count) else never, move) }
  game
}
