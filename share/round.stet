// One round: eight turns, in each of which a side slips a filter into the stack.
import ./optics { Angle, Brightness, light_through }

pub const turns_in_round = 8

pub table Side | title: Str | aim: Str {
  glow         | "Glow"     | "Keep the crystal bright"
  shade        | "Shade"    | "Put the crystal out"
}

// Turns count from 0. Glow has the last one, since Shade could always use it to cross a pair.
pub fn side_at(turn: Int) -> Side {
  if turn % 2 == 0 { :shade } else { :glow }
}

// `gap` is how many filters were between this one and the lamp when it went in.
pub data Move { angle: Angle, gap: Int }

pub data Round { moves: List<Move> = [] } where is_legal(moves)

pub fn is_legal(moves: [Move]) -> Bool {
  claim result == (moves.size <= 8 and every turn in 0..moves.size { is_fair_move(moves, turn) })

  if moves.size > turns_in_round { return false }
  for turn, move in moves {
    if move.gap < 0 or move.gap > turn or was_used(moves, turn, move.angle) { return false }
  }

  true
}

// The filter went somewhere in the stack, and its side hadn't used it before.
spec fn is_fair_move(moves: [Move], turn: Int) -> Bool {
  moves.get(turn) is some(move) and 0 <= move.gap <= turn and every earlier in 0..turn {
    earlier % 2 != turn % 2 or moves[earlier].angle != move.angle
  }
}

// Whether the side that has this turn placed `angle` in an earlier one.
fn was_used(moves: [Move], turn: Size, angle: Angle) -> Bool {
  require turn <= moves.size

  for earlier in 0..turn {
    if side_at(earlier) == side_at(turn) and moves[earlier].angle == angle { return true }
  }

  false
}

pub table Refusal | message: Str {
  round_is_over   | "This round is over."
  not_your_turn   | "It isn't your turn."
  no_such_gap     | "There's no such place in the stack."
  filter_is_used  | "You've already used that filter in this round."
}

pub fn Round.is_over(self) -> Bool { @moves.size == turns_in_round }

pub spec fn Round.allows(self, move: Move) -> Bool {
  @moves.size < 8 and is_fair_move(@moves + [move], @moves.size)
}

// Returns the round as it is once the side whose turn it is has made this move.
pub fn Round.after(self, move: Move) -> Round fails Refusal {
  claim succeeds == @allows(move)
  claim if succeeds { result.moves == @moves + [move] }

  if @is_over() { fail Refusal.round_is_over }
  if move.gap < 0 or move.gap > @moves.size { fail Refusal.no_such_gap }
  if was_used(@moves, @moves.size, move.angle) { fail Refusal.filter_is_used }
  var moves = copy @moves
  moves.push(move)
  Round { moves }
}

// The crystal's brightness once the first `count` filters were in.
pub fn Round.brightness_after(self, count: Size) -> Brightness {
  require count <= @moves.size
  claim result == light_through(stack_of(@moves[..count]))

  var stack = List<Angle>()
  for turn, move in @moves[..count] {
    invariant stack == stack_of(@moves[..turn])

    stack.insert(move.gap, move.angle)
  }

  optics.brightness(stack)
}

// The stack that these moves build. Each filter goes in at its gap, and the rest keep their order.
pub spec fn stack_of(moves: [Move]) -> [Angle] {
  claim result.size == moves.size

  last = moves.last() else return []
  earlier = stack_of(moves[..moves.size - 1])
  gap = last.gap.clamp(0, earlier.size)  // A legal move's gap is in range already.
  earlier[..gap] + [last.angle] + earlier[gap..]
}

// Glow's score, once the round is over.
pub fn Round.finish(self) -> Brightness? {
  claim (result is none) == (@moves.size < 8)
  claim if result is some(light) { light == light_through(stack_of(@moves)) }

  if @is_over() { @brightness_after(turns_in_round) } else { none }
}
