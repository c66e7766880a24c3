// The rival in a practice game. It's given only what a person in its place would see.
import random { Rng }
import ./board { SeenRound }
import ./optics { Angle, brightness }
import ./round { Move, side_at, turns_in_round }

// One way that the face-down filters could be, with what that leaves in the rival's hand.
data Possibility { stack: List<Angle>, rival_hand: List<Angle> }

// Picks the move that does best on average over the possibilities, searching each as if its filters
// were face up.
pub fn choose_move(seen: SeenRound, edit rng: Rng) -> Move {
  (hand, possible) = (seen.hand(side_at(seen.turns.size)), possibilities(seen))

  // The whole round is too much to search from its first turns.
  horizon = if seen.turns.size < 2 { 4 } else { turns_in_round }
  var options = moves_for(hand, seen.turns.size)
  rng.shuffle(edit options)  // Otherwise it would always open the same way, and be easy to read.

  // A perfect rival would often win whatever is played, but a person may not. So of equal moves,
  // this takes the one that does most for the light now.
  best = options.max_by(
    move => (
      possible.sum(it => it.worth_of(move, hand, horizon, -unbounded, unbounded)),
      possible.sum(it => worth_to_last_mover(inserted(it.stack, move))),
    )
  )
  best else panic("the side whose turn it is has a filter left")
}

// Replays the round, keeping only the guesses that give each turn's brightness.
fn possibilities(seen: SeenRound) -> List<Possibility> {
  var possible: List<Possibility> = [Possibility { stack: [], rival_hand: Angle.all }]
  for turn in seen.turns {
    possible = possible.flat_map(it => it.successors(turn.angle, turn.gap))
    possible.retain(it => brightness(it.stack) == turn.brightness)
  }

  possible
}

fn Possibility.successors(self, own_angle: Angle?, gap: Int) -> List<Possibility> {
  if own_angle is some(angle) {
    return [Possibility { ..self, stack: inserted(@stack, Move { angle, gap }) }]
  }

  @rival_hand.map(angle => Possibility {
    stack: inserted(@stack, Move { angle, gap }),
    rival_hand: @rival_hand.filter(other => other != angle),
  })
}

const unbounded = 1_000

// What a move is worth to the side that makes it, if both play their best until the stack has
// `horizon` filters. It's an alpha-beta search, so it's only exact between `low` and `high`.
fn Possibility.worth_of(self, move: Move, hand: [Angle], horizon: Int, low: Int, high: Int) -> Int {
  stack = inserted(@stack, move)
  if stack.size >= horizon { return worth_to_last_mover(stack) }

  rivals_view = Possibility { stack, rival_hand: hand.filter(angle => angle != move.angle) }
  var worth = high
  for reply in moves_for(@rival_hand, rivals_view.stack.size) {
    worth = min(worth, -rivals_view.worth_of(reply, @rival_hand, horizon, -worth, -low))
    if worth <= low { break }
  }

  worth
}

// Any light is worth much more than none.
fn worth_to_last_mover(stack: [Angle]) -> Int {
  light: Int = brightness(stack)
  worth = if light == 0 { 0 } else { 16 + light }
  if side_at(stack.size - 1) == :glow { worth } else { -worth }
}

fn moves_for(hand: [Angle], stack_size: Size) -> List<Move> {
  hand.flat_map(angle => List.filled_by(stack_size + 1, gap => Move { angle, gap }))
}

fn inserted(stack: [Angle], move: Move) -> List<Angle> {
  var grown: List<Angle> = stack
  grown.insert(move.gap, move.angle)
  grown
}
