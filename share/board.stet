// What one person may know of a game.
import ./game { Game, RoundNumber, Seat, round_after, seat_after }
import ./optics { Angle, Brightness, full_beam, light_through }
import ./round { Move, Round, Side, side_at, stack_of, turns_in_round }

// `angle` is none while the filter is face down. `brightness` is the crystal's, after this turn.
pub data Turn { gap: Int, angle: Angle?, brightness: Brightness }

pub data SeenRound { turns: List<Turn> = [] }
pub data Board { first: SeenRound, second: SeenRound }

// `seat` is none for someone who is only watching.
pub fn seen_by(game: Game, seat: Seat?) -> Board {
  // Seat one placed the first round's even turns and the second's odd ones.
  claim shows_just(game.first, result.first, seat == :one, seat == :two)
  claim shows_just(game.second, result.second, seat == :two, seat == :one)

  Board {
    first: round_seen_by(game.first, seat?.side_in(1)),
    second: round_seen_by(game.second, seat?.side_in(2)),
  }
}

// Each turn shows its place and its brightness. It shows its angle exactly if the filter is the
// viewer's own, or all eight have been placed.
spec fn shows_just(round: Round, seen: SeenRound, owns_even: Bool, owns_odd: Bool) -> Bool {
  seen.turns.size == round.moves.size and every i in 0..round.moves.size {
    is_own = if i % 2 == 0 { owns_even } else { owns_odd }
    seen.turns[i].gap == round.moves[i].gap
      and seen.turns[i].brightness == light_through(stack_of(round.moves[..i + 1]))
      and if is_own or round.moves.size == 8 {
        seen.turns[i].angle == round.moves[i].angle
      } else {
        seen.turns[i].angle is none
      }
  }
}

pub fn round_seen_by(round: Round, side: Side?) -> SeenRound {
  turns = List.filled_by(round.moves.size, turn => Turn {
    gap: round.moves[turn].gap,
    angle: if round.is_over() or side == side_at(turn) { round.moves[turn].angle } else { none },
    brightness: round.brightness_after(turn + 1),
  })

  SeenRound { turns }
}

pub fn SeenRound.is_over(self) -> Bool { @turns.size == turns_in_round }

pub fn SeenRound.brightness(self) -> Brightness { @turns.last()?.brightness else full_beam }

pub fn SeenRound.finish(self) -> Brightness? {
  if @is_over() { @brightness() } else { none }
}

// The filters that the viewer has left, if they're playing `side`.
pub fn SeenRound.hand(self, side: Side) -> List<Angle> {
  var left: List<Angle> = Angle.all
  for i, turn in @turns {
    if side_at(i) == side { left.retain(angle => turn.angle != angle) }
  }

  left
}

// The first `count` turns, in the order that their filters stand in, from the lamp's end.
pub fn SeenRound.order(self, count: Size) -> List<Size> {
  var order = List<Size>()
  for i, turn in @turns[..count] { order.insert(turn.gap, i) }
  order
}

pub fn Board.move_count(self) -> Int { @first.turns.size + @second.turns.size }
pub fn Board.current_round(self) -> RoundNumber { round_after(@move_count()) }
pub fn Board.seat_to_move(self) -> Seat? { seat_after(@move_count()) }

pub fn Board.has_played(self, seat: Seat) -> Bool {
  @move_count() >= (if seat == :one { 1 } else { 2 })
}

pub fn Board.round(self, number: RoundNumber) -> SeenRound {
  if number == 1 { @first } else { @second }
}

// How bright this seat finished as Glow.
pub fn Board.finish_of(self, seat: Seat) -> Brightness? {
  if seat.side_in(1) == :glow { @first.finish() } else { @second.finish() }
}

// Whoever is looking, a seat's score is the light of its round as Glow, once that round is over.
pub proof fn shows_true_finishes(game: Game, viewer: Seat?, seat: Seat) {
  claim if seen_by(game, viewer).finish_of(seat) is some(shown) {
    shown == game.light_as_glow(seat)
  }

  claim (seen_by(game, viewer).finish_of(seat) is none)
    == (game.move_count() < (if seat == :two { 8 } else { 16 }))
}

// Whether two games differ only in what's hidden from `seat`.
pub spec fn look_alike(a: Game, b: Game, seat: Seat?) -> Bool {
  rounds_look_alike(a.first, b.first, seat == :one, seat == :two)
    and rounds_look_alike(a.second, b.second, seat == :two, seat == :one)
}

// Each turn has the same place and light, and the same angle if that's one's own or revealed.
spec fn rounds_look_alike(a: Round, b: Round, owns_even: Bool, owns_odd: Bool) -> Bool {
  a.moves.size == b.moves.size and every i in 0..a.moves.size {
    is_own = if i % 2 == 0 { owns_even } else { owns_odd }
    a.moves[i].gap == b.moves[i].gap
      and light_through(stack_of(a.moves[..i + 1])) == light_through(stack_of(b.moves[..i + 1]))
      and if is_own or a.moves.size == 8 { a.moves[i].angle == b.moves[i].angle }
  }
}

pub proof fn alike_games_give_one_board(a: Game, b: Game, seat: Seat?) {
  claim if look_alike(a, b, seat) { seen_by(a, seat) == seen_by(b, seat) }
}

// So trying a move tells a player nothing about their rival's filters.
pub proof fn alike_games_allow_the_same(a: Game, b: Game, seat: Seat, move: Move) {
  claim if look_alike(a, b, seat) { a.allows(seat, move) == b.allows(seat, move) }
}
