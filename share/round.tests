import ./sample_games { blacked_out, brightest, rescued }

test "the light goes out and comes back as filters are slipped in" {
  var round = Round {}
  for move in rescued { round = round.after(move) }
  readings = List.filled_by(9, count => Int(round.brightness_after(count)))
  expect readings == [256, 256, 256, 0, 64, 64, 64, 32, 16]
  expect round.finish() == 16
}

test "a round has a finish only after its eighth filter" {
  expect Round { moves: brightest[..7] }.finish() is none
  expect Round { moves: brightest }.finish() == 32
  expect Round { moves: blacked_out }.finish() == 0
}

test "each side has its own filter of each angle, and only one" {
  round = Round {}.after(Move { angle: :deg0, gap: 0 }).after(Move { angle: :deg0, gap: 0 })
  expect round.after(Move { angle: :deg0, gap: 0 }) fails Refusal.filter_is_used
}

test "a filter has to go in the stack or at one of its ends" {
  round = Round { moves: rescued[..2] }
  expect round.after(Move { angle: :deg45, gap: each(0, 1, 2) }).moves.size == 3
  expect round.after(Move { angle: :deg45, gap: each(-1, 3) }) fails Refusal.no_such_gap
}

test "there's no ninth turn" {
  round = Round { moves: rescued }
  expect round.after(Move { angle: :deg0, gap: 0 }) fails Refusal.round_is_over
}

// The model is Malus's law, in floating point, so it shares nothing with optics.stet.
test "any round's light matches the physics, and its finish is at most 32" (picks: [(u8, u8); 8]) {
  var round = Round {}, stack = List<Int>()
  var hands: List<List<Angle>> = [Angle.all, Angle.all]
  for turn, pick in picks {
    angle = hands[turn % 2].remove(Int(pick.0) % (4 - turn / 2))
    gap = Int(pick.1) % (turn + 1)
    round = round.after(Move { angle, gap })
    stack = stack[..gap] + [angle.degrees] + stack[gap..]

    var light = 256.0
    for i in 1..stack.size {
      cosine = F64(stack[i] - stack[i - 1]).to_radians().cos()
      light *= cosine * cosine
    }

    expect (F64(round.brightness_after(turn + 1)) - light).abs() < 0.001
  }

  expect round.finish() is some(0..=32)
}
