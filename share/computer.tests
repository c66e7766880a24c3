import ./board { round_seen_by }
import ./round { Round, Side }
import ./sample_games { moves_of, rescued }

test "it works out which angles fit the light" {
  seen = round_seen_by(Round { moves: moves_of([(45, 0), (0, 1)]) }, :glow)
  expect possibilities(seen).map(it => it.stack[0]) == [:deg45, :deg135]
}

test "as Glow, it parts a crossed pair" (seed: u8) {
  var rng = random.new(seed)
  dark = Round { moves: rescued[..3] }
  expect dark.after(choose_move(round_seen_by(dark, :glow), edit rng)).brightness_after(4) == 64
}

// `Round.after` fails if the computer makes a move that isn't allowed.
fn finish_against_chance(computer: Side, edit rng: Rng) -> Int {
  var round = Round {}
  for turn in 0..8 {
    seen = round_seen_by(round, side_at(turn))
    options = moves_for(seen.hand(side_at(turn)), turn)
    move = if side_at(turn) == computer {
      choose_move(seen, edit rng)
    } else {
      options[rng.below(options.size)]
    }

    round = round.after(move)
  }

  round.finish() else never
}

// Even a perfect Glow is left in the dark by a random Shade in about one round out of eleven.
test "it wins at least four matches in five against someone who plays at random" {
  set_time_limit(120s)
  var rng = random.new(1), wins = 0
  for _ in 0..200 {
    as_glow = finish_against_chance(:glow, edit rng)
    if as_glow > finish_against_chance(:shade, edit rng) { wins += 1 }
  }

  expect wins >= 160
}
