import ./sample_games { brightest, game_of, moves_of, rescued }

fn angles(round: SeenRound) -> Text {
  round.turns.map(turn => if turn.angle is some(angle) { "{angle.degrees}" } else { "?" }).join(" ")
}

test "each player sees only their own angles, and someone who's watching sees none" {
  nearly_over = game_of(rescued[..7])
  expect angles(seen_by(nearly_over, :one).first) == "0 ? 90 ? 45 ? 135"
  expect angles(seen_by(nearly_over, :two).first) == "? 0 ? 45 ? 90 ?"
  expect angles(seen_by(nearly_over, none).first) == "? ? ? ? ? ? ?"
}

test "the first round is turned face up for everyone, while the second is hidden" {
  later = game_of(rescued + brightest[..3])
  expect angles(seen_by(later, each(none, some(Seat.one), some(Seat.two))).first)
    == "0 0 90 45 45 90 135 135"
  expect angles(seen_by(later, :one).second) == "? 0 ?"
  expect seen_by(later, none).finish_of(:two) == 16 and seen_by(later, none).finish_of(:one) is none
}

test "two hidden angles that pass the same light look the same" {
  (left, right) = (game_of(moves_of([(0, 0), (45, 1)])), game_of(moves_of([(0, 0), (135, 1)])))
  expect seen_by(left, :one) == seen_by(right, :one)
  expect seen_by(left, :two) != seen_by(right, :two)
}

test "a player can tell what's left in their hand, and where each filter stands" {
  seen = seen_by(game_of(rescued[..7]), :two).first
  expect seen.hand(:glow) == [:deg135]
  expect seen.order(4) == [0, 1, 3, 2]
  expect seen.order(7) == [6, 0, 1, 3, 4, 5, 2]
}

test "at any turn of any round, the hand and the stack are shown as they are" (
  picks: [(u8, u8); 8],
) {
  var round = Round {}, stacks: List<List<Angle>> = [[]]
  var hands: List<List<Angle>> = [Angle.all, Angle.all]
  for turn, pick in picks {
    expect round_seen_by(round, side_at(turn)).hand(side_at(turn)) == hands[turn % 2]
    angle = hands[turn % 2].remove(Int(pick.0) % (4 - turn / 2))
    gap = Int(pick.1) % (turn + 1)
    round = round.after(Move { angle, gap })
    stacks.push(stacks[turn][..gap] + [angle] + stacks[turn][gap..])
  }

  seen = round_seen_by(round, none)
  for count, stack in stacks {
    expect seen.order(count).filter_map(turn => seen.turns[turn].angle) == stack
  }
}
