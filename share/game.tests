import ./sample_games { blacked_out, brightest, game_of, rescued }

test "nobody moves out of turn" {
  expect Game {}.after(:two, rescued[0]) fails Refusal.not_your_turn
  expect game_of(rescued[..1]).after(:one, rescued[1]) fails Refusal.not_your_turn
  expect game_of(rescued + rescued).after(each(Seat.all), rescued[0]) fails Refusal.not_your_turn
}

test "the sides swap after the eighth filter, with an empty stack and full hands" {
  halfway = game_of(rescued)
  expect halfway.after(:one, rescued[0]) fails Refusal.not_your_turn
  expect halfway.after(:two, Move { angle: :deg0, gap: 1 }) fails Refusal.no_such_gap
  expect halfway.after(:two, Move { angle: :deg0, gap: 0 }).move_count() == 9
  expect Seat.one.side_in(1) == :shade and Seat.one.side_in(2) == :glow
}

test "the brighter finish wins, and equal ones draw" {
  expect game_of(rescued + brightest[..7]).finishes() is none
  expect game_of(rescued + brightest).finishes() == Finishes { one: 32, two: 16 }
  expect game_of(rescued + brightest).finishes()?.winner() == :one
  expect game_of(rescued + blacked_out).finishes()?.winner() == :two
  expect Finishes { one: 0, two: 0 }.winner() is none
}
