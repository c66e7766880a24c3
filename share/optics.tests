test "an empty stack and a lone filter pass the whole beam" {
  expect brightness([]) == 256
  expect brightness([each(Angle.all)]) == 256
}

test "a pair passes all, half or none" {
  expect Angle.all.map(angle => brightness([:deg0, angle])) == [256, 128, 0, 128]
  expect Angle.all.map(angle => brightness([:deg135, angle])) == [128, 0, 128, 256]
}

test "a filter between a crossed pair brings the light back, and one outside it doesn't" {
  expect brightness([:deg0, :deg45, :deg90]) == 64
  expect brightness([:deg0, :deg90, :deg45]) == 0
}

test "seven halvings leave two units" {
  expect brightness([:deg0, :deg45, :deg90, :deg135, :deg0, :deg45, :deg90, :deg135]) == 2
}

test "a stack passes as much in either direction" (stack: List<Angle>) {
  expect brightness(stack) == brightness(stack.reversed())
}
