// How much light gets through a stack of filters.

pub table Angle | degrees: Int {
  deg0          | 0
  deg45         | 45
  deg90         | 90
  deg135        | 135
}

claim every angle: Angle { angle.degrees == 45 * Int(angle) }

pub const full_beam = 256

pub type Brightness = Int where 0 <= it <= full_beam

// How two neighbors stand to each other.
pub type Relation = aligned | diagonal | crossed

// A filter looks the same after half a turn, so 135° is 45° from 0°.
pub fn relation(a: Angle, b: Angle) -> Relation {
  claim (result == :aligned) == (a == b)
  claim (result == :crossed) == ((a.degrees + 90) % 180 == b.degrees)

  match (a.degrees - b.degrees).abs() {
    0 => :aligned
    90 => :crossed
    else => :diagonal
  }
}

fn Relation.passes(self, light: Brightness) -> Brightness {
  match self {
    :aligned => light
    :diagonal => light / 2
    :crossed => 0
  }
}

// The light that reaches the crystal. A stack is listed from the lamp's end.
pub fn brightness(stack: [Angle]) -> Brightness {
  // Each diagonal pair halves the beam exactly, in any stack that a round can build.
  claim if stack.size <= 8 { is_light_after(stack, stack.size, result) }
  claim if stack.size <= 8 { result == light_through(stack) }

  var light: Brightness = full_beam
  for i in 1..stack.size {
    invariant if stack.size <= 8 { is_light_after(stack, i, light) }

    light = relation(stack[i - 1], stack[i]).passes(light)
  }

  light
}

// What a stack of up to eight filters passes. The claims about rounds and games rest on this.
pub spec fn light_through(stack: [Angle]) -> Int {
  if pairs(stack, stack.size, :crossed) > 0 { return 0 }
  [256, 128, 64, 32, 16, 8, 4, 2].get(pairs(stack, stack.size, :diagonal)) else 0
}

spec fn is_light_after(stack: [Angle], count: Int, light: Int) -> Bool {
  if pairs(stack, count, :crossed) > 0 {
    light == 0
  } else {
    light * doubled(pairs(stack, count, :diagonal)) == 256
  }
}

// How many of the neighbors among the first `count` filters have this relation.
spec fn pairs(stack: [Angle], count: Int, wanted: Relation) -> Int {
  claim 0 <= result <= max(0, count - 1)

  if count < 2 or count > stack.size { return 0 }
  last_pair = relation(stack[count - 2], stack[count - 1])
  pairs(stack, count - 1, wanted) + (if last_pair == wanted { 1 } else { 0 })
}

spec fn doubled(times: Int) -> Int { [1, 2, 4, 8, 16, 32, 64, 128].get(times) else 0 }
