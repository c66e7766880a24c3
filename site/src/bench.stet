// The lamp, the stack and the crystal.
import icons { Icon }
import ../../share/board { SeenRound }
import ../../share/optics { Angle, Brightness, full_beam }
import ../../share/round { Move, Side, side_at }
import ./drawings { Crystal, Disc, Lamp, apparent }

// A filter in the stack. They're numbered from 1, in the order that they went in.
pub data Piece { key number: Int, side: Side, angle: Angle? }

pub data Stack { pieces: List<Piece>, brightness: Brightness }

// The light in a gap. It's none if a face-down filter comes before it, unless it's the last.
fn Stack.light_at(self, gap: Size) -> Brightness? {
  if gap == @pieces.size { return @brightness }
  angles = @pieces[..gap].filter_map(piece => piece.angle)
  if angles.size == gap { optics.brightness(angles) } else { none }
}

fn Stack.gap_name(self, gap: Size) -> Text {
  match (@pieces.get(gap - 1), @pieces.get(gap)) {
    (some(left), some(right)) => "Between filters {left.number} and {right.number}"
    (some(left), none) => "After filter {left.number}"
    (none, some(right)) => "Before filter {right.number}"
    (none, none) => "In the beam"
  }
}

pub fn Stack.face_up(angles: [Angle]) -> Stack {
  pieces = List.filled_by(angles.size, i => Piece { number: i + 1, side: :shade, angle: angles[i] })
  Stack { pieces, brightness: optics.brightness(angles) }
}

// This is for a stack that's all face up, since it works out the new brightness.
pub fn Stack.with_added(self, side: Side, move: Move) -> Stack {
  var pieces = copy @pieces
  pieces.insert(move.gap, Piece { number: pieces.size + 1, side, angle: move.angle })
  Stack { pieces, brightness: optics.brightness(pieces.filter_map(piece => piece.angle)) }
}

// The stack as it stood once the first `count` filters of a round were in.
pub fn Stack.after(seen: SeenRound, count: Size) -> Stack {
  pieces = seen.order(count)
    .map(turn => Piece { number: turn + 1, side: side_at(turn), angle: seen.turns[turn].angle })
  Stack { pieces, brightness: seen.turns.get(count - 1)?.brightness else full_beam }
}

// What a player has picked so far, for the move that they're making.
pub data Choice { side: Side, angle: Angle?, gap: Int? }

// With a `choice`, each gap is a button. `note` draws what goes under each filter.
pub view Bench(stack: Stack, choice: Choice? = none, on.pick_gap: Int, note: view(Piece)) {
  <div class="bench" role="group" aria-label="The stack">
    <div class="source">
      <div class="picture"><Lamp/></div>
      <p class="label"><b>"{full_beam}"</b><small>"Lamp"</small></p>
    </div>
    for gap, piece in stack.pieces {
      <Gap stack={stack} gap={gap} choice={choice} on.pick={on.pick_gap(gap)}/>
      <div class="piece side-{piece.side.name}">
        <span class="tag" class.latest={piece.number == stack.pieces.size}>
          <span class="sr-only">"{piece.side.title}'s filter "</span>
          "{piece.number}"
        </span>
        <div class="picture"><Disc angle={piece.angle} side={piece.side}/></div>
        <div class="label">
          if piece.angle is some(angle) {
            <b class="angle">"{angle.degrees}°"</b>
          } else {
            <span class="angle sr-only">"face down"</span>
          }
          note(piece)
        </div>
      </div>
    }
    <Gap
      stack={stack}
      gap={stack.pieces.size}
      choice={choice}
      on.pick={on.pick_gap(stack.pieces.size)}
    />
    <div class="target">
      <div class="picture"><Crystal brightness={stack.brightness}/></div>
      <p class="label" role="status">
        <b class="reading">"{stack.brightness}"</b><small>"Crystal"</small>
      </p>
    </div>
  </div>
}

view Gap(stack: Stack, gap: Size, choice: Choice?, on.pick) {
  live is_outer = gap == 0 or gap == stack.pieces.size

  <div class="gap" class.outer={@is_outer}>
    if stack.light_at(gap) is some(light) {
      <span class="beam" style.--light={apparent(light)}></span>
      if not @is_outer and choice is none { <small class="passing">"{light}"</small> }
    } else {
      <span class="unknown"></span>
    }
    if choice is some(picked) {
      <button
        class="plain slot side-{picked.side.name}"
        aria-label={stack.gap_name(gap)}
        aria-pressed={picked.gap == gap}
        on.click={on.pick()}
      >
        if picked.gap == gap and picked.angle is not none {
          <Disc angle={picked.angle} side={picked.side}/>
        } else {
          <Icon name={icons.plus}/>
        }
      </button>
    }
  </div>
}
