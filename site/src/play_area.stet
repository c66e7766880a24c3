// The bench with a player's hand under it. A move takes three presses: a filter, a gap and Insert.
import ../../share/optics { Angle }
import ../../share/round { Move, Side }
import ./bench { Bench, Choice, Piece, Stack }
import ./drawings { Crystal, Disc }

pub data Hand { side: Side, angles: List<Angle>, may_move: Bool }

pub view PlayArea(stack: Stack, hand: Hand?, on.place: Move, note: view(Piece)) {
  var picked_angle: Angle? = none

  // A gap is kept with the size of the stack that it was picked in, and lapses if that changes.
  var picked_gap: (Int, Int)? = none

  live angle: Angle? = if @picked_angle is some(it) and hand?.angles.has(it) == true {
    it
  } else {
    none
  }

  live gap: Int? = if @picked_gap?.1 == stack.pieces.size { @picked_gap?.0 } else { none }
  live choice: Choice? = if hand is some(held) and held.may_move {
    Choice { side: held.side, angle: @angle, gap: @gap }
  } else {
    none
  }

  fn insert() {
    move = Move { angle: @angle else return, gap: @gap else return }
    await on.place(move)
    (@picked_angle, @picked_gap) = (none, none)
  }

  <div class="play-area" tabindex="-1">
    <Bench
      stack={stack}
      choice={@choice}
      on.pick_gap={@picked_gap = (value, stack.pieces.size)}
      note={note}
    />
    if hand is some(held) {
      <div class="tray side-{held.side.name}">
        <div class="hand" role="group" aria-label="Your filters">
          for option in held.angles {
            <button
              class="plain"
              aria-label="{option.degrees}° filter"
              aria-pressed={@angle == option}
              on.click={@picked_angle = option}
            >
              <Disc angle={option} side={held.side}/>
              "{option.degrees}°"
            </button>
          }
        </div>
        <div class="prompt">
          <p class="muted">{next_step(@choice)}</p>
          <p class="gauge">
            <span class="gem"><Crystal brightness={stack.brightness}/></span>
            <span class="muted">"Crystal "</span>
            <b>"{stack.brightness}"</b>
          </p>
        </div>
        <button
          class="primary"
          disabled={not held.may_move or @angle is none or @gap is none}
          on.click={await insert()}
        >
          "Insert"
        </button>
      </div>
    }
  </div>
}

fn next_step(choice: Choice?) -> Str {
  picked = choice else return "Your rival is choosing."
  match (picked.angle, picked.gap) {
    (none, _) => "Pick one of your filters."
    (_, none) => "Now pick a place in the beam."
    else => "Once it's in, it stays."
  }
}
