// What each turn of a round did to the light. These are the clues that a player works from.
import ../../share/board { SeenRound }
import ../../share/optics { full_beam }
import ../../share/round { side_at, turns_in_round }

// `count` is how many turns the bench is showing, and `on.show` asks for another number.
pub view TurnLog(seen: SeenRound, count: Size, on.show: Size) {
  <ol class="turns" aria-label="Turns">
    for i in 0..turns_in_round {
      <li class="side-{side_at(i).name}">
        if seen.turns.get(i) is some(turn) {
          <button class="plain turn" aria-pressed={count == i + 1} on.click={on.show(i + 1)}>
            <span class="heading">
              "{i + 1}. {side_at(i).title}"
              if turn.angle is some(angle) { " {angle.degrees}°" }
            </span>
            <small class="place">{place_of(seen, i)}</small>
            <span class="change">
              "{seen.turns.get(i - 1)?.brightness else full_beam} → "
              <b>"{turn.brightness}"</b>
            </span>
            <span class="meter" style.--share={F64(turn.brightness) / F64(full_beam)}></span>
          </button>
        } else {
          <span class="to-come">"{i + 1}. {side_at(i).title}"</span>
        }
      </li>
    }
  </ol>
}

// A filter's neighbors when it went in, which later ones may have parted it from.
fn place_of(seen: SeenRound, turn: Size) -> Text {
  (order, gap) = (seen.order(turn), seen.turns[turn].gap)
  match (order.get(gap - 1), order.get(gap)) {
    (some(left), some(right)) => "between {left + 1} and {right + 1}"
    (some(left), none) => "after {left + 1}"
    (none, some(right)) => "before {right + 1}"
    (none, none) => "alone"
  }
}
