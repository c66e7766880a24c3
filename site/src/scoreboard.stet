// The two players, and between them how the match stands.
import avatar { Avatar }
import ../../share/game { RoundNumber, Seat }
import ../../share/match_view { MatchView }
import ./wording

// Each player has the color of their side in round `number`, to match the filters on the bench.
pub view Scoreboard(shown: MatchView, number: RoundNumber) {
  <div class="scoreboard">
    <hgroup role="status" class.my-turn={shown.is_my_turn()}>
      <h1>{wording.headline(shown)}</h1>
      <p>{wording.detail(shown)}</p>
    </hgroup>
    for seat in Seat.all { <Player shown={shown} seat={seat} number={number}/> }
  </div>
}

view Player(shown: MatchView, seat: Seat, number: RoundNumber) {
  live side = seat.side_in(number)
  live round_as_glow = if seat.side_in(1) == :glow { 1 } else { 2 }

  <div
    class="player seat-{seat.name} side-{@side.name}"
    class.to-move={shown.seat_to_move() == seat}
  >
    <Avatar name={shown.name(seat)} class="wide-only"/>
    <p class="who">
      <b class="one-line">
        if shown.my_seat == seat { "You" } else { "{shown.name(seat)}" }
      </b>
      <small>"{@side.title} in round {number}"</small>
    </p>
    <p class="score">
      <b class="finish">
        if shown.board.finish_of(seat) is some(finish) { "{finish}" } else { "–" }
      </b>
      <small class="muted">"Finish in round {@round_as_glow}"</small>
    </p>
  </div>
}
