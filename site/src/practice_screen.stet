// A match against the computer. It's all played in the browser, so it needs no account.
import random
import ../../share/board { seen_by }
import ../../share/computer
import ../../share/game { Game, Seat, seat_after }
import ../../share/mark { Mark, set_mark }
import ../../share/match_view { MatchView }
import ../../share/terms { Ending }
import ./layout { Shell }
import ./match_area { MatchArea }

// These are outside the view, so that a look at the rules doesn't lose the game.
var played = Game {}
var my_seat = Seat.one
var marks: List<Mark> = []

live shown = MatchView {
  id: "practice",
  one: if @my_seat == :one { "You" } else { "Computer" },
  two: if @my_seat == :two { "You" } else { "Computer" },
  my_seat: @my_seat,
  changed_at: Moment.epoch(),
  ending: @played.finishes().map(finishes => Ending.played_out(finishes)),
  board: seen_by(@played, @my_seat),
}

task play_computers_turn {
  run while seat_after(@played.move_count()) == @my_seat.rival()
  restart on @played

  await sleep(900ms)  // The player needs a moment to see what their own filter did.
  var rng = random.new(Random.bytes(8).load_le64(0))
  its_board = seen_by(@played, @my_seat.rival())
  move = computer.choose_move(its_board.round(its_board.current_round()), edit rng)
  @played = @played.after(@my_seat.rival(), move)
}

view Practice() at "/practice" in Shell {
  <title>"Practice"</title>
  <MatchArea
    key={@my_seat}
    shown={@shown}
    marks={@marks}
    on.mark={set_mark(edit @marks, value.0, value.1)}
    on.place={@played = @played.after(@my_seat, value)}
  >
    view actions() {
      <small class="muted wide-only">"Practice doesn't count."</small>
      <button
        class="small"
        class.primary={@shown.ending is not none}
        on.click={(@played, @my_seat, @marks) = (Game {}, @my_seat.rival(), [])}
      >
        "New game"
      </button>
    }
  </MatchArea>
}
