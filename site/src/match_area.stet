// All that's shown of a match, whoever is playing or watching it.
import widgets/tabs
import ../../share/game { RoundNumber, seat_on }
import ../../share/mark { Mark }
import ../../share/match_view { MatchView }
import ../../share/round { Move }
import ./bench { Stack }
import ./pencil_marks { PencilMarks }
import ./play_area { Hand, PlayArea }
import ./scoreboard { Scoreboard }
import ./turn_log { TurnLog }
import ./wording

const rounds: List<RoundNumber> = [1, 2]

// `actions` is drawn beside the tabs.
pub view MatchArea(
  shown: MatchView,
  marks: [Mark],
  on.place: Move,
  on.mark: (Mark, Bool),
  actions: view(),
) {
  // This doesn't follow the match by itself, so that there's time to see the filters turned over.
  var number: RoundNumber = shown.board.current_round()
  live not_begun: List<Int> = if shown.board.first.is_over() { [] } else { [1] }

  <Scoreboard shown={shown} number={@number}/>
  <div class="stack">
    <div class="round-bar">
      <tabs.Tabs
        id="rounds"
        aria-label="Rounds"
        items={rounds}
        selected={@number}
        disabled={@not_begun}
        on.select={@number = value}
      >
        view label(tab) { "Round {tab}" }
      </tabs.Tabs>
      actions()
    </div>
    <tabs.Panel id="rounds" class="stack">
      if @number == 1 and shown.ending is none and shown.board.first.finish() is some(finish) {
        <div class="banner">
          <p>
            <b>"Round 1 is over. "</b>
            "{wording.who(shown, seat_on(:glow, 1))} finished with {finish} units."
          </p>
          <button class="primary" on.click={@number = 2}>"On to round 2"</button>
        </div>
      }
      <RoundArea
        key={@number}
        shown={shown}
        number={@number}
        marks={marks}
        on.place={await on.place(value)}
        on.mark={on.mark(value)}
      />
    </tabs.Panel>
  </div>
}

view RoundArea(
  shown: MatchView,
  number: RoundNumber,
  marks: [Mark],
  on.place: Move,
  on.mark: (Mark, Bool),
) {
  var rewound_to: Size? = none
  live seen = shown.board.round(number)
  live turn_count = @seen.turns.size
  live count = min(@rewound_to else @turn_count, @turn_count)
  live is_rewound = @count < @turn_count
  live hand: Hand? = if @is_rewound { none } else { hand_in(shown, number) }

  task show_each_new_move {
    restart on @turn_count

    @rewound_to = none
  }

  <PlayArea stack={Stack.after(@seen, @count)} hand={@hand} on.place={await on.place(value)}>
    view note(piece) {
      if shown.my_seat is not none and (shown.ending is none or @seen.is_over()) {
        <PencilMarks piece={piece} round={number} marks={marks} on.mark={on.mark(value)}/>
      }
    }
  </PlayArea>
  <TurnLog seen={@seen} count={@count} on.show={@rewound_to = value}/>
  if @is_rewound {
    <div class="banner">
      <p>"This is the stack as it was after turn {@count}."</p>
      <button on.click={@rewound_to = none}>"Back to the latest"</button>
    </div>
  }
}

// Only a player has a hand, and only in a round that's still going.
fn hand_in(shown: MatchView, number: RoundNumber) -> Hand? {
  (seen, side) = (shown.board.round(number), (try shown.my_seat).side_in(number))
  if seen.is_over() or shown.ending is not none { return none }
  Hand { side, angles: seen.hand(side), may_move: shown.is_my_turn() }
}
