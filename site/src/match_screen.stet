// One match, as a player or anyone else sees it.
import ../../src/matches
import ../../src/playing
import ./layout { Shell }
import ./match_actions { MatchActions }
import ./match_area { MatchArea }
import ./wording

view MatchScreen(id: Text) at "/matches/{id}" in Shell {
  live shown = await Server.matches.show(id)

  <title>"{wording.headline(@shown)} · {@shown.one} vs {@shown.two}"</title>
  <MatchArea
    key={id}
    shown={@shown}
    on.place={await Server.playing.place(id, @shown.board.move_count(), value)}
  >
    view actions() {
      if @shown.ending is none { <MatchActions shown={@shown}/> }
    }
  </MatchArea>
}
