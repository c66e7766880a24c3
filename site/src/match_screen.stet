// One match, as a player or anyone else sees it.
import router
import ../../share/mark { set_mark }
import ../../src/lobby
import ../../src/matches
import ../../src/pencil
import ../../src/playing
import ../../src/prospects
import ./layout { Shell }
import ./match_actions { MatchActions }
import ./match_area { MatchArea }
import ./wording

view MatchScreen(id: Text) at "/matches/{id}" in Shell {
  live shown = await Server.matches.show(id)
  live saved_marks = await Server.pencil.marks(id)

  // A mark shows at once, while it's still being saved.
  live marks = {
    var all = copy @saved_marks
    for call in Server.pencil.set.pending {
      set_mark(edit all, call.args.mark, call.args.is_marked)
    }

    all
  }

  <title>"{wording.headline(@shown)} · {@shown.one} vs {@shown.two}"</title>
  if @shown.tournament is some(link) {
    <p class="tournament">
      <a href="/tournaments/{link.id}">{link.title}</a>
      ", heat {link.heat}. {wording.in_tournament(@shown)}"
    </p>
  }
  <MatchArea
    key={id}
    shown={@shown}
    marks={@marks}
    on.mark={Server.pencil.set(id, value.0, value.1)}
    on.place={await Server.playing.place(id, @shown.board.move_count(), value)}
  >
    view actions() {
      if @shown.ending is none {
        <MatchActions shown={@shown}/>
      } else if @shown.my_seat is not none {
        if @shown.tournament is some(link) {
          <BackToTournament id={link.id}/>
        } else {
          <PlayAgain/>
        }
      }
    }
  </MatchArea>
}

// A match that's paired by hand would hold up the next heat, so one is only offered to a player who
// is done with this tournament.
view BackToTournament(id: Text) {
  live entered = Server.prospects.mine()

  still_in = @entered else return

  if still_in.any(it => it.id == id) {
    <a class="button primary small" href="/tournaments/{id}">"Back to the tournament"</a>
  } else {
    <PlayAgain/>
  }
}

view PlayAgain() {
  live status = Server.lobby.my_status()

  if @status == :free {
    <button
      class="primary small"
      on.click={
        await Server.lobby.set_waiting(true)
        router.push("/")
      }
    >
      "Ask for another match"
    </button>
  }
}
