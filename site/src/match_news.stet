// Tells a player of their match while they're on some other screen, by a notice and the tab's
// title.
import router
import tab
import widgets/toasts
import ../../src/lobby
import ../../src/matches

// The last title wins, so this has to be drawn after the screen.
pub view MatchNews(is_signed_in: Bool) {
  var began_signed_in = is_signed_in

  // A hidden tab doesn't follow changes, but its title should. This doesn't stop on signing out,
  // since the screen's own queries may not have been refused yet.
  task keep_title_fresh {
    run while not tab.visible and @began_signed_in and not Server.session_ended

    loop {
      await sleep(15s)
      Server.refresh()
    }
  }

  if is_signed_in { <NoticeAndTitle/> }
}

type Telling = nothing | title | title_and_notice

// How a player is told of their match, on the screen that has this address.
fn telling_at(segments: [Text], match_id: Str) -> Telling {
  match segments {
    ["matches", id] if id == match_id => :nothing  // The match's own screen has its own title.
    [] => :title                                   // The first screen has the match at its top.
    [.., last] if last == match_id => :title       // This is a mistyped link to the match.
    else => :title_and_notice
  }
}

view NoticeAndTitle() {
  live status = Server.lobby.my_status()
  live match_id: Text? = if @status is some(:playing(id)) { id } else { none }
  live telling = @match_id.map(id => telling_at(router.segments(), id)) else Telling.nothing

  task show_notice {
    run while @telling == :title_and_notice
    restart on @match_id

    id = copy (@match_id else return)
    if await toasts.show_with_button("You have a match to play.", "Go to it", duration: 0s) {
      router.push("/matches/{id}")
    }
  }

  if @match_id is some(id) and @telling != :nothing { <MatchTitle id={id}/> }
}

view MatchTitle(id: Text) {
  live found = Server.matches.show(id)

  if @found is some(shown) {
    news = if shown.is_my_turn() { "Your turn" } else { "You have a match" }
    <title>"{news} · Between the Filters"</title>
  }
}
