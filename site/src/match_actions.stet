// A match's clock, and the ways to end it early.
import icons { Icon }
import widgets/dialog
import ../../share/match_view { MatchView }
import ../../src/hosting
import ../../src/matches
import ../../src/playing

pub view MatchActions(shown: MatchView) {
  live minutes_left = Server.matches.minutes_left(shown.id)
  live may_call_off = Server.matches.may_call_off(shown.id)

  if @minutes_left is some(minutes) {
    <span class="badge clock" class.warning={minutes <= 1}>
      <Icon name={icons.timer}/>{clock_text(minutes)}
    </span>
  }
  if shown.my_seat is some(seat) {
    if @minutes_left == 0 and not shown.is_my_turn() {
      <button class="small" on.click={await Server.playing.end_overdue(shown.id)}>
        if shown.board.has_played(seat.rival()) {
          "Claim the win"
        } else if shown.tournament is not none {
          "Claim the forfeit"
        } else {
          "Stop waiting"
        }
      </button>
    }
    if shown.board.has_played(seat) {
      <EndButton
        verb="Resign"
        effect="Your rival will win."
        on.confirm={await Server.playing.resign(shown.id)}
      />
    } else {
      <EndButton
        verb="Decline"
        effect={cost_of_declining(shown)}
        on.confirm={await Server.playing.decline(shown.id)}
      />
    }
  }
  if @may_call_off == true {
    <EndButton
      verb="Call off"
      effect={
        if shown.tournament is none {
          "It won't count for either player."
        } else {
          "It won't count for either player. Their fixture in the tournament will wait for a new match."
        }
      }
      on.confirm={await Server.hosting.call_off(shown.id)}
    />
  }
}

fn cost_of_declining(shown: MatchView) -> Text {
  link = shown.tournament else return "It won't count for either of you."
  "You'll forfeit, and your rival will get 2 points in {link.title}. It won't count in the standings."
}

view EndButton(verb: Str, effect: Str, on.confirm) {
  <button
    class="ghost small"
    on.click={
      if await dialog.confirm(
        "{verb} this match?",
        detail: effect,
        accept: "{verb} the match",
        is_destructive: true,
      ) {
        await on.confirm()
      }
    }
  >
    {verb}
  </button>
}

fn clock_text(minutes: Int) -> Text {
  match minutes {
    0 => "Time is up"
    1 => "Under a minute"
    2..=59 => "{minutes} min left"
    else => "{minutes / 60} h left"
  }
}
