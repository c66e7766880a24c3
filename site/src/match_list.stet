// A list of matches, each of which links to its screen.
import widgets/relative_time { RelativeTime }
import ../../share/match_view { MatchView }
import ../../share/optics { Brightness }
import ./drawings { Crystal }
import ./wording

pub view MatchList(matches: [MatchView], label: Str, empty: Str) {
  if matches.is_empty() {
    <p class="empty">{empty}</p>
  } else {
    <ul class="list" aria-label={label}>
      for shown in matches { <MatchRow shown={shown}/> }
    </ul>
  }
}

view MatchRow(shown: MatchView) {
  live is_my_win = shown.my_seat is some(seat) and shown.ending?.verdict_for(seat) == :won

  <li>
    <span class="thumbnail"><Crystal brightness={latest_light(shown)}/></span>
    <div>
      <a href="/matches/{shown.id}">"{shown.one} vs {shown.two}"</a>
      <small>
        <span class="progress">{progress(shown)}</span>
        " · "
        <RelativeTime at={shown.changed_at} is_past={true}/>
        if shown.tournament is some(link) { " · {link.title}" }
      </small>
    </div>
    <span class="badge one-line" class.success={@is_my_win} class.primary={shown.is_my_turn()}>
      {wording.headline(shown)}
    </span>
  </li>
}

fn progress(shown: MatchView) -> Text {
  // These are in the same order as the names.
  if shown.ending is some(:played_out(finishes)) { return "{finishes.one}–{finishes.two}" }
  if shown.ending is some(ending) { return wording.how_it_ended(shown, ending) }
  number = shown.board.current_round()
  "Round {number}, turn {shown.board.round(number).turns.size + 1}"
}

fn latest_light(shown: MatchView) -> Brightness {
  match shown.ending {
    none => shown.board.round(shown.board.current_round()).brightness()
    some(:played_out(finishes)) => max(finishes.one, finishes.two)
    else => 0
  }
}
