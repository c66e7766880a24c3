// A tournament's heats, with links to their matches.
import ../../share/game { Seat }
import ../../share/tournament_view { FixtureView, TournamentView }
import ./tournament_tables { Points }

pub view HeatList(shown: TournamentView) {
  <p class="muted">"Whoever is named first is Shade first."</p>
  <div class="heats">
    for heat in 1..=shown.heat_count() { <Heat shown={shown} heat={heat}/> }
  </div>
}

view Heat(shown: TournamentView, heat: Int) {
  live fixtures = shown.fixtures.filter(it => it.fixture.heat == heat)

  <div class="heat" class.current={shown.stage == :running(heat)}>
    <h3>"Heat {heat}"</h3>
    <ul aria-label="Heat {heat}">
      for one in @fixtures { <FixtureRow shown={shown} listed={one}/> }
    </ul>
    for place, entrant in shown.entrants if not @fixtures.any(it => it.fixture.has(place)) {
      <p class="muted sitting-out">"{entrant.name} sits out."</p>
    }
  </div>
}

view FixtureRow(shown: TournamentView, listed: FixtureView) {
  live status = status_of(listed, is_stopped: shown.stage == :stopped)

  <li>
    <div class="sides">
      for seat in Seat.all {
        <span class="name one-line">{shown.name_in(listed.fixture, seat)}</span>
        <Points progress={listed.progress} seat={seat}/>
      }
    </div>
    if listed.match_id is some(id) {
      <a
        class="state"
        href="/matches/{id}"
        aria-label="{shown.names_in(listed.fixture)}: {@status}"
      >
        {@status}
      </a>
    } else {
      <span class="state muted">{@status}</span>
    }
  </li>
}

fn status_of(listed: FixtureView, is_stopped: Bool) -> Text {
  match listed.progress {
    :waiting if listed.match_id is not none => "Called off"
    :waiting => if is_stopped { "Not played" } else { "Waiting" }
    :playing => "Playing"
    :decided(:won(_)) => "Played"
    :decided(:drawn) => "Drawn"
    :decided(:forfeited(_)) => "Forfeit"
  }
}
