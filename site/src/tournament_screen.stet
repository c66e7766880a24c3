// One tournament, as an entrant or anyone else sees it.
import icons { Icon }
import ../../share/phrases { listed }
import ../../src/tournaments
import ./heat_list { HeatList }
import ./layout { Shell }
import ./tournament_actions { TournamentActions }
import ./tournament_tables { RankTable, ResultGrid }
import ./tournaments_screen { StageBadge }

view TournamentScreen(id: Text) at "/tournaments/{id}" in Shell {
  live shown = await Server.tournaments.show(id)

  <title>{@shown.title}</title>
  <header>
    <hgroup>
      <h1>{@shown.title}</h1>
      <p>
        "{@shown.entrants.size} entrants · {@shown.heat_count()} heats · {@shown.pace.label} "
        <StageBadge stage={@shown.stage}/>
      </p>
    </hgroup>
  </header>
  match @shown.stage {
    :running(heat) => <TournamentActions shown={@shown} heat={heat}/>
    :finished => <p class="alert success conclusion" role="status">
      <Icon name={icons.trophy}/>
      <span>"{listed(@shown.winners().map(it => it.name))} won."</span>
    </p>
    :stopped => <p class="alert conclusion" role="status">
      "A host stopped this tournament, so it has no winner."
    </p>
  }
  <section><h2>"Table"</h2><RankTable shown={@shown}/></section>
  <section><h2>"Results"</h2><ResultGrid shown={@shown}/></section>
  <section><h2>"Heats"</h2><HeatList shown={@shown}/></section>
}
