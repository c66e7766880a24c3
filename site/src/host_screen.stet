// Where a host pairs players. For anyone else the query is refused, and they get the error page.
import avatar { Avatar }
import icons { Icon }
import extra/data_table { DataTable, column }
import widgets/relative_time { RelativeTime }
import widgets/toasts
import ../../share/round { Side }
import ../../share/terms { Pace }
import ../../src/hosting { FreePlayer }
import ../../src/matches
import ./layout { Shell }
import ./match_list { MatchList }

view HostDesk() at "/host" in Shell {
  live free = await Server.hosting.free_players()
  live under_way = await Server.matches.under_way()
  var chosen_ids: List<Text> = []

  // Someone whom another host pairs meanwhile drops out of this.
  live chosen = @chosen_ids.filter_map(id => copy @free.first_where(player => player.id == id))

  fn toggle(id: Str) {
    others = @chosen.map(player => player.id).filter(other => other != id)
    @chosen_ids = if others.size < @chosen.size { others } else { others + [Text(id)] }
  }

  <title>"Host's desk"</title>
  <header>
    <hgroup>
      <h1>"Host's desk"</h1><p>"Choose two players. Those who have waited longest come first."</p>
    </hgroup>
    <div class="row">
      <a class="button" href="/tournaments/new"><Icon name={icons.medal}/>"New tournament"</a>
      <a class="button" href="/people"><Icon name={icons.users}/>"People"</a>
    </div>
  </header>
  <PairForm chosen={@chosen} on.swap={@chosen_ids.reverse()} on.paired={@chosen_ids = []}/>
  <FreePlayers free={@free} chosen={@chosen} on.toggle={toggle(value)}/>
  <section>
    <h2>"Under way"</h2>
    <MatchList matches={@under_way} label="Under way" empty="Nobody is playing right now."/>
  </section>
}

view PairForm(chosen: [FreePlayer], on.swap, on.paired) {
  var pace = Pace.quick

  <form
    class="card pair-form"
    on.submit={
      [one, two] = chosen else return
      _ = await Server.hosting.pair(one.id, two.id, @pace)
      toasts.show("{one.name} and {two.name} are paired.", kind: :success)
      on.paired()
    }
  >
    <Chair side={:shade} name={chosen.get(0)?.name}/>
    <button
      type="button"
      class="ghost icon"
      aria-label="Swap sides"
      disabled={chosen.size != 2}
      on.click={on.swap()}
    >
      <Icon name={icons.arrow_left_right}/>
    </button>
    <Chair side={:glow} name={chosen.get(1)?.name}/>
    <select aria-label="Pace" value={edit @pace}>
      for option in Pace.all { <option value={option.name}>{option.label}</option> }
    </select>
    <button class="primary" disabled={chosen.size != 2}>"Start the match"</button>
  </form>
}

view Chair(side: Side, name: Text?) {
  <p class="chair side-{side.name}" class.vacant={name is none}>
    <small>"{side.title} first"</small>
    <b class="one-line">{name else "Nobody yet"}</b>
  </p>
}

view FreePlayers(free: List<FreePlayer>, chosen: [FreePlayer], on.toggle: Text) {
  live columns = [
    column("name", "Player"),
    column("email", "Email", cell_class: "wide-only"),
    column("waiting_since", "Asked for a match"),
    column("points", "Points"),
    data_table.actions_column("Choose", width: 120),
  ]
  live table = data_table.table(free, player => player.id, @columns, default_sort: "waiting_since")

  <DataTable table={@table} label="Free players" empty="Everyone is in a match.">
    view cell(player, field) {
      is_chosen = chosen.any(other => other.id == player.id)
      match field {
        "name" => <span class="person">
          <Avatar name={player.name}/>
          <span class="named room-on-desk">
            <b class="fitted">{player.name}</b>
            for i, title in player.tournaments key i {
              <small class="entered one-line" title={title}>"In {title}"</small>
            }
          </span>
        </span>
        "email" => <span class="fitted room-on-desk">{player.email}</span>
        "waiting_since" => if player.waiting_since is some(since) {
          <span class="badge primary"><RelativeTime at={since} is_past={true}/></span>
        } else {
          <span class="muted">"Hasn't asked"</span>
        }
        "actions" => <button
          class="small"
          aria-label="Choose {player.name}"
          aria-pressed={is_chosen}
          disabled={not is_chosen and chosen.size >= 2}
          on.click={on.toggle(player.id)}
        >
          if is_chosen { "Chosen" } else { "Choose" }
        </button>
        else => "{@table.cell_text(player, field)}"
      }
    }
  </DataTable>
}
