// Every tournament.
import extra/data_table { column }
import widgets/relative_time { RelativeTime }
import ../../share/tournament_view { Stage }
import ../../src/account
import ../../src/tournaments
import ./layout { Shell }

view Tournaments() at "/tournaments" in Shell {
  live all = await Server.tournaments.list()
  live profile = await Server.account.profile()
  live columns = [
    column("title", "Title", sortable: false, cell_class: "wrap"),
    column("status", "Status", has_data: false),
    column("entrants", "Entrants", sortable: false),
    column("created_at", "Created", sortable: false),
  ]
  live table = data_table.table(@all, listed => listed.id, @columns)

  <title>"Tournaments"</title>
  <header>
    <hgroup><h1>"Tournaments"</h1><p>"Each entrant plays every other once."</p></hgroup>
    if @profile?.is_host == true {
      <a class="button primary" href="/tournaments/new">"New tournament"</a>
    }
  </header>
  <data_table.Table table={@table} label="Tournaments" empty="There hasn't been a tournament yet.">
    view cell(listed, field) {
      match field {
        "title" => <a class="row-link title" href="/tournaments/{listed.id}">{listed.title}</a>
        "status" => <StageBadge stage={listed.stage}/>
        "created_at" => <RelativeTime at={listed.created_at} is_past={true}/>
        else => "{@table.cell_text(listed, field)}"
      }
    }
  </data_table.Table>
  if @table.page_count > 1 { <data_table.Footer table={@table}/> }
}

pub view StageBadge(stage: Stage) {
  match stage {
    :running(heat) => <span class="badge primary">"Running, heat {heat}"</span>
    :finished => <span class="badge success">"Finished"</span>
    :stopped => <span class="badge">"Stopped"</span>
  }
}
