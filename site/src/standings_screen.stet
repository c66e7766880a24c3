// Everyone's results.
import avatar { Avatar }
import extra/data_table { DataTable, column }
import ../../src/standings
import ./layout { Shell }

view Standings() at "/standings" in Shell {
  live everyone = await Server.standings.list()
  live columns = [
    column("rank", "Rank", width: 72, searchable: false),
    column("name", "Player"),
    column("record.points", "Points"),
    column("record.won", "Won"),
    column("record.drew", "Drawn"),
    column("record.lost", "Lost"),
    column("record.brightest", "Brightest finish"),
  ]
  live table = data_table.table(@everyone, standing => standing.id, @columns, default_sort: "rank")

  <title>"Standings"</title>
  <hgroup><h1>"Standings"</h1><p>"A win is worth 2 points, and a draw 1."</p></hgroup>
  <DataTable
    table={@table}
    label="Standings"
    cards={false}
    empty="Nobody has finished a match yet."
  >
    view cell(standing, field) {
      if field == "name" {
        <span class="person room-in-standings">
          <Avatar name={standing.name} class="wide-only"/>
          <b class="fitted" title={standing.name}>{standing.name}</b>
          if standing.is_me { <span class="badge primary">"You"</span> }
        </span>
      } else {
        {@table.cell_text(standing, field)}
      }
    }
  </DataTable>
}
