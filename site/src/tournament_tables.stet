// A tournament's table, and its grid of who scored what against whom.
import extra/data_table { Column, column }
import ../../share/fixture { Progress }
import ../../share/game { Seat }
import ../../share/tournament_view { TournamentView }

pub view RankTable(shown: TournamentView) {
  live ranked = shown.in_table_order()
  live columns = [
    column("rank", "Rank", sortable: false),
    column("name", "Entrant", sortable: false, cell_class: "wrap"),
    column("score.points", "Points", sortable: false),
    column("score.among_equals", "Among equals", sortable: false),
    column("score.strength", "Strength", sortable: false),
  ]
  live table = data_table.table(@ranked, entrant => entrant.id, @columns)

  <div class="ranks">
    <data_table.Table table={@table} label="Table" cards={false}>
      view cell(entrant, field) {
        if field == "name" {
          <span class="entrant room-in-ranks">
            <b class="fitted">{entrant.name}</b>
            if entrant.is_me { <span class="badge primary">"You"</span> }
            if entrant.has_withdrawn { <span class="badge">"Withdrawn"</span> }
          </span>
        } else {
          {@table.cell_text(entrant, field)}
        }
      }
    </data_table.Table>
  </div>
  <ul class="muted explanation">
    <li><b>"Points"</b> " come first. A win or a rival's forfeit is worth 2, and a draw 1."</li>
    <li>
      <b>"Among equals"</b> " breaks a tie. It's the points taken from the others on equal points."
    </li>
    <li>
      <b>"Strength"</b>
      " breaks any tie that's left. It adds up the points taken from each rival, times that rival's points. Those still level share a rank."
    </li>
  </ul>
}

pub view ResultGrid(shown: TournamentView) {
  live ranked = shown.in_table_order()
  live columns: List<Column> = [column("name", "Entrant", sortable: false)]
    + List.filled_by(@ranked.size, row => column(@ranked[row].id, "{row + 1}", has_data: false))

  live table = data_table.table(@ranked, entrant => entrant.id, @columns)

  <div class="grid" style.max-width="{17 + 3 * shown.entrants.size}rem">
    <data_table.Table table={@table} label="Results" cards={false} class="pin-first">
      view cell(entrant, field) {
        own = place_of(shown, entrant.id) else return
        if place_of(shown, field) is some(rival) {
          <GridCell shown={shown} own={own} rival={rival}/>
        } else if @ranked.find_where(it => it.id == entrant.id) is some(row) {
          <span class="row-name one-line" title={entrant.name}>
            <span class="muted">"{row + 1}. "</span>{entrant.name}
          </span>
        }
      }
    </data_table.Table>
  </div>
  <p class="muted">
    "Each row has that entrant's points against the others, who go by their numbers. "
    <span class="points forfeit">"F"</span> " marks a forfeit."
  </p>
}

fn place_of(shown: TournamentView, id: Str) -> Int? { shown.entrants.find_where(it => it.id == id) }

view GridCell(shown: TournamentView, own: Int, rival: Int) {
  if own == rival {
    <span class="points own">"–"</span>
  } else if shown.fixtures.first_where(it => it.fixture.has(own) and it.fixture.has(rival))
      is some(found) {
    <Points progress={found.progress} seat={if found.fixture.one == own { :one } else { :two }}/>
  }
}

// What one side of a fixture scored.
pub view Points(progress: Progress, seat: Seat) {
  match progress {
    :waiting | :playing => <span class="points muted">"·"</span>
    :decided(outcome) if outcome is :forfeited(_) => <span class="points forfeit">
      "{outcome.points_for(seat)} F"
    </span>
    :decided(outcome) => <span class="points" class.won={outcome == :won(seat)}>
      "{outcome.points_for(seat)}"
    </span>
  }
}
