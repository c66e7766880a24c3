// Where a host creates a tournament. For anyone else the query is refused, and they get the error
// page.
import router
import text_search
import widgets/combobox { MultiSelect, Option }
import ../../share/fixture { fewest_entrants, most_entrants }
import ../../share/terms { Pace }
import ../../src/organizing { Candidate }
import ./field { Field }
import ./layout { Narrow }

view NewTournament() at "/tournaments/new" in Narrow {
  live candidates = await Server.organizing.candidates()
  var chosen: List<Option> = []
  var search = ""

  // An open list's first name is ready for Enter to add. So once the box has been emptied, nobody
  // is offered until a click or an arrow asks for the list.
  var is_emptied = false

  live found = @candidates.filter(it => text_search.contains(it.name, @search)).map(option_for)
  live in_line = @candidates.filter(it => it.is_in_line).map(option_for)
  live yet_to_choose = @in_line.filter(it => not @chosen.any(other => other.value == it.value))

  <title>"New tournament"</title>
  <hgroup>
    <h1>"New tournament"</h1>
    <p>"The schedule is fixed at once. No match starts until you say so."</p>
  </hgroup>
  <form
    class="card"
    on.submit={
      // allow(unchecked-edit): this adds a tournament, and replaces nothing.
      id = await Server.organizing.create(form)
      router.push("/tournaments/{id}")
    }
  >
    <Field label="Title" name="title" required autocomplete="off"/>
    <label>
      "Pace"
      <select name="pace">
        for pace in Pace.all { <option value={pace.name}>{pace.label}</option> }
      </select>
    </label>
    <div class="stack entrants">
      <label for="entrants">"Entrants"</label>
      <MultiSelect
        id="entrants"
        name="entrants"
        chosen={@chosen}
        options={if @is_emptied { [] } else { @found }}
        no_options="There's nobody else of that name."
        on.search={(@search, @is_emptied) = (value, value.is_empty())}
        on.click={@is_emptied = false}
        on.keydown={if event.key is "ArrowDown" | "ArrowUp" { @is_emptied = false }}
        on.change={@chosen = value}
      >
        view chip(option) { <span class="fitted room-in-form">{option.label}</span> }

        // Two names from before there were rules may be the same.
        view row(option) {
          <span class="fitted room-in-form">
            "{option.label} "
            <small class="muted">
              {@candidates.first_where(it => it.id == option.value)?.email else ""}
            </small>
          </span>
        }
      </MultiSelect>
      <small class="muted">"{@chosen.size} chosen, of {fewest_entrants} to {most_entrants}."</small>
      <button
        type="button"
        disabled={@yet_to_choose.is_empty()}
        on.click={@chosen += @yet_to_choose}
      >
        "Choose everyone in line ({@in_line.size})"
      </button>
    </div>
    // Enter in a field would press a submit button, and a tournament can't be changed or removed.
    <button type="button" class="primary" on.click={form.submit()}>"Create the tournament"</button>
  </form>
}

fn option_for(candidate: Candidate) -> Option {
  Option { value: candidate.id, label: candidate.name }
}
