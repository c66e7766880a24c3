// What an entrant or a host can do to a tournament that's running.
import calls
import widgets/dialog
import ../../share/game { Seat }
import ../../share/phrases { listed, stopping_own_match }
import ../../share/tournament_view { TournamentView }
import ../../src/account
import ../../src/heats { Offer }
import ../../src/organizing
import ../../src/withdrawing

pub view TournamentActions(shown: TournamentView, heat: Int) {
  live profile = Server.account.profile()

  if @profile is some(some(me)) and me.is_host { <HostActions shown={shown} heat={heat}/> }
  if shown.entrants.any(it => it.is_me and not it.has_withdrawn) {
    <div>
      <button
        class="small"
        on.click={
          if await confirm_withdrawal("Withdraw from this tournament?", "Withdraw me") {
            await Server.withdrawing.myself(shown.id)
          }
        }
      >
        "Withdraw from the tournament"
      </button>
    </div>
  }
}

view HostActions(shown: TournamentView, heat: Int) {
  live offer = Server.heats.next(shown.id)

  <div class="card stack host-actions">
    if @offer is some(some(offered)) {
      <StartHeat shown={shown} offer={offered}/>
    } else if not shown.being_played().is_empty() {
      <p>"Heat {heat} is being played."</p>
    }
    <div class="row"><WithdrawEntrant shown={shown}/><StopButton shown={shown}/></div>
    if shown.am_i_playing() { <p class="muted">{stopping_own_match}</p> }
  </div>
}

view StopButton(shown: TournamentView) {
  <button
    class="ghost small end"
    disabled={shown.am_i_playing()}
    on.click={
      // `shown` follows the tournament while the question is open.
      asked_about = copy shown
      if await dialog.confirm(
        "Stop this tournament?",
        detail: "{calling_off(asked_about)} The tournament will keep its table, and have no winner. It can't be started again.",
        accept: "Stop it",
        is_destructive: true,
      ) {
        await Server.organizing.stop(asked_about.id, asked_about.latest_matches())
      }
    }
  >
    "Stop the tournament"
  </button>
}

fn calling_off(shown: TournamentView) -> Text {
  pairs = shown.being_played().map(it => shown.names_in(it))
  if pairs.is_empty() { return "No match is going on." }
  "{pairs.size.with_noun("match is", "matches are")} going on, and will be called off: {listed(pairs)}."
}

view StartHeat(shown: TournamentView, offer: Offer) {
  live decision = calls.deciding_on(offer)
  live absent = absent_from(offer, shown)
  live match_count = offer.fixtures.count(due => due.forfeit is none)

  <div class="row">
    <button class="primary" on.click={await Server.heats.start(@decision.seen)}>
      if offer.fixtures.any(due => due.replaces is not none) {
        "Resume heat {offer.heat}"
      } else {
        "Start heat {offer.heat}"
      }
    </button>
    <p class="effect">
      "This starts {@match_count.with_noun("match", "matches")}."
      if not @absent.is_empty() { " {listed(@absent)} will forfeit." }
    </p>
  </div>
}

fn absent_from(offer: Offer, shown: TournamentView) -> List<Text> {
  offer.fixtures.flat_map(due => {
    seats = Seat.all.filter(seat => due.forfeit == :by_one(seat) or due.forfeit == :by_both)
    seats.map(seat => shown.name_in(shown.fixtures[due.number].fixture, seat))
  })
}

view WithdrawEntrant(shown: TournamentView) {
  var chosen_id = ""
  live remaining = shown.entrants.filter(it => not it.has_withdrawn)
  live chosen = @remaining.first_where(it => it.id == @chosen_id)

  <div class="row withdrawal">
    <select aria-label="Entrant to withdraw" value={edit @chosen_id}>
      <option value="">"Choose an entrant"</option>
      for entrant in @remaining { <option value={entrant.id}>{entrant.name}</option> }
    </select>
    <button
      class="small"
      disabled={@chosen is none}
      on.click={
        entrant = copy (@chosen else return)
        if await confirm_withdrawal("Withdraw {entrant.name}?", "Withdraw them") {
          await Server.withdrawing.entrant(shown.id, entrant.id)
          @chosen_id = ""
        }
      }
    >
      "Withdraw"
    </button>
  </div>
}

fn confirm_withdrawal(question: Str, accept: Str) -> Bool {
  await dialog.confirm(
    question,
    detail: "This can't be undone. Results so far stay, and a match that's going on carries on. Every other fixture will be forfeited.",
    accept: accept,
    is_destructive: true,
  )
}
