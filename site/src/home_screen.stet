// The first screen: what a player can do next, their matches, and other people's.
import widgets/relative_time { RelativeTime }
import ../../src/lobby { Status }
import ../../src/matches
import ../../src/prospects { Prospect }
import ./drawings { Crystal }
import ./layout { Shell }
import ./match_list { MatchList }
import ./wording

view Home(before: Text? = none) at "/" in Shell {
  live status = await Server.lobby.my_status()
  live mine = await Server.matches.mine(before)
  live entered = await Server.prospects.mine()
  live under_way = await Server.matches.under_way()
  live ended = await Server.matches.lately_ended()

  <div class="hero">
    <div class="stack"><NextStep status={@status}/></div>
    <div class="emblem">
      <Crystal brightness={if @status is :free { 16 } else { 256 }}/>
    </div>
  </div>
  if not @entered.is_empty() {
    <ul class="list prospects" aria-label="Your tournaments">
      for prospect in @entered {
        <li>
          <div>
            <a href="/tournaments/{prospect.id}">{prospect.title}</a><p>{outlook(prospect)}</p>
          </div>
        </li>
      }
    </ul>
  }
  <div class="columns">
    <section>
      <h2>"Your matches"</h2>
      <MatchList matches={@mine.items} label="Your matches" empty="You haven't played yet."/>
      <nav class="row" aria-label="Pages">
        if before is not none { <a href="/">"Newest"</a> }
        if @mine.next is some(next) { <a href="/?before={next}" class="end">"Older"</a> }
      </nav>
    </section>
    <section>
      <h2>"Other tables"</h2>
      <MatchList
        matches={@under_way.filter(it => it.my_seat is none) + @ended}
        label="Other tables"
        empty="Other people's matches will be here to watch."
      />
    </section>
  </div>
}

view NextStep(status: Status) {
  match status {
    :free => {
      <hgroup>
        <h1>"Ready to play?"</h1><p>"Get in line, and the host will find you a rival."</p>
      </hgroup>
      <div class="row">
        <button class="primary" on.click={await Server.lobby.set_waiting(true)}>
          "Ask for a match"
        </button>
        <a class="button" href="/learn">"How to play"</a>
      </div>
    }
    :waiting(since) => {
      <hgroup>
        <h1>"You're in line"</h1>
        <p>
          "Your match will appear here once the host pairs you. Asked: "
          <RelativeTime at={since} is_past={true}/> "."
        </p>
      </hgroup>
      <div class="row">
        <a class="button primary" href="/practice">"Practice while you wait"</a>
        <button on.click={await Server.lobby.set_waiting(false)}>"Leave the line"</button>
      </div>
    }
    :playing(id) => <CurrentMatch id={id}/>
  }
}

view CurrentMatch(id: Text) {
  live found = Server.matches.show(id)

  <hgroup>
    <h1>"You have a match"</h1>
    if @found is some(shown) { <p>"{wording.headline(shown)}. {wording.detail(shown)}"</p> }
  </hgroup>
  <div class="row"><a class="button primary" href="/matches/{id}">"Go to your match"</a></div>
}

fn outlook(prospect: Prospect) -> Text {
  rest = if prospect.sits_out is some(heat) { "You sit out heat {heat}. " } else { "" }
  next = prospect.next else return "{rest}You have no fixtures left."
  if next.is_playing { return "You're playing {next.rival} in heat {next.heat}." }
  aside = if next.has_rival_withdrawn { " They've withdrawn." } else { "" }
  "{rest}Your next rival is {next.rival}, in heat {next.heat}.{aside}"
}
