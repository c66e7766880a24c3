// The first screen, where a player asks for a match.
import widgets/relative_time { RelativeTime }
import ../../src/lobby
import ./layout { Shell }

view Home() at "/" in Shell {
  live status = await Server.lobby.my_status()

  <div class="card stack">
    match @status {
      :free => {
        <h1>"Ready to play?"</h1>
        <p class="muted">"Get in line, and the host will find you a rival."</p>
        <button class="primary" on.click={await Server.lobby.set_waiting(true)}>
          "Ask for a match"
        </button>
      }
      :playing(id) => {
        <h1>"You've been paired"</h1>
        <a class="button primary" href="/matches/{id}">"Go to your match"</a>
      }
      :waiting(since) => {
        <h1>"You're in line"</h1>
        <p class="muted">
          "You asked "
          <RelativeTime at={since} is_past={true}/>
          ". Your match will appear here once the host pairs you."
        </p>
        <button on.click={await Server.lobby.set_waiting(false)}>"Leave the line"</button>
      }
    }
  </div>
}
