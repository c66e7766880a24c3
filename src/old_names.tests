// Data that the built server saved before names had rules.
import server/scenarios { TestClient, anonymous, checkpoint }
import ../share/round { rescued }
import ./account { mailed_code, signed_in }
import ./hosting { pair_by_name }
import ./main { play_on }
import ./matches
import ./playing
import ./reset

with scenarios

// Its people, by mailbox, are admin ("Admin"), ann ("ann"), ann2 ("ann") and you ("You"). One more,
// di ("???"), has been invited. ann2 has resigned a match to ann.
pub fn play_on_old_names(scene: fn()) {
  play_on(
    [("data/state.0", state_0), ("data/state.1", state_1), ("data/state.end", state_end)],
    scene,
  )
}

const state_0: [u8] = embed "../test/old_names/state.0"
const state_1: [u8] = embed "../test/old_names/state.1"
const state_end: [u8] = embed "../test/old_names/state.end"

// A scene can't check a real password hash, so they set a new password to sign in with.
pub fn returning(mailbox: Str) -> TestClient {
  since = checkpoint()
  anonymous().send(Server.reset.send_link("{mailbox}@example.com"))
  anonymous().send(Server.reset.set_password(mailed_code(mailbox, since), "a-password"))
  signed_in(mailbox)
}

test "two people called ann and one called You play under those names" {
  play_on_old_names(() => {
    (host, you) = (returning("admin"), returning("you"))
    for mailbox in ["ann", "ann2"] {
      (ann, id) = (returning(mailbox), pair_by_name(host, mailbox, "you"))
      ann.send(Server.playing.place(id, 0, rescued[0]))
      you.send(Server.playing.place(id, 1, rescued[1]))
      you.send(Server.playing.resign(id))
      shown = host.send(Server.matches.show(id))
      expect shown.one == "ann" and shown.two == "You"
    }
  })
}
