// A small store that the built server saved before names had rules.
import server/scenarios { TestClient, anonymous, checkpoint }
import ../main { play_on }
import ../reset
import ./accounts { mailed_code, signed_in }

// Its people, by mailbox, are admin ("Admin"), ann ("ann"), ann2 ("ann") and you ("You"). One more,
// di ("???"), has been invited. ann2 has resigned a match to ann.
pub fn play_on_old_names(scene: fn()) {
  play_on(
    [("data/state.0", state_0), ("data/state.1", state_1), ("data/state.end", state_end)],
    scene,
  )
}

const state_0: [u8] = embed "../../test/old_names/state.0"
const state_1: [u8] = embed "../../test/old_names/state.1"
const state_end: [u8] = embed "../../test/old_names/state.end"

// A scene can't check a real password hash, so they set a new password to sign in with.
pub fn returning(mailbox: Str) -> TestClient {
  since = checkpoint()
  anonymous().send(Server.reset.send_link("{mailbox}@example.com"))
  anonymous().send(Server.reset.set_password(mailed_code(mailbox, since), "a-password"))
  signed_in(mailbox)
}
