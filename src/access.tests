import calls { Seen }
import server/access_test { Customer }
import server/request_search
import server/scenarios { TestClient, anonymous, wait }
import server/two_worlds
import ../share/mark { Mark }
import ../share/optics { Angle }
import ../share/round { Move }
import ../share/sample_games { rescued }
import ./heats
import ./hosting
import ./main { play }
import ./pencil
import ./people
import ./playing
import ./withdrawing
import ./helpers/accounts { id_of, invited, joined, rename_each, signed_in }
import ./helpers/evening { create_by_name }
import ./helpers/pairing { make_moves, pair_by_name, paired }

// This fails if a user can see or change what's another's, or use what's only for staff. It finds
// each export by itself, and the list has those that are meant for everyone.
test "each route keeps users apart" with scenarios {
  set_time_limit(5m)
  access_test.run(play, set_up_users, [
    :shared("/_calls/account/join"),
    :shared("/_calls/reset/*"),
    :shared("/_calls/matches/*"),  // Every player may watch every match.
    :shared("/_calls/standings/list"),
    :shared("/_calls/tournaments/list"),
    :shared("/_calls/tournaments/show"),
  ])
}

// The claims say nothing about a call that panics.
test "no request makes the server panic or break a rule" (seed: request_search.Seed)
    with scenarios {
  set_time_limit(10m)

  // The search can't get these to work, since each uses up an invitation or a mailed code.
  single_use: [Str] = ["POST /_calls/people/withdraw", "POST /_calls/reset/set_password"]
  request_search.run(play, seed, set_up_users, except: single_use, requests: 250)
}

// The first test lets a `:shared` route send anything. This one plays a scene twice, changing only
// a secret, and fails if any route then sends an outsider something different.
test "only a host can tell what a member's email address is" with scenarios {
  set_time_limit(5m)
  two_worlds.run(play, worlds => {
    (admin, (bo, _)) = (signed_in("admin"), invited("bo"))
    _ = worlds.secretly_either(
      owner: admin,
      outsiders: [bo, anonymous()],
      () => admin.post_call(Server.people.invite("Ann", "ann@example.com", :player)),
      () => admin.post_call(Server.people.invite("Ann", "amy@example.com", :player)),
    )

    _ = invited("cy")
    _ = create_by_name(admin, "Friday", ["admin", "bo", "cy"])
  })
}

// In each round, Shade opens with 0°. Glow's 45° or 135° beside it leaves 128 units either way.
test "neither the rival, the host nor anyone else can tell a filter's angle" with scenarios {
  set_time_limit(5m)
  first_round: [Move] = rescued[..each(0, 8)]
  two_worlds.run(play, worlds => {
    pairing = paired()
    make_moves(pairing, first_round + rescued[..1])
    (glow, shade) = if first_round.is_empty() {
      (pairing.two, pairing.one)
    } else {
      (pairing.one, pairing.two)
    }

    (id, made, cy) = (pairing.id, first_round.size + 1, joined("cy"))
    _ = worlds.secretly_either(
      owner: glow,
      outsiders: [shade, pairing.host, cy, anonymous()],
      () => glow.post_call(Server.playing.place(id, made, Move { angle: :deg45, gap: 1 })),
      () => glow.post_call(Server.playing.place(id, made, Move { angle: :deg135, gap: 1 })),
    )

    // Whether the rival has used an angle makes no difference to playing one's own.
    shade.send(Server.playing.place(id, made + 1, Move { angle: :deg45, gap: 0 }))
    rename_each([shade, pairing.host, cy])
    _ = create_by_name(pairing.host, "Friday", ["ann", "bo", "cy"])
  })
}

// List what a lower role may use after `except`, so that a route that's added later is refused too.
const only_for_admins = """
  /_calls/people/* except /_calls/people/list /_calls/people/invite /_calls/people/withdraw
  /_calls/people/set_disabled
  """

const only_for_members = """
  /_calls/* except /_calls/account/join /_calls/account/sign_in /_calls/account/profile
  /_calls/reset/* /_calls/session /_calls/sign_out
  """

// This is called for each of two users, on one server. If the test can't make an export work, it
// prints a line to add here, and a release waits for that.
fn set_up_users(name: Str) -> Customer {
  (user, signed_out, admin) = (joined(name), joined("old-{name}"), signed_in("admin"))
  expect signed_out.post("/_calls/sign_out", "").status() == 204
  ((clerk, _), (leaver, leaver_id)) =
    (invited("clerk-{name}", :host), invited("left-{name}", :host))

  _ = admin.send(Server.people.set_disabled(leaver_id, false, unless_playing: true))

  // The test copies the first pairing, so that one is of two people who are then left free.
  admin.send(Server.hosting.call_off(pair_by_name(admin, "clerk-{name}", "old-{name}")))
  user.send(Server.playing.decline(pair_by_name(admin, name, "left-{name}")))
  overdue = pair_by_name(admin, "left-{name}", name)
  wait(5m)
  user.send(Server.playing.end_overdue(overdue))

  id = pair_by_name(admin, name, "left-{name}")
  user.send(Server.playing.place(id, 0, rescued[0]))
  leaver.send(Server.playing.place(id, 1, rescued[1]))

  set_up_tournaments(name, admin, user)

  // Marks are the only record that's one player's alone, so the leaver has one too.
  angle: Angle = if name == access_test.names[0] { :deg45 } else { :deg135 }
  user.send(Server.pencil.set(id, Mark { round: 1, filter: 2, angle }, true))
  leaver.send(Server.pencil.set(id, Mark { round: 1, filter: 1, angle }, true))
  Customer {
    people: [user],
    staff: [copy admin, copy clerk],  // They may see every user's data.
    staff_only: [
      "/_calls/people/*", "/_calls/hosting/*", "/_calls/organizing/*", "/_calls/heats/*",
      "/_calls/withdrawing/entrant",
    ],
    refused: [
      (signed_out, "/_calls/account/my_name"),
      (anonymous(), only_for_members),
      (clerk, only_for_admins),
    ],
    leavers: [(leaver, admin.new_call(Server.people.set_disabled(leaver_id, true)))],
  }
}

// The first is left as it was created. The second's first heat is a forfeit, so it needs nobody
// free.
fn set_up_tournaments(name: Str, admin: TestClient, user: TestClient) {
  entrants: List<Text> = [name, "clerk-{name}", "old-{name}"]
  _ = create_by_name(admin, "Cup", entrants)
  id = create_by_name(admin, "Plate", entrants, :daily)
  user.send(Server.withdrawing.myself(id))
  admin.send(Server.withdrawing.entrant(id, id_of(admin, "old-{name}")))
  admin.send(Server.heats.start(Seen.of(admin.send(Server.heats.next(id)) else never)))
}
