// Each scene is played twice, with different hidden angles that pass the same light. Then the
// outsiders try every route, even one that's added later, and have to be sent the same bytes.
// access.tests has one more, for Glow's first filter.
import json
import server/scenarios { TestClient, anonymous, served_routes, wait }
import server/two_worlds
import ../share/game { seat_after, seat_on }
import ../share/mark { Mark }
import ../share/optics { Angle }
import ../share/round { Side }
import ../share/sample_games { moves_of, rescued }
import ./hosting
import ./lobby
import ./main { play }
import ./pencil
import ./helpers/accounts { joined, rename_each }
import ./helpers/evening { Evening, create_by_name, start_heat }
import ./helpers/pairing { Pairing, make_moves, pair_by_name, paired, watched }

with scenarios

// Two ways for a round to begin, which differ only in one side's angles.
data Secret { side: Side, either: List<Move>, other: List<Move> }

fn Secret.cut_to(self, turns: Size) -> Secret {
  Secret { side: @side, either: @either[..turns], other: @other[..turns] }
}

const shades_first = Secret {
  side: :shade,
  either: moves_of([(0, 0), (45, 1)]),
  other: moves_of([(90, 0), (45, 1)]),
}

// Every 45° and 135° here has only 0° or 90° beside it. The eighth filter would reveal them.
const seven_turns: List<Move> =
  moves_of([(0, 0), (0, 1), (90, 2), (90, 3), (45, 2), (45, 0), (135, 6)])

const shades_last_two = Secret {
  side: :shade,
  either: seven_turns,
  other: seven_turns[..4] + moves_of([(135, 2), (45, 0), (45, 6)]),
}

const glows_third = Secret {
  side: :glow,
  either: seven_turns,
  other: seven_turns[..5] + moves_of([(135, 0), (135, 6)]),
}

// Glow's 135° at the crystal's end would finish these at 16 and at 0.
const shades_first_and_last = Secret {
  side: :shade,
  either: moves_of([(45, 0), (0, 1), (0, 2), (45, 3), (90, 4), (90, 5), (135, 6)]),
  other: moves_of([(135, 0), (0, 1), (0, 2), (45, 3), (90, 4), (90, 5), (45, 6)]),
}

// What's done next, by or to the player whose turn it is. A match only goes on if that's the
// secret's owner, since the rival's next filter may fairly tell them something by its light.
type Sequel = goes_on | asks_for_preview | declines | resigns | runs_out_of_time | is_called_off

fn check_is_kept(
  secret: Secret,
  round_number: game.RoundNumber,
  sequel: Sequel,
  is_in_tournament: Bool = false,
) {
  telling: List<Str> = if sequel == :asks_for_preview { ["POST /_calls/playing/place"] } else { [] }
  two_worlds.run(play, except: telling, worlds => {
    pairing = rematch_after_no_shows(is_in_tournament)
    (id, host, players) = (pairing.id, pairing.host, [pairing.one, pairing.two])
    owners_seat = seat_on(secret.side, round_number)
    outsiders = [players[Int(owners_seat.rival())], host, joined("cy"), anonymous()]
    earlier = if round_number == 1 { 0 } else { 8 }
    make_moves(pairing, rescued[..earlier])

    for turn, move in secret.either {
      (made, other_move) = (earlier + turn, secret.other[turn])
      mover = players[Int(seat_after(made) else never)]
      if move == other_move {
        mover.send(Server.playing.place(id, made, move))
      } else {
        reply = worlds.secretly_either(
          owner: mover,
          outsiders: outsiders,
          () => mover.post_call(Server.playing.place(id, made, move)),
          () => mover.post_call(Server.playing.place(id, made, other_move)),
        )
        expect reply.status() == 200
      }
    }

    // They look, and fish for a telling refusal with a missing place or a used filter.
    played = earlier + secret.either.size
    var unfair = Angle.all.map(angle => Move { angle, gap: -1 })
    if secret.either.size > 1 { unfair.push(Move { angle: :deg0, gap: 0 }) }
    for outsider in outsiders {
      _ = outsider.post_call(Server.matches.show(id))
      for move in unfair {
        expect outsider.send(Server.playing.place(id, played, move)) fails _
      }
    }

    // two_worlds can't make up these calls, so they're sent for it to copy.
    rename_each(outsiders[..3])
    outsiders[0].send(Server.pencil.set(id, Mark { round: 1, filter: 1, angle: :deg0 }, true))
    _ = create_by_name(host, "Friday", ["ann", "bo", "cy"])
    next = seat_after(played) else never
    match sequel {
      :goes_on => {}
      :asks_for_preview => offer_last_move(players[Int(next)], id)
      :declines => players[Int(next)].send(Server.playing.decline(id))
      :resigns => players[Int(next)].send(Server.playing.resign(id))
      :is_called_off => host.send(Server.hosting.call_off(id))
      :runs_out_of_time => {
        wait(5m)
        players[Int(next.rival())].send(Server.playing.end_overdue(id))
      }
    }
  })
}

// Sends the sixteenth move to every route that doesn't end the match or the session. two_worlds
// wouldn't make up such a call by itself, since all of its arguments have to agree.
fn offer_last_move(glow: TestClient, id: Str) {
  bodies = [
    json.fill(`{"id": ?, "moves_seen": 15, "move": {"angle": "deg135", "gap": 7}}`, id),
    json.fill(`{"id": ?, "move": {"angle": "deg135", "gap": 7}}`, id),
    json.fill(`{"id": ?}`, id),
  ]

  for (method, path) in served_routes() {
    is_final = path is "/_calls/playing/place" | "/_calls/playing/resign" | "/_calls/sign_out"
    if method != "POST" or is_final { continue }
    for body in bodies { _ = glow.post(path, body) }
  }
}

// The earlier matches show two_worlds an `end_overdue` and a `decline` that work, for it to copy.
fn rematch_after_no_shows(is_in_tournament: Bool) -> Pairing {
  first = paired()
  wait(5m)
  first.two.send(Server.playing.end_overdue(first.id))
  first.two.send(Server.playing.decline(pair_by_name(first.host, "ann", "bo")))
  if not is_in_tournament {
    return Pairing { ..first, id: pair_by_name(first.host, "ann", "bo") }
  }

  cup = create_by_name(first.host, "Cup", ["admin", "ann", "bo"])
  start_heat(Evening { id: cup, host: first.host, people: Map() })
  :playing(id) = first.one.send(Server.lobby.my_status()) else never
  Pairing { ..first, id }
}

test "nobody else can tell Shade's first filter, even if Glow then declines" {
  set_time_limit(10m)
  (turns, round_number, sequel) = each((2, 2, Sequel.goes_on), (1, 1, Sequel.declines))
  check_is_kept(shades_first.cut_to(turns), round_number, sequel)
}

test "nobody else can tell either side's third filter, late in a round" {
  set_time_limit(10m)
  (secret, round_number) = each((shades_last_two.cut_to(6), 2), (glows_third, 1))
  check_is_kept(secret, round_number, :goes_on)
}

test "resigning reveals neither side's filters" {
  set_time_limit(10m)
  (secret, round_number) = each((shades_last_two, 1), (glows_third, 1))
  check_is_kept(secret, round_number, :resigns)
}

test "losing on time reveals neither side's filters" {
  set_time_limit(10m)
  (secret, round_number) = each((shades_last_two, 2), (glows_third, 2))
  check_is_kept(secret, round_number, :runs_out_of_time)
}

test "calling a match off reveals neither side's filters" {
  set_time_limit(10m)
  (secret, round_number) = each((shades_last_two, 1), (glows_third, 2))
  check_is_kept(secret, round_number, :is_called_off)
}

test "a tournament reveals no filter of a match that's going on or was called off" {
  set_time_limit(10m)
  (secret, sequel) = each((glows_third, Sequel.goes_on), (shades_last_two, Sequel.is_called_off))
  check_is_kept(secret, 1, sequel, is_in_tournament: true)
}

test "until the last move is saved, nothing tells Glow how it would finish" {
  set_time_limit(10m)
  check_is_kept(shades_first_and_last, 2, :asks_for_preview)
}

test "once it's saved, that move does tell the two rounds apart" {
  (moves, finish) = each((shades_first_and_last.either, 16), (shades_first_and_last.other, 0))
  play(() => {
    pairing = paired()
    make_moves(pairing, rescued + moves + moves_of([(135, 7)]))
    expect watched(pairing).board.second.turns.map(it => Int(it.brightness))
      == [256, 128, 128, 64, 32, 32, 16, finish]
  })
}

// The compiler can't tell a new route in playing.stet from `place`'s own, so it would let one try a
// move. If you've added one, give it `claim never uses place` before you list it here.
test "playing.stet has no new route, which could try a move without saving it" {
  play(() => {
    names = served_routes()
      .filter_map(route => route.1.strip_prefix("/_calls/playing/").map(it => Text(it)))
    expect names.sorted() == ["decline", "end_overdue", "place", "resign"]
  })
}
