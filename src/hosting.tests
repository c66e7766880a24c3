import tasks
import test_tabs { css }
import server/scenarios { wait }
import ./lobby
import ./main { play }
import ./people
import ./playing
import ./helpers/accounts { id_of, invite, invited, signed_in }
import ./helpers/pairing { pair_by_name, paired }

with scenarios

test "pairing takes two players out of the line and into a match" {
  play(() => {
    ((ann, _), _, host) = (invited("ann"), invited("bo"), signed_in("admin"))
    ann.send(Server.lobby.set_waiting(true))
    in_line = host.send(Server.hosting.free_players()).filter(it => it.waiting_since is not none)
    expect in_line.map(it => it.name) == ["ann"]

    id = pair_by_name(host, "ann", "bo")
    expect ann.send(Server.lobby.my_status()) == :playing(id)
    expect host.send(Server.hosting.free_players()).map(it => it.name) == ["Admin"]
    expect ann.send(Server.lobby.set_waiting(true)) fails e
      and e.message == "You're already in a match."
  })
}

test "a player can't pair anyone" {
  play(() => {
    ((ann, ann_id), (_, bo_id)) = (invited("ann"), invited("bo"))
    expect ann.send(Server.hosting.pair(ann_id, bo_id, :quick)) fails e and e.kind is :forbidden
  })
}

test "a host is told why two people can't be paired" {
  play(() => {
    host = paired().host
    _ = host.send(Server.people.set_disabled(invited("cy").1, true))
    invite(host, "di")
    refusals: List<(Text, Text)> = [
      ("admin", "Choose two different players."),
      ("bo", "bo is already in a match."),
      ("cy", "cy's account is disabled."),
      ("di", "di hasn't accepted their invitation yet."),
    ]
    for (name, reason) in refusals {
      expect pair_by_name(host, "admin", name) fails e and e.message == reason
      expect pair_by_name(host, name, "admin") fails e and e.message == reason
    }

    expect host.send(Server.hosting.pair(id_of(host, "admin"), "nobody", :quick)) fails e
      and e.kind is :not_found
  })
}

test "two hosts pair the same player at once, and only one match starts" {
  play(() => {
    ((_, ann), (_, bo), (cy_as_host, cy)) = (invited("ann"), invited("bo"), invited("cy", :host))
    (hosts, rivals) = ([signed_in("admin"), cy_as_host], [bo, cy])
    simulate(only: [], () => {
      replies =
        tasks.map_index(2, i => hosts[i].post_call(Server.hosting.pair(ann, rivals[i], :quick)))
      expect replies.count(reply => reply.status() == 200) == 1
      expect replies.count(reply => reply.contains("ann is already in a match.")) == 1
    })
  })
}

test "a host pairs the two who have waited longest, and they're told" with test_tabs {
  play(() => {
    ((ann, _), (bo, _)) = (invited("ann"), invited("bo"))
    for player in [bo, ann] {
      player.send(Server.lobby.set_waiting(true))
      wait(2m)
    }

    (desk, reading) = (invited("cy", :host).0.open_tab("/host"), ann.open_tab("/learn"))
    expect desk.texts(css("tbody b")) == ["bo", "ann", "Admin", "cy"]
    desk.click("Choose bo")
    expect desk.is_disabled("Start the match")
    desk.click("Choose ann")
    desk.click("Swap sides")
    expect desk.texts(css(".chair > *")) == ["Shade first", "ann", "Glow first", "bo"]
    desk.type("Pace", "daily")
    desk.click("Start the match")
    expect desk.texts(css("tbody b")) == ["Admin", "cy"] and desk.is_visible("ann vs bo")

    wait(2s)
    reading.click("Go to it")
    expect reading.is_visible("You're Shade. Put the crystal out.")
      and reading.is_visible("24 h left")
    expect not reading.is_visible("Go to it")
  })
}

test "someone who is paired from elsewhere drops out of a host's choice" with test_tabs {
  play(() => {
    for name in ["ann", "bo", "cy"] { _ = invited(name) }
    host = signed_in("admin")
    desk = host.open_tab("/host")
    for name in ["ann", "bo"] { desk.click("Choose {name}") }
    _ = pair_by_name(host, "ann", "cy")
    wait(2s)
    expect desk.texts(css(".chair > *")) == ["Shade first", "bo", "Glow first", "Nobody yet"]
    expect desk.is_disabled("Start the match")
  })
}

test "a player has no desk" with test_tabs {
  play(() => {
    tab = invited("ann").0.open_tab("/host")
    expect not tab.is_visible("Host") and not tab.is_visible("Start the match")
  })
}

test "a host can't disable their rival until their match is over" {
  play(() => {
    ((ann, ann_id), host) = (invited("ann"), signed_in("admin"))
    id = pair_by_name(host, "admin", "ann")
    disabling = Server.people.set_disabled(ann_id, true)
    expect host.send(disabling) fails e
      and e.message == "You can't disable your rival during your match."
    ann.send(Server.playing.decline(id))
    _ = host.send(disabling)
  })
}

test "after a match, both players are free, with their points and out of the line" {
  play(() => {
    ((ann, _), (bo, _), host) = (invited("ann"), invited("bo"), signed_in("admin"))
    for player in [ann, bo] { player.send(Server.lobby.set_waiting(true)) }
    ann.send(Server.playing.resign(pair_by_name(host, "ann", "bo")))
    free = host.send(Server.hosting.free_players())
    expect free.map(it => "{it.name} {it.points}") == ["Admin 0", "ann 0", "bo 2"]
    expect free.all(it => it.waiting_since is none)
  })
}
