// The server still works on data from before names had rules, and before there were tournaments.
import test_tabs
import server/scenarios { start }
import ../share/sample_games { rescued }
import ./matches
import ./names { NameRefusal }
import ./playing
import ./standings
import ./tournaments
import ./helpers/accounts { all_names, code_for, invite, join_as, rename, signed_in }
import ./helpers/evening { create_by_name }
import ./helpers/old_store { play_on_old_names, returning }
import ./helpers/page { news }
import ./helpers/pairing { pair_by_name }

with scenarios

test "two people called ann and one called You play under those names" {
  play_on_old_names(() => {
    (host, you) = (returning("admin"), returning("you"))
    for mailbox in ["ann", "ann2"] {
      (ann, id) = (returning(mailbox), pair_by_name(host, mailbox, "you"))
      ann.send(Server.playing.place(id, 0, rescued[0]))
      you.send(Server.playing.place(id, 1, rescued[1]))
      you.send(Server.playing.resign(id))
      shown = host.send(Server.matches.show(id))
      expect shown.one == "ann" and shown.two == "You"
    }
  })
}

test "a player who loses to someone called You isn't told that they won" with test_tabs {
  play_on_old_names(() => {
    (ann, id) = (returning("ann"), pair_by_name(returning("admin"), "ann", "you"))
    ann.send(Server.playing.resign(id))
    expect news(ann.open_tab("/matches/{id}")) == "Your rival won: You resigned."
  })
}

test "one ann takes a new name, with her results, and the other may then become Ann" {
  play_on_old_names(() => {
    (ann, other, taken) = (returning("ann"), returning("ann2"), NameRefusal.taken.message)
    code = code_for("new")
    expect join_as("ann", "new", code) fails e and e.message == taken
    expect rename(other, "Ann") fails e and e.message == taken

    rename(ann, "Ann Ray")
    expect join_as("ann", "new", code) fails e and e.message == taken
    rename(other, "Ann")
    expect other.send(Server.standings.list()).map(it => "{it.name} {it.record.points}")
      == ["Ann Ray 2", "Ann 0"]
    expect other.send(Server.matches.mine(none)).items.map(it => "{it.one} vs {it.two}")
      == ["Ann Ray vs Ann"]
  })
}

test "old names outlast a second invitation, and a start that adds an admin" {
  play_on_old_names(() => {
    invite(returning("admin"), "???", mailbox: "di")
    start(["ADMIN_EMAIL=second@example.com"])
    expect all_names(signed_in("second")) == ["???", "Admin", "Admin 2", "You", "ann", "ann"]
  })
}

test "data from before there were tournaments can have one" {
  play_on_old_names(() => {
    host = returning("admin")
    id = create_by_name(host, "Friday", ["ann", "ann2", "you"])
    expect host.send(Server.tournaments.show(id)).entrants.map(it => it.name)
      == ["ann", "ann", "You"]
  })
}
