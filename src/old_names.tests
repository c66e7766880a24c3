// Data that the built server saved before names had rules.
import server/scenarios { start }
import ../share/sample_games { rescued }
import ./matches
import ./names { NameRefusal }
import ./playing
import ./standings
import ./helpers/accounts { all_names, code_for, invite, join_as, rename, signed_in }
import ./helpers/old_store { play_on_old_names, returning }
import ./helpers/pairing { pair_by_name }

with scenarios

test "two people called ann and one called You play under those names" {
  play_on_old_names(() => {
    (host, you) = (returning("admin"), returning("you"))
    for mailbox in ["ann", "ann2"] {
      (ann, id) = (returning(mailbox), pair_by_name(host, mailbox, "you"))
      ann.send(Server.playing.place(id, 0, rescued[0]))
      you.send(Server.playing.place(id, 1, rescued[1]))
      you.send(Server.playing.resign(id))
      shown = host.send(Server.matches.show(id))
      expect shown.one == "ann" and shown.two == "You"
    }
  })
}

test "one ann takes a new name, with her results, and the other may then become Ann" {
  play_on_old_names(() => {
    (ann, other, taken) = (returning("ann"), returning("ann2"), NameRefusal.taken.message)
    code = code_for("new")
    expect join_as("ann", "new", code) fails e and e.message == taken
    expect rename(other, "Ann") fails e and e.message == taken

    rename(ann, "Ann Ray")
    expect join_as("ann", "new", code) fails e and e.message == taken
    rename(other, "Ann")
    expect other.send(Server.standings.list()).map(it => "{it.name} {it.record.points}")
      == ["Ann Ray 2", "Ann 0"]
    expect other.send(Server.matches.mine(none)).items.map(it => "{it.one} vs {it.two}")
      == ["Ann Ray vs Ann"]
  })
}

test "old names outlast a second invitation, and a start that adds an admin" {
  play_on_old_names(() => {
    invite(returning("admin"), "???", mailbox: "di")
    start(["ADMIN_EMAIL=second@example.com"])
    expect all_names(signed_in("second")) == ["???", "Admin", "Admin 2", "You", "ann", "ann"]
  })
}
