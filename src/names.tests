import tasks
import test_tabs { open_tab }
import server/scenarios { TestClient, anonymous, checkpoint, start }
import server/two_worlds
import ./account
import ./main { play }
import ./people
import ./helpers/accounts {
  all_names, code_for, id_of, invite, join_as, joined, mailed_code, name_change, rename, signed_in,
}

with scenarios

test "a newcomer can't pass as someone else" {
  name = each("ann", " ANN ", "Admin", "You", "\u{3164}")
  play(() => {
    (_, code) = (joined("ann"), code_for("new"))
    expect join_as(name, "new", code) fails e and e.field == "name"
  })
}

const refused: List<(Text, NameRefusal)> = [
  (" ANN ", :taken), ("mary  lee", :taken), ("Mary\u{A0}Lee", :taken), ("Zoe\u{308}", :taken),
  ("STRAUSS", :taken), ("you", :reserved), ("Your Rival", :reserved), ("admin", :reserved),
  ("???", :no_letter), ("\u{3164}", :hidden_character), ("b\u{200B}ob", :hidden_character),
  ("b\nob", :hidden_character), ("b\u{2028}ob", :hidden_character), ("bob\t", :hidden_character),
]

const accepted: List<Text> = ["Anne", "Zoe", "O'Neil", "李", "MaryLee", "٤٢"]

type Way = joining | inviting | renaming

test "the same names are refused, with the same reasons, however they're asked for" {
  way = each(Way.all)
  play(() => {
    (host, _) = (signed_in("admin"), joined("ann"))
    join_as("Mary Lee", "mary", code_for("mary"))
    join_as("Zoë", "zoe", code_for("zoe"))
    _ = host.send(Server.people.set_disabled(id_of(host, "mary"), true))
    invite(host, "Strauß", mailbox: "johann")

    earlier = all_names(host)
    for i, (name, reason) in refused {
      expect ask(way, host, name, "refused{i}") fails e
        and e.message == reason.message
        and e.field == "name"
    }

    expect all_names(host) == earlier
    for i, name in accepted {
      ask(way, host, name, "accepted{i}")
      expect all_names(host).has(name)
    }
  })
}

fn ask(way: Way, host: TestClient, name: Str, mailbox: Str) {
  match way {
    :joining => join_as(name, mailbox, code_for(mailbox))
    :inviting => invite(host, name, mailbox: mailbox)
    :renaming => rename(host, name)
  }
}

test "an invitation holds its name until it's deleted, or sent again with another" {
  play(() => {
    host = signed_in("admin")
    invite(host, "cy")
    invite(host, each("cy", "Cy"), mailbox: "cy")
    expect invite(host, "cy", mailbox: "di") fails e and e.message == NameRefusal.taken.message
    host.send(Server.people.withdraw(id_of(host, "cy")))
    invite(host, "cy", mailbox: "di")
    invite(host, "di")
    _ = joined("cy")
    expect all_names(host) == ["Admin", "cy", "di"]
  })
}

test "each admin who is added at start-up gets the first free name" {
  play(() => {
    invite(signed_in("admin"), "admin  3", mailbox: "cy")
    for (mailbox, name) in [("second", "Admin 2"), ("third", "Admin 4"), ("admin", "Admin")] {
      start(["ADMIN_EMAIL={mailbox}@example.com"])
      expect signed_in(mailbox).send(Server.account.my_name()) == name
    }
  })
}

test "a visitor hears that a name is taken only with the right code, and picks another"
    with test_tabs {
  play(() => {
    (_, tab, since) = (joined("ann"), open_tab("/"), checkpoint())
    tab.click("Create an account")
    tab.type("Email", "new@example.com")
    tab.type("Name", "ann")
    tab.type("Password", "a-password")
    tab.click("Join")
    tab.type("Code", "aaaa-aaaa-aaaa")
    tab.click("Join")
    expect tab.screen().contains("That code is wrong") and not tab.screen().contains("taken")

    tab.type("Code", mailed_code("new", since))
    tab.click("Join")
    expect tab.is_visible("That name is taken. Choose another.") and tab.is_focused("Name")
    tab.type("Name", "ann b")
    tab.click("Join")
    tab.visit("/account")
    expect tab.is_visible("You play as ann b.")
  })
}

test "without a right code, a visitor can't tell which names are held" {
  set_time_limit(5m)
  two_worlds.run(play, worlds => {
    (host, visitor) = (signed_in("admin"), anonymous())
    _ = worlds.secretly_either(
      owner: host,
      outsiders: [visitor],
      () => host.post_call(Server.people.invite("ann", "one@example.com", :player)),
      () => host.post_call(Server.people.invite("amy", "one@example.com", :player)),
    )

    codes: List<Text?> = [none, "", "aaaa-aaaa-aaaa"]
    for code in codes {
      for mailbox in ["new", "one", "admin"] {
        _ = visitor.post_call(
          Server.account.join("ann", "{mailbox}@example.com", "a-password", code)
        )
      }
    }
  })
}

test "of two newcomers who ask for one name at once, exactly one gets it" {
  set_time_limit(120s)
  play(() => {
    joins = ["one", "two"].map(
      it => Server.account.join("cy", "{it}@example.com", "a-password", code_for(it))
    )
    simulate(only: [], () => {
      replies = tasks.map_index(2, i => anonymous().post_call(joins[i]))
      expect replies.count(reply => reply.status() == 200) == 1
      expect replies.count(reply => reply.contains(NameRefusal.taken.message)) == 1
    })

    expect all_names(signed_in("admin")) == ["Admin", "cy"]
  })
}

test "a player changes their name on the account screen, which frees the old one" with test_tabs {
  play(() => {
    (tab, _) = (joined("ann").open_tab("/account"), joined("bo"))
    expect tab.value("Name") == "ann"
    tab.type("Name", "Bo")
    tab.click("Change name")
    expect tab.is_visible("That name is taken. Choose another.") and tab.is_focused("Name")
    expect tab.is_visible("You play as ann.")
    tab.type("Name", "Ann Ray")
    tab.click("Change name")
    expect tab.is_visible("Your name has been saved.") and tab.is_visible("You play as Ann Ray.")
    join_as("ann", "new", code_for("new"))
  })
}

test "of two renamings and an invitation that ask for one name at once, exactly one gets it" {
  set_time_limit(120s)
  play(() => {
    (ann, bo, host) = (joined("ann"), joined("bo"), signed_in("admin"))
    asking = [
      ann.new_call(Server.account.change_name(name_change("ann", "cy"))),
      bo.new_call(Server.account.change_name(name_change("bo", "CY"))),
      host.new_call(Server.people.invite("Cy", "cy@example.com", :player)),
    ]
    simulate(only: [], () => {
      replies = tasks.map_index(3, i => asking[i].send())
      expect replies.count(reply => reply.status() == 200) == 1
      expect replies.count(reply => reply.contains(NameRefusal.taken.message)) == 2
    })

    expect all_names(host).count(it => it.lower_ascii() == "cy") == 1
  })
}
