import test_tabs { open_tab }
import server/scenarios { anonymous, wait }
import ./account { join_by_form, joined }
import ./main { play }

with scenarios

test "a newcomer asks for a match, and changes their mind" with test_tabs {
  play(() => {
    tab = open_tab("/")
    join_by_form(tab, "ann")
    tab.click("Ask for a match")
    expect tab.is_visible("You're in line")
    wait(1s)
    tab.click("Leave the line")
    expect tab.is_visible("Ask for a match")
  })
}

test "asking twice keeps a player's place in line" {
  play(() => {
    ann = joined("ann")
    ann.send(Server.lobby.set_waiting(true))
    at_first = ann.send(Server.lobby.my_status())
    wait(1m)
    ann.send(Server.lobby.set_waiting(true))
    expect at_first is :waiting(_) and ann.send(Server.lobby.my_status()) == at_first
  })
}

test "a visitor can't ask for a match" {
  play(() => {
    expect anonymous().send(Server.lobby.set_waiting(true)) fails e and e.kind is :signed_out
  })
}
