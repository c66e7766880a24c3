import test_tabs { BrowserTab, css }
import server/scenarios { TestClient, anonymous, wait }
import ./lobby
import ./main { play }
import ./matches
import ./people
import ./tournaments
import ./helpers/accounts { id_of, invite, invited, signed_in }
import ./helpers/evening { create_by_name, entered, three }
import ./helpers/pairing { pair_by_name }

with scenarios

test "creating a tournament fixes its schedule, and starts no match" {
  set_time_limit(2m)
  (count, fixtures, heats) = each((3, 3, 3), (5, 10, 5), (8, 28, 7), (16, 120, 15))
  play(() => {
    names = List.filled_by(count, i => "p{i}")
    evening = entered(names, :daily)
    shown = evening.shown()
    expect shown.title == "Friday" and shown.pace == :daily
    expect shown.entrants.map(it => it.name) == names
    expect shown.fixtures.size == fixtures and shown.fixtures.last()?.fixture.heat == heats
    expect evening.host.send(Server.matches.under_way()).is_empty()
  })
}

test "entrants may be hosts, in a match, in line or in another tournament" {
  play(() => {
    evening = entered(three)
    _ = pair_by_name(evening.host, "ann", "bo")
    evening.person("cy").send(Server.lobby.set_waiting(true))
    _ = create_by_name(evening.host, "é".repeat(60), three + ["admin"])
    expect evening.person("cy").send(Server.lobby.my_status()) is :waiting(_)
  })
}

test "a host is told why a tournament can't be created" {
  set_time_limit(2m)
  play(() => {
    seventeen = three + List.filled_by(14, i => "p{i}")
    for name in seventeen { _ = invited(name) }
    host = signed_in("admin")
    _ = host.send(Server.people.set_disabled(invited("di").1, true))
    invite(host, "ed")
    refusals: List<(List<Text>, Text)> = [
      (["ann", "bo"], "Choose 3 to 16 entrants."),
      (seventeen, "Choose 3 to 16 entrants."),
      (three + ["ann"], "Nobody can be entered twice."),
      (three + ["di"], "di's account is disabled."),
      (three + ["ed"], "ed hasn't accepted their invitation yet."),
    ]
    for (names, reason) in refusals {
      expect create_by_name(host, "Friday", names) fails e and e.message == reason
    }

    for title in ["", "  ", "\u{A0}\u{3000}", "\u{200B}", "x".repeat(61)] {
      expect create_by_name(host, title, three) fails e
        and e.message == "Enter a title of up to 60 characters."
    }

    ids = three.map(name => id_of(host, name))
    expect host.send(Server.organizing.create("Friday", :quick, ids + ["nobody"])) fails e
      and e.kind is :not_found
    creating = Server.organizing.create("Friday", :quick, ids)
    expect signed_in("ann").send(creating) fails e and e.kind is :forbidden
    expect anonymous().send(creating) fails e and e.kind is :signed_out
  })
}

test "one press chooses everyone in line, and the host adds someone else" with test_tabs {
  play(() => {
    for name in ["ann", "bo", "cy"] { invited(name).0.send(Server.lobby.set_waiting(true)) }
    _ = invited("di")
    host = signed_in("admin")
    _ = host.send(Server.people.set_disabled(id_of(host, "cy"), true))
    invite(host, "ed")
    expect host.send(Server.organizing.candidates()).map(it => it.name)
      == ["Admin", "ann", "bo", "di"]

    tab = host.open_tab(each("/host", "/tournaments"))
    tab.click("New tournament")
    tab.type("Title", "Friday")
    tab.type("Pace", "daily")
    tab.click("Choose everyone in line (2)")
    expect tab.is_visible("2 chosen, of 3 to 16.")
    tab.click("Create the tournament")
    expect tab.screen().contains("Choose 3 to 16 entrants.")

    tab.type("Entrants", "di")
    tab.click(css("[role=option]"))
    tab.click("Create the tournament")
    expect tab.texts(css("h1")) == ["Friday"]
      and tab.texts(css(".entrant b")) == ["ann", "bo", "di"]
    expect tab.screen().contains("3 entrants · 3 heats · 24 hours a move")
  })
}

test "the form keeps what was chosen if an entrant has been disabled meanwhile" with test_tabs {
  play(() => {
    for name in three { _ = invited(name) }
    host = signed_in("admin")
    tab = host.open_tab("/tournaments/new")
    tab.type("Title", "Friday")
    for name in three {
      tab.type("Entrants", name)
      tab.click(css("[role=option]"))
    }

    _ = host.send(Server.people.set_disabled(id_of(host, "cy"), true))
    wait(2s)
    tab.click("Create the tournament")
    expect tab.screen().contains("cy's account is disabled.")
    expect tab.value("Title") == "Friday" and tab.is_visible("3 chosen, of 3 to 16.")
    expect tab.texts(css(".entrants .fitted")) == three
  })
}

// The form, with the title "Friday" and three of four players chosen.
fn nearly_filled_in(host: TestClient) -> BrowserTab {
  for name in ["bo", "cy", "di", "ed"] { _ = invited(name) }
  tab = host.open_tab("/tournaments/new")
  tab.type("Title", "Friday")
  for name in ["bo", "cy", "di"] {
    tab.type("Entrants", name)
    tab.press("enter")
  }

  tab
}

test "Enter adds an entrant who matches, and a slip creates no tournament" with test_tabs {
  set_time_limit(10m)
  play(() => {
    host = signed_in("admin")
    tab = nearly_filled_in(host)
    slips = [("Entrants", "edd"), ("Entrants", "cy"), ("Entrants", ""), ("Title", "Friday")]
    for (field, typed) in slips {
      tab.type(field, typed)
      tab.press("enter")
      expect host.send(Server.tournaments.list()).is_empty()
      expect tab.value("Title") == "Friday" and tab.value(field) == typed
      expect tab.is_visible("3 chosen, of 3 to 16.")
    }

    tab.type("Entrants", "ed")
    tab.press("enter")
    expect tab.is_visible("4 chosen, of 3 to 16.")
    tab.press("tab")
    expect tab.is_focused("Create the tournament")
    tab.press("enter")
    expect host.send(Server.tournaments.list()).size == 1
    expect tab.texts(css(".entrant b")) == ["bo", "cy", "di", "ed"]
  })
}

test "after the box is emptied, a click or an arrow lists everyone who is left" with test_tabs {
  set_time_limit(10m)
  is_by_mouse = each(true, false)
  play(() => {
    tab = nearly_filled_in(signed_in("admin"))
    for typed in ["e", ""] { tab.type("Entrants", typed) }
    expect tab.count(css("[role=option]")) == 0
    if is_by_mouse { tab.click("Entrants") } else { tab.press("down") }
    expect tab.texts(css("[role=option] small")) == ["admin@example.com", "ed@example.com"]
    tab.press("enter")
    expect tab.is_visible("4 chosen, of 3 to 16.")
  })
}

test "only its button creates a tournament, by mouse, touch or keyboard" with test_tabs {
  set_time_limit(10m)
  way = each("click", "tap", "enter", "space")
  play(() => {
    host = signed_in("admin")
    tab = nearly_filled_in(host)
    for field in ["Title", "Pace", "Entrants"] {
      for key in ["enter", "shift+enter", "ctrl+enter", "alt+enter", "meta+enter", "escape"] {
        tab.press_in(field, key)
        expect host.send(Server.tournaments.list()).is_empty()
        expect tab.value("Title") == "Friday" and tab.is_visible("3 chosen, of 3 to 16.")
      }
    }

    match way {
      "click" => tab.double_click("Create the tournament")
      "tap" => tab.tap("Create the tournament")
      else => tab.press_in("Create the tournament", way)
    }

    expect host.send(Server.tournaments.list()).map(it => it.entrants) == [3]
  })
}

test "a player isn't offered a new tournament" with test_tabs {
  play(() => {
    tab = invited("ann").0.open_tab(each("/tournaments", "/tournaments/new"))
    expect not tab.is_visible("New tournament")
  })
}
