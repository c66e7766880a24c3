import test_tabs { css }
import server/scenarios { anonymous, checkpoint, wait }
import ../share/sample_games { rescued }
import ./main { play }
import ./matches
import ./reset
import ./helpers/accounts { id_of, invited, mailed_code, signed_in }
import ./helpers/pairing { make_moves, pair_by_name, paired }

test "an admin invites someone as a host, demotes them, and disables them"
    with scenarios, test_tabs {
  play(() => {
    (office, since) = (signed_in("admin").open_tab("/host"), checkpoint())
    office.click("People")
    office.type("Their name", "ann")
    office.type("Their email", "ann@example.com")
    office.type("Their role", "host")
    office.click("Invite")
    anonymous().send(Server.reset.set_password(mailed_code("ann", since), "a-password"))

    ann = signed_in("ann")
    expect ann.send(Server.people.list()).size == 2
    office.click("Make ann@example.com player")
    expect ann.send(Server.people.list()) fails e and e.kind is :forbidden
    office.click("Disable ann@example.com")
    expect ann.send(Server.people.list()) fails e and e.kind is :signed_out
  })
}

test "a host can't give a role, or change their equals or an admin" with scenarios {
  play(() => {
    ((ann, _), _) = (invited("ann", :host), invited("bo", :host))
    inviting = Server.people.invite("cy", "cy@example.com", :host)
    expect ann.send(inviting) fails e and e.kind is :forbidden
    for person in ann.send(Server.people.list()) {
      expect ann.send(Server.people.set_disabled(person.id, true)) fails e and e.kind is :forbidden
    }
  })
}

test "an admin can disable another, even the first, but not themselves" with scenarios {
  play(() => {
    ((ann, ann_id), first) = (invited("ann", :admin), signed_in("admin"))
    _ = ann.send(Server.people.set_disabled(id_of(ann, "admin"), true))
    expect first.send(Server.people.list()) fails e and e.kind is :signed_out
    expect ann.send(Server.people.set_disabled(ann_id, true)) fails e and e.kind is :forbidden
  })
}

test "a host is warned before disabling someone in a match, whose clock then runs on"
    with scenarios, test_tabs {
  play(() => {
    pairing = paired()
    office = pairing.host.open_tab("/people")
    office.click("Disable ann@example.com")
    expect office.is_visible("Disable ann?") and office.has_text(css("dialog"), "in a match")
    expect office.has_text(css("dialog"), "can lose on time unless the match is called off")
    office.click("Cancel")
    make_moves(pairing, rescued[..2])

    wait(2m)
    office.click("Disable ann@example.com")
    office.click("Disable them")
    expect pairing.one.send(Server.account.my_name()) fails e and e.kind is :signed_out
    expect pairing.two.send(Server.matches.minutes_left(pairing.id)) == 3

    wait(1s)
    office.click("Enable ann@example.com")
    expect office.is_visible("Disable ann@example.com") and not office.is_visible("Cancel")
  })
}

test "disabling asks nothing about someone who is free, but does if they've just been paired"
    with scenarios, test_tabs {
  is_paired = each(false, true)
  play(() => {
    ((cy, _), _, host) = (invited("cy"), invited("di"), signed_in("admin"))
    office = host.open_tab("/people")
    if is_paired { _ = pair_by_name(host, "cy", "di") }
    office.click("Disable cy@example.com")
    expect office.is_visible("Disable cy?") == is_paired
    expect cy.post_call(Server.account.my_name()).status() == (if is_paired { 200 } else { 401 })
  })
}
