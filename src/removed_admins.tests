// Disabling or demoting an admin deletes the invitations that could bring them back.
import server/scenarios { TestClient, anonymous, checkpoint }
import ./account { mailed_code, signed_in }
import ./main { play }
import ./people { invited }
import ./reset
import ./roles { Role }

with scenarios

// Returns the code in the link that they're sent.
fn invite(staff: TestClient, name: Str, role: Role) -> Text {
  since = checkpoint()
  staff.send(Server.people.invite(name, "{name}@example.com", role))
  mailed_code(name, since)
}

fn accepts(code: Str) -> Bool {
  anonymous().post_call(Server.reset.set_password(code, "a-password")).status() == 200
}

test "an admin who is disabled or demoted can't come back by an invitation that they sent" {
  is_demoted = each(false, true)
  play(() => {
    ((di, di_id), first) = (invited("di", :admin), signed_in("admin"))
    link = invite(di, "fay", :admin)
    if is_demoted {
      first.send(Server.people.set_role(di_id, :host))
    } else {
      first.send(Server.people.set_disabled(di_id, true))
    }

    expect not accepts(link)
  })
}
