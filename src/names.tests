import server/scenarios { anonymous, checkpoint }
import ./account { joined, mailed_code }
import ./main { play }

with scenarios

fn join_as(name: Str, mailbox: Str, code: Text?) {
  anonymous().send(Server.account.join(name, "{mailbox}@example.com", "a-password", code))
}

fn code_for(mailbox: Str) -> Text {
  since = checkpoint()
  join_as("a free name", mailbox, none)
  mailed_code(mailbox, since)
}

test "a newcomer can't pass as someone else" {
  name = each("ann", " ANN ", "Admin", "You", "\u{3164}")
  play(() => {
    (_, code) = (joined("ann"), code_for("new"))
    expect join_as(name, "new", code) fails e and e.field == "name"
  })
}
