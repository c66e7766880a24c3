// People who join, are invited, sign in and change their names.
//
// `Server.FILE.NAME(…)` makes the call that the page would. A client's `send` sends it and returns
// the result, or fails as it would on the page. `post_call` returns the whole reply.
import calls { Edit }
import test_tabs { BrowserTab }
import server/scenarios {
  Checkpoint, Reply, TestClient, anonymous, as_user, becomes_true, checkpoint, last_as_reply,
}
import ../../share/joining { anyone_may_join }
import ../account { Naming }
import ../people
import ../reset
import ../roles { Role }

// Returns someone who has made their own account, and is signed in.
pub fn joined(name: Str) -> TestClient {
  if not anyone_may_join { return invited(name).0 }
  since = checkpoint()
  _ = post_join(name, none)
  as_user(name).with_login(post_join(name, mailed_code(name, since)))
}

pub fn post_join(name: Str, code: Text?) -> Reply {
  anonymous().post_call(Server.account.join(name, "{name}@example.com", "a-password", code))
}

pub fn join_as(name: Str, mailbox: Str, code: Text?) {
  anonymous().send(Server.account.join(name, "{mailbox}@example.com", "a-password", code))
}

pub fn code_for(mailbox: Str) -> Text {
  since = checkpoint()
  join_as("a free name", mailbox, none)
  mailed_code(mailbox, since)
}

// Returns the code in the newest mail to them, which starts with that or with a link that ends in
// it.
pub fn mailed_code(name: Str, since: Checkpoint) -> Text {
  to_them: Text = "MAIL {name.lower_ascii()}@example.com"
  expect becomes_true(20s, () => not since.outgoing_calls(to_them).is_empty())
  line = copy last_as_reply(since.outgoing_calls(to_them)).body.lines()[0]
  Text(line.cut('#').1 else line)
}

// The settings in `play` add an admin, who is `signed_in("admin")`.
pub fn signed_in(name: Str) -> TestClient {
  signing_in = Server.account.sign_in("{name}@example.com", "a-password")
  as_user(name).with_login(anonymous().post_call(signing_in))
}

pub fn join_by_form(tab: BrowserTab, name: Str) {
  if not anyone_may_join {
    _ = invited(name)
    return sign_in_by_form(tab, name, "a-password")
  }

  tab.click("Create an account")
  tab.type("Email", "{name}@example.com")
  tab.type("Name", name)
  tab.type("Password", "a-password")
  since = checkpoint()
  tab.click("Join")
  tab.type("Code", mailed_code(name, since))
  tab.click("Join")
}

pub fn sign_in_by_form(tab: BrowserTab, name: Str, password: Str) {
  tab.type("Email", "{name}@example.com")
  tab.type("Password", password)
  tab.click("Sign in")
}

// The invitation goes to `mailbox` at example.com, or else to their name there.
pub fn invite(staff: TestClient, name: Str, role: Role = :player, mailbox: Str? = none) {
  staff.send(Server.people.invite(name, "{mailbox else name}@example.com", role))
}

// Invites them, and returns the code in the link that they're sent.
pub fn link_for(staff: TestClient, name: Str, role: Role) -> Text {
  since = checkpoint()
  invite(staff, name, role)
  mailed_code(name, since)
}

// Chooses a password by a mailed link, and returns whether that worked.
pub fn accepts(link: Str) -> Bool {
  anonymous().post_call(Server.reset.set_password(link, "a-password")).status() == 200
}

// Returns someone who has accepted the admin's invitation, and their account's id.
pub fn invited(name: Str, role: Role = :player) -> (TestClient, Text) {
  admin = signed_in("admin")
  expect accepts(link_for(admin, name, role))
  (signed_in(name), id_of(admin, name))
}

pub fn id_of(staff: TestClient, name: Str) -> Text {
  everyone = staff.send(Server.people.list())
  copy (everyone.first_where(it => it.email == "{name}@example.com") else panic("not listed")).id
}

pub fn all_names(host: TestClient) -> List<Text> {
  host.send(Server.people.list()).map(it => it.name).sorted()
}

pub fn name_change(was: Text, now: Text) -> Edit<Naming> {
  Edit.of(Naming { name: was }, Naming { name: now })
}

pub fn rename(person: TestClient, name: Text) {
  change = name_change(person.send(Server.account.my_name()), name)
  saved = person.send(Server.account.change_name(change))
  expect saved.name == name
}

// two_worlds can't make up a change of name that works, so a scene has its outsiders send one.
pub fn rename_each(people: [TestClient]) {
  for i, person in people { rename(person, "outsider {i}") }
}
