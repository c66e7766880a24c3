// What hosts and admins do to other people's accounts. access.stet says whose they may change.
//
// Nothing here sets a password or an address, since whoever can do that can sign in as anyone, and
// read what's private to them. People choose their own passwords, by a link that's mailed to them.
import calls
import server/backend { After, Staff, Tx }
import server/members
import server/password_reset
import ./access
import ./account
import ./account_mail
import ./names { UserName }
import ./roles
import ./roles { Role }
import ./state { database, State }

// If the role went to whoever joined first, a stranger could take over a new server. If no admin
// can sign in, a new ADMIN_EMAIL adds another, who can then disable the old ones.
pub fn add_first_admin() {
  members.add_admin_from_env_with(
    "ADMIN_EMAIL",
    "ADMIN_PASSWORD",
    database,
    Role.admin.rank(),
    (draft, admin) => {
      draft.state.names.insert(admin.id, free_admin_name(draft.state))
    },
  )
}

fn free_admin_name(db: State) -> UserName {
  var name: UserName = "Admin", number = 1
  while db.holders_of(name) > 0 {
    number += 1
    name = "Admin {number}"
  }

  name
}

pub data Person {
  key id: Text,
  name: Text,
  email: Text,
  role: Role,
  is_invited: Bool,
  is_disabled: Bool,
  may_change: Bool,
}

export query list(staff: Staff) -> List<Person> {
  database.members().list().items.map(member => Person {
    id: member.id,
    name: account.name_of(database.state(), member.id),
    email: member.name,
    role: roles.with_rank(member.role),
    is_invited: member.invited,
    is_disabled: member.disabled,
    may_change: access.may_change(staff, member),
  })
}

// Adds a member, and mails them a link. Until they've used it, inviting them again sends a new one.
// Checking the mail settings needs a port, which a transaction can't use. So this returns `After`,
// and Invitation's `save` is the transaction.
export mutation invite(_: Staff, name: UserName, email: Text, role: Role) -> After<Invitation, ()> {
  account_mail.check_can_send()
  After(Invitation { name, email, role })
}

data Invitation { name: UserName, email: Text, role: Role }

Invitation is backend.Change {
  fn save(self, staff: Staff, edit db: State, edit tx: Tx) {
    access.check_may_invite_as(staff, @role)
    member = password_reset.invite(edit tx, @email, members.as_staff(staff), database)
    members.set_role(edit tx, member.id, @role.rank(), members.as_staff(staff), database)
    account.give_name(edit db, member.id, @name)
  }
}

// Removes someone who hasn't accepted, which ends their link and frees their address.
export mutation withdraw(staff: Staff, edit db: State, edit tx: Tx, id: Text) {
  members.withdraw_invitation(edit tx, id, members.as_staff(staff), database)
  db.names.remove(id)
}

// This and `set_disabled` return the names of those whose invitations they deleted.
export mutation set_role(
  staff: Staff,
  edit db: State,
  edit tx: Tx,
  id: Text,
  role: Role,
) -> List<Text> {
  access.check_may_give_roles(staff)
  removes_admin = role != :admin and is_working_admin(tx, id)
  members.set_role(edit tx, id, role.rank(), members.as_staff(staff), database)
  if removes_admin { delete_staff_invitations(staff, edit db, edit tx) } else { [] }
}

// For someone who has left. They're signed out and can't sign in, and their rows stay.
// With `unless_playing`, this refuses someone who is in a match, so that the page can warn the
// host.
export mutation set_disabled(
  staff: Staff,
  edit db: State,
  edit tx: Tx,
  id: Text,
  is_disabled: Bool,
  unless_playing: Bool = false,
) -> List<Text> {
  // Nobody disables their rival during a match.
  claim before members.disable(_, disabled, _, _) {
    every match_id: Text {
      if (old db).matches.row(match_id) is some(saved)
          and saved.is_being_played_by((old tx).user_id) {
        disabled == (old tx).user_id or not saved.is_being_played_by(disabled)
      }
    }
  }

  claim if succeeds and is_disabled and unless_playing { db.current_match(id) is none }

  if not is_disabled {
    members.enable(edit tx, id, members.as_staff(staff), database)
    return []
  }

  access.check_may_disable(db, tx, id)
  if unless_playing { check_is_not_playing(db, id) }
  disable(staff, edit db, edit tx, id)
}

// The page knows this refusal by its code, and asks the host whether to go on.
fn check_is_not_playing(db: State, id: Str) {
  if db.current_match(id) is not none {
    fail calls.invalid("They're in a match.").with_code("playing")
  }
}

fn disable(staff: Staff, edit db: State, edit tx: Tx, id: Text) -> List<Text> {
  removes_admin = is_working_admin(tx, id)
  members.disable(edit tx, id, members.as_staff(staff), database)
  if removes_admin { delete_staff_invitations(staff, edit db, edit tx) } else { [] }
}

// Whether they're an admin who can sign in.
fn is_working_admin(tx: Tx, id: Str) -> Bool {
  member = tx.members.get(id) else return false
  member.role >= Role.admin.rank() and account.is_active(member)
}

// Any invitation as a host or an admin might lead to the mailbox of the admin who is being removed.
fn delete_staff_invitations(staff: Staff, edit db: State, edit tx: Tx) -> List<Text> {
  // It only frees names, and changes no match, result or place in line.
  claim every id: Text {
    db.names.row(id) is none or db.names.row(id) == (old db).names.row(id)
  }

  claim identical(db, State { ..old db, names: db.names })

  waiting = tx.members.list().items.filter(it => it.invited and it.role >= Role.host.rank())
  names = waiting.map(member => account.name_of(db, member.id))
  for member in waiting { withdraw(staff, edit db, edit tx, member.id) }
  names
}
