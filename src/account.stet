// Joining, signing in, and a user's own account.
import calls { CallError, Edit }
import error
import server/backend { Password, Session, User }
import server/members { Member }
import ../share/joining { anyone_may_join }
import ./access
import ./account_mail
import ./names { NameRefusal, UserName, fault_in, key_of }
import ./state { database, State }

// Only someone who is active can sign in, be paired or be entered in a tournament.
pub type AccountStatus = active | disabled | invited

pub fn status_of(member: Member) -> AccountStatus {
  if member.disabled { :disabled } else if member.invited { :invited } else { :active }
}

pub fn is_active(member: Member) -> Bool { status_of(member) == :active }

pub fn name_of(db: State, user_id: Str) -> Text { db.names.get(user_id) else "" }

// Fails with the reason if this person may not have this name. They may always keep their own, even
// if it's from before names had rules.
pub fn give_name(edit db: State, user_id: Str, name: UserName) {
  own = db.names.get(user_id)
  if own == name { return }
  check_is_fit(name)
  if is_taken(db, name, own) { fail at_name_field(:taken) }
  db.names.put(user_id, name)
}

fn check_is_fit(name: Str) {
  if fault_in(name) is some(fault) { fail at_name_field(fault) }
}

// Whether someone else holds this name. `own` is the name of the person who asks, if they have one.
fn is_taken(db: State, name: Str, own: UserName?) -> Bool {
  is_retyped = own is some(held) and key_of(held) == key_of(name)
  db.holders_of(name) > (if is_retyped { 1 } else { 0 })
}

fn at_name_field(refusal: NameRefusal) -> CallError {
  calls.invalid(refusal.message, field: "name")
}

export query my_name(user: User, db: State) -> Text { name_of(db, user.id) }

// What the account screen's form edits.
pub data Naming { name: UserName }

export mutation change_name(user: User, edit db: State, change: Edit<Naming>) -> Naming {
  claim if succeeds { db.names.row(user.id) == result.name }
  claim db.names.differs_only_at(old db.names, user.id)
  claim identical(db, State { ..old db, names: db.names })

  name = db.names.get(user.id) else panic("everyone is given a name as they're added")
  chosen = change.over(Naming { name })
  give_name(edit db, user.id, chosen.name)
  chosen
}

pub data Profile { name: Text, is_host: Bool }

// A visitor gets none.
export query profile(user: User?, db: State) -> Profile? by anyone {
  known = try user
  Profile { name: name_of(db, known.id), is_host: access.is_host(known.role) }
}

export query is_admin(user: User) -> Bool { access.is_admin(user.role) }

// The page calls this twice: the first call mails a code, and the second brings it. Without that, a
// stranger could take someone's address, and be given their records by staff who go by it.
//
// This can't use `give_name`, since it makes that function's two checks at different times. An
// unfit name is refused before any code is mailed. A taken one is refused only after a right code,
// so that nobody else learns who is here.
export mutation join(
  edit session: Session,
  name: UserName,
  email: Text,
  password: Password,
  code: Text?,
) by anyone {
  safe to repeat

  if not anyone_may_join { fail calls.forbidden("You need an invitation to join.") }
  account_mail.check_can_send()
  check_is_fit(name)
  backend.sign_up_with_code(edit session, email, password, code, database, (draft, user) => {
    // This runs in the change that adds the user, where the library only takes an `error.Error`.
    // That can't name a form's field, so a code carries the refusal out.
    if is_taken(draft.state, name, own: none) { fail error.conflict(code: name_taken) }
    draft.state.names.insert(user.id, name)
  }) catch error.Error(failure) {
    if failure.client_code() == name_taken { fail at_name_field(:taken) }
    fail failure
  }
}

const name_taken = "name_taken"

export mutation sign_in(edit session: Session, email: Text, password: Password) by anyone {
  safe to repeat

  backend.sign_in(edit session, email, password, database)
}

export mutation change_password(
  edit session: Session,
  user: User,
  old_password: Password,
  new_password: Password,
) {
  backend.change_password(edit session, user, old_password, new_password, database, (_, _) => {})
}
