// These tests break each rule about names on purpose.
import ./helpers/broken_rule { first_broken_rule }

// Tries an edit on a State in which "di" is called Di.
fn broken_by(user_id: Str, role: Int = 0, make_edit: fn(edit State)) -> Text? {
  var before = State {}
  before.names.insert("di", "Di")
  first_broken_rule(before, user_id, role, Moment.epoch(), make_edit)
}

test "only a host can set someone else's name" {
  rule = "only a host can set someone else's name"
  expect broken_by("ann", current => current.names.put("ann", "Ann")) is none
  expect broken_by("bo", current => current.names.put("ann", "Ann")) == rule
  expect broken_by("bo", Role.host.rank(), current => current.names.put("ann", "Ann")) is none
}

test "nobody is given a name that someone else holds" {
  rule = "nobody is given a name that someone else holds"
  expect broken_by("ann", db => db.names.put("ann", " DI ")) == rule
  expect broken_by("di", db => db.names.put("di", " DI ")) is none
  expect broken_by("cy", Role.admin.rank(), db => {
    db.names.put("ann", "Flo")
    db.names.put("bo", "flo")
  }) == rule
}

test "nobody is given a name that's unreadable or reserved" {
  (rule, admin) = ("nobody is given a name that's unreadable or reserved", Role.admin.rank())
  unfit = each("???", "b\u{200B}ob", "You")
  expect broken_by("ann", admin, db => db.names.put("ann", unfit)) == rule

  // Only an admin who is being added at start-up can become "Admin".
  expect broken_by("ann", admin, db => db.names.put("ann", "Admin")) is none
  expect broken_by("ann", db => db.names.put("ann", "Admin")) == rule
  expect broken_by("di", admin, db => db.names.put("di", "Admin")) == rule
  expect broken_by("di", admin, db => db.names.put("ann", "Admin")) == rule
}
