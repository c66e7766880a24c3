// How people's names may change. name_rules.tests breaks each rule on purpose.
import server/saved_state { Tx }
import ./names { fault_in }
import ./roles { Role }
import ./state { State }

pub fn check(before: State, after: State, edit tx: Tx) {
  kept_own_names =
    tx.keeps_rule("only a host can set someone else's name", keeps_own_names(before, after, tx))
  proved require kept_own_names

  kept_names_apart = tx.keeps_rule(
    "nobody is given a name that someone else holds",
    keeps_names_apart(before, after),
  )
  proved require kept_names_apart

  // This is the one rule that isn't proved, and is only checked on every change. The prover can't
  // tell that the library adds the start-up admin as that admin, which lets them be "Admin".
  tx.guard_rule(
    "nobody is given a name that's unreadable or reserved",
    keeps_names_fit(before, after, tx),
  )
}

fn keeps_own_names(before: State, after: State, tx: Tx) -> Bool {
  after.names.all_changes(before.names, (member_id, _, _) => member_id == tx.user_id)
    or tx.role >= Role.host.rank()
}

fn keeps_names_apart(before: State, after: State) -> Bool {
  after.names.all_changes(before.names, (_, was, now) => {
    name = now else return true
    was == name or after.holders_of(name) == 1
  })
}

fn keeps_names_fit(before: State, after: State, tx: Tx) -> Bool {
  after.names.all_changes(before.names, (member_id, was, now) => {
    name = now else return true
    is_start_up = was is none and member_id == tx.user_id and tx.role >= Role.admin.rank()
    was == name or fault_in(name) is none or (is_start_up and name == "Admin")
  })
}
