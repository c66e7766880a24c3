// Disabling or demoting an admin deletes the invitations that could bring them back.
import random
import tasks
import test_tabs { css }
import server/scenarios { TestClient, anonymous, kill, start, wait }
import ./account
import ./main { play }
import ./people
import ./reset
import ./roles { Role }
import ./helpers/accounts {
  accepts, all_names, code_for, id_of, invite, invited, join_as, link_for, signed_in,
}
import ./helpers/page { notices }
import ./helpers/pairing { pair_by_name }

with scenarios

test "an admin who is disabled or demoted can't come back by an invitation that they sent" {
  is_demoted = each(false, true)
  play(() => {
    ((di, di_id), first) = (invited("di", :admin), signed_in("admin"))
    link = link_for(di, "fay", :admin)
    if is_demoted {
      _ = first.send(Server.people.set_role(di_id, :host))
    } else {
      _ = first.send(Server.people.set_disabled(di_id, true))
    }

    expect not accepts(link)
  })
}

test "whoever disables an admin is told whose invitations went, and those links stay dead"
    with test_tabs {
  play(() => {
    ((di, _), first) = (invited("di", :admin), signed_in("admin"))
    (fay, gus) = (link_for(di, "fay", :admin), link_for(di, "gus", :host))
    (hal, ivy) = (link_for(di, "hal", :player), link_for(di, "ivy", :player))
    _ = di.send(Server.people.set_role(id_of(di, "ivy"), :admin))
    jo = link_for(first, "jo", :host)

    office = first.open_tab("/people")
    office.set_network(each(:ok, :lost_reply(1)))
    office.click("Disable di@example.com")
    wait(1m)
    expect notices(office)
      == ["An admin was removed, so the invitations of fay, gus, ivy and jo were deleted."]
    expect office.count(css("main li")) == 3
    expect not [fay, gus, ivy, jo].any(link => accepts(link))

    kill()
    start([])
    expect first.send(Server.people.set_disabled(id_of(first, "di"), false)).is_empty()
    expect not [fay, gus, ivy, jo].any(link => accepts(link))
    expect all_names(first) == ["Admin", "di", "hal"]

    expect accepts(hal) and signed_in("hal").send(Server.account.profile())?.is_host == false
    join_as("fay", "new", code_for("new"))
    again = link_for(first, "jo", :host)
    expect not accepts(jo) and accepts(again)
    expect signed_in("jo").send(Server.account.profile())?.is_host == true
  })
}

test "they're also told on demoting one, or disabling one who is in a match" with test_tabs {
  presses: List<Text> =
    each(["Make di@example.com host"], ["Disable di@example.com", "Disable them"])
  play(() => {
    ((di, _), _, first) = (invited("di", :admin), invited("ed"), signed_in("admin"))
    link = link_for(di, "fay", :admin)
    _ = pair_by_name(first, "di", "ed")
    office = first.open_tab("/people")
    office.click("Make ed@example.com host")
    expect notices(office).is_empty()

    wait(1s)
    for label in presses { office.click(label) }
    expect notices(office) == ["An admin was removed, so the invitation of fay was deleted."]
    expect not accepts(link)
  })
}

test "an invitation that has expired is still listed, and is deleted too" with test_tabs {
  play(() => {
    _ = invited("di", :admin)
    invite(signed_in("admin"), "fay", :host)
    wait(24h * 8)
    office = signed_in("admin").open_tab("/people")
    expect office.screen().contains("fay (fay@example.com)")
    office.click("Disable di@example.com")
    expect notices(office) == ["An admin was removed, so the invitation of fay was deleted."]
    expect office.texts(css("main li > div"))
      == ["Admin (admin@example.com) admin", "di (di@example.com) admin"]
  })
}

test "someone who accepts just as an admin is disabled is either kept, or named and gone" {
  set_time_limit(2m)
  play(() => {
    ((di, di_id), first) = (invited("di", :admin), signed_in("admin"))
    link = link_for(di, "fay", :admin)
    head_start = each(0ms, 1ms, 5ms)
    replies = simulate(only: [], () => tasks.map_index(2, i => {
      if i == 0 {
        return anonymous().post_call(Server.reset.set_password(link, "a-password"))
      }

      wait(head_start)
      first.post_call(Server.people.set_disabled(di_id, true))
    }))

    fay = copy first.send(Server.people.list()).first_where(it => it.name == "fay")
    expect replies[1].status() == 200
    if replies[0].status() == 200 {
      expect not replies[1].contains("fay") and fay?.role == :admin and fay?.is_invited == false
    } else {
      expect replies[1].contains("fay") and fay is none and not accepts(link)
    }
  })
}

test "an invitation stays if no admin is removed, or if their removal is refused" {
  play(() => {
    ((_, di), (host, ed), (_, gus), (_, hal)) =
      (invited("di", :admin), invited("ed", :host), invited("gus", :host), invited("hal"))
    first = signed_in("admin")
    link = link_for(first, "fay", :admin)

    expect host.send(Server.people.set_disabled(di, true)) fails e and e.kind is :forbidden
    expect first.send(Server.people.set_role(id_of(first, "admin"), :host)) fails e
      and e.kind is :forbidden
    _ = pair_by_name(first, "di", "hal")
    expect first.send(Server.people.set_disabled(di, true, unless_playing: true)) fails e
      and e.code == "playing"

    _ = first.send(Server.people.set_disabled(hal, true))
    _ = first.send(Server.people.set_disabled(gus, true))
    _ = first.send(Server.people.set_role(ed, :player))
    expect accepts(link)
  })
}

test "an admin can't slip in an invitation while they're being removed" {
  set_time_limit(2m)
  is_demoted = each(false, true)
  play(() => {
    ((di, di_id), first) = (invited("di", :admin), signed_in("admin"))
    crossing = [
      di.new_call(Server.people.invite("fay", "fay@example.com", :admin)),
      if is_demoted {
        first.new_call(Server.people.set_role(di_id, :host))
      } else {
        first.new_call(Server.people.set_disabled(di_id, true))
      },
    ]
    _ = simulate(only: [], () => tasks.map_index(2, i => crossing[i].send()))
    expect all_names(first) == ["Admin", "di"]
  })
}

type Step = invite(Role) | accept | set_role(Role) | disable | enable

// Admins are made more often than the rest, so that there are some to remove.
const steps: List<Step> = [
  :invite(:player), :invite(:host), :invite(:admin), :invite(:admin), :accept, :set_role(:player),
  :set_role(:host), :set_role(:admin), :set_role(:admin), :disable, :enable, :enable,
]

data Account { role: Role, is_invited: Bool = false, is_disabled: Bool = false }

fn Account.can_sign_in(self) -> Bool { not @is_invited and not @is_disabled }
fn Account.is_working_admin(self) -> Bool { @role == :admin and @can_sign_in() }

// Everyone but the first admin, by name. `links` has those that should work, and `dead_links` the
// ones whose invitations should have been deleted.
data Model {
  accounts: Map<Text, Account>,
  links: Map<Text, Text> = Map(),
  dead_links: List<Text> = [],
}

// Returns whose invitations go.
fn Model.change(edit self, name: Text, now: Account) -> List<Text> {
  is_removal = @accounts.get(name)?.is_working_admin() == true and not now.is_working_admin()
  @accounts[name] = now
  if now.is_disabled { @links.swap_remove(name) }
  var deleted = List<Text>()
  for other, account in copy @accounts {
    if not is_removal or not account.is_invited or account.role == :player { continue }
    deleted.push(other)
    @accounts.swap_remove(other)
    if @links.swap_remove(other) is some(link) { @dead_links.push(link) }
  }

  deleted.sorted()
}

// It's left to the server to say who may take a step. One that it refuses changes nothing.
fn take_step(edit model: Model, first: TestClient, actor: TestClient, step: Step, name: Text) {
  if step is :invite(role) {
    model.links[name] = link_for(actor, name, role) catch _ { return }
    _ = model.change(name, Account { role, is_invited: true })
    return
  }

  (was, id) = (copy (model.accounts.get(name) else return), id_of(first, name))
  match step {
    :accept => {
      expect accepts(model.links.swap_remove(name) else return)
      _ = model.change(name, Account { ..was, is_invited: false })
    }
    :set_role(role) => {
      told = actor.send(Server.people.set_role(id, role)) catch _ { return }
      expect told.sorted() == model.change(name, Account { ..was, role })
    }
    else => {
      told = actor.send(Server.people.set_disabled(id, step == :disable)) catch _ { return }
      expect told.sorted() == model.change(name, Account { ..was, is_disabled: step == :disable })
    }
  }
}

test "removing an admin, and nothing else, deletes every invitation as a host or an admin" (
  seed: u64,
) {
  set_time_limit(10m)
  play(() => {
    var rng = random.new(seed)
    (first, names) = (signed_in("admin"), ["di", "ed", "fay", "gus", "hal"])
    var model = Model { accounts: Map() }
    for name in names[..2] {
      _ = invited(name, :admin)
      _ = model.change(name, Account { role: :admin })
    }

    for _ in 0..40 {
      who = names[rng.below(names.size)]
      actor = signed_in(if model.accounts.get(who)?.can_sign_in() == true { who } else { "admin" })
      (step, name) = (steps[rng.below(steps.size)], names[rng.below(names.size)])
      take_step(edit model, first, actor, step, name)

      listed = first.send(Server.people.list())[1..]
      expect model.accounts == Map.of(listed, it => {
        (it.name, Account { role: it.role, is_invited: it.is_invited, is_disabled: it.is_disabled })
      })
    }

    expect not model.dead_links.any(link => accepts(link))
    expect model.links.all((_, link) => accepts(link))
  })
}
