// Compares the server with a plain model of a tournament, through any steps that people might take.
import calls
import random
import server/scenarios { kill, start }
import ./heats
import ./hosting
import ./main { play }
import ./people
import ./playing
import ./schedule { schedule_for }
import ./tournaments
import ./withdrawing
import ./helpers/accounts { id_of, signed_in }
import ./helpers/evening {
  Evening, entered, five, offered, resign, stop, table_of, under_way, winners,
}
import ./helpers/pairing { pair_by_name }
import ./helpers/plain_table { plain_table }

with scenarios

type Step =
  | press
  | resigns
  | declines
  | is_called_off
  | withdraws
  | is_disabled
  | is_enabled
  | is_paired
  | stops
  | restarts

// Matches end more often than anything else happens, so that many tournaments finish.
const steps: List<Step> = Step.all + List.filled(5, Step.press) + List.filled(7, Step.resigns)

data Meeting { heat: Int, one: Int, two: Int, is_playing: Bool = false, points: (Int, Int)? = none }

data Model {
  meetings: List<Meeting>,
  withdrawn: Set<Int> = Set(),
  disabled: Set<Int> = Set(),
  with_admin: Int? = none,  // who is in a match that was paired by hand
  is_stopped: Bool = false,
}

fn Model.heat(self) -> Int? {
  if @is_stopped {
    none
  } else {
    @meetings.filter(it => it.points is none).map(it => it.heat).min()
  }
}

fn Model.playing(self, who: Int) -> Int? {
  @meetings.find_where(it => it.is_playing and (it.one == who or it.two == who))
}

// Returns whether anything starts.
fn Model.press(edit self) -> Bool {
  heat = @heat() else return false
  var after = copy @meetings
  for edit it in after {
    if it.heat != heat or it.is_playing or it.points is not none { continue }
    [one_is_out, two_is_out] =
      [it.one, it.two].map(who => @withdrawn.has(who) or @disabled.has(who)) else never
    if one_is_out or two_is_out {
      it.points = (if one_is_out { 0 } else { 2 }, if two_is_out { 0 } else { 2 })
    } else if @with_admin == it.one or @with_admin == it.two {
      return false
    } else {
      it.is_playing = true
    }
  }

  replace(edit @meetings, after) != @meetings
}

fn is_accepted(request: fn() fails calls.CallError) -> Bool {
  request() catch _ { return false }
  true
}

fn end_match(edit model: Model, evening: Evening, step: Step, who: Int) {
  if model.disabled.has(who) { return }
  if model.with_admin == who {
    resign(evening, five[who])
    model.with_admin = none
  }

  edit meeting = model.meetings[model.playing(who) else return]
  id = table_of(evening, five[who]).id
  meeting.is_playing = false
  if step == :is_called_off { return evening.host.send(Server.hosting.call_off(id)) }
  if step == :declines {
    evening.person(five[who]).send(Server.playing.decline(id))
  } else {
    resign(evening, five[who])
  }

  meeting.points = if meeting.one == who { (0, 2) } else { (2, 0) }
}

fn take_step(edit model: Model, edit evening: Evening, step: Step, who: Int) {
  (host, name) = (copy evening.host, five[who])
  match step {
    :press => {
      has_started = host.send(Server.heats.next(evening.id)) is not none
        and is_accepted(() => host.send(Server.heats.start(offered(evening))))
      expect has_started == model.press()
    }
    :resigns | :declines | :is_called_off => end_match(edit model, evening, step, who)
    :withdraws => {
      may = model.heat() is not none and not model.withdrawn.has(who)
      withdrawing = Server.withdrawing.entrant(evening.id, id_of(host, name))
      expect is_accepted(() => host.send(withdrawing)) == may
      if may { model.withdrawn.add(who) }
    }
    :is_disabled => if model.with_admin != who {
      _ = host.send(Server.people.set_disabled(id_of(host, name), true))
      model.disabled.add(who)
    }
    :is_enabled => {
      _ = host.send(Server.people.set_disabled(id_of(host, name), false))
      evening.people[name] = signed_in(name)
      model.disabled.swap_remove(who)
    }
    :is_paired => if is_accepted(() => { _ = pair_by_name(host, name, "admin") }) {
      model.with_admin = who
    }
    :stops => if who == 0 {
      may = model.heat() is not none
      expect is_accepted(() => stop(evening)) == may
      if may { model.is_stopped = true }
      for edit it in model.meetings { it.is_playing = false }
    }
    :restarts => {
      kill()
      start([])
    }
  }
}

fn check_agrees(model: Model, evening: Evening) {
  taken = model.meetings.flat_map(it => {
    (to_one, to_two) = it.points else (0, 0)
    [(it.one, it.two, to_one), (it.two, it.one, to_two)]
  })

  (shown, table) = (evening.shown(), plain_table(taken, evening.people.size))
  expect shown.entrants.map(
    it => (it.rank, it.score.points, it.score.among_equals, it.score.strength)
  ) == table

  ended: Stage = if model.is_stopped { :stopped } else { :finished }
  stage = model.heat().map(heat => Stage.running(heat)) else ended
  expect shown.stage == stage and evening.host.send(Server.tournaments.list())[0].stage == stage
  expect winners(evening).size
    == (if stage == :finished { table.count(it => it.0 == 1) } else { 0 })

  playing = model.meetings.filter(it => it.is_playing).map(it => "{five[it.one]} vs {five[it.two]}")
  expect under_way(evening).filter(it => not it.ends_with("Admin")) == playing.sorted()
  expect under_way(evening).filter(it => it.ends_with("Admin")).first()
    == model.with_admin.map(who => "{five[who]} vs Admin")
}

test "a tournament agrees with a plain model" (seed: u64) {
  set_time_limit(10m)
  play(() => {
    var rng = random.new(seed)
    count = fixture.EntrantCount.of(3 + rng.below(3)) else never
    var evening = entered(five[..count])
    var model = Model {
      meetings: schedule_for(count).map(it => Meeting { heat: it.heat, one: it.one, two: it.two }),
    }

    for _ in 0..50 {
      take_step(edit model, edit evening, steps[rng.below(steps.size)], rng.below(count))
      check_agrees(model, evening)
    }
  })
}
