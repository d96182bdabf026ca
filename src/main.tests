// Runs generated histories of a trial on the server, beside a plain model of README.md. That covers
// the code between the proofs: reading the roster, sending on time, and writing each reply.
import json { Json }
import server/scenarios { kill, start, wait }
import ./scenes {
  Done, Draft, ServiceDesk, Team, deliveries, open_desk, put_roster, reminders_of, server_time,
  signed_in, with_server,
}

with scenarios

const team_count = 16

type Place = Int where 0 <= it < team_count
type Headcount = Int where 1 <= it <= 3
type Halves = Int where 0 <= it <= 4  // of the wait, of which four go past the final date
type Label = plain | urgent
type Age = just_now | before_posting

type Action =
  | hire(Place)
  | leave(Place)
  | move(Place, Place)
  | rename_and_hire(Place)
  | swap_names(Place, Place)
  | team_completes(Place, Age)
  | urgent_group_completes
  | withdraw_team(Place)
  | withdraw_all
  | remind(Halves, Halves)  // how long from now, and its quiet period
  | cancel_reminder
  | correct(Label)
  | wait_half_the_trial
  | crash

type Actions = List<Action> where it.size <= 12

data TrialTeam is Json { team: Text, site: Text, size: Int, wording: Text }

type Model {
  teams: List<Team>,
  posted_at: Moment,
  by_name: Map<Text, Text>,  // the wording of each team in the trial
  got: Map<Text, Received> = Map(),
  done: Map<Text, Moment> = Map(),
  sent: Text? = none,
  names_used: Int = 0,
  reminders: List<Planned> = [],  // in the report's order
  last_heard: Map<Text, Moment> = Map(),
  times_reminded: Map<Text, Int> = Map(),
  corrected: Map<Text, Int> = Map(),  // how often each wording has been
  bodies: Map<Text, Text> = Map(),    // by person
}

data Received { team: Text, wording: Text }
data Planned { id: Text, at: Moment, quiet: Duration, reminded: Int? = none }

fn Model.new_name(edit self) -> Text {
  @names_used += 1
  "new-{@names_used}"
}

fn Model.needs_notice(self, person: Str) -> Bool { not @got.has(person) and not @done.has(person) }

fn count_with(received: [Received], wording: Text?) -> Int {
  received.count(got => got.wording == wording)
}

// Later corrections sort later.
fn Model.latest_body(self, wording: Str) -> Text {
  "{wording} body" + "!".repeat(@corrected.get(wording) else 0)
}

fn Model.body_for(self, teammates: [Text], wording: Str) -> Text {
  theirs = teammates
    .filter(person => @got.get(person)?.wording == wording)
    .filter_map(person => @bodies.get(person))
  theirs.max_by(body => (theirs.count(other => other == body), body[..])) else @latest_body(wording)
}

fn Model.correct(edit self, desk: ServiceDesk, id: Str, wording: Str) {
  reply = desk.correct(id, wording, body: @latest_body(wording) + "!")
  if server_time() > @posted_at + 105m {
    expect reply.text_at("error") == "too_late"
  } else {
    @corrected.increment(wording)
    for at, label in Label.all {
      expect reply.text_at("wordings.{at}.body") == @latest_body(label.name)
    }
  }
}

fn Model.deliver(edit self, with_verdict: Bool = false) {
  for team in copy @teams {
    received = team.members.sorted().filter_map(person => @got.get(person))
    waiting = team.members.filter(person => @needs_notice(person))
    usual = @by_name.get(team.name) else @sent
    var name = team.name
    if received.max_by(got => count_with(received, got.wording)) is some(commonest)
        and count_with(received, commonest.wording) > count_with(received, usual)
        and (not with_verdict or received.size >= waiting.size) {
      name = commonest.team
    }

    wording = (@by_name.get(name) else @sent) else continue
    was_waiting = with_verdict and received.size < waiting.size and not @by_name.has(team.name)
    body = if was_waiting { @latest_body(wording) } else { @body_for(team.members, wording) }
    for person in waiting {
      @bodies[person] = body
      @got[person] = Received { team: name, wording }
      @last_heard[person] = server_time()
    }
  }
}

fn Model.record(edit self, desk: ServiceDesk, id: Str, people: [Text], at: Moment) {
  expect desk.upload(id, people.map(person => Done(person, at))).int_at("rejected.size") == 0
  for person in people { @done[person] = min(at, @done.get(person) else at) }
}

fn Model.withdraw(edit self, desk: ServiceDesk, id: Str, people: [Text]) {
  reply = desk.withdraw(id, people)
  recorded = people.count(person => @done.has(person))
  expect reply.int_at("withdrawn") == recorded
    and reply.int_at("not_recorded") == people.size - recorded
  @done.retain((person, _) => not people.has(person))
}

// Quiet periods end well between the moments at which anything happens, so that it doesn't matter
// how long the steps take.
fn Model.schedule(edit self, desk: ServiceDesk, id: Str, delay: Halves, quiet_halves: Halves) {
  (at, quiet) = (server_time() + 30m * delay, max(30m * quiet_halves - 15m, 0s))
  reply = desk.remind(id, at, quiet.seconds())
  if at < @posted_at + 1h {
    expect reply.text_at("error") == "trial_running"
  } else if @reminders.size == 10 {
    expect reply.text_at("error") == "too_many_reminders"
  } else {
    @reminders.push(Planned { id: reply.text_at("id"), at, quiet })
    @reminders.sort_by(reminder => reminder.at)
  }
}

fn Model.cancel(edit self, desk: ServiceDesk, id: Str) {
  last = @reminders.last() else return
  status = desk.author.delete("/notices/{id}/reminders/{last.id}").status()
  expect status == if last.reminded is none { 204 } else { 409 }
  if status == 204 { _ = @reminders.pop() }
}

fn Model.status(self, person: Str) -> Text {
  if @got.has(person) {
    if @done.has(person) { "done" } else { "not_done" }
  } else {
    if @done.has(person) { "left_out" } else { "unsent" }
  }
}

fn Model.remind(edit self, now: Moment) {
  for at, reminder in copy @reminders {
    if reminder.reminded is not none or reminder.at > now { continue }
    due = @teams.flat_map(team => team.members).filter(person => {
      @status(person) == "not_done"
        and @last_heard.get(person) is some(time)
        and (now - time) * 100 >= reminder.quiet * 99
    })

    @reminders[at].reminded = due.size
    for person in due {
      @last_heard[person] = now
      @times_reminded.increment(person)
    }
  }
}

fn Model.check_people(self, desk: ServiceDesk, id: Str) {
  expect reminders_of(desk, id).map(listed => (listed.id, listed.reminded))
    == @reminders.map(planned => (planned.id, planned.reminded))
  expected = @teams.flat_map(team => team.members.map(person => scenes.Person {
    employee: person,
    team: team.name,
    site: team.site,
    status: @status(person),
    completed_at: @done.get(person),
    reminders: @times_reminded.get(person) else 0,
  }))

  expect scenes.people(desk, id) == expected.sorted_by(person => person.employee)
}

fn Model.act(edit self, desk: ServiceDesk, id: Str, action: Action) {
  roster = copy @teams
  match action {
    :hire(at) => {
      person = @new_name()
      @teams[at].members.push(person)
    }
    :leave(at) => if @teams[at].members.size > 1 { _ = @teams[at].members.pop() }
    :move(from, to) => if @teams[from].members.size > 1 {
      person = @teams[from].members.remove(0)
      @teams[to].members.push(person)
    }
    :rename_and_hire(at) => {
      (name, person) = (@new_name(), @new_name())
      @teams[at].name = name
      @teams[at].members.push(person)
    }
    :swap_names(one, other) => {
      @teams[one].name = roster[other].name
      @teams[other].name = roster[one].name
    }
    :team_completes(at, age) => {
      time = if age is :just_now { server_time() } else { @posted_at - 1h }
      @record(desk, id, roster[at].members, time)
    }
    :urgent_group_completes => {
      keen: List<Text> =
        @got.filter_map((person, got) => if got.wording == "urgent" { person } else { none })
      @record(desk, id, keen, server_time())
    }
    :withdraw_team(at) => @withdraw(desk, id, roster[at].members)
    :withdraw_all => @withdraw(desk, id, @done.keys())
    :remind(delay, quiet) => @schedule(desk, id, delay, quiet)
    :cancel_reminder => @cancel(desk, id)
    :correct(label) => @correct(desk, id, label.name)
    :wait_half_the_trial => wait(30m)
    :crash => {
      kill()
      start([])
    }
  }

  if @teams != roster { expect put_roster(@teams).status() == 200 }
}

// Call this when the wait has just ended, and only the trial's teams have the notice.
fn Model.check_verdict(edit self, desk: ServiceDesk, id: Str) {
  report = desk.author.get("/notices/{id}")
  for at, label in ["plain", "urgent"] {
    people = @got.filter_map((person, got) => if got.wording == label { person } else { none })
    times = people.filter_map(person => @done.get(person))
    early = times.count(time => time <= @posted_at)
    expect report.text_at("verdict.groups.{at}.wording") == label
    expect report.int_at("verdict.groups.{at}.already_done") == early
    expect report.int_at("verdict.groups.{at}.eligible") == people.size - early
    expect report.int_at("verdict.groups.{at}.successes") == times.size - early
  }

  finding = report.text_at("verdict.groups.1.versus_default")
  expect report.json_at("verdict.is_convincing") == "{finding != "unclear"}"
  @sent = if finding == "better" { "urgent" } else { "plain" }
  expect report.text_at("verdict.sent") == @sent
}

fn Model.catch_up(edit self, desk: ServiceDesk, id: Str) {
  wait(5s)
  with_verdict = @sent is none and server_time() >= @posted_at + 1h
  if with_verdict { @check_verdict(desk, id) }
  if @sent is not none and server_time() <= @posted_at + 105m { @deliver(with_verdict) }
  saved = deliveries(desk, id)
  expect Map.of(saved, row => (row.employee, Received { team: row.team, wording: row.wording }))
    == @got
  expect saved.all(row => row.completed_at == @done.get(row.employee))
  @remind(server_time())
  @check_people(desk, id)
}

fn post_trial(desk: ServiceDesk, teams: [Team]) -> (Text, Model) {
  posted = desk.post(Draft { send_by: :after(105m), trial_percent: 75 })
  id = posted.text_at("id")
  listed = desk.author.get("/notices/{id}/teams").json_at("items")
  trial = json.try_decode<List<TrialTeam>>(listed) else panic("unreadable teams")

  // The proof of balance takes the saved sites and sizes on trust.
  expect trial.all(row => teams.any(team => {
    team.name == row.team and team.site == row.site and team.members.size == row.size
  }))

  var model = Model {
    teams,
    posted_at: json.try_decode<Moment>(posted.json_at("posted_at")) else panic("unreadable time"),
    by_name: Map.of(trial, row => (row.team, row.wording)),
  }

  model.deliver()
  (id, model)
}

fn play(sizes: [Headcount], actions: [Action], expected_winner: Text? = none) {
  with_server(() => {
    teams = List.filled_by(team_count, at => Team {
      name: "t{at}",
      site: "s{at % 3}",
      members: List.filled_by(sizes.get(at) else 2, member => "t{at}-{member}"),
    })

    desk = open_desk(teams)
    (id, first_model) = post_trial(desk, teams)
    var model = first_model
    model.catch_up(desk, id)
    for action in actions + [Action.wait_half_the_trial, :wait_half_the_trial] {
      model.act(desk, id, action)
      model.catch_up(desk, id)
    }

    expect expected_winner is none or model.sent == expected_winner

    portal = signed_in("portal")
    for person in model.teams.flat_map(team => team.members) {
      inbox = portal.get("/inboxes/{person}")
      if model.bodies.get(person) is some(body) {
        expect inbox.int_at("items.size") == 1 and inbox.text_at("items.0.body") == body
        expect inbox.int_at("items.0.reminders") == (model.times_reminded.get(person) else 0)
      } else {
        expect inbox.int_at("items.size") == 0
      }
    }
  })
}

test "the server agrees with a plain model" (sizes: List<Headcount>, actions: Actions) {
  set_time_limit(5m)
  play(sizes, actions)
}

test "the server agrees with the model when a challenger wins, up to and past the final date" {
  var actions: List<Action> = [:urgent_group_completes, :move(0, 1), :crash]
  for _ in 0..4 {
    for at in 0..team_count by 3 { actions.push(:rename_and_hire(at)) }
    actions.push(:wait_half_the_trial)
  }

  play([], actions + [Action.hire(0)], expected_winner: "urgent")
}

test "the server agrees with the model whenever a wrong export is withdrawn" (
  actions: Actions,
  halves: Halves,
) {
  set_time_limit(5m)
  wrong_export = List.filled_by(team_count / 2, at => Action.team_completes(at, :before_posting))
  waits = List.filled(halves, Action.wait_half_the_trial)
  play([], wrong_export + waits + actions + [Action.withdraw_all])
}

type Reminders = List<(Halves, Halves)> where it.size <= 4

test "the server agrees with the model when reminders are set during the wait" (
  reminders: Reminders,
  actions: Actions,
) {
  set_time_limit(5m)
  half = [Action.wait_half_the_trial]
  play([], half + reminders.map(((delay, quiet)) => Action.remind(delay, quiet)) + half + actions)
}

type Moves = List<(Place, Place)> where it.size <= 6

test "the server agrees with the model when teams are mixed between corrections" (
  moves: Moves,
  actions: Actions,
) {
  set_time_limit(5m)
  both = [Action.correct(:plain), :correct(:urgent)]
  verdict = [Action.wait_half_the_trial, :wait_half_the_trial]
  mixing = moves.flat_map(((from, to)) => [Action.move(from, to), :hire(to)])
  play([], both + mixing + verdict + both + mixing + actions)
}
