import tasks
import server/scenarios { anonymous, kill, set_disk_fault, start, wait }
import ./scenes {
  Done, Draft, ServiceDesk, Trial, deliveries, even_teams, open_desk, put_roster, reminders_of,
  server_time, signed_in, six_set_trial, with_server,
}

with scenarios

fn records_for_group(desk: ServiceDesk, id: Str, wording: Str, at: Moment) -> List<Done> {
  deliveries(desk, id).filter(row => row.wording == wording).map(row => Done(row.employee, at))
}

fn complete_group(desk: ServiceDesk, id: Str, wording: Str, at: Moment) {
  expect desk.upload(id, records_for_group(desk, id, wording, at)).int_at("rejected.size") == 0
}

fn count_with(desk: ServiceDesk, id: Str, wording: Str) -> Int {
  deliveries(desk, id).count(row => row.wording == wording)
}

test "the winner fills the remaining inboxes after the whole wait, and the trial's stay the same" {
  with_server(() => {
    Trial { desk, id, .. } = six_set_trial()
    complete_group(desk, id, "urgent", server_time())
    in_trial = deliveries(desk, id)
    wait(59m)
    early = desk.author.get("/notices/{id}")
    expect early.json_at("verdict") == "null" and early.int_at("delivered") == 24

    wait(1m + 5s)
    report = desk.author.get("/notices/{id}")
    expect report.json_at("verdict.is_convincing") == "true"
    expect report.text_at("verdict.winner") == "urgent"
      and report.text_at("verdict.sent") == "urgent"
    expect report.json_at("verdict.is_late") == "false"
    expect report.json_at("verdict.groups.1")
      == `{"wording":"urgent","eligible":12,"successes":12,"already_done":0,"percent":100,`
        + `"versus_default":"better","p_value":0.03125}`

    everyone = deliveries(desk, id)
    expect count_with(desk, id, "urgent") == 36 and in_trial.all(row => everyone.has(row))
    latest = everyone.first_where(row => not in_trial.has(row)) else panic("nobody else got it")
    expect signed_in("portal").get("/inboxes/{latest.employee}").text_at("items.0.body")
      == "urgent body"
  })
}

test "a verdict goes by real rates, though the report rounds them to the same percent" {
  with_server(() => {
    desk = open_desk(even_teams(12, 120))
    id = desk.post(Draft { trial_percent: 100 }).text_at("id")
    wait(1s)
    teams = desk.author.get("/notices/{id}/teams")
    var records = List<Done>()
    for at in 0..12 {
      team = teams.text_at("items.{at}.team")
      successes = if teams.text_at("items.{at}.wording") == "urgent" { 4 } else { 3 }
      for member in 0..successes { records.push(Done("{team}-{member}", server_time())) }
    }

    _ = desk.upload(id, records)
    wait(61m)
    report = desk.author.get("/notices/{id}")
    expect report.text_at("verdict.winner") == "urgent"
    expect report.json_at("verdict.groups.1.p_value") == "0.03125"
    expect [0, 1].all(group => report.int_at("verdict.groups.{group}.percent") == 3)
  })
}

test "close matches give a roster of uneven teams the six sets that it takes to win" {
  with_server(() => {
    var teams = even_teams(13, 100)
    for at, size in [1, 1, 2, 2, 3, 3, 5, 5, 10, 20, 80] { teams[at].members.truncate(size) }
    Trial { desk, id, .. } = scenes.start_trial(teams, Draft { trial_percent: 100 })
    wait(1s)
    complete_group(desk, id, "urgent", server_time())
    wait(61m)

    report = desk.author.get("/notices/{id}")
    expect report.int_at("sets") == 6 and report.text_at("verdict.winner") == "urgent"
    expect report.json_at("verdict.groups.1.p_value") == "0.03125"
    expect deliveries(desk, id).count(row => row.team == "t10" and row.wording == "urgent") == 80
  })
}

test "after an inconclusive trial, the default goes to all who still need it by the final date" {
  with_server(() => {
    Trial { desk, id, inside, outside, .. } =
      scenes.start_trial(even_teams(8, 1), Draft { send_by: :after(1h + 61s), trial_percent: 50 })
    _ = desk.upload(id, [Done(outside[0], server_time())])
    wait(1h + 60s)

    report = desk.author.get("/notices/{id}")
    expect report.json_at("verdict.is_convincing") == "false"
    expect report.json_at("verdict.winner") == "null" and report.text_at("verdict.sent") == "plain"
    later = deliveries(desk, id).filter(row => not inside.has(row.employee))
    expect later.map(row => row.employee) == outside[1..]
      and later.all(row => row.wording == "plain")
  })
}

test "tasks completed before delivery win nothing, even if they're recorded again afterward" {
  with_server(() => {
    Trial { desk, id, .. } = six_set_trial()
    for age in [0s, 1h, 0s] { complete_group(desk, id, "urgent", server_time() - age) }
    wait(61m)
    report = desk.author.get("/notices/{id}")
    expect report.int_at("verdict.groups.1.successes") == 0
    expect report.int_at("verdict.groups.1.already_done") == 12
    expect report.text_at("verdict.sent") == "plain"
  })
}

test "a verdict counts only its own notice's records, each against the wording that its owner got" {
  with_server(() => {
    Trial { desk, id, .. } = six_set_trial()
    other = desk.post(Draft { trial_percent: 50 }).text_at("id")
    wait(1s)
    _ = desk.upload(other, records_for_group(desk, id, "plain", server_time()))
    _ = desk.upload(id, records_for_group(desk, id, "urgent", server_time())[..5])
    wait(61m)
    report = desk.author.get("/notices/{id}")
    expect report.int_at("verdict.groups.0.successes") == 0
    expect report.int_at("verdict.groups.1.successes") == 5
  })
}

test "records that arrive after the verdict don't change it" {
  with_server(() => {
    Trial { desk, id, .. } = six_set_trial()
    during_trial = server_time()
    wait(61m)
    report = desk.author.get("/notices/{id}").body
    complete_group(desk, id, "urgent", during_trial)
    wait(1h)
    expect desk.author.get("/notices/{id}").body == report
  })
}

test "a server that was down past the final date sends when it's back, and says that it was late" {
  with_server(() => {
    Trial { desk, id, .. } = six_set_trial()
    kill()
    wait(25h)
    start([])
    wait(5s)
    report = desk.author.get("/notices/{id}")
    expect report.int_at("delivered") == 48 and report.json_at("verdict.is_late") == "true"
  })
}

test "whatever fails, a notice that's retried is posted once, and reaches everyone in time" {
  set_time_limit(5m)
  with_server(() => {
    desk = open_desk(even_teams(4, 2))
    author = desk.author.with_header("idempotency-key", "laptops")
    body = Draft { wait_seconds: 2, send_by: :after(1h) }.body()
    simulate(() => {
      _ = author.post("/notices", body)
      wait(5s)
    })

    id = author.post("/notices", body).text_at("id")
    wait(2m)
    expect desk.author.get("/notices").int_at("items.size") == 1
    expect count_with(desk, id, "plain") == 6 and count_with(desk, id, "urgent") == 2
    expect desk.author.get("/notices/{id}").json_at("verdict.is_late") == "false"
  })
}

fn teammates_agree(desk: ServiceDesk, id: Str) -> Bool {
  teams = deliveries(desk, id).group_by(row => row.team)
  teams.all((_, team) => team.all(row => row.wording == team[0].wording))
}

test "newcomers get their team's wording, until the final date" {
  with_server(() => {
    Trial { desk, id, .. } = six_set_trial()
    _ = put_roster(even_teams(24, 3))
    wait(5s)
    expect deliveries(desk, id).size == 24

    wait(1h)
    expect deliveries(desk, id).size == 72
    expect desk.author.get("/notices/{id}").int_at("verdict.groups.1.eligible") == 12

    _ = put_roster(even_teams(25, 4))
    wait(5s)
    expect deliveries(desk, id).size == 100 and count_with(desk, id, "urgent") == 24
    expect teammates_agree(desk, id)

    wait(24h)
    _ = put_roster(even_teams(26, 4))
    wait(5s)
    expect deliveries(desk, id).size == 100
  })
}

test "those who change teams keep what they got, and those who have left get nothing more" {
  with_server(() => {
    Trial { desk, id, .. } = six_set_trial()
    in_trial = deliveries(desk, id)

    // Each team's first member moves to another team, and its second leaves.
    var teams = even_teams(24, 1)
    for at, edit team in teams { team.name = "t{(at + 1) % 24}" }
    _ = put_roster(teams)
    wait(61m)

    everyone = deliveries(desk, id)
    later = everyone.filter(row => not in_trial.has(row))
    expect everyone.size == 36 and later.size == 12
    for row in later {
      expect teams.any(team => team.name == row.team and team.members.has(row.employee))
      expect row.wording
        == (in_trial.first_where(first => first.team == row.team)?.wording else "plain")
    }
  })
}

fn wording_of(desk: ServiceDesk, id: Str, employee: Str) -> Text? {
  deliveries(desk, id).first_where(row => row.employee == employee)?.wording
}

// Whether everyone has the notice, in the same wording as the rest of their team on this roster.
fn roster_agrees(desk: ServiceDesk, id: Str, teams: [scenes.Team]) -> Bool {
  wordings = Map.of(deliveries(desk, id), row => (row.employee, row.wording))
  teams.all(team => team.members.all(member => {
    wordings.has(member) and wordings.get(member) == wordings.get(team.members[0])
  }))
}

test "a newcomer to a renamed team gets their teammates' wording, before or after the verdict" {
  (elapsed, takes_another_name) = (each(0s, 2h), each(false, true))
  with_server(() => {
    Trial { desk, id, .. } = six_set_trial()
    wait(elapsed)

    // The second roster brings newcomers to the first one's newcomers, too.
    for size in [3, 6] {
      var teams = even_teams(24, size)
      for at, edit team in teams {
        team.name = if takes_another_name { "t{(at + size) % 24}" } else { "new-{size}-{at}" }
      }

      _ = put_roster(teams)
      wait(61m)
      expect roster_agrees(desk, id, teams)
    }
  })
}

test "after the verdict, a renamed team stays together however much it grows" {
  with_server(() => {
    Trial { desk, id, .. } = six_set_trial()
    wait(61m)
    var teams = even_teams(24, 5)
    for edit team in teams { team.name = "new-{team.name}" }
    _ = put_roster(teams)
    wait(5s)
    expect roster_agrees(desk, id, teams)
  })
}

test "someone who moves out of a trial only brings its wording to a team that they're half of" {
  (waiting, expected) = each((1, "urgent"), (2, "plain"))
  with_server(() => {
    Trial { desk, id, outside, .. } = six_set_trial()
    mover = records_for_group(desk, id, "urgent", server_time())[0].employee
    _ = put_roster([scenes.Team { name: "new", members: outside[..waiting] + [mover] }])
    wait(61m)
    expect wording_of(desk, id, mover) == "urgent"
    expect outside[..waiting].all(employee => wording_of(desk, id, employee) == expected)
  })
}

test "a newcomer gets the wording that most of their team has, and not a lone mover's" {
  ((most, lone), takes_movers_name) =
    (each(("plain", "urgent"), ("urgent", "plain")), each(false, true))
  with_server(() => {
    Trial { desk, id, .. } = six_set_trial()
    in_trial = deliveries(desk, id)
    teammates = in_trial.filter(row => row.wording == most).last_items(2).map(row => row.employee)
    mover = in_trial.filter(row => row.wording == lone)[0]
    name = if takes_movers_name { mover.team } else { "renamed" }
    _ = put_roster([scenes.Team { name, members: teammates + [mover.employee, "newcomer"] }])
    wait(61m)
    expect wording_of(desk, id, "newcomer") == most
  })
}

test "a team that's waiting gets the verdict's wording if its movers are evenly split" {
  sent = each("plain", "urgent")
  with_server(() => {
    Trial { desk, id, .. } = six_set_trial()
    complete_group(desk, id, sent, server_time())
    movers = ["plain", "urgent"].map(
      wording => records_for_group(desk, id, wording, server_time())[0].employee
    )
    _ = put_roster([scenes.Team { name: "new", members: movers + ["ann", "bo"] }])
    wait(61m)
    expect wording_of(desk, id, "ann") == sent and wording_of(desk, id, "bo") == sent
  })
}

test "a roster, records and the verdict may all come at once" {
  set_time_limit(5m)
  with_server(() => {
    Trial { desk, id, ends, .. } =
      scenes.start_trial(even_teams(24, 2), Draft { wait_seconds: 2, trial_percent: 50 })
    wait(1s)
    records = records_for_group(desk, id, "urgent", server_time())
    simulate(only: [], () => {
      wait(ends - server_time())
      _ = tasks.all(() => put_roster(even_teams(24, 3)), () => desk.upload(id, records))
      wait(5s)
    })

    // The verdict counted the whole upload or none of it.
    successes = desk.author.get("/notices/{id}").int_at("verdict.groups.1.successes")
    expect (successes, count_with(desk, id, "urgent")) is (12, 54) | (0, 18)
    expect deliveries(desk, id).size == 72 and teammates_agree(desk, id)
  })
}

// The report and the list have to agree.
fn is_overdue(desk: ServiceDesk, id: Str) -> Bool {
  in_report = desk.author.get("/notices/{id}").json_at("is_overdue")
  expect desk.author.get("/notices").json_at("items.0.is_overdue") == in_report
  in_report == "true"
}

test "a reminder that can't be saved is overdue after a minute, until it's sent" {
  with_server(() => {
    Trial { desk, id, .. } = six_set_trial()
    wait(2h)
    at = server_time() + 1m
    for delay in [0s, 0s, 1s, 168h] { _ = desk.remind(id, at + delay, 0) }
    set_disk_fault(:full)
    wait(at + 59s - server_time())
    expect not is_overdue(desk, id)
    wait(2s)
    expect is_overdue(desk, id)
    wait(9m)

    set_disk_fault(:ok)
    wait(65s)
    expect not is_overdue(desk, id)
    expect reminders_of(desk, id).map(reminder => reminder.reminded) == [48, 48, 48, none]
  })
}

test "a sending that can't be saved is overdue after a minute, until it's made" {
  with_server(() => {
    Trial { desk, id, ends, .. } = six_set_trial()
    set_disk_fault(:full)
    wait(ends + 30s - server_time())
    expect not is_overdue(desk, id)
    wait(31s)
    expect is_overdue(desk, id) and deliveries(desk, id).size == 24
    expect anonymous().get("/healthz").status() == 200

    set_disk_fault(:ok)
    wait(65s)
    expect not is_overdue(desk, id) and deliveries(desk, id).size == 48
  })
}

type ShortWait = Int where 1 <= it <= 120
type ShortWaits = List<ShortWait> where it.size <= 4

test "while nothing can be saved, just the notices that are a minute late are overdue" (
  waits: ShortWaits,
  stuck_seconds: ShortWait,
) {
  set_time_limit(5m)
  with_server(() => {
    desk = open_desk(even_teams(4, 1))
    sent = desk.post(Draft { wait_seconds: 1 }).text_at("id")
    wait(2s)
    ids = waits.map(
      wait_seconds => desk.post(Draft { wait_seconds, send_by: :after(181s) }).text_at("id")
    )
    set_disk_fault(:full, optional: true)
    wait(2s * stuck_seconds + 500ms)

    list = desk.author.get("/notices")
    for at, id in ids.reversed() {
      expected = "{2 * stuck_seconds >= waits.reversed()[at] + 60}"
      expect desk.author.get("/notices/{id}").json_at("is_overdue") == expected
      expect list.json_at("items.{at}.is_overdue") == expected
    }

    expect desk.author.get("/notices/{sent}").json_at("is_overdue") == "false"
  })
}

test "a sending after the verdict is overdue a minute after it was called for" {
  is_for_newcomer = each(true, false)
  with_server(() => {
    Trial { desk, id, outside, .. } = six_set_trial()
    left_out = outside[..1]
    _ = desk.upload(id, [Done(left_out[0], server_time())])
    wait(2h)

    // The request is saved, and its sending isn't.
    set_disk_fault(:error_after(1))
    reply = if is_for_newcomer {
      put_roster(even_teams(25, 2))
    } else {
      desk.withdraw(id, left_out)
    }

    expect reply.status() == 200
    wait(59s)
    expect not is_overdue(desk, id)
    wait(2s)
    expect is_overdue(desk, id) and deliveries(desk, id).size == 47
  })
}
