import tasks
import server/scenarios { kill, start, wait }
import ./scenes {
  Done, Draft, ServiceDesk, Trial, complete_group, deliveries, even_teams, open_desk, put_roster,
  records_for_group, server_time, signed_in, six_set_trial, with_server,
}

with scenarios

fn count_with(desk: ServiceDesk, id: Str, wording: Str) -> Int {
  deliveries(desk, id).count(row => row.wording == wording)
}

test "the winner fills the remaining inboxes after the whole wait, and the trial's stay the same" {
  with_server(() => {
    Trial { desk, id, .. } = six_set_trial()
    complete_group(desk, id, "urgent", server_time())
    in_trial = deliveries(desk, id)
    wait(59m)
    early = desk.author.get("/notices/{id}")
    expect early.json_at("verdict") == "null" and early.int_at("delivered") == 24

    wait(1m + 5s)
    report = desk.author.get("/notices/{id}")
    expect report.json_at("verdict.is_convincing") == "true"
    expect report.text_at("verdict.winner") == "urgent"
      and report.text_at("verdict.sent") == "urgent"
    expect report.json_at("verdict.is_late") == "false"
    expect report.json_at("verdict.groups.1")
      == `{"wording":"urgent","eligible":12,"successes":12,"already_done":0,"percent":100,`
        + `"versus_default":"better","p_value":0.03125}`

    everyone = deliveries(desk, id)
    expect count_with(desk, id, "urgent") == 36 and in_trial.all(row => everyone.has(row))
    latest = everyone.first_where(row => not in_trial.has(row)) else panic("nobody else got it")
    expect signed_in("portal").get("/inboxes/{latest.employee}").text_at("items.0.body")
      == "urgent body"
  })
}

test "after an inconclusive trial, the default goes to all who still need it by the final date" {
  with_server(() => {
    Trial { desk, id, inside, outside, .. } =
      scenes.start_trial(even_teams(8, 1), Draft { send_by: :after(1h + 61s), trial_percent: 50 })
    _ = desk.upload(id, [Done(outside[0], server_time())])
    wait(1h + 60s)

    report = desk.author.get("/notices/{id}")
    expect report.json_at("verdict.is_convincing") == "false"
    expect report.json_at("verdict.winner") == "null" and report.text_at("verdict.sent") == "plain"
    later = deliveries(desk, id).filter(row => not inside.has(row.employee))
    expect later.map(row => row.employee) == outside[1..]
      and later.all(row => row.wording == "plain")
  })
}

test "a server that was down past the final date sends when it's back, and says that it was late" {
  with_server(() => {
    Trial { desk, id, .. } = six_set_trial()
    kill()
    wait(25h)
    start([])
    wait(5s)
    report = desk.author.get("/notices/{id}")
    expect report.int_at("delivered") == 48 and report.json_at("verdict.is_late") == "true"
  })
}

test "whatever fails, a notice that's retried is posted once, and reaches everyone in time" {
  set_time_limit(5m)
  with_server(() => {
    desk = open_desk(even_teams(4, 2))
    author = desk.author.with_header("idempotency-key", "laptops")
    body = Draft { wait_seconds: 2, send_by: :after(1h) }.body()
    simulate(() => {
      _ = author.post("/notices", body)
      wait(5s)
    })

    id = author.post("/notices", body).text_at("id")
    wait(2m)
    expect desk.author.get("/notices").int_at("items.size") == 1
    expect count_with(desk, id, "plain") == 6 and count_with(desk, id, "urgent") == 2
    expect desk.author.get("/notices/{id}").json_at("verdict.is_late") == "false"
  })
}

fn teammates_agree(desk: ServiceDesk, id: Str) -> Bool {
  teams = deliveries(desk, id).group_by(row => row.team)
  teams.all((_, team) => team.all(row => row.wording == team[0].wording))
}

test "newcomers get their team's wording, until the final date" {
  with_server(() => {
    Trial { desk, id, .. } = six_set_trial()
    _ = put_roster(even_teams(24, 3))
    wait(5s)
    expect deliveries(desk, id).size == 24

    wait(1h)
    expect deliveries(desk, id).size == 72
    expect desk.author.get("/notices/{id}").int_at("verdict.groups.1.eligible") == 12

    _ = put_roster(even_teams(25, 4))
    wait(5s)
    expect deliveries(desk, id).size == 100 and count_with(desk, id, "urgent") == 24
    expect teammates_agree(desk, id)

    wait(24h)
    _ = put_roster(even_teams(26, 4))
    wait(5s)
    expect deliveries(desk, id).size == 100
  })
}

test "those who change teams keep what they got, and those who have left get nothing more" {
  with_server(() => {
    Trial { desk, id, .. } = six_set_trial()
    in_trial = deliveries(desk, id)

    // Each team's first member moves to another team, and its second leaves.
    var teams = even_teams(24, 1)
    for at, edit team in teams { team.name = "t{(at + 1) % 24}" }
    _ = put_roster(teams)
    wait(61m)

    everyone = deliveries(desk, id)
    later = everyone.filter(row => not in_trial.has(row))
    expect everyone.size == 36 and later.size == 12
    for row in later {
      expect teams.any(team => team.name == row.team and team.members.has(row.employee))
      expect row.wording
        == (in_trial.first_where(first => first.team == row.team)?.wording else "plain")
    }
  })
}

test "a roster, records and the verdict may all come at once" {
  set_time_limit(5m)
  with_server(() => {
    Trial { desk, id, ends, .. } =
      scenes.start_trial(even_teams(24, 2), Draft { wait_seconds: 2, trial_percent: 50 })
    wait(1s)
    records = records_for_group(desk, id, "urgent", server_time())
    simulate(only: [], () => {
      wait(ends - server_time())
      _ = tasks.all(() => put_roster(even_teams(24, 3)), () => desk.upload(id, records))
      wait(5s)
    })

    // The verdict counted the whole upload or none of it.
    successes = desk.author.get("/notices/{id}").int_at("verdict.groups.1.successes")
    expect (successes, count_with(desk, id, "urgent")) is (12, 54) | (0, 18)
    expect deliveries(desk, id).size == 72 and teammates_agree(desk, id)
  })
}
