import tasks
import server/scenarios { kill, move_clock, start, wait }
import ./scenes {
  Done, Draft, ServiceDesk, Trial, admin, deliveries, even_teams, open_desk, people, put_roster,
  reminders_of, server_time, start_trial, two_sites, with_server,
}
import ./state { Delivery }

with scenarios

// How many people each reminder reached, in the report's order.
fn reach(desk: ServiceDesk, id: Str) -> List<Int?> {
  reminders_of(desk, id).map(reminder => reminder.reminded)
}

// Those who have had just this many reminders.
fn reminded(desk: ServiceDesk, id: Str, times: Int) -> List<Text> {
  people(desk, id).filter(person => person.reminders == times).map(person => person.employee)
}

fn roster_without(employee: Str) -> List<scenes.Team> {
  var teams = two_sites()
  for edit team in teams { team.members.retain(member => member != employee) }
  teams
}

test "a reminder reaches those on the roster who haven't done the task, and changes nothing else" {
  with_server(() => {
    Trial { desk, id, inside, outside, .. } = start_trial()
    (ann, bo, cy) = (outside[0], inside[0], outside[1])
    _ = desk.upload(id, [Done(ann, server_time()), Done(bo, server_time())])
    wait(61m)
    _ = put_roster(roster_without(cy))
    (delivered, before) = (deliveries(desk, id), desk.author.get("/notices/{id}"))

    expect desk.author.post("/notices/{id}/reminders", `{"quiet_seconds": 0}`).status() == 201
    wait(1s)
    expect reach(desk, id) == [77] and people(desk, id).size == 79
    expect reminded(desk, id, 0) == [ann, bo].sorted() and reminded(desk, id, 1).size == 77

    after = desk.author.get("/notices/{id}")
    expect after.int_at("delivered") == 79 and deliveries(desk, id) == delivered
    expect after.json_at("verdict") == before.json_at("verdict")
  })
}

test "a reminder skips those who got the notice, or a reminder, within its quiet period" {
  with_server(() => {
    Trial { desk, id, ends, .. } =
      start_trial(draft: Draft { wait_seconds: 2 * 86_400, send_by: :after(72h) })
    for delay in [1h, 2h, 12.5h, 48h] { _ = desk.remind(id, ends + delay) }

    // A long wait moves the clock in jumps, so stop at each reminder's time.
    for reminder in reminders_of(desk, id) {
      wait(reminder.at - server_time())
      wait(5s)
    }

    expect reach(desk, id) == [24, 0, 56, 80] and reminded(desk, id, 2).size == 80
    expect reminders_of(desk, id).all(reminder => {
      reminder.sent_at is some(time) and reminder.at <= time < reminder.at + 5s
    })
  })
}

fn time_sent(desk: ServiceDesk, id: Str, which: Size) -> Moment {
  reminders_of(desk, id)[which].sent_at else panic("it wasn't sent")
}

test "reminders a whole quiet period apart each reach everyone, though the first is late" {
  with_server(() => {
    Trial { desk, id, ends, .. } = start_trial(two_sites(40))
    for delay in [24h, 36h, 48h] { _ = desk.remind(id, ends + delay) }
    wait(2h)
    kill()
    wait(ends + 24h + 5s - server_time())
    start([])
    for delay in [36h, 48h] {
      wait(1s)
      wait(ends + delay - server_time())
    }

    wait(1s)
    expect time_sent(desk, id, 1) - time_sent(desk, id, 0) <= 12h - 4s
    expect reach(desk, id) == [160, 160, 160]
  })
}

test "a reminder skips just those whose last arrival was under 99% of its quiet period ago" {
  with_server(() => {
    Trial { desk, id, ends, .. } = start_trial(two_sites(40))
    _ = desk.remind(id, ends, 0)
    wait(61m)
    arrival = time_sent(desk, id, 0)
    for delay in [989s, 990s] { _ = desk.remind(id, arrival + delay, 1_000) }
    for delay in [989s, 990s, 991s] { wait(arrival + delay - server_time()) }
    expect [1, 2].map(which => (time_sent(desk, id, which) - arrival).seconds()) == [989, 990]
    expect reach(desk, id) == [160, 0, 160]
  })
}

// A scene's reminders go a few milliseconds late, so it can't reach the very moment.
test "someone is due a reminder at exactly 99% of its quiet period" {
  (quiet, least) = each((1, 990ms), (1_000, 990s), (43_200, 42_768s))
  var state = State {}
  at = Moment.epoch()
  state.deliveries.insert(("n", "ann"), Delivery { team: "red", wording: 0, at })
  expect is_due(state, "n", "ann", quiet, at + least)
  expect not is_due(state, "n", "ann", quiet, at + least - 1us)
}

test "a reminder that fell due in an outage follows the verdict's sending, and goes once" {
  with_server(() => {
    Trial { desk, id, ends, .. } = start_trial()
    _ = desk.remind(id, ends, 0)
    kill()
    wait(2h)
    for _ in 0..2 {
      start([])
      wait(1s)
      expect desk.author.get("/notices/{id}").int_at("delivered") == 80
      expect reach(desk, id) == [80] and reminded(desk, id, 1).size == 80
      kill()
    }
  })
}

test "after an outage, reminders go at once, in the report's order" {
  with_server(() => {
    Trial { desk, id, ends, .. } = start_trial()
    for (delay, quiet) in [(2m, 60), (1m, 60), (1m, 0), (1m, 60), (0s, 86_400)] {
      _ = desk.remind(id, ends + delay, quiet)
    }

    kill()
    wait(2h)
    start([])
    wait(1s)
    expect reach(desk, id) == [0, 24, 80, 0, 0]
  })
}

test "a reminder goes by the records and the roster at the moment that it's sent" {
  with_server(() => {
    Trial { desk, id, outside, .. } = start_trial()
    wait(61m)
    delivered = deliveries(desk, id)
    (bo, ed, flo) = (outside[0], outside[1], outside[2])
    _ = desk.upload(id, [Done(bo, server_time())])
    _ = desk.remind(id, server_time() + 24h, 0)

    _ = desk.upload(id, [Done(ed, server_time())])
    _ = desk.withdraw(id, [bo])
    new_team = delivered.filter(row => row.wording == "urgent")[0].team
    var teams = roster_without(flo)
    for edit team in teams {
      if team.name == new_team { team.members.push(flo) }
    }

    _ = put_roster(teams)
    wait(25h)

    expect reach(desk, id) == [79] and reminded(desk, id, 0) == [ed]
    expect deliveries(desk, id).any(row => row.employee == flo and row.wording == "plain")
    expect people(desk, id, "team={new_team}").any(person => person.employee == flo)
  })
}

test "a reminder after the final date delivers the notice to nobody" {
  with_server(() => {
    Trial { desk, id, outside, .. } = start_trial()
    _ = desk.upload(id, [Done(outside[0], server_time())])
    wait(25h)
    _ = desk.withdraw(id, [outside[0]])
    _ = put_roster(two_sites() + [scenes.Team { name: "new", members: ["newcomer"] }])
    _ = desk.remind(id, server_time(), 0)
    wait(1s)
    expect reach(desk, id) == [79] and people(desk, id, "status=unsent").size == 2
    expect reminded(desk, id, 0) == ["newcomer", outside[0]]
  })
}

test "a reminder that's been sent can't be cancelled, and one that's cancelled isn't sent" {
  with_server(() => {
    Trial { desk, id, ends, .. } = start_trial()
    sent = desk.remind(id, ends, 0).text_at("id")
    cancelled = desk.remind(id, ends + 168h, 0).text_at("id")
    wait(25h)
    expect admin().delete("/notices/{id}").text_at("error") == "still_open"
    refusal = desk.author.delete("/notices/{id}/reminders/{sent}")
    expect refusal.status() == 409 and refusal.text_at("error") == "already_sent"
    expect desk.author.delete("/notices/{id}/reminders/{cancelled}").status() == 204

    wait(168h)
    expect reach(desk, id) == [80] and reminded(desk, id, 1).size == 80
    expect admin().delete("/notices/{id}").status() == 204
    expect desk.author.delete("/notices/{id}/reminders/{sent}").status() == 404
  })
}

test "odd times and quiet periods are taken as they're given" {
  with_server(() => {
    Trial { desk, id, ends, .. } = start_trial()
    _ = desk.remind(id, ends, Int.max_value())
    _ = desk.remind(id, ends + 1s + 500us, 0)
    _ = desk.author.post("/notices/{id}/reminders", `{"at": "9999-12-31T23:59:59Z"}`)
    wait(1h + 1.5s)
    expect reach(desk, id) == [0, 80, none]
  })
}

test "a reminder with no quiet period still goes after the clock is set back" {
  with_server(() => {
    Trial { desk, id, .. } = start_trial()
    wait(5h)
    for quiet in [0, 0, 1] {
      _ = desk.remind(id, server_time() - 24h, quiet)
      wait(1s)
      move_clock(-1h)
    }

    expect reach(desk, id) == [0, 80, 80]
  })
}

test "whatever fails, a reminder that's retried is scheduled once, and reaches everyone once" {
  set_time_limit(5m)
  with_server(() => {
    desk = open_desk(even_teams(4, 2))
    id = desk.post(Draft { wait_seconds: 2 }).text_at("id")
    at = server_time() + 2s
    retrying = ServiceDesk { ..desk, author: desk.author.with_header("idempotency-key", "chase") }
    _ = desk.remind(id, at, 0)
    simulate(() => {
      _ = retrying.remind(id, at, 0)
      wait(5s)
    })

    expect retrying.remind(id, at, 0).status() == 201
    wait(2m)
    expect reach(desk, id) == [8, 8] and reminded(desk, id, 2).size == 8
  })
}

test "a reminder, its cancellation and a record may come at once" {
  set_time_limit(5m)
  with_server(() => {
    desk = open_desk(even_teams(4, 2))
    id = desk.post(Draft { wait_seconds: 1 }).text_at("id")
    at = server_time() + 2s
    (first, _) = (desk.remind(id, at, 0).text_at("id"), desk.remind(id, at, 0))
    (cancel, _) = simulate(only: [], () => {
      wait(at - server_time())
      tasks.all(
        () => admin().delete("/notices/{id}/reminders/{first}"),
        () => desk.upload(id, [Done("t0-0", at)]),
      )
    })

    wait(5s)
    counts = reach(desk, id)
    expect (cancel.status(), counts.size) is (204, 1) | (409, 2)
    expect counts.all(count => count is some(7 | 8))
    expect people(desk, id).all(person => {
      person.reminders
        == if person.status == "done" { counts.count(n => n == 8) } else { counts.size }
    })
  })
}

test "a notice isn't removed from under a reminder that's scheduled at the same time" {
  set_time_limit(5m)
  with_server(() => {
    desk = open_desk(even_teams(4, 2))
    id = desk.post(Draft { wait_seconds: 1, send_by: :after(62s) }).text_at("id")
    wait(63s)
    (removal, reminder) = simulate(
      only: [],
      () => tasks.all(
        () => admin().delete("/notices/{id}"),
        () => desk.remind(id, server_time() + 1h),
      ),
    )

    expect (removal.status(), reminder.status()) is (204, 404) | (409, 201)
  })
}
