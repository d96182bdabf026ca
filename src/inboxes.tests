import server/scenarios { anonymous, wait }
import server/two_worlds
import ./scenes {
  Done, Draft, Trial, admin, server_time, deliveries, even_teams, open_desk, put_roster,
  reminders_of, signed_in, start_trial, with_server,
}

with scenarios

test "an inbox has its owner's wording, and is empty for those who aren't in the trial" {
  with_server(() => {
    teams = even_teams(4, 2)
    desk = open_desk(teams)
    sent = deliveries(desk, desk.post(Draft {}).text_at("id"))
    expect sent.size == 4

    portal = signed_in("portal")
    for employee in teams.flat_map(team => team.members) {
      inbox = portal.get("/inboxes/{employee}")
      if sent.first_where(row => row.employee == employee) is some(row) {
        expect inbox.int_at("items.size") == 1
        expect inbox.text_at("items.0.subject") == "{row.wording} subject"
        expect inbox.text_at("items.0.body") == "{row.wording} body"
      } else {
        expect inbox.int_at("items.size") == 0
      }
    }

    expect portal.get("/inboxes/nobody").status() == 404
  })
}

test "an employee reads their own inbox, newest first, and nobody else's" {
  with_server(() => {
    desk = open_desk(even_teams(2, 2))
    (older, newer) = (desk.post(Draft {}).text_at("id"), desk.post(Draft {}).text_at("id"))
    owner = signed_in("employee", "t0-0")
    inbox = owner.get("/inboxes/t0-0")
    expect inbox.text_at("items.0.notice") == newer and inbox.text_at("items.1.notice") == older

    for other in [signed_in("employee", "t0-1"), signed_in("author", "t0-0"), admin()] {
      expect other.get("/inboxes/t0-0").status() == 403
    }

    expect owner.get("/inboxes/nobody").status() == 403
  })
}

test "an employee's token only works while they're on the roster" {
  with_server(() => {
    _ = put_roster(even_teams(2, 1))
    leaver = signed_in("employee", "t1-0")
    _ = put_roster(even_teams(1, 1))
    expect leaver.get("/inboxes/t1-0").status() == 401
    _ = put_roster(even_teams(2, 1))
    expect leaver.get("/inboxes/t1-0").status() == 200
  })
}

test "an inbox comes a page at a time, and an unknown cursor gets the first" {
  with_server(() => {
    desk = open_desk(even_teams(2, 1))
    ids = List.filled_by(3, _ => desk.post(Draft {}).text_at("id"))
    owner = signed_in("employee", "t0-0")
    first = owner.get("/inboxes/t0-0?limit=2")
    last = owner.get("/inboxes/t0-0?limit=2&from={first.text_at("next")}")
    expect first.int_at("items.size") == 2 and first.text_at("items.1.notice") == ids[1]
    expect last.int_at("items.size") == 1 and last.text_at("items.0.notice") == ids[0]
    expect last.json_at("next") == "null"
    expect owner.get("/inboxes/t0-0?limit=2&from=nonsense").body == first.body
  })
}

test "someone who's reminded still has one message, which counts their reminders" {
  with_server(() => {
    Trial { desk, id, inside, outside, .. } = start_trial()
    (ann, bo, di, portal) = (outside[0], inside[0], inside[1], signed_in("portal"))
    _ = desk.upload(id, [Done(ann, server_time()), Done(bo, server_time())])
    wait(61m)
    before = portal.get("/inboxes/{di}").body
    for times in 1..=2 {
      _ = desk.remind(id, server_time(), 0)
      wait(1s)
      sent_at = reminders_of(desk, id)[times - 1].sent_at else panic("it wasn't sent")
      expect portal.get("/inboxes/{di}").body == before.replace(
        `"reminders":0,"reminded_at":null`,
        "\"reminders\":{times},\"reminded_at\":\"{sent_at}\"",
      )
    }

    expect portal.get("/inboxes/{di}").int_at("items.0.reminders") == 2
    expect portal.get("/inboxes/{bo}").contains(`"reminders":0,"reminded_at":null`)
    expect portal.get("/inboxes/{ann}").int_at("items.size") == 0
  })
}

// These cover what the proof in privacy.stet leaves out: signing in, and every other route.
test "an employee can't tell whether others have done the task, or how the trial came out" {
  set_time_limit(5m)
  two_worlds.run(with_server, worlds => {
    desk = open_desk(even_teams(12, 2))
    id = desk.post(Draft { wait_seconds: 5, trial_percent: 100 }).text_at("id")
    outsiders = [signed_in("employee", "t0-0"), anonymous()]
    wait(1s)
    keen = deliveries(desk, id).filter(row => row.wording == "urgent" and row.employee != "t0-0")
    records = keen.map(row => Done(row.employee, server_time()))
    _ = worlds.secretly(owner: desk.author, outsiders, () => desk.upload(id, records))
    wait(10s)
    worlds.also_get(["/inboxes/t0-0?limit=1", "/inboxes/t0-1"])
  })
}

test "an employee can't tell who else has been reminded" {
  set_time_limit(5m)
  two_worlds.run(with_server, worlds => {
    desk = open_desk(even_teams(2, 1))
    ids = List.filled_by(2, _ => desk.post(Draft { wait_seconds: 1 }).text_at("id"))
    outsiders = [signed_in("employee", "t0-0"), anonymous()]
    _ = desk.upload(ids[0], [Done("t0-0", server_time())])
    wait(2s)
    _ = worlds.secretly(owner: desk.author, outsiders, () => desk.remind(ids[0], server_time(), 0))
    wait(1s)
    worlds.also_get(["/inboxes/t0-0?limit=1", "/inboxes/t1-0"])
  })
}

test "an employee can't tell who else is on the roster, or has got a notice" {
  set_time_limit(5m)
  two_worlds.run(with_server, worlds => {
    desk = open_desk(even_teams(2, 1))
    _ = desk.post(Draft { wait_seconds: 5 })
    outsiders = [signed_in("employee", "t0-0"), anonymous()]
    _ = worlds.secretly(owner: desk.author, outsiders, () => put_roster(even_teams(3, 2)))
    wait(10s)
    worlds.also_get(["/inboxes/t0-0?limit=1", "/inboxes/t0-1", "/inboxes/t2-0"])
  })
}

test "an inbox's next page carries on, though the notice that it would begin with is removed" {
  removed = each(0, 1)
  with_server(() => {
    desk = open_desk(even_teams(2, 1))
    ids = List.filled_by(3, _ => desk.post(Draft {}).text_at("id"))
    owner = signed_in("employee", "t0-0")
    next = owner.get("/inboxes/t0-0?limit={2 - removed}").text_at("next")
    wait(25h)
    expect next == ids[removed] and admin().delete("/notices/{next}").status() == 204

    rest = owner.get("/inboxes/t0-0?from={next}")
    expect rest.int_at("items.size") == removed
    expect removed == 0 or rest.text_at("items.0.notice") == ids[0]
  })
}
