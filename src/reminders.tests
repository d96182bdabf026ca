import tasks
import server/scenarios { Reply, wait }
import ./scenes { Trial, admin, even_teams, reminders_of, server_time, start_trial, with_server }

with scenarios

fn is_conflict(reply: Reply, code: Str) -> Bool {
  reply.status() == 409 and reply.text_at("error") == code
}

test "a reminder can't be set for before the wait's end" {
  with_server(() => {
    Trial { desk, id, ends, .. } = start_trial()
    expect is_conflict(desk.author.post("/notices/{id}/reminders", `{}`), "trial_running")
    expect is_conflict(desk.remind(id, ends - 1s, 0), "trial_running")

    reply = desk.remind(id, ends, 0)
    expect reply.status() == 201
    expect reply.body
      == "\{\"id\":\"{reply.text_at("id")}\",\"at\":\"{ends}\","
        + `"quiet_seconds":0,"sent_at":null,"reminded":null}`
    expect desk.author.get("/notices/{id}").json_at("reminders") == "[{reply.body}]"
  })
}

test "a time that's missing or past means now, and the quiet period is twelve hours by default" {
  with_server(() => {
    Trial { desk, id, .. } = start_trial()
    wait(2h)
    began = server_time()
    for body in [`{}`, `{"at": null}`, `{"at": "2001-01-01T00:00:00Z"}`] {
      expect desk.author.post("/notices/{id}/reminders", body).int_at("quiet_seconds") == 43_200
    }

    expect reminders_of(desk, id).count(reminder => began <= reminder.at <= server_time()) == 3
  })
}

test "a bad reminder is refused, and an unknown notice isn't found" {
  with_server(() => {
    Trial { desk, id, .. } = start_trial()
    wait(2h)
    for body in [`{"quiet_seconds": -1}`, `{"quiet_seconds": 1.5}`, `{"at": "tomorrow"}`] {
      expect desk.author.post("/notices/{id}/reminders", body).status() == 400
    }

    expect desk.author.post("/notices/unknown/reminders", `{}`).status() == 404
    expect reminders_of(desk, id).is_empty()
  })
}

test "the report lists reminders by time, and then as they were scheduled" {
  with_server(() => {
    Trial { desk, id, ends, .. } = start_trial()
    ids = [48h, 1h, 48h, 1h].map(delay => desk.remind(id, ends + delay).text_at("id"))
    expect reminders_of(desk, id).map(reminder => reminder.id) == [ids[1], ids[3], ids[0], ids[2]]
  })
}

test "a notice may have ten reminders, even if two authors ask for the last at once" {
  set_time_limit(5m)
  with_server(() => {
    Trial { desk, id, ends, .. } = start_trial()
    for _ in 0..9 { expect desk.remind(id, ends).status() == 201 }
    (one, other) =
      simulate(only: [], () => tasks.all(() => desk.remind(id, ends), () => desk.remind(id, ends)))

    expect [one.status(), other.status()].sorted() == [201, 409]
    expect is_conflict(desk.remind(id, ends), "too_many_reminders")
    listed = reminders_of(desk, id)
    expect listed.size == 10

    expect desk.author.delete("/notices/{id}/reminders/{listed[0].id}").status() == 204
    expect desk.remind(id, ends).status() == 201
  })
}

test "a reminder that's both too early and one too many is trial_running" {
  with_server(() => {
    Trial { desk, id, ends, .. } = start_trial(even_teams(40, 3))
    for _ in 0..10 { expect desk.remind(id, ends).status() == 201 }
    expect is_conflict(desk.remind(id, ends - 1s), "trial_running")
    expect is_conflict(desk.remind(id, ends), "too_many_reminders")
  })
}

test "an unsent reminder keeps its notice open, until an author or an admin cancels it" {
  by_admin = each(false, true)
  with_server(() => {
    Trial { desk, id, ends, .. } = start_trial()
    path = "/notices/{id}/reminders/{desk.remind(id, ends + 168h).text_at("id")}"
    wait(25h)
    expect is_conflict(admin().delete("/notices/{id}"), "still_open")

    client = if by_admin { admin() } else { desk.author }
    expect client.delete(path).status() == 204 and reminders_of(desk, id).is_empty()
    expect client.delete(path).status() == 404
    expect admin().delete("/notices/{id}").status() == 204
  })
}

test "a reminder is only found under its own notice" {
  with_server(() => {
    Trial { desk, id, ends, .. } = start_trial()
    reminder = desk.remind(id, ends).text_at("id")
    for notice in [desk.post(scenes.Draft {}).text_at("id"), "unknown"] {
      expect desk.author.delete("/notices/{notice}/reminders/{reminder}").status() == 404
    }

    expect reminders_of(desk, id).size == 1
  })
}
