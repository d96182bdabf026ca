import server/scenarios { anonymous, set_disk_fault, wait }
import ./scenes {
  Done, Draft, ServiceDesk, Trial, deliveries, even_teams, open_desk, put_roster, reminders_of,
  server_time, six_set_trial, with_server,
}

with scenarios

// The report and the list have to agree.
fn shows_overdue(desk: ServiceDesk, id: Str) -> Bool {
  in_report = desk.author.get("/notices/{id}").json_at("is_overdue")
  expect desk.author.get("/notices").json_at("items.0.is_overdue") == in_report
  in_report == "true"
}

test "a reminder that can't be saved is overdue after a minute, until it's sent" {
  with_server(() => {
    Trial { desk, id, .. } = six_set_trial()
    wait(2h)
    at = server_time() + 1m
    for delay in [0s, 0s, 1s, 168h] { _ = desk.remind(id, at + delay, 0) }
    set_disk_fault(:full)
    wait(at + 59s - server_time())
    expect not shows_overdue(desk, id)
    wait(2s)
    expect shows_overdue(desk, id)
    wait(9m)

    set_disk_fault(:ok)
    wait(65s)
    expect not shows_overdue(desk, id)
    expect reminders_of(desk, id).map(reminder => reminder.reminded) == [48, 48, 48, none]
  })
}

test "a sending that can't be saved is overdue after a minute, until it's made" {
  with_server(() => {
    Trial { desk, id, ends, .. } = six_set_trial()
    set_disk_fault(:full)
    wait(ends + 30s - server_time())
    expect not shows_overdue(desk, id)
    wait(31s)
    expect shows_overdue(desk, id) and deliveries(desk, id).size == 24
    expect anonymous().get("/healthz").status() == 200

    set_disk_fault(:ok)
    wait(65s)
    expect not shows_overdue(desk, id) and deliveries(desk, id).size == 48
  })
}

type ShortWait = Int where 1 <= it <= 120
type ShortWaits = List<ShortWait> where it.size <= 4

test "while nothing can be saved, just the notices that are a minute late are overdue" (
  waits: ShortWaits,
  stuck_seconds: ShortWait,
) {
  set_time_limit(5m)
  with_server(() => {
    desk = open_desk(even_teams(4, 1))
    sent = desk.post(Draft { wait_seconds: 1 }).text_at("id")
    wait(2s)
    ids = waits.map(
      wait_seconds => desk.post(Draft { wait_seconds, send_by: :after(181s) }).text_at("id")
    )
    set_disk_fault(:full, optional: true)
    wait(2s * stuck_seconds + 500ms)

    list = desk.author.get("/notices")
    for at, id in ids.reversed() {
      expected = "{2 * stuck_seconds >= waits.reversed()[at] + 60}"
      expect desk.author.get("/notices/{id}").json_at("is_overdue") == expected
      expect list.json_at("items.{at}.is_overdue") == expected
    }

    expect desk.author.get("/notices/{sent}").json_at("is_overdue") == "false"
  })
}

test "a sending after the verdict is overdue a minute after it was called for" {
  is_for_newcomer = each(true, false)
  with_server(() => {
    Trial { desk, id, outside, .. } = six_set_trial()
    left_out = outside[..1]
    _ = desk.upload(id, [Done(left_out[0], server_time())])
    wait(2h)

    // The request is saved, and its sending isn't.
    set_disk_fault(:error_after(1))
    reply = if is_for_newcomer {
      put_roster(even_teams(25, 2))
    } else {
      desk.withdraw(id, left_out)
    }

    expect reply.status() == 200
    wait(59s)
    expect not shows_overdue(desk, id)
    wait(2s)
    expect shows_overdue(desk, id) and deliveries(desk, id).size == 47
  })
}
