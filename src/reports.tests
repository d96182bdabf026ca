import json
import server/scenarios { Reply, anonymous, set_disk_fault, wait }
import ./scenes {
  Done, Draft, ServiceDesk, Trial, deliveries, even_teams, open_desk, put_roster, reminders_of,
  server_time, signed_in, six_set_trial, with_server,
}

with scenarios

const last_shown = "9999-12-31T23:59:59.999Z"
const in_year_10000 = "9999-12-31T23:59:59-05:00"

fn post_until(desk: ServiceDesk, send_by: Str) -> Reply {
  desk.post(Draft { send_by: :written(send_by) })
}

fn remind_at(desk: ServiceDesk, id: Str, at: Str) -> Reply {
  desk.author.post("/notices/{id}/reminders", json.object().put("at", at).finish())
}

test "a final date or a reminder after the year 9999 is refused" {
  with_server(() => {
    desk = open_desk(even_teams(2, 1))
    refused = post_until(desk, in_year_10000)
    expect refused.status() == 400 and refused.text_at("field") == "send_by"
    expect desk.author.get("/notices").int_at("items.size") == 0

    posted = post_until(desk, last_shown)
    expect posted.status() == 201 and posted.text_at("send_by") == last_shown
    id = posted.text_at("id")
    expect remind_at(desk, id, in_year_10000).status() == 400
    expect desk.author.get("/notices/{id}").json_at("reminders") == "[]"
  })
}

type MicrosPastTheEnd = Int where -2_000 <= it <= 2_000

test "a time near the end of 9999 is refused, or comes back as it was sent" (
  micros: MicrosPastTheEnd,
  minutes: time.Offset,
) {
  set_time_limit(5m)
  with_server(() => {
    desk = open_desk(even_teams(2, 1))
    id = desk.post(Draft {}).text_at("id")
    for past_the_end in [1us * micros, 1m * minutes - 1s] {
      at = Moment.from_seconds(253_402_300_800) + past_the_end

      // It's still 9999 in a time zone that's a day behind.
      sent = "{at - 1_439m}".replace("Z", "-23:59")
      for (reply, field) in [
        (post_until(desk, sent), "send_by"),
        (remind_at(desk, id, sent), "at"),
      ] {
        if past_the_end < 0s {
          expect reply.status() == 201 and time.parse(reply.text_at(field)) == at
        } else {
          expect reply.status() == 400
        }
      }
    }
  })
}

// An earlier build saved two notices with a `send_by` of `in_year_10000`. The older one's wait ends
// in that year too. The newer has two reminders then, and the first to be scheduled is the later.
const far_off_data = embed "../test/far_off_data/"

test "times that were saved from after the year 9999 are shown as its end" {
  paths = far_off_data.map(file => "data/{file.0}")
  with_server(List.filled_by(paths.size, at => (paths[at][..], far_off_data[at].1)), () => {
    author = signed_in("author")
    list = author.get("/notices")
    expect [0, 1].all(at => list.text_at("items.{at}.send_by") == last_shown)
    expect list.text_at("items.1.trial_ends") == last_shown
    expect author.get("/notices/{list.text_at("items.1.id")}").text_at("trial_ends") == last_shown

    report = author.get("/notices/{list.text_at("items.0.id")}")
    expect report.text_at("send_by") == last_shown
    expect [0, 1].all(at => report.text_at("reminders.{at}.at") == last_shown)

    // They're still in the order that they would be sent in.
    expect [0, 1].map(at => report.int_at("reminders.{at}.quiet_seconds")) == [5, 8]
  })
}

// The report and the list have to agree.
fn shows_overdue(desk: ServiceDesk, id: Str) -> Bool {
  in_report = desk.author.get("/notices/{id}").json_at("is_overdue")
  expect desk.author.get("/notices").json_at("items.0.is_overdue") == in_report
  in_report == "true"
}

test "a reminder that can't be saved is overdue after a minute, until it's sent" {
  with_server(() => {
    Trial { desk, id, .. } = six_set_trial()
    wait(2h)
    at = server_time() + 1m
    for delay in [0s, 0s, 1s, 168h] { _ = desk.remind(id, at + delay, 0) }
    set_disk_fault(:full)
    wait(at + 59s - server_time())
    expect not shows_overdue(desk, id)
    wait(2s)
    expect shows_overdue(desk, id)
    wait(9m)

    set_disk_fault(:ok)
    wait(65s)
    expect not shows_overdue(desk, id)
    expect reminders_of(desk, id).map(reminder => reminder.reminded) == [48, 48, 48, none]
  })
}

test "a sending that can't be saved is overdue after a minute, until it's made" {
  with_server(() => {
    Trial { desk, id, ends, .. } = six_set_trial()
    set_disk_fault(:full)
    wait(ends + 30s - server_time())
    expect not shows_overdue(desk, id)
    wait(31s)
    expect shows_overdue(desk, id) and deliveries(desk, id).size == 24
    expect anonymous().get("/healthz").status() == 200

    set_disk_fault(:ok)
    wait(65s)
    expect not shows_overdue(desk, id) and deliveries(desk, id).size == 48
  })
}

type ShortWait = Int where 1 <= it <= 120
type ShortWaits = List<ShortWait> where it.size <= 4

test "while nothing can be saved, just the notices that are a minute late are overdue" (
  waits: ShortWaits,
  stuck_seconds: ShortWait,
) {
  set_time_limit(5m)
  with_server(() => {
    desk = open_desk(even_teams(4, 1))
    sent = desk.post(Draft { wait_seconds: 1 }).text_at("id")
    wait(2s)
    ids = waits.map(
      wait_seconds => desk.post(Draft { wait_seconds, send_by: :after(181s) }).text_at("id")
    )
    set_disk_fault(:full, optional: true)
    wait(2s * stuck_seconds + 500ms)

    list = desk.author.get("/notices")
    for at, id in ids.reversed() {
      expected = "{2 * stuck_seconds >= waits.reversed()[at] + 60}"
      expect desk.author.get("/notices/{id}").json_at("is_overdue") == expected
      expect list.json_at("items.{at}.is_overdue") == expected
    }

    expect desk.author.get("/notices/{sent}").json_at("is_overdue") == "false"
  })
}

test "a sending after the verdict is overdue a minute after it was called for" {
  is_for_newcomer = each(true, false)
  with_server(() => {
    Trial { desk, id, outside, .. } = six_set_trial()
    left_out = outside[..1]
    _ = desk.upload(id, [Done(left_out[0], server_time())])
    wait(2h)

    // The request is saved, and its sending isn't.
    set_disk_fault(:error_after(1))
    reply = if is_for_newcomer {
      put_roster(even_teams(25, 2))
    } else {
      desk.withdraw(id, left_out)
    }

    expect reply.status() == 200
    wait(59s)
    expect not shows_overdue(desk, id)
    wait(2s)
    expect shows_overdue(desk, id) and deliveries(desk, id).size == 47
  })
}
