import tasks
import server/scenarios { kill, set_disk_fault, start, stored_rows, wait }
import ./scenes {
  Done, Draft, ServiceDesk, Trial, admin, deliveries, even_teams, inbox_of, open_desk, put_roster,
  server_time, signed_in, start_trial, with_server,
}

with scenarios

fn is_still_open(id: Str) -> Bool {
  reply = admin().delete("/notices/{id}")
  reply.status() == 409 and reply.text_at("error") == "still_open"
}

const parts = ["", "/teams", "/deliveries", "/people", "/progress?by=site"]

fn is_gone(desk: ServiceDesk, id: Str) -> Bool {
  replies = parts.map(part => desk.author.get("/notices/{id}{part}"))
    + [desk.upload(id, []), desk.withdraw(id, []), desk.remind(id, server_time())]
    + [desk.correct(id, "plain", "Mended"), admin().delete("/notices/{id}")]
  replies.all(reply => reply.status() == 404)
}

// All that the desk is shown of a notice.
fn shown(desk: ServiceDesk, id: Str) -> List<Text> {
  parts.map(part => desk.author.get("/notices/{id}{part}").body)
}

test "a notice can be removed after its final date, and goes whole and alone" {
  with_server(() => {
    teams = even_teams(20, 4)
    (desk, portal) = (open_desk(teams), signed_in("portal"))
    draft = Draft { trial_percent: 50 }
    (id, other) = (desk.post(draft).text_at("id"), desk.post(draft).text_at("id"))
    expect is_still_open(id)
    for notice in [id, other] { _ = desk.correct(notice, "plain", "Mended") }
    wait(61m)
    expect is_still_open(id)
    for notice in [id, other] { _ = desk.upload(notice, [Done("t0-0", server_time())]) }
    wait(23h)

    people = teams.flat_map(team => team.members)
    other_before = shown(desk, other)
    messages = people.map(person => {
      inbox = portal.get("/inboxes/{person}")
      inbox.json_at(if inbox.text_at("items.0.notice") == other { "items.0" } else { "items.1" })
    })

    expect admin().delete("/notices/{id}").status() == 204
    for _ in 0..2 {
      expect is_gone(desk, id) and shown(desk, other) == other_before
      expect desk.author.get("/notices").int_at("items.size") == 1
      for at, person in people {
        expect portal.get("/inboxes/{person}").json_at("items") == "[{messages[at]}]"
      }

      kill()
      start([])
    }
  })
}

test "a notice whose sending is stuck can't be removed, even after its final date" {
  with_server(() => {
    Trial { desk, id, .. } =
      start_trial(even_teams(20, 4), Draft { send_by: :after(62m), trial_percent: 50 })
    set_disk_fault(:full)
    wait(61m + 5s)
    expect is_still_open(id)
    wait(5m)
    expect is_still_open(id)

    set_disk_fault(:ok)
    wait(65s)
    expect deliveries(desk, id).size == 80 and admin().delete("/notices/{id}").status() == 204
  })
}

fn has_stored_rows(id: Str) -> Bool {
  tables = "notices corrections trial_teams deliveries completions decisions sendings reminders "
    + "reminded removals"
  tables.words().any(table => stored_rows(table).any(row => row.key.contains(id)))
}

type Which = Int where 0 <= it < 3
type Step = remove(Which) | record_all(Which) | withdraw_all(Which) | hire | wait_a_minute | crash
type Steps = List<Step> where it.size <= 12

data Posted { id: Text, send_by: Moment, is_removed: Bool = false }

fn try_to_remove(desk: ServiceDesk, edit notices: List<Posted>, which: Which) {
  Posted { id, send_by, is_removed } = copy notices[which]
  before = notices.map(notice => shown(desk, notice.id))
  expected = if is_removed { 404 } else if server_time() > send_by { 204 } else { 409 }
  expect admin().delete("/notices/{id}").status() == expected
  notices[which].is_removed = expected != 409
  for at, notice in notices {
    expect has_stored_rows(notice.id) == not notice.is_removed
    expect if notice.is_removed {
      is_gone(desk, notice.id)
    } else {
      shown(desk, notice.id) == before[at]
    }
  }
}

test "whatever came before, a removal takes all of a finished notice and nothing else" (
  steps: Steps,
) {
  set_time_limit(5m)
  with_server(() => {
    var teams = even_teams(4, 1)
    desk = open_desk(teams)

    // Each is open for a minute longer than the one before.
    var notices = List.filled_by(3, at => {
      send_in = 90s + 1m * at
      Posted {
        send_by: server_time() + send_in,
        id: desk.post(Draft { wait_seconds: 20, send_by: :after(send_in) }).text_at("id"),
      }
    })

    for step in steps + [Step.wait_a_minute, :wait_a_minute, :remove(0)] {
      people = teams.flat_map(team => team.members)
      match step {
        :remove(which) => try_to_remove(desk, edit notices, which)
        :record_all(which) =>
          _ = desk.upload(notices[which].id, people.map(person => Done(person, server_time())))
        :withdraw_all(which) => _ = desk.withdraw(notices[which].id, people)
        :hire => {
          teams = even_teams(teams.size + 1, 1)
          expect put_roster(teams).status() == 200
        }
        :wait_a_minute => wait(1m)
        :crash => {
          kill()
          start([])
        }
      }

      wait(1s)
    }

    // The first team has been there all along, and its inbox has just the notices that are left.
    inbox = signed_in("portal").get("/inboxes/t0-0")
    for notice in notices {
      expect inbox.contains(notice.id)
        == (not notice.is_removed
          and deliveries(desk, notice.id).any(row => row.employee == "t0-0"))
    }
  })
}

// It has enough rows that clearing them takes several changes.
fn finished_notice() -> (ServiceDesk, Text) {
  desk = open_desk(even_teams(4, rows_at_once / 2 + 1))
  id = desk.post(Draft { wait_seconds: 1, send_by: :after(62s) }).text_at("id")
  _ = desk.upload(id, [Done("t0-0", server_time())])
  _ = desk.correct(id, "plain", "Mended")
  _ = desk.remind(id, server_time() + 1s, 0)
  wait(63s)
  (desk, id)
}

test "a notice is gone at once, though its rows can't be cleared until after a restart" {
  with_server(() => {
    (desk, id) = finished_notice()
    portal = signed_in("portal")
    set_disk_fault(:error_after(1))
    expect admin().with_timeout(1m).delete("/notices/{id}").status() == 204
    expect desk.author.get("/notices/{id}").status() == 404
    expect portal.get("/inboxes/t3-9").int_at("items.size") == 0 and has_stored_rows(id)

    kill()
    set_disk_fault(:ok)
    start([])
    wait(5s)
    expect is_gone(desk, id) and not has_stored_rows(id)
  })
}

test "a notice with more corrections than other rows is cleared of them all" {
  with_server(() => {
    desk = open_desk(even_teams(2, 1))
    id = desk.post(Draft {}).text_at("id")
    for at in 0..=rows_at_once { expect desk.correct(id, "plain", "{at}").status() == 200 }
    wait(25h)
    expect admin().delete("/notices/{id}").status() == 204 and not has_stored_rows(id)
  })
}

test "whatever fails, a notice is kept whole or goes whole" {
  set_time_limit(5m)
  with_server(() => {
    (desk, id) = finished_notice()
    before = shown(desk, id)
    reply = simulate(() => admin().delete("/notices/{id}"))
    wait(2m)
    if reply.end is :status(204) or not has_stored_rows(id) {
      expect is_gone(desk, id) and not has_stored_rows(id)
    } else {
      expect shown(desk, id) == before
    }
  })
}

test "removals, an upload and a withdrawal may come at once" {
  set_time_limit(5m)
  with_server(() => {
    (desk, id) = finished_notice()
    (one, other, _, _) = simulate(
      only: [],
      () => tasks.all(
        () => admin().delete("/notices/{id}"),
        () => admin().delete("/notices/{id}"),
        () => desk.upload(id, [Done("t1-0", server_time())]),
        () => desk.withdraw(id, ["t0-0"]),
      ),
    )

    expect [one.status(), other.status()].sorted() == [204, 404] and not has_stored_rows(id)
  })
}

test "a removal that's repeated with its idempotency key gets its first reply" {
  with_server(() => {
    (_, id) = finished_notice()
    retrying = admin().with_header("idempotency-key", "tidy")
    for _ in 0..2 { expect retrying.delete("/notices/{id}").status() == 204 }
  })
}

test "a post that's repeated after its removal gets its first reply, and brings nothing back" {
  with_server(() => {
    teams = even_teams(40, 3)
    desk = open_desk(teams)
    retrying = desk.author.with_header("idempotency-key", "laptops")
    body = Draft { wait_seconds: 1, send_by: :after(62s) }.body()
    first = retrying.post("/notices", body)
    id = first.text_at("id")
    wait(63s)
    expect admin().delete("/notices/{id}").status() == 204

    repeat = retrying.post("/notices", body)
    expect repeat.status() == 201 and repeat.body == first.body
    wait(5s)
    expect desk.author.get("/notices").int_at("items.size") == 0 and is_gone(desk, id)
    expect teams.all(team => team.members.all(person => inbox_of(person).is_empty()))
  })
}
