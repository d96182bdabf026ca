import server/scenarios { TestClient, anonymous, wait }
import server/two_worlds
import ./samples { posted, sample_notice }
import ./scenes {
  Done, Draft, Trial, admin, all_pages, server_time, deliveries, even_teams, open_desk, put_roster,
  reminders_of, signed_in, start_trial, with_server,
}
import ./state { Delivery, Employee }

with scenarios

test "an inbox has its owner's wording, and is empty for those who aren't in the trial" {
  with_server(() => {
    teams = even_teams(4, 2)
    desk = open_desk(teams)
    sent = deliveries(desk, desk.post(Draft {}).text_at("id"))
    expect sent.size == 4

    portal = signed_in("portal")
    for employee in teams.flat_map(team => team.members) {
      inbox = portal.get("/inboxes/{employee}")
      if sent.first_where(row => row.employee == employee) is some(row) {
        expect inbox.int_at("items.size") == 1
        expect inbox.text_at("items.0.subject") == "{row.wording} subject"
        expect inbox.text_at("items.0.body") == "{row.wording} body"
      } else {
        expect inbox.int_at("items.size") == 0
      }
    }

    expect portal.get("/inboxes/nobody").status() == 404
  })
}

test "an employee reads their own inbox, newest first, and nobody else's" {
  with_server(() => {
    desk = open_desk(even_teams(2, 2))
    (older, newer) = (desk.post(Draft {}).text_at("id"), desk.post(Draft {}).text_at("id"))
    owner = signed_in("employee", "t0-0")
    inbox = owner.get("/inboxes/t0-0")
    expect inbox.text_at("items.0.notice") == newer and inbox.text_at("items.1.notice") == older

    for other in [signed_in("employee", "t0-1"), signed_in("author", "t0-0"), admin()] {
      expect other.get("/inboxes/t0-0").status() == 403
    }

    expect owner.get("/inboxes/nobody").status() == 403
  })
}

test "an employee's token only works while they're on the roster" {
  with_server(() => {
    _ = put_roster(even_teams(2, 1))
    leaver = signed_in("employee", "t1-0")
    _ = put_roster(even_teams(1, 1))
    expect leaver.get("/inboxes/t1-0").status() == 401
    _ = put_roster(even_teams(2, 1))
    expect leaver.get("/inboxes/t1-0").status() == 200
  })
}

test "an inbox comes a page at a time, and an unknown cursor gets the first" {
  with_server(() => {
    desk = open_desk(even_teams(2, 1))
    ids = List.filled_by(3, _ => desk.post(Draft {}).text_at("id"))
    owner = signed_in("employee", "t0-0")
    first = owner.get("/inboxes/t0-0?limit=2")
    last = owner.get("/inboxes/t0-0?limit=2&from={first.text_at("next")}")
    expect first.int_at("items.size") == 2 and first.text_at("items.1.notice") == ids[1]
    expect last.int_at("items.size") == 1 and last.text_at("items.0.notice") == ids[0]
    expect last.json_at("next") == "null"
    expect owner.get("/inboxes/t0-0?limit=2&from=nonsense").body == first.body
  })
}

test "someone who's reminded still has one message, which counts their reminders" {
  with_server(() => {
    Trial { desk, id, inside, outside, .. } = start_trial()
    (ann, bo, di, portal) = (outside[0], inside[0], inside[1], signed_in("portal"))
    _ = desk.upload(id, [Done(ann, server_time()), Done(bo, server_time())])
    wait(61m)
    before = portal.get("/inboxes/{di}").body
    for times in 1..=2 {
      _ = desk.remind(id, server_time(), 0)
      wait(1s)
      sent_at = reminders_of(desk, id)[times - 1].sent_at else panic("it wasn't sent")
      expect portal.get("/inboxes/{di}").body == before.replace(
        `"reminders":0,"reminded_at":null`,
        "\"reminders\":{times},\"reminded_at\":\"{sent_at}\"",
      )
    }

    expect portal.get("/inboxes/{di}").int_at("items.0.reminders") == 2
    expect portal.get("/inboxes/{bo}").contains(`"reminders":0,"reminded_at":null`)
    expect portal.get("/inboxes/{ann}").int_at("items.size") == 0
  })
}

// These cover what the proof in privacy.stet leaves out: signing in, and every other route.
test "an employee can't tell whether others have done the task, or how the trial came out" {
  set_time_limit(5m)
  two_worlds.run(with_server, worlds => {
    desk = open_desk(even_teams(12, 2))
    id = desk.post(Draft { wait_seconds: 5, trial_percent: 100 }).text_at("id")
    outsiders = [signed_in("employee", "t0-0"), anonymous()]
    wait(1s)
    keen = deliveries(desk, id).filter(row => row.wording == "urgent" and row.employee != "t0-0")
    records = keen.map(row => Done(row.employee, server_time()))
    _ = worlds.secretly(owner: desk.author, outsiders, () => desk.upload(id, records))
    wait(10s)
    worlds.also_get(["/inboxes/t0-0?limit=1", "/inboxes/t0-1"])
  })
}

test "an employee can't tell who else has been reminded" {
  set_time_limit(5m)
  two_worlds.run(with_server, worlds => {
    desk = open_desk(even_teams(2, 1))
    ids = List.filled_by(2, _ => desk.post(Draft { wait_seconds: 1 }).text_at("id"))
    outsiders = [signed_in("employee", "t0-0"), anonymous()]
    _ = desk.upload(ids[0], [Done("t0-0", server_time())])
    wait(2s)
    _ = worlds.secretly(owner: desk.author, outsiders, () => desk.remind(ids[0], server_time(), 0))
    wait(1s)
    worlds.also_get(["/inboxes/t0-0?limit=1", "/inboxes/t1-0"])
  })
}

test "an employee can't tell who else is on the roster, or has got a notice" {
  set_time_limit(5m)
  two_worlds.run(with_server, worlds => {
    desk = open_desk(even_teams(2, 1))
    _ = desk.post(Draft { wait_seconds: 5 })
    outsiders = [signed_in("employee", "t0-0"), anonymous()]
    _ = worlds.secretly(owner: desk.author, outsiders, () => put_roster(even_teams(3, 2)))
    wait(10s)
    worlds.also_get(["/inboxes/t0-0?limit=1", "/inboxes/t0-1", "/inboxes/t2-0"])
  })
}

test "an inbox's next page carries on, though the notice that it would begin with is removed" {
  removed = each(0, 1)
  with_server(() => {
    desk = open_desk(even_teams(2, 1))
    ids = List.filled_by(3, _ => desk.post(Draft {}).text_at("id"))
    owner = signed_in("employee", "t0-0")
    next = owner.get("/inboxes/t0-0?limit={2 - removed}").text_at("next")
    wait(25h)
    expect owner.get("/inboxes/t0-0?from={next}").text_at("items.0.notice") == ids[removed]
    expect admin().delete("/notices/{ids[removed]}").status() == 204

    rest = owner.get("/inboxes/t0-0?from={next}")
    expect rest.int_at("items.size") == removed
    expect removed == 0 or rest.text_at("items.0.notice") == ids[0]
  })
}

// The notices in an inbox, which have to be the same when it's read one at a time.
fn notices_in(portal: TestClient, employee: Str) -> List<Text> {
  whole = all_pages<Message>(portal, "/inboxes/{employee}?limit=100")
  expect all_pages<Message>(portal, "/inboxes/{employee}?limit=1").flat_map(page => page)
    == whole[0]
  whole[0].map(item => item.notice)
}

test "an inbox is in order of each message's latest delivery or reminder" {
  with_server(() => {
    Trial { desk, id: a, outside, .. } =
      start_trial(draft: Draft { wait_seconds: 7 * 86_400, send_by: :after(200h) })
    b = desk.post(Draft { trial_percent: 30 }).text_at("id")
    in_second = deliveries(desk, b).map(row => row.employee)
    (gus, portal) = (outside.filter(person => not in_second.has(person))[0], signed_in("portal"))
    wait(169h)
    expect notices_in(portal, gus) == [a, b]

    _ = desk.remind(b, server_time() + 24h)
    wait(25h)
    expect notices_in(portal, gus) == [b, a]
  })
}

test "of messages that arrived at the same moment, the later posted comes first" {
  var state = State {}
  state.staff.insert("ann", Employee { team: "red", site: "north" })
  ids = ["1", "2", "3"].map(digit => digit.repeat(32))
  for id in ids {
    state.notices.insert(id, sample_notice())
    state.deliveries.insert((id, "ann"), Delivery { team: "red", wording: 0, at: posted })
  }

  first = inbox(state, "ann", Wanted { limit: 1 })
  rest = inbox(state, "ann", Wanted { from: first.next else panic("there's no second page") })
  expect (first.items + rest.items).map(item => item.notice) == ids.reversed()
}

type Which = Int where 0 <= it < 4
type Meanwhile = turn_page | remind(Which) | remove(Which) | post
type Meanwhiles = List<Meanwhile> where it.size <= 10

fn page_through(steps: [Meanwhile]) {
  with_server(() => {
    (desk, portal) = (open_desk(even_teams(2, 1)), signed_in("portal"))
    ids = List.filled_by(
      4,
      _ => desk.post(Draft { wait_seconds: 1, send_by: :after(62s) }).text_at("id"),
    )
    wait(63s)

    // `ahead` has the messages that haven't been shown, and haven't moved or gone.
    var ahead = ids.reversed(), page = portal.get("/inboxes/t0-0?limit=1")
    expect page.text_at("items.0.notice") == ahead.remove(0)
    for step in steps + List.filled(3, Meanwhile.turn_page) {
      match step {
        :turn_page => if page.json_at("next") != "null" {
          page = portal.get("/inboxes/t0-0?limit=1&from={page.text_at("next")}")
          expect page.int_at("items.size") == min(ahead.size, 1)
          if not ahead.is_empty() { expect page.text_at("items.0.notice") == ahead.remove(0) }
        }
        :remind(which) => _ = desk.remind(ids[which], server_time(), 0)
        :remove(which) => _ = admin().delete("/notices/{ids[which]}")
        :post => _ = desk.post(Draft {})
      }

      if step is :remind(which) | :remove(which) { ahead.retain(id => id != ids[which]) }
      wait(1s)
    }

    expect ahead.is_empty() and page.json_at("next") == "null"
  })
}

test "paging repeats nothing, and only misses what's removed or reminded meanwhile" (
  steps: Meanwhiles,
) {
  set_time_limit(5m)
  page_through(steps)
}

test "paging keeps its place when the message at the cursor is reminded" {
  page_through([:remind(2), :turn_page, :remind(1), :remind(3)])
}
