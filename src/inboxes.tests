import server/scenarios
import ./scenes {
  Draft, admin, deliveries, even_teams, open_desk, put_roster, signed_in, with_server,
}

with scenarios

test "an inbox has its owner's wording, and is empty for those who aren't in the trial" {
  with_server(() => {
    teams = even_teams(4, 2)
    desk = open_desk(teams)
    sent = deliveries(desk, desk.post(Draft {}).text_at("id"))
    expect sent.size == 4

    portal = signed_in("portal")
    for employee in teams.flat_map(team => team.members) {
      inbox = portal.get("/inboxes/{employee}")
      if sent.first_where(row => row.employee == employee) is some(row) {
        expect inbox.int_at("items.size") == 1
        expect inbox.text_at("items.0.subject") == "{row.wording} subject"
        expect inbox.text_at("items.0.body") == "{row.wording} body"
      } else {
        expect inbox.int_at("items.size") == 0
      }
    }

    expect portal.get("/inboxes/nobody").status() == 404
  })
}

test "an employee reads their own inbox, newest first, and nobody else's" {
  with_server(() => {
    desk = open_desk(even_teams(2, 2))
    (older, newer) = (desk.post(Draft {}).text_at("id"), desk.post(Draft {}).text_at("id"))
    owner = signed_in("employee", "t0-0")
    inbox = owner.get("/inboxes/t0-0")
    expect inbox.text_at("items.0.notice") == newer and inbox.text_at("items.1.notice") == older

    for other in [signed_in("employee", "t0-1"), signed_in("author", "t0-0"), admin()] {
      expect other.get("/inboxes/t0-0").status() == 403
    }

    expect owner.get("/inboxes/nobody").status() == 403
  })
}

test "an employee's token only works while they're on the roster" {
  with_server(() => {
    _ = put_roster(even_teams(2, 1))
    leaver = signed_in("employee", "t1-0")
    _ = put_roster(even_teams(1, 1))
    expect leaver.get("/inboxes/t1-0").status() == 401
    _ = put_roster(even_teams(2, 1))
    expect leaver.get("/inboxes/t1-0").status() == 200
  })
}
