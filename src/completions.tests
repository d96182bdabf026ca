import tasks
import server/scenarios
import ./scenes {
  Done, Draft, deliveries, even_teams, open_desk, put_roster, server_time, signed_in, with_server,
}

with scenarios

test "good records are saved, and each bad one is reported" {
  with_server(() => {
    desk = open_desk(even_teams(2, 1))
    (id, now) = (desk.post(Draft {}).text_at("id"), server_time())
    receipt = desk.upload(id, [Done("stranger", now), Done("t0-0", now), Done("t1-0", now + 1h)])
    expect receipt.int_at("recorded") == 1
    expect receipt.json_at("rejected")
      == `[{"index":0,"reason":"unknown_employee"},{"index":2,"reason":"in_the_future"}]`

    expect deliveries(desk, id).map(row => row.completed_at) == [some(now), none]
    portal = signed_in("portal")
    expect portal.get("/inboxes/t0-0").json_at("items.0.is_done") == "true"
    expect portal.get("/inboxes/t1-0").json_at("items.0.is_done") == "false"
  })
}

test "the earliest record is kept, in whatever order technicians upload them" {
  with_server(() => {
    desk = open_desk(even_teams(2, 1))
    (id, now) = (desk.post(Draft {}).text_at("id"), server_time())
    _ = simulate(only: [], () => tasks.map_index(3, age => desk.upload(id, [
      Done("t0-0", now - 1h * age),
    ])))

    expect deliveries(desk, id)[0].completed_at == now - 2h
    expect desk.upload(id, [Done("t0-0", now - 2h), Done("t0-0", now)]).int_at("already_known") == 2
  })
}

test "a record is taken for someone who left after they got the notice" {
  with_server(() => {
    desk = open_desk(even_teams(2, 1))
    id = desk.post(Draft {}).text_at("id")
    _ = put_roster(even_teams(1, 1))
    expect desk.upload(id, [Done("t1-0", server_time())]).int_at("recorded") == 1
  })
}

test "records need a notice" {
  with_server(() => {
    expect open_desk(even_teams(2, 1)).upload("missing", []).status() == 404
  })
}

test "an export's date for never isn't a completion" {
  with_server(() => {
    desk = open_desk(even_teams(2, 1))
    id = desk.post(Draft {}).text_at("id")
    for seconds in [0, 8 * 3_600, -62_135_596_800] {
      receipt = desk.upload(id, [Done("t0-0", Moment.from_seconds(seconds))])
      expect receipt.text_at("rejected.0.reason") == "placeholder_date"
    }
  })
}
