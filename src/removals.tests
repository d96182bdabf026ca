import server/scenarios { kill, set_disk_fault, start, wait }
import ./scenes {
  Done, Draft, ServiceDesk, admin, deliveries, even_teams, open_desk, server_time, signed_in,
  with_server,
}

with scenarios

fn is_still_open(id: Str) -> Bool {
  reply = admin().delete("/notices/{id}")
  reply.status() == 409 and reply.text_at("error") == "still_open"
}

fn is_gone(desk: ServiceDesk, id: Str) -> Bool {
  replies = ["", "/teams", "/deliveries"].map(part => desk.author.get("/notices/{id}{part}"))
    + [desk.upload(id, []), desk.withdraw(id, []), admin().delete("/notices/{id}")]
  replies.all(reply => reply.status() == 404)
}

// All that the desk is shown of a notice.
fn shown(desk: ServiceDesk, id: Str) -> List<Text> {
  ["", "/teams", "/deliveries"].map(part => desk.author.get("/notices/{id}{part}").body)
}

test "a notice can be removed after its final date, and goes whole and alone" {
  with_server(() => {
    teams = even_teams(20, 4)
    (desk, portal) = (open_desk(teams), signed_in("portal"))
    (id, other) = (desk.post(Draft {}).text_at("id"), desk.post(Draft {}).text_at("id"))
    expect is_still_open(id)
    wait(61m)
    expect is_still_open(id)
    for notice in [id, other] { _ = desk.upload(notice, [Done("t0-0", server_time())]) }
    wait(23h)

    people = teams.flat_map(team => team.members)
    other_before = shown(desk, other)
    messages = people.map(person => portal.get("/inboxes/{person}").json_at("items.0"))
    expect admin().delete("/notices/{id}").status() == 204
    for _ in 0..2 {
      expect is_gone(desk, id) and shown(desk, other) == other_before
      expect desk.author.get("/notices").int_at("items.size") == 1
      for at, person in people {
        expect portal.get("/inboxes/{person}").json_at("items") == "[{messages[at]}]"
      }

      kill()
      start([])
    }
  })
}

test "a notice whose sending is stuck can't be removed, even after its final date" {
  with_server(() => {
    desk = open_desk(even_teams(20, 4))
    id = desk.post(Draft { send_in: 62m }).text_at("id")
    set_disk_fault(:full)
    wait(61m + 5s)
    expect is_still_open(id)
    wait(5m)
    expect is_still_open(id)

    set_disk_fault(:ok)
    wait(65s)
    expect deliveries(desk, id).size == 80 and admin().delete("/notices/{id}").status() == 204
  })
}
