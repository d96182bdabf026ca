import server/scenarios { anonymous }
import ./scenes {
  Done, Team, Trial, admin, even_teams, people, put_roster, server_time, start_trial, with_server,
}

with scenarios

test "an admin uploads the roster, and a stranger can't" {
  with_server(() => {
    expect put_roster(even_teams(3, 2)).body == `{"teams":3,"people":6}`
    expect anonymous().put("/roster", `{"teams":[]}`).status() == 401
  })
}

test "a roster lists each team and each person once" {
  with_server(() => {
    red = Team { name: "red", members: ["ann"] }
    expect put_roster([red, Team { ..red, members: ["bo"] }]).text_at("error") == "repeated_team"
    expect put_roster([red, Team { ..red, name: "blue" }]).text_at("error") == "repeated_employee"
  })
}

test "an empty roster, an empty team and an id that no path could hold are refused" {
  with_server(() => {
    expect put_roster([]).text_at("error") == "roster_size"
    expect put_roster(even_teams(1, 0)).text_at("field") == "teams[0].members"
    for id in ["", "..", "a/b", "a b", "a".repeat(101)] {
      reply = put_roster([Team { name: "red", members: [id] }])
      expect reply.status() == 400 and reply.text_at("field") == "teams[0].members[0]"
    }
  })
}

test "a new roster replaces the old one" {
  with_server(() => {
    _ = put_roster(even_teams(3, 3))
    _ = put_roster(even_teams(2, 2))
    expect admin().get("/roster").json_at("teams") == json.encode(even_teams(2, 2))
  })
}

test "names and ids are compared exactly" {
  with_server(() => {
    teams = [Team { name: "red", members: ["Ann"] }, Team { name: "Red", members: ["ann"] }]
    expect put_roster(teams).body == `{"teams":2,"people":2}`

    Trial { desk, id, .. } = start_trial(teams)
    receipt = desk.upload(id, [Done("Ann", server_time()), Done("ANN", server_time())])
    expect receipt.int_at("recorded") == 1
    expect receipt.json_at("rejected") == `[{"index":1,"reason":"unknown_employee"}]`
    expect people(desk, id).map(person => "{person.employee} {person.status}")
      == ["Ann done", "ann not_done"]
  })
}

test "a roster of 20,001 people is refused, and the old one stays" {
  with_server(() => {
    _ = put_roster(even_teams(2, 1))
    refused = put_roster(even_teams(3, 6_667))
    expect refused.status() == 400 and refused.text_at("error") == "roster_size"
    expect admin().get("/roster").json_at("teams") == json.encode(even_teams(2, 1))
  })
}
