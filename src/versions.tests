import tasks
import server/scenarios { wait }
import ./scenes {
  Done, Draft, ServiceDesk, Team, Trial, deliveries, even_teams, inbox_of, put_roster, server_time,
  signed_in, start_trial, two_sites, with_server,
}

with scenarios

fn bodies(people: [Text]) -> List<Text> {
  portal = signed_in("portal")
  people.map(person => inbox_of(person, portal)[0].body)
}

// The first team that got this wording.
fn team_with(desk: ServiceDesk, id: Str, wording: Str) -> Team {
  name = deliveries(desk, id).filter(row => row.wording == wording)[0].team
  two_sites().filter(team => team.name == name)[0]
}

fn correct_both(desk: ServiceDesk, id: Str) {
  for label in ["plain", "urgent"] { _ = desk.correct(id, label, body: "{label} mended") }
}

test "a newcomer gets their teammates' text, even if the team is renamed" {
  (wording, elapsed, is_renamed) = (each("plain", "urgent"), each(0s, 2h), each(false, true))
  with_server(() => {
    Trial { desk, id, .. } = start_trial()
    var team = team_with(desk, id, wording)
    wait(elapsed)
    correct_both(desk, id)
    if is_renamed { team.name = "renamed" }
    team.members.push("newcomer")
    _ = put_roster([team])
    wait(61m)
    expect bodies(team.members) == List.filled(5, "{wording} body")
  })
}

test "a trial team keeps to one text, though it more than doubles during the trial" {
  with_server(() => {
    Trial { desk, id, .. } = start_trial()
    var team = team_with(desk, id, "plain")
    correct_both(desk, id)
    team.members += List.filled_by(5, at => "new-{at}")
    _ = put_roster([team])
    wait(61m)
    expect bodies(team.members) == List.filled(9, "plain body")
  })
}

test "someone whose record is withdrawn gets their teammates' text, or else the latest" {
  with_server(() => {
    Trial { desk, id, outside, .. } = start_trial()
    left_out = outside[..5]  // a whole team, and one of the next
    _ = desk.upload(id, left_out.map(person => Done(person, server_time())))
    _ = desk.correct(id, "plain", body: "First")
    wait(61m)
    _ = desk.correct(id, "plain", body: "Second")
    _ = desk.withdraw(id, left_out)
    wait(1s)
    expect bodies(outside[..8]) == List<Text>.filled(4, "Second") + List<Text>.filled(4, "First")
  })
}

test "a team gets the latest text once everyone who had an earlier one has left it" {
  with_server(() => {
    Trial { desk, id, .. } = start_trial()
    team = team_with(desk, id, "urgent")
    correct_both(desk, id)
    _ = put_roster([Team { ..team, members: ["newcomer"] }])
    wait(61m)
    expect bodies(["newcomer"]) == ["urgent mended"]
  })
}

test "someone who moves out of a trial only brings its typo to a team that they're half of" {
  (waiting, expected) = each((1, "plain body"), (2, "plain mended"))
  with_server(() => {
    Trial { desk, id, outside, .. } = start_trial()
    mover = team_with(desk, id, "plain").members[0]
    correct_both(desk, id)
    _ = put_roster([Team { name: "new", members: outside[..waiting] + [mover] }])
    wait(61m)
    expect bodies(outside[..waiting]) == List<Text>.filled(waiting, expected)
    expect bodies([mover]) == ["plain body"]
  })
}

test "after the verdict, one person who moves brings their wording and its typo to a large team" {
  with_server(() => {
    var teams = even_teams(40, 3)
    Trial { desk, id, .. } = start_trial(teams)
    wait(61m)
    expect desk.author.get("/notices/{id}").text_at("verdict.sent") == "plain"
    correct_both(desk, id)

    mover = deliveries(desk, id).filter(row => row.wording == "urgent")[0].employee
    for edit team in teams { team.members.retain(member => member != mover) }
    hires = List.filled_by(50, at => "new-{at}")
    teams.push(Team { name: "large", members: hires + [mover] })
    teams.push(Team { name: "small", members: ["ann", "bo"] })
    _ = put_roster(teams)
    wait(1s)
    expect bodies(hires) == List.filled(50, "urgent body")
    expect bodies(["ann", "bo"]) == List.filled(2, "plain mended")
  })
}

test "a newcomer to a mixed team gets the commonest text, and the newest on a tie" {
  (with_typo, expected) = each((1, "First"), (2, "First"), (3, "plain body"))
  with_server(() => {
    Trial { desk, id, outside, .. } = start_trial()
    movers =
      team_with(desk, id, "plain").members[..with_typo] + team_with(desk, id, "urgent").members[..2]
    _ = desk.correct(id, "plain", body: "First")
    wait(61m)
    _ = desk.correct(id, "plain", body: "Second")
    _ = put_roster([Team { name: "new", members: movers + outside[..2] + ["newcomer"] }])
    wait(1s)
    expect bodies(["newcomer"]) == [expected]
  })
}

test "a correction, a roster and the verdict may all come at once, and split no team" {
  set_time_limit(5m)
  with_server(() => {
    Trial { desk, id, ends, .. } = start_trial(even_teams(4, 1), Draft { wait_seconds: 2 })
    simulate(only: [], () => {
      wait(ends - server_time())
      _ = tasks.all(
        () => desk.correct(id, "plain", body: "Mended"),
        () => put_roster(even_teams(4, 2)),
      )
      wait(5s)
    })

    for team in even_teams(4, 2) { expect Set.of(bodies(team.members)).size == 1 }
  })
}
