import server/scenarios { wait }
import ./scenes {
  ServiceDesk, Team, Trial, complete_group, deliveries, even_teams, put_roster, records_for_group,
  server_time, six_set_trial, with_server,
}

with scenarios

fn wording_of(desk: ServiceDesk, id: Str, employee: Str) -> Text? {
  deliveries(desk, id).first_where(row => row.employee == employee)?.wording
}

// Whether everyone has the notice, in the same wording as the rest of their team on this roster.
fn roster_agrees(desk: ServiceDesk, id: Str, teams: [Team]) -> Bool {
  wordings = Map.of(deliveries(desk, id), row => (row.employee, row.wording))
  teams.all(team => team.members.all(member => {
    wordings.has(member) and wordings.get(member) == wordings.get(team.members[0])
  }))
}

test "a newcomer to a renamed team gets their teammates' wording, before or after the verdict" {
  (elapsed, takes_another_name) = (each(0s, 2h), each(false, true))
  with_server(() => {
    Trial { desk, id, .. } = six_set_trial()
    wait(elapsed)

    // The second roster brings newcomers to the first one's newcomers, too.
    for size in [3, 6] {
      var teams = even_teams(24, size)
      for at, edit team in teams {
        team.name = if takes_another_name { "t{(at + size) % 24}" } else { "new-{size}-{at}" }
      }

      _ = put_roster(teams)
      wait(61m)
      expect roster_agrees(desk, id, teams)
    }
  })
}

test "after the verdict, a renamed team stays together however much it grows" {
  with_server(() => {
    Trial { desk, id, .. } = six_set_trial()
    wait(61m)
    var teams = even_teams(24, 5)
    for edit team in teams { team.name = "new-{team.name}" }
    _ = put_roster(teams)
    wait(5s)
    expect roster_agrees(desk, id, teams)
  })
}

test "someone who moves out of a trial only brings its wording to a team that they're half of" {
  (waiting, expected) = each((1, "urgent"), (2, "plain"))
  with_server(() => {
    Trial { desk, id, outside, .. } = six_set_trial()
    mover = records_for_group(desk, id, "urgent", server_time())[0].employee
    _ = put_roster([Team { name: "new", members: outside[..waiting] + [mover] }])
    wait(61m)
    expect wording_of(desk, id, mover) == "urgent"
    expect outside[..waiting].all(employee => wording_of(desk, id, employee) == expected)
  })
}

test "a newcomer gets the wording that most of their team has, and not a lone mover's" {
  ((most, lone), takes_movers_name) =
    (each(("plain", "urgent"), ("urgent", "plain")), each(false, true))
  with_server(() => {
    Trial { desk, id, .. } = six_set_trial()
    in_trial = deliveries(desk, id)
    teammates = in_trial.filter(row => row.wording == most).last_items(2).map(row => row.employee)
    mover = in_trial.filter(row => row.wording == lone)[0]
    name = if takes_movers_name { mover.team } else { "renamed" }
    _ = put_roster([Team { name, members: teammates + [mover.employee, "newcomer"] }])
    wait(61m)
    expect wording_of(desk, id, "newcomer") == most
  })
}

test "a team that's waiting gets the verdict's wording if its movers are evenly split" {
  sent = each("plain", "urgent")
  with_server(() => {
    Trial { desk, id, .. } = six_set_trial()
    complete_group(desk, id, sent, server_time())
    movers = ["plain", "urgent"].map(
      wording => records_for_group(desk, id, wording, server_time())[0].employee
    )
    _ = put_roster([Team { name: "new", members: movers + ["ann", "bo"] }])
    wait(61m)
    expect wording_of(desk, id, "ann") == sent and wording_of(desk, id, "bo") == sent
  })
}
