import server/scenarios { wait }
import ./scenes {
  Done, ServiceDesk, Trial, admin, all_pages, people, put_roster, server_time, start_trial,
  two_sites, with_server,
}

with scenarios

fn ids(desk: ServiceDesk, id: Str, filter: Str) -> List<Text> {
  people(desk, id, filter).map(person => person.employee)
}

// How many are done, left out, not done and unsent.
fn counts(desk: ServiceDesk, id: Str, filter: Str = "") -> List<Int> {
  ["done", "left_out", "not_done", "unsent"].map(
    status => ids(desk, id, "status={status}&{filter}").size
  )
}

test "the desk sees who's outstanding, during the wait and after the verdict" {
  with_server(() => {
    Trial { desk, id, inside, outside, .. } = start_trial()
    (ann, bo, done_at) = (outside[0], inside[0], server_time())
    _ = desk.upload(id, [Done(ann, done_at), Done(bo, done_at)])
    expect counts(desk, id) == [1, 1, 23, 55]

    wait(61m)
    expect counts(desk, id) == [1, 1, 78, 0]
    expect ids(desk, id, "status=left_out") == [ann] and ids(desk, id, "status=done") == [bo]
    expect people(desk, id).all(person => {
      person.completed_at == if [ann, bo].has(person.employee) { done_at } else { none }
    })

    expect desk.author.get("/notices/{id}/people?status=not_done").json_at("items.0.completed_at")
      == "null"
  })
}

test "people are listed by id from today's roster, and filters combine" {
  with_server(() => {
    Trial { desk, id, .. } = start_trial()
    wait(25h)
    _ = desk.upload(id, [Done("t0-0", server_time()), Done("t19-0", server_time())])

    // One person moves from Leeds to York, one leaves, and one joins too late for the notice.
    var teams = two_sites()
    teams[0].members = ["t0-1", "t0-2", "new"]
    teams[19].members.push("t0-0")
    _ = put_roster(teams)

    expect ids(desk, id, "") == teams.flat_map(team => team.members).sorted()
    expect people(desk, id).all(person => teams.any(team => {
      team.name == person.team and team.site == person.site and team.members.has(person.employee)
    }))

    expect ids(desk, id, "team=t0") == ["new", "t0-1", "t0-2"]
    expect ids(desk, id, "site=York").size == 41
    expect ids(desk, id, "status=unsent&site=Leeds") == ["new"]
    expect ids(desk, id, "status=done&team=t19&site=York") == ["t0-0", "t19-0"]
    expect ids(desk, id, "status=&team=&site=").size == 80
    for filter in ["team=t0&site=York", "team=t", "site=york", "team={"x".repeat(101)}"] {
      expect ids(desk, id, filter).is_empty()
    }
  })
}

test "a filtered list comes in full pages" {
  with_server(() => {
    Trial { desk, id, inside, .. } = start_trial()
    pages = all_pages<scenes.Person>(desk.author, "/notices/{id}/people?status=not_done&limit=8")
    expect pages.map(page => page.size) == [8, 8, 8]
    expect pages.flat_map(page => page.map(person => person.employee)) == inside
  })
}

fn progress(desk: ServiceDesk, id: Str, query: Str) -> List<Progress> {
  all_pages<Progress>(desk.author, "/notices/{id}/progress?{query}").flat_map(page => page)
}

fn Progress.counts(self) -> List<Int> { [@done, @left_out, @not_done, @unsent] }

test "progress counts each status by site and by team" {
  with_server(() => {
    Trial { desk, id, inside, outside, .. } = start_trial()
    _ = desk.upload(id, [outside[0], outside[1], inside[0]].map(one => Done(one, server_time())))
    for elapsed in [0s, 61m] {
      wait(elapsed)
      sites = progress(desk, id, "by=site")
      expect sites.map(site => (site.name, site.counts().sum())) == [("Leeds", 40), ("York", 40)]
      for site in sites { expect site.counts() == counts(desk, id, "site={site.name}") }

      teams = progress(desk, id, "by=team")
      expect teams.map(team => team.name) == two_sites().map(team => team.name).sorted()
      for team in teams { expect team.counts() == counts(desk, id, "team={team.name}") }
    }
  })
}

test "progress is paged by today's names, whatever is in them" {
  with_server(() => {
    Trial { desk, id, .. } = start_trial()
    var teams = two_sites()
    for at, edit team in teams { team.name = "R&D #{at} + 100% café" }
    _ = put_roster(teams)
    pages = all_pages<Progress>(desk.author, "/notices/{id}/progress?by=team&limit=8")
    expect pages.map(page => page.size) == [8, 8, 4]
    expect pages.flat_map(page => page.map(team => team.name))
      == teams.map(team => team.name).sorted()
    expect desk.author.get("/notices/{id}/progress?by=site&from=nonsense").int_at("items.size") == 2
  })
}

test "an unknown status or grouping is refused, and an unknown notice isn't found" {
  with_server(() => {
    id = start_trial().id
    for list in ["people?status=late", "progress?by=floor", "progress?by=", "progress"] {
      expect admin().get("/notices/{id}/{list}").status() == 400
    }

    for list in ["people", "progress?by=team"] {
      expect admin().get("/notices/unknown/{list}").status() == 404
    }
  })
}
