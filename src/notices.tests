import server/scenarios { day, kill, start }
import ./scenes {
  Draft, Team, Trial, all_pages, deliveries, even_teams, open_desk, start_trial, with_server,
}

with scenarios

test "a new notice goes to whole teams, equally many for each wording, and survives a crash" {
  with_server(() => {
    desk = open_desk(even_teams(20, 3))
    id = desk.post(Draft { labels: ["plain", "urgent", "kind"], trial_percent: 30 }).text_at("id")
    kill()
    start([])

    sent = deliveries(desk, id)
    expect sent.size == 18 and desk.author.get("/notices/{id}").int_at("delivered") == 18
    for _, group in sent.group_by(row => row.wording) { expect group.size == 6 }
    for _, team in sent.group_by(row => row.team) {
      expect team.size == 3 and team.all(row => row.wording == team[0].wording)
    }

    expect desk.technician.get("/notices/{id}/teams").int_at("items.size") == 6
  })
}

test "a post's report shows its sets, how many it takes to convince, and who has it" {
  with_server(() => {
    desk = open_desk(even_teams(40, 3))
    counts = ["sets", "sets_needed", "delivered"]
    two = desk.post(Draft {})
    expect counts.map(count => two.int_at(count)) == [6, 6, 36]
    three = desk.post(Draft { labels: ["a", "b", "c"] })
    expect counts.map(count => three.int_at(count)) == [4, 7, 36]
  })
}

test "a trial takes 1 to 100 percent of the teams, and at most eight wordings" {
  with_server(() => {
    desk = open_desk(even_teams(40, 3))
    for (draft, field) in [
      (Draft { trial_percent: 0 }, "trial_percent"),
      (Draft { trial_percent: 101 }, "trial_percent"),
      (Draft { labels: List.filled_by(9, at => "w{at}") }, "wordings"),
    ] {
      refused = desk.post(draft)
      expect refused.status() == 400 and refused.text_at("field") == field
    }

    expect desk.author.get("/notices").int_at("items.size") == 0
  })
}

test "a waiting period has to end in time for the final sending date" {
  with_server(() => {
    desk = open_desk(even_teams(2, 1))
    for late in [
      Draft { wait_seconds: 3_600, send_by: :after(1h) },
      Draft { send_by: :after(day * -1) },
      Draft { wait_seconds: Int.max_value() },
    ] {
      expect desk.post(late).text_at("error") == "no_time_to_send"
    }

    expect desk.post(Draft { wait_seconds: 0 }).text_at("field") == "wait_seconds"
    expect desk.post(Draft { wait_seconds: 3_600, send_by: :after(62m) }).status() == 201
  })
}

test "a trial needs several wordings with their own labels, and a team for each" {
  with_server(() => {
    desk = open_desk(even_teams(2, 1))
    expect desk.post(Draft { labels: ["a"] }).text_at("field") == "wordings"
    expect desk.post(Draft { labels: ["a", "a"] }).text_at("field") == "wordings"
    expect desk.post(Draft { labels: ["a", "b", "c"] }).text_at("error") == "too_few_teams"
    expect desk.author.get("/notices").int_at("items.size") == 0
  })
}

test "a trial is refused if no teams are close enough in size to be compared" {
  with_server(() => {
    desk = open_desk(even_teams(1, 3) + [Team { name: "solo", members: ["ann"] }])
    expect desk.post(Draft {}).text_at("error") == "too_few_teams"
  })
}

test "a chain of shops, each with one large team and one small, gets a full trial" {
  with_server(() => {
    teams = List.filled_by(80, at => Team {
      name: "t{at}",
      site: "shop {at / 2}",
      members: List.filled_by(if at % 2 == 0 { 10 } else { 2 }, member => "t{at}-{member}"),
    })

    posted = open_desk(teams).post(Draft { trial_percent: 30 })
    expect posted.status() == 201 and posted.int_at("sets") == 12
  })
}

test "notices are listed newest first, a page at a time" {
  with_server(() => {
    desk = open_desk(even_teams(2, 1))
    (older, newer) = (desk.post(Draft {}).text_at("id"), desk.post(Draft {}).text_at("id"))
    first = desk.author.get("/notices?limit=1")
    last = desk.author.get("/notices?limit=1&from={first.text_at("next")}")
    expect first.text_at("items.0.id") == newer and last.text_at("items.0.id") == older
    expect last.json_at("next") == "null"
  })
}

test "a trial's teams and deliveries come in pages that add up to the whole list" {
  with_server(() => {
    Trial { desk, id, .. } = start_trial(even_teams(40, 3))
    for (list, limit, sizes) in [("teams", 5, [5, 5, 2]), ("deliveries", 15, [15, 15, 6])] {
      path = "/notices/{id}/{list}"
      pages = all_pages<json.Tree>(desk.author, "{path}?limit={limit}")
      expect pages.map(page => page.size) == sizes
      expect json.encode(pages.flat_map(page => page)) == desk.author.get(path).json_at("items")
      for refused in [0, 1_001] {
        expect desk.author.get("{path}?limit={refused}").status() == 400
      }
    }
  })
}
