import tasks
import server/scenarios { Reply, kill, set_disk_fault, start, wait }
import ./samples { sample_notice }
import ./scenes {
  Content, Done, Draft, ServiceDesk, Team, Trial, admin, deliveries, even_teams, inbox_of,
  open_desk, put_roster, server_time, signed_in, start_trial, two_sites, with_server,
}

with scenarios

// It has 48 people in six sets, and 112 outside.
fn lunch_trial() -> Trial {
  start_trial(two_sites(40), Draft { labels: ["plain", "lunch"] })
}

const plain = Content("plain subject", "plain body")
const lunch = Content("lunch subject", "lunch body")

fn wordings_in(report: Reply) -> List<Content> {
  json.try_decode<List<Content>>(report.json_at("wordings")) else panic("unreadable wordings")
}

fn reported(desk: ServiceDesk, id: Str) -> List<Content> {
  wordings_in(desk.author.get("/notices/{id}"))
}

fn delivered(desk: ServiceDesk, id: Str) -> Int {
  desk.author.get("/notices/{id}").int_at("delivered")
}

test "a correction sends nothing, and the rest of the staff get it after the verdict" {
  with_server(() => {
    Trial { desk, id, outside, .. } = lunch_trial()
    (gus, mended) = (outside[0], "Please install the update.")
    reply = desk.correct(id, "plain", body: mended)
    expect reply.status() == 200 and reply.int_at("delivered") == 48
    expect wordings_in(reply) == [Content(plain.subject, mended), lunch]
    wait(59m)
    expect delivered(desk, id) == 48 and inbox_of(gus).is_empty()
    wait(2m)
    expect delivered(desk, id) == 160 and inbox_of(gus) == [Content(plain.subject, mended)]
  })
}

test "a corrected wording only goes out if it wins" {
  lunch_wins = each(true, false)
  with_server(() => {
    Trial { desk, id, outside, .. } = lunch_trial()
    _ = desk.correct(id, "lunch", "A", "B")
    wait(1s)
    keen = deliveries(desk, id).filter(row => row.wording == "lunch")
    expect keen.size == 24
    if lunch_wins {
      _ = desk.upload(id, keen.map(row => Done(row.employee, server_time())))
    }

    wait(61m)
    if lunch_wins {
      report = desk.author.get("/notices/{id}")
      expect report.text_at("verdict.winner") == "lunch"
      expect report.json_at("verdict.groups.1.p_value") == "0.03125"
    }

    expect inbox_of(outside[0]) == [if lunch_wins { Content("A", "B") } else { plain }]
  })
}

test "a correction after the verdict leaves it as it is, and reaches a new team" {
  with_server(() => {
    Trial { desk, id, outside, .. } = lunch_trial()
    wait(61m)
    verdict = desk.author.get("/notices/{id}").json_at("verdict")
    reply = desk.correct(id, "plain", body: "Mended")
    expect reply.json_at("verdict") == verdict and reply.int_at("delivered") == 160

    _ = put_roster(two_sites(40) + [Team { name: "new", members: ["ann", "bo"] }])
    wait(1s)
    expect delivered(desk, id) == 162 and inbox_of(outside[0]) == [plain]
    for hire in ["ann", "bo"] { expect inbox_of(hire) == [Content(plain.subject, "Mended")] }
  })
}

test "a message keeps the text that it came with, even when it's reminded" {
  with_server(() => {
    Trial { desk, id, ends, outside, .. } = lunch_trial()
    ann = deliveries(desk, id).filter(row => row.wording == "plain")[0].employee
    _ = desk.remind(id, ends + 1h, 0)
    _ = desk.correct(id, "plain", "A", "B")
    expect inbox_of(ann) == [plain]
    wait(61m)
    _ = desk.correct(id, "plain", "C", "D")
    wait(1h)
    expect desk.author.get("/notices/{id}").int_at("reminders.0.reminded") == 160
    expect inbox_of(ann) == [plain] and inbox_of(outside[0]) == [Content("A", "B")]
  })
}

test "a correction changes just the text that it gives, in its own notice's report" {
  with_server(() => {
    Trial { desk, id, .. } = lunch_trial()
    other = desk.post(Draft { labels: ["plain", "lunch"], trial_percent: 50 }).text_at("id")
    before = desk.author.get("/notices/{id}").body
    reply = desk.correct(id, "plain", body: "Mended")
    expect reply.status() == 200 and reply.body == before.replace("plain body", "Mended")
    expect desk.author.get("/notices/{id}").body == reply.body
    expect reported(desk, other) == [plain, lunch]

    _ = desk.author.post("/notices/{id}/corrections", `{"label":"lunch","subject":"A","body":null}`)
    expect reported(desk, id) == [Content(plain.subject, "Mended"), Content("A", lunch.body)]
  })
}

test "corrections build on each other, and survive a crash" {
  with_server(() => {
    Trial { desk, id, outside, .. } = lunch_trial()
    _ = desk.correct(id, "plain", subject: "A")
    _ = desk.correct(id, "plain", body: "B")
    _ = desk.correct(id, "plain", subject: "C")
    kill()
    start([])
    expect reported(desk, id) == [Content("C", "B"), lunch]
    wait(61m)
    expect inbox_of(outside[0]) == [Content("C", "B")]
  })
}

test "a correction that's refused changes nothing" {
  with_server(() => {
    Trial { desk, id, inside, .. } = lunch_trial()
    for author in [
      admin(),
      desk.technician,
      signed_in("portal"),
      signed_in("employee", inside[0]),
    ] {
      expect ServiceDesk { ..desk, author }.correct(id, "plain", "A").status() == 403
    }

    expect desk.correct("unknown", "plain", "A").status() == 404
    for label in ["Plain", "", "x".repeat(101)] {
      unknown = desk.correct(id, label, "A")
      expect unknown.status() == 400 and unknown.text_at("error") == "unknown_wording"
    }

    expect desk.correct(id, "plain").status() == 400
    for body in ["", " ", "x".repeat(10_001)] {
      expect desk.correct(id, "plain", "A", body).status() == 400
    }

    for subject in [" ", "x".repeat(301)] {
      expect desk.correct(id, "plain", subject, "B").status() == 400
    }

    set_disk_fault(:full)
    expect desk.correct(id, "plain", "A").status() == 507
    set_disk_fault(:ok)

    wait(24h + 1s)
    late = desk.correct(id, "plain", "A")
    expect late.status() == 409 and late.text_at("error") == "too_late"
    expect reported(desk, id) == [plain, lunch]
  })
}

test "after send_by, an unknown label is still unknown_wording" {
  with_server(() => {
    Trial { desk, id, .. } = start_trial(even_teams(40, 3))
    wait(25h)
    (unknown, known) = (desk.correct(id, "lunch", "A"), desk.correct(id, "plain", "A"))
    expect unknown.status() == 400 and unknown.text_at("error") == "unknown_wording"
    expect known.status() == 409 and known.text_at("error") == "too_late"
  })
}

test "a wording can be corrected at the very moment of send_by, and no later" {
  send_by = sample_notice().send_by
  var state = State {}
  state.notices.insert("n", sample_notice())
  new = NewCorrection { label: "urgent", subject: "Mended", body: none }
  expect correct(edit state, "n", new, send_by + 1us) fails error.Error { status: 409, .. }
  correct(edit state, "n", new, send_by)
  expect reports.report(state, "n", send_by).wordings[1].subject == "Mended"
}

test "a correction that's retried with its key doesn't undo a later one" {
  with_server(() => {
    Trial { desk, id, .. } = lunch_trial()
    retrying = ServiceDesk { ..desk, author: desk.author.with_header("idempotency-key", "typo") }
    first = retrying.correct(id, "plain", "A")
    _ = desk.correct(id, "plain", "B")
    expect retrying.correct(id, "plain", "A").body == first.body
    expect reported(desk, id)[0].subject == "B"
  })
}

test "whatever fails, a correction is saved whole if it got its 200, and never in part" {
  set_time_limit(5m)
  with_server(() => {
    desk = open_desk(even_teams(2, 1))
    id = desk.post(Draft {}).text_at("id")
    reply = simulate(() => desk.correct(id, "plain", "A", "B"))
    wait(2m)
    saved = reported(desk, id)[0]
    expect saved == Content("A", "B") or (saved == plain and reply.end is not :status(200))
  })
}

test "two authors may correct a subject and a body at once" {
  set_time_limit(5m)
  with_server(() => {
    desk = open_desk(even_teams(2, 1))
    other = ServiceDesk { ..desk, author: signed_in("author", "Priya") }
    id = desk.post(Draft {}).text_at("id")
    _ = simulate(
      only: [],
      () => tasks.all(
        () => desk.correct(id, "plain", subject: "A"),
        () => other.correct(id, "plain", body: "B"),
      ),
    )

    expect reported(desk, id)[0] == Content("A", "B")
  })
}
