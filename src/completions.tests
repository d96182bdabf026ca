import tasks
import server/saved_state
import server/scenarios { Reply, kill, start, wait }
import ./scenes {
  Done, Draft, ServiceDesk, Trial, deliveries, even_teams, inbox_of, open_desk, put_roster,
  server_time, signed_in, start_trial, with_server,
}
import ./state { Employee, Role }

with scenarios

test "good records are saved, and each bad one is reported" {
  with_server(() => {
    desk = open_desk(even_teams(2, 1))
    (id, now) = (desk.post(Draft {}).text_at("id"), server_time())
    receipt = desk.upload(id, [Done("stranger", now), Done("t0-0", now), Done("t1-0", now + 1h)])
    expect receipt.int_at("recorded") == 1
    expect receipt.json_at("rejected")
      == `[{"index":0,"reason":"unknown_employee"},{"index":2,"reason":"in_the_future"}]`

    expect deliveries(desk, id).map(row => row.completed_at) == [some(now), none]
    portal = signed_in("portal")
    expect portal.get("/inboxes/t0-0").json_at("items.0.is_done") == "true"
    expect portal.get("/inboxes/t1-0").json_at("items.0.is_done") == "false"
  })
}

test "the earliest record is kept, in whatever order technicians upload them" {
  with_server(() => {
    desk = open_desk(even_teams(2, 1))
    (id, now) = (desk.post(Draft {}).text_at("id"), server_time())
    _ = simulate(only: [], () => tasks.map_index(3, age => desk.upload(id, [
      Done("t0-0", now - 1h * age),
    ])))

    expect deliveries(desk, id)[0].completed_at == now - 2h
    expect desk.upload(id, [Done("t0-0", now - 2h), Done("t0-0", now)]).int_at("already_known") == 2
  })
}

test "a record is taken for someone who left after they got the notice" {
  with_server(() => {
    desk = open_desk(even_teams(2, 1))
    id = desk.post(Draft {}).text_at("id")
    _ = put_roster(even_teams(1, 1))
    expect desk.upload(id, [Done("t1-0", server_time())]).int_at("recorded") == 1
  })
}

test "records need a notice" {
  with_server(() => {
    expect open_desk(even_teams(2, 1)).upload("missing", []).status() == 404
  })
}

test "an export's date for never isn't a completion" {
  with_server(() => {
    desk = open_desk(even_teams(2, 1))
    id = desk.post(Draft {}).text_at("id")
    for seconds in [0, 8 * 3_600, -62_135_596_800] {
      receipt = desk.upload(id, [Done("t0-0", Moment.from_seconds(seconds))])
      expect receipt.text_at("rejected.0.reason") == "placeholder_date"
    }
  })
}

// `date` is the JSON of its `completed_at`, if it has one.
fn record_json(employee: Str, date: Text?) -> Text {
  field = date.map(value => `,"completed_at":` + value) else ""
  `{"employee":"` + employee + `"` + field + "}"
}

fn upload_json(desk: ServiceDesk, id: Str, records: [Text]) -> Reply {
  desk.technician.post("/notices/{id}/completions", `{"records":[` + records.join(",") + "]}")
}

const five_people: List<Text> = ["ann", "bo", "cy", "di", "ed"]

fn desk_for_five() -> ServiceDesk {
  open_desk(five_people.map(person => scenes.Team { name: person, members: [person] }))
}

fn times_on_record(desk: ServiceDesk, id: Str) -> List<Moment?> {
  scenes.people(desk, id).map(person => person.completed_at)
}

test "a record with no date is rejected alone" {
  with_server(() => {
    desk = desk_for_five()
    (id, now) = (desk.post(Draft {}).text_at("id"), server_time())
    _ = desk.upload(id, [Done("bo", now - 1h)])
    receipt = upload_json(desk, id, [
      record_json("ann", json.encode(now)),
      record_json("bo", "null"),
      record_json("cy", `""`),
      record_json("di", none),
      record_json("stranger", "null"),
      record_json("ed", json.encode(now)),
    ])

    expect receipt.status() == 200
    expect receipt.int_at("recorded") == 2 and receipt.int_at("already_known") == 0
    expect receipt.json_at("rejected")
      == `[{"index":1,"reason":"placeholder_date"},{"index":2,"reason":"placeholder_date"},`
        + `{"index":3,"reason":"placeholder_date"},{"index":4,"reason":"unknown_employee"}]`
    expect times_on_record(desk, id) == [some(now), some(now - 1h), none, none, some(now)]
  })
}

test "any other value that isn't a time refuses the upload" {
  with_server(() => {
    desk = desk_for_five()
    id = desk.post(Draft {}).text_at("id")
    good = record_json("ann", json.encode(server_time()))
    for value in [`"2027-01-05"`, `" "`, `"null"`, "0", "false", "[]", `{}`] {
      reply = upload_json(desk, id, [good, record_json("cy", value)])
      expect reply.status() == 400 and reply.text_at("field") == "records[1].completed_at"
    }

    expect times_on_record(desk, id).all(time => time is none)
  })
}

type Person = Int where 0 <= it <= 5  // The last is a stranger.
type HoursAgo = Int where 1 <= it <= 3
type Dating = done(HoursAgo) | null | blank | left_out | in_1970 | tomorrow

fn Dating.json(self, now: Moment) -> Text? {
  match self {
    :done(hours) => json.encode(now - 1h * hours)
    :null => "null"
    :blank => `""`
    :left_out => none
    :in_1970 => json.encode(Moment.epoch())
    :tomorrow => json.encode(now + 24h)
  }
}

test "each good record of an upload is saved, and the others change nothing" (
  records: List<(Person, Dating)>,
) {
  set_time_limit(5m)
  with_server(() => {
    desk = desk_for_five()
    (id, now) = (desk.post(Draft {}).text_at("id"), server_time())
    receipt = upload_json(desk, id, records.map(((person, dating)) => {
      record_json(five_people.get(person) else "stranger", dating.json(now))
    }))

    var earliest: List<Moment?> = [none, none, none, none, none], rejected = List<Int>()
    for index, (person, dating) in records {
      if person < 5 and dating is :done(hours) {
        earliest[person] = min(now - 1h * hours, earliest[person] else now)
      } else {
        rejected.push(index)
      }
    }

    expect times_on_record(desk, id) == earliest
    expect List.filled_by(
      receipt.int_at("rejected.size"),
      at => receipt.int_at("rejected.{at}.index"),
    ) == rejected
  })
}

type Micros = Int where 0 <= it <= 3_000

// A change is only told the time in whole milliseconds.
fn is_saved_as_sent(completed_at: Moment, clock: Moment) -> Bool {
  var before = State {}
  before.staff.insert("ann", Employee { team: "red", site: "north" })
  var after = copy before, tx = saved_state.fake_tx("", clock.round_down(1ms), Role.technician.code)
  record = Record { employee: "ann", completed_at: ExportedTime { at: completed_at } }
  _ = save(edit after, "n", [record], tx.now)
  saved_state.run_rules(before, after, edit tx)
  tx.broken_rule is none and after.completions.get(("n", "ann")) == completed_at
}

test "a time that has passed is saved, wherever it falls in a millisecond" (
  elapsed: Micros,
  offset: Micros,
) {
  clock = in_1980 + 1us * elapsed
  expect is_saved_as_sent(clock - 1us * offset, clock)
  expect not is_saved_as_sent(clock + 1ms + 1us * offset, clock)
}

const in_1980 = Moment.from_seconds(315_532_800)

// The first person outside the trial is wrongly recorded as done. The tests call her Ann.
fn trial_with_mistake() -> Trial {
  trial = start_trial()
  expect trial.desk.upload(trial.id, [Done(trial.outside[0], in_1980)]).int_at("recorded") == 1
  trial
}

fn has_teammates_wording(desk: ServiceDesk, id: Str, employee: Str) -> Bool {
  rows = deliveries(desk, id)
  own = rows.first_where(row => row.employee == employee) else return false
  rows.count(row => row.team == own.team and row.wording == own.wording) == 4
}

test "someone whose record is withdrawn during the wait gets the notice with the verdict" {
  with_server(() => {
    Trial { desk, id, outside, .. } = trial_with_mistake()
    ann = outside[0]
    expect desk.withdraw(id, [ann, ann, "nobody"]).body == `{"withdrawn":1,"not_recorded":2}`
    wait(59m)
    expect inbox_of(ann).is_empty()

    wait(1m + 5s)
    expect desk.author.get("/notices/{id}").int_at("delivered") == 80
    expect has_teammates_wording(desk, id, ann)
  })
}

test "someone whose record is withdrawn after the verdict gets the notice, despite a crash" {
  with_server(() => {
    Trial { desk, id, outside, .. } = trial_with_mistake()
    ann = outside[0]
    wait(61m)
    before = desk.author.get("/notices/{id}")
    expect before.int_at("delivered") == 79
    expect desk.withdraw(id, [ann]).int_at("withdrawn") == 1
    kill()
    start([])
    wait(1s)

    after = desk.author.get("/notices/{id}")
    expect after.int_at("delivered") == 80 and after.json_at("verdict") == before.json_at("verdict")
    expect inbox_of(ann).size == 1 and has_teammates_wording(desk, id, ann)
  })
}

test "the verdict doesn't count withdrawn records, and their owners keep their messages" {
  with_server(() => {
    Trial { desk, id, .. } = trial_with_mistake()
    group = deliveries(desk, id).filter(row => row.wording == "urgent")
    (bo, cy, portal) = (group[0].employee, group[1].employee, signed_in("portal"))
    first_inbox = portal.get("/inboxes/{cy}")
    wait(1m)
    expect desk.upload(id, [Done(bo, in_1980), Done(cy, server_time())]).int_at("recorded") == 2
    expect desk.withdraw(id, [bo, cy]).int_at("withdrawn") == 2
    expect desk.upload(id, [Done(bo, server_time())]).int_at("recorded") == 1
    wait(1h)

    report = desk.author.get("/notices/{id}")
    expect report.int_at("verdict.groups.1.eligible") == 12
    expect report.int_at("verdict.groups.1.successes") == 1
    expect report.int_at("verdict.groups.1.already_done") == 0
    expect portal.get("/inboxes/{cy}").body == first_inbox.body
    expect first_inbox.json_at("items.0.is_done") == "false"
  })
}

test "after the final date, a record is withdrawn but no sending starts" {
  with_server(() => {
    Trial { desk, id, outside, .. } = trial_with_mistake()
    ann = outside[0]
    wait(25h)
    expect desk.withdraw(id, [ann]).int_at("withdrawn") == 1
    wait(5m)
    expect desk.author.get("/notices/{id}").int_at("delivered") == 79 and inbox_of(ann).is_empty()
    expect desk.withdraw(id, [ann]).int_at("not_recorded") == 1
  })
}

test "a withdrawal is for one known notice, and up to 20,000 ids of any shape" {
  with_server(() => {
    Trial { desk, id, outside, .. } = trial_with_mistake()
    ann = outside[0]
    other = desk.post(Draft { trial_percent: 50 }).text_at("id")
    expect desk.withdraw("missing", [ann]).status() == 404
    expect desk.withdraw(other, [ann]).int_at("not_recorded") == 1
    expect desk.withdraw(id, ["", "no one", "x".repeat(40_000)]).int_at("not_recorded") == 3
    expect desk.withdraw(id, List.filled(20_001, ann)).status() == 400
    expect desk.withdraw(id, List.filled(20_000, ann)).body
      == `{"withdrawn":1,"not_recorded":19999}`
  })
}

test "withdrawals and the verdict may come at once, and a record is only withdrawn by one" {
  set_time_limit(5m)
  with_server(() => {
    Trial { desk, id, ends, outside, .. } = trial_with_mistake()
    ann = outside[0]
    wait(ends - server_time() - 1s)
    simulate(only: [], () => {
      wait(ends - server_time())
      replies = tasks.map_index(3, _ => desk.withdraw(id, [ann]))
      expect replies.sum(reply => reply.int_at("withdrawn")) == 1
      wait(5s)
    })

    expect inbox_of(ann).size == 1 and has_teammates_wording(desk, id, ann)
  })
}
