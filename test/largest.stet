// Takes the built server through a whole trial at the largest sizes that it allows, with a kill in
// the middle. It starts in an empty folder, with the server's path in PROGRAM and its address in
// URL.
import exec
import json { Json }
import web
import ./support/built {
  Notice, Record, Wording, largest_roster, longest_name, people, post_notice, put_roster, signed_in,
  start, stop, upload, wait_until, wait_until_all_have_it,
}

const waiting_period = 15s

fn largest_notice() -> Notice {
  wordings = List.filled_by(8, at => Wording {
    label: "w{at}",
    subject: "{at}".repeat(300),
    body: "{at}".repeat(10_000),
  })

  Notice {
    wordings,
    wait_seconds: waiting_period.seconds(),
    send_by: Clock.now() + 1h,
    trial_percent: 5,
  }
}

data Delivery { employee: Text, wording: Text }
data Deliveries is Json { items: List<Delivery> }

// Everyone who got wording w5 does the task, and their records repeat to fill the upload.
fn upload_records(id: Str, trial: [Delivery]) {
  technician = signed_in("technician")
  (keen, now) = (trial.filter(row => row.wording == "w5"), Clock.now())
  records = List.filled_by(people, at => Record {
    employee: keen[at % keen.size].employee,
    completed_at: now,
  })

  _ = upload(technician, id, records)
}

fn withdraw_wrong_export(id: Str) {
  technician = signed_in("technician")
  everyone = List.filled_by(people, at => longest_name(at))
  records = everyone.map(employee => Record { employee, completed_at: Clock.now() - 24h })
  _ = upload(technician, id, records)

  body = json.object().put("employees", everyone).finish()
  receipt = technician.post_json<json.Tree>("/notices/{id}/withdrawals", body)
  if receipt.at("withdrawn").int() != people { panic("some records weren't withdrawn") }
}

fn correct_wordings(author: web.Client, id: Str) {
  for at in 0..8 {
    wording = Wording { label: "w{at}", subject: "s".repeat(300), body: "b".repeat(10_000) }
    _ = author.post("/notices/{id}/corrections", :json(json.encode(wording)))
  }
}

// The trial's people keep what they got, and everyone else has the correction.
fn check_texts(trial: [Delivery]) {
  portal = signed_in("portal")
  for employee in [trial[0].employee] + List.filled_by(100, at => longest_name(at * 200)) {
    wording = trial.first_where(row => row.employee == employee)?.wording else "b"
    inbox = portal.get_json<json.Tree>("/inboxes/{employee}")
    if inbox.at("items").item(0).at("body").text() != wording.last_bytes(1).repeat(10_000) {
      panic("someone has the wrong text")
    }
  }
}

// Ten reminders fall due together, as the wait ends.
fn schedule_reminders(author: web.Client, id: Str) {
  at = author.get_json<json.Tree>("/notices/{id}").at("trial_ends").text()
  body = json.object().put("at", at).put("quiet_seconds", 0).finish()
  for _ in 0..10 { _ = author.post("/notices/{id}/reminders", :json(body)) }
}

data Reminder { reminded: Int? }
data Report is Json { reminders: List<Reminder> }
data Progress { done: Int, not_done: Int }
data ProgressPage is Json { items: List<Progress> }

fn check_reminders(author: web.Client, id: Str) {
  wait_until("every reminder is sent", 30s, () => {
    author.get_json<Report>("/notices/{id}").reminders.all(one => one.reminded is not none)
  })

  sites = author.get_json<ProgressPage>("/notices/{id}/progress?by=site").items
  (done, not_done) = (sites.sum(site => site.done), sites.sum(site => site.not_done))
  if done + not_done != people { panic("the progress doesn't add up") }
  if author.get_json<Report>("/notices/{id}").reminders.count(one => one.reminded == not_done)
      != 10 {
    panic("a reminder reached the wrong number")
  }

  teams = author.get_json<ProgressPage>("/notices/{id}/progress?by=team&limit=1000").items
  if teams.size != 1_000 { panic("a page of teams is short") }

  // This filter looks at everyone.
  listed = author.get_json<json.Tree>("/notices/{id}/people?status=done&limit=1000")
  if listed.at("items").items().count() != done { panic("some who are done weren't listed") }
}

fn main() {
  var server = start()
  put_roster(largest_roster(team_size: 1))  // That makes the most rows and the largest body.
  author = signed_in("author")
  id = post_notice(author, largest_notice())
  withdraw_wrong_export(id)
  trial = author.get_json<Deliveries>("/notices/{id}/deliveries?limit=1000").items
  upload_records(id, trial)
  correct_wordings(author, id)
  schedule_reminders(author, id)

  _ = exec.stop(server, :kill, 0s)
  server = start()
  wait_until_all_have_it(author, id, waiting_period + 30s)
  winner = author.get_json<json.Tree>("/notices/{id}").at("verdict").at("winner").text()
  if winner != "w5" { panic("the wrong wording won") }
  check_texts(trial)
  check_reminders(author, id)
  stop(server)
}
