// Takes the built server through a whole trial at the largest sizes that it allows, with a kill in
// the middle. It starts in an empty folder, with the server's path in PROGRAM and its address in
// URL.
import exec
import json { Json }
import settings
import web

const people = 20_000
const admin_token: Literal = "a-token-that-only-tests-use"
const waiting_period = 15s

data Team is Json { name: Text, site: Text, members: List<Text> }
data Wording is Json { label: Text, subject: Text, body: Text }
data Record is Json { employee: Text, completed_at: Moment }

fn start() -> exec.Child {
  program = settings.program("PROGRAM") else panic("PROGRAM isn't set")
  options = exec.Start {
    output: :pipe,
    error: :inherit,
    settings: [exec.EnvVar { name: "ADMIN_TOKENS", value: "root:{admin_token}" }],
    overrides: exec.any_environment(),
  }

  :started(server) = exec.start(program, options) else panic("the server didn't start")
  if Exec.stream(server, :output)?.next() is none { panic("the server didn't get ready") }
  server
}

fn client_with(token: Str) -> web.Client {
  url = settings.url("URL") else panic("URL isn't set")
  web.Client { site: web.site(url), auth: web.bearer_from_secret(token, url) }
}

fn signed_in(role: Str) -> web.Client {
  body = json.object().put("role", role).put("name", role).finish()
  client_with(client_with(admin_token).post_json<json.Tree>("/tokens", body).at("token").text())
}

fn longest_name(number: Int) -> Text { number.zero_pad(100) }

// Teams of one make the most rows and the largest body.
fn put_roster() {
  teams = List.filled_by(people, at => Team {
    name: longest_name(at),
    site: longest_name(at % 10),
    members: [longest_name(at)],
  })

  body = json.object().put("teams", teams).finish()
  admin = client_with(admin_token)
  _ = admin.request("/roster", web.Request { method: "PUT", body: :json(body) })
  if admin.get("/roster").body.size != body.size { panic("the roster didn't come back whole") }
}

fn post_notice(author: web.Client) -> Text {
  wordings = List.filled_by(8, at => Wording {
    label: "w{at}",
    subject: "{at}".repeat(300),
    body: "{at}".repeat(10_000),
  })

  body = json.object()
    .put("title", "Update your laptop")
    .put("wordings", wordings)
    .put("wait_seconds", waiting_period.seconds())
    .put("send_by", Clock.now() + 1h)
    .put("trial_percent", 5)
    .finish()
  author.post_json<json.Tree>("/notices", body).at("id").text()
}

data Delivery { employee: Text, wording: Text }
data Deliveries is Json { items: List<Delivery> }

// Everyone who got wording w5 does the task, and their records repeat to fill the upload.
fn upload_records(id: Str) {
  technician = signed_in("technician")
  trial = technician.get_json<Deliveries>("/notices/{id}/deliveries?limit=1000")
  (keen, now) = (trial.items.filter(row => row.wording == "w5"), Clock.now())
  records = List.filled_by(people, at => Record {
    employee: keen[at % keen.size].employee,
    completed_at: now,
  })

  _ = technician.post(
    "/notices/{id}/completions",
    :json(json.object().put("records", records).finish()),
  )
}

fn wait_until_all_have_it(author: web.Client, id: Str) {
  deadline = Clock.now() + waiting_period + 30s
  while author.get_json<json.Tree>("/notices/{id}").at("delivered").int() != people {
    if Clock.now() > deadline { panic("the notice didn't reach everyone") }
    _ = Timer.sleep(500ms)
  }
}

fn main() {
  var server = start()
  put_roster()
  author = signed_in("author")
  id = post_notice(author)
  upload_records(id)

  _ = exec.stop(server, :kill, 0s)
  server = start()
  wait_until_all_have_it(author, id)
  winner = author.get_json<json.Tree>("/notices/{id}").at("verdict").at("winner").text()
  if winner != "w5" { panic("the wrong wording won") }
  if exec.stop(server, :term, 10s) is not :exited(0) { panic("the server didn't stop cleanly") }
}
