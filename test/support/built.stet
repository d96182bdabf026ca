// Steps for the scripts that run the built server, whose path is in PROGRAM and address in URL.
import exec
import json { Json }
import settings
import web

pub const people = 20_000
const admin_token: Literal = "a-token-that-only-tests-use"

pub data Team is Json { name: Text, site: Text, members: List<Text> }
pub data Wording is Json { label: Text, subject: Text, body: Text }
pub data Record is Json { employee: Text, completed_at: Moment }

pub data Notice is Json {
  title: Text = "Update your laptop",
  wordings: List<Wording> = ["a", "b"].map(label => Wording { label, subject: label, body: label }),
  wait_seconds: Int,
  send_by: Moment,
  trial_percent: Int? = none,
}

pub fn start(variables: List<exec.EnvVar> = []) -> exec.Child {
  program = settings.program("PROGRAM") else panic("PROGRAM isn't set")
  options = exec.Start {
    output: :pipe,
    error: :inherit,
    settings: [exec.EnvVar { name: "ADMIN_TOKENS", value: "root:{admin_token}" }] + variables,
    overrides: exec.any_environment(),
  }

  :started(server) = exec.start(program, options) else panic("the server didn't start")
  if Exec.stream(server, :output)?.next() is none { panic("the server didn't get ready") }
  server
}

pub fn stop(server: exec.Child) {
  if exec.stop(server, :term, 10s) is not :exited(0) { panic("the server didn't stop cleanly") }
}

fn client_with(token: Str) -> web.Client {
  url = settings.url("URL") else panic("URL isn't set")
  web.Client { site: web.site(url), auth: web.bearer_from_secret(token, url) }
}

pub fn admin() -> web.Client { client_with(admin_token) }

pub fn signed_in(role: Str) -> web.Client {
  body = json.object().put("role", role).put("name", role).finish()
  client_with(admin().post_json<json.Tree>("/tokens", body).at("token").text())
}

pub fn longest_name(number: Int) -> Text { number.zero_pad(100) }

pub fn put_roster(teams: [Team]) {
  body = json.object().put("teams", teams).finish()
  _ = admin().request("/roster", web.Request { method: "PUT", body: :json(body) })
  if admin().get("/roster").body.size != body.size { panic("the roster didn't come back whole") }
}

// The most people that a roster can have, with the longest names.
pub fn largest_roster(team_size: Size) -> List<Team> {
  List.filled_by(people / team_size, at => Team {
    name: longest_name(at),
    site: longest_name(at % 10),
    members: List.filled_by(team_size, member => longest_name(at * team_size + member)),
  })
}

// Returns the notice's id.
pub fn post_notice(author: web.Client, notice: Notice) -> Text {
  author.post_json<json.Tree>("/notices", json.encode(notice)).at("id").text()
}

pub data Rejection { reason: Text }
pub data Receipt is Json { rejected: List<Rejection> }

pub fn upload(technician: web.Client, id: Str, records: [Record]) -> Receipt {
  body = json.object().put("records", records).finish()
  technician.post_json<Receipt>("/notices/{id}/completions", body)
}

pub fn wait_until<E>(event: Str, limit: Duration, has_happened: fn() -> Bool fails E) {
  deadline = Clock.now() + limit
  while not has_happened() {
    if Clock.now() > deadline { panic("gave up waiting until {event}") }
    _ = Timer.sleep(500ms)
  }
}

pub fn wait_until_all_have_it(author: web.Client, id: Str, limit: Duration) {
  wait_until("the notice has reached everyone", limit, () => {
    author.get_json<json.Tree>("/notices/{id}").at("delivered").int() == people
  })
}
