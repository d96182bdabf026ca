// Fills the built server's memory with finished notices, and then makes room by removing half of
// them. It takes about four minutes, since a notice is open for over one. README.md says how to run
// it.
import exec
import json { Json }
import web
import /test/support/built { admin, put_roster, signed_in, start, wait_until_all_have_it, Wording }

// Returns the notice's id, or none if it's refused for lack of memory.
fn post_notice(author: web.Client, waiting_period: Duration) -> Text? {
  body = json.object()
    .put("title", "Update your laptop")
    .put("wordings", ["a", "b"].map(label => Wording { label, subject: label, body: label }))
    .put("wait_seconds", waiting_period.seconds())
    .put("send_by", Clock.now() + waiting_period + 62s)
    .finish()
  sent = author.send("/notices", web.Request { method: "POST", body: :json(body) })
  if sent.status() is some(503 | 507) { return none }
  :response(response) = sent else panic("a post got no reply")
  json.parse(response.body).at("id").text()
}

fn is_overdue(author: web.Client, id: Str) -> Bool {
  author.get_json<json.Tree>("/notices/{id}").at("is_overdue").bool()
}

fn post_until_refused(author: web.Client) -> List<Text> {
  var ids = List<Text>()
  while post_notice(author, 1s) is some(id) {
    ids.push(id)
    if ids.size > 100 { panic("memory never filled") }
    _ = Timer.sleep(1500ms)
  }

  ids
}

fn main() {
  server = start([exec.EnvVar { name: "STET_MEMORY", value: "400M" }])
  put_roster(team_size: 4)
  author = signed_in("author")

  // These fall due when memory is full.
  waiting = List.filled_by(12, _ => post_notice(author, 60s) else panic("refused too soon"))
  overdue_at = Clock.now() + 60s + 62s
  finished = post_until_refused(author)
  _ = Timer.sleep(overdue_at - Clock.now())
  if not waiting.any(id => is_overdue(author, id)) { panic("no sending was shown as stuck") }

  for id in finished[..finished.size / 2] {
    status = admin().send("/notices/{id}", web.Request { method: "DELETE" }).status()
    if status != some(204) { panic("a removal was refused") }
  }

  new = post_notice(author, 1s) else panic("the removals made no room for a new notice")
  for id in [new] + waiting {
    wait_until_all_have_it(author, id, 70s)
    if is_overdue(author, id) { panic("a sending that was made is still overdue") }
  }

  if exec.stop(server, :term, 10s) is not :exited(0) { panic("the server didn't stop cleanly") }
  Console.print("passed, with {finished.size} notices")
}
