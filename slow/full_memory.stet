// Fills the built server's memory until a post is refused, and again until sendings are stuck, and
// each time makes room by removing notices, once by cancelling a reminder first. It takes about
// four minutes, since a notice is open for over one. README.md says how to run it.
import exec
import json
import web
import /test/support/built {
  Notice, Wording, admin, largest_roster, put_roster, signed_in, start, stop,
  wait_until_all_have_it,
}

// Returns the notice's id, or none if it's refused for lack of memory.
fn try_to_post(author: web.Client, waiting_period: Duration) -> Text? {
  notice = Notice {
    wait_seconds: waiting_period.seconds(),
    send_by: Clock.now() + waiting_period + 62s,
  }

  call = web.Request { method: "POST", body: :json(json.encode(notice)) }
  sent = author.send("/notices", call)
  if sent.status() is some(500 | 503 | 507) { return none }
  json.parse(sent.require_success(call).body).at("id").text()
}

fn is_overdue(author: web.Client, id: Str) -> Bool {
  author.get_json<json.Tree>("/notices/{id}").at("is_overdue").bool()
}

fn post_until_refused(author: web.Client, waiting_period: Duration, pause: Duration) -> List<Text> {
  var ids = List<Text>()
  while try_to_post(author, waiting_period) is some(id) {
    ids.push(id)
    if ids.size > 100 { panic("memory never filled") }
    _ = Timer.sleep(pause)
  }

  // Wait until they're all past their final dates.
  _ = Timer.sleep(waiting_period + 63s)
  ids
}

fn remove_all(ids: [Text]) {
  for id in ids {
    status = admin().send("/notices/{id}", web.Request { method: "DELETE" }).status()
    if status != some(204) { panic("a removal was refused") }
  }
}

fn main() {
  server = start([exec.EnvVar { name: "STET_MEMORY", value: "200M" }])
  put_roster(largest_roster(team_size: 4))
  author = signed_in("author")

  held_open = try_to_post(author, 1s) else panic("there's no room for one notice")
  correction = json.encode(Wording { label: "a", subject: "a", body: "a".repeat(10_000) })
  for _ in 0..200 {
    _ = author.post("/notices/{held_open}/corrections", :json(correction))
  }

  next_week = json.object().put("at", Clock.now() + 168h).finish()
  reminder =
    author.post_json<json.Tree>("/notices/{held_open}/reminders", next_week).at("id").text()

  // Each of these is sent before the next is posted.
  finished = post_until_refused(author, 1s, pause: 1200ms)
  cancel = web.Request { method: "DELETE", headers: [("idempotency-key", "tidy")] }
  if author.send("/notices/{held_open}/reminders/{reminder}", cancel).status() != some(204) {
    panic("a cancellation was refused")
  }

  remove_all([held_open] + finished[..finished.size / 2])
  new = try_to_post(author, 1s) else panic("the removals made no room for a new notice")
  wait_until_all_have_it(author, new, 10s)

  // These fill memory before any of them is due, so there's no room to send them all.
  burst = post_until_refused(author, 20s, pause: 0s)
  stuck = burst.filter(id => is_overdue(author, id))
  if stuck.is_empty() { panic("no sending was shown as stuck") }
  remove_all(finished[finished.size / 2..] + burst.filter(id => not stuck.has(id)))
  for id in stuck {
    wait_until_all_have_it(author, id, 70s)
    if is_overdue(author, id) { panic("a sending that was made is still overdue") }
  }

  stop(server)
  Console.print("passed, with {finished.size} finished notices and {stuck.size} stuck")
}
