// Steps that the scenario tests share. Those run the real server on a simulated network, disk and
// clock.
import json { Json }
import server/scenarios { Reply, TestClient, as_user, checkpoint, wait }
import ./main

const admin_token = "a-token-that-only-tests-use"

pub fn with_server(files: [(Str, [u8])] = [], scene: fn()) {
  scenarios.run(main.main, settings: ["ADMIN_TOKENS=root:{admin_token}"], files: files, scene)
}

pub fn admin() -> TestClient {
  as_user("root").with_header("authorization", "Bearer {admin_token}")
}

pub fn issue_token(role: Str, name: Str) -> Reply {
  admin().post("/tokens", json.object().put("role", role).put("name", name).finish())
}

pub fn signed_in(role: Str, name: Str = "desk") -> TestClient {
  as_user("{role} {name}").with_login(issue_token(role, name))
}

pub data Team { name: Text, site: Text = "north", members: List<Text> }
pub Team is Json

// Team 3 is named t3, and its members are t3-0, t3-1 and so on.
pub fn even_teams(count: Size, size: Size) -> List<Team> {
  List.filled_by(count, team => Team {
    name: "t{team}",
    members: List.filled_by(size, member => "t{team}-{member}"),
  })
}

pub fn put_roster(teams: [Team]) -> Reply {
  admin().put("/roster", json.object().put("teams", teams).finish())
}

pub fn server_time() -> Moment { Moment.from_ms(checkpoint().at) }

pub data ServiceDesk { author: TestClient, technician: TestClient }

pub fn open_desk(teams: [Team]) -> ServiceDesk {
  expect put_roster(teams).status() == 200
  ServiceDesk { author: signed_in("author"), technician: signed_in("technician") }
}

// A time from now, or a text that's sent just as it's written.
pub type FinalDate = after(Duration) | written(Text)

pub data Draft {
  labels: List<Text> = ["plain", "urgent"],
  wait_seconds: Int = 3_600,
  send_by: FinalDate = :after(24h),
  trial_percent: Int? = none,  // If it's left out, the server takes 30.
}

data SentWording { label: Text, subject: Text, body: Text }

data SentNotice is Json {
  title: Text,
  wordings: List<SentWording>,
  wait_seconds: Int,
  send_by: Text,
  trial_percent: Int?,
}

pub fn Draft.body(self) -> Text {
  json.encode(SentNotice {
    title: "Update your laptop",
    wordings: @labels.map(label => {
      SentWording { label, subject: "{label} subject", body: "{label} body" }
    }),
    wait_seconds: @wait_seconds,
    send_by: match @send_by {
      :after(delay) => "{server_time() + delay}"
      :written(text) => text
    },
    trial_percent: @trial_percent,
  })
}

pub fn ServiceDesk.post(self, draft: Draft) -> Reply { @author.post("/notices", draft.body()) }

data SentCorrection is Json { label: Text, subject: Text?, body: Text? }

pub fn ServiceDesk.correct(
  self,
  id: Str,
  label: Str,
  subject: Text? = none,
  body: Text? = none,
) -> Reply {
  @author.post("/notices/{id}/corrections", json.encode(SentCorrection { label, subject, body }))
}

pub data Delivered is Json {
  employee: Text,
  team: Text,
  wording: Text,
  delivered_at: Moment,
  completed_at: Moment?,
}

pub fn deliveries(desk: ServiceDesk, id: Str) -> List<Delivered> {
  reply = desk.author.get("/notices/{id}/deliveries?limit=1000")
  expect reply.json_at("next") == "null"
  json.try_decode<List<Delivered>>(reply.json_at("items")) else panic("unreadable deliveries")
}

// What a wording or a message says.
pub data Content is Json { subject: Text, body: Text }

pub fn Content.new(subject: Str, body: Str) -> Content { Content { subject, body } }

// It signs in as a new portal, unless it's given one.
pub fn inbox_of(employee: Str, portal: TestClient? = none) -> List<Content> {
  items = (portal else signed_in("portal")).get("/inboxes/{employee}").json_at("items")
  json.try_decode<List<Content>>(items) else panic("unreadable inbox")
}

pub data Done is Json { employee: Text, completed_at: Moment }

pub fn Done.new(employee: Str, completed_at: Moment) -> Done { Done { employee, completed_at } }

pub fn ServiceDesk.upload(self, id: Str, records: [Done]) -> Reply {
  @technician.post("/notices/{id}/completions", json.object().put("records", records).finish())
}

// A record for everyone who has this wording.
pub fn records_for_group(desk: ServiceDesk, id: Str, wording: Str, at: Moment) -> List<Done> {
  deliveries(desk, id).filter(row => row.wording == wording).map(row => Done(row.employee, at))
}

pub fn complete_group(desk: ServiceDesk, id: Str, wording: Str, at: Moment) {
  expect desk.upload(id, records_for_group(desk, id, wording, at)).int_at("rejected.size") == 0
}

pub fn ServiceDesk.withdraw(self, id: Str, employees: [Text]) -> Reply {
  body = json.object().put("employees", employees).finish()
  @technician.post("/notices/{id}/withdrawals", body)
}

// Teams of four, with half in Leeds and half in York.
pub fn two_sites(count: Size = 20) -> List<Team> {
  var teams = even_teams(count, 4)
  for at, edit team in teams {
    team.site = if at < count / 2 { "Leeds" } else { "York" }
  }

  teams
}

// `inside` has the people in the trial, and `outside` has the rest.
pub data Trial {
  desk: ServiceDesk,
  id: Text,
  ends: Moment,
  inside: List<Text>,
  outside: List<Text>,
}

// By default, 24 people are in the trial and 56 aren't.
pub fn start_trial(teams: List<Team> = two_sites(), draft: Draft = Draft {}) -> Trial {
  desk = open_desk(teams)
  posted = desk.post(draft)
  id = posted.text_at("id")
  inside = deliveries(desk, id).map(row => row.employee)
  outside = teams.flat_map(team => team.members).filter(person => not inside.has(person))
  ends = json.try_decode<Moment>(posted.json_at("trial_ends")) else panic("unreadable time")
  Trial { desk, id, ends, inside, outside }
}

// Twelve of 24 teams of two are in the trial, which makes the six sets that it takes to convince.
// It began a second ago, so a task that's done now is a success.
pub fn six_set_trial() -> Trial {
  trial = start_trial(even_teams(24, 2), Draft { trial_percent: 50 })
  wait(1s)
  trial
}

// `path` has to have a query already.
pub fn all_pages<Item: Json + Owned>(client: TestClient, path: Str) -> List<List<Item>> {
  var pages = List<List<Item>>(), from = ""
  loop {
    reply = client.get("{path}&from={from}")
    pages.push(json.try_decode<List<Item>>(reply.json_at("items")) else panic("unreadable items"))
    if reply.json_at("next") == "null" { return pages }
    from = reply.text_at("next")
  }
}

pub data Person is Json {
  employee: Text,
  team: Text,
  site: Text,
  status: Text,
  completed_at: Moment?,
  reminders: Int,
}

pub fn people(desk: ServiceDesk, id: Str, filter: Str = "") -> List<Person> {
  all_pages<Person>(desk.author, "/notices/{id}/people?{filter}").flat_map(page => page)
}

pub fn ServiceDesk.remind(self, id: Str, at: Moment, quiet_seconds: Int? = none) -> Reply {
  var body = json.object().put("at", at)
  if quiet_seconds is some(seconds) { body = body.put("quiet_seconds", seconds) }
  @author.post("/notices/{id}/reminders", body.finish())
}

pub data ListedReminder is Json { id: Text, at: Moment, sent_at: Moment?, reminded: Int? }

pub fn reminders_of(desk: ServiceDesk, id: Str) -> List<ListedReminder> {
  listed = desk.author.get("/notices/{id}").json_at("reminders")
  json.try_decode<List<ListedReminder>>(listed) else panic("unreadable reminders")
}
