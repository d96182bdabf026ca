// Takes the built server through the slowest verdict that we know of: eight wordings, and a full
// roster of teams whose leads nearly all differ. It starts in an empty folder, with the server's
// path in PROGRAM and its address in URL.
import exec
import json { Json }
import random
import web
import ./support/built { admin, people, signed_in, start, Wording }

const waiting_period = 10s

data Team is Json { name: Text, site: Text, members: List<Text> }
data Record is Json { employee: Text, completed_at: Moment }
data Group { p_value: F64? }
data Verdict { groups: List<Group> }
data Report is Json { id: Text, verdict: Verdict? }

fn main() {
  server = start()
  var rng = random.new(1), teams = List<Team>(), headcount = 0
  while headcount <= people - 60 {
    members = List.filled_by(rng.between(20, 60), member => "{headcount + member}")
    headcount += members.size
    teams.push(Team { name: "t{teams.size}", site: "north", members })
  }

  roster = json.object().put("teams", teams).finish()
  _ = admin().request("/roster", web.Request { method: "PUT", body: :json(roster) })
  author = signed_in("author")
  notice = json.object()
    .put("title", "Update your laptop")
    .put("wordings", List.filled_by(8, at => Wording { label: "w{at}", subject: "s", body: "b" }))
    .put("wait_seconds", waiting_period.seconds())
    .put("send_by", Clock.now() + 1h)
    .put("trial_percent", 100)
    .finish()
  id = author.post_json<Report>("/notices", notice).id

  var records = List<Record>()
  for person in 0..headcount {
    if rng.chance(0.4) {
      records.push(Record { employee: "{person}", completed_at: Clock.now() })
    }
  }

  upload = json.object().put("records", records).finish()
  _ = signed_in("technician").post("/notices/{id}/completions", :json(upload))

  deadline = Clock.now() + waiting_period + 30s
  while author.get_json<Report>("/notices/{id}").verdict is none {
    if Clock.now() > deadline { panic("there's no verdict") }
    _ = Timer.sleep(500ms)
  }

  verdict = author.get_json<Report>("/notices/{id}").verdict else panic("the verdict went")
  if not verdict.groups.any(group => group.p_value is some(p_value) and p_value < 1.0) {
    panic("the verdict had no records to go by")
  }

  if exec.stop(server, :term, 10s) is not :exited(0) { panic("the server didn't stop cleanly") }
}
