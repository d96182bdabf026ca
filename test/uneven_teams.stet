// Takes the built server through the slowest verdict that we know of: eight wordings, and a full
// roster of teams whose leads nearly all differ. It starts in an empty folder, with the server's
// path in PROGRAM and its address in URL.
import json { Json }
import random
import ./support/built {
  Notice, Record, Team, Wording, people, post_notice, put_roster, signed_in, start, stop, upload,
  wait_until,
}

const waiting_period = 10s

data Group { p_value: F64? }
data Verdict { groups: List<Group> }
data Report is Json { verdict: Verdict? }

fn main() {
  server = start()
  var rng = random.new(1), teams = List<Team>(), headcount = 0
  while headcount <= people - 60 {
    members = List.filled_by(rng.between(20, 60), member => "{headcount + member}")
    headcount += members.size
    teams.push(Team { name: "t{teams.size}", site: "north", members })
  }

  put_roster(teams)
  author = signed_in("author")
  id = post_notice(author, Notice {
    wordings: List.filled_by(8, at => Wording { label: "w{at}", subject: "s", body: "b" }),
    wait_seconds: waiting_period.seconds(),
    send_by: Clock.now() + 1h,
    trial_percent: 100,
  })

  var records = List<Record>()
  for person in 0..headcount {
    if rng.chance(0.4) {
      records.push(Record { employee: "{person}", completed_at: Clock.now() })
    }
  }

  _ = upload(signed_in("technician"), id, records)
  wait_until("there's a verdict", waiting_period + 30s, () => {
    author.get_json<Report>("/notices/{id}").verdict is not none
  })

  verdict = author.get_json<Report>("/notices/{id}").verdict else panic("the verdict went")
  if not verdict.groups.any(group => group.p_value is some(p_value) and p_value < 1.0) {
    panic("the verdict had no records to go by")
  }

  stop(server)
}
