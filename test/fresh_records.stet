// Uploads records that are stamped by this machine's own clock, which is finer than a scene's. It
// starts in an empty folder, with the server's path in PROGRAM and its address in URL.
import exec
import json { Json }
import web
import ./support/built { longest_name, put_roster, signed_in, start, Wording }

data Record is Json { employee: Text, completed_at: Moment }
data Rejection { reason: Text }
data Receipt is Json { rejected: List<Rejection> }

fn rejections(technician: web.Client, id: Str, person: Int, completed_at: Moment) -> List<Text> {
  body = json.object().put("records", [Record { employee: longest_name(person), completed_at }])
  receipt = technician.post_json<Receipt>("/notices/{id}/completions", body.finish())
  receipt.rejected.map(rejection => rejection.reason)
}

fn main() {
  server = start()
  put_roster(team_size: 100)
  body = json.object()
    .put("title", "Update your laptop")
    .put("wordings", ["a", "b"].map(label => Wording { label, subject: label, body: label }))
    .put("wait_seconds", 3_600)
    .put("send_by", Clock.now() + 24h)
    .finish()
  id = signed_in("author").post_json<json.Tree>("/notices", body).at("id").text()

  technician = signed_in("technician")
  var rejected = 0
  for person in 0..200 {
    rejected += rejections(technician, id, person, Clock.now()).size
  }

  if rejected > 0 { panic("{rejected} of 200 fresh records were rejected") }
  if rejections(technician, id, 200, Clock.now() + 2s) != ["in_the_future"] {
    panic("a record from the future was saved")
  }

  if exec.stop(server, :term, 10s) is not :exited(0) { panic("the server didn't stop cleanly") }
}
