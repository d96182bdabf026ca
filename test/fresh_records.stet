// Uploads records that are stamped by this machine's own clock, which is finer than a scene's. It
// starts in an empty folder, with the server's path in PROGRAM and its address in URL.
import web
import ./support/built {
  Notice, Record, largest_roster, longest_name, post_notice, put_roster, signed_in, start, stop,
  upload,
}

fn rejections(technician: web.Client, id: Str, person: Int, completed_at: Moment) -> List<Text> {
  receipt = upload(technician, id, [Record { employee: longest_name(person), completed_at }])
  receipt.rejected.map(rejection => rejection.reason)
}

fn main() {
  server = start()
  put_roster(largest_roster(team_size: 100))
  id = post_notice(signed_in("author"), Notice { wait_seconds: 3_600, send_by: Clock.now() + 24h })

  technician = signed_in("technician")
  var rejected = 0
  for person in 0..200 {
    rejected += rejections(technician, id, person, Clock.now()).size
  }

  if rejected > 0 { panic("{rejected} of 200 fresh records were rejected") }
  if rejections(technician, id, 200, Clock.now() + 2s) != ["in_the_future"] {
    panic("a record from the future was saved")
  }

  stop(server)
}
