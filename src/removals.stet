// An admin removes finished notices, to make room in memory.
//
// A change needs spare memory for each row that it removes, and when memory is full, there's too
// little for all of a notice's. So the first change removes just the notice and its verdict, after
// which nothing shows its other rows. A job then clears those away, a few at a time.
import error
import server/http { Request, Response }
import server/jobs
import server/saved_state { Tx }
import server/verbs { Verbs }
import ./access { Admin }
import ./state { database, State }

pub fn add_routes(edit router: http.Router<Text>) {
  router.write("DELETE /notices/:id", remove)
  router.background(() => {
    jobs.when_due(database, state => state.removals.times(it => it.due), clear_some_rows)
  })
}

fn remove(admin: Admin, request: Request, id: Str) -> Response {
  response = database.write(request, admin.caller, (state, tx) => {
    tx.allow_when_full()
    remove_notice(edit state, id, tx.now)
    http.empty(204)
  })

  wait_for_room(id)
  response
}

fn remove_notice(edit state: State, id: Text, now: Moment) {
  notice = error.found(state.notices.get(id))
  if now <= notice.send_by or state.sendings.has(id) {
    fail error.conflict(
      "A notice can be removed once its send_by has passed and it has no sending left to make.",
      code: "still_open",
    )
  }

  state.notices.remove(id)
  state.decisions.remove(id)
  state.removals.insert(id, now)
}

// The reply waits for the job, so that the caller's next post can use the room. If the request's
// time runs out first, the notice is gone all the same.
fn wait_for_room(id: Str) {
  while database.state().removals.has(id) {
    if Timer.sleep(10ms) is not :woke { return }
  }
}

const rows_at_once = 100

fn clear_some_rows(edit state: State, edit tx: Tx, id: Str) {
  if state.notices.has(id) { panic("only a removed notice's rows are cleared") }
  tx.allow_when_full()
  _ = state.trial_teams.remove_range(:under(id), rows_at_once)
  _ = state.deliveries.remove_range(:under(id), rows_at_once)
  _ = state.completions.remove_range(:under(id), rows_at_once)
  if state.has_rows_under(id) {
    due = state.removals.get(id) else panic("a row that's due is there")
    state.removals.put(id, due + 1ms)
  } else {
    state.removals.remove(id)
  }
}
