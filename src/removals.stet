// An admin removes finished notices, to make room in memory.
//
// A change needs spare memory for each row that it removes, and when memory is full, there's too
// little for all of a notice's. So the first change removes just the notice and its verdict, after
// which nothing shows its other rows. A job then clears those away, a few at a time.
import error
import server/http { Request, Response }
import server/jobs
import server/saved_state { Tx }
import server/verbs { Verbs }
import ./access { Admin }
import ./state { State, UnderNotice, VersionKey, database, due_again, write_even_when_full }

pub fn add_routes(edit router: http.Router<Text>) {
  router.write("DELETE /notices/:id", remove)
  router.background(() => {
    jobs.when_due(database, state => state.removals.times(it => it.due), clear_some_rows)
  })
}

fn remove(admin: Admin, request: Request, id: Str) -> Response {
  response = write_even_when_full(request, admin.caller, (state, tx) => {
    tx.allow_when_full()
    remove_notice(edit state, id, tx.now)
    http.empty(204)
  })

  wait_for_room(id)
  response
}

fn remove_notice(edit state: State, id: Text, now: Moment) {
  claim succeeds
    == ((old state).notices.row(id) is some(notice)
      and notice.send_by < now
      and not (old state).sendings.has(id)
      and every reminder: Text {
        if (old state).reminders.row((id, reminder)) is some(row) { row.sent is not none }
      })

  claim if succeeds { not state.notices.has(id) }
  claim spares_the_rest(old state, state, id)

  notice = error.found(state.notices.get(id))
  if now <= notice.send_by or state.sendings.has(id) or state.has_unsent_reminder(id) {
    fail error.conflict(
      "A notice can be removed once its send_by has passed and it has no sending or reminder left.",
      code: "still_open",
    )
  }

  state.notices.remove(id)
  state.decisions.remove(id)
  state.removals.insert(id, now)
}

// The reply waits for the job, so that the caller's next post can use the room. If the request's
// time runs out first, the notice is gone all the same.
fn wait_for_room(id: Str) {
  while database.state().removals.has(id) {
    if Timer.sleep(10ms) is not :woke { return }
  }
}

const rows_at_once = 100

fn clear_some_rows(edit state: State, edit tx: Tx, id: Str) {
  claim spares_the_rest(old state, state, id)

  if state.notices.has(id) { panic("only a removed notice's rows are cleared") }
  tx.allow_when_full()
  _ = state.corrections.remove_range(:under(id), rows_at_once)
  _ = state.trial_teams.remove_range(:under(id), rows_at_once)
  _ = state.deliveries.remove_range(:under(id), rows_at_once)
  _ = state.completions.remove_range(:under(id), rows_at_once)
  _ = state.reminders.remove_range(:under(id), rows_at_once)
  _ = state.reminded.remove_range(:under(id), rows_at_once)
  if state.has_rows_under(id) {
    due = state.removals.get(id) else panic("a row that's due is there")
    state.removals.put(id, due_again(due))
  } else {
    state.removals.remove(id)
  }
}

// Nothing has changed but this notice's own rows, and no sending has.
spec fn spares_the_rest(before: State, after: State, id: Text) -> Bool {
  identical(
    (after.tokens, after.staff, after.sendings),
    (before.tokens, before.staff, before.sendings),
  )
    and every other: Text {
      other == id
        or (after.notices.row(other) == before.notices.row(other)
          and after.decisions.row(other) == before.decisions.row(other))
    }
    and every key: VersionKey {
      key.0 == id or after.corrections.row(key) == before.corrections.row(key)
    }
    and every key: UnderNotice {
      key.0 == id
        or (after.trial_teams.row(key) == before.trial_teams.row(key)
          and after.deliveries.row(key) == before.deliveries.row(key)
          and after.completions.row(key) == before.completions.row(key)
          and after.reminders.row(key) == before.reminders.row(key)
          and after.reminded.row(key) == before.reminded.row(key))
    }
}
