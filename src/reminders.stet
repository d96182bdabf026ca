// An author schedules reminders of a notice, for those who have it and haven't done its task.
// reminding.stet sends them.
import error
import json { Json }
import server/http { Request, Response }
import server/verbs { Verbs }
import ./access { Author, AuthorOrAdmin }
import ./api_times { ApiTime }
import ./reports
import ./state { QuietSeconds, Reminder, database, max_reminders, write_even_when_full }

pub fn add_routes(edit router: http.Router<Text>) {
  router.write("POST /notices/:id/reminders", schedule)
  router.write("DELETE /notices/:id/reminders/:reminder", cancel)
}

data NewReminder is Json { at: ApiTime?, quiet_seconds: QuietSeconds = 43_200 }

fn schedule(author: Author, request: Request, id: Str, new: NewReminder) -> Response {
  database.write(request, author.caller, (state, tx) => {
    notice = error.found(state.notices.get(id))
    at = max(new.at else tx.now, tx.now)
    if at < notice.trial_ends {
      fail error.conflict(
        "A reminder before the waiting period ends would spoil the comparison.",
        code: "trial_running",
      )
    }

    if state.reminders.count_under(id) >= max_reminders {
      fail error.conflict(
        "A notice may have {max_reminders} reminders.",
        code: "too_many_reminders",
      )
    }

    reminder_id = tx.new_id()
    reminder = Reminder { at, quiet_seconds: new.quiet_seconds, next_try: at, sent: none }
    state.reminders.insert((id, reminder_id), reminder)
    http.json_of(201, reports.reminder_view(reminder_id, reminder))
  })
}

fn cancel(by: AuthorOrAdmin, request: Request, id: Str, reminder: Str) -> Response {
  write_even_when_full(request, by.caller, (state, tx) => {
    // A removed notice's reminders outlast it for a moment.
    if not state.notices.has(id) { fail error.not_found() }
    if error.found(state.reminders.get((id, reminder))).sent is not none {
      fail error.conflict("This reminder has already been sent.", code: "already_sent")
    }

    // An unsent reminder keeps its notice from being removed, which is how room is made.
    tx.allow_when_full()
    state.reminders.remove((id, reminder))
    http.empty(204)
  })
}
