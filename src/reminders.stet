// An author schedules reminders of a notice, for those who have it and haven't done its task.
import error
import json { Json }
import server/http { Request, Response }
import server/verbs { Verbs }
import ./access { Author }
import ./reports
import ./state { database, max_reminders, QuietSeconds, Reminder }

pub fn add_routes(edit router: http.Router<Text>) {
  router.write("POST /notices/:id/reminders", schedule)
}

data NewReminder is Json { at: Moment?, quiet_seconds: QuietSeconds = 43_200 }

fn schedule(author: Author, request: Request, id: Str, new: NewReminder) -> Response {
  database.write(request, author.caller, (state, tx) => {
    notice = error.found(state.notices.get(id))
    at = max(new.at else tx.now, tx.now)
    if at < notice.trial_ends {
      fail error.conflict(
        "A reminder before the waiting period ends would spoil the comparison.",
        code: "trial_running",
      )
    }

    if state.reminders.count_under(id) >= max_reminders {
      fail error.conflict(
        "A notice may have {max_reminders} reminders.",
        code: "too_many_reminders",
      )
    }

    reminder_id = tx.new_id()
    reminder = Reminder { at, quiet_seconds: new.quiet_seconds, sent: none }
    state.reminders.insert((id, reminder_id), reminder)
    http.json_of(201, reports.reminder_view(reminder_id, reminder))
  })
}
