// Sends each reminder when its time and its turn have come.
import error
import server/jobs
import server/saved_state { Tx }
import ./sending
import ./state { database, QuietSeconds, Reminded, Reminder, Sent, State, UnderNotice }

// Runs for as long as the server does.
pub fn run() {
  jobs.when_due(database, state => state.reminders.times(it => it.due), take_turn)
}

// After an outage, steps come in any order. So each makes whichever of its notice's sendings is
// next, and comes straight back if that wasn't its own. If it failed until its turn came, each
// reminder could lose a minute between tries.
fn take_turn(edit state: State, edit tx: Tx, key: UnderNotice) {
  notice = key.0
  if state.sendings.has(notice) {
    sending.send(edit state, edit tx, notice)
  } else {
    send(edit state, next_in_line(state, notice), tx.now)
  }

  _ = state.reminders.update(key, reminder => {
    if reminder.sent is none { reminder.next_try += 1ms }
  })
}

// Ids sort in the order that they were made, so a tie goes to the first that was scheduled.
fn next_in_line(state: State, notice: Str) -> UnderNotice {
  unsent = state.reminders.all().under(notice).to_list().filter(row => row.1.sent is none)
  first = unsent.min_by(row => row.1.at) else panic("a reminder that's due is unsent")
  first.0
}

// Everyone is reminded in the change that marks it as sent, so a crash can't lose or repeat it.
fn send(edit state: State, key: UnderNotice, now: Moment) {
  notice = key.0
  reminder = state.reminders.get(key) else panic("the key came from this table")
  if not state.notices.has(notice) { panic("a notice outlasts its unsent reminders") }
  if not state.decisions.has(notice) { panic("a notice's first sending makes its verdict") }

  // A step that fails is tried again.
  if now < reminder.at {
    fail error.other("the clock went back as a reminder fell due")
  }

  due = state.staff.all()
    .keys()
    .filter(employee => is_due(state, notice, employee, reminder.quiet_seconds, now))

  for employee in due {
    earlier = state.reminded.get((notice, employee))
    state.reminded.put((notice, employee), Reminded {
      times: (earlier?.times else 0) + 1,
      at: max(now, earlier?.at else now),
    })
  }

  state.reminders.put(key, Reminder { ..reminder, sent: Sent { at: now, people: due.size } })
}

fn is_due(state: State, notice: Str, employee: Str, quiet: QuietSeconds, now: Moment) -> Bool {
  if state.status(notice, employee) is not :not_done { return false }
  arrival = state.latest_arrival(notice, employee) else panic("they have the notice")

  // If the clock has been set back, an arrival may lie in the future, and counts as just now.
  max(now - arrival, 0s) >= Duration.from_seconds(quiet)
}
