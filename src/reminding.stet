// Sends each reminder when its time and its turn have come.
import error
import server/jobs
import server/saved_state { Tx }
import ./sending
import ./state { database, due_again, QuietSeconds, Reminded, Reminder, Sent, State, UnderNotice }

// Nobody is reminded but by a reminder that the same change marks as sent, and that's sent rightly.
pub spec fn reminders_reach_those_due(before: State, after: State, now: Moment) -> Bool {
  every key: UnderNotice {
    if is_newly_sent(before, after, key) {
      is_next(before, key)
        and reaches_those_due(before, after, key, now)
        and changes_nothing_else(before, after)
    }
  }
    and every key: UnderNotice {
      if after.reminded.has(key) and after.reminded.row(key) != before.reminded.row(key) {
        any id: Text { is_newly_sent(before, after, (key.0, id)) }
      }
    }
}

spec fn is_newly_sent(before: State, after: State, key: UnderNotice) -> Bool {
  after.reminders.row(key)?.sent is not none and before.reminders.row(key)?.sent is none
}

// It's the first of its notice's unsent reminders, by time and then by id.
spec fn is_next(state: State, key: UnderNotice) -> Bool {
  state.reminders.row(key) is some(ours) and ours.sent is none and every id: Text {
    if state.reminders.row((key.0, id)) is some(other) and other.sent is none {
      ours.at < other.at or (ours.at == other.at and key.1 <= id)
    }
  }
}

spec fn reaches_those_due(before: State, after: State, key: UnderNotice, now: Moment) -> Bool {
  reminder = before.reminders.row(key) else return false
  owed = everyone_owed(before, key.0, reminder.quiet_seconds, now)
  after.reminders.row(key)?.sent?.people == owed.size and every person: UnderNotice {
    if person.0 == key.0 and is_owed(before, person, reminder.quiet_seconds, now) {
      is_one_more(before.reminded.row(person), after.reminded.row(person), now)
    } else {
      after.reminded.row(person) == before.reminded.row(person)
    }
  }
}

spec fn is_one_more(earlier: Reminded?, later: Reminded?, now: Moment) -> Bool {
  later is some(row)
    and row.times == (earlier?.times else 0) + 1
    and row.at == max(now, earlier?.at else now)
}

spec fn everyone_owed(state: State, notice: Text, quiet: QuietSeconds, now: Moment) -> List<Text> {
  claim every id: Text { result.has(id) == is_owed(state, (notice, id), quiet, now) }
  claim result.strictly_sorted((one, other) => one < other)

  state.staff.entries().map(row => row.0).filter(id => is_owed(state, (notice, id), quiet, now))
}

spec fn is_owed(
  state: State,
  person: UnderNotice,
  quiet_seconds: QuietSeconds,
  now: Moment,
) -> Bool {
  delivery = state.deliveries.row(person) else return false
  is_too_soon = is_quiet(now - delivery.at, quiet_seconds)
    or (state.reminded.row(person) is some(reminded) and is_quiet(now - reminded.at, quiet_seconds))
  state.staff.has(person.1)
    and not state.completions.has(person)
    and (quiet_seconds == 0 or not is_too_soon)
}

spec fn is_quiet(elapsed: Duration, quiet_seconds: QuietSeconds) -> Bool {
  elapsed.micros() * 100 < quiet_seconds * 1_000_000 * 99
}

spec fn changes_nothing_else(before: State, after: State) -> Bool {
  identical(
    (after.notices, after.corrections, after.deliveries, after.completions, after.decisions),
    (before.notices, before.corrections, before.deliveries, before.completions, before.decisions),
  )
}

// Runs for as long as the server does.
pub fn run() {
  jobs.when_due(database, state => state.reminders.times(it => it.due), take_turn)
}

// After an outage, steps come in any order. So each makes whichever of its notice's sendings is
// next, and comes straight back if that wasn't its own. If it failed until its turn came, each
// reminder could lose a minute between tries.
fn take_turn(edit state: State, edit tx: Tx, key: UnderNotice) {
  notice = key.0
  if state.sendings.has(notice) {
    sending.send(edit state, edit tx, notice)
  } else {
    send(edit state, next_in_line(state, notice), tx.now)
  }

  _ = state.reminders.update(key, reminder => {
    if reminder.sent is none { reminder.next_try = due_again(reminder.next_try) }
  })
}

// Ids sort in the order that they were made, so a tie goes to the first that was scheduled.
fn next_in_line(state: State, notice: Str) -> UnderNotice {
  claim result.0 == notice and is_next(state, result)

  unsent = state.reminders.all().under(notice).to_list().filter(row => row.1.sent is none)
  prove every id: Text {
    if state.reminders.row((notice, id)) is some(other) and other.sent is none {
      unsent.has(((notice, id), other))
    }
  }

  first =
    unsent.min_by(row => (row.1.at, row.0.1[..])) else panic("a reminder that's due is unsent")
  first.0
}

// Everyone is reminded in the change that marks it as sent, so a crash can't lose or repeat it.
fn send(edit state: State, key: UnderNotice, now: Moment) {
  claim if succeeds { reaches_those_due(old state, state, key, now) }

  notice = key.0
  reminder = state.reminders.get(key) else panic("the key came from this table")
  if not state.notices.has(notice) { panic("a notice outlasts its unsent reminders") }
  if not state.decisions.has(notice) { panic("a notice's first sending makes its verdict") }
  if now < reminder.at {
    fail error.other("the clock went back as a reminder fell due")
  }

  due = state.staff.all()
    .keys()
    .filter(employee => is_due(state, notice, employee, reminder.quiet_seconds, now))

  prove due.strictly_sorted((one, other) => one < other)
  prove every employee: Text {
    due.has(employee) == is_owed(state, (notice, employee), reminder.quiet_seconds, now)
  }

  spec owed = everyone_owed(state, notice, reminder.quiet_seconds, now)
  proof same_members_sorted(due, owed, (one, other) => one < other)
  for done, employee in due {
    invariant every person: UnderNotice {
      if person.0 == notice and due[..done].has(person.1) {
        is_one_more((old state).reminded.row(person), state.reminded.row(person), now)
      } else {
        state.reminded.row(person) == (old state).reminded.row(person)
      }
    }

    prove not due[..done].has(employee)
    earlier = state.reminded.get((notice, employee))
    state.reminded.put((notice, employee), Reminded {
      times: (earlier?.times else 0) + 1,
      at: max(now, earlier?.at else now),
    })
  }

  state.reminders.put(key, Reminder { ..reminder, sent: Sent { at: now, people: due.size } })
}

// Only 99% of a quiet period has to pass, since the reminder before may have been a little late.
const quiet_second = 990ms

fn is_due(state: State, notice: Str, employee: Str, quiet: QuietSeconds, now: Moment) -> Bool {
  claim if state.staff.has(employee) { result == is_owed(state, (notice, employee), quiet, now) }

  if state.status(notice, employee) is not :not_done { return false }
  arrival = state.latest_arrival(notice, employee) else panic("they have the notice")

  // If the clock has been set back, an arrival may lie in the future, and counts as just now.
  max(now - arrival, 0s) / quiet_second >= quiet
}
