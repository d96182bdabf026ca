// Technicians upload records of who has completed a notice's task, and withdraw mistaken ones.
import error
import json { Json }
import time
import server/http { Request, Response }
import server/verbs { Verbs }
import ./access { Technician }
import ./roster { bulk_upload, max_staff }
import ./state { clock_tick, database, State, UnderNotice }

pub fn add_routes(edit router: http.Router<Text>) {
  router.with(bulk_upload, group => {
    group.write("POST /notices/:id/completions", upload)
    group.write("POST /notices/:id/withdrawals", withdraw)
  })
}

// A time as an export writes it, which is "" for someone who hasn't done the task.
type ExportedTime { at: Moment? }

ExportedTime is Shown {
  fn text(self) -> Text { @at.map(at => "{at}") else "" }
}

ExportedTime is FromText {
  misfit = "must be a date and time, such as 2026-01-02T03:04:05Z"
  fn read(text: Str) -> ExportedTime? {
    ExportedTime { at: if text.is_empty() { none } else { try time.parse_moment(text) } }
  }
}

data Record { employee: Text, completed_at: ExportedTime? }

fn Record.date(self) -> Moment? { @completed_at?.at }

type Records = List<Record> where it.size <= max_staff
data Upload is Json { records: Records }

type Fault = unknown_employee | placeholder_date | in_the_future
data Rejection { index: Int, reason: Fault }
data Receipt is Json { recorded: Int = 0, already_known: Int = 0, rejected: List<Rejection> = [] }

// A bad record is reported and the rest are saved, so that one stray laptop in an export can't keep
// everyone else's records out of the comparison.
fn upload(technician: Technician, request: Request, id: Str, sent: Upload) -> Response {
  database.write(request, technician.caller, (state, tx) => {
    if not state.notices.has(id) { fail error.not_found() }

    http.json_of(200, save(edit state, id, sent.records, tx.now))
  })
}

fn save(edit state: State, id: Text, records: [Record], now: Moment) -> Receipt {
  // A good record is never lost. If one were, a later one could pass for a success.
  claim every record in records {
    if is_good(record, old state, id, now) {
      state.completions.row((id, record.employee)) is some(saved)
        and record.date() is some(date)
        and saved <= date
    }
  }

  // Nobody is marked as done, and so left out of the sending, but by a good record of their own.
  claim every key: UnderNotice {
    state.completions.row(key) == (old state).completions.row(key)
      or (key.0 == id and any record in records {
        is_good(record, old state, id, now)
          and record.employee == key.1
          and state.completions.row(key) == record.date()
      })
  }

  var receipt = Receipt {}
  for index, record in records {
    key = (id, record.employee)
    if fault_in(record, state, id, now) is some(reason) {
      receipt.rejected.push(Rejection { index, reason })
      continue
    }

    date = record.date() else panic("having no date is a fault")
    if state.completions.get(key) is some(known) and known <= date {
      receipt.already_known += 1
    } else {
      state.completions.put(key, date)
      receipt.recorded += 1
    }
  }

  receipt
}

spec fn is_good(record: Record, state: State, notice: Text, now: Moment) -> Bool {
  (state.staff.has(record.employee) or state.deliveries.has((notice, record.employee)))
    and record.completed_at is some(ExportedTime { at: some(date) })
    and Moment.epoch() + 24h <= date < now + 1ms
}

fn fault_in(record: Record, state: State, notice: Str, now: Moment) -> Fault? {
  // Someone who has left since they got the notice is still part of its trial.
  is_known = state.staff.has(record.employee) or state.deliveries.has((notice, record.employee))
  if not is_known { return :unknown_employee }

  date = record.date() else return :placeholder_date

  // Exports often write "never" as 1970 or the year 1. Taken as a date, that would keep the notice
  // from just the people who need it.
  if date < Moment.epoch() + 24h { return :placeholder_date }
  if date >= now + clock_tick { :in_the_future } else { none }
}

type Employees = List<Text> where it.size <= max_staff
data Withdrawal is Json { employees: Employees }
data WithdrawalReceipt is Json { withdrawn: Int, not_recorded: Int }

fn withdraw(technician: Technician, request: Request, id: Str, sent: Withdrawal) -> Response {
  database.write(request, technician.caller, (state, tx) => {
    if not state.notices.has(id) { fail error.not_found() }

    // Otherwise the final date could pass while a mistake waits for room.
    tx.allow_when_full()
    withdrawn = take_back(edit state, id, sent.employees, tx.now)
    not_recorded = sent.employees.size - withdrawn
    http.json_of(200, WithdrawalReceipt { withdrawn, not_recorded })
  })
}

// Returns how many records there were.
fn take_back(edit state: State, id: Text, employees: [Text], now: Moment) -> Int {
  // Just these people's records go, and just for this notice.
  claim every key: UnderNotice {
    state.completions.row(key)
      == if key.0 == id and employees.has(key.1) { none } else { (old state).completions.row(key) }
  }

  // No sending is moved, and none starts after the final date.
  claim every other: Text {
    state.sendings.row(other) == (old state).sendings.row(other)
      or (other == id
        and not (old state).sendings.has(id)
        and state.notices.row(id) is some(notice)
        and now <= notice.send_by)
  }

  var withdrawn = 0
  for employee in employees {
    if not state.completions.has((id, employee)) { continue }
    state.completions.remove((id, employee))
    withdrawn += 1
  }

  is_needed =
    employees.any(employee => state.staff.has(employee) and state.needs_notice(id, employee))
  if is_needed and state.is_open_and_unscheduled(id, now) { state.sendings.insert(id, now) }
  withdrawn
}
