// The stored data. rules.stet has the rules that every change to it has to follow.
part rules, proved_rules

import error
import json { Json }
import server/http { Request, Response, SignedIn }
import server/saved_state { Tx }
import server/store
import ./access
import ./reminding
import ./renames
import ./tallies
import ./verdicts { Verdict }
import ./versions

pub type Name = Text
  where not it.is_blank() and it.size <= 100, "must have 1 to 100 bytes, and not be blank"

// An id has to fit in a URL's path as it is.
pub type EmployeeId = Text
  where is_employee_id(it), "must be a letter or a digit, and then up to 99 of those or . _ - + ' @"

fn is_employee_id(id: Str) -> Bool {
  first = id.bytes.first() else return false
  id.size <= 100
    and (first.is_letter() or first.is_digit())
    and id.bytes.all(c => c.is_letter() or c.is_digit() or c is '.' | '_' | '-' | '+' | '\'' | '@')
}

pub data Employee { team: Name, site: Name }

// A role's `code` stands for it once its holder has signed in. No role includes another.
pub table Role | code: Int {
  employee     | 0
  portal       | 1
  technician   | 2
  author       | 3
  admin        | 4
}

pub type IssuedRole = Role where it is not :admin, "can't be admin"

// An employee's token has their id as its name.
pub data Token { role: IssuedRole, name: Name, hash: Text }
pub data TokenIndexes { hash: store.Index<Text> }

pub TokenIndexes is store.Indexes<Text, Token> {
  fn add_keys(edit self, _id: Text, token: Token) { @hash.add_unique(token.hash) }
}

pub type Title = Text
  where not it.is_blank() and it.size <= 300, "must have 1 to 300 bytes, and not be blank"

pub type Body = Text
  where not it.is_blank() and it.size <= 10_000, "must have 1 to 10,000 bytes, and not be blank"

// The label is for the service desk, and employees don't see it.
pub data Wording is Json { label: Name, subject: Title, body: Body }

// The first is the default. Elsewhere, a `wording` that's a number is a position in this list.
pub type Wordings = List<Wording>
  where 2 <= it.size <= 8 and has_distinct_labels(it), "must be 2 to 8, each with its own label"

fn has_distinct_labels(wordings: [Wording]) -> Bool {
  wordings.all(one => wordings.count(other => other.label == one.label) == 1)
}

// `tx.now` is rounded down to this, so a finer time may be a little later and still have passed.
pub const clock_tick = 1ms

// The next time for a row of `jobs.when_due` whose step has more to do. A step is only saved if it
// changes its row's time. That time has come already, so one tick later is still due, or all but,
// and the next step follows at once, after any writers that are waiting.
pub fn due_again(time: Moment) -> Moment { time + clock_tick }

// A trial ends at least this long before the final sending date, since sending isn't instant.
pub const sending_time = 60s

pub data Notice {
  title: Title,
  wordings: Wordings,
  sets: Size,  // how many matched sets of teams are in its trial
  posted_at: Moment,
  trial_ends: Moment,
  send_by: Moment,
} where posted_at < trial_ends and trial_ends + sending_time <= send_by

pub fn Notice.label(self, wording: Size) -> Text { @wordings[wording].label }

// A wording's whole text after a correction. Version 0 is as it was posted, and has no row.
pub data Correction { subject: Title, body: Body }

// A notice's id, a wording, and one of its versions.
pub type VersionKey = (Text, Size, Size)

// A team in a trial, as it was when the trial began.
pub data TrialTeam { set: Size, wording: Size, site: Text, size: Size }

// A notice in someone's inbox. `team` is the one that they were in when it arrived, under the name
// that it had when their teammates got the notice (see renames.stet). `version` says which text of
// the wording they got (see versions.stet).
pub data Delivery { team: Text, wording: Size, at: Moment, version: Size = 0 }

// A notice's id, and then a team's name, an employee's id or a reminder's.
pub type UnderNotice = (Text, Text)

pub data Decision { verdict: Verdict, at: Moment }

pub const max_reminders = 10

pub type QuietSeconds = Int where it >= 0

// It skips those who got the notice, or a reminder of it, less than 99% of `quiet_seconds` before.
// `next_try` starts as `at`, and moves by `due_again` whenever it gives way (see reminding.stet).
pub data Reminder { at: Moment, quiet_seconds: QuietSeconds, next_try: Moment, sent: Sent? }
pub data Sent { at: Moment, people: Size }
pub data ReminderIndexes { due: store.Due }

pub ReminderIndexes is store.Indexes<UnderNotice, Reminder> {
  fn add_keys(edit self, _key: UnderNotice, reminder: Reminder) {
    if reminder.sent is none { @due.add(reminder.next_try) }
  }
}

// How many reminders of a notice someone has had, and when the latest was.
pub data Reminded { times: Size, at: Moment }

pub data SendingIndexes { due: store.Due }

pub SendingIndexes is store.Indexes<Text, Moment> {
  fn add_keys(edit self, _notice: Text, time: Moment) { @due.add(time) }
}

pub data RemovalIndexes { due: store.Due }

pub RemovalIndexes is store.Indexes<Text, Moment> {
  fn add_keys(edit self, _notice: Text, time: Moment) { @due.add(time) }
}

pub type State {
  pub tokens: store.Table<Text, Token, store.InMemory, TokenIndexes> = store.Table(),  // by id
  pub staff: store.Table<Text, Employee> = store.Table(),  // by employee id
  pub notices: store.Table<Text, Notice> = store.Table(),  // by id
  pub corrections: store.Table<VersionKey, Correction> = store.Table(),
  pub trial_teams: store.Table<UnderNotice, TrialTeam> = store.Table(),

  // This has no index by employee. One would mix all notices' rows in memory, so that a sending had
  // to copy the whole of it, and removing a notice freed little.
  pub deliveries: store.Table<UnderNotice, Delivery> = store.Table(),
  pub completions: store.Table<UnderNotice, Moment> = store.Table(),  // the earliest on record
  pub decisions: store.Table<Text, Decision> = store.Table(),         // by notice

  // When each notice next goes to everyone who still needs it.
  pub sendings: store.Table<Text, Moment, store.InMemory, SendingIndexes> = store.Table(),

  pub reminders: store.Table<UnderNotice, Reminder, store.InMemory, ReminderIndexes> =
    store.Table(),
  pub reminded: store.Table<UnderNotice, Reminded> = store.Table(),  // by employee

  // The notices that have been removed, but whose rows are still being cleared away.
  pub removals: store.Table<Text, Moment, store.InMemory, RemovalIndexes> = store.Table(),
}

pub State is store.Tables

pub const database = saved_state.Database<State>.new()

// For a route whose change helps to make room. When memory is full, there may be room for the
// change and none to remember its idempotency key, and it then goes ahead without the key.
pub fn write_even_when_full(
  request: Request,
  caller: SignedIn<Text>,
  change: saved_state.Edit<State, Response>,
) -> Response {
  database.write(request, caller, change) catch error.Error { status: 507, .. } {
    database.change(caller, change)
  }
}

// A team that isn't in the trial has no wording until the trial has been judged.
pub fn State.wording_for(self, notice: Str, team: Str) -> Size? {
  if @trial_teams.get((notice, team)) is some(in_trial) { return in_trial.wording }
  decision = try @decisions.get(notice)
  decision.verdict.chosen()
}

pub fn State.latest_version(self, notice: Str, wording: Size) -> Size {
  @corrections.count_under((notice, wording))
}

// A version's subject and body.
pub spec fn State.saved_text(self, id: Text, wording: Size, version: Size) -> (Text, Text)? {
  notice = try @notices.row(id)
  posted = try notice.wordings.get(wording)
  if version == 0 { return (posted.subject, posted.body) }
  correction = try @corrections.row((id, wording, version))
  (correction.subject, correction.body)
}

pub fn State.text_of(self, id: Str, notice: Notice, wording: Size, version: Size) -> Wording {
  posted = notice.wordings[wording]
  if version == 0 { return posted }
  correction = @corrections.get((id, wording, version)) else panic("a notice keeps its versions")
  Wording { label: posted.label, subject: correction.subject, body: correction.body }
}

pub fn State.needs_notice(self, notice: Str, employee: Str) -> Bool {
  not @deliveries.has((notice, employee)) and not @completions.has((notice, employee))
}

pub type Status = done | left_out | not_done | unsent

table status_of(has_notice: Bool, has_record: Bool) -> Status {
  true  | true  => :done
  false | true  => :left_out
  true  | false => :not_done
  false | false => :unsent
}

pub fn State.status(self, notice: Str, employee: Str) -> Status {
  status_of(@deliveries.has((notice, employee)), @completions.has((notice, employee)))
}

// When someone last got the notice, or a reminder of it.
pub fn State.latest_arrival(self, notice: Str, employee: Str) -> Moment? {
  delivery = try @deliveries.get((notice, employee))
  max(delivery.at, @reminded.get((notice, employee))?.at else delivery.at)
}

// Whether anyone who came to need this notice now, by joining or by having their record withdrawn,
// would need a new sending to get it.
pub fn State.is_open_and_unscheduled(self, id: Str, now: Moment) -> Bool {
  @notices.get(id) is some(notice) and now <= notice.send_by and not @sendings.has(id)
}

pub fn State.has_rows_under(self, notice: Str) -> Bool {
  @trial_teams.count_under(notice) > 0
    or @corrections.count_under(notice) > 0
    or @deliveries.count_under(notice) > 0
    or @completions.count_under(notice) > 0
    or @reminders.count_under(notice) > 0
    or @reminded.count_under(notice) > 0
}

pub fn State.has_unsent_reminder(self, notice: Str) -> Bool {
  claim result == any id: Text {
    @reminders.row((notice, id)) is some(row) and row.sent is none
  }

  rows = @reminders.all().under(notice).to_list()
  prove every row in rows { @reminders.row((notice, row.0.1)) == row.1 }
  rows.any(row => row.1.sent is none)
}

pub State is saved_state.Stored {
  // A token may be revoked while a request that used it is still running.
  fn check_caller(self, user: saved_state.AppUser, _now: Moment) {
    hash = user.key_hash else return
    if @tokens.find(it => it.hash, hash) is none { fail error.new(401, code: "token_revoked") }
  }

  // This runs after every change, and if a rule is broken, nothing is saved.
  fn rules(before: State, after: State, edit tx: Tx) {
    // A new table has to be listed here, as a prompt to give it its rules.
    State {
      tokens: _,
      staff: _,
      notices: _,
      corrections: _,
      trial_teams: _,
      deliveries: _,
      completions: _,
      decisions: _,
      sendings: _,
      reminders: _,
      reminded: _,
      removals: _,
    } = after

    trial_rules(before, after, edit tx)
    delivery_rules(before, after, edit tx)
    correction_rules(before, after, edit tx)
    record_rules(before, after, edit tx)
    sending_rules(before, after, edit tx)
    reminder_rules(before, after, edit tx)
    removal_rules(before, after, edit tx)

    // The proofs in `delivery_rules` assume this of the state before a change. Having a
    // `proved require` here is also what passes on those above, for each route and job to prove.
    if not tx.skips_proof {
      proved require if before.wordings_follow_teams() { after.wordings_follow_teams() }
    }
  }
}
