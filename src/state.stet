// The stored data, and the rules that every change to it has to follow.
part proved_rules

import error
import json { Json }
import server/saved_state { Tx }
import server/store
import ./access
import ./reminding
import ./renames
import ./tallies
import ./verdicts { Verdict }
import ./versions

pub type Name = Text
  where not it.is_blank() and it.size <= 100, "must have 1 to 100 bytes, and not be blank"

// An id has to fit in a URL's path as it is.
pub type EmployeeId = Text
  where is_employee_id(it), "must be a letter or a digit, and then up to 99 of those or . _ - + ' @"

fn is_employee_id(id: Str) -> Bool {
  first = id.bytes.first() else return false
  id.size <= 100
    and (first.is_letter() or first.is_digit())
    and id.bytes.all(c => c.is_letter() or c.is_digit() or c is '.' | '_' | '-' | '+' | '\'' | '@')
}

pub data Employee { team: Name, site: Name }

// A role's `code` stands for it once its holder has signed in. No role includes another.
pub table Role | code: Int {
  employee     | 0
  portal       | 1
  technician   | 2
  author       | 3
  admin        | 4
}

pub type IssuedRole = Role where it is not :admin, "can't be admin"

// An employee's token has their id as its name.
pub data Token { role: IssuedRole, name: Name, hash: Text }
pub data TokenIndexes { hash: store.Index<Text> }

pub TokenIndexes is store.Indexes<Text, Token> {
  fn add_keys(edit self, _id: Text, token: Token) { @hash.add_unique(token.hash) }
}

pub type Title = Text
  where not it.is_blank() and it.size <= 300, "must have 1 to 300 bytes, and not be blank"

pub type Body = Text
  where not it.is_blank() and it.size <= 10_000, "must have 1 to 10,000 bytes, and not be blank"

// The label is for the service desk, and employees don't see it.
pub data Wording is Json { label: Name, subject: Title, body: Body }

// The first is the default. Elsewhere, a `wording` that's a number is a position in this list.
pub type Wordings = List<Wording>
  where 2 <= it.size <= 8 and has_distinct_labels(it), "must be 2 to 8, each with its own label"

fn has_distinct_labels(wordings: [Wording]) -> Bool {
  wordings.all(one => wordings.count(other => other.label == one.label) == 1)
}

// `tx.now` is rounded down to this, so a finer time may be a little later and still have passed.
pub const clock_tick = 1ms

// A trial ends at least this long before the final sending date, since sending isn't instant.
pub const sending_time = 60s

pub data Notice {
  title: Title,
  wordings: Wordings,
  sets: Size,  // how many matched sets of teams are in its trial
  posted_at: Moment,
  trial_ends: Moment,
  send_by: Moment,
} where posted_at < trial_ends and trial_ends + sending_time <= send_by

pub fn Notice.label(self, wording: Size) -> Text { @wordings[wording].label }

// A wording's whole text after a correction. Version 0 is as it was posted, and has no row.
pub data Correction { subject: Title, body: Body }

// A notice's id, a wording, and one of its versions.
pub type VersionKey = (Text, Size, Size)

// A team in a trial, as it was when the trial began.
pub data TrialTeam { set: Size, wording: Size, site: Text, size: Size }

// A notice in someone's inbox. `team` is the one that they were in when it arrived, under the name
// that it had when their teammates got the notice (see renames.stet). `version` says which text of
// the wording they got (see versions.stet).
pub data Delivery { team: Text, wording: Size, at: Moment, version: Size = 0 }

// A notice's id, and then a team's name, an employee's id or a reminder's.
pub type UnderNotice = (Text, Text)

pub data Decision { verdict: Verdict, at: Moment }

pub const max_reminders = 10

pub type QuietSeconds = Int where it >= 0

// It skips those who got the notice, or a reminder of it, less than 99% of `quiet_seconds` before.
// `next_try` starts as `at`, and moves a millisecond whenever it gives way (see reminding.stet).
pub data Reminder { at: Moment, quiet_seconds: QuietSeconds, next_try: Moment, sent: Sent? }
pub data Sent { at: Moment, people: Size }
pub data ReminderIndexes { due: store.Due }

pub ReminderIndexes is store.Indexes<UnderNotice, Reminder> {
  fn add_keys(edit self, _key: UnderNotice, reminder: Reminder) {
    if reminder.sent is none { @due.add(reminder.next_try) }
  }
}

// How many reminders of a notice someone has had, and when the latest was.
pub data Reminded { times: Size, at: Moment }

pub data SendingIndexes { due: store.Due }

pub SendingIndexes is store.Indexes<Text, Moment> {
  fn add_keys(edit self, _notice: Text, time: Moment) { @due.add(time) }
}

pub data RemovalIndexes { due: store.Due }

pub RemovalIndexes is store.Indexes<Text, Moment> {
  fn add_keys(edit self, _notice: Text, time: Moment) { @due.add(time) }
}

pub type State {
  pub tokens: store.Table<Text, Token, store.InMemory, TokenIndexes> = store.Table(),  // by id
  pub staff: store.Table<Text, Employee> = store.Table(),  // by employee id
  pub notices: store.Table<Text, Notice> = store.Table(),  // by id
  pub corrections: store.Table<VersionKey, Correction> = store.Table(),
  pub trial_teams: store.Table<UnderNotice, TrialTeam> = store.Table(),

  // This has no index by employee. One would mix all notices' rows in memory, so that a sending had
  // to copy the whole of it, and removing a notice freed little.
  pub deliveries: store.Table<UnderNotice, Delivery> = store.Table(),
  pub completions: store.Table<UnderNotice, Moment> = store.Table(),  // the earliest on record
  pub decisions: store.Table<Text, Decision> = store.Table(),         // by notice

  // When each notice next goes to everyone who still needs it.
  pub sendings: store.Table<Text, Moment, store.InMemory, SendingIndexes> = store.Table(),

  pub reminders: store.Table<UnderNotice, Reminder, store.InMemory, ReminderIndexes> =
    store.Table(),
  pub reminded: store.Table<UnderNotice, Reminded> = store.Table(),  // by employee

  // The notices that have been removed, but whose rows are still being cleared away.
  pub removals: store.Table<Text, Moment, store.InMemory, RemovalIndexes> = store.Table(),
}

pub State is store.Tables

pub const database = saved_state.Database<State>.new()

// A team that isn't in the trial has no wording until the trial has been judged.
pub fn State.wording_for(self, notice: Str, team: Str) -> Size? {
  if @trial_teams.get((notice, team)) is some(in_trial) { return in_trial.wording }
  decision = try @decisions.get(notice)
  decision.verdict.chosen()
}

pub fn State.latest_version(self, notice: Str, wording: Size) -> Size {
  @corrections.count_under((notice, wording))
}

// A version's subject and body.
pub spec fn State.saved_text(self, id: Text, wording: Size, version: Size) -> (Text, Text)? {
  notice = try @notices.row(id)
  posted = try notice.wordings.get(wording)
  if version == 0 { return (posted.subject, posted.body) }
  correction = try @corrections.row((id, wording, version))
  (correction.subject, correction.body)
}

pub fn State.text_of(self, id: Str, notice: Notice, wording: Size, version: Size) -> Wording {
  posted = notice.wordings[wording]
  if version == 0 { return posted }
  correction = @corrections.get((id, wording, version)) else panic("a notice keeps its versions")
  Wording { label: posted.label, subject: correction.subject, body: correction.body }
}

pub fn State.needs_notice(self, notice: Str, employee: Str) -> Bool {
  not @deliveries.has((notice, employee)) and not @completions.has((notice, employee))
}

pub type Status = done | left_out | not_done | unsent

table status_of(has_notice: Bool, has_record: Bool) -> Status {
  true  | true  => :done
  false | true  => :left_out
  true  | false => :not_done
  false | false => :unsent
}

pub fn State.status(self, notice: Str, employee: Str) -> Status {
  status_of(@deliveries.has((notice, employee)), @completions.has((notice, employee)))
}

// When someone last got the notice, or a reminder of it.
pub fn State.latest_arrival(self, notice: Str, employee: Str) -> Moment? {
  delivery = try @deliveries.get((notice, employee))
  max(delivery.at, @reminded.get((notice, employee))?.at else delivery.at)
}

pub fn State.would_miss_newcomers(self, id: Str, now: Moment) -> Bool {
  @notices.get(id) is some(notice) and now <= notice.send_by and not @sendings.has(id)
}

pub fn State.has_rows_under(self, notice: Str) -> Bool {
  @trial_teams.count_under(notice) > 0
    or @corrections.count_under(notice) > 0
    or @deliveries.count_under(notice) > 0
    or @completions.count_under(notice) > 0
    or @reminders.count_under(notice) > 0
    or @reminded.count_under(notice) > 0
}

pub fn State.has_unsent_reminder(self, notice: Str) -> Bool {
  claim result == any id: Text {
    @reminders.row((notice, id)) is some(row) and row.sent is none
  }

  rows = @reminders.all().under(notice).to_list()
  prove every row in rows { @reminders.row((notice, row.0.1)) == row.1 }
  rows.any(row => row.1.sent is none)
}

pub State is saved_state.Stored {
  // A token may be revoked while a request that used it is still running.
  fn check_caller(self, user: saved_state.AppUser, _now: Moment) {
    hash = user.key_hash else return
    if @tokens.find(it => it.hash, hash) is none { fail error.new(401, code: "token_revoked") }
  }

  // This runs after every change, and if a rule is broken, nothing is saved. Each `keeps_rule` is
  // also proved for every route and job.
  fn rules(before: State, after: State, edit tx: Tx) {
    State {
      tokens: _,
      staff,
      notices,
      corrections,
      trial_teams,
      deliveries,
      completions,
      decisions,
      sendings,
      reminders,
      reminded,
      removals,
    } = after

    deliveries_stay = deliveries.all_changes(before.deliveries, ((notice, _), old_row, new_row) => {
      if new_row is none { not notices.has(notice) } else { old_row is none }
    })

    versions_stay = corrections.all_changes(before.corrections, (key, old_row, new_row) => {
      if new_row is none { not notices.has(key.0) } else { old_row is none }
    })

    is_unchanged = deliveries_stay
      and versions_stay
      and notices.all_changes(before.notices, (_, old_row, new_row) => {
        old_row is none or new_row is none
      })

    kept_unchanged = tx.keeps_rule("nobody's wording changes after delivery", is_unchanged)
    proved require kept_unchanged

    is_in_time = corrections.all_changes(before.corrections, (key, _, new_row) => {
      new_row is none or (notices.get(key.0) is some(notice) and tx.now <= notice.send_by)
    })

    kept_in_time = tx.keeps_rule("a wording is only corrected by its final date", is_in_time)
    proved require kept_in_time

    author_corrects = corrections.all_changes(before.corrections, (_, _, new_row) => {
      new_row is none or access.may_correct_wordings(tx.role)
    })

    tx.guard_rule("only an author corrects a wording", author_corrects)

    teams_are_fixed = trial_teams.all_changes(
      before.trial_teams,
      ((notice, _), old_team, new_team) => {
        if new_team is none { return not notices.has(notice) }
        old_team is none and notices.has(notice) and not before.notices.has(notice)
      },
    )

    kept_teams = tx.keeps_rule("a trial's teams are fixed when it's posted", teams_are_fixed)
    proved require kept_teams

    // Only a sending may use a team's former name. Which name that is, is proved at the end.
    has_team_wording = deliveries.all_changes(
      before.deliveries,
      ((notice, id), _, new_delivery) => {
        delivery = new_delivery else return true
        may_be_renamed = before.sendings.has(notice) and not sendings.has(notice)
        staff.get(id) is some(employee)
          and (delivery.team == employee.team or may_be_renamed)
          and after.wording_for(notice, delivery.team) == delivery.wording
      },
    )

    kept_team_wording = tx.keeps_rule("teammates get the same wording", has_team_wording)
    proved require kept_team_wording

    is_dated_now = deliveries.all_new_values(before.deliveries, row => row.at, at => at == tx.now)
    kept_dates = tx.keeps_rule("a delivery can't be backdated", is_dated_now)
    proved require kept_dates

    // Otherwise a second record could turn a task that was done before delivery into a success. A
    // mistaken one has to be withdrawn first.
    keeps_earliest = completions.all_changes(before.completions, (_, old_time, new_time) => {
      time = new_time else return true
      time < tx.now + clock_tick and time <= (old_time else time)
    })

    kept_earliest =
      tx.keeps_rule("a completion is in the past, and never moves later", keeps_earliest)
    proved require kept_earliest

    by_technician = completions.all_changes(before.completions, ((notice, _), _, new_time) => {
      access.may_record_completions(tx.role) or (new_time is none and not notices.has(notice))
    })

    tx.guard_rule("only a technician says who has done a task", by_technician)

    is_due_again = completions.all_changes(before.completions, ((id, employee), _, new_time) => {
      notice = notices.get(id) else return true
      new_time is not none
        or not staff.has(employee)
        or deliveries.has((id, employee))
        or sendings.has(id)
        or notice.send_by < tx.now
    })

    kept_due = tx.keeps_rule("someone whose record is withdrawn is due the notice", is_due_again)
    proved require kept_due

    is_judged_once = decisions.all_changes(before.decisions, (id, old_decision, new_decision) => {
      if new_decision is none { return not notices.has(id) }
      old_decision is none and notices.get(id) is some(notice) and notice.trial_ends <= tx.now
    })

    kept_wait = tx.keeps_rule("a trial is judged once, after the whole wait", is_judged_once)
    proved require kept_wait

    starts_due =
      notices.all_changes(before.notices, (id, _, row) => row is none or sendings.has(id))
    is_scheduled = starts_due and sendings.all_changes(before.sendings, (id, _, new_time) => {
      time = new_time else return true
      notices.get(id) is some(notice) and time <= notice.send_by
    })

    kept_schedule = tx.keeps_rule("a notice is due to be sent by its final date", is_scheduled)
    proved require kept_schedule

    reached_everyone = sendings.all_changes(before.sendings, (notice, _, new_time) => {
      new_time is not none
        or staff.all()
          .keys()
          .all(id => deliveries.has((notice, id)) or completions.has((notice, id)))
    })

    kept_everyone = tx.keeps_rule("a sending reaches everyone who still needs it", reached_everyone)
    proved require kept_everyone

    nobody_joined =
      staff.all_changes(before.staff, (_, old_employee, _) => old_employee is not none)
    reaches_newcomers = nobody_joined or notices.all().keys().all(id => {
      sendings.has(id) or (notices.get(id) is some(notice) and notice.send_by < tx.now)
    })

    kept_newcomers =
      tx.keeps_rule("a newcomer is due each notice that's still open", reaches_newcomers)
    proved require kept_newcomers

    spares_trial = reminders.all_changes(before.reminders, ((id, _), old_row, new_row) => {
      reminder = new_row else return true
      old_row?.at == reminder.at
        or (notices.get(id) is some(notice) and notice.trial_ends <= reminder.at)
    })

    kept_trial = tx.keeps_rule("a reminder is set for after the wait", spares_trial)
    proved require kept_trial

    by_author = reminders.all_changes(before.reminders, (_, old_row, _) => {
      old_row is not none or access.may_schedule_reminders(tx.role)
    })

    tx.guard_rule("only an author schedules a reminder", by_author)

    by_author_or_admin = reminders.all_changes(before.reminders, ((notice, _), _, new_row) => {
      new_row is not none or not notices.has(notice) or access.may_cancel_reminders(tx.role)
    })

    tx.guard_rule("only an author or an admin cancels a reminder", by_author_or_admin)

    goes_once = reminders.all_changes(before.reminders, ((notice, _), old_row, new_row) => {
      old_row?.sent is none or (new_row is none and not notices.has(notice))
    })

    kept_once = tx.keeps_rule("a reminder that's been sent stays sent", goes_once)
    proved require kept_once

    waits = reminders.all_changes(before.reminders, ((notice, _), _, new_row) => {
      reminder = new_row else return true
      sent = reminder.sent else return true
      reminder.at <= sent.at == tx.now
        and before.decisions.has(notice)
        and not before.sendings.has(notice)
    })

    kept_waiting =
      tx.keeps_rule("a reminder waits for its time, the verdict and any sending", waits)
    proved require kept_waiting

    // Which of those it reaches is proved at the end.
    spares_the_done = reminded.all_changes(before.reminded, (key, _, new_row) => {
      if new_row is none { return not notices.has(key.0) }
      before.decisions.has(key.0) and before.deliveries.has(key) and not completions.has(key)
    })

    kept_done = tx.keeps_rule("only those who haven't done the task are reminded", spares_the_done)
    proved require kept_done

    was_finished = notices.all_changes(before.notices, (id, old_row, new_row) => {
      if new_row is not none { return true }
      old_row is some(notice)
        and notice.send_by < tx.now
        and not before.sendings.has(id)
        and not before.has_unsent_reminder(id)
    })

    kept_open = tx.keeps_rule("a notice is only removed once it has nothing to send", was_finished)
    proved require kept_open

    starts_clearing = notices.all_changes(before.notices, (id, _, new_row) => {
      new_row is not none or (removals.has(id) and not decisions.has(id))
    })

    goes_whole = starts_clearing and removals.all_changes(before.removals, (id, _, new_time) => {
      new_time is not none or not after.has_rows_under(id)
    })

    kept_whole = tx.keeps_rule("a removed notice is cleared until no row is left", goes_whole)
    proved require kept_whole

    by_admin = notices.all_changes(before.notices, (_, _, new_row) => {
      new_row is not none or access.may_remove_notices(tx.role)
    })

    tx.guard_rule("only an admin removes a notice", by_admin)

    // These are proved, and never run. Only the tests that break a rule on purpose skip them.
    if not tx.skips_proof {
      proved require if before.wordings_follow_teams() {
        after.wordings_follow_teams() and renames.deliveries_follow_teammates(before, after)
      }

      proved require if before.wordings_follow_teams() {
        versions.deliveries_have_right_versions(before, after)
      }

      proved require messages_keep_their_text(before, after)
      proved require corrections_change_nothing_else(before, after)
      proved require new_trials_are_balanced(before, after)
      proved require new_trials_have_whole_teams(before, after)
      proved require tallies.verdicts_follow_records(before, after)
      proved require reminding.reminders_reach_those_due(before, after, tx.now)
    }
  }
}
