// The rules that every change to the stored data has to follow, by subject. There are three kinds:
// - `keeps_rule` tests a rule after every change, and the `proved require kept` below it has the
//   rule proved for every route and job too.
// - `guard_rule` only tests it.
// - The rest would be slow to test, so they're only proved. The tests that break a rule on purpose
//   skip those. proved_rules.stet defines the ones that name no other module.
part of state

fn trial_rules(before: State, after: State, edit tx: Tx) {
  var kept = tx.keeps_rule(
    "a trial's teams are fixed when it's posted",
    after.trial_teams.all_changes(before.trial_teams, ((notice, _), old_team, new_team) => {
      if new_team is none { return not after.notices.has(notice) }
      old_team is none and after.notices.has(notice) and not before.notices.has(notice)
    }),
  )
  proved require kept

  kept = tx.keeps_rule(
    "a trial is judged once, after the whole wait",
    after.decisions.all_changes(before.decisions, (id, old_decision, new_decision) => {
      if new_decision is none { return not after.notices.has(id) }
      old_decision is none and after.notices.get(id) is some(notice) and notice.trial_ends <= tx.now
    }),
  )
  proved require kept

  if not tx.skips_proof {
    proved require new_trials_are_balanced(before, after)
    proved require new_trials_have_whole_teams(before, after)
    proved require tallies.verdicts_follow_records(before, after)
  }
}

fn delivery_rules(before: State, after: State, edit tx: Tx) {
  var kept = tx.keeps_rule(
    "nobody's wording changes after delivery",
    after.deliveries.all_changes(before.deliveries, ((notice, _), old_row, new_row) => {
      if new_row is none { not after.notices.has(notice) } else { old_row is none }
    })
      and after.corrections.all_changes(before.corrections, (key, old_row, new_row) => {
        if new_row is none { not after.notices.has(key.0) } else { old_row is none }
      })
      and after.notices.all_changes(before.notices, (_, old_row, new_row) => {
        old_row is none or new_row is none
      }),
  )
  proved require kept

  // Only a sending may use a team's former name. Which name that is, is proved below.
  kept = tx.keeps_rule(
    "teammates get the same wording",
    after.deliveries.all_changes(before.deliveries, ((notice, id), _, new_delivery) => {
      delivery = new_delivery else return true
      may_be_renamed = before.sendings.has(notice) and not after.sendings.has(notice)
      after.staff.get(id) is some(employee)
        and (delivery.team == employee.team or may_be_renamed)
        and after.wording_for(notice, delivery.team) == delivery.wording
    }),
  )
  proved require kept

  kept = tx.keeps_rule(
    "a delivery can't be backdated",
    after.deliveries.all_new_values(before.deliveries, row => row.at, at => at == tx.now),
  )
  proved require kept

  if not tx.skips_proof {
    proved require if before.wordings_follow_teams() {
      renames.deliveries_follow_teammates(before, after)
    }

    proved require if before.wordings_follow_teams() {
      versions.deliveries_have_right_versions(before, after)
    }

    proved require messages_keep_their_text(before, after)
  }
}

fn correction_rules(before: State, after: State, edit tx: Tx) {
  kept = tx.keeps_rule(
    "a wording is only corrected by its final date",
    after.corrections.all_changes(before.corrections, (key, _, new_row) => {
      new_row is none or (after.notices.get(key.0) is some(notice) and tx.now <= notice.send_by)
    }),
  )
  proved require kept

  tx.guard_rule(
    "only an author corrects a wording",
    after.corrections.all_changes(before.corrections, (_, _, new_row) => {
      new_row is none or access.may_correct_wordings(tx.role)
    }),
  )

  if not tx.skips_proof {
    proved require corrections_change_nothing_else(before, after)
  }
}

fn record_rules(before: State, after: State, edit tx: Tx) {
  // Otherwise a second record could turn a task that was done before delivery into a success. A
  // mistaken one has to be withdrawn first.
  kept = tx.keeps_rule(
    "a completion is in the past, and never moves later",
    after.completions.all_changes(before.completions, (_, old_time, new_time) => {
      time = new_time else return true
      time < tx.now + clock_tick and time <= (old_time else time)
    }),
  )
  proved require kept

  tx.guard_rule(
    "only a technician says who has done a task",
    after.completions.all_changes(before.completions, ((notice, _), _, new_time) => {
      access.may_record_completions(tx.role) or (new_time is none and not after.notices.has(notice))
    }),
  )
}

fn sending_rules(before: State, after: State, edit tx: Tx) {
  var kept = tx.keeps_rule(
    "a notice is due to be sent by its final date",
    after.notices.all_changes(before.notices, (id, _, row) => row is none or after.sendings.has(id))
      and after.sendings.all_changes(before.sendings, (id, _, new_time) => {
        time = new_time else return true
        after.notices.get(id) is some(notice) and time <= notice.send_by
      }),
  )
  proved require kept

  kept = tx.keeps_rule(
    "a sending reaches everyone who still needs it",
    after.sendings.all_changes(before.sendings, (notice, _, new_time) => {
      new_time is not none or after.staff.all().keys().all(id => {
        after.deliveries.has((notice, id)) or after.completions.has((notice, id))
      })
    }),
  )
  proved require kept

  kept = tx.keeps_rule(
    "a newcomer is due each notice that's still open",
    after.staff.all_changes(before.staff, (_, old_employee, _) => old_employee is not none)
      or after.notices.all().keys().all(id => {
        after.sendings.has(id)
          or (after.notices.get(id) is some(notice) and notice.send_by < tx.now)
      }),
  )
  proved require kept

  kept = tx.keeps_rule(
    "someone whose record is withdrawn is due the notice",
    after.completions.all_changes(before.completions, ((id, employee), _, new_time) => {
      notice = after.notices.get(id) else return true
      new_time is not none
        or not after.staff.has(employee)
        or after.deliveries.has((id, employee))
        or after.sendings.has(id)
        or notice.send_by < tx.now
    }),
  )
  proved require kept
}

fn reminder_rules(before: State, after: State, edit tx: Tx) {
  var kept = tx.keeps_rule(
    "a reminder is set for after the wait",
    after.reminders.all_changes(before.reminders, ((id, _), old_row, new_row) => {
      reminder = new_row else return true
      old_row?.at == reminder.at
        or (after.notices.get(id) is some(notice) and notice.trial_ends <= reminder.at)
    }),
  )
  proved require kept

  tx.guard_rule(
    "only an author schedules a reminder",
    after.reminders.all_changes(before.reminders, (_, old_row, _) => {
      old_row is not none or access.may_schedule_reminders(tx.role)
    }),
  )

  tx.guard_rule(
    "only an author or an admin cancels a reminder",
    after.reminders.all_changes(before.reminders, ((notice, _), _, new_row) => {
      new_row is not none or not after.notices.has(notice) or access.may_cancel_reminders(tx.role)
    }),
  )

  kept = tx.keeps_rule(
    "a reminder that's been sent stays sent",
    after.reminders.all_changes(before.reminders, ((notice, _), old_row, new_row) => {
      old_row?.sent is none or (new_row is none and not after.notices.has(notice))
    }),
  )
  proved require kept

  kept = tx.keeps_rule(
    "a reminder waits for its time, the verdict and any sending",
    after.reminders.all_changes(before.reminders, ((notice, _), _, new_row) => {
      reminder = new_row else return true
      sent = reminder.sent else return true
      reminder.at <= sent.at == tx.now
        and before.decisions.has(notice)
        and not before.sendings.has(notice)
    }),
  )
  proved require kept

  // Which of those it reaches is proved below.
  kept = tx.keeps_rule(
    "only those who haven't done the task are reminded",
    after.reminded.all_changes(before.reminded, (key, _, new_row) => {
      if new_row is none { return not after.notices.has(key.0) }
      before.decisions.has(key.0) and before.deliveries.has(key) and not after.completions.has(key)
    }),
  )
  proved require kept

  if not tx.skips_proof {
    proved require reminding.reminders_reach_those_due(before, after, tx.now)
  }
}

fn removal_rules(before: State, after: State, edit tx: Tx) {
  var kept = tx.keeps_rule(
    "a notice is only removed once it has nothing to send",
    after.notices.all_changes(before.notices, (id, old_row, new_row) => {
      if new_row is not none { return true }
      old_row is some(notice)
        and notice.send_by < tx.now
        and not before.sendings.has(id)
        and not before.has_unsent_reminder(id)
    }),
  )
  proved require kept

  kept = tx.keeps_rule(
    "a removed notice is cleared until no row is left",
    after.notices.all_changes(before.notices, (id, _, new_row) => {
      new_row is not none or (after.removals.has(id) and not after.decisions.has(id))
    })
      and after.removals.all_changes(before.removals, (id, _, new_time) => {
        new_time is not none or not after.has_rows_under(id)
      }),
  )
  proved require kept

  tx.guard_rule(
    "only an admin removes a notice",
    after.notices.all_changes(before.notices, (_, _, new_row) => {
      new_row is not none or access.may_remove_notices(tx.role)
    }),
  )
}
