// What the service desk is told about a notice and its trial.
import error
import json { Json }
import ./api_times { ApiTime, shown }
import ./state { Decision, Notice, Reminder, State, Wording }
import ./verdicts { Finding, Group }

pub data Report {
  id: Text,
  title: Text,
  wordings: List<Wording>,
  posted_at: Moment,
  trial_ends: ApiTime,
  send_by: ApiTime,
  sets: Int,
  sets_needed: Int,
  delivered: Int,
  is_overdue: Bool,
  verdict: VerdictView?,
  reminders: List<ReminderView>,
}

pub data VerdictView {
  decided_at: Moment,
  is_late: Bool,
  is_convincing: Bool,
  winner: Text?,
  sent: Text,
  groups: List<GroupView>,
}

pub data GroupView {
  wording: Text,
  eligible: Int,
  successes: Int,
  already_done: Int,
  percent: Int?,
  versus_default: Finding?,
  p_value: F64?,
}

pub data ReminderView {
  id: Text,
  at: ApiTime,
  quiet_seconds: Int,
  sent_at: Moment?,
  reminded: Int?,
}

pub Report is Json { writes_null = true }
pub VerdictView is Json { writes_null = true }
pub GroupView is Json { writes_null = true }
pub ReminderView is Json { writes_null = true }

pub fn report(state: State, id: Str, now: Moment) -> Report {
  notice = error.found(state.notices.get(id))
  Report {
    id,
    title: notice.title,
    wordings: latest_wordings(state, id, notice),
    posted_at: notice.posted_at,
    trial_ends: shown(notice.trial_ends),
    send_by: shown(notice.send_by),
    sets: notice.sets,
    sets_needed: verdicts.sets_needed(notice.wordings.size),
    delivered: state.deliveries.count_under(id),
    is_overdue: is_overdue(state, id, now),
    verdict: state.decisions.get(id).map(decision => verdict_view(notice, decision)),
    reminders: reminder_views(state, id),
  }
}

fn latest_wordings(state: State, id: Str, notice: Notice) -> List<Wording> {
  List.filled_by(notice.wordings.size, wording => {
    state.text_of(id, notice, wording, state.latest_version(id, wording))
  })
}

// Ids sort in the order that they were made.
fn reminder_views(state: State, notice: Str) -> List<ReminderView> {
  rows = state.reminders.all().under(notice).to_list().sorted_by(row => row.1.at)
  rows.map((((_, id), reminder)) => reminder_view(id, reminder))
}

pub fn reminder_view(id: Str, reminder: Reminder) -> ReminderView {
  ReminderView {
    id,
    at: shown(reminder.at),
    quiet_seconds: reminder.quiet_seconds,
    sent_at: reminder.sent?.at,
    reminded: reminder.sent?.people,
  }
}

const overdue_after = 60s

// A sending's time stays as it is while it's retried, and its row goes when it's made. An unsent
// reminder counts as a sending.
pub fn is_overdue(state: State, id: Str, now: Moment) -> Bool {
  if state.sendings.get(id) is some(due) and now - due > overdue_after { return true }
  reminders = state.reminders.all().under(id).values()
  reminders.any(reminder => reminder.sent is none and now - reminder.at > overdue_after)
}

fn verdict_view(notice: Notice, decision: Decision) -> VerdictView {
  Decision { verdict, at } = decision
  VerdictView {
    decided_at: at,
    is_late: at > notice.send_by,
    is_convincing: verdict.winner is not none,
    winner: verdict.winner.map(wording => notice.label(wording)),
    sent: notice.label(verdict.chosen()),
    groups: List.filled_by(verdict.groups.size, wording => {
      group_view(notice.label(wording), verdict.groups[wording])
    }),
  }
}

fn group_view(label: Str, group: Group) -> GroupView {
  GroupView {
    wording: label,
    eligible: group.score.eligible,
    successes: group.score.successes,
    already_done: group.score.already_done,
    percent: group.score.percent(),
    versus_default: group.versus_default?.finding,
    p_value: group.versus_default.map(comparison => F64(comparison.p_value) / 1e6),
  }
}
