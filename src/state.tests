// These tests break each rule in `State.rules` on purpose. The routes never do, so nothing else
// would notice if a rule were weakened or removed.
import ./samples { posted, sample_notice }

const red_on_trial = TrialTeam { set: 0, wording: 1, site: "north", size: 1 }

// Ann has notice n, since her team is in its trial, though she had already done the task. Bo has
// joined that team since, and Cy's team isn't in the trial.
fn on_trial() -> State {
  var state = State {}
  for (id, team) in [("ann", "red"), ("bo", "red"), ("cy", "blue")] {
    state.staff.insert(id, Employee { team, site: "north" })
  }

  state.notices.insert("n", sample_notice())
  state.sendings.insert("n", posted + 1h)
  state.trial_teams.insert(("n", "red"), red_on_trial)
  state.hand_to("ann", "red", 1)
  state.completions.insert(("n", "ann"), posted - 1h)
  state
}

fn State.hand_to(edit self, employee: Str, team: Str, wording: Size, at: Moment = posted) {
  @deliveries.put(("n", employee), Delivery { team, wording, at })
}

fn is_allowed(elapsed: Duration, make_edit: fn(edit State)) -> Bool {
  is_allowed_from(on_trial(), elapsed, make_edit)
}

fn is_allowed_from(before: State, elapsed: Duration, make_edit: fn(edit State)) -> Bool {
  is_allowed_by(:technician, before, elapsed, make_edit)
}

fn is_allowed_by(role: Role, before: State, elapsed: Duration, make_edit: fn(edit State)) -> Bool {
  var after = copy before, tx = saved_state.fake_tx("", posted + elapsed, role.code)
  make_edit(edit after)
  saved_state.run_rules(before, after, edit tx)
  tx.broken_rule is none
}

test "teammates get the same wording" {
  expect is_allowed(0s, state => state.hand_to("bo", "red", 1))
  expect not is_allowed(0s, state => state.hand_to("bo", "red", 0))
  expect not is_allowed(0s, state => state.hand_to("cy", "red", 1))
  expect not is_allowed(0s, state => state.hand_to("cy", "blue", 0))
}

test "a delivery can't be backdated" {
  expect not is_allowed(1s, state => state.hand_to("bo", "red", 1))
}

test "nobody's wording changes after delivery" {
  expect not is_allowed(0s, state => state.hand_to("ann", "red", 0))
  expect not is_allowed(0s, state => state.deliveries.remove(("n", "ann")))
  expect not is_allowed(0s, state => {
    notice = sample_notice()
    state.notices.put("n", Notice { ..notice, wordings: notice.wordings.reversed() })
  })
}

fn State.correct(edit self, subject: Title) {
  @corrections.put(("n", 1, 1), Correction { subject, body: "Please update." })
}

test "a version of a wording stays as it is" {
  var corrected = on_trial()
  corrected.correct("A")
  expect not is_allowed_by(:author, corrected, 0s, state => state.correct("B"))
  expect not is_allowed_by(:author, corrected, 0s, state => state.corrections.remove(("n", 1, 1)))
}

test "a wording is only corrected by its final date" {
  expect is_allowed_by(:author, on_trial(), 2h, state => state.correct("A"))
  expect not is_allowed_by(:author, on_trial(), 2h + 1ms, state => state.correct("A"))
}

test "only an author corrects a wording" {
  role = each(Role.all)
  expect (role is :author) == is_allowed_by(role, on_trial(), 0s, state => state.correct("A"))
}

test "a trial's teams are fixed when it's posted" {
  expect not is_allowed(0s, state => state.trial_teams.insert(("n", "blue"), red_on_trial))
  expect not is_allowed(0s, state => state.trial_teams.remove(("n", "red")))
}

test "a completion is in the past, and never moves later" {
  expect is_allowed(1m, state => state.completions.put(("n", "ann"), posted - 2h))
  expect not is_allowed(1m, state => state.completions.put(("n", "ann"), posted + 1s))
  expect not is_allowed(1m, state => state.completions.put(("n", "bo"), posted + 2m))
  expect not is_allowed(1m, state => state.completions.put(("n", "bo"), posted + 1m + 1ms))
}

test "only a technician says who has done a task" {
  role = each(Role.all)
  expect (role is :technician)
    == is_allowed_by(role, on_trial(), 0s, state => { state.completions.put(("n", "bo"), posted) })
  expect (role is :technician)
    == is_allowed_by(role, on_trial(), 0s, state => state.completions.remove(("n", "ann")))
}

fn State.decide(edit self) {
  @decisions.put("n", Decision { verdict: Verdict { groups: [], winner: none }, at: posted + 1h })
}

test "a trial is judged after the whole wait" {
  expect is_allowed(1h, state => state.decide())
  expect not is_allowed(1h - 1ms, state => state.decide())
}

test "a notice is due to be sent by its final date" {
  expect is_allowed(0s, state => state.sendings.put("n", posted + 2h))
  expect not is_allowed(0s, state => state.sendings.put("n", posted + 3h))
  expect not is_allowed(0s, state => state.notices.insert("unscheduled", sample_notice()))
}

fn State.send_to_all_but_cy(edit self) {
  @decide()
  @hand_to("bo", "red", 1, posted + 1h)
  @sendings.remove("n")
}

test "a sending reaches everyone who still needs it" {
  expect not is_allowed(1h, state => state.send_to_all_but_cy())
  expect is_allowed(1h, state => {
    state.send_to_all_but_cy()
    state.completions.put(("n", "cy"), posted)
  })
}

test "a sending may use a team's former name, but only with that name's wording" {
  wording = each(0, 1)
  expect (wording == 1) == is_allowed(1h, state => {
    state.send_to_all_but_cy()
    state.hand_to("cy", "red", wording, posted + 1h)
  })
}

fn after_verdict() -> State {
  var state = on_trial()
  state.send_to_all_but_cy()
  state.hand_to("cy", "blue", 0, posted + 1h)
  state
}

test "a verdict is final" {
  expect not is_allowed_from(after_verdict(), 1h, state => state.decisions.remove("n"))
}

fn State.hire(edit self) { @staff.insert("di", Employee { team: "red", site: "north" }) }

test "a newcomer is due each notice that's still open" {
  expect not is_allowed_from(after_verdict(), 2h, state => state.hire())
  expect is_allowed_from(after_verdict(), 2h + 1ms, state => state.hire())
}

test "someone whose record is withdrawn is due the notice" {
  var before = on_trial()
  before.send_to_all_but_cy()
  before.completions.insert(("n", "cy"), posted)
  expect not is_allowed_from(before, 2h, state => state.completions.remove(("n", "cy")))
  expect is_allowed_from(before, 2h + 1ms, state => state.completions.remove(("n", "cy")))
  expect is_allowed_from(before, 2h, state => state.completions.remove(("n", "ann")))
  expect is_allowed_from(before, 2h, state => {
    state.completions.remove(("n", "cy"))
    state.sendings.insert("n", posted + 2h)
  })
}

fn State.remove_notice(edit self) {
  @notices.remove("n")
  @decisions.remove("n")
  @removals.insert("n", posted)
}

test "a notice is only removed once it has nothing to send" {
  expect is_allowed_by(:admin, after_verdict(), 2h + 1ms, state => state.remove_notice())
  expect not is_allowed_by(:admin, after_verdict(), 2h, state => state.remove_notice())

  var stuck = after_verdict()
  stuck.sendings.insert("n", posted + 2h)
  expect not is_allowed_by(:admin, stuck, 3h, state => {
    state.remove_notice()
    state.sendings.remove("n")
  })
}

test "only an admin removes a notice" {
  role = each(Role.all)
  expect (role is :admin)
    == is_allowed_by(role, after_verdict(), 3h, state => state.remove_notice())
}

fn State.clear_ann(edit self) {
  @deliveries.remove(("n", "ann"))
  @completions.remove(("n", "ann"))
}

test "a removed notice is cleared until no row is left" {
  expect not is_allowed_by(:admin, after_verdict(), 3h, state => {
    state.remove_notice()
    state.removals.remove("n")
  })

  var removed = after_verdict()
  removed.remove_notice()
  expect is_allowed_by(:employee, removed, 3h, state => state.clear_ann())
  expect not is_allowed_by(:employee, removed, 3h, state => {
    state.clear_ann()
    state.removals.remove("n")
  })
}

fn State.set_reminder(edit self, id: Str, at: Moment) {
  @reminders.put(("n", id), Reminder { at, quiet_seconds: 0, next_try: at, sent: none })
}

test "a reminder is set for after the wait" {
  expect is_allowed_by(:author, on_trial(), 0s, state => state.set_reminder("r", posted + 1h))
  expect not is_allowed_by(:author, on_trial(), 0s, state => state.set_reminder("r", posted + 59m))
  expect not is_allowed_from(with_reminder(), 0s, state => state.set_reminder("r", posted + 59m))
}

test "only an author schedules a reminder" {
  role = each(Role.all)
  expect (role is :author)
    == is_allowed_by(role, on_trial(), 0s, state => state.set_reminder("r", posted + 1h))
}

fn with_reminder() -> State {
  var state = after_verdict()
  state.set_reminder("r", posted + 2h)
  state
}

test "a notice isn't removed while it has a reminder to send" {
  expect not is_allowed_by(:admin, with_reminder(), 3h, state => state.remove_notice())
}

test "only an author or an admin cancels a reminder" {
  role = each(Role.all)
  expect (role is :author | :admin)
    == is_allowed_by(role, with_reminder(), 1h, state => state.reminders.remove(("n", "r")))
}

fn State.mark_sent(edit self, at: Moment) {
  _ = @reminders.update(("n", "r"), reminder => { reminder.sent = Sent { at, people: 0 } })
}

test "a reminder waits for its time, the verdict and any sending" {
  expect is_allowed_from(with_reminder(), 2h, state => state.mark_sent(posted + 2h))
  expect not is_allowed_from(with_reminder(), 119m, state => state.mark_sent(posted + 119m))
  expect not is_allowed_from(with_reminder(), 119m, state => state.mark_sent(posted + 2h))

  var undecided = with_reminder(), sending = with_reminder()
  undecided.decisions.remove("n")
  sending.sendings.insert("n", posted + 2h)
  for before in [undecided, sending] {
    expect not is_allowed_from(before, 2h, state => state.mark_sent(posted + 2h))
  }
}

test "a reminder that's been sent stays sent" {
  var sent = with_reminder()
  sent.mark_sent(posted + 2h)
  expect not is_allowed_by(:author, sent, 3h, state => state.mark_sent(posted + 3h))
  expect not is_allowed_by(:author, sent, 3h, state => state.set_reminder("r", posted + 2h))
  expect not is_allowed_by(:author, sent, 3h, state => state.reminders.remove(("n", "r")))
}

fn State.remind(edit self, employee: Str) {
  @reminded.put(("n", employee), Reminded { times: 1, at: posted + 2h })
}

test "only those who haven't done the task are reminded" {
  expect is_allowed_from(with_reminder(), 2h, state => state.remind("bo"))
  expect not is_allowed_from(with_reminder(), 2h, state => state.remind("ann"))
  expect not is_allowed_from(with_reminder(), 2h, state => state.remind("stranger"))
}
