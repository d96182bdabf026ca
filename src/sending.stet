// Puts notices in inboxes: the trial's at once, and everyone else's when the trial has been judged.
import error
import server/jobs
import server/saved_state { Tx }
import ./matching { Team }
import ./renames
import ./state {
  Decision, Notice, State, TrialTeam, UnderNotice, database, new_trials_have_whole_teams,
  people_added, teams_added,
}
import ./tallies
import ./teammates { Plan }
import ./verdicts { Verdict }
import ./versions

// Saves a new notice, and delivers it to the teams in its trial.
pub fn start_trial(
  edit state: State,
  id: Str,
  take notice: Notice,
  sets: [List<Team>],
  now: Moment,
) {
  // `State.rules` asks the same, and without these its proof for a post only just passes.
  claim new_trials_have_whole_teams(old state, state)
  claim if (old state).wordings_follow_teams() { state.wordings_follow_teams() }
  claim if (old state).wordings_follow_teams() {
    renames.deliveries_follow_teammates(old state, state)
      and versions.deliveries_have_right_versions(old state, state)
  }

  if state.removals.has(id) { panic("an id is never used twice") }
  state.sendings.put(id, notice.trial_ends)
  state.notices.insert(id, notice)
  for set, teams in sets {
    invariant are_added(old state, state, sets[..set], [])

    for wording, team in teams {
      invariant are_added(old state, state, sets[..set], teams[..wording])

      state.trial_teams.insert((id, team.name), TrialTeam {
        set,
        wording,
        site: team.site,
        size: team.size,
      })
    }
  }

  deliver(edit state, id, :by_lot, now)
}

// Whether the trial teams that were saved add up to these sets, and the start of one more.
spec fn are_added(before: State, after: State, sets: [List<Team>], next: [Team]) -> Bool {
  every group: Size {
    people_added(before, after, group)
        == matching.headcount(sets, group) + (next.get(group)?.size else 0)
      and every site: Text {
        teams_added(before, after, site, group)
          == matching.teams_from(sets, site, group)
            + if next.get(group) is some(team) and team.site == site { 1 } else { 0 }
      }
  }
}

// Someone who joins after a verdict still needs the notice, up to its final sending date. Each
// notice gets a sending of its own, so that no one change has to deliver them all.
pub fn schedule_for_newcomers(edit state: State, now: Moment) {
  ids = state.notices.all().keys()
  for done, id in ids {
    invariant every at in 0..done { not state.is_open_and_unscheduled(ids[at], now) }
    invariant every other: Text {
      if (old state).sendings.has(other) { state.sendings.has(other) }
    }

    if state.is_open_and_unscheduled(id, now) { state.sendings.insert(id, now) }
  }
}

// Makes each sending when its time comes, for as long as the server runs.
pub fn run() {
  jobs.when_due(database, state => state.sendings.times(it => it.due), send)
}

// The verdict and the deliveries are one change, so a crash can't leave a notice half sent.
pub fn send(edit state: State, edit tx: Tx, id: Str) {
  notice = state.notices.get(id) else panic("a notice outlasts its sendings")
  if not state.sendings.has(id) { panic("only a sending that's due is made") }
  verdict = state.decisions.get(id)?.verdict else judge(state, id, notice, tx.now)
  planned = teammates.deliveries_by_team(state, id, verdict.chosen(), tx.now)
  if not state.decisions.has(id) { state.decisions.insert(id, Decision { verdict, at: tx.now }) }
  deliver(edit state, id, :by_team(planned), tx.now)
  state.sendings.remove(id)
}

fn judge(state: State, id: Text, notice: Notice, now: Moment) -> Verdict {
  // A sending that fails is tried again.
  if now < notice.trial_ends { fail error.other("the clock went back as a trial ended") }
  tallies.verdict(state, id, notice)
}

// Delivers a notice to everyone who needs it and whose team is in the plan.
fn deliver(edit state: State, id: Str, plan: Plan, now: Moment) {
  claim every person: Text {
    if state.staff.row(person) is some(member) and state.needs_notice(id, person) {
      not plan.covers(state, id, member.team) and (old state).needs_notice(id, person)
    }
  }

  for row in state.staff.all() {
    invariant every person: Text {
      if state.staff.row(person) is some(earlier) and plan.covers(state, id, earlier.team) {
        _rest.rows_left().has(person) or not state.needs_notice(id, person)
      }
    }

    invariant every key: UnderNotice {
      if state.deliveries.row(key) is some(delivery) and not (old state).deliveries.has(key) {
        key.0 == id
          and state.staff.row(key.1) is some(recipient)
          and plan.gives(state, id, recipient.team, now, delivery)
      }
    }

    delivery = plan.delivery_to(state, id, row.value().team, now) else continue
    if state.needs_notice(id, row.key()) { state.deliveries.insert((id, row.key()), delivery) }
  }
}
