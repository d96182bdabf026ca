// Puts notices in inboxes: the trial's at once, and everyone else's when the trial has been judged.
import error
import server/jobs
import server/saved_state { Tx }
import ./matching { Team }
import ./renames
import ./state {
  database, Decision, Delivery, Notice, State, TrialTeam, UnderNotice, new_trials_have_whole_teams,
  people_added, teams_added,
}
import ./tallies
import ./versions

// Saves a new notice, and delivers it to the teams in its trial.
pub fn start_trial(
  edit state: State,
  id: Str,
  take notice: Notice,
  sets: [List<Team>],
  now: Moment,
) {
  // `State.rules` asks the same, and without these its proof for a post only just passes.
  claim new_trials_have_whole_teams(old state, state)
  claim if (old state).wordings_follow_teams() { state.wordings_follow_teams() }
  claim if (old state).wordings_follow_teams() {
    renames.deliveries_follow_teammates(old state, state)
      and versions.deliveries_have_right_versions(old state, state)
  }

  if state.removals.has(id) { panic("an id is never used twice") }
  state.sendings.put(id, notice.trial_ends)
  state.notices.insert(id, notice)
  for set, teams in sets {
    invariant are_added(old state, state, sets[..set], [])

    for wording, team in teams {
      invariant are_added(old state, state, sets[..set], teams[..wording])

      state.trial_teams.insert((id, team.name), TrialTeam {
        set,
        wording,
        site: team.site,
        size: team.size,
      })
    }
  }

  deliver(edit state, id, Map(), Map(), now)
}

// Whether the trial teams that were saved add up to these sets, and the start of one more.
spec fn are_added(before: State, after: State, sets: [List<Team>], next: [Team]) -> Bool {
  every group: Size {
    people_added(before, after, group)
        == matching.headcount(sets, group) + (next.get(group)?.size else 0)
      and every site: Text {
        teams_added(before, after, site, group)
          == matching.teams_from(sets, site, group)
            + if next.get(group) is some(team) and team.site == site { 1 } else { 0 }
      }
  }
}

// Someone who joins after a verdict still needs the notice, up to its final sending date. Each
// notice gets a sending of its own, so that no one change has to deliver them all.
pub fn schedule_for_newcomers(edit state: State, now: Moment) {
  ids = state.notices.all().keys()
  for done, id in ids {
    invariant every at in 0..done { not state.would_miss_newcomers(ids[at], now) }
    invariant every other: Text {
      if (old state).sendings.has(other) { state.sendings.has(other) }
    }

    if state.would_miss_newcomers(id, now) { state.sendings.insert(id, now) }
  }
}

// Makes each sending when its time comes, for as long as the server runs.
pub fn run() {
  jobs.when_due(database, state => state.sendings.times(it => it.due), send)
}

// The verdict and the deliveries are one change, so a crash can't leave a notice half sent.
pub fn send(edit state: State, edit tx: Tx, id: Str) {
  notice = state.notices.get(id) else panic("a notice outlasts its sendings")
  if not state.sendings.has(id) { panic("only a sending that's due is made") }
  with_verdict = not state.decisions.has(id)
  if with_verdict {
    // A sending that fails is tried again.
    if tx.now < notice.trial_ends { fail error.other("the clock went back as a trial ended") }
    verdict = tallies.verdict(state, id, notice)
    state.decisions.insert(id, Decision { verdict, at: tx.now })
  }

  former_names = renames.former_names(state, id, with_verdict)
  kept_versions = versions.kept_versions(state, id, former_names, with_verdict)
  deliver(edit state, id, former_names, kept_versions, tx.now)
  state.sendings.remove(id)
}

// Delivers a notice to everyone who needs it and whose team has a wording so far.
fn deliver(
  edit state: State,
  id: Str,
  former_names: Map<Text, Text>,
  kept_versions: Map<Text, Size>,
  now: Moment,
) {
  everyone = state.staff.all().keys()
  for done, employee_id in everyone {
    invariant every at in 0..done {
      if state.staff.row(everyone[at]) is some(earlier)
          and (state.decisions.has(id)
            or state.trial_teams.has((id, former_names.get(earlier.team) else earlier.team))) {
        not state.needs_notice(id, everyone[at])
      }
    }

    invariant every key: UnderNotice {
      if state.deliveries.row(key) is some(delivery) and not (old state).deliveries.has(key) {
        key.0 == id
          and state.staff.row(key.1) is some(recipient)
          and delivery.team == (former_names.get(recipient.team) else recipient.team)
          and state.wording_for(id, delivery.team) == delivery.wording
          and delivery.version
            == (kept_versions.get(recipient.team)
              else state.corrections.count_in(:under((id, delivery.wording))))
      }
    }

    if not state.needs_notice(id, employee_id) { continue }
    employee = state.staff.get(employee_id) else panic("the id came from this table")
    team = former_names.get(employee.team) else employee.team
    wording = state.wording_for(id, team) else continue
    version = kept_versions.get(employee.team) else state.latest_version(id, wording)
    state.deliveries.insert((id, employee_id), Delivery { team, wording, at: now, version })
  }
}
