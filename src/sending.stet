// Puts notices in inboxes.
import ./matching { Team }
import ./state { Delivery, Notice, State, TrialTeam }

// Saves a new notice, and delivers it to the teams in its trial.
pub fn start_trial(
  edit state: State,
  id: Str,
  take notice: Notice,
  sets: [List<Team>],
  now: Moment,
) {
  state.notices.insert(id, notice)
  for set, teams in sets {
    for wording, team in teams {
      state.trial_teams.insert((id, team.name), TrialTeam {
        set,
        wording,
        site: team.site,
        size: team.size,
      })
    }
  }

  deliver(edit state, id, now)
}

// Delivers a notice to everyone who needs it and whose team has a wording so far.
fn deliver(edit state: State, id: Str, now: Moment) {
  for (employee_id, employee) in state.staff.all().to_list() {
    if not state.needs_notice(id, employee_id) { continue }
    wording = state.wording_for(id, employee.team) else continue
    state.deliveries.insert((id, employee_id), Delivery { team: employee.team, wording, at: now })
  }
}
