// The rules that rules.stet has proved for every route and job, but doesn't run. tallies.stet,
// renames.stet, versions.stet and reminding.stet have one more each.
part of state

// The rules look at one change at a time. This is true of a new store, and every change keeps it
// true, so what follows from it holds however far apart two deliveries were made.
pub spec fn State.wordings_follow_teams(self) -> Bool {
  every key: UnderNotice {
    if @deliveries.row(key) is some(delivery) {
      if not @notices.has(key.0) {
        @removals.has(key.0)
      } else if @trial_teams.row((key.0, delivery.team)) is some(team) {
        delivery.wording == team.wording
      } else {
        @decisions.row(key.0) is some(decision)
          and delivery.wording == (decision.verdict.winner else 0)
      }
    }
  }
}

pub proof fn new_state_follows_teams() { claim State {}.wordings_follow_teams() }

// This is about the team that a delivery is listed under, and not the one on today's roster.
pub proof fn teammates_never_differ(state: State, notice: Text, one: Text, other: Text) {
  require state.wordings_follow_teams() and state.notices.has(notice)
  claim if state.deliveries.row((notice, one)) is some(ours)
      and state.deliveries.row((notice, other)) is some(theirs)
      and ours.team == theirs.team {
    ours.wording == theirs.wording
  }
}

// Whatever is corrected, a message reads as it did until its notice is removed.
spec fn messages_keep_their_text(before: State, after: State) -> Bool {
  every key: UnderNotice {
    if text_in_inbox(before, key) is some(text) and after.notices.has(key.0) {
      text_in_inbox(after, key) == text
    }
  }
}

spec fn text_in_inbox(state: State, key: UnderNotice) -> (Text, Text)? {
  delivery = try state.deliveries.row(key)
  state.saved_text(key.0, delivery.wording, delivery.version)
}

spec fn corrections_change_nothing_else(before: State, after: State) -> Bool {
  every key: VersionKey {
    if after.corrections.has(key) and not before.corrections.has(key) {
      identical(after, State { ..before, corrections: after.corrections })
    }
  }
}

// A trial's teams are the ones that are saved along with its notice.
spec fn new_trials_are_balanced(before: State, after: State) -> Bool {
  every id: Text {
    if after.notices.row(id) is some(notice) and before.notices.row(id) is none {
      every one in 0..notice.wordings.size {
        every other in 0..notice.wordings.size {
          people_added(before, after, one) * 4 <= people_added(before, after, other) * 5 + 3
            and every site: Text {
              teams_added(before, after, site, one) <= teams_added(before, after, site, other) + 1
            }
        }
      }
    }
  }
}

pub spec fn people_added(before: State, after: State, wording: Int) -> Int {
  after.trial_teams.sum(team => if team.wording == wording { team.size } else { 0 })
    - before.trial_teams.sum(team => if team.wording == wording { team.size } else { 0 })
}

pub spec fn teams_added(before: State, after: State, site: Text, wording: Int) -> Int {
  after.trial_teams.sum(team => if team.wording == wording and team.site == site { 1 } else { 0 })
    - before.trial_teams.sum(team => if team.wording == wording and team.site == site {
      1
    } else {
      0
    })
}

// Everyone in a trial's teams who needs the notice gets it as it's posted.
pub spec fn new_trials_have_whole_teams(before: State, after: State) -> Bool {
  every key: UnderNotice {
    if after.notices.has(key.0)
        and not before.notices.has(key.0)
        and after.staff.row(key.1) is some(employee)
        and after.trial_teams.has((key.0, employee.team)) {
      after.deliveries.has(key) or after.completions.has(key)
    }
  }
}
