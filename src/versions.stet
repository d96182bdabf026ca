// Decides which version of a corrected wording a team gets. That's the latest, unless teammates
// already have that wording, since teammates get the same text. Then it's the version that most of
// those have, and the newest on a tie. As in renames.stet, one person who moves out of a trial
// can't bring its typo to the whole of a team that's waiting for the verdict.
import ./renames
import ./state { Delivery, State }

// Returns the version for each team that follows its people, by its present name.
pub fn kept_versions(
  state: State,
  notice: Text,
  former_names: Map<Text, Text>,
  with_verdict: Bool,
) -> Map<Text, Size> {
  var kept = Map<Text, Size>()
  if state.corrections.count_under(notice) == 0 { return kept }
  by_team = state.staff.all().to_list().group_by(row => row.1.team)
  for team, members in by_team {
    wording = state.wording_for(notice, former_names.get(team) else team) else continue
    was_waiting = with_verdict and not state.trial_teams.has((notice, team))
    received = renames.deciding(state, notice, team, members, was_waiting)
    if commonest_version(received, wording) is some(version) { kept[team] = version }
  }

  kept
}

fn commonest_version(received: [Delivery], wording: Size) -> Size? {
  held = received.filter(row => row.wording == wording).map(row => row.version)
  var best: Size? = none, most = 0
  by_version = held.group_by(version => version)
  for version, alike in by_version {
    if (alike.size, version) < (most, best else 0) { continue }
    best = version
    most = alike.size
  }

  best
}
