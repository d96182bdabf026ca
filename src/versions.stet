// Decides which version of a corrected wording a team gets. That's the latest, unless teammates
// already have that wording, since teammates get the same text. Then it's the version that most of
// those have, and the newest on a tie. As in renames.stet, one person who moves out of a trial
// can't bring its typo to the whole of a team that's waiting for the verdict.
import ./renames
import ./state { Delivery, State, UnderNotice }

pub spec fn deliveries_have_right_versions(before: State, after: State) -> Bool {
  every key: UnderNotice {
    if after.deliveries.row(key) is some(delivery) and not before.deliveries.has(key) {
      before.staff.row(key.1) is some(employee)
        and is_right_version(
          delivery.version,
          before.corrections.count_in(:under((key.0, delivery.wording))),
          teammates_versions(
            before,
            key.0,
            employee.team,
            delivery.wording,
            not before.decisions.has(key.0),
          ),
        )
    }
  }
}

spec fn is_right_version(version: Size, latest: Int, held: [Size]) -> Bool {
  if held.size == 0 { version == latest } else { is_commonest(held, version) }
}

spec fn is_commonest(held: [Size], version: Size) -> Bool {
  held.has(version) and every other: Size {
    count_of(held, other) < count_of(held, version)
      or (count_of(held, other) == count_of(held, version) and other <= version)
  }
}

spec fn count_of(held: [Size], version: Size) -> Int { held.count(one => one == version) }

// A notice that was never corrected has no earlier version for anyone to hold.
spec fn teammates_versions(
  state: State,
  notice: Text,
  team: Text,
  wording: Size,
  with_verdict: Bool,
) -> List<Size> {
  if state.corrections.count_in(:under(notice)) == 0 { return [] }
  was_waiting = with_verdict and not state.trial_teams.has((notice, team))
  versions_of(renames.deciding_deliveries(state, notice, team, was_waiting), wording)
}

spec fn versions_of(received: [Delivery], wording: Size) -> List<Size> {
  received.filter(row => row.wording == wording).map(row => row.version)
}

// What that means for teammates who get a notice together.
pub proof fn teammates_get_one_version(
  before: State,
  after: State,
  notice: Text,
  one: Text,
  other: Text,
) {
  require deliveries_have_right_versions(before, after)
  require not before.deliveries.has((notice, one)) and not before.deliveries.has((notice, other))
  require before.staff.row(one)?.team == before.staff.row(other)?.team
  claim if after.deliveries.row((notice, one)) is some(ours)
      and after.deliveries.row((notice, other)) is some(theirs)
      and ours.wording == theirs.wording {
    ours.version == theirs.version
  }
}

// Whether `kept` is right for a team whose deliveries are to be listed under `name`.
spec fn is_kept_for(
  state: State,
  notice: Text,
  team: Text,
  name: Text,
  with_verdict: Bool,
  kept: Size?,
) -> Bool {
  wording = state.wording_for(notice, name) else return true
  held = teammates_versions(state, notice, team, wording, with_verdict)
  if kept is some(version) { is_commonest(held, version) } else { held.size == 0 }
}

// Returns the version for each team that follows its people, by its present name.
pub fn kept_versions(
  state: State,
  notice: Text,
  former_names: Map<Text, Text>,
  with_verdict: Bool,
) -> Map<Text, Size> {
  claim every team: Text {
    is_kept_for(
      state,
      notice,
      team,
      former_names.get(team) else team,
      with_verdict,
      result.get(team),
    )
  }

  var kept = Map<Text, Size>()
  if state.corrections.count_under(notice) == 0 { return kept }
  teams = renames.by_team(state)
  for team, members in teams {
    invariant every other: Text {
      if _rest.has(other) {
        not kept.has(other)
      } else {
        is_kept_for(
          state,
          notice,
          other,
          former_names.get(other) else other,
          with_verdict,
          kept.get(other),
        )
      }
    }

    wording = state.wording_for(notice, former_names.get(team) else team) else continue
    was_waiting = with_verdict and not state.trial_teams.has((notice, team))
    received = renames.deciding(state, notice, team, members, was_waiting)
    if commonest_version(received, wording) is some(version) { kept[team] = version }
  }

  kept
}

fn commonest_version(received: [Delivery], wording: Size) -> Size? {
  claim (result is none) == (versions_of(received, wording).size == 0)
  claim if result is some(version) { is_commonest(versions_of(received, wording), version) }

  held = received.filter(row => row.wording == wording).map(row => row.version)
  var best: Size? = none, most = 0
  by_version = held.group_by(version => version)
  for version, alike in by_version {
    invariant if best is some(found) {
      held.has(found) and most == count_of(held, found)
    } else {
      most == 0
    }

    invariant every other: Size {
      _rest.has(other)
        or count_of(held, other) == 0
        or count_of(held, other) < most
        or (count_of(held, other) == most and other <= (best else 0))
    }

    prove alike.size == count_of(held, version)
    if (alike.size, version) < (most, best else 0) { continue }
    best = version
    most = alike.size
  }

  best
}
