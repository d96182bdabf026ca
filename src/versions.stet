// Decides which version of a corrected wording a team gets. That's the latest, unless teammates
// already have that wording, since teammates get the same text. Then it's the version that most of
// those have, and the newest on a tie. A team outside the trial that's awaiting the verdict gets
// the latest regardless.
import ./state { Delivery, State, UnderNotice }
import ./teammates { deliveries_to, is_awaiting_verdict }

pub spec fn deliveries_have_right_versions(before: State, after: State) -> Bool {
  every key: UnderNotice {
    if after.deliveries.row(key) is some(delivery) and not before.deliveries.has(key) {
      before.staff.row(key.1) is some(employee)
        and is_right_version(before, key.0, employee.team, delivery.wording, delivery.version)
    }
  }
}

pub spec fn is_right_version(
  state: State,
  notice: Text,
  team: Text,
  wording: Size,
  version: Size,
) -> Bool {
  goes_by_latest =
    is_awaiting_verdict(state, notice, team) and not state.trial_teams.has((notice, team))
  received = if goes_by_latest { [] } else { deliveries_to(state, notice, team) }
  is_version_among(state, notice, wording, received, version)
}

// A notice that was never corrected has no earlier version for anyone to hold.
spec fn is_version_among(
  state: State,
  notice: Text,
  wording: Size,
  received: [Delivery],
  version: Size,
) -> Bool {
  held = versions_of(received, wording)
  if state.corrections.count_in(:under(notice)) == 0 or held.size == 0 {
    version == state.corrections.count_in(:under((notice, wording)))
  } else {
    is_commonest(held, version)
  }
}

spec fn is_commonest(held: [Size], version: Size) -> Bool {
  held.has(version) and every other: Size {
    count_of(held, other) < count_of(held, version)
      or (count_of(held, other) == count_of(held, version) and other <= version)
  }
}

spec fn count_of(held: [Size], version: Size) -> Int { held.count(one => one == version) }

spec fn versions_of(received: [Delivery], wording: Size) -> List<Size> {
  received.filter(row => row.wording == wording).map(row => row.version)
}

// What that means for teammates who get a notice together.
pub proof fn teammates_get_one_version(
  before: State,
  after: State,
  notice: Text,
  one: Text,
  other: Text,
) {
  require deliveries_have_right_versions(before, after)
  require not before.deliveries.has((notice, one)) and not before.deliveries.has((notice, other))
  require before.staff.row(one)?.team == before.staff.row(other)?.team
  claim if after.deliveries.row((notice, one)) is some(ours)
      and after.deliveries.row((notice, other)) is some(theirs)
      and ours.wording == theirs.wording {
    ours.version == theirs.version
  }
}

// `received` is what the teammates to be followed have.
pub fn version_for(state: State, notice: Text, wording: Size, received: [Delivery]) -> Size {
  claim is_version_among(state, notice, wording, received, result)

  is_corrected = state.corrections.count_under(notice) > 0
  if is_corrected and commonest_version(received, wording) is some(version) { return version }
  state.latest_version(notice, wording)
}

fn commonest_version(received: [Delivery], wording: Size) -> Size? {
  claim (result is none) == (versions_of(received, wording).size == 0)
  claim if result is some(version) { is_commonest(versions_of(received, wording), version) }

  held = received.filter(row => row.wording == wording).map(row => row.version)
  var best: Size? = none, most = 0
  by_version = held.group_by(version => version)
  for version, alike in by_version {
    invariant if best is some(found) {
      held.has(found) and most == count_of(held, found)
    } else {
      most == 0
    }

    invariant every other: Size {
      _rest.has(other)
        or count_of(held, other) == 0
        or count_of(held, other) < most
        or (count_of(held, other) == most and other <= (best else 0))
    }

    prove alike.size == count_of(held, version)
    if (alike.size, version) < (most, best else 0) { continue }
    best = version
    most = alike.size
  }

  best
}
