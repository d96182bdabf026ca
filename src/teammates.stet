// Decides what each team gets. A team follows its people, so those who still need a notice get what
// their teammates have. renames.stet picks the wording among those, and versions.stet its text.
import ./renames
import ./state { Delivery, Employee, State }
import ./versions

// A new notice goes by its trial's lot, since nobody has it yet and there's nobody to follow. A
// sending has a delivery for each team that needs one, by the team's present name.
pub type Plan = by_lot | by_team(Map<Text, Delivery>)

// Returns none if the team gets nothing for now.
pub fn Plan.delivery_to(self, state: State, notice: Str, team: Str, now: Moment) -> Delivery? {
  claim (result is not none) == @covers(state, notice, team)
  claim if result is some(delivery) { @gives(state, notice, team, now, delivery) }

  match self {
    :by_lot => {
      wording = (try state.trial_teams.get((notice, team))).wording
      Delivery { team, wording, at: now, version: state.latest_version(notice, wording) }
    }
    :by_team(deliveries) => deliveries.get(team)
  }
}

pub spec fn Plan.covers(self, state: State, notice: Text, team: Text) -> Bool {
  match self {
    :by_lot => state.trial_teams.has((notice, team))
    :by_team(deliveries) => deliveries.has(team)
  }
}

pub spec fn Plan.gives(
  self,
  state: State,
  notice: Text,
  team: Text,
  now: Moment,
  delivery: Delivery,
) -> Bool {
  match self {
    :by_lot => delivery.team == team
      and delivery.wording == state.trial_teams.row((notice, team))?.wording
      and delivery.at == now
      and delivery.version == state.corrections.count_in(:under((notice, delivery.wording)))
    :by_team(deliveries) => deliveries.get(team) == delivery
  }
}

// `chosen` is the verdict's wording. If this sending comes with the verdict, `state` has to be from
// before that's saved.
pub fn deliveries_by_team(
  state: State,
  notice: Text,
  chosen: Size,
  now: Moment,
) -> Map<Text, Delivery> {
  claim every team: Text {
    is_right_for(state, notice, team, chosen, now, result.get(team))
  }

  // Nobody who needs the notice is left out.
  claim every id: Text {
    if state.staff.row(id) is some(employee) and state.needs_notice(notice, id) {
      result.has(employee.team)
    }
  }

  var planned = Map<Text, Delivery>()
  teams = members_by_team(state)
  for team, members in teams {
    // Each team that's done has its right delivery, and the rest have none yet.
    invariant every other: Text {
      if _rest.has(other) {
        not planned.has(other)
      } else {
        is_right_for(state, notice, other, chosen, now, planned.get(other))
      }
    }

    if delivery_for(state, notice, team, members, chosen, now) is some(delivery) {
      planned[team] = delivery
    }
  }

  planned
}

fn members_by_team(state: State) -> Map<Text, List<(Text, Employee)>> {
  claim every team: Text { (result.get(team) else []) == members_of(state, team) }

  state.staff.all().to_list().group_by(row => row.1.team)
}

// Returns none if nobody in the team needs the notice.
fn delivery_for(
  state: State,
  notice: Text,
  team: Text,
  members: [(Text, Employee)],
  chosen: Size,
  now: Moment,
) -> Delivery? {
  proved require members == members_of(state, team)
  claim is_right_for(state, notice, team, chosen, now, result)

  waiting = members.count(row => state.needs_notice(notice, row.0))
  if waiting == 0 { return none }
  received: List<Delivery> = members.filter_map(row => state.deliveries.get((notice, row.0)))
  in_trial = state.trial_teams.get((notice, team))

  // One person who moves out of a trial mustn't bring its wording, or its typo, to the whole of a
  // team that's waiting for the winner. But a trial team that has grown keeps to one text.
  awaits_verdict = received.size < waiting and not state.decisions.has(notice)
  follows_wording = not awaits_verdict
  follows_text = not awaits_verdict or in_trial is not none

  usual = in_trial?.wording else chosen
  name = if follows_wording { renames.listed_name(team, usual, received) } else { team }
  wording = state.trial_teams.get((notice, name))?.wording else chosen
  version = versions.version_for(state, notice, wording, if follows_text { received } else { [] })
  Delivery { team: name, wording, at: now, version }
}

spec fn is_right_for(
  state: State,
  notice: Text,
  team: Text,
  chosen: Size,
  now: Moment,
  planned: Delivery?,
) -> Bool {
  delivery = planned else return count_waiting(state, notice, team) == 0
  usual = state.trial_teams.row((notice, team))?.wording else chosen
  renames.is_right_name(state, notice, team, usual, delivery.team)
    and delivery.wording == (state.trial_teams.row((notice, delivery.team))?.wording else chosen)
    and versions.is_right_version(state, notice, team, delivery.wording, delivery.version)
    and delivery.at == now
}

// There's no verdict yet, and more of the team need the notice than have it.
pub spec fn is_awaiting_verdict(state: State, notice: Text, team: Text) -> Bool {
  not state.decisions.has(notice)
    and deliveries_to(state, notice, team).size < count_waiting(state, notice, team)
}

pub spec fn deliveries_to(state: State, notice: Text, team: Text) -> List<Delivery> {
  members_of(state, team).filter_map(row => state.deliveries.row((notice, row.0)))
}

spec fn count_waiting(state: State, notice: Text, team: Text) -> Int {
  members_of(state, team)
    .filter(
      row => not state.deliveries.has((notice, row.0))
        and not state.completions.has((notice, row.0))
    ).size
}

spec fn members_of(state: State, team: Text) -> List<(Text, Employee)> {
  state.staff.entries().filter(row => row.1.team == team)
}
