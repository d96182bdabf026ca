// A roster doesn't say when a team has been renamed, so a team is recognized by its people. If at
// least as many of them have a notice as need it, and none got it under the team's present name,
// then the rest get it under a name that one of them did. It takes that many so that one person who
// moves out of a trial can't bring its wording to the whole of a team that's waiting for the
// winner.
import ./state { Employee, State, UnderNotice }

// Each new delivery is listed under its owner's team, by its former name if it has one.
pub spec fn deliveries_follow_teammates(before: State, after: State) -> Bool {
  every key: UnderNotice {
    if after.deliveries.row(key) is some(delivery) and not before.deliveries.has(key) {
      before.staff.row(key.1) is some(employee)
        and delivery.team == (expected_former_name(before, key.0, employee.team) else employee.team)
    }
  }
}

spec fn expected_former_name(state: State, notice: Text, team: Text) -> Text? {
  received = members_with_notice(state, notice, team)
  if received.size == 0 or received.size < count_waiting(state, notice, team) { return none }
  if any row in received { state.deliveries.row((notice, row.0))?.team == team } { return none }
  state.deliveries.row((notice, received[0].0))?.team
}

spec fn members_of(state: State, team: Text) -> List<(Text, Employee)> {
  state.staff.entries().filter(row => row.1.team == team)
}

spec fn members_with_notice(state: State, notice: Text, team: Text) -> List<(Text, Employee)> {
  members_of(state, team).filter(row => state.deliveries.has((notice, row.0)))
}

spec fn count_with(state: State, notice: Text, team: Text, wording: Int) -> Int {
  members_with_notice(state, notice, team)
    .count(row => state.deliveries.row((notice, row.0))?.wording == wording)
}

spec fn count_waiting(state: State, notice: Text, team: Text) -> Int {
  members_of(state, team)
    .filter(
      row => not state.deliveries.has((notice, row.0))
        and not state.completions.has((notice, row.0))
    ).size
}

// What that means for someone who gets a notice, whatever their team is or was called.
pub proof fn nobody_is_the_odd_one_out(before: State, after: State, notice: Text, id: Text) {
  require after.wordings_follow_teams() and deliveries_follow_teammates(before, after)
  require every key: UnderNotice {
    if before.deliveries.has(key) { after.deliveries.row(key) == before.deliveries.row(key) }
  }

  require not before.deliveries.has((notice, id))

  // Their wording is that of every teammate who gets it at the same time.
  claim every other: Text {
    if after.deliveries.row((notice, id)) is some(ours)
        and after.deliveries.row((notice, other)) is some(theirs)
        and not before.deliveries.has((notice, other))
        and before.staff.row(other)?.team == before.staff.row(id)?.team {
      ours.wording == theirs.wording
    }
  }

  // If at least as many of their team had it as needed it, no wording was more common there.
  claim if after.deliveries.row((notice, id)) is some(ours)
      and before.staff.row(id) is some(employee)
      and members_with_notice(before, notice, employee.team).size
        >= count_waiting(before, notice, employee.team) {
    every wording: Int {
      count_with(before, notice, employee.team, wording)
        <= count_with(before, notice, employee.team, ours.wording)
    }
  }

  // They only miss the wording for their team's name if more of their team had another.
  claim if after.deliveries.row((notice, id)) is some(ours)
      and before.staff.row(id) is some(employee)
      and after.wording_for(notice, employee.team) is some(usual)
      and ours.wording != usual {
    count_with(before, notice, employee.team, usual)
      < count_with(before, notice, employee.team, ours.wording)
  }
}

// Returns the former name of each team that has one, by its present name.
pub fn former_names(state: State, notice: Text) -> Map<Text, Text> {
  claim every team: Text {
    result.get(team) == expected_former_name(state, notice, team)
  }

  var names = Map<Text, Text>()
  by_team = state.staff.all().to_list().group_by(row => row.1.team)
  for team, members in by_team {
    if former_name(state, notice, team, members) is some(name) { names[team] = name }
  }

  names
}

fn former_name(state: State, notice: Text, team: Text, members: [(Text, Employee)]) -> Text? {
  proved require members == members_of(state, team)
  claim result == expected_former_name(state, notice, team)

  received = members.filter(row => state.deliveries.has((notice, row.0)))
  waiting = members.count(row => state.needs_notice(notice, row.0))
  if received.is_empty() or received.size < waiting { return none }
  if received.any(row => state.deliveries.get((notice, row.0))?.team == team) { return none }
  state.deliveries.get((notice, received[0].0))?.team
}
