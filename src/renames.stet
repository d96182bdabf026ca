// A roster doesn't say when a team has been renamed, so a team is recognized by its people. Those
// who need a notice get the wording that most of their teammates have, and a tie goes to the
// wording for the team's name. In the sending that comes with the verdict, those teammates only
// count if at least as many have the notice as need it. Otherwise one person who moves out of a
// trial could bring its wording to the whole of a team that's waiting for the winner.
import ./state { Delivery, Employee, State, UnderNotice }

// Teammates who get a notice together are listed under one name, which their team's people decide.
pub spec fn deliveries_follow_teammates(before: State, after: State) -> Bool {
  every key: UnderNotice {
    if after.deliveries.row(key) is some(delivery) and not before.deliveries.has(key) {
      before.staff.row(key.1) is some(employee)
        and is_right_name(
          delivery.team,
          employee.team,
          after.wording_for(key.0, employee.team),
          deciding_deliveries(before, key.0, employee.team, not before.decisions.has(key.0)),
        )
        and every other: Text {
          if after.deliveries.row((key.0, other)) is some(theirs)
              and not before.deliveries.has((key.0, other))
              and before.staff.row(other)?.team == employee.team {
            theirs.team == delivery.team
          }
        }
    }
  }
}

// `usual` is the wording for the team's present name.
spec fn is_right_name(name: Text, team: Text, usual: Size?, received: [Delivery]) -> Bool {
  if is_commonest(received, usual) { return name == team }
  any row in received { row.team == name and is_commonest(received, row.wording) }
}

spec fn is_commonest(received: [Delivery], wording: Size?) -> Bool {
  every other: Size { count_with(received, other) <= count_with(received, wording) }
}

spec fn count_with(received: [Delivery], wording: Size?) -> Int {
  received.count(row => row.wording == wording)
}

pub spec fn deciding_deliveries(
  state: State,
  notice: Text,
  team: Text,
  with_verdict: Bool,
) -> List<Delivery> {
  received = deliveries_to(state, notice, team)
  if with_verdict and received.size < count_waiting(state, notice, team) { [] } else { received }
}

spec fn members_of(state: State, team: Text) -> List<(Text, Employee)> {
  state.staff.entries().filter(row => row.1.team == team)
}

spec fn deliveries_to(state: State, notice: Text, team: Text) -> List<Delivery> {
  members_of(state, team).filter_map(row => state.deliveries.row((notice, row.0)))
}

spec fn count_waiting(state: State, notice: Text, team: Text) -> Int {
  members_of(state, team)
    .filter(
      row => not state.deliveries.has((notice, row.0))
        and not state.completions.has((notice, row.0))
    ).size
}

// What that means for someone who gets a notice, whatever their team is or was called.
pub proof fn nobody_is_the_odd_one_out(before: State, after: State, notice: Text, id: Text) {
  require after.wordings_follow_teams() and deliveries_follow_teammates(before, after)
  require every key: UnderNotice {
    if before.deliveries.has(key) { after.deliveries.row(key) == before.deliveries.row(key) }
  }

  require after.notices.has(notice) and not before.deliveries.has((notice, id))

  // Their wording is that of every teammate who gets it at the same time.
  claim every other: Text {
    if after.deliveries.row((notice, id)) is some(ours)
        and after.deliveries.row((notice, other)) is some(theirs)
        and not before.deliveries.has((notice, other))
        and before.staff.row(other)?.team == before.staff.row(id)?.team {
      ours.wording == theirs.wording
    }
  }

  // No wording was more common in their team, unless most of it was waiting for the verdict.
  claim if after.deliveries.row((notice, id)) is some(ours)
      and before.staff.row(id) is some(employee)
      and (before.decisions.has(notice)
        or deliveries_to(before, notice, employee.team).size
          >= count_waiting(before, notice, employee.team)) {
    is_commonest(deliveries_to(before, notice, employee.team), ours.wording)
  }

  // They only miss the wording for their team's name if more of their team had another.
  claim if after.deliveries.row((notice, id)) is some(ours)
      and before.staff.row(id) is some(employee)
      and after.wording_for(notice, employee.team) is some(usual)
      and ours.wording != usual {
    received = deliveries_to(before, notice, employee.team)
    count_with(received, usual) < count_with(received, ours.wording)
  }
}

pub fn by_team(state: State) -> Map<Text, List<(Text, Employee)>> {
  claim every team: Text { (result.get(team) else []) == members_of(state, team) }

  state.staff.all().to_list().group_by(row => row.1.team)
}

// Returns the former name of each team that needs one, by its present name.
pub fn former_names(state: State, notice: Text, with_verdict: Bool) -> Map<Text, Text> {
  claim every team: Text {
    is_name_for(state, notice, team, with_verdict, result.get(team) else team)
  }

  var names = Map<Text, Text>()
  teams = by_team(state)
  for team, members in teams {
    // Each team that's done has its right name, and the rest have none yet.
    invariant every other: Text {
      if _rest.has(other) {
        not names.has(other)
      } else {
        is_name_for(state, notice, other, with_verdict, names.get(other) else other)
      }
    }

    if former_name(state, notice, team, members, with_verdict) is some(name) { names[team] = name }
  }

  names
}

spec fn is_name_for(
  state: State,
  notice: Text,
  team: Text,
  with_verdict: Bool,
  name: Text,
) -> Bool {
  usual = state.wording_for(notice, team)
  is_right_name(name, team, usual, deciding_deliveries(state, notice, team, with_verdict))
}

fn former_name(
  state: State,
  notice: Text,
  team: Text,
  members: [(Text, Employee)],
  with_verdict: Bool,
) -> Text? {
  proved require members == members_of(state, team)
  claim is_name_for(state, notice, team, with_verdict, result else team)

  received = deciding(state, notice, team, members, with_verdict)
  commoner_than(state.wording_for(notice, team), received)?.team
}

// The deliveries that the rest of a team follows.
pub fn deciding(
  state: State,
  notice: Text,
  team: Text,
  members: [(Text, Employee)],
  with_verdict: Bool,
) -> List<Delivery> {
  proved require members == members_of(state, team)
  claim result == deciding_deliveries(state, notice, team, with_verdict)

  received: List<Delivery> = members.filter_map(row => state.deliveries.get((notice, row.0)))
  waiting = members.count(row => state.needs_notice(notice, row.0))
  if with_verdict and received.size < waiting { [] } else { received }
}

// Returns a delivery of the commonest wording, unless `usual` is as common as any.
fn commoner_than(usual: Size?, received: [Delivery]) -> Delivery? {
  claim (result is none) == is_commonest(received, usual)
  claim if result is some(row) { received.has(row) and is_commonest(received, row.wording) }

  var best: Delivery? = none, most = received.count(row => row.wording == usual)
  by_wording = received.group_by(row => row.wording)
  for wording, alike in by_wording {
    invariant if best is some(row) {
      received.has(row) and most == count_with(received, row.wording) > count_with(received, usual)
    } else {
      most == count_with(received, usual)
    }

    invariant every other: Size { _rest.has(other) or count_with(received, other) <= most }

    prove alike.size == count_with(received, wording)
    if alike.size <= most { continue }
    best = alike[0]
    most = alike.size
  }

  best
}
