// A roster doesn't say when a team has been renamed, so a team is recognized by its people. Those
// who need a notice get the wording that most of their teammates have, and a tie goes to the
// wording for the team's name. A team that's awaiting the verdict goes by its name alone.
import ./state { Delivery, State, UnderNotice }
import ./teammates { deliveries_to, is_awaiting_verdict }

// Teammates who get a notice together are listed under one name, which their team's people decide.
pub spec fn deliveries_follow_teammates(before: State, after: State) -> Bool {
  every key: UnderNotice {
    if after.deliveries.row(key) is some(delivery) and not before.deliveries.has(key) {
      before.staff.row(key.1) is some(employee)
        and is_right_name(
          before,
          key.0,
          employee.team,
          after.wording_for(key.0, employee.team),
          delivery.team,
        )
        and every other: Text {
          if after.deliveries.row((key.0, other)) is some(theirs)
              and not before.deliveries.has((key.0, other))
              and before.staff.row(other)?.team == employee.team {
            theirs.team == delivery.team
          }
        }
    }
  }
}

// `usual` is the wording for the team's present name.
pub spec fn is_right_name(
  state: State,
  notice: Text,
  team: Text,
  usual: Size?,
  name: Text,
) -> Bool {
  if is_awaiting_verdict(state, notice, team) { return name == team }
  is_name_among(deliveries_to(state, notice, team), team, usual, name)
}

spec fn is_name_among(received: [Delivery], team: Text, usual: Size?, name: Text) -> Bool {
  if is_commonest(received, usual) { return name == team }
  any row in received { row.team == name and is_commonest(received, row.wording) }
}

spec fn is_commonest(received: [Delivery], wording: Size?) -> Bool {
  every other: Size { count_with(received, other) <= count_with(received, wording) }
}

spec fn count_with(received: [Delivery], wording: Size?) -> Int {
  received.count(row => row.wording == wording)
}

// What that means for someone who gets a notice, whatever their team is or was called.
pub proof fn nobody_is_the_odd_one_out(before: State, after: State, notice: Text, id: Text) {
  require after.wordings_follow_teams() and deliveries_follow_teammates(before, after)
  require every key: UnderNotice {
    if before.deliveries.has(key) { after.deliveries.row(key) == before.deliveries.row(key) }
  }

  require after.notices.has(notice) and not before.deliveries.has((notice, id))

  // Their wording is that of every teammate who gets it at the same time.
  claim every other: Text {
    if after.deliveries.row((notice, id)) is some(ours)
        and after.deliveries.row((notice, other)) is some(theirs)
        and not before.deliveries.has((notice, other))
        and before.staff.row(other)?.team == before.staff.row(id)?.team {
      ours.wording == theirs.wording
    }
  }

  // No wording was more common in their team, unless most of it was waiting for the verdict.
  claim if after.deliveries.row((notice, id)) is some(ours)
      and before.staff.row(id) is some(employee)
      and not is_awaiting_verdict(before, notice, employee.team) {
    is_commonest(deliveries_to(before, notice, employee.team), ours.wording)
  }

  // They only miss the wording for their team's name if more of their team had another.
  claim if after.deliveries.row((notice, id)) is some(ours)
      and before.staff.row(id) is some(employee)
      and after.wording_for(notice, employee.team) is some(usual)
      and ours.wording != usual {
    received = deliveries_to(before, notice, employee.team)
    count_with(received, usual) < count_with(received, ours.wording)
  }
}

// The name to list a team's deliveries under, which decides their wording. `received` is what its
// people have, and `usual` is the wording for its present name.
pub fn listed_name(team: Text, usual: Size, received: [Delivery]) -> Text {
  claim is_name_among(received, team, usual, result)

  commoner_than(usual, received)?.team else team
}

// Returns a delivery of the commonest wording, unless `usual` is as common as any.
fn commoner_than(usual: Size, received: [Delivery]) -> Delivery? {
  claim (result is none) == is_commonest(received, usual)
  claim if result is some(row) { received.has(row) and is_commonest(received, row.wording) }

  var best: Delivery? = none, most = received.count(row => row.wording == usual)
  by_wording = received.group_by(row => row.wording)
  for wording, alike in by_wording {
    invariant if best is some(row) {
      received.has(row) and most == count_with(received, row.wording) > count_with(received, usual)
    } else {
      most == count_with(received, usual)
    }

    invariant every other: Size { _rest.has(other) or count_with(received, other) <= most }

    prove alike.size == count_with(received, wording)
    if alike.size <= most { continue }
    best = alike[0]
    most = alike.size
  }

  best
}
