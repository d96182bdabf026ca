import big
import random { Rng }
import server/scenarios { wait }
import ./scenes { Done, Draft, even_teams, open_desk, server_time, with_server }

fn team(successes: Size, eligible: Size) -> Score { Score { eligible, successes, already_done: 0 } }

// Every team has ten people, and as many successes as its wording's entry says.
fn steady_trial(successes: [Size], sets: Size) -> Verdict {
  judge(successes.map(count => List.filled(sets, team(count, 10))))
}

test "the best of the wordings that beat the default wins, and a tie goes to the first" {
  expect steady_trial([2, 5, 8], 10).winner == 2
  expect steady_trial([2, 8, 5], 10).winner == 1
  expect steady_trial([2, 8, 8], 10).winner == 1
}

test "a wording with the best rate loses to a convincing one, if its own lead could be luck" {
  default = List.filled(10, team(2, 10))
  steady = List.filled(10, team(3, 10))
  patchy = List.filled(3, team(10, 10)) + List.filled(7, team(1, 10))
  expect judge([default, patchy, steady]).winner == 2
}

test "the default wins if it beats every other wording" {
  expect steady_trial([8, 2, 3], 10).winner == 0
  expect steady_trial([8, 2, 8], 10).winner is none
}

test "the default is chosen if nobody acts" {
  verdict = steady_trial([0, 0], 10)
  expect verdict.winner is none and verdict.chosen() == 0
}

test "more wordings need more evidence" {
  (wordings, needed) = each((2, 6), (3, 7), (8, 9))
  successes: List<Size> = List.filled_by(wordings, at => at)
  expect sets_needed(wordings) == needed
  expect steady_trial(successes, needed).winner == wordings - 1
  expect steady_trial(successes, needed - 1).winner is none
}

test "one keen team isn't convincing, however large it is" {
  expect judge([[team(100, 1_000)], [team(900, 1_000)]]).winner is none
}

test "winning in small teams and losing more people in a large one isn't convincing" {
  default = List.filled(20, team(0, 1)) + [team(400, 500)]
  challenger = List.filled(20, team(1, 1)) + [team(100, 500)]
  expect judge([default, challenger]).winner is none
}

test "a team that had already done the task doesn't count against its wording" {
  finished = Score { eligible: 0, successes: 0, already_done: 10 }
  default = List.filled(10, finished) + [team(0, 10)]
  expect judge([default, List.filled(11, team(5, 10))]).winner is none
}

// Each team has a keenness of its own, which matters more than the wording does.
fn moody_team(edit rng: Rng, boost: F64) -> Score {
  keenness = 0.6 * rng.float() + boost
  var successes = 0
  for _ in 0..10 {
    if rng.chance(keenness) { successes += 1 }
  }

  team(successes, 10)
}

fn winners(boosts: [F64], sets: Size, trials: Size) -> List<Size?> {
  var rng = random.new(1), found = List<Size?>()
  for _ in 0..trials {
    found.push(
      judge(boosts.map(boost => List.filled_by(sets, _ => moody_team(edit rng, boost)))).winner
    )
  }

  found
}

test "equal wordings are called convincing in at most one trial in twenty" {
  expect winners([0.0, 0.0, 0.0], sets: 12, trials: 1_000).count(winner => winner is not none) <= 50
}

test "a wording that adds 25 points is found in four trials out of five" {
  expect winners([0.0, 0.0, 0.25], sets: 30, trials: 100).count(winner => winner == 2) >= 80
}

// Each run is a number of sets, and the default's and the challenger's successes in each of those.
fn trial_of(team_size: Size, runs: [(Size, Size, Size)]) -> Verdict {
  judge([
    runs.flat_map(((sets, default, _)) => List.filled(sets, team(default, team_size))),
    runs.flat_map(((sets, _, challenger)) => List.filled(sets, team(challenger, team_size))),
  ])
}

fn Verdict.p_value(self) -> Millionths {
  @groups[1].versus_default?.p_value else panic("a challenger has a p-value")
}

test "a lead of under a percentage point counts" {
  won = trial_of(120, [(5, 10, 30), (1, 3, 4)])
  expect won.p_value() == 31_250 and won.winner == 1

  tied = trial_of(120, [(5, 10, 30), (1, 3, 3)])
  expect tied.p_value() == 62_500 and tied.winner is none

  rare = trial_of(300, [(30, 2, 4)])
  expect rare.p_value() == 1 and rare.winner == 1
  expect rare.groups.all(group => group.score.percent() == 1)
}

test "a verdict goes by real rates, though the report rounds them to the same percent"
    with scenarios {
  with_server(() => {
    desk = open_desk(even_teams(12, 120))
    id = desk.post(Draft { trial_percent: 100 }).text_at("id")
    wait(1s)
    teams = desk.author.get("/notices/{id}/teams")
    var records = List<Done>()
    for at in 0..12 {
      team = teams.text_at("items.{at}.team")
      successes = if teams.text_at("items.{at}.wording") == "urgent" { 4 } else { 3 }
      for member in 0..successes { records.push(Done("{team}-{member}", server_time())) }
    }

    _ = desk.upload(id, records)
    wait(61m)
    report = desk.author.get("/notices/{id}")
    expect report.text_at("verdict.winner") == "urgent"
    expect report.json_at("verdict.groups.1.p_value") == "0.03125"
    expect [0, 1].all(group => report.int_at("verdict.groups.{group}.percent") == 3)
  })
}

test "a lead of one person in three counts the same, whatever the two rates are" {
  verdict =
    trial_of(3, each([(7, 1, 2), (1, 1, 0)], [(7, 0, 1), (1, 1, 0)], [(7, 2, 1), (1, 0, 1)]))
  expect verdict.p_value() == 70_313 and verdict.winner is none

  large = trial_of(3, [(104, 1, 2), (77, 1, 0)])
  expect 52_989 <= large.p_value() <= 54_000 and large.winner is none
}

type TeamSize = Int where 0 <= it <= 500

// A team's eligible people, and a number that picks how many of them succeeded.
type DrawnTeam = (TeamSize, TeamSize)
type FewSets = List<(DrawnTeam, DrawnTeam)> where it.size <= 10

fn drawn_team(drawn: DrawnTeam) -> Score { team(drawn.1 % (drawn.0 + 1), drawn.0) }

test "the p-value is the share of all lots that put the real rates as far apart" (sets: FewSets) {
  (default, challenger) = (sets.map(set => drawn_team(set.0)), sets.map(set => drawn_team(set.1)))

  // Each lot's difference in rates, as a numerator over `whole`. The first lot is the real one.
  var whole = big.Integer.from_int(1), by_lot: List<big.Integer> = [big.Integer.from_int(0)]
  for set, ours in challenger {
    theirs = default[set]
    both = ours.eligible * theirs.eligible
    if both == 0 { continue }
    lead = whole.mul_int(ours.successes * theirs.eligible - theirs.successes * ours.eligible)
    by_lot = by_lot.flat_map(sum => [sum.mul_int(both).add(lead), sum.mul_int(both).sub(lead)])
    whole = whole.mul_int(both)
  }

  as_far_apart = by_lot.count(sum => sum.abs().compare(by_lot[0].abs()) >= 0)
  expect judge([default, challenger]).p_value() == (as_far_apart * 1_000_000).ceil_div(by_lot.size)
}

// Every rate of these teams is a whole number of 840ths, so that the lots are easy to count.
const handy_sizes = [1, 2, 3, 7, 12, 35, 60, 120, 280, 840]

type ManySets = Int where 21 <= it <= 150
type SizeCount = Int where 1 <= it <= 10

test "with many sets, the p-value is never too low, and is close" (
  sets: ManySets,
  size_count: SizeCount,
  seed: Int,
) {
  var rng = random.new(seed)
  teams = [0, 1].map(boost => List.filled_by(sets, _ => {
    size = handy_sizes[rng.below(size_count)]
    team(min(rng.below(size + 1) + boost * rng.below(2), size), size)
  }))

  // chances[n] is the chance that the challenger's teams have n 840ths more than the least they
  // can.
  var chances: List<F64> = [1.0], real = 0
  for set in 0..sets {
    rates = teams.map(group => group[set].successes * 840 / group[set].eligible)
    margin = (rates[1] - rates[0]).abs()
    real += max(rates[1] - rates[0], 0)
    var next = List.filled(chances.size + margin, 0.0)
    for sum, chance in chances {
      next[sum] += chance / 2.0
      next[sum + margin] += chance / 2.0
    }

    chances = next
  }

  most = chances.size - 1
  var exact = 0.0
  for sum, chance in chances {
    if (2 * sum - most).abs() >= (2 * real - most).abs() { exact += chance }
  }

  expect exact - 1e-12 <= F64(judge(teams).p_value()) / 1e6 <= exact + 0.001
}
