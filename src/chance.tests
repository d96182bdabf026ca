type FewLeads = List<Lead> where it.size <= 10

fn wins_and_losses(wins: Size, losses: Size) -> List<Lead> {
  var leads = List<Lead>()
  leads.grow_by(wins, 100)
  leads.grow_by(losses, -100)
  leads
}

expect p_value([]) == 1_000_000
expect p_value([0, 0, 0]) == 1_000_000
expect p_value([100]) == 1_000_000
expect p_value([5, 5, 5, 5, 5, 5]) == 31_250

test "the p-value is the share of all draws that are as one-sided" (leads: FewLeads) {
  observed = leads.sum(lead => Int(lead)).abs()
  draws = 1 << leads.size
  var as_one_sided = 0
  for draw in 0..draws {
    var total = 0
    for at, lead in leads {
      total += if ((draw >> at) & 1) == 1 { Int(lead) } else { -lead }
    }

    if total.abs() >= observed { as_one_sided += 1 }
  }

  expect p_value(leads) == (as_one_sided * 1_000_000).ceil_div(draws)
}

// With equal margins this is the binomial test, whose exact values are rounded up here.
test "it matches the binomial test on both sides of the switch, and in the largest trial" {
  expect p_value(wins_and_losses(60, 40)) == 56_888
  expect p_value(wins_and_losses(61, 40)) == 46_045
  expect p_value(wins_and_losses(5_100, 4_900)) == 46_586
  expect p_value(wins_and_losses(10_000, 0)) == 1
}

test "for uneven margins, the transform agrees with the exact count" {
  margins = List.filled_by(101, at => 1 + at * 7 % 40)
  for total in [200, 400, 460, 600] {
    expect (transformed_tails(margins, total) - exact_tails(margins, total)).abs() < 1e-9
  }
}

test "the transform agrees with the exact count, for any leads" (leads: List<Lead>) {
  margins = leads.map(lead => Int(lead).abs())
  total = max(leads.sum(lead => Int(lead)).abs(), 1)
  expect (transformed_tails(margins, total) - exact_tails(margins, total)).abs() < 1e-9
}

// The exact value is 0.0725491.
test "four lone people's leads aren't convincing, however many large teams are nearly tied" {
  leads: List<Lead> = wins_and_losses(4, 0) + List.filled(48, Lead(1)) + List.filled(49, Lead(-1))
  expect p_value(leads) == 72_550
}

type FewSets = Int where 0 <= it <= 8
type ManySets = Int where 90 <= it <= 10_000
type Margin = Int where 1 <= it <= 100

// The chance of each number of heads.
fn coin_tosses(count: Size) -> List<F64> {
  var chances = List<F64>(), log_chance = F64(count) * F64(0.5).ln()
  for heads in 0..=count {
    chances.push(log_chance.exp())
    log_chance += (F64(count - heads) / F64(heads + 1)).ln()
  }

  chances
}

test "a p-value near the limit is right, for any mix of large and small margins" (
  large: FewSets,
  small: ManySets,
  margin: Margin,
) {
  // This makes the total about two standard deviations.
  wanted = 2 * (large * 100 * 100 + small * margin * margin).isqrt()
  wins = (small + (wanted - large * 100) / margin).clamp(0, 2 * small) / 2
  leads = wins_and_losses(large, 0)
    + List.filled(wins, Lead(margin))
    + List.filled(small - wins, Lead(-margin))

  observed = leads.sum(lead => Int(lead)).abs()
  var exact = 0.0
  for large_wins, large_chance in coin_tosses(large) {
    for small_wins, small_chance in coin_tosses(small) {
      total = (2 * large_wins - large) * 100 + (2 * small_wins - small) * margin
      if total.abs() >= observed { exact += large_chance * small_chance }
    }
  }

  expect (F64(p_value(leads)) / 1e6 - exact).abs() <= 1.001e-6
}
