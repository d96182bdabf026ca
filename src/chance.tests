type FewLeads = List<Lead> where it.size <= 10

fn wins_and_losses(wins: Size, losses: Size) -> List<Lead> {
  var leads = List<Lead>()
  leads.grow_by(wins, 100)
  leads.grow_by(losses, -100)
  leads
}

expect p_value([]) == 1_000_000
expect p_value([0, 0, 0]) == 1_000_000
expect p_value([100]) == 1_000_000
expect p_value([5, 5, 5, 5, 5, 5]) == 31_250

test "the p-value is the share of all draws that are as one-sided" (leads: FewLeads) {
  observed = leads.sum(lead => Int(lead)).abs()
  draws = 1 << leads.size
  var as_one_sided = 0
  for draw in 0..draws {
    var total = 0
    for at, lead in leads {
      total += if ((draw >> at) & 1) == 1 { Int(lead) } else { -lead }
    }

    if total.abs() >= observed { as_one_sided += 1 }
  }

  expect p_value(leads) == (as_one_sided * 1_000_000).ceil_div(draws)
}

// With equal margins this is the binomial test, whose exact values are 0.056888 and 0.046044.
test "it matches the binomial test on both sides of the switch to an approximation" {
  expect p_value(wins_and_losses(60, 40)) == 56_888
  expect 46_044 <= p_value(wins_and_losses(61, 40)) <= 47_000
}

test "for uneven margins, the approximation is within 0.002 of the exact count" {
  margins = List.filled_by(101, at => 1 + at * 7 % 40)
  for total in [200, 400, 460, 600] {
    expect (normal_tails(margins, total) - exact_tails(margins, total)).abs() < 0.002
  }
}

// The exact value is 0.0725491.
test "four lone people's leads aren't convincing, however many large teams are nearly tied" {
  leads: List<Lead> = wins_and_losses(4, 0) + List.filled(48, Lead(1)) + List.filled(49, Lead(-1))
  expect p_value(leads) == 72_550
}
