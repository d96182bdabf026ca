type Points = Int where -100 <= it <= 100
type FewLeads = List<Points> where it.size <= 10

fn as_leads(points: [Points]) -> List<Lead> { points.map(lead => Integer.from_int(lead)) }

fn p_for(points: [Points]) -> Millionths { p_value(as_leads(points)) }

fn wins_and_losses(wins: Size, losses: Size) -> List<Points> {
  var leads = List<Points>()
  leads.grow_by(wins, 100)
  leads.grow_by(losses, -100)
  leads
}

expect p_for([]) == 1_000_000
expect p_for([0, 0, 0]) == 1_000_000
expect p_for([100]) == 1_000_000
expect p_for([5, 5, 5, 5, 5, 5]) == 31_250

test "the p-value is the share of all draws that are as one-sided" (leads: FewLeads) {
  observed = leads.sum(lead => Int(lead)).abs()
  draws = 1 << leads.size
  var as_one_sided = 0
  for draw in 0..draws {
    var total = 0
    for at, lead in leads {
      total += if ((draw >> at) & 1) == 1 { Int(lead) } else { -lead }
    }

    if total.abs() >= observed { as_one_sided += 1 }
  }

  expect p_for(leads) == (as_one_sided * 1_000_000).ceil_div(draws)
}

// With equal margins this is the binomial test, whose exact values are rounded up here.
test "it matches the binomial test for a hundred sets, and in the largest trial" {
  expect p_for(wins_and_losses(60, 40)) == 56_888
  expect p_for(wins_and_losses(61, 40)) == 46_045
  expect p_for(wins_and_losses(5_100, 4_900)) == 46_586
  expect p_for(wins_and_losses(10_000, 0)) == 1
}

fn counted(margins: [Margin], observed: Integer) -> F64 {
  counted_tails(margins, observed, Int.max_value()) else panic("there's no limit")
}

// These sums are whole numbers, so there are no near misses.
fn estimate_is_right(leads: [Points], observed: Int) -> Bool {
  (margins, sum) = (margins_of(as_leads(leads)), Integer.from_int(observed))
  (estimated_tails(margins, sum) - counted(margins, sum)).abs() < 1e-9
}

test "for uneven margins, the estimate agrees with the exact count" {
  expect estimate_is_right(List.filled_by(101, at => 1 + at * 7 % 40), each(200, 400, 460, 600))
}

test "the estimate agrees with the exact count, for any leads" (leads: List<Points>) {
  observed = leads.sum(lead => Int(lead)).abs()
  expect observed == 0 or estimate_is_right(leads, observed)
}

type FineLead = Int where -1_000_000 <= it <= 1_000_000
type FineLeads = List<FineLead> where 1 <= it.size <= 24

test "the estimate only errs by counting near misses, however fine the leads are" (
  fine: FineLeads,
) {
  observed = fine.sum(lead => Int(lead)).abs()
  if observed == 0 { return }
  margins = margins_of(fine.map(lead => Integer.from_int(lead)))
  near = observed - fine.sum(lead => lead * lead).isqrt() / 500
  at_most = if near > 0 { counted(margins, Integer.from_int(near)) } else { 1.0 }
  estimate = estimated_tails(margins, Integer.from_int(observed))
  expect counted(margins, Integer.from_int(observed)) - safety_margin <= estimate <= at_most + 1e-9
}

type TwentyWins = Int where 0 <= it < 1 << 20

// Margins of 1, 2, 4 and so on can add up to each odd number in just one way.
test "twenty sets are counted exactly, even if no two lots have the same sum" (wins: TwentyWins) {
  leads = List.filled_by(20, set => (2 * ((wins >> set) & 1) - 1) * (1 << set))
  as_far_apart = (1 << 20) + 1 - leads.sum().abs()
  expect p_value(leads.map(lead => Integer.from_int(lead)))
    == (as_far_apart * 1_000_000).ceil_div(1 << 20)
}

// One large lead is lost, and the smallest is all that breaks the ties between the others.
test "the smallest lead counts beside the largest, however many bits apart they are" {
  (wins, smallest, expected) = each((8, 1, 21_485), (8, -1, 39_063), (19, 1, 21), (19, -1, 41))
  large = Integer.from_int(1).shl(600)
  expect p_value(List.filled(wins, large) + [large.neg(), Integer.from_int(smallest)]) == expected
}

// The exact value is 0.0725491.
test "four lone people's leads aren't convincing, however many large teams are nearly tied" {
  leads: List<Points> =
    wins_and_losses(4, 0) + List.filled(48, Points(1)) + List.filled(49, Points(-1))
  expect p_for(leads) == 72_550
}

type FewSets = Int where 0 <= it <= 8
type ManySets = Int where 90 <= it <= 10_000
type SmallMargin = Int where 1 <= it <= 100

// The chance of each number of heads.
fn coin_tosses(count: Size) -> List<F64> {
  var chances = List<F64>(), log_chance = F64(count) * F64(0.5).ln()
  for heads in 0..=count {
    chances.push(log_chance.exp())
    log_chance += (F64(count - heads) / F64(heads + 1)).ln()
  }

  chances
}

test "a p-value near the limit is right, for any mix of large and small margins" (
  large: FewSets,
  small: ManySets,
  margin: SmallMargin,
) {
  // This makes the total about two standard deviations.
  wanted = 2 * (large * 100 * 100 + small * margin * margin).isqrt()
  wins = (small + (wanted - large * 100) / margin).clamp(0, 2 * small) / 2
  leads = wins_and_losses(large, 0)
    + List.filled(wins, Points(margin))
    + List.filled(small - wins, Points(-margin))

  observed = leads.sum(lead => Int(lead)).abs()
  var exact = 0.0
  for large_wins, large_chance in coin_tosses(large) {
    for small_wins, small_chance in coin_tosses(small) {
      total = (2 * large_wins - large) * 100 + (2 * small_wins - small) * margin
      if total.abs() >= observed { exact += large_chance * small_chance }
    }
  }

  expect (F64(p_for(leads)) / 1e6 - exact).abs() <= 1.001e-6
}
