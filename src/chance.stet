// How often luck alone would put two wordings as far apart as a trial found them.
//
// Teammates act alike, so a team is one observation however many people it has. If two wordings
// work equally well, then only the lot decided which team of a matched set is ahead, and each set's
// lead was as likely to go the other way. This is a paired randomization test.

// A probability in millionths, rounded up.
pub type Millionths = Int where 0 <= it <= 1_000_000

// By how many percentage points one team of a set beat another.
pub type Lead = Int where -100 <= it <= 100

// The exact count's work grows with the square of the number of sets. Past this many, the normal
// approximation takes over.
const most_counted_exactly = 100

// The two-sided p-value: the chance that the leads would add up to this much, for either side.
pub fn p_value(leads: [Lead]) -> Millionths {
  total = leads.sum(lead => Int(lead)).abs()
  if total == 0 { return 1_000_000 }

  margins = leads.filter(lead => lead != 0).map(lead => lead.abs())
  probability = if margins.size <= most_counted_exactly {
    exact_tails(margins, total)
  } else {
    normal_tails(margins, total)
  }

  // Floats can round a probability to just over 1, or a tiny one to 0.
  (probability * 1e6).ceil().to_int_clamped(1, 1_000_000)
}

fn exact_tails(margins: [Int], total: Int) -> F64 {
  all_points = margins.sum()

  // chances[n] is the chance that one side has won n points of the margins so far.
  var chances = List.filled(all_points + 1, 0.0), points_so_far = 0
  chances[0] = 1.0
  for margin in margins {
    points_so_far += margin
    for won in reverse 0..points_so_far + 1 {
      by_winning = if won >= margin { chances[won - margin] } else { 0.0 }
      chances[won] = (chances[won] + by_winning) / 2.0
    }
  }

  var tails = 0.0
  for won, chance in chances {
    lost = all_points - won
    if (won - lost).abs() >= total { tails += chance }
  }

  tails
}

fn normal_tails(margins: [Int], total: Int) -> F64 {
  variance = F64(margins.sum(margin => margin * margin))

  // A total moves in steps of twice the margins' common divisor, so the tail starts half a step
  // early. Without that, teams of one would look more convincing than they are.
  var half_step = 0
  for margin in margins { half_step = half_step.gcd(margin) }

  (F64(total - half_step) / (2.0 * variance).sqrt()).erfc()
}
