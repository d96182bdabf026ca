// How often luck alone would put two wordings as far apart as a trial found them.
//
// Teammates act alike, so a team is one observation however many people it has. If two wordings
// work equally well, then only the lot decided which team of a matched set is ahead, and each set's
// lead was as likely to go the other way. This is a paired randomization test.
import math { tau }

// A probability in millionths, rounded up.
pub type Millionths = Int where 0 <= it <= 1_000_000

// By how many percentage points one team of a set beat another.
pub type Lead = Int where -100 <= it <= 100

// The exact count's work grows with the square of the number of sets. Past this many, a Fourier
// transform takes over.
const most_counted_exactly = 100

// The two-sided p-value: the chance that the leads would add up to this much, for either side.
pub fn p_value(leads: [Lead]) -> Millionths {
  total = leads.sum(lead => Int(lead)).abs()
  if total == 0 { return 1_000_000 }

  margins = leads.filter(lead => lead != 0).map(lead => lead.abs())
  probability = if margins.size <= most_counted_exactly {
    exact_tails(margins, total)
  } else {
    transformed_tails(margins, total)
  }

  // Floats can round a probability to just over 1, or a tiny one to 0.
  (probability * 1e6).ceil().to_int_clamped(1, 1_000_000)
}

fn exact_tails(margins: [Int], total: Int) -> F64 {
  all_points = margins.sum()

  // chances[n] is the chance that one side has won n points of the margins so far.
  var chances = List.filled(all_points + 1, 0.0), points_so_far = 0
  chances[0] = 1.0
  for margin in margins {
    points_so_far += margin
    for won in reverse 0..points_so_far + 1 {
      by_winning = if won >= margin { chances[won - margin] } else { 0.0 }
      chances[won] = (chances[won] + by_winning) / 2.0
    }
  }

  var tails = 0.0
  for won, chance in chances {
    lost = all_points - won
    if (won - lost).abs() >= total { tails += chance }
  }

  tails
}

// Gives the same answer to within 1e-9, by a discrete Fourier transform. The transform of one set's
// lead is `cos(margin * angle)`, and that of the sum is the product of those. A normal curve won't
// do here, since it's wrong when a few margins dwarf the rest, or nearly all are the same.
fn transformed_tails(margins: [Int], total: Int) -> F64 {
  // The chance of a sum beyond this is under 1e-13, by Hoeffding's inequality.
  reach = 8 * (margins.sum(margin => margin * margin).isqrt() + 1)
  if total > reach { return 0.0 }

  // With the commonest margins first, most products soon get too small to matter.
  by_margin = margins.group_by(margin => margin).values().sorted_by(alike => -alike.size)
  period = reach + total
  var inside = F64(2 * total - 1)
  for step in 1..period {
    angle = tau * F64(step) / F64(period)
    var product = 1.0
    for alike in by_margin {
      product *= (F64(alike[0]) * angle).cos().powi(alike.size)
      if product.abs() < 1e-18 { break }
    }

    // The ratio is the transform of the sums that are strictly between -total and total.
    inside += product * ((F64(total) - 0.5) * angle).sin() / (angle / 2.0).sin()
  }

  1.0 - inside / F64(period)
}
