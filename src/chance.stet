// How often luck alone would put two wordings as far apart as a trial found them.
//
// Teammates act alike, so a team is one observation however many people it has. If two wordings
// work equally well, then only the lot decided which team of a matched set is ahead, and each set's
// lead was as likely to go the other way. This is a paired randomization test.
import big { Integer }
import math { pi, tau }

// A probability in millionths, rounded up.
pub type Millionths = Int where 0 <= it <= 1_000_000

// By how much one team of a set beat another, in a unit that makes all of a trial's leads whole.
// The test turns on which sums of leads are equal, so the least rounding can change its answer.
pub type Lead = Integer

// Some sets that were each won or lost by the same amount.
data Margin { amount: Integer, sets: Size }

// With this many sets, counting is always quick, and its floats are never rounded.
const most_always_exact = 20

// With more sets, a count gives way to an estimate after this many sums.
const most_sums = 20_000

// This is more than an estimate, or a count of many sets, can fall short by.
const safety_margin = 5e-10

pub fn total(leads: [Lead]) -> Lead {
  claim result.value() == leads.sum(lead => lead.value())

  var sum = Integer.from_int(0)
  for lead in leads { sum = sum.add(lead) }
  sum
}

// The two-sided p-value: the chance that the leads would add up to this much, for either side.
pub fn p_value(leads: [Lead]) -> Millionths {
  observed = total(leads).abs()
  if observed.is_zero() { return 1_000_000 }

  margins = margins_of(leads)
  is_exact = margins.sum(margin => margin.sets) <= most_always_exact
  tails = counted_tails(margins, observed, if is_exact { Int.max_value() } else { most_sums })
    else estimated_tails(margins, observed)
  probability = if is_exact { tails } else { tails + safety_margin }

  // The safety margin can take a probability to just over 1.
  (probability * 1e6).ceil().to_int_clamped(1, 1_000_000)
}

// The commonest come first. A tie has no margin.
fn margins_of(leads: [Lead]) -> List<Margin> {
  var counts = Map<Integer, Int>()
  for lead in leads {
    if not lead.is_zero() { counts.increment(lead.abs()) }
  }

  counts.map((amount, sets) => Margin { amount, sets }).sorted_by(margin => -margin.sets)
}

// The chance of each sum that some sets' leads could have.
type Sums = Map<Integer, F64>

// Returns none if it would take more than `limit` sums. The sets are counted in two halves, so that
// twenty of them take thousands of sums, and not a million.
fn counted_tails(margins: [Margin], observed: Integer, limit: Int) -> F64? {
  no_sets: Sums = Map.of_pairs([(Integer.from_int(0), 1.0)])
  var one = copy no_sets, other = no_sets, work = 0
  for margin in margins {
    edit half = if one.size <= other.size { one } else { other }
    work += half.size * (margin.sets + 1)
    if work > limit { return none }
    half = with_margin(half, margin)
  }

  // The higher one half's sum is, the more of the other half's take it as far as `observed`.
  var too_low = lowest_first(other), high_enough = 0.0, tail = 0.0
  for (sum, chance) in lowest_first(one) {
    while too_low.last() is some(highest) and sum.add(highest.0).compare(observed) >= 0 {
      high_enough += highest.1
      _ = too_low.pop()
    }

    tail += chance * high_enough
  }

  2.0 * tail
}

fn with_margin(sums: Sums, margin: Margin) -> Sums {
  var next: Sums = Map()
  for wins, odds in odds_of_wins(margin.sets) {
    lead = margin.amount.mul_int(2 * wins - margin.sets)
    for sum, chance in sums { next.get_or_insert(sum.add(lead), 0.0) += chance * odds }
  }

  next
}

// The chance that one side wins none of the sets, one of them, and so on.
fn odds_of_wins(sets: Size) -> List<F64> {
  var odds = List.filled(sets + 1, 0.0)
  odds[0] = 1.0
  for played in 1..=sets {
    for wins in reverse 1..played + 1 { odds[wins] = (odds[wins] + odds[wins - 1]) / 2.0 }
    odds[0] /= 2.0
  }

  odds
}

fn lowest_first(sums: Sums) -> List<(Integer, F64)> {
  var listed = sums.map((sum, chance) => (sum, chance))
  listed.sort_with((one, other) => one.0.compare(other.0) < 0)
  listed
}

// An estimate may count a sum that falls short of the observed one by up to this many standard
// deviations. Its work goes up as this goes down.
const near_miss = 0.002

// Sums a Fourier series. The transform of one set's lead is `cos(amount * angle)`, and that of the
// sum is the product of those. A normal curve won't do here, since it's wrong when a few margins
// dwarf the rest, or nearly all are the same.
//
// The series only ends if the sum is blurred by a little normal noise. So the bar is lowered by
// seven of the noise's standard deviations, which keeps every sum that reaches `observed` above it,
// but for a chance of under 1e-11.
fn estimated_tails(margins: [Margin], observed: Integer) -> F64 {
  unit = total(margins.map(margin => margin.amount))
  amounts = margins.map(margin => in_units(margin.amount, unit))

  var variance = 0.0
  for at, amount in amounts { variance += F64(margins[at].sets) * amount * amount }
  deviation = variance.sqrt()
  noise = deviation * near_miss / 14.0
  bar = in_units(observed, unit) - 7.0 * noise
  if bar <= 0.0 { return 1.0 }

  // The chance of a sum beyond this is under 1e-10, by Hoeffding's inequality.
  reach = 7.0 * deviation
  if bar > reach { return 0.0 }

  period = reach + bar
  steps = (period / noise).to_int() else panic("the period is at most 14 deviations")
  var inside = 2.0 * bar / period
  for step in 1..=steps {
    angle = tau * F64(step) / period

    // With the commonest margins first, most products soon get too small to matter.
    var product = (-0.5 * (noise * angle).powi(2)).exp()
    for at, amount in amounts {
      product *= (amount * angle).cos().powi(margins[at].sets)
      if product.abs() < 1e-11 { break }
    }

    // This factor is the transform of the sums that are between -bar and bar.
    inside += product * 2.0 * (bar * angle).sin() / (pi * F64(step))
  }

  1.0 - inside
}

fn in_units(amount: Integer, unit: Integer) -> F64 {
  amount.divide_to_float(unit) else panic("the unit is at least as large as any margin")
}
