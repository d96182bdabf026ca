// What counts as a success.
import big { Integer }

// `already_done` had completed the task when the notice arrived. No wording could have moved them,
// so they're neither successes nor failures. Everyone else is `eligible`.
pub data Score { eligible: Size, successes: Size, already_done: Size } where successes <= eligible

pub data Recipient { delivered_at: Moment, completed_at: Moment? }

pub fn score(recipients: [Recipient], trial_ends: Moment) -> Score {
  claim result.successes == recipients.count(person => {
    person.completed_at is some(at) and person.delivered_at < at and at <= trial_ends
  })

  claim result.already_done == recipients.count(person => {
    person.completed_at is some(at) and at <= person.delivered_at
  })

  claim result.eligible + result.already_done == recipients.size

  // A wording gets no credit for a team that did all its work before the notice came.
  claim if recipients.all(
    person => (person.completed_at else person.delivered_at) <= person.delivered_at
  ) {
    result.successes == 0
  }

  var successes = 0, already_done = 0
  for person in recipients {
    at = person.completed_at else continue
    if at <= person.delivered_at { already_done += 1 } else if at <= trial_ends { successes += 1 }
  }

  Score { eligible: recipients.size - already_done, successes, already_done }
}

pub fn total(scores: [Score]) -> Score {
  claim result.eligible == scores.sum(one => one.eligible)
  claim result.successes == scores.sum(one => one.successes)
  claim result.already_done == scores.sum(one => one.already_done)

  Score {
    eligible: scores.sum(one => one.eligible),
    successes: scores.sum(one => one.successes),
    already_done: scores.sum(one => one.already_done),
  }
}

pub fn Score.has_higher_rate(self, other: Score) -> Bool {
  // The verdict and its claims both call this, so only this claim would notice a mistake in it.
  claim result == (@successes * other.eligible - other.successes * @eligible > 0)

  @successes * other.eligible > other.successes * @eligible
}

// The least number of parts in which each of these rates is a whole number.
pub fn common_denominator(scores: [Score]) -> Integer {
  claim result.value() > 0

  var parts = Integer.from_int(1)
  for eligible in Set.of(scores.map(one => one.eligible)) {
    division = parts.div_rem_floor(Integer.from_int(eligible)) else continue
    remainder = division.remainder.to_int() else panic("it's less than the divisor")
    parts = parts.mul_int(eligible / eligible.gcd(remainder))
  }

  parts
}

// The exact rate of success, out of `parts`. There's none if nobody was eligible.
pub fn Score.rate(self, parts: Integer) -> Integer? {
  claim (result is none) == (@eligible == 0)
  claim if result is some(rate) { rate.value() * @eligible == @successes * parts.value() }

  division = try parts.mul_int(@successes).div_rem_floor(Integer.from_int(@eligible))
  if not division.remainder.is_zero() { panic("`parts` is a common denominator") }
  division.quotient
}

// The rate of success as a report shows it, to the nearest percent.
pub fn Score.percent(self) -> Int? {
  claim (result is none) == (@eligible == 0)
  claim if result is some(percent) {
    -@eligible <= (@successes * 100 - percent * @eligible) * 2 < @eligible
  }

  if @eligible == 0 { none } else { (@successes * 200 + @eligible) / (@eligible * 2) }
}
