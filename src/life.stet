// The life that a part has used, as an exact fraction. A flight at a limit of 15,000 uses 1/15,000.

import big { Nat }

pub type Flights = Int where it >= 0

// The number of flights that would use up a new part, if all were in one kind of service.
pub type Limit = Int where it >= 1

// Some flights in one kind of service, with the limit that applied to them.
pub data Charge { rating: Text, flights: Flights, limit: Limit }

// 1 is a whole life, and a part that was flown past its limit has used more. The denominator can be
// the product of all the limits that a part has flown under, which soon outgrows an Int.
pub type Life { pub readonly numerator: Nat, pub readonly denominator: Nat }
  claim @denominator.value() > 0

Life is Shown {
  fn text(self) -> Text { "{@numerator}/{@denominator}" }
}

// Adds up flights/limit over the charges, in lowest terms.
pub fn Life.used_by(charges: [Charge]) -> Life {
  claim result.is_sum_of(charges)

  var life = Life { numerator: Nat.zero(), denominator: Nat.from_u64(1) }
  for at, charge in charges {
    invariant life.is_sum_of(charges[..at])

    life = life.after(charge.flights, charge.limit)
  }

  life
}

fn Life.after(self, flights: Flights, limit: Limit) -> Life {
  claim result.numerator.value() * (@denominator.value() * limit)
    == (@numerator.value() * limit + flights * @denominator.value()) * result.denominator.value()

  // Life never comes back.
  claim result.numerator.value() * @denominator.value()
    >= @numerator.value() * result.denominator.value()

  numerator = @numerator.mul(nat(limit)).add(nat(flights).mul(@denominator))
  in_lowest_terms(numerator, @denominator.mul(nat(limit)))
}

fn in_lowest_terms(numerator: Nat, denominator: Nat) -> Life {
  proved require denominator.value() > 0
  claim result.numerator.value() * denominator.value()
    == numerator.value() * result.denominator.value()

  common = numerator.gcd(denominator)
  Life {
    numerator: divide_exactly(numerator, common),
    denominator: divide_exactly(denominator, common),
  }
}

// The library doesn't prove its gcd, so this checks that nothing is left over.
fn divide_exactly(number: Nat, divisor: Nat) -> Nat {
  claim result.value() * divisor.value() == number.value()

  division = number.div_rem(divisor) else panic("a denominator has no divisor of 0")
  if not division.remainder.is_zero() { panic("a common divisor leaves no remainder") }
  division.quotient
}

fn nat(number: Flights) -> Nat {
  claim result.value() == number

  Nat.from_u64(u64(number))
}

// The whole flights that are left at this limit. It's 0 for a part that's at or past its life.
pub fn Life.flights_left(self, limit: Limit) -> Flights {
  claim every flights: Int {
    if flights >= 1 { @has_room_for(flights, limit) == (flights <= result) }
  }

  unused = @denominator.checked_sub(@numerator) else return 0
  division = unused.mul(nat(limit)).div_rem(@denominator) else panic("a denominator isn't 0")
  Int(division.quotient.to_u64() else panic("no more flights are left than the limit"))
}

// Whether the part has been flown past its life.
pub fn Life.is_overrun(self) -> Bool {
  claim result == (@numerator.value() > @denominator.value())

  @numerator.compare(@denominator) > 0
}

// The rest are terms for claims.

pub spec fn Life.is_sum_of(self, charges: [Charge]) -> Bool {
  @numerator.value() * sum_denominator(charges) == sum_numerator(charges) * @denominator.value()
}

// The sum of the charges' fractions as it's taught at school, with nothing canceled.
spec fn sum_numerator(charges: [Charge]) -> Int {
  last = charges.last() else return 0
  earlier = charges[..charges.size - 1]
  sum_numerator(earlier) * last.limit + last.flights * sum_denominator(earlier)
}

spec fn sum_denominator(charges: [Charge]) -> Int {
  claim result > 0

  last = charges.last() else return 1
  sum_denominator(charges[..charges.size - 1]) * last.limit
}

// Whether the life used, plus flights/limit, is at most 1.
pub spec fn Life.has_room_for(self, flights: Int, limit: Int) -> Bool {
  @numerator.value() * limit + flights * @denominator.value() <= limit * @denominator.value()
}
