// Fractions of any size.
import big { Integer, Nat }
import ./divisors { are_coprime }
import ./fraction { Fraction }
import ./gcd { gcd }

// A fraction in lowest terms, with its sign in the numerator, so `==` compares values.
pub type Rational { pub readonly numerator: Integer, pub readonly denominator: Nat }
  claim @denominator.value() > 0
  claim are_coprime(@numerator.value(), @denominator.value())

pub spec fn Rational.top(self) -> Int { @numerator.value() }
pub spec fn Rational.bottom(self) -> Int { @denominator.value() }

pub spec fn Rational.value(self) -> Fraction {
  claim result.is_reduced()

  Fraction { top: @top(), bottom: @bottom() }
}

// Says that this fraction has the value `top / bottom`.
pub spec fn Rational.equals(self, top: Int, bottom: Int) -> Bool {
  bottom != 0 and @top() * bottom == top * @bottom()
}

// No fraction can be cancelled any further.
pub proof fn only_one_divides_both_parts(number: Rational, divisor: Nat) {
  require divisor.value() > 0
  require number.top() % divisor.value() == 0 and number.bottom() % divisor.value() == 0
  claim divisor.value() == 1

  divisors.common_divisor_divides_gcd(number.top(), number.bottom(), divisor.value())
}

// A number has one spelling, however it was worked out.
pub proof fn same_value_makes_the_same_fraction(a: Rational, b: Rational) {
  claim (a == b) == a.equals(b.top(), b.bottom())

  if a.equals(b.top(), b.bottom()) {
    divisors.lowest_terms_are_unique(a.top(), a.bottom(), b.top(), b.bottom())
    a.numerator.equals_by_value(b.numerator)
    a.denominator.equals_by_value(b.denominator)
  }
}

pub fn Rational.whole(take number: Integer) -> Rational {
  claim result.top() == (old number).value() and result.bottom() == 1

  Rational { numerator: number, denominator: Nat.from_u64(1) }
}

pub fn Rational.from_int(number: Int) -> Rational {
  claim result.top() == number and result.bottom() == 1

  Rational.whole(Integer.from_int(number))
}

pub fn Rational.is_zero(self) -> Bool {
  claim result == (@top() == 0)

  @numerator.is_zero()
}

pub fn Rational.is_whole(self) -> Bool {
  claim result == (@bottom() == 1)

  @denominator.to_u64() == 1
}

pub fn Rational.is_one(self) -> Bool {
  claim result == (@top() == 1 and @bottom() == 1)

  @is_whole() and @numerator.to_int() == 1
}

// Returns -1, 0 or 1, as this fraction is less than, equal to or greater than the other.
pub fn Rational.compare(self, other: Rational) -> Int {
  claim result == @value().compared_to(other.value())

  if @is_whole() and other.is_whole() { return @numerator.compare(other.numerator) }
  scaled(@numerator, other.denominator).compare(scaled(other.numerator, @denominator))
}

pub fn Rational.neg(self) -> Rational {
  claim result.equals(-@top(), @bottom())
  claim result.value() == @value().negated()

  proof divisors.coprime_in_any_order_or_sign(@top(), @bottom())
  Rational { numerator: @numerator.neg(), denominator: @denominator }
}

pub fn Rational.abs(self) -> Rational {
  claim result.equals(max(@top(), -@top()), @bottom())

  if @numerator.negative { @neg() } else { self }
}

pub fn Rational.add(self, other: Rational) -> Rational {
  claim result.equals(@top() * other.bottom() + other.top() * @bottom(), @bottom() * other.bottom())
  claim result.value() == @value().plus(other.value()) by {
    fraction.is_the_sum(result.value(), @value(), other.value())
  }

  if @is_whole() and other.is_whole() { return Rational.whole(@numerator.add(other.numerator)) }
  sum = scaled(@numerator, other.denominator).add(scaled(other.numerator, @denominator))
  in_lowest_terms(sum, @denominator.mul(other.denominator))
}

pub fn Rational.mul(self, other: Rational) -> Rational {
  claim result.equals(@top() * other.top(), @bottom() * other.bottom())
  claim result.value() == @value().times(other.value()) by {
    fraction.is_the_product(result.value(), @value(), other.value())
  }

  product = @numerator.mul(other.numerator)
  if @is_whole() and other.is_whole() { return Rational.whole(product) }
  in_lowest_terms(product, @denominator.mul(other.denominator))
}

// Returns one divided by this fraction, or none if it's zero.
pub fn Rational.inverse(self) -> Rational? {
  claim (result is none) == (@top() == 0)
  claim if result is some(inverse) { inverse.equals(@bottom(), @top()) }

  if @is_zero() { return none }
  proof divisors.coprime_in_any_order_or_sign(@top(), @bottom())
  Rational {
    numerator: Integer.from_sign_and_magnitude(@numerator.negative, @denominator),
    denominator: @numerator.magnitude,
  }
}

pub fn Rational.pow(self, exponent: Size) -> Rational {
  claim result.top() == big.power(@top(), exponent)
  claim result.bottom() == big.power(@bottom(), exponent)
  claim result.value() == @value().power(exponent) by {
    fraction.power_raises_both_parts(@value(), exponent)
  }

  // Powers of numbers that share no factor don't share one either, so there's nothing to cancel.
  proof divisors.powers_stay_coprime(@top(), @bottom(), exponent)
  Rational { numerator: @numerator.pow(exponent), denominator: @denominator.pow(exponent) }
}

fn scaled(number: Integer, factor: Nat) -> Integer {
  claim result.value() == number.value() * factor.value()

  Integer.from_sign_and_magnitude(number.negative, number.magnitude.mul(factor))
}

fn in_lowest_terms(numerator: Integer, denominator: Nat) -> Rational {
  proved require denominator.value() > 0
  claim result.equals(numerator.value(), denominator.value())

  common = gcd(numerator.magnitude, denominator)
  top = divide_exactly(numerator.magnitude, common)
  bottom = divide_exactly(denominator, common)
  proof divisors.coprime_after_cancelling(
    numerator.magnitude.value(),
    denominator.value(),
    top.value(),
    bottom.value(),
  )
  proof divisors.coprime_in_any_order_or_sign(top.value(), bottom.value())
  Rational {
    numerator: Integer.from_sign_and_magnitude(numerator.negative, top),
    denominator: bottom,
  }
}

fn divide_exactly(number: Nat, divisor: Nat) -> Nat {
  proved require divisor.value() > 0 and number.value() % divisor.value() == 0
  claim result.value() * divisor.value() == number.value()

  (number.div_rem(divisor) else panic("the divisor isn't zero")).quotient
}
