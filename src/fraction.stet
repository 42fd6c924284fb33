// The rational numbers as claims speak of them, with the schoolbook rules. None of it runs.
import big
import ./divisors { are_coprime, gcd }

// Arithmetic gives lowest terms, so `==` compares its results by value.
pub spec data Fraction { top: Int, bottom: Int }

pub spec fn Fraction.is_reduced(self) -> Bool { @bottom > 0 and are_coprime(@top, @bottom) }

pub spec fn whole(number: Int) -> Fraction {
  claim result.is_reduced() by { divisors.coprime_to_one(number) }

  Fraction { top: number, bottom: 1 }
}

pub spec fn Fraction.negated(self) -> Fraction { Fraction { top: -@top, bottom: @bottom } }

pub spec fn Fraction.compared_to(self, other: Fraction) -> Int {
  difference = @top * other.bottom - other.top * @bottom
  if difference < 0 { -1 } else if difference == 0 { 0 } else { 1 }
}

pub spec fn Fraction.plus(self, other: Fraction) -> Fraction {
  opaque

  claim result.is_reduced()

  reduced(@top * other.bottom + other.top * @bottom, @bottom * other.bottom)
}

pub spec fn Fraction.times(self, other: Fraction) -> Fraction {
  opaque

  claim result.is_reduced()

  reduced(@top * other.top, @bottom * other.bottom)
}

pub spec fn Fraction.power(self, exponent: Int) -> Fraction {
  claim result.is_reduced()

  if exponent <= 0 { whole(1) } else { @times(@power(exponent - 1)) }
}

// Returns `top / bottom`. No fraction's bottom is below 1, so that case only has to give something.
spec fn reduced(top: Int, bottom: Int) -> Fraction {
  opaque

  claim result.is_reduced()
  claim if bottom > 0 { result.top * bottom == top * result.bottom }

  if bottom <= 0 { return whole(0) }
  common = gcd(top, bottom)
  proof divisors.gcd_divides_both(top, bottom)
  proof divisors.coprime_after_cancelling(top, bottom, top / common, bottom / common)
  Fraction { top: top / common, bottom: bottom / common }
}

// A reduced fraction that has the right value is the one that `reduced` gives.
proof fn is_what_reduced_gives(found: Fraction, top: Int, bottom: Int) {
  require found.is_reduced(), bottom > 0, found.top * bottom == top * found.bottom
  claim found == reduced(top, bottom)

  wanted = reduced(top, bottom)
  divisors.lowest_terms_are_unique(found.top, found.bottom, wanted.top, wanted.bottom)
}

pub proof fn is_the_sum(sum: Fraction, a: Fraction, b: Fraction) {
  require sum.is_reduced(), a.bottom > 0, b.bottom > 0
  require sum.top * (a.bottom * b.bottom) == (a.top * b.bottom + b.top * a.bottom) * sum.bottom
  claim sum == a.plus(b)

  is_what_reduced_gives(sum, a.top * b.bottom + b.top * a.bottom, a.bottom * b.bottom)
}

pub proof fn is_the_product(product: Fraction, a: Fraction, b: Fraction) {
  require product.is_reduced(), a.bottom > 0, b.bottom > 0
  require product.top * (a.bottom * b.bottom) == a.top * b.top * product.bottom
  claim product == a.times(b)

  is_what_reduced_gives(product, a.top * b.top, a.bottom * b.bottom)
}

pub proof fn power_raises_both_parts(base: Fraction, exponent: Int) {
  require base.is_reduced()
  decreases exponent

  spec raised = Fraction {
    top: big.power(base.top, exponent),
    bottom: big.power(base.bottom, exponent),
  }

  claim base.power(exponent) == raised

  if exponent > 0 {
    power_raises_both_parts(base, exponent - 1)
    divisors.powers_stay_coprime(base.top, base.bottom, exponent)
    is_the_product(raised, base, base.power(exponent - 1))
  }
}

pub proof fn zero_and_one(number: Fraction) {
  require number.is_reduced()
  claim number.plus(whole(0)) == number and whole(0).plus(number) == number
  claim number.times(whole(0)) == whole(0) and number.times(whole(1)) == number
  claim if number.top == 0 { number == whole(0) }

  is_the_sum(number, number, whole(0))
}
