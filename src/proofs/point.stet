// The algebra behind the claims about points.
part of point

spec fn Ratios.are_all_zero(self) -> Bool { @x == 0 and @y == 0 and @z == 0 }

spec fn is_scaled(scaled: Rational, number: Rational, scale: Rational) -> Bool {
  scaled.equals(number.top() * scale.top(), number.bottom() * scale.bottom())
}

proof fn clearing_keeps_zeros(x: Rational, y: Rational, z: Rational) {
  spec cleared = ratios(x, y, z)
  claim (cleared.x == 0) == (x.top() == 0)
  claim (cleared.y == 0) == (y.top() == 0)
  claim (cleared.z == 0) == (z.top() == 0)
}

proof fn scaling_normalizes(
  a: Rational,
  b: Rational,
  c: Rational,
  x: Rational,
  y: Rational,
  z: Rational,
  scale: Rational,
) {
  spec last = last_nonzero(x, y, z)

  require scale.equals(last.bottom(), last.top())
  require is_scaled(a, x, scale), is_scaled(b, y, scale), is_scaled(c, z, scale)

  claim last_nonzero(a, b, c).equals(1, 1)
  claim ratios(a, b, c).are_the_same_as(ratios(x, y, z))

  dividing_keeps_zero_and_makes_one(a, x, last, scale)
  dividing_keeps_zero_and_makes_one(b, y, last, scale)
  dividing_keeps_zero_and_makes_one(c, z, last, scale)
  scaling_keeps_one_ratio(a, b, x, y, scale, c.bottom() * z.bottom())
  scaling_keeps_one_ratio(a, c, x, z, scale, b.bottom() * y.bottom())
  scaling_keeps_one_ratio(b, c, y, z, scale, a.bottom() * x.bottom())
}

proof fn dividing_keeps_zero_and_makes_one(
  quotient: Rational,
  number: Rational,
  divisor: Rational,
  inverse: Rational,
) {
  require inverse.equals(divisor.bottom(), divisor.top()), is_scaled(quotient, number, inverse)
  claim (quotient.top() == 0) == (number.top() == 0)
  claim if number == divisor { quotient.equals(1, 1) }

  divisors.zero_product(divisor.bottom(), inverse.bottom())
  divisors.zero_product(number.top() * inverse.top(), quotient.bottom())

  if number == divisor {
    divisors.cancel(quotient.top(), quotient.bottom(), number.bottom() * inverse.bottom())
  }
}

// a : b is c : d, and both sides of that equation can be multiplied by `common`.
proof fn scaling_keeps_one_ratio(
  a: Rational,
  b: Rational,
  c: Rational,
  d: Rational,
  scale: Rational,
  common: Int,
) {
  require is_scaled(a, c, scale), is_scaled(b, d, scale)

  spec left = a.top() * b.bottom() * d.top() * c.bottom()
  spec right = b.top() * a.bottom() * c.top() * d.bottom()
  claim left * common == right * common

  divisors.cancel(left, right, scale.bottom())
}

// Two spellings of the same ratios compare alike with any third.
proof fn compare_alike(a: Ratios, b: Ratios, other: Ratios) {
  require a.are_the_same_as(b), not a.are_all_zero(), not b.are_all_zero()
  claim a.are_the_same_as(other) == other.are_the_same_as(b)

  if a.are_the_same_as(other) { sameness_is_transitive(other, a, b) }
}

proof fn sameness_is_transitive(a: Ratios, b: Ratios, c: Ratios) {
  require a.are_the_same_as(b), b.are_the_same_as(c), not b.are_all_zero()
  claim a.are_the_same_as(c)

  nonzero = if b.z != 0 { b.z } else if b.y != 0 { b.y } else { b.x }

  // Going through b gives each of the claim's equations, but multiplied by a coordinate of b. So
  // one that isn't zero has to be cancelled.
  divisors.cancel(a.x * c.y, a.y * c.x, nonzero)

  // If x is 0 in all three, the equations with x say nothing, and this one has to compare them.
  divisors.cancel(a.y * c.z, a.z * c.y, nonzero)
}

proof fn same_ratios_have_the_same_zeros(a: Ratios, b: Ratios) {
  require a.are_the_same_as(b), not a.are_all_zero(), not b.are_all_zero()
  claim (a.x == 0) == (b.x == 0) and (a.y == 0) == (b.y == 0) and (a.z == 0) == (b.z == 0)
}

proof fn same_ratios_have_the_same_coordinates(a: Point, b: Point) {
  require a.ratios().are_the_same_as(b.ratios())
  claim a.x.equals(b.x.top(), b.x.bottom())
  claim a.y.equals(b.y.top(), b.y.bottom())
  claim a.z.equals(b.z.top(), b.z.bottom())

  clearing_keeps_zeros(a.x, a.y, a.z)
  clearing_keeps_zeros(b.x, b.y, b.z)
  same_ratios_have_the_same_zeros(a.ratios(), b.ratios())

  if a.z.top() != 0 {
    rest = a.z.bottom() * b.z.bottom()
    divisors.cancel(
      a.x.top() * b.x.bottom(),
      b.x.top() * a.x.bottom(),
      rest * a.y.bottom() * b.y.bottom(),
    )
    divisors.cancel(
      a.y.top() * b.y.bottom(),
      b.y.top() * a.y.bottom(),
      rest * a.x.bottom() * b.x.bottom(),
    )
  } else {
    if a.y.top() != 0 {
      rest = a.y.bottom() * b.y.bottom() * a.z.bottom() * b.z.bottom()
      divisors.cancel(a.x.top() * b.x.bottom(), b.x.top() * a.x.bottom(), rest)
    }
  }
}
