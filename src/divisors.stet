// The number theory that lowest terms rest on. None of it runs.
import big { power }

// A common divisor of two numbers, with the evidence that it's the greatest.
spec data Euclid {
  divisor: Int,
  // Each number is the divisor times its part.
  a_part: Int,
  b_part: Int,
  // The divisor is the sum of each number times its weight, so every common divisor divides it.
  a_weight: Int,
  b_weight: Int,
}

spec fn Euclid.fits(self, a: Int, b: Int) -> Bool {
  @divisor >= 0
    and a == @a_part * @divisor
    and b == @b_part * @divisor
    and @divisor == @a_weight * a + @b_weight * b
}

spec fn euclid(a: Int, b: Int) -> Euclid {
  decreases max(b, -b)
  claim result.fits(a, b)

  if b == 0 {
    sign = if a < 0 { -1 } else { 1 }
    return Euclid { divisor: sign * a, a_part: sign, b_part: 0, a_weight: sign, b_weight: 0 }
  }

  next = euclid(b, a % b)
  Euclid {
    divisor: next.divisor,
    a_part: a / b * next.a_part + next.b_part,
    b_part: next.a_part,
    a_weight: next.b_weight,
    b_weight: next.a_weight - a / b * next.b_weight,
  }
}

pub spec fn gcd(a: Int, b: Int) -> Int {
  opaque

  claim result >= 0

  euclid(a, b).divisor
}

// This and the next lemma are what make `gcd` the greatest common divisor.
pub proof fn gcd_divides_both(a: Int, b: Int) {
  require a != 0 or b != 0
  claim gcd(a, b) > 0 and a % gcd(a, b) == 0 and b % gcd(a, b) == 0
}

pub proof fn common_divisor_divides_gcd(a: Int, b: Int, divisor: Int) {
  require divisor > 0 and a % divisor == 0 and b % divisor == 0
  claim gcd(a, b) % divisor == 0
}

// Numbers that are multiples of each other are equal.
proof fn divide_each_other(a: Int, b: Int, a_part: Int, b_part: Int) {
  require a >= 0, b >= 0, a == a_part * b, b == b_part * a
  claim a == b
}

// A common divisor that's a weighted sum of the two numbers is the greatest.
proof fn evidence_settles_gcd(a: Int, b: Int, other: Euclid) {
  require other.fits(a, b)
  claim gcd(a, b) == other.divisor

  found = euclid(a, b)
  divide_each_other(
    found.divisor,
    other.divisor,
    found.a_weight * other.a_part + found.b_weight * other.b_part,
    other.a_weight * found.a_part + other.b_weight * found.b_part,
  )
}

pub proof fn gcd_with_zero(a: Int) {
  require a >= 0
  claim gcd(a, 0) == a
}

// Weighted sums of two numbers have the same gcd as they do, if whole weights can undo the sums.
pub proof fn reversible_sums_keep_gcd(a: Int, b: Int, p: Int, q: Int, r: Int, s: Int) {
  require p * s - q * r == 1 or p * s - q * r == -1
  claim gcd(p * a + q * b, r * a + s * b) == gcd(a, b)

  found = euclid(a, b)
  sign = p * s - q * r
  evidence_settles_gcd(p * a + q * b, r * a + s * b, Euclid {
    divisor: found.divisor,
    a_part: p * found.a_part + q * found.b_part,
    b_part: r * found.a_part + s * found.b_part,
    a_weight: sign * (found.a_weight * s - found.b_weight * r),
    b_weight: sign * (found.b_weight * p - found.a_weight * q),
  })
}

pub proof fn remainder_keeps_gcd(a: Int, b: Int) {
  require b != 0
  claim gcd(b, a % b) == gcd(a, b)
}

pub spec fn are_coprime(a: Int, b: Int) -> Bool { gcd(a, b) == 1 }

// Two numbers share no factor if some weighted sum of them is 1.
proof fn coprime_by_weights(a: Int, b: Int, a_weight: Int, b_weight: Int) {
  require a_weight * a + b_weight * b == 1
  claim are_coprime(a, b)

  evidence_settles_gcd(a, b, Euclid { divisor: 1, a_part: a, b_part: b, a_weight, b_weight })
}

pub proof fn coprime_to_one(a: Int) { claim are_coprime(a, 1) }

pub proof fn coprime_in_any_order_or_sign(a: Int, b: Int) {
  require are_coprime(a, b)
  claim are_coprime(b, a) and are_coprime(-a, b) and are_coprime(-b, -a)

  found = euclid(a, b)
  coprime_by_weights(b, a, found.b_weight, found.a_weight)
  coprime_by_weights(-a, b, -found.a_weight, found.b_weight)
  coprime_by_weights(-b, -a, -found.b_weight, -found.a_weight)
}

pub proof fn coprime_after_cancelling(a: Int, b: Int, a_part: Int, b_part: Int) {
  require gcd(a, b) > 0, a == a_part * gcd(a, b), b == b_part * gcd(a, b)
  claim are_coprime(a_part, b_part)

  found = euclid(a, b)
  coprime_by_weights(a_part, b_part, found.a_weight, found.b_weight)
}

pub proof fn cancel(a: Int, b: Int, factor: Int) {
  require factor != 0, a * factor == b * factor
  claim a == b
}

pub proof fn zero_product(a: Int, b: Int) { claim (a * b == 0) == (a == 0 or b == 0) }

proof fn coprime_to_product(a: Int, b: Int, c: Int) {
  require are_coprime(a, b), are_coprime(a, c)
  claim are_coprime(a, b * c)

  first = euclid(a, b)
  second = euclid(a, c)
  a_weight = first.a_weight + first.b_weight * b * second.a_weight
  coprime_by_weights(a, b * c, a_weight, first.b_weight * second.b_weight)
}

proof fn coprime_to_power(a: Int, b: Int, exponent: Int) {
  require are_coprime(a, b)
  decreases exponent
  claim are_coprime(a, power(b, exponent))

  if exponent > 0 {
    coprime_to_power(a, b, exponent - 1)
    coprime_to_product(a, b, power(b, exponent - 1))
  }
}

pub proof fn powers_stay_coprime(a: Int, b: Int, exponent: Int) {
  require are_coprime(a, b)
  claim are_coprime(power(a, exponent), power(b, exponent))

  // `coprime_to_power` only raises its second number, so the two change places in between.
  coprime_to_power(a, b, exponent)
  coprime_in_any_order_or_sign(a, power(b, exponent))
  coprime_to_power(power(b, exponent), a, exponent)
}

// If a/b and c/d are equal, and both are in lowest terms, they're written alike.
pub proof fn lowest_terms_are_unique(a: Int, b: Int, c: Int, d: Int) {
  require b > 0, d > 0, are_coprime(a, b), are_coprime(c, d), a * d == c * b
  claim a == c and b == d

  first = euclid(a, b)
  second = euclid(c, d)
  b_part = second.a_weight * a + second.b_weight * b
  d_part = first.a_weight * c + first.b_weight * d
  divide_each_other(b, d, b_part, d_part)
}
