type Small = Int where -60 <= it <= 60
type NonZero = Int where -60 <= it <= 60 and it != 0

fn fraction(top: Int, bottom: Int) -> Rational {
  Rational.from_int(top).mul(Rational.from_int(bottom).inverse() else panic("a zero denominator"))
}

fn parts(number: Rational) -> Text { "{number.numerator} {number.denominator}" }

// Reduces a fraction by trial division, so that it shares nothing with the code's gcd.
fn model(top: Int, bottom: Int) -> Text {
  for divisor in reverse 1..=bottom.abs() {
    if top % divisor == 0 and bottom % divisor == 0 {
      return "{top * bottom.sign() / divisor} {bottom.abs() / divisor}"
    }
  }

  panic("1 divides everything")
}

test "every result is in lowest terms, with its sign in front" (
  a: Small,
  b: NonZero,
  c: Small,
  d: NonZero,
) {
  left = fraction(a, b)
  right = fraction(c, d)
  expect parts(left) == model(a, b)
  expect parts(left.add(right)) == model(a * d + c * b, b * d)
  expect parts(left.mul(right)) == model(a * c, b * d)
  expect parts(left.neg()) == model(-a, b)
  expect parts(left.abs()) == model(a.abs(), b.abs())
  expect parts(left.pow(2)) == model(a * a, b * b)
  expect (left == right) == (a * d == c * b)
}

test "a huge common factor cancels" {
  huge = Rational.from_int(each(2, 3, -7, 1_000_003)).pow(each(1, 41, 64, 999))
  inverse = huge.mul(Rational.from_int(35)).inverse() else panic("it isn't zero")
  expect parts(huge.mul(Rational.from_int(-21)).mul(inverse)) == "-3 5"
}

test "zero has no inverse" { expect Rational.from_int(0).inverse() is none }
