import random
import ./monomials { ExponentTooLarge }

type Degree = Int where 0 <= it <= 3
type Small = Int where -4 <= it <= 4

// Stands for `factor * x^x * y^y`.
data Piece { factor: Small, x: Degree, y: Degree }

fn number(n: Int) -> Polynomial { Polynomial.constant(Rational.from_int(n)) }

fn built_from(pieces: [Piece]) -> Polynomial {
  var sum = Sum.new()
  for piece in pieces {
    powers = Polynomial.variable(1).pow(piece.y).mul(Polynomial.variable(0).pow(piece.x))
    sum.add(powers.mul(number(piece.factor)))
  }

  sum.total()
}

fn plain_value(pieces: [Piece], x: Int, y: Int) -> Int {
  pieces.sum(piece => piece.factor * x.pow(piece.x) * y.pow(piece.y))
}

fn value_at(polynomial: Polynomial, x: Int, y: Int) -> Int {
  polynomial.terms.sum(term => {
    factor = term.coefficient.numerator.to_int() else panic("the coefficients are small")
    factor * x.pow(term.monomial.get(0) else 0) * y.pow(term.monomial.get(1) else 0)
  })
}

test "arithmetic agrees with putting numbers in" (a: [Piece], b: [Piece], x: Small, y: Small) {
  left = plain_value(a, x, y)
  expect value_at(built_from(a), x, y) == left
  expect value_at(built_from(a).neg(), x, y) == -left
  expect value_at(built_from(a).mul(built_from(b)), x, y) == left * plain_value(b, x, y)
  expect value_at(built_from(a.first_items(4)).pow(3), x, y)
    == plain_value(a.first_items(4), x, y).pow(3)
}

test "the order of terms and of factors makes no difference" (a: [Piece], b: [Piece], seed: u64) {
  var shuffled = copy a, rng = random.new(seed)
  rng.shuffle(edit shuffled)
  expect built_from(shuffled) == built_from(a)
  expect built_from(a).mul(built_from(b)) == built_from(b).mul(built_from(a))
}

test "terms that cancel leave a constant" (pieces: [Piece]) {
  var sum = Sum.new()
  for addend in [built_from(pieces), number(7), built_from(pieces).neg()] { sum.add(addend) }
  expect sum.total().to_constant() == Rational.from_int(7)
}

test "an exponent that can't be stored is refused" {
  high = Polynomial.variable(0).pow(1 << 56)
  expect high.to_constant() is none
  expect high.mul(Polynomial.variable(0)) fails ExponentTooLarge {}
  expect high.pow(1 << 56) fails ExponentTooLarge {}
}
