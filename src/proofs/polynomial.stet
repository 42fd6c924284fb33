// The lemmas behind the claims about polynomials.
part of polynomial

proof fn coefficient_finds_the_term(polynomial: Polynomial, source: Polynomial, term: Term) {
  require source.terms.has(term)
  require polynomial.coefficient(term.monomial) == source.coefficient(term.monomial)
  claim polynomial.terms.has(term)

  if polynomial.terms.first_where(each => each.monomial == term.monomial) is some(found) {
    rational.same_value_makes_the_same_fraction(found.coefficient, term.coefficient)
  }
}

proof fn one_more_factor(
  base: Polynomial,
  power: Polynomial,
  count: Int,
  exponent: Int,
  monomial: Monomial,
) {
  require 0 <= count <= base.terms.size, exponent >= 0, power.is_power_of(base, exponent)
  decreases count
  claim product_coefficient(base.terms[..count], power, monomial)
    == base.part_of_power(count, exponent + 1, monomial)

  if count > 0 { one_more_factor(base, power, count - 1, exponent, monomial) }
}

proof fn raising_one_term(base: Polynomial, exponent: Int, monomial: Monomial, power: Polynomial) {
  require base.terms.size == 1, exponent >= 0
  require monomials.is_power(monomial, base.terms[0].monomial, exponent)
  require power.is_just(base.terms[0].coefficient.value().power(exponent), monomial)
  claim power.is_power_of(base, exponent)

  prove every other: Monomial {
    power.coefficient(other) == base.power_coefficient(exponent, other)
  } by {
    power_of_one_term(base, exponent, other)
    if monomials.is_power(other, base.terms[0].monomial, exponent) {
      monomials.same_exponents_make_the_same_monomial(other, monomial)
    }
  }
}

proof fn power_of_one_term(base: Polynomial, exponent: Int, monomial: Monomial) {
  require base.terms.size == 1, exponent >= 0
  decreases exponent

  spec term = base.terms[0]
  claim base.power_coefficient(exponent, monomial)
    == if monomials.is_power(monomial, term.monomial, exponent) {
      term.coefficient.value().power(exponent)
    } else {
      whole(0)
    }

  if exponent > 0 {
    monomials.dividing_lowers_a_power(monomial, term.monomial, exponent)
    prove base.part_of_power(0, exponent, monomial) == whole(0)
    if quotient(monomial, term.monomial) is some(rest) {
      power_of_one_term(base, exponent - 1, rest)
      fraction.zero_and_one(term.coefficient.value())
      fraction.zero_and_one(term.coefficient.value().power(exponent))
      fraction.zero_and_one(whole(0))
    }
  }
}
