// The lemmas behind the claims about polynomials.
part of polynomial

proof fn coefficient_finds_the_term(polynomial: Polynomial, source: Polynomial, term: Term) {
  require source.terms.has(term)
  require polynomial.coefficient(term.monomial) == source.coefficient(term.monomial)
  claim polynomial.terms.has(term)

  if polynomial.terms.first_where(each => each.monomial == term.monomial) is some(found) {
    rational.same_value_makes_the_same_fraction(found.coefficient, term.coefficient)
  }
}
