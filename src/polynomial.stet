// Polynomials with rational coefficients, in any number of variables.
part proofs/polynomial

import ./fraction { Fraction, whole }
import ./monomials { Monomial, quotient }
import ./rational { Rational }

pub data Term { monomial: Monomial, coefficient: Rational }

// The terms are in descending lexicographic order, so `==` compares values.
pub type Polynomial { pub readonly terms: List<Term> }
  claim every term in @terms { term.coefficient.top() != 0 }
  claim every i in 0..@terms.size {
    every j in 0..i { @terms[i].monomial < @terms[j].monomial }
  }

// A polynomial is what its coefficients are, and each operation's claim gives all of them.
pub spec fn Polynomial.coefficient(self, monomial: Monomial) -> Fraction {
  opaque

  claim result.is_reduced()
  claim every term in @terms {
    if term.monomial == monomial { result == term.coefficient.value() }
  }

  claim result == whole(0) or any term in @terms { term.monomial == monomial }

  term = @terms.first_where(each => each.monomial == monomial) else return whole(0)
  term.coefficient.value()
}

// Says that the polynomial has no other term. It has none at all if `value` is zero.
pub spec fn Polynomial.is_just(self, value: Fraction, monomial: Monomial) -> Bool {
  every other: Monomial {
    @coefficient(other) == if other == monomial { value } else { whole(0) }
  }
}

// Equal polynomials are stored alike, however they were worked out.
pub proof fn same_coefficients_make_the_same_polynomial(a: Polynomial, b: Polynomial) {
  require every monomial: Monomial { a.coefficient(monomial) == b.coefficient(monomial) }
  claim a == b

  prove every term in a.terms { b.terms.has(term) } by { coefficient_finds_the_term(b, a, term) }
  prove every term in b.terms { a.terms.has(term) } by { coefficient_finds_the_term(a, b, term) }

  same_terms_make_the_same_polynomial(a, b)
}

// The order in which terms were written leaves no trace.
pub proof fn same_terms_make_the_same_polynomial(a: Polynomial, b: Polynomial) {
  require every term in a.terms { b.terms.has(term) }
  require every term in b.terms { a.terms.has(term) }
  claim a == b

  same_members_sorted(a.terms, b.terms, (left, right) => right.monomial < left.monomial)
}

pub fn Polynomial.constant(take number: Rational) -> Polynomial {
  claim result.is_just((old number).value(), [])

  Polynomial.single([], number)
}

// Returns the variable that was declared at this index.
pub fn Polynomial.variable(index: Size) -> Polynomial {
  claim result.terms is [term]
    and term.coefficient.value() == whole(1)
    and term.monomial.size == index + 1
    and every at, exponent in term.monomial {
      exponent == if at == index { 1 } else { 0 }
    }

  var monomial = List<Size>.filled(index, 0)
  monomial.push(1)
  Polynomial.single(monomial, Rational.from_int(1))
}

fn Polynomial.single(take monomial: Monomial, take coefficient: Rational) -> Polynomial {
  claim result.is_just((old coefficient).value(), old monomial)

  if coefficient.is_zero() { return Polynomial { terms: [] } }
  Polynomial { terms: [Term { monomial, coefficient }] }
}

// Returns none if the polynomial has a variable in it.
pub fn Polynomial.to_constant(self) -> Rational? {
  claim (result is none) == any term in @terms { not term.monomial.is_empty() }
  claim if result is some(number) { @is_just(number.value(), []) }

  match @terms {
    [] => Rational.from_int(0)
    [term] if term.monomial.is_empty() => term.coefficient
    else => none
  }
}

pub fn Polynomial.neg(self) -> Polynomial {
  claim every monomial: Monomial {
    result.coefficient(monomial) == @coefficient(monomial).negated()
  }

  Polynomial { terms: @terms.map(term => Term { ..term, coefficient: term.coefficient.neg() }) }
}

// The coefficient of `monomial` when these terms multiply `other`. Each contributes its own
// coefficient times the one that `other` has for the rest of the monomial.
pub spec fn product_coefficient(terms: [Term], other: Polynomial, monomial: Monomial) -> Fraction {
  last = terms.last() else return whole(0)
  earlier = product_coefficient(terms[..terms.size - 1], other, monomial)
  rest = quotient(monomial, last.monomial) else return earlier
  earlier.plus(last.coefficient.value().times(other.coefficient(rest)))
}

pub fn Polynomial.mul(self, other: Polynomial) -> Polynomial {
  claim fails == any left in @terms {
    any right in other.terms {
      monomials.is_product_too_large(left.monomial, right.monomial)
    }
  }

  claim if succeeds {
    every monomial: Monomial {
      result.coefficient(monomial) == product_coefficient(@terms, other, monomial)
    }
  }

  var product = Sum.new()
  for index, term in @terms {
    invariant every monomial: Monomial {
      product.coefficient(monomial) == product_coefficient(@terms[..index], other, monomial)
    }

    product.add_multiple(term, other)
  }

  product.total()
}

// The zeroth power is 1, and each other one is the base times the one before.
pub spec fn Polynomial.power_coefficient(self, exponent: Int, monomial: Monomial) -> Fraction {
  @part_of_power(@terms.size, exponent, monomial)
}

// What the first `count` terms contribute to that product, as in `product_coefficient`.
pub spec fn Polynomial.part_of_power(
  self,
  count: Int,
  exponent: Int,
  monomial: Monomial,
) -> Fraction {
  decreases (exponent, count)

  if exponent <= 0 {
    return whole(if monomial.is_empty() { 1 } else { 0 })
  }

  last = @terms.get(count - 1) else return whole(0)
  earlier = @part_of_power(count - 1, exponent, monomial)
  rest = quotient(monomial, last.monomial) else return earlier
  earlier.plus(last.coefficient.value().times(@part_of_power(@terms.size, exponent - 1, rest)))
}

pub spec fn Polynomial.is_power_of(self, base: Polynomial, exponent: Int) -> Bool {
  every monomial: Monomial {
    @coefficient(monomial) == base.power_coefficient(exponent, monomial)
  }
}

pub fn Polynomial.pow(self, exponent: Size) -> Polynomial {
  claim if succeeds { result.is_power_of(self, exponent) }

  if exponent > 0 and @terms.is_empty() { return self }
  if exponent > 0 and @terms is [term] {
    monomial = monomials.raise(term.monomial, exponent)
    spec raised = monomial
    power = Polynomial.single(monomial, term.coefficient.pow(exponent))
    proof raising_one_term(self, exponent, raised, power)
    return power
  }

  // With several variables, multiplying by the short base each time is less work than squaring.
  var power = Polynomial.constant(Rational.from_int(1))
  for done in 0..exponent {
    invariant power.is_power_of(self, done)  // Each pass multiplies by the base once more.

    spec before = power
    power = @mul(power)
    prove every monomial: Monomial {
      power.coefficient(monomial) == @power_coefficient(done + 1, monomial)
    } by {
      one_more_factor(self, before, @terms.size, done, monomial)
    }
  }

  power
}

// A running total that collects like terms, and only sorts them at the end.
pub type Sum { coefficients: Map<Monomial, Rational> }

pub spec fn Sum.coefficient(self, monomial: Monomial) -> Fraction {
  claim result.is_reduced()

  if @coefficients.get(monomial) is some(number) { number.value() } else { whole(0) }
}

pub fn Sum.new() -> Sum {
  claim every monomial: Monomial { result.coefficient(monomial) == whole(0) }

  Sum { coefficients: Map() }
}

pub fn Sum.add(edit self, addend: Polynomial) {
  claim every monomial: Monomial {
    @coefficient(monomial) == (old self).coefficient(monomial).plus(addend.coefficient(monomial))
  }

  for index, term in addend.terms {
    invariant every monomial: Monomial {
      @coefficient(monomial)
        == if any at in 0..index { addend.terms[at].monomial == monomial } {
          (old self).coefficient(monomial).plus(addend.coefficient(monomial))
        } else {
          (old self).coefficient(monomial)
        }
    }

    @add_term(term.monomial, term.coefficient)
  }

  prove every monomial: Monomial {
    (old self).coefficient(monomial).plus(whole(0)) == (old self).coefficient(monomial)
  } by {
    fraction.zero_and_one((old self).coefficient(monomial))
  }
}

fn Sum.add_multiple(edit self, factor: Term, polynomial: Polynomial) {
  claim fails == any term in polynomial.terms {
    monomials.is_product_too_large(factor.monomial, term.monomial)
  }

  claim if succeeds {
    every monomial: Monomial {
      @coefficient(monomial) == (old self).with_multiple(factor, polynomial, monomial)
    }
  }

  for index, term in polynomial.terms {
    invariant every monomial: Monomial {
      @coefficient(monomial)
        == if any at in 0..index {
          quotient(monomial, factor.monomial) == polynomial.terms[at].monomial
        } {
          (old self).with_multiple(factor, polynomial, monomial)
        } else {
          (old self).coefficient(monomial)
        }
    }

    product = monomials.multiply(factor.monomial, term.monomial)
    proof monomials.only_the_product_has_this_quotient(product, factor.monomial, term.monomial)
    @add_term(product, factor.coefficient.mul(term.coefficient))
  }

  proof fraction.zero_and_one(factor.coefficient.value())
  prove every monomial: Monomial {
    (old self).coefficient(monomial).plus(whole(0)) == (old self).coefficient(monomial)
  } by {
    fraction.zero_and_one((old self).coefficient(monomial))
  }
}

spec fn Sum.with_multiple(
  self,
  factor: Term,
  polynomial: Polynomial,
  monomial: Monomial,
) -> Fraction {
  rest = quotient(monomial, factor.monomial) else return @coefficient(monomial)
  @coefficient(monomial).plus(factor.coefficient.value().times(polynomial.coefficient(rest)))
}

fn Sum.add_term(edit self, take monomial: Monomial, take coefficient: Rational) {
  claim every other: Monomial {
    @coefficient(other)
      == if other == old monomial {
        (old self).coefficient(other).plus((old coefficient).value())
      } else {
        (old self).coefficient(other)
      }
  }

  proof fraction.zero_and_one(coefficient.value())
  if edit @coefficients.get(monomial) is some(so_far) {
    so_far = so_far.add(coefficient)
  } else {
    @coefficients[monomial] = coefficient
  }
}

pub fn Sum.total(self) -> Polynomial {
  claim every monomial: Monomial { result.coefficient(monomial) == @coefficient(monomial) }

  total = Polynomial { terms: sorted(@nonzero_terms()) }
  prove every monomial: Monomial { total.coefficient(monomial) == @coefficient(monomial) } by {
    fraction.zero_and_one(@coefficient(monomial))
  }

  total
}

fn Sum.nonzero_terms(self) -> List<Term> {
  claim has_no_like_terms(result)
  claim every term in result {
    term.coefficient.top() != 0 and @coefficients.get(term.monomial) == term.coefficient
  }

  claim every monomial, coefficient in @coefficients {
    coefficient.top() == 0 or result.has(Term { monomial, coefficient })
  }

  var terms = List<Term>()
  for monomial, coefficient in @coefficients {
    invariant every term in terms { term.coefficient.top() != 0 and not _rest.has(term.monomial) }

    if not coefficient.is_zero() { terms.push(Term { monomial, coefficient }) }
  }

  terms
}

fn sorted(take terms: List<Term>) -> List<Term> {
  proved require has_no_like_terms(terms)
  claim is_permutation(result, old terms)
  claim every i in 0..result.size {
    every j in 0..i { result[i].monomial < result[j].monomial }
  }

  terms.sort_with((left, right) => right.monomial < left.monomial)
  prove has_no_like_terms(terms)  // So the order is strict.
  terms
}

spec fn has_no_like_terms(terms: [Term]) -> Bool {
  every i in 0..terms.size {
    every j in 0..i { terms[i].monomial != terms[j].monomial }
  }
}
