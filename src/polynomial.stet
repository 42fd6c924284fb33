// Polynomials with rational coefficients, in any number of variables.
import ./rational { Rational }

// The exponent of each variable, in the order that the variables were declared. Zeros at the end
// are left out, so a constant has none and each monomial has only one spelling.
pub type Monomial = List<Size> where it.is_empty() or it[it.size - 1] > 0

pub data Term { monomial: Monomial, coefficient: Rational }

// The terms are in descending lexicographic order, so `==` compares values.
pub type Polynomial { pub readonly terms: List<Term> }
  claim every term in @terms { term.coefficient.top() != 0 }
  claim every i in 0..@terms.size {
    every j in 0..i { @terms[i].monomial < @terms[j].monomial }
  }

// The order in which terms were written leaves no trace.
pub proof fn same_terms_make_the_same_polynomial(a: Polynomial, b: Polynomial) {
  require every term in a.terms { b.terms.has(term) }
  require every term in b.terms { a.terms.has(term) }
  claim a == b

  same_members_sorted(a.terms, b.terms, (left, right) => right.monomial < left.monomial)
}

pub data ExponentTooLarge {}

pub fn Polynomial.constant(take number: Rational) -> Polynomial { Polynomial.single([], number) }

// Returns the variable that was declared at this index.
pub fn Polynomial.variable(index: Size) -> Polynomial {
  var monomial = List<Size>.filled(index, 0)
  monomial.push(1)
  Polynomial.single(monomial, Rational.from_int(1))
}

fn Polynomial.single(take monomial: Monomial, take coefficient: Rational) -> Polynomial {
  if coefficient.is_zero() { return Polynomial { terms: [] } }
  Polynomial { terms: [Term { monomial, coefficient }] }
}

// Returns none if the polynomial has a variable in it.
pub fn Polynomial.to_constant(self) -> Rational? {
  match @terms {
    [] => Rational.from_int(0)
    [term] if term.monomial.is_empty() => term.coefficient
    else => none
  }
}

pub fn Polynomial.neg(self) -> Polynomial {
  Polynomial { terms: @terms.map(term => Term { ..term, coefficient: term.coefficient.neg() }) }
}

pub fn Polynomial.mul(self, other: Polynomial) -> Polynomial {
  var product = Sum.new()
  for left in @terms {
    for right in other.terms {
      monomial = multiply_monomials(left.monomial, right.monomial)
      product.add_term(monomial, left.coefficient.mul(right.coefficient))
    }
  }

  product.total()
}

pub fn Polynomial.pow(self, exponent: Size) -> Polynomial {
  if exponent == 0 { return Polynomial.constant(Rational.from_int(1)) }
  if @terms.is_empty() { return self }
  if @terms is [term] {
    monomial = term.monomial.map(each => checked_exponent(i128(each) * exponent))
    return Polynomial.single(monomial, term.coefficient.pow(exponent))
  }

  // With several variables, multiplying by the short base each time is less work than squaring.
  var power = self
  for _ in 1..exponent { power = power.mul(self) }
  power
}

fn multiply_monomials(left: [Size], right: [Size]) -> Monomial {
  if left.size < right.size { return multiply_monomials(right, left) }
  var product = copy left
  for index, exponent in right { product[index] = checked_exponent(left[index] + exponent) }
  product
}

fn checked_exponent(exponent: i128) -> Size { Size.of(exponent) else fail ExponentTooLarge {} }

// A running total that collects like terms, and only sorts them at the end.
pub type Sum { coefficients: Map<Monomial, Rational> }

pub fn Sum.new() -> Sum { Sum { coefficients: Map() } }

pub fn Sum.add(edit self, addend: Polynomial) {
  for term in addend.terms { @add_term(term.monomial, term.coefficient) }
}

fn Sum.add_term(edit self, take monomial: Monomial, take coefficient: Rational) {
  if edit @coefficients.get(monomial) is some(so_far) {
    so_far = so_far.add(coefficient)
  } else {
    @coefficients[monomial] = coefficient
  }
}

pub fn Sum.total(self) -> Polynomial {
  var terms = List<Term>()
  for monomial, coefficient in @coefficients {
    invariant every term in terms { term.coefficient.top() != 0 and not _rest.has(term.monomial) }

    if not coefficient.is_zero() { terms.push(Term { monomial, coefficient }) }
  }

  terms.sort_with((left, right) => right.monomial < left.monomial)
  prove has_no_like_terms(terms)  // The monomials were keys, so the order is strict.
  Polynomial { terms }
}

spec fn has_no_like_terms(terms: [Term]) -> Bool {
  every i in 0..terms.size {
    every j in 0..i { terms[i].monomial != terms[j].monomial }
  }
}
