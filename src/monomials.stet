// Products of powers of variables, such as x^2*y.

// The exponent of each variable, in the order that the variables were declared. Zeros at the end
// are left out, so a constant has none and each monomial has only one spelling.
pub type Monomial = List<Size> where it.is_empty() or it[it.size - 1] > 0

pub data ExponentTooLarge {}

pub spec fn exponent_of(monomial: [Size], variable: Int) -> Int { monomial.get(variable) else 0 }

pub spec fn is_product(product: [Size], left: [Size], right: [Size]) -> Bool {
  every at in 0..max(product.size, max(left.size, right.size)) {
    exponent_of(product, at) == exponent_of(left, at) + exponent_of(right, at)
  }
}

pub spec fn is_power(power: [Size], base: [Size], exponent: Int) -> Bool {
  every at in 0..max(power.size, base.size) {
    exponent_of(power, at) == exponent_of(base, at) * exponent
  }
}

// Returns what `divisor` has to be multiplied by to give `product`, if anything does.
pub spec fn quotient(product: Monomial, divisor: Monomial) -> Monomial? {
  opaque

  claim (result is none) == any at in 0..divisor.size { divisor[at] > exponent_of(product, at) }

  claim if result is some(found) { is_product(product, divisor, found) }
  claim every other: Monomial {
    if is_product(product, divisor, other) { result == other }
  }

  if any at in 0..divisor.size { divisor[at] > exponent_of(product, at) } { return none }
  differences =
    range_list(0, product.size).map(at => Size(max(product[at] - exponent_of(divisor, at), 0)))
  found = without_last_zeros(differences)
  prove every other: Monomial {
    if is_product(product, divisor, other) { found == other }
  } by {
    same_exponents_make_the_same_monomial(found, other)
  }

  found
}

spec fn without_last_zeros(exponents: List<Size>) -> Monomial {
  claim result.size <= exponents.size
  claim every at in 0..exponents.size { exponent_of(result, at) == exponents[at] }

  if exponents.last() == 0 {
    without_last_zeros(exponents[..exponents.size - 1])
  } else {
    exponents
  }
}

pub proof fn same_exponents_make_the_same_monomial(a: Monomial, b: Monomial) {
  require every at in 0..max(a.size, b.size) { exponent_of(a, at) == exponent_of(b, at) }
  claim a == b
}

pub proof fn only_the_product_has_this_quotient(
  product: Monomial,
  left: Monomial,
  right: Monomial,
) {
  require is_product(product, left, right)
  claim every other: Monomial { (quotient(other, left) == right) == (other == product) }
}

pub proof fn dividing_lowers_a_power(power: Monomial, base: Monomial, exponent: Int) {
  require exponent > 0
  claim is_power(power, base, exponent)
    == (quotient(power, base) is some(rest) and is_power(rest, base, exponent - 1))
}

pub spec fn is_product_too_large(left: [Size], right: [Size]) -> Bool {
  any at in 0..min(left.size, right.size) { left[at] + right[at] > 1 << 56 }
}

pub fn multiply(left: Monomial, right: Monomial) -> Monomial {
  claim fails == is_product_too_large(left, right)
  claim if succeeds { is_product(result, left, right) }

  if left.size < right.size { return multiply(right, left) }
  var product: List<Size> = copy left
  for index, exponent in right { product[index] = checked_exponent(left[index] + exponent) }
  product
}

pub fn raise(base: Monomial, exponent: Size) -> Monomial {
  proved require exponent > 0
  claim fails == any each in base { each * exponent > 1 << 56 }
  claim if succeeds { is_power(result, base, exponent) }

  base.map(each => checked_exponent(i128(each) * exponent))
}

fn checked_exponent(exponent: i128) -> Size { Size.of(exponent) else fail ExponentTooLarge {} }
