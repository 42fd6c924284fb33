// Reads arithmetic, such as `-2^4 * 3` or `(x + 1)^2 / 2`, and works it out exactly.
import big
import system
import ./characters
import ./cursor { Cursor, Rejection }
import ./monomials { ExponentTooLarge }
import ./polynomial { Polynomial, Sum }
import ./rational { Rational }
import ./template { Mark }

// Reads an expression in these variables, and stops at the first thing that doesn't continue it.
pub fn read_polynomial(edit input: Cursor, variables: [Text]) -> Polynomial {
  _ = input.peek()
  offset = input.at
  read_sum(edit input, variables) catch e {
    fail match e {
      Rejection(rejection) => rejection
      ExponentTooLarge(_) => Rejection { offset, message: "an exponent is too large" }
      TooDeep(_) => Rejection { offset, message: "the parentheses are nested too deeply" }
    }
  }
}

pub fn read_rational(edit input: Cursor) -> Rational {
  read_polynomial(edit input, []).to_constant() else panic("no variable was allowed")
}

fn read_sum(edit input: Cursor, variables: [Text]) -> Polynomial {
  max_depth 750  // This is about as deep as the stack is known to go.

  first = read_product(edit input, variables)
  var sign = eat_sign(edit input)
  if sign is none { return first }

  var sum = Sum.new()
  sum.add(first)
  while sign is some(next) {
    sum.add(next.applied_to(read_product(edit input, variables)))
    sign = eat_sign(edit input)
  }

  sum.total()
}

fn read_product(edit input: Cursor, variables: [Text]) -> Polynomial {
  var product = read_factor(edit input, variables)
  loop {
    if eat_operator(edit input, input.dialect.divide) {
      offset = input.at
      product = product.mul(reciprocal(read_factor(edit input, variables), offset))
    } else if eat_operator(edit input, input.dialect.times) {
      product = product.mul(read_factor(edit input, variables))
    } else {
      return product
    }
  }
}

// A power binds more tightly than a sign, so `-2^2` is -4.
fn read_factor(edit input: Cursor, variables: [Text]) -> Polynomial {
  sign = eat_sign(edit input) else Sign.plus
  base = read_operand(edit input, variables)
  if not eat_operator(edit input, input.dialect.power) { return sign.applied_to(base) }

  offset = input.at
  exponent_sign = eat_sign(edit input) else Sign.plus
  exponent = exponent_sign.applied_to(read_operand(edit input, variables))
  if eat_operator(edit input, input.dialect.power) {
    // Algebra systems disagree about which of the two comes first.
    fail Rejection { offset, message: "a power of a power needs parentheses" }
  }

  sign.applied_to(raise(base, exponent, offset))
}

fn read_operand(edit input: Cursor, variables: [Text]) -> Polynomial {
  match input.peek() {
    some('0'..='9') => Polynomial.constant(read_whole_number(edit input))
    some('a'..='z' | 'A'..='Z') => read_variable(edit input, variables)
    some('(') => read_parenthesized(edit input, variables)
    else => fail input.expected(if variables.is_empty() { "a number" } else { "a polynomial" })
  }
}

fn read_whole_number(edit input: Cursor) -> Rational {
  offset = input.at
  digits = input.eat_digits()
  if input.rest() is ['.', '0'..='9', ..] {
    fail Rejection { offset, message: "a decimal may have been rounded, so write it as a fraction" }
  }

  number = big.Integer.parse_decimal(digits, system.no_limit) else panic("these are all digits")
  Rational.whole(number)
}

fn read_variable(edit input: Cursor, variables: [Text]) -> Polynomial {
  offset = input.at
  name = input.eat_word()
  Polynomial.variable(variables.find(name) else {
    wanted = if variables.is_empty() { "a number" } else { variables.join(" or ") }
    fail Rejection { offset, message: "expected {wanted}, but found `{name}`" }
  })
}

fn read_parenthesized(edit input: Cursor, variables: [Text]) -> Polynomial {
  input.at += 1
  spanned_lines = replace(edit input.spans_lines, true)
  inside = read_sum(edit input, variables)
  if input.peek() != ')' { fail input.expected("`)`") }
  input.at += 1
  input.spans_lines = spanned_lines
  inside
}

type Sign = plus | minus

fn Sign.applied_to(self, take value: Polynomial) -> Polynomial {
  if self is :minus { value.neg() } else { value }
}

fn eat_sign(edit input: Cursor) -> Sign? {
  if eat_before_operand(edit input, "+") { return :plus }
  if eat_before_operand(edit input, "-") { return :minus }
  none
}

fn eat_operator(edit input: Cursor, spellings: [Mark]) -> Bool {
  for spelling in spellings {
    is_found = if spelling.is_blank() {
      // A number isn't taken as a factor here, since `{1 2}` is likelier to lack a comma.
      input.peek() is some(next) and (next.is_letter() or next == '(')
    } else {
      eat_before_operand(edit input, spelling.text.trim())
    }

    if is_found { return true }
  }

  false
}

// A symbol is only an operator if an operand follows, which the last `*` of `[* 1, 2 *]` lacks.
fn eat_before_operand(edit input: Cursor, symbol: Str) -> Bool {
  _ = input.peek()
  start = input.at
  if input.eat_exactly(symbol) and input.peek() is some(next) and characters.starts_operand(next) {
    return true
  }

  input.at = start
  false
}

fn reciprocal(divisor: Polynomial, offset: Size) -> Polynomial {
  number = divisor.to_constant()
    else fail Rejection { offset, message: "only division by a number is allowed" }

  Polynomial.constant(number.inverse() else fail Rejection { offset, message: "division by zero" })
}

fn raise(base: Polynomial, exponent: Polynomial, offset: Size) -> Polynomial {
  number = exponent.to_constant()
  if number is not some(whole) or not whole.is_whole() {
    fail Rejection { offset, message: "an exponent has to be an integer" }
  }

  if whole.is_zero() and base.terms.is_empty() {
    fail Rejection { offset, message: "0^0 has no agreed value" }
  }

  magnitude = whole.numerator.magnitude.to_u64() else fail ExponentTooLarge {}
  count = Size.of(magnitude) else fail ExponentTooLarge {}
  if whole.numerator.negative { reciprocal(base, offset).pow(count) } else { base.pow(count) }
}
