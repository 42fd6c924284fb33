import random { Rng }
import ./dialect

// Lists each term's coefficient and exponents, and then any text that wasn't read.
fn terms_of(text: Str, dialect_name: Str = "pari") -> Text {
  notation = dialect.built_in(dialect_name) else panic("no such dialect")
  var input = Cursor { text, dialect: notation, spans_lines: false }
  value = read_polynomial(edit input, ["x", "y"]) catch e { return "{e.offset}: {e.message}" }
  terms = value.terms.map(term => {
    "{term.coefficient.numerator}/{term.coefficient.denominator}{term.monomial}"
  })

  terms.join(" ") + text[input.at..]
}

test "operators bind as they do in mathematics" {
  expect terms_of("1 + 2*3^2") == "19/1[]"
  expect terms_of("-2^2") == "-4/1[]"
  expect terms_of("(-2)^2") == "4/1[]"
  expect terms_of("10 - 3 - 2") == "5/1[]"
  expect terms_of("12/2/3") == "2/1[]"
  expect terms_of("12/-8*3") == "-9/2[]"
  expect terms_of("2^-2*3") == "3/4[]"
  expect terms_of("1 - -007") == "8/1[]"
  expect terms_of("x^0") == "1/1[]"
}

test "polynomials are multiplied out" {
  expect terms_of("(y + x)^2/2") == "1/2[2] 1/1[1, 1] 1/2[0, 2]"
  expect terms_of("(x - 1)*(x + 1) - x^(4/2)") == "-1/1[]"
  expect terms_of("1/(x - x + 2)") == "1/2[]"
}

test "each dialect has its own operators and comments" {
  expect terms_of("x**2", "sage") == "1/1[2]"
  expect terms_of("x**2", "pari") == "1/1[1]**2"
  expect terms_of("1/2 x^2y (* twice *) (2)", "mathematica") == "1/1[2, 1]"
  expect terms_of("2 x", "pari") == "2/1[]x"
  expect terms_of("1 2", "mathematica") == "1/1[]2"
  expect terms_of("2 *]", "magma") == "2/1[]*]"
  expect terms_of("6 /* six */ / 4 // four", "magma") == "3/2[]"
}

test "a line break ends an expression, unless it's in parentheses or continued" {
  expect terms_of("1\n-2") == "1/1[]\n-2"
  expect terms_of("(1\n-2)\n-3") == "-1/1[]\n-3"
  expect terms_of("12\\\n  34\\\r\n56 \\\n+ 1") == "123457/1[]"
}

test "a name can be continued on the next line" {
  expect terms_of("x\\\ny", "mathematica") == "0: expected x or y, but found `xy`"
  expect terms_of("x\\\n y", "mathematica") == "1/1[1, 1]"
  expect terms_of("x\\\n^2") == "1/1[2]"
}

test "a long number keeps every digit" {
  digits = "9876543210".repeat(each(2, 501, 2000))
  expect terms_of("-{digits}") == "-{digits}/1[]"
  expect terms_of("{digits}000/{digits}00") == "10/1[]"
}

test "what has no exact value is rejected" {
  expect terms_of("1/(2 - 2)") == "2: division by zero"
  expect terms_of("0^-1") == "2: division by zero"
  expect terms_of("0^0") == "2: 0^0 has no agreed value"
  expect terms_of("1/x") == "2: only division by a number is allowed"
  expect terms_of("x^-1") == "2: only division by a number is allowed"
  expect terms_of("4^(1/2)") == "2: an exponent has to be an integer"
  expect terms_of("2^x") == "2: an exponent has to be an integer"
  expect terms_of("2^3^2") == "2: a power of a power needs parentheses"
  expect terms_of("1 + 0.5") == "4: a decimal may have been rounded, so write it as a fraction"
  expect terms_of("x^99999999999999999999") == "0: an exponent is too large"
  expect terms_of("x^(2^56 + 1)") == "0: an exponent is too large"
  expect terms_of("(x^(2^55) + 1)^3") == "0: an exponent is too large"
  expect terms_of("(x^(2^55) + 1)^2") == "1/1[{1 << 56}] 2/1[{1 << 55}] 1/1[]"
}

test "what isn't arithmetic is rejected" {
  expect terms_of("x + xy") == "4: expected x or y, but found `xy`"
  expect terms_of("(1 + 2") == "6: expected `)`, but found the end of the input"
  expect terms_of("π") == "0: expected a polynomial, but found `π`"
  expect terms_of("1 /* one") == "2: this comment is never closed"
  expect terms_of("(".repeat(749) + "1" + ")".repeat(749)) == "1/1[]"
  expect terms_of("(".repeat(100_000)) == "0: the parentheses are nested too deeply"
}

// The claims on polynomials say how coefficients combine. This checks what that's for, and the
// parser too: multiplying out doesn't change an expression's value. It works modulo a prime.
const prime = 1_000_000_007

type Residue = Int where 0 <= it < prime

fn power_of(base: Int, exponent: Int) -> Int {
  if exponent < 0 { return power_of(power_of(base, prime - 2), -exponent) }
  if exponent == 0 { return 1 }
  power_of(base * base % prime, exponent / 2) * (if exponent % 2 == 1 { base } else { 1 }) % prime
}

// How tightly an expression's outermost operator binds.
type Binding = sum | product | power | operand

data Drawn { text: Text, binding: Binding, value: Int }

// Adds parentheses only where they're needed.
fn Drawn.at_least(self, binding: Binding) -> Text {
  if Int(@binding) < Int(binding) { "({@text})" } else { @text }
}

const declared: List<Text> = ["x", "y", "z"]

fn drawn(edit rng: Rng, depth: Int, at: [Residue; 3]) -> Drawn {
  (n, small) = (1 + rng.below(9), rng.below(4))
  if depth == 0 and small == 3 { return Drawn { text: "{n}", binding: :operand, value: n } }
  if depth == 0 {
    return Drawn { text: declared[small], binding: :operand, value: at[small] }
  }

  a = drawn(edit rng, depth - 1, at)
  b = drawn(edit rng, rng.below(depth), at)
  (text, binding, value) = match rng.below(8) {
    0 | 1 => ("{a.text} + {b.at_least(:product)}", Binding.sum, a.value + b.value)
    2 => ("{a.text} - {b.at_least(:product)}", Binding.sum, a.value - b.value)
    3 => ("{a.at_least(:product)}*{b.at_least(:power)}", Binding.product, a.value * b.value)
    4 => ("{a.at_least(:product)}/{n}", Binding.product, a.value * power_of(n, -1))
    5 => ("{a.at_least(:product)}*{n}^-{small}", Binding.product, a.value * power_of(n, -small))
    6 => ("-{a.at_least(:power)}", Binding.product, -a.value)
    else => ("{a.at_least(:operand)}^{1 + n % 3}", Binding.power, power_of(a.value, 1 + n % 3))
  }

  Drawn { text, binding, value: value.floor_mod(prime) }
}

fn residue_of(decimal: Str) -> Int {
  var value = 0
  for digit in decimal.trim_prefix("-").bytes { value = (10 * value + Int(digit - '0')) % prime }
  if decimal.starts_with("-") { prime - value } else { value }
}

test "multiplying out keeps an expression's value" (seed: u64) {
  var rng = random.new(seed)
  at: [Residue; 3] = [rng.below(prime), rng.below(prime), rng.below(prime)]
  expected = drawn(edit rng, 4, at)
  notation = dialect.parse("")
  var input = Cursor { text: expected.text, dialect: notation }
  var total = 0
  for term in read_polynomial(edit input, declared).terms {
    inverse = power_of(residue_of(term.coefficient.denominator.decimal()), -1)
    var value = residue_of(term.coefficient.numerator.decimal()) * inverse % prime
    for index, exponent in term.monomial { value = value * power_of(at[index], exponent) % prime }
    total = (total + value) % prime
  }

  expect input.rest().is_empty() and total == expected.value
}
