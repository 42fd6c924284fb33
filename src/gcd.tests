// The answer is proved, so these look for what the proof leaves out: a panic, or a loop that never
// ends.

// Limbs at the ends of their range make long carries, and leading bits that mislead.
type Limb = zero | one | half | full | other(u64)

fn number_from(limbs: [Limb]) -> Nat {
  Nat.from_limbs(limbs.map(limb => match limb {
    :zero => u64(0)
    :one => 1
    :half => 1 << 63
    :full => u64.max_value()
    :other(word) => word *% 0x9e37_79b9_7f4a_7c15  // This spreads a small word over all the bits.
  }))
}

test "agrees with the library's gcd" (a: [Limb], b: [Limb], common: [Limb]) {
  (left, right) = (number_from(a), number_from(b))
  expect gcd(left, right) == left.gcd(right)
  expect gcd(left, left.add(right)) == left.gcd(right)

  factor = number_from(common)
  expect gcd(left.mul(factor), right.mul(factor)) == left.gcd(right).mul(factor)
}

// Runs Euclid's algorithm backward, so quotients of every size meet at every offset in a limb.
test "finds the number that Euclid's steps end at" (last: [Limb], quotient_bits: [u8]) {
  var a = number_from(last), b = Nat.zero()
  for bits in quotient_bits { (a, b) = (a.shl(bits % 70).add(b), a) }
  expect gcd(a, b) == number_from(last) and gcd(b, a) == number_from(last)
}

test "Fibonacci numbers, which take the most steps, share no factor" {
  var a = Nat.from_u64(1), b = Nat.zero()
  for _ in 0..1000 {
    (a, b) = (a.add(b), a)
    expect gcd(a, b) == Nat.from_u64(1)
  }
}

test "numbers that are one less than powers of two" {
  ones = List
    .filled_by(200, count => Nat.from_u64(1).shl(count).checked_sub(Nat.from_u64(1)))
    .filter_map(each => each)
  for m, a in ones {
    for n, b in ones { expect gcd(a, b) == ones[m.gcd(n)] }
  }
}
