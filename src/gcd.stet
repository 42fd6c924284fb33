// Greatest common divisors. The library has them too, but doesn't prove its answer.
import big { Nat, limbs_value, place_value }
import ./divisors

// This is Lehmer's form of Euclid's algorithm. It works out many steps from the leading bits alone,
// and then takes them all in one pass over the numbers.
pub fn gcd(a: Nat, b: Nat) -> Nat {
  claim result.value() == divisors.gcd(a.value(), b.value())

  // Most numbers are small, and needn't be copied.
  if a.to_u64() is some(x) and b.to_u64() is some(y) { return Nat.from_u64(gcd_of_words(x, y)) }

  var left = a, right = b
  while not right.is_zero() {
    invariant divisors.gcd(left.value(), right.value()) == divisors.gcd(a.value(), b.value())

    if left.to_u64() is some(x) and right.to_u64() is some(y) {
      return Nat.from_u64(gcd_of_words(x, y))
    }

    if leading_steps(left, right) is some(steps) {
      proof divisors.reversible_sums_keep_gcd(
        left.value(),
        right.value(),
        steps.p,
        steps.q,
        steps.r,
        steps.s,
      )
      (left, right) = steps.applied_to(left, right)
    } else {
      proof divisors.remainder_keeps_gcd(left.value(), right.value())
      division = left.div_rem(right) else panic("the divisor isn't zero")
      left = replace(edit right, division.remainder)
    }
  }

  proof divisors.gcd_with_zero(left.value())
  left
}

fn gcd_of_words(a: u64, b: u64) -> u64 {
  claim result == divisors.gcd(a, b)

  var left = a, right = b
  while right != 0 { (left, right) = (right, left % right) }
  left
}

// A weight times a limb, twice over, fits in an i128.
type Weight = Int where -(1 << 61) <= it <= 1 << 61

// Some of Euclid's steps, which take (a, b) to (p*a + q*b, r*a + s*b). Any steps that can be undone
// keep the gcd, so the proof needn't know how they were chosen.
type Steps { p: Weight, q: Weight, r: Weight, s: Weight }
  claim @p * @s - @q * @r == 1 or @p * @s - @q * @r == -1

const no_steps = Steps { p: 1, q: 0, r: 0, s: 1 }

// Returns none if the leading bits don't settle even one step.
fn leading_steps(a: Nat, b: Nat) -> Steps? {
  shift = max(max(a.bit_length(), b.bit_length()) - 122, 0)
  var left = leading_bits(a, shift), right = leading_bits(b, shift)
  var steps = no_steps

  // A weight is at most 2^122 / right. So while the remainders stay above 2^61, the weights stay
  // below it, and the bits that were left out can't make a remainder negative.
  while right > 1 << 61 {
    // Dividing i128s is slow. This is never too small, and if it's too large, the loop ends.
    quotient = Int(left >> 59) / Int(right >> 59)
    (left, right) = (right, left - i128(quotient) *% right)
    if right > 1 << 61 { steps = steps.then(quotient) }
  }

  if steps == no_steps { none } else { steps }
}

// Returns the number divided by 2^shift, which has to leave at most 122 bits.
fn leading_bits(number: Nat, shift: Size) -> i128 {
  i128(word_at(number, shift + 64)) << 64 | i128(word_at(number, shift))
}

// Returns the 64 bits that begin at this one.
fn word_at(number: Nat, bit: Int) -> u64 {
  low = number.limbs.get(bit / 64) else 0
  high = number.limbs.get(bit / 64 + 1) else 0
  u64.wrap((i128(high) <<% 64 | i128(low)) >> (bit % 64))
}

// Adds the step from (a, b) to (b, a - quotient * b).
fn Steps.then(self, quotient: Int) -> Steps {
  Steps { p: @r, q: @s, r: @p - quotient * @r, s: @q - quotient * @s }
}

fn Steps.applied_to(self, take a: Nat, take b: Nat) -> (Nat, Nat) {
  claim result.0.value() == @p * (old a).value() + @q * (old b).value()
  claim result.1.value() == @r * (old a).value() + @s * (old b).value()

  size = max(a.limbs.size, b.limbs.size)
  var left = padded(a, size), right = padded(b, size)
  spec xs = left
  spec ys = right
  var left_carry = 0, right_carry = 0
  for index in 0..size {
    invariant left.size == size and left[index..] == xs[index..]
    invariant right.size == size and right[index..] == ys[index..]

    // The limbs that are done, with the carry, are the weighted sum of the old ones. The carry ends
    // at 0, so this becomes the claim on the first result.
    invariant is_summed_to(index, left, left_carry, @p, xs, @q, ys)

    // The second result is worked out in the same pass, and its claim rests on this.
    invariant is_summed_to(index, right, right_carry, @r, xs, @s, ys)

    x = left[index]
    y = right[index]
    (left_limb, left_over) = sum_of_limbs(@p, x, @q, y, left_carry)
    (right_limb, right_over) = sum_of_limbs(@r, x, @s, y, right_carry)
    proof sum_one_more(index, left, left_carry, @p, xs, @q, ys, left_limb, left_over)
    proof sum_one_more(index, right, right_carry, @r, xs, @s, ys, right_limb, right_over)
    left[index] = left_limb
    right[index] = right_limb
    (left_carry, right_carry) = (left_over, right_over)
  }

  if left_carry != 0 or right_carry != 0 { panic("Euclid's remainders are never negative") }
  (trimmed(left), trimmed(right))
}

// Returns a limb, and what's carried to the next one.
fn sum_of_limbs(p: Weight, x: u64, q: Weight, y: u64, carry: Int) -> (u64, Int) {
  claim result.0 + (result.1 << 64) == p * x + q * y + carry

  total = i128(p) * x + i128(q) * y + carry
  (u64.wrap(total), Int(total >> 64))
}

// Says that the first `count` limbs of `sum`, with the carry, are those of p*xs + q*ys.
spec fn is_summed_to(
  count: Int,
  sum: [u64],
  carry: Int,
  p: Int,
  xs: [u64],
  q: Int,
  ys: [u64],
) -> Bool {
  opaque

  0 <= count <= min(sum.size, min(xs.size, ys.size))
    and limbs_value(sum[..count]) + place_value(2 * count) * carry
      == p * limbs_value(xs[..count]) + q * limbs_value(ys[..count])
}

proof fn sum_one_more(
  at: Int,
  sum: [u64],
  carry: Int,
  p: Int,
  xs: [u64],
  q: Int,
  ys: [u64],
  limb: u64,
  over: Int,
) {
  require 0 <= at < min(sum.size, min(xs.size, ys.size))
  require is_summed_to(at, sum, carry, p, xs, q, ys)
  require limb + (over << 64) == p * xs[at] + q * ys[at] + carry
  claim is_summed_to(at + 1, sum.with_item_at(at, limb), over, p, xs, q, ys)

  big.prefix_value_step(xs, at)
  big.prefix_value_step(sum.with_item_at(at, limb), at)
  big.limb_and_carry_value(at, limb, over, p * xs[at] + q * ys[at] + carry)
}

fn padded(take number: Nat, size: Size) -> List<u64> {
  proved require number.limbs.size <= size
  claim result.size == size and limbs_value(result) == (old number).value()

  var limbs = take number.limbs
  while limbs.size < size {
    proof big.value_after_push(limbs, 0)
    limbs.push(0)
  }

  limbs
}

fn trimmed(take limbs: List<u64>) -> Nat {
  claim result.value() == limbs_value(old limbs)

  while limbs.last() == 0 {
    proof big.prefix_value_step(limbs, limbs.size - 1)
    _ = limbs.pop()
  }

  Nat { limbs }
}
