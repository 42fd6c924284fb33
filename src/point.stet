// Rational points of the projective plane, where elliptic curves live.
part proofs/point

import ./divisors
import ./rational { Rational }

// The coordinates are scaled so that the last one that isn't zero is 1, so `==` compares points.
pub type Point { pub readonly x: Rational, pub readonly y: Rational, pub readonly z: Rational }
  claim last_nonzero(@x, @y, @z).equals(1, 1)

spec fn last_nonzero(x: Rational, y: Rational, z: Rational) -> Rational {
  if z.top() != 0 { z } else if y.top() != 0 { y } else { x }
}

// The ratios x : y : z, in whole numbers.
pub spec data Ratios { x: Int, y: Int, z: Int }

// Clears the denominators.
pub spec fn ratios(x: Rational, y: Rational, z: Rational) -> Ratios {
  Ratios {
    x: x.top() * y.bottom() * z.bottom(),
    y: y.top() * x.bottom() * z.bottom(),
    z: z.top() * x.bottom() * y.bottom(),
  }
}

pub spec fn Ratios.are_the_same_as(self, other: Ratios) -> Bool {
  @x * other.y == @y * other.x and @x * other.z == @z * other.x and @y * other.z == @z * other.y
}

pub spec fn Point.ratios(self) -> Ratios { ratios(@x, @y, @z) }

// Returns none for (0 : 0 : 0), which isn't a point.
pub fn Point.projective(x: Rational, y: Rational, z: Rational) -> Point? {
  claim (result is none) == (x.top() == 0 and y.top() == 0 and z.top() == 0)
  claim if result is some(point) { point.ratios().are_the_same_as(ratios(x, y, z)) }

  scale = try (z.inverse() else y.inverse() else x.inverse())
  (new_x, new_y, new_z) = (x.mul(scale), y.mul(scale), z.mul(scale))
  proof scaling_normalizes(new_x, new_y, new_z, x, y, z, scale)
  Point { x: new_x, y: new_y, z: new_z }
}

// A point has one normal form, however it was made.
pub proof fn same_ratios_make_the_same_point(a: Point, b: Point) {
  claim (a == b) == a.ratios().are_the_same_as(b.ratios())

  if a.ratios().are_the_same_as(b.ratios()) {
    same_ratios_have_the_same_coordinates(a, b)

    // So far the coordinates only have equal values, but `==` compares how they're stored. z needs
    // no step, since it's 0 or 1.
    rational.same_value_makes_the_same_fraction(a.x, b.x)
    rational.same_value_makes_the_same_fraction(a.y, b.y)
  }
}

// No two spellings of one point are told apart, and no two points are confused.
pub proof fn spellings_agree_exactly_when_proportional(
  x: Rational,
  y: Rational,
  z: Rational,
  u: Rational,
  v: Rational,
  w: Rational,
) {
  claim if Point.projective(x, y, z) is some(a) and Point.projective(u, v, w) is some(b) {
    (a == b) == ratios(x, y, z).are_the_same_as(ratios(u, v, w))
  }

  if Point.projective(x, y, z) is some(a) and Point.projective(u, v, w) is some(b) {
    same_ratios_make_the_same_point(a, b)
    clearing_keeps_zeros(a.x, a.y, a.z)
    clearing_keeps_zeros(b.x, b.y, b.z)
    clearing_keeps_zeros(x, y, z)
    clearing_keeps_zeros(u, v, w)
    compare_alike(a.ratios(), ratios(x, y, z), b.ratios())
    compare_alike(b.ratios(), ratios(u, v, w), ratios(x, y, z))
  }
}

pub fn Point.affine(take x: Rational, take y: Rational) -> Point {
  claim result.x == old x and result.y == old y and result.z.equals(1, 1)

  Point { x, y, z: Rational.from_int(1) }
}

// Returns (0 : 1 : 0), the only point at infinity on a curve in Weierstrass form.
pub fn Point.infinity() -> Point {
  claim result.x.equals(0, 1) and result.y.equals(1, 1) and result.z.equals(0, 1)

  Point { x: Rational.from_int(0), y: Rational.from_int(1), z: Rational.from_int(0) }
}

pub fn Point.is_affine(self) -> Bool {
  claim result == @z.equals(1, 1)

  not @z.is_zero()
}
