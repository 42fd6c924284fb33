// Rational points of the projective plane, where elliptic curves live.
import ./rational { Rational }

// The coordinates are scaled so that the last one that isn't zero is 1, so `==` compares points.
pub type Point { pub readonly x: Rational, pub readonly y: Rational, pub readonly z: Rational }

// Returns none for (0 : 0 : 0), which isn't a point.
pub fn Point.projective(x: Rational, y: Rational, z: Rational) -> Point? {
  claim (result is none) == (x.top() == 0 and y.top() == 0 and z.top() == 0)

  scale = try (z.inverse() else y.inverse() else x.inverse())
  Point { x: x.mul(scale), y: y.mul(scale), z: z.mul(scale) }
}

pub fn Point.affine(take x: Rational, take y: Rational) -> Point {
  Point { x, y, z: Rational.from_int(1) }
}

// Returns (0 : 1 : 0), the only point at infinity on a curve in Weierstrass form.
pub fn Point.infinity() -> Point {
  Point { x: Rational.from_int(0), y: Rational.from_int(1), z: Rational.from_int(0) }
}

pub fn Point.is_affine(self) -> Bool { not @z.is_zero() }
