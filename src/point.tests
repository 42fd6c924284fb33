type Small = Int where -2 <= it <= 2
type Triple = (Small, Small, Small)

fn point_at(at: Triple) -> Point? {
  Point.projective(Rational.from_int(at.0), Rational.from_int(at.1), Rational.from_int(at.2))
}

test "points are equal exactly when their coordinates are proportional" (a: Triple, b: Triple) {
  expect (point_at(a) is none) == (a == (0, 0, 0))
  if point_at(a) is none or point_at(b) is none { return }
  is_proportional = a.0 * b.1 == a.1 * b.0 and a.0 * b.2 == a.2 * b.0 and a.1 * b.2 == a.2 * b.1
  expect (point_at(a) == point_at(b)) == is_proportional
}

test "affine points and infinity are in the same normal form" {
  expect point_at((-2, 0, -2)) == Point.affine(Rational.from_int(1), Rational.from_int(0))
  expect point_at((0, -2, 0)) == Point.infinity()
}
