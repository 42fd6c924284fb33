part of order

pub spec fn is_ascending(items: [Value]) -> Bool {
  every at in 1..items.size { order(rank(items[at - 1]), rank(items[at])) <= 0 }
}

spec fn rank(value: Value) -> Rank {
  match value {
    :number(number) => :number(number)
    :string(string) => :string(string)
    :polynomial(polynomial, _) => :parts(polynomial.terms.map(term => {
      Rank.parts([:monomial(term.monomial), :number(term.coefficient)])
    }))
    :list(items) => :parts(items.map(item => rank(item)))
    :record(fields) => :parts(fields.map(field => rank(field.value)))
    :matrix(matrix) => :parts(matrix.rows.map(row => Rank.parts(row.map(cell => rank(cell)))))
    :point(point) => :parts([:number(point.x), :number(point.y), :number(point.z)])
  }
}

spec fn kind(a: Rank) -> Int {
  match a {
    :number(_) => 0
    :string(_) => 1
    :monomial(_) => 2
    :parts(_) => 3
  }
}

spec fn order(a: Rank, b: Rank) -> Int {
  claim -1 <= result <= 1

  match (a, b) {
    (:number(left), :number(right)) => left.value().compared_to(right.value())
    (:string(left), :string(right)) => if left == right { 0 } else if left < right { -1 } else { 1 }
    (:monomial(left), :monomial(right)) => if left == right {
      0
    } else if left < right {
      -1
    } else {
      1
    }
    (:parts(left), :parts(right)) => order_from(left, right, 0)
    else => if kind(a) < kind(b) { -1 } else { 1 }
  }
}

spec fn order_from(a: [Rank], b: [Rank], at: Int) -> Int {
  claim -1 <= result <= 1

  if at < 0 or at >= a.size or at >= b.size {
    return if a.size < b.size { -1 } else if a.size == b.size { 0 } else { 1 }
  }

  first = order(a[at], b[at])
  if first != 0 { first } else { order_from(a, b, at + 1) }
}

proof fn order_is_antisymmetric(a: Rank, b: Rank) {
  claim order(a, b) == -order(b, a)
  claim (order(a, b) == 0) == (a == b)

  if a is :number(left) and b is :number(right) {
    rational.same_value_makes_the_same_fraction(left, right)
  }

  if a is :parts(left) and b is :parts(right) { parts_are_antisymmetric(left, right, 0) }
}

proof fn parts_are_antisymmetric(a: [Rank], b: [Rank], at: Int) {
  require 0 <= at <= a.size and at <= b.size
  claim order_from(a, b, at) == -order_from(b, a, at)
  claim (order_from(a, b, at) == 0) == (a.size == b.size and every i in at..a.size { a[i] == b[i] })

  if at < a.size and at < b.size {
    order_is_antisymmetric(a[at], b[at])
    parts_are_antisymmetric(a, b, at + 1)
  }
}

proof fn order_is_transitive(a: Rank, b: Rank, c: Rank) {
  claim if order(a, b) < 0 and order(b, c) < 0 { order(a, c) < 0 }

  if a is :parts(x) and b is :parts(y) and c is :parts(z) { parts_are_transitive(x, y, z, 0) }
}

proof fn parts_are_transitive(a: [Rank], b: [Rank], c: [Rank], at: Int) {
  require 0 <= at <= a.size and at <= b.size and at <= c.size
  claim if order_from(a, b, at) < 0 and order_from(b, c, at) < 0 { order_from(a, c, at) < 0 }

  if at < a.size and at < b.size and at < c.size {
    order_is_antisymmetric(a[at], b[at])
    order_is_antisymmetric(b[at], c[at])
    order_is_transitive(a[at], b[at], c[at])
    parts_are_transitive(a, b, c, at + 1)
  }
}

proof fn no_later_item_is_less(items: [Value], i: Int, j: Int) {
  require is_ascending(items), 0 <= i <= j < items.size
  decreases j
  claim order(rank(items[j]), rank(items[i])) >= 0

  order_is_antisymmetric(rank(items[i]), rank(items[j]))
  if i < j {
    no_later_item_is_less(items, i, j - 1)
    order_is_antisymmetric(rank(items[i]), rank(items[j - 1]))
    order_is_antisymmetric(rank(items[j - 1]), rank(items[j]))
    order_is_transitive(rank(items[i]), rank(items[j - 1]), rank(items[j]))
  }
}

// Says that the value is of the kinds that the shape calls for, and has its names.
pub spec fn has_shape(value: Value, shape: Shape) -> Bool {
  match (value, shape) {
    (:number(_), :scalar(:integer | :rational)) | (:string(_), :string) | (:point(_), :point) =>
      true
    (:polynomial(_, variables), :scalar(:polynomial(declared))) => variables == declared
    (:list(items), :list(item, _) | :unordered(item, _)) => every each in items {
      has_shape(each, item)
    }
    (:record(fields), :record(declared)) => fields.size == declared.size
      and every at, field in fields {
        field.name == declared[at].name and has_shape(field.value, declared[at].shape)
      }
    (:matrix(matrix), :matrix(cell, _)) => every row in matrix.rows {
      every each in row { has_shape(each, :scalar(cell)) }
    }
    else => false
  }
}

proof fn different_values_never_tie(a: Value, b: Value, shape: Shape) {
  require has_shape(a, shape), has_shape(b, shape), rank(a) == rank(b)
  claim a == b

  match (a, b, shape) {
    (:list(left), :list(right), :list(item, _) | :unordered(item, _)) => {
      prove every at in 0..left.size { left[at] == right[at] } by {
        different_values_never_tie(left[at], right[at], item)
      }
    }
    (:record(left), :record(right), :record(fields)) => {
      prove every at in 0..left.size { left[at].value == right[at].value } by {
        different_values_never_tie(left[at].value, right[at].value, fields[at].shape)
      }
    }
    (:matrix(left), :matrix(right), :matrix(cell, _)) => {
      prove every row in 0..left.rows.size { left.rows[row] == right.rows[row] } by {
        prove every at in 0..left.rows[row].size { left.rows[row][at] == right.rows[row][at] } by {
          different_values_never_tie(left.rows[row][at], right.rows[row][at], :scalar(cell))
        }
      }
    }
    else => {}
  }
}

proof fn one_ascending_order(a: [Value], b: [Value], shape: Shape) {
  require is_permutation(a, b), is_ascending(a), is_ascending(b)
  require every item in b { has_shape(item, shape) }
  claim a == b

  prove every i in 1..b.size { order(rank(b[i - 1]), rank(b[i])) < 0 or b[i - 1] == b[i] } by {
    order_is_antisymmetric(rank(b[i - 1]), rank(b[i]))
    if rank(b[i - 1]) == rank(b[i]) { different_values_never_tie(b[i - 1], b[i], shape) }
  }

  prove every j in 0..a.size {
    every i in 0..j { order(rank(a[j]), rank(a[i])) >= 0 }
  } by {
    no_later_item_is_less(a, i, j)
  }

  permutation_sorted(a, b, (x, y) => order(rank(x), rank(y)) < 0)
}
