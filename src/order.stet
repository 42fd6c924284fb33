// The order in which an unordered list's items are printed, which is the same in every dialect.
part proofs/order

import ./monomials { Monomial }
import ./polynomial { Term }
import ./rational { Rational }
import ./shape { Scalar, Shape }
import ./value { Value }

// What a value is sorted by. Numbers go by size, strings by code point, and the rest part by part.
type Rank = number(Rational) | string(Text) | monomial(Monomial) | parts(List<Rank>)

pub fn ascending(take items: List<Value>) -> List<Value> {
  claim is_permutation(result, old items)
  claim is_ascending(result)

  var ranked = List<(Rank, Value)>()
  for at, item in take items {
    invariant ranked.map(each => each.1) == (old items)[..at]
    invariant every each in ranked { each.0 == rank(each.1) }

    ranked.push((rank_of(item), item))
  }

  spec unsorted = ranked
  ranked.sort_with((a, b) => compare(a.0, b.0) < 0)
  proof permutation_map(ranked, unsorted, each => each.1)

  // The prover can't follow a recursive comparison through the sort, so the order is checked.
  for at in 1..ranked.size {
    invariant every done in 1..at { order(ranked[done - 1].0, ranked[done].0) <= 0 }

    if compare(ranked[at - 1].0, ranked[at].0) > 0 { panic("the items were just sorted") }
  }

  spec in_order = ranked

  var sorted = List<Value>()
  for at, (_, item) in take ranked {
    invariant sorted == in_order[..at].map(each => each.1)

    sorted.push(item)
  }

  sorted
}

// The order in which the items were written leaves no trace.
pub proof fn reordering_changes_nothing(a: List<Value>, b: List<Value>, shape: Shape) {
  require is_permutation(a, b)
  require every item in b { has_shape(item, shape) }
  claim if ascending(a) returns left {
    if ascending(b) returns right { left == right }
  }

  if ascending(a) returns left {
    if ascending(b) returns right { one_ascending_order(left, right, shape) }
  }
}

fn rank_of(value: Value) -> Rank {
  claim result == rank(value)

  match value {
    :number(number) => :number(number)
    :string(string) => :string(string)
    :polynomial(polynomial, _) => :parts(polynomial.terms.map(term => {
      Rank.parts([:monomial(term.monomial), :number(term.coefficient)])
    }))
    :list(items) => :parts(items.map(item => rank_of(item)))
    :record(fields) => :parts(fields.map(field => rank_of(field.value)))
    :matrix(matrix) => :parts(matrix.rows.map(row => Rank.parts(row.map(cell => rank_of(cell)))))
    :point(point) => :parts([:number(point.x), :number(point.y), :number(point.z)])
  }
}

// Returns -1, 0 or 1, as `a` comes before `b`, ties with it or comes after it.
fn compare(a: Rank, b: Rank) -> Int {
  claim result == order(a, b)

  match (a, b) {
    (:number(left), :number(right)) => left.compare(right)
    // UTF-8 puts bytes in the order of their code points.
    (:string(left), :string(right)) => if left == right { 0 } else if left < right { -1 } else { 1 }
    (:monomial(left), :monomial(right)) => if left == right {
      0
    } else if left < right {
      -1
    } else {
      1
    }
    (:parts(left), :parts(right)) => {
      for at in 0..min(left.size, right.size) {
        found = compare(left[at], right[at])
        if found != 0 { return found }
      }

      (left.size - right.size).sign()
    }
    else => panic("a list's items all have one shape")
  }
}
