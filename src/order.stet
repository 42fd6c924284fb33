// The order in which an unordered list's items are printed, which is the same in every dialect.
import ./polynomial { Term }
import ./rational { Rational }
import ./value { Value }

// What a value is sorted by. Numbers go by size, strings by code point, and the rest part by part.
type Rank = number(Rational) | string(Text) | parts(List<Rank>)

pub fn ascending(take items: List<Value>) -> List<Value> {
  var ranked = List<(Rank, Value)>()
  for item in take items { ranked.push((rank_of(item), item)) }
  ranked.sort_with((a, b) => compare(a.0, b.0) < 0)

  var sorted = List<Value>()
  for (_, item) in take ranked { sorted.push(item) }
  sorted
}

fn rank_of(value: Value) -> Rank {
  match value {
    :number(number) => :number(number)
    :string(string) => :string(string)
    :polynomial(polynomial, _) => :parts(polynomial.terms.map(term => rank_of_term(term)))
    :list(items) => :parts(items.map(item => rank_of(item)))
    :record(fields) => :parts(fields.map(field => rank_of(field.value)))
    :matrix(matrix) => :parts(matrix.rows.map(row => Rank.parts(row.map(cell => rank_of(cell)))))
    :point(point) => :parts([:number(point.x), :number(point.y), :number(point.z)])
  }
}

fn rank_of_term(term: Term) -> Rank {
  exponents = term.monomial.map(exponent => Rank.number(Rational.from_int(exponent)))
  :parts([:parts(exponents), :number(term.coefficient)])
}

// Returns -1, 0 or 1, as `a` comes before `b`, ties with it or comes after it.
fn compare(a: Rank, b: Rank) -> Int {
  match (a, b) {
    (:number(left), :number(right)) => left.compare(right)
    // UTF-8 puts bytes in the order of their code points.
    (:string(left), :string(right)) => if left == right { 0 } else if left < right { -1 } else { 1 }
    (:parts(left), :parts(right)) => {
      for at in 0..min(left.size, right.size) {
        order = compare(left[at], right[at])
        if order != 0 { return order }
      }

      (left.size - right.size).sign()
    }
    else => panic("a list's items all have one shape")
  }
}
