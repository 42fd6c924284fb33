// A matrix's rows have to be even, and its size has to be the declared one.
import random
import ./testing/contributor { submitted }
import ./testing/drawing { Datum, Kind }
import ./testing/helpers { in_pari, output_or_rejections, reprinted, translated }
import ./testing/model

test "uneven rows make a list of lists, but not a matrix" {
  uneven = "0: the matrix has uneven rows: row 1 has length 2, but row 3 has length 1"
  expect in_pari(`{{1, 2}, {3, 4}, {5}}`, "matrix(integer)", "mathematica") == uneven
  expect in_pari("[[1, 2], [3, 4], [5]]", "list(list(integer))") == "[[1, 2], [3, 4], [5]]"
  expect in_pari("[[1, 2], [3, 4], [5]]", "matrix(integer)") == uneven
  expect in_pari("[1, 2; 3, 4; 5]", "matrix(integer)") == uneven
  expect in_pari("[[1], []]", "matrix(integer)") == "7: expected a number, but found `]`"
}

test "a matrix is accepted exactly when its rows are even" {
  lengths = [each(1..=3), each(1..=3), each(1..=3)]
  rows = lengths.map(length => List<Text>.filled(length, "0").join(", "))
  text = "[{rows.join("; ")}]"
  is_even = lengths[0] == lengths[1] and lengths[1] == lengths[2]
  result = in_pari("[{text}]", "list(matrix(integer))")
  expect if is_even { result == "[{text}]" } else { result.starts_with("1: the matrix has uneven") }
}

test "a matrix has the declared size" {
  expect in_pari("[1, 2; 3, 4]", "matrix(integer, 2, 2)") == "[1, 2; 3, 4]"
  expect in_pari("[1; 2]", "matrix(integer, 1, 2)")
    == "0: expected a 1 by 2 matrix, but found a 2 by 1 one"
}

test "any matrix size that can be declared is one that an entry can have" {
  (rows, columns) = (each(0..=2), each(0..=2))
  row = "[{List<Text>.filled(columns, "0").join(", ")}]"
  entry = "matrix([{List.filled(rows, row).join(", ")}])"
  result = translated(entry, "matrix(integer, {rows}, {columns})", "sage", "sage") catch _ {
    expect (rows == 0) != (columns == 0)
    return
  }

  expect result == entry
}

test "uneven rows are rejected in any notation" (seed: u64) {
  var rng = random.new(seed)
  cell = drawing.draw_kind(edit rng, 0)
  lengths = List.filled_by(2 + rng.below(2), _ => 1 + rng.below(2))
  matrix = Datum.matrix(lengths.map(length => drawing.draw_data(edit rng, cell, length)))
  kind = Kind.list(:matrix(cell, none), none)
  style = drawing.draw_notation(edit rng)
  batch = reprinted(submitted(seed, [:list([matrix])], kind, style).text, kind, style)
  if lengths.min() == lengths.max() {
    expect output_or_rejections(batch) == model.printed_table([:list([matrix])], style)
  } else {
    expect batch.rejections.first() is some(message) and message.contains("has uneven rows")
  }
}
