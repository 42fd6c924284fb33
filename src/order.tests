import random
import server/scenarios { CommandResult, run_command, write_file }
import ./main { with_tool }
import ./testing/contributor { submitted }
import ./testing/drawing { Kind }
import ./testing/helpers { output_or_rejections, reprinted, translated }
import ./testing/model

// Checks that the items are printed as they're given here, however they're rotated or reversed.
fn expect_ascending(item: Str, items: [Str]) {
  for cut in 0..items.size {
    rotated = items[cut..] + items[..cut]
    for given in [rotated, rotated.reversed()] {
      expect translated("[{given.join(", ")}]", "unordered({item})", "sage", "sage")
        == "[{items.join(", ")}]"
    }
  }
}

test "numbers go by size, and repeats are kept" {
  expect_ascending("rational", ["-10", "-3", "-5/2", "0", "1/3", "1/2", "2", "2", "10"])

  // These are too close for a float to tell apart.
  big = "1{"0".repeat(40)}"
  expect_ascending("rational", ["1", "{big}01/{big}00", "{big}1/{big}0", big, "{big}1/2"])
}

test "strings go by code point, and not by how they're printed" {
  expect_ascending("string", ["''", "' '", `'\''`, "'('", "'11A'", "'11a'", "'11a 1'", "'9'"])
  expect_ascending("string", ["'z'", "'é'", "'｡'", "'𝔽'"])
}

test "lists, records and matrices go part by part, a prefix first" {
  expect_ascending("list(integer)", ["[]", "[-1, 9]", "[2]", "[2, 0]", "[2, 0, 0]", "[10]"])
  expect_ascending("record(z: integer, a: string)", [
    `{'z': 2, 'a': 'b'}`,
    `{'z': 2, 'a': 'c'}`,
    `{'z': 10, 'a': 'a'}`,
  ])
  expect_ascending("matrix(integer)", [
    "matrix([])", "matrix([[1]])", "matrix([[1], [9]])", "matrix([[1, 0]])", "matrix([[2]])",
  ])
}

test "points go by the three coordinates that gap prints, in every dialect" {
  expect_ascending("point", ["(-1, 5, 1)", "(0, 0, 1)", "(0, 1, 0)", "(0, 1, 1)", "(1, 0, 0)"])
  expect translated("[(2 : 0 : 2), (0 : -7 : 0), (1 : 0 : -1)]", "unordered(point)", "sage", "pari")
    == "[[-1, 0], [0], [1, 0]]"
}

test "polynomials go term by term, first by its powers and then by its coefficient" {
  expect_ascending("polynomial(x, y)", [
    "0", "-1", "2", "y", "y^2", "-x", "x", "x - 1", "x + 1", "x + y", "2*x", "x*y", "-x^2",
  ])
}

test "an inner list is put in order before the outer one is, and a plain list never is" {
  expect translated("[[2, 3], [9, 1]]", "unordered(unordered(integer))", "pari", "pari")
    == "[[1, 9], [2, 3]]"
  expect translated("[[9, 1], [2, 3]]", "unordered(list(integer))", "pari", "pari")
    == "[[2, 3], [9, 1]]"
  expect translated("[[3, 2], [9, 1]]", "list(unordered(integer))", "pari", "pari")
    == "[[2, 3], [1, 9]]"
}

test "repeats count toward the declared size" {
  expect translated("(2, 1, 2,)", "unordered(integer, 3)", "sage", "pari") == "[1, 2, 2]"
  expect translated("[2, 1, 2]", "unordered(integer, 2)", "sage", "pari")
    == "0: expected 2 items, but found 3"
}

test "polynomials are multiplied out before they're put in order" with scenarios {
  with_tool(() => {
    input = "\{1/2 x (x + 2 y), -2^2, y (* alone *), x - 1, (x + y)^2 - x^2 - y^2, x, 0 x}\n"
    expect run_command("-s 'unordered(polynomial(x, y))' -f mathematica -t sage", input: input)
      == CommandResult { stdout: "[0, -4, y, x, x - 1, 2*x*y, 1/2*x^2 + x*y]\n" }
  })
}

test "an unordered list's order doesn't count, but its repeats do" with scenarios {
  with_tool(() => {
    input = """
      [ [ 2, 2 ], [ 10, 2, 1/2, -3 ], [ ], [ 2 ] ];
      [ [ 4/2 ], [ ], [ 2/4, -3, 10, 2 ], [ 2, 2 ] ];
      [ [ 2 ], [ 10, 2, 1/2, -3 ], [ ], [ 2 ] ];
      """

    expect run_command("-s 'unordered(unordered(rational))' -u -f gap -t mathematica", input: input)
      == CommandResult {
        stdout: `{{}, {-3, 1/2, 2, 10}, {2}, {2, 2}}`
          + "\n"
          + `{{}, {-3, 1/2, 2, 10}, {2}, {2}}`
          + "\n",
        stderr: "stdin:2: duplicate of stdin:1\n",
      }

    write_file("bars", "list = <_, _>\nstring = |_|\n")
    labels = `{"9a1", "a|\"b", "11a1", (* "none" *) "11a", "11A1"}`
    expect run_command("-s 'unordered(string, 5)' -f mathematica -t bars", input: labels)
      == CommandResult { stdout: `<|11A1|, |11a|, |11a1|, |9a1|, |a\|"b|>` + "\n" }
  })
}

test "a long unordered list is printed in one order, however it's shuffled" (seed: u64) {
  var rng = random.new(seed)
  kind = Kind.unordered(drawing.draw_kind(edit rng, 1), 25)
  entry = drawing.draw_datum(edit rng, kind)
  style = drawing.draw_notation(edit rng)
  batch = reprinted(submitted(seed, [entry, entry], kind, style).text, kind, style)
  expect output_or_rejections(batch, drops_duplicates: true) == model.printed_table([entry], style)
}
