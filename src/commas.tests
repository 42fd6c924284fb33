// Checks that a last comma changes nothing, and that no other stray one gets by.
import random { Rng }
import server/scenarios { CommandResult, run_command }
import ./main { rejected, with_tool }
import ./testing/drawing { Datum, Kind, flip, one_of }
import ./testing/helpers { translated }

test "Sage's last comma is read, and isn't printed" with scenarios {
  with_tool(() => {
    torsion = "-s 'list(integer)' -f sage -t sage"
    expect run_command(torsion, input: "(5,)\n") == CommandResult { stdout: "[5]\n" }
    expect run_command("-s 'list(integer)' -f sage -t pari", input: "(5,)\n(,)\n")
      == rejected(["stdin:2:2: expected a number, but found `,`"])

    declared = "record(t: list(integer, 1), m: matrix(integer), P: point)"
    input = `{'t': (5,), 'm': matrix([[1, 2,], [3, 4],]), 'P': (2, 4, 2,),}`
      + "\n\{'t': [5, # order\n ], 'm': [[1, 2], [3, 4,],], 'P': [1, 2,]}\n"

    expect run_command("-s '{declared}' -f sage -t pari", input: input) == CommandResult {
      stdout: "[[5], [1, 2; 3, 4], [1, 2]]\n".repeat(2),
      stderr: "stdin:2: duplicate of stdin:1\n",
    }
  })
}

// Stands wherever a last comma may.
const slot = "@"

fn bracketed(pair: (Str, Str), items: [Text]) -> Text {
  "{pair.0}{items.join(", ")}{if items.is_empty() { "" } else { slot }}{pair.1}"
}

// Spells a datum in any of Sage's ways.
fn in_sage(edit rng: Rng, datum: Datum) -> Text {
  square = ("[", "]")
  either = one_of(edit rng, [square, ("(", ")")])
  match datum {
    :number(ratio) => "({ratio.top}/{ratio.bottom})"
    :polynomial(summands) => {
      terms = summands.flat_map(each => each.powers.map(((name, power)) => "{name}^{power} + "))
      "{terms.join("")}1"
    }
    :string(string) => "'{string.size}'"  // A comma or a bracket in it would just be data.
    :list(items) | :unordered(items) =>
      bracketed(either, items.map(item => in_sage(edit rng, item)))
    :record(fields) => {
      quote = one_of(edit rng, ["'", "\""])
      values = fields.map(((name, field)) => "{quote}{name}{quote}: {in_sage(edit rng, field)}")
      bracketed(("\{", "}"), values)
    }
    :matrix([]) => "matrix([])"
    :matrix(rows) => {
      lines = rows.map(row => bracketed(square, row.map(cell => in_sage(edit rng, cell))))
      bracketed(one_of(edit rng, [square, ("matrix([", "])"), ("Matrix([", "])")]), lines)
    }
    :point(at) => {
      coordinates: List<Text> = at.map(each => in_sage(edit rng, :number(each)))
      if flip(edit rng) { return "({coordinates.join(" : ")})" }
      bracketed(either, coordinates[..if at[2].top == 1 and flip(edit rng) { 2 } else { 3 }])
    }
  }
}

fn with_last_commas(edit rng: Rng, entry: Str) -> Text {
  parts = entry.split_text(slot).list()
  var text: Text = parts[0]
  for part in parts[1..] {
    text.add(one_of(edit rng, ["", ",", ", ", "\n,\n", ", # 7, 8\n", " \\\n,"]) + part)
  }

  text
}

// Returns none if it's rejected, since a rejection begins with its offset.
fn reading(entry: Str, kind: Kind) -> Text? {
  line = translated(entry, kind.declaration(), "sage", "gap")
  if line.contains(": ") { none } else { line }
}

test "last commas never change a value" (seed: u64) {
  var rng = random.new(seed)
  kind = drawing.draw_kind(edit rng, 3)
  entry = in_sage(edit rng, drawing.draw_datum(edit rng, kind))
  plain = reading(entry.replace(slot, ""), kind)
  expect plain is not none
  expect reading(with_last_commas(edit rng, entry), kind) == plain
}

test "a comma next to any other bracket or comma is rejected" (seed: u64) {
  var rng = random.new(seed)
  kind = drawing.draw_kind(edit rng, 2)
  entry = in_sage(edit rng, drawing.draw_datum(edit rng, kind))
  for at, byte in entry.bytes {
    is_closing = byte is ')' | ']' | '}'
    if byte is '(' | '[' | '{' | ',' or is_closing {
      cut = if is_closing { at } else { at + 1 }
      stray = "{entry[..cut].replace(slot, ",")},{entry[cut..].replace(slot, "")}"
      expect reading(stray, kind) is none
    }
  }
}

test "last commas never let an uneven matrix through" (seed: u64) {
  var rng = random.new(seed)
  lengths = List.filled_by(2 + rng.below(2), _ => 1 + rng.below(2))
  matrix = Datum.matrix(lengths.map(length => drawing.draw_data(edit rng, :integer, length)))
  plain = in_sage(edit rng, matrix)
  result = translated(with_last_commas(edit rng, plain), "matrix(integer)", "sage", "sage")
  expect result.contains("has uneven rows") == (lengths.min() != lengths.max())
}

test "a last comma needs an item before it, and doesn't make a number" {
  expect translated("(,)", "list(integer)", "sage", "sage") == "1: expected a number, but found `,`"
  expect translated("[1,,]", "list(integer)", "sage", "sage")
    == "3: expected a number, but found `,`"
  expect translated("(5,)", "integer", "sage", "sage") == "2: expected `)`, but found `,`"
  expect translated("[(5,)]", "list(integer)", "sage", "sage") == "3: expected `)`, but found `,`"
  expect translated("(1 : 2 : 3 :)", "point", "sage", "sage") == "11: expected `)`, but found `:`"
}

test "the other built-in dialects reject a last comma" {
  (system, declared, entry) = each(
    ("gap", "list(integer)", "[1@];"),
    ("gap", "record(a: integer)", "rec(a := 1@);"),
    ("magma", "point", "[1, 2@];"),
    ("magma", "matrix(integer)", "Matrix([[1]@]);"),
    ("mathematica", "matrix(integer)", `{{1@}, {2}}`),
    ("pari", "list(integer)", "[1@]"),
  )
  expect not translated(entry.replace(slot, ""), declared, system, "gap").contains("expected")
  expect translated(entry.replace(slot, ","), declared, system, "gap").contains("expected")
}

test "a description can ask for a last comma, or another separator" {
  mine = "trailing = ,\nlist = <_, _>\nlist = (_, _,)\nmatrix = [_, _; _, _]\nmatrix = M(_, _)"
  expect translated("<[1, 2,; 3, 4,], M(5,),>", "list(matrix(integer))", mine, mine)
    == "<[1, 2; 3, 4], [5]>"
  expect translated("[1;]", "matrix(integer)", mine, mine) == "3: expected a number, but found `]`"
  expect translated("(1,)", "list(integer)", mine, mine) == "<1>"
  expect translated("(1,,)", "list(integer)", mine, mine) == "3: expected a number, but found `,`"

  rows = "matrix = [_, _; _, _]\ntrailing = ;"
  expect translated("[1, 2; 3, 4;]", "matrix(integer)", rows, rows) == "[1, 2; 3, 4]"
}

// Reading an item again for each way that it might end would take 2^98 steps.
test "last commas don't slow down the deepest nesting" {
  (kind, open, close) =
    each(("list(", "(", ",)"), ("list(", "[", ",]"), ("record(a: ", `{"a": `, ",}"))
  declared = "{kind.repeat(98)}integer{")".repeat(98)}"
  good = translated("{open.repeat(98)}5{close.repeat(98)}", declared, "sage", "pari")
  expect good == "{"[".repeat(98)}5{"]".repeat(98)}"
  bad = translated("{open.repeat(98)}5,{close.repeat(98)}", declared, "sage", "pari")
  expect bad.contains("expected")
}
