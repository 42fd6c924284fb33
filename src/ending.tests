// Where an entry ends, above all in dialects whose forms could run on into the next line.
import random { Rng }
import server/scenarios { CommandResult, run_command, write_file }
import ./dialect
import ./main { rejected, with_tool }
import ./testing/contributor { submitted }
import ./testing/drawing { Brackets, Kind, Notation, flip, one_of }
import ./testing/helpers { batch_of, in_pari, output_or_rejections, reprinted, translated }
import ./testing/model

test "an entry ends with its line, or with the dialect's symbol" {
  expect in_pari("1\n-2", "integer") == "1"
  expect in_pari("1\n-2;", "integer", "gap") == "-1"
  expect in_pari("12", "integer", "gap") == "2: expected `;`, but found the end of the input"
  expect in_pari("[1] [2]", "list(integer)") == "4: expected the end of the line, but found `[`"
}

const row_by_row = "matrix = [_, _] [_, _]\ncomment = # _\ncontinuation = \\"

test "a complete entry ends with its line, whatever size the shape gives" {
  gap = each("\n", "\r\n  ", " # a\n\n")
  expect in_pari("[1] [2]{gap}[3]", "matrix(integer)", row_by_row) == "[1; 2]"
  expect in_pari("[1]{gap}[2]", "matrix(integer, 2, 1)", row_by_row)
    == "0: expected a 2 by 1 matrix, but found a 1 by 1 one"
  expect in_pari("(1){gap}(2)", "record(a: integer, b: integer)", "record = (_)(_)\ncomment = # _")
    == "0: the field b is missing"
}

test "an entry goes on inside brackets, after a continuation, or until it's complete" {
  expect in_pari("<[1]\n[2]>", "list(matrix(integer))", "{row_by_row}\nlist = <_, _>") == "[[1; 2]]"
  expect in_pari("((1)\n(2))\n((3))", "list(list(integer))", "list = (_)(_)") == "[[1, 2]]"
  expect in_pari("[1]\\\n[2]", "matrix(integer)", row_by_row) == "[1; 2]"
  expect in_pari("[1]\n[2];", "matrix(integer)", "{row_by_row}\nend = ;") == "[1; 2]"
  expect in_pari("[1],\n[2]", "matrix(integer)", "matrix = [_, _], [_, _]") == "[1; 2]"
  expect in_pari("(1)\n(2)", "point", "point = (_)(_)") == "[1, 2]"

  nested = "list = [_, _]\nmatrix = [[_, _]]\nmatrix = [[_, _], [_, _]]"
  expect in_pari("[[[1]\n, [2]]]", "list(matrix(integer))", nested) == "[[1; 2]]"
}

test "entries on separate lines aren't joined, even if a form could go on" with scenarios {
  with_tool(() => {
    write_file("rows", "matrix = [_, _] [_, _]\n")
    input = "[1, 2] [3, 4]\n[5, 6] [7, 8]\n\n[1, 2] [3, 8/2]\n"
    declared = each("matrix(integer)", "matrix(integer, 2, 2)")
    expect run_command("-s '{declared}' -f rows -t pari", input: input) == CommandResult {
      stdout: "[1, 2; 3, 4]\n[5, 6; 7, 8]\n[1, 2; 3, 4]\n",
      stderr: "stdin:4: duplicate of stdin:1\n",
    }

    write_file("pairs", "list = (_)(_)\ncontinuation = \\\n")
    pairs = "(1)(2)\n(3)\\\n(4)\n(\n5)(6\n)\n"
    expect run_command("-s 'list(integer)' -f pairs -t pari", input: pairs)
      == CommandResult { stdout: "[1, 2]\n[3, 4]\n[5, 6]\n" }
  })
}

test "a longer form doesn't run on past the line where a shorter one ends" {
  expect in_pari("(1)(2)\n(4)", "point", "point = (_)(_)(_)\npoint = (_)(_)") == "[1, 2]"
  marked = "matrix = [_, _] [_, _]!\nmatrix = [_, _]"
  expect in_pari("[1,\n2]\n[3, 4]!", "matrix(integer)", marked) == "Mat([1, 2])"
  expect in_pari("[1]\n[2]!", "matrix(integer, 2, 1)", marked)
    == "0: expected a 2 by 1 matrix, but found a 1 by 1 one"
}

test "a line that's complete in a shorter form ends there, and others go on" with scenarios {
  with_tool(() => {
    write_file("mine", "point = (_)(_)(_)\npoint = (_)(_)\n")
    input = "(1)(2)\n(2)(4)(2)\n(3)\n(1/2)\n(0)(5)(0)\n"
    expect run_command("-s point -f mine -t sage", input: input) == CommandResult {
      stdout: "(1, 2, 1)\n(1, 2, 1)\n(3, 1/2, 1)\n(0, 1, 0)\n",
      stderr: "stdin:2: duplicate of stdin:1\n",
    }
  })
}

test "a separator doesn't swallow what closes an entry at the end of a line" {
  semicolons = "matrix = [_, _]; [_, _]\nend = ;"
  expect in_pari("[1]; [2];\n[3];", "matrix(integer)", semicolons) == "[1; 2]"
  expect in_pari("[1]\n; [2];", "matrix(integer)", semicolons) == "[1; 2]"
  bars = "list = |_, _|\nmatrix = [_, _] || [_, _]"
  expect in_pari("|[1] || [2]|\n|[3]|", "list(matrix(integer))", bars) == "[[1; 2]]"
}

test "an entry that's complete with its end at a line break ends there" with scenarios {
  with_tool(() => {
    write_file("mine", "matrix = [_, _]; [_, _]\nend = ;\n")
    input = "[1, 2]; [3, 4];\n[5, 6];\n[7]\n; [8];\n"
    expect run_command("-s 'matrix(integer)' -f mine -t pari", input: input)
      == CommandResult { stdout: "[1, 2; 3, 4]\nMat([5, 6])\n[7; 8]\n" }
  })
}

test "a form is read even if it begins with all of an earlier one" {
  columns = "list = [_, _]\nlist = [_, _]~"
  expect in_pari("[[1, 2]~, [3], []~]~", "list(list(integer))", columns) == "[[1, 2], [3], []]"
  expect in_pari("[1]~~", "list(integer)", columns)
    == "3: expected the end of the line, but found `~`"
  expect in_pari("P(1, 2);", "point", "point = P\npoint = P(_, _)\nend = ;") == "[1, 2]"
}

test "a form that extends another is read in an entry that spans lines" with scenarios {
  with_tool(() => {
    write_file("mine", "list = [_, _]\nlist = [_, _]~\n")
    input = "[[1, 2]~, [3]\n, []~]~\n[[4]]\n"
    expect run_command("-s 'list(list(integer))' -f mine -t gap", input: input)
      == CommandResult { stdout: "[ [ 1, 2 ], [ 3 ], [  ] ];\n[ [ 4 ] ];\n" }
  })
}

test "a record with too many fields counts as closed where those begin" {
  forms = "record = [_; _]]\nrecord = [_] _)"
  expect translated("[1]]", "record(a: integer)", forms, "pari") == "[1]"
  expect translated("[1]\n]", "record(a: integer)", forms, "pari") == "0: expected only 1 field"
}

// Trying the other form again at every level would take 2^98 steps.
test "line breaks don't slow down the deepest nesting" {
  declared = "{"list(".repeat(98)}integer{")".repeat(98)}"
  entry = "{"[".repeat(98)}5{"]\n".repeat(98)}"
  expect in_pari(entry, declared, "list = [_, _]\nlist = [_, _]~") == entry.replace("\n", "")
}

// The program reads each line back alone, so this checks that no line runs into the next.
test "a printed table reads back as itself" (seed: u64) {
  var rng = random.new(seed)
  kind = drawing.draw_kind(edit rng, 2)
  style = drawing.draw_notation(edit rng)
  text = model.printed_table(drawing.draw_data(edit rng, kind, 4), style)
  expect output_or_rejections(reprinted(text, kind, style)) == text
}

// Gives the form a separator that also spells the end of one entry and the start of the next, as in
// `(_)(_)`. That entry may be a list that holds the form.
fn running_on(edit rng: Rng, form: Brackets, style: Notation) -> Brackets {
  outer = style.lists[0]
  end = style.end else ""
  between: Text = if rng.below(4) == 0 { "{outer.close}{end} {outer.open}" } else { "{end} " }
  Brackets { ..form, separator: "{form.close}{between}{form.open}" }
}

// Draws a notation in which a line could pass for more of the entry before it.
fn draw_run_on_notation(edit rng: Rng) -> Notation {
  var style = drawing.draw_notation(edit rng)
  style.record = running_on(edit rng, style.record, style)
  style.row_separator = running_on(edit rng, style.matrix, style).separator
  style.projective = running_on(edit rng, style.projective, style)
  style.affine = style.projective
  style.infinity = style.projective.around(["0"])
  if flip(edit rng) { style.lists = [running_on(edit rng, style.lists[0], style)] }
  style
}

test "whatever table the program prints reads back, even if its forms run on" (seed: u64) {
  var rng = random.new(seed)
  kind = drawing.draw_kind(edit rng, 1 + rng.below(2))
  style = drawing.draw_notation(edit rng)
  plain = dialect.parse(style.description())
  text = model.printed_table(drawing.draw_data(edit rng, kind, 4), style)
  notation = dialect.parse(draw_run_on_notation(edit rng).description()) catch _ { return }
  output =
    batch_of(text, kind.declaration(), plain, notation).output(drops_duplicates: false) else return
  expect output_or_rejections(batch_of(output, kind.declaration(), notation, plain)) == text
}

test "an entry that's good alone means the same, whatever is on the next line" (seed: u64) {
  var rng = random.new(seed)
  kind = drawing.draw_kind(edit rng, 1 + rng.below(2))
  style = draw_run_on_notation(edit rng)

  // A longer form may be tried before or after one that it begins with.
  var settings = style.description().lines()
  rng.shuffle(edit settings)
  notation = dialect.parse(settings.join("\n")) catch _ { return }
  gap = helpers.dialect_from("gap")
  var text = "", expected = ""
  for index, datum in drawing.draw_data(edit rng, kind, 4) {
    entry = submitted(seed +% u64(index), [datum], kind, style).text + "\n"
    alone = batch_of(entry, kind.declaration(), notation, gap).output(drops_duplicates: false)
      else continue
    text.add(entry)
    expected.add(alone)
  }

  expect output_or_rejections(batch_of(text, kind.declaration(), notation, gap)) == expected
}

test "a table that's cut off after any line is rejected, or loses only whole entries" (seed: u64) {
  var rng = random.new(seed)
  kind = drawing.draw_kind(edit rng, rng.below(2))
  style = drawing.draw_notation(edit rng)
  entries = drawing.draw_data(edit rng, kind, 2)
  text = submitted(seed, entries, kind, style).text
  for at, byte in text.bytes {
    if byte != '\n' { continue }
    if reprinted(text[..at + 1], kind, style).output(drops_duplicates: false) is some(output) {
      expect output == model.printed_table(entries[..output.count("\n")], style)
    }
  }
}

test "a wrapped sum isn't taken for two entries" {
  sum = "x^2\n  {each("+ 1", "+1", "- 1", "-\t1")}"
  expect in_pari(sum, "polynomial(x)").starts_with("6: this sign seems to continue the line before")
  expect in_pari("(x^2\n  - 1)", "polynomial(x)") == "x^2 - 1"
}

test "a polynomial that's wrapped before a minus sign isn't taken for two" with scenarios {
  with_tool(() => {
    arguments = "-s 'polynomial(x)' -f pari -t gap"
    advice = "this sign seems to continue the line before; if so, put the entry in parentheses"
    expect run_command(arguments, input: "x^2\n  -3*x\n")
      == rejected(["stdin:2:3: {advice} (the entry begins on line 1)"])
    expect run_command(arguments, input: "  x^2\n  -3*x\n-x\n   x + 1\n")
      == CommandResult { stdout: "x^2;\n-3*x;\n-x;\nx + 1;\n" }
  })
}

// Returns some spaces and tabs, and how many. The carriage return takes up no room.
fn draw_margin(edit rng: Rng) -> (Text, Int) {
  blanks = List.filled_by(rng.below(3), _ => one_of(edit rng, [" ", "\t"]))
  (one_of(edit rng, ["", "", "\r"]) + blanks.join(""), blanks.size)
}

test "a bare line is rejected exactly if it looks like the rest of a sum" (seed: u64) {
  var rng = random.new(seed)
  kind = one_of(edit rng, [Kind.integer, :rational, :polynomial(["x"]), :polynomial(["x"])])
  var text = "", values = "", margin_before: Int? = none, wrapped_line: Int? = none
  for _ in 0..4 {
    text.add(one_of(edit rng, ["", "", "\n", "   \r\n", "      \\\\ -1\n", "/* a\n     */\n"]))
    (blanks, margin) = draw_margin(edit rng)
    sign = one_of(edit rng, ["", "", "", "-", "-", "-", "-", "-", "- ", "+"])
    if margin_before is some(before) and wrapped_line is none {
      is_indented = kind is :polynomial(_) and margin > before
      if sign is "+" | "- " or (sign == "-" and is_indented) { wrapped_line = 1 + text.count("\n") }
    }

    // An entry may follow a comment, and may end on a line with another margin.
    comment = one_of(edit rng, ["", "", "/* a */ "])
    six = one_of(edit rng, ["6", "2*3", "(7\n-1)", "(7\n     -1)", "2*\\\n     3"])
    text.add("{blanks}{comment}{sign}{six}{one_of(edit rng, ["\n", "\r\n", " \\\\ b\n"])}")
    values.add(if sign.starts_with("-") { "-6\n" } else { "6\n" })
    margin_before = margin
  }

  pari = helpers.dialect_from("pari")
  batch = batch_of(text, kind.declaration(), pari, pari)
  if wrapped_line is some(line) {
    expect batch.rejections.first() is some(message)
      and message.starts_with("a:{line}:")
      and message.contains("seems to continue the line before")
  } else {
    expect output_or_rejections(batch) == values
  }
}

test "a polynomial that's wrapped at any sign, and indented, is never split" (seed: u64) {
  var rng = random.new(seed)
  kind = Kind.polynomial(["x", "y"])
  style = drawing.draw_notation(edit rng)
  whole = model.printed_table(drawing.draw_data(edit rng, kind, 1), style)
  (margin, _) = draw_margin(edit rng)
  text = if flip(edit rng) { whole } else { whole.replace("- ", "-") }
  for at, byte in text.bytes {
    if byte is not '+' | '-' { continue }
    cut = at + rng.below(2)
    wrapped = "{margin}{text[..cut]}\n{margin}{one_of(edit rng, [" ", "\t", "    "])}{text[cut..]}"
    if reprinted(wrapped, kind, style).output(drops_duplicates: false) is some(output) {
      expect output == whole
    }
  }
}
