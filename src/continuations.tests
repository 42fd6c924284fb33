// Lines that are joined by a continuation, and tables that are cut off or double-spaced at one.
// expression.tests and strings.tests have the continued numbers, names and strings.
import random { Rng }
import server/scenarios { run_command }
import ./main { rejected, with_tool }
import ./testing/contributor { submitted }
import ./testing/drawing { Notation, flip, one_of }
import ./testing/helpers { in_pari, output_or_rejections, reprinted }
import ./testing/model

test "the start of a continued name doesn't open a comment" {
  fortran = "comment = c _\ncontinuation = &"
  expect in_pari("c&\n4", "polynomial(c4)", fortran) == "c4"
  expect in_pari("1 c&\n + 2;", "integer", "{fortran}\nend = ;") == "3"
}

test "the rest of a continued word doesn't open a comment" {
  basic = "list = begin _ : _ .end\ncomment = T _\ncontinuation = \\"
  expect in_pari("x\\\nT", "polynomial(xT)", basic) == "xT"
  expect in_pari("begin 1 .end\\\nT 7", "list(integer)", basic)
    == "8: expected `:` or `.end`, but found `.`"
}

test "a number that's cut off where it's continued isn't taken for a shorter one" with scenarios {
  with_tool(() => {
    input = "7\n123\\{each("\n", "\r\n", "\n \n")}"
    expect run_command("-s integer -t gap -f pari", input: input)
      == rejected(["stdin:2:4: this line is continued, but nothing follows it"])
  })
}

test "a blank line doesn't split a continued number" with scenarios {
  with_tool(() => {
    expect run_command("-s integer -f pari -t gap", input: "123\\\n\n456\n")
      == rejected(["stdin:1:4: this line is continued, but the next one is empty"])
  })
}

test "an entry can't end on an empty line that it was continued onto" {
  empty = "this line is continued, but the next one is empty"
  rest = each("\n\n2", "\r\n \r\n2", "\n\\\\ a", "\n /* a\nb */ /**/\n2")
  expect in_pari("1\\{rest}", "integer") == "1: {empty}"
  expect in_pari("x\\{rest}", "polynomial(x)") == "1: {empty}"
  expect in_pari("x + \\{rest}", "polynomial(x)") == "4: {empty}"
  expect in_pari("\"a\"\\{rest}", "string") == "3: {empty}"
  expect in_pari("[1]\\\n\\{rest}", "list(integer)") == "5: {empty}"
  row_by_row = "matrix = [_, _] [_, _]\ncomment = # _\ncontinuation = \\"
  expect in_pari("[1]\\\n\n[2]", "matrix(integer)", row_by_row) == "3: {empty}"
}

test "an empty line after a continuation is harmless where the entry goes on anyway" {
  expect in_pari("[[1\\\n\n]\\\n\n, \\\n\n[2]]", "list(list(integer))") == "[[1], [2]]"
  expect in_pari("(1\\\n\n+ 2)", "integer") == "3"
  expect in_pari("1\\\n/* a\nb */ + 2", "integer") == "3"
  expect in_pari("1\\\n\n+ 2\\\n\n;\\\n\n", "integer", "gap") == "3"
  semicolons = "matrix = [_, _]; [_, _]\nmatrix = [_, _]\nend = ;\ncontinuation = \\"
  expect in_pari("[1];\\\n\n[2];", "matrix(integer)", semicolons) == "[1; 2]"
  expect in_pari("1 REM\\\n\n2", "integer", "comment = REM _\ncontinuation = \\") == "1"
}

// Returns a line that's blank or holds only comments, without its line break.
fn draw_empty_line(edit rng: Rng, style: Notation) -> Text {
  var lines: List<Text> = ["", "", " \t", "\r"]
  for (open, close) in style.comments {
    lines.push(if close is some(mark) { " {open} 7\n8 {mark}" } else { "{open} 7" })
  }

  one_of(edit rng, lines)
}

test "a drawn entry can't end on an empty line that it was continued onto" (seed: u64) {
  var rng = random.new(seed)
  kind = drawing.draw_kind(edit rng, rng.below(3))
  style = Notation { ..drawing.draw_notation(edit rng), continuation: "\\" }
  datum = drawing.draw_datum(edit rng, kind)
  whole = model.printed_table([datum], style)
  entry = model.printed(datum, style)
  empty = draw_empty_line(edit rng, style)

  // Straight after a word, `T` would be the rest of that word, and not a comment.
  stem = entry.trim_chars(ascii_set("0123456789_"))
  would_join = empty.starts_with("T") and stem.bytes.last() is some(last) and last.is_letter()
  line = entry + (if would_join or flip(edit rng) { " " } else { "" })
  continued = "{line}\\\n{empty}"
  if style.end is some(end) {
    expect output_or_rejections(reprinted("{continued}\n{end}", kind, style)) == whole
    return
  }

  rest = one_of(edit rng, ["", "\n", "\n{whole}"])
  expect reprinted(continued + rest, kind, style).rejections is [message]
    and message.starts_with("a:1:{line.char_count() + 1}: this line is continued, but ")
}

test "double-spacing a table never splits an entry without a word" (seed: u64) {
  var rng = random.new(seed)
  kind = drawing.draw_kind(edit rng, rng.below(2))
  style = Notation { ..drawing.draw_notation(edit rng), continuation: "\\" }
  entries = drawing.draw_data(edit rng, kind, 2)
  text = if flip(edit rng) {
    submitted(seed, entries, kind, style).text
  } else {
    // This is how an algebra system wraps a long line.
    model.printed_table(entries, style).replace("00", "0\\\n0").replace(" - ", " \\\n-")
  }

  spaced = text.replace("\n", "\n{draw_empty_line(edit rng, style)}\n")
  output = reprinted(spaced, kind, style).output(drops_duplicates: false) else return
  expect output.count("\n") == entries.size
}

// README.md gives these as a limit.
test "double-spacing can change a continued name" {
  fortran = helpers.dialect_from("comment = c _\ncontinuation = \\")
  (text, output) = each(("c\\\n4", "c4\n"), ("c\\\n\n4", "4\n"))
  expect output_or_rejections(helpers.batch_of(text, "polynomial(c4)", fortran, fortran)) == output

  expect in_pari("(x\\\ny)", "polynomial(x, y, xy)", "mathematica") == "xy"
  expect in_pari("(x\\\n\ny)", "polynomial(x, y, xy)", "mathematica") == "x*y"
}
