import random { Rng }
import server/scenarios { CommandResult, run_command, write_file }
import ./batch { BarredName }
import ./main { setup_error, with_tool }
import ./testing/contributor { submitted }
import ./testing/drawing { Notation, one_of }
import ./testing/helpers { batch_of }
import ./testing/model

fn problem_with(description: Str) -> Text {
  _ = parse(description) catch e { return "{e.line}: {e.message}" }
  "none"
}

test "a description is read, and operators have defaults" {
  dialect = parse("# Mine\r\n\r\nlist = <_; _>\r\ndivide = _ // _\ncomment = % _\nend = .")
  expect dialect.lists == [Series { open: Mark("<"), separator: Mark("; "), close: Mark(">") }]
  expect dialect.operators() == [Mark("*"), Mark(" // "), Mark("^")]
  expect dialect.comments == [Comment { open: "%", close: none }]
  expect dialect.end == Mark(".")
}

test "every built-in dialect is well formed" {
  expect built_in_files.size == 5
  expect built_in(each("gap", "magma", "mathematica", "pari", "sage")) is not none
  expect built_in("maple") is none
}

test "a line that makes no sense is pointed out" {
  expect problem_with("\nlist [_, _]") == "2: expected KEY = EXAMPLE"
  expect problem_with("lists = [_, _]").starts_with("1: the key has to be one of list, ")
  expect problem_with("end = ;\nend = .").starts_with("2: end needs one symbol")
  expect problem_with("trailing = ,\ntrailing = ;").starts_with("2: trailing needs one symbol")
}

test "an example has to suit its key" {
  (key, example) = each(
    ("list", "[_]"),
    ("list", "_, _"),
    ("list", "[_ _]"),
    ("list", "[_|_|"),
    ("list", ""),
    ("list", "[NAME, _]"),
    ("record", "(NAME = _)"),
    ("record", "(NAME = _, NAME: _)"),
    ("record", "(_: NAME, _: NAME)"),
    ("matrix", "[_, _, _]"),
    ("matrix", "[_, _, _, _]"),
    ("matrix", "[_, _; _: _]"),
    ("matrix", "_"),
    ("point", "[_]"),
    ("point", "(_ : _, _)"),
    ("string", "_"),
    ("string", "'_"),
    ("string", "' _ '"),
    ("string", "<<_>>"),
    ("string", "'x'"),
    ("string", "'_\\"),
    ("string", "'_\u{7f}"),
    ("times", "*"),
    ("times", "_ times _"),
    ("power", "_ _"),
    ("divide", "_-_"),
    ("comment", "_ %"),
    ("end", ""),
    ("continuation", "_"),
    ("trailing", ""),
    ("trailing", "yes"),
    ("reserved", ""),
    ("reserved", "E, I"),
    ("reserved", "x 1x"),
    ("reserved", "_x"),
    ("keywords", ""),
    ("keywords", "if __"),
    ("keywords", "é"),
    ("keywords", "if#"),
  )
  expect problem_with("{key} = {example}").starts_with("1: {key} needs ")
}

test "a dialect in which data could be misread is refused" {
  expect problem_with("divide = _//_\ncomment = // _") == "1: `//` would begin a comment"
  expect problem_with("string = %_%\ncomment = % _") == "1: `%` would begin a comment"
  expect problem_with("power = _*_") == "1: `*` is already an operator"
  expect problem_with("list = [_ / _]") == "1: `/` would be read as arithmetic"
  expect problem_with("list = [_ - _]") == "1: `-` would be read as arithmetic"
  expect problem_with("times = _ _\nlist = [_ and _]") == "2: `and` would be read as arithmetic"
  expect problem_with("end = *") == "1: `*` would be read as arithmetic"
  expect problem_with("trailing = *") == "1: `*` would be read as arithmetic"
  expect problem_with("list = [* _ -> _ *]") == "none"
  expect problem_with("times = _ _\nlist = [_ -> _]") == "none"
  expect problem_with("times = _ _\nlist = [_ - _]") == "2: `-` would be read as arithmetic"
}

test "a comment can't swallow arithmetic, even in the default operators" {
  open = each("/", "*", "^", "+", "-", "(", ")", "0", "1st")
  expect problem_with("\ncomment = {open} _") == "2: `{open}` would begin a comment"
  expect problem_with("comment = -- _\ncomment = -* _ *-\ncomment = // _") == "none"
  expect problem_with("comment = * _\ntimes = _ _") == "none"
}

test "the continuation can't be a symbol that might end a line anyway" {
  expect problem_with("continuation = /") == "1: `/` would continue a line"
  expect problem_with("continuation = ,\nlist = [_, _]") == "2: `,` would continue a line"
  expect problem_with("continuation = ;\nend = ;") == "2: `;` would continue a line"
  expect problem_with("continuation = ~\nstring = <_~") == "2: `~` would continue a line"
  expect problem_with("continuation = %\ncomment = % _") == "1: `%` would begin a comment"
  expect problem_with("continuation = \\\nlist = \\left[_, _\\right]") == "none"
}

test "a barred name isn't a mark, so it clashes with nothing" {
  expect problem_with("comment = REM _\nreserved = REM REMAINDER\nkeywords = _ NAME REM") == "none"
}

test "two kinds of comment can't begin alike" {
  expect problem_with("comment = # _\ncomment = # _ !") == "1: `#` begins two kinds of comment"
  expect problem_with("comment = # _\ncomment = # _") == "none"
}

test "a remark in a dialect isn't printed as data" with scenarios {
  with_tool(() => {
    write_file("mine", "# Mine\nlist = [_, _]  # as in Python\n")
    dialects = each("-f pari -t mine", "-f mine -t pari")
    expect run_command("-s 'list(integer)' {dialects}", input: "[1,2]\n")
      == setup_error("mine:2: a remark needs a line of its own")

    write_file("scheme", "  # Vectors # and block comments\nlist = #(_, _)\ncomment = #| _ |#\n")
    expect run_command("-s 'list(rational)' -f scheme -t scheme", input: "#(1, #| half |# 2/4)\n")
      == CommandResult { stdout: "#(1, 1/2)\n" }
  })
}

test "a remark is refused after any setting, and changes nothing on its own line" (seed: u64) {
  var rng = random.new(seed)
  description = drawing.draw_notation(edit rng).description() + "\nreserved = E\nkeywords = if"
  lines = description.lines()
  at = rng.below(lines.size)
  remark = one_of(edit rng, [" ", "\t", " \t "]) + one_of(edit rng, ["#", "# a", "#_ = #", "## é"])
  before = lines[..at + 1].join("\n")
  after = lines[at + 1..].join("\n")
  expect problem_with("{before}{remark}\n{after}") == "{at + 1}: a remark needs a line of its own"
  expect parse("{before}\n{remark}\n{after}") == parse(description)
}

test "a # is a mark if it begins the value or touches the character before it" {
  expect problem_with(each("list =\t #(_, _)", "list = [_,# _]#", "string = #_#", "end = #"))
    == "none"
  expect problem_with(each("keywords = if # a comment", "list = [_ # _]", "comment = _ #"))
    == "1: a remark needs a line of its own"
}

// Gives a comment or the continuation a symbol that has another job too.
fn with_clash(edit rng: Rng, take style: Notation) -> Notation {
  list = style.lists[0]
  taken: List<Text> = [
    "+",
    "-",
    "(",
    ")",
    "3",
    "*",
    "/",
    "^",
    style.divide,
    style.powers[0],
    list.open,
    list.separator,
    list.close,
    style.row_separator,
    style.end else "#",
    "{style.quotes[0].0}",
    "{style.quotes[0].1}",
  ]
  symbol: Text = one_of(edit rng, taken).trim()
  match rng.below(3) {
    0 => style.comments.push((symbol, none))
    1 => style.comments.push((symbol, "!"))
    else => style.continuation = symbol
  }

  style
}

test "a symbol with two jobs is refused, or else does no harm" (seed: u64) {
  var rng = random.new(seed)
  kind = drawing.draw_kind(edit rng, 1)
  entries = drawing.draw_data(edit rng, kind, 4)
  target = drawing.draw_notation(edit rng)
  style = with_clash(edit rng, drawing.draw_notation(edit rng))
  notation = parse(style.description()) catch _ { return }

  text = submitted(seed, entries, kind, style).text
  batch = batch_of(text, kind.declaration(), notation, parse(target.description()))
  if batch.output(drops_duplicates: false) is some(output) {
    expect output == model.printed_table(entries, target)
  }
}

// Each character is one scrap. Some of them are spaces to one function and not to another.
const scraps = "[](),;*/-.\\=#x1é_ \t\r\u{b}\u{c}\u{a0}\u{feff}"

// Replaces each `?` with up to two scraps.
fn scribbled(edit rng: Rng, pattern: Str) -> Text {
  var text = ""
  for char in pattern.chars {
    if char != '?' {
      text.push_char(char)
    } else {
      for _ in 0..rng.below(3) { text.push_char(one_of(edit rng, scraps.char_list())) }
    }
  }

  text
}

test "any description is refused, or can read and print without a panic" (seed: u64) {
  var rng = random.new(seed)
  settings = rng.sample(
    [
      ("list = ?_?_?", "list(integer)"),
      ("record = ?NAME:_?NAME:_?", "record(NAME: integer)"),
      ("matrix = ?_?", "matrix(integer)"),
      ("matrix = [_,_?_,_]", "matrix(integer)"),
      ("point = ?", "point"),
      ("point = ?_?_?", "point"),
      ("string = ?_?", "string"),
      ("times = _?_", "polynomial(x)"),
      ("divide = _?_", "rational"),
      ("comment = ? _ ?", "integer"),
      ("end = ?", "integer"),
      ("continuation = ?", "integer"),
      ("trailing = ?", "integer"),
      ("reserved = ?", "integer"),
    ],
    2,
  )
  lines = settings.map(setting => scribbled(edit rng, setting.0))
  notation = parse(lines.join("\n")) catch _ { return }

  // The first example is the table, too.
  text = (lines[0].cut('=').1 else panic("it has a key")).replace("_", "2")
  batch = batch_of(text, settings[0].1, notation, notation) catch BarredName(barred) {
    expect barred.name == "x" and notation.reserved.has("x")
    return
  }

  if batch.output(drops_duplicates: false) is some(output) {
    expect output.count("\n") == batch.catalog.entries.size
  }
}
