// Checks that no comment hides data without a word, and that the others are skipped.
import random { Rng }
import server/scenarios { CommandResult, run_command, write_file }
import ./main { rejected, setup_error, with_tool }
import ./testing/drawing { one_of }
import ./testing/helpers { batch_of, in_pari, output_or_rejections }

// One opening is a word, and two begin with others.
const closed_kinds = [("/*", "*/"), ("/*!", "!/"), ("(*", "*)"), ("#=", "=#"), ("NOTE", "DONE")]
const line_openings = ["#", "//", "REM"]

// Reads a table in a dialect that has all those comments, and returns its output or its rejections.
fn uncommented(text: Str, declared: Str = "list(integer)") -> Text {
  comments = closed_kinds.map(((open, close)) => "comment = {open} _ {close}\n").join("")
    + line_openings.map(open => "comment = {open} _\n").join("")

  dialect = helpers.dialect_from("list = [_, _]\nstring = '_'\n{comments}")
  output_or_rejections(batch_of(text, declared, dialect, dialect))
}

test "if one comment's opening begins another's, the longer wins" {
  julia = each("comment = # _\ncomment = #= _ =#", "comment = #= _ =#\ncomment = # _")
  expect in_pari("1 #= one =# + 2 # + 4", "integer", julia) == "3"
}

test "a comment that begins with a word hides no variable" with scenarios {
  with_tool(() => {
    write_file("basic", "comment = REM _")
    input = "REM two\nREMAINDER\n2 REM+1\n"
    expect run_command("-s 'polynomial(REMAINDER)' -t pari -f basic", input: input)
      == CommandResult { stdout: "REMAINDER\n2\n" }

    for declared in ["polynomial(x, REM)", "record(a: point, b: list(matrix(polynomial(REM))))"] {
      expect run_command("-s '{declared}' -t pari -f basic")
        == setup_error("the variable REM would begin a comment")
    }
  })
}

test "a word opens a comment straight after a number, but doesn't open it again there" {
  expect uncommented("[1NOTE 2NOTE 3 DONE]") == "[1]\n"
}

test "a comment that lacks its close doesn't swallow entries" with scenarios {
  with_tool(() => {
    input = "[1];\n/* note\n[2];\n/* checked */\n[3];\n"
    expect run_command("-s 'list(integer)' -f magma -t pari", input: input)
      == rejected(["stdin:2:1: this comment isn't closed before the next `/*`"])
  })
}

// Returns some words that a comment might hold, none of which closes one.
fn draw_remarks(edit rng: Rng) -> List<Text> {
  words = `/* /*! (* #= NOTE NOTES KEYNOTE NOTE_1 # // REM / * [9] é`.words().list()
  List.filled_by(rng.below(5), _ => one_of(edit rng, words))
}

// Puts a comment between entries, inside one or after one. If `problem` is none, it has to be
// skipped, and otherwise it's the only thing that's reported.
fn expect_comment(edit rng: Rng, comment: Str, problem: Str?) {
  (before, after, place) = one_of(edit rng, [
    ("", "\n[1]\n[2, 3]\n", "1:1"),
    ("[1]\n  ", "\n[2, 3]", "2:3"),
    ("[1]\n[2, ", "\n 3]\n", "2:5"),
    ("[1]\n[2 ", "\n , 3]\n", "2:4"),
    ("[1] ", "\n[2, 3]\n", "1:5"),
    ("[1]\n[2, 3]\n", "", "3:1"),
  ])

  expected: Text = if problem is some(message) { "a:{place}: {message}" } else { "[1]\n[2, 3]\n" }
  expect uncommented("{before}{comment}{after}") == expected
}

test "a comment is rejected exactly if it holds its own opening before its close" (seed: u64) {
  var rng = random.new(seed)
  (open, close) = one_of(edit rng, closed_kinds)
  remarks = draw_remarks(edit rng)
  comment = "{open} {remarks.join(one_of(edit rng, [" ", "\n", ",\n[7]\n"]))} {close}"
  problem = "this comment isn't closed before the next `{open}`"
  expect_comment(edit rng, comment, if remarks.has(open) { problem } else { none })
}

test "a comment that ends with its line may hold any opening" (seed: u64) {
  var rng = random.new(seed)
  comment = "{one_of(edit rng, line_openings)} {draw_remarks(edit rng).join(" ")}"
  expect_comment(edit rng, comment, none)
}

test "a table with any one comment's close left out is rejected" (seed: u64) {
  var rng = random.new(seed)
  (open, close) = one_of(edit rng, closed_kinds)
  lacking = rng.below(4)
  lines = List.filled_by(4, at => "[{at}] {open} a {if at == lacking { "" } else { close }}\n")
  expect uncommented(lines.join("")).starts_with("a:{lacking + 1}:5: this comment ")
}

test "an opening only counts if it's wholly inside the comment, and isn't part of a word" {
  comment = each("/**/", "/*/ */", "/* a /*/", "/*** a ***/", "NOTE NOTEDONE", "NOTE 1NOTE DONE")
  expect uncommented("[1] {comment}\n[2]") == "[1]\n[2]\n"
  expect uncommented(each("/*/**/", "/* a /**/", "NOTE(NOTE)DONE")).contains("isn't closed before")
  expect uncommented("['/* /* */']", "list(string)") == "['/* /* */']\n"
}

test "a longer opening, or a longer word, doesn't open a comment again" with scenarios {
  with_tool(() => {
    comments = "comment = /* _ */\ncomment = /** _ **/\ncomment = NOTE _ DONE\n"
    write_file("mine", "list = [_, _]\n{comments}")
    input = "[1, /* a /** b */ 2]\nNOTE KEYNOTE NOTES\n[9] DONE\n/** c */ [9] **/ [3]\n"
    expect run_command("-s 'list(integer)' -f mine -t pari", input: input)
      == CommandResult { stdout: "[1, 2]\n[3]\n" }
  })
}

test "checking goes on after a rejected comment" {
  expect uncommented("/* a\n/* b */\n[1/0]\n(* c\n[1/0] (* d *)\n") == """
    a:1:1: this comment isn't closed before the next `/*`
    a:3:4: division by zero
    a:4:1: this comment isn't closed before the next `(*`
    """
}

test "a rejected comment counts among the rejected entries" with scenarios {
  with_tool(() => {
    input = "/* a\n/* b */\n[1]\n[2, 1/0]\n"
    expect run_command("-s 'list(rational)' -f pari -t gap", input: input) == rejected([
      "stdin:1:1: this comment isn't closed before the next `/*`",
      "stdin:4:7: division by zero",
    ])
  })
}

// These are the ones beyond ASCII in Unicode's rules for breaking lines.
const line_ends = [('\u{85}', "U+0085"), ('\u{2028}', "U+2028"), ('\u{2029}', "U+2029")]

test "just the comments that end with their line can't hold another line end" (seed: u64) {
  var rng = random.new(seed)

  // Most of the others have some of the same bytes in UTF-8.
  chars = "a Å…\u{84}\u{86}\u{a8}\u{2027}\u{202f}\u{3028}\u{85}\u{2028}\u{2029}".char_list()
  inside = List.filled_by(rng.below(5), _ => "{one_of(edit rng, chars)}").join("")
  (open, close) = one_of(edit rng, closed_kinds)
  expect_comment(edit rng, "{open} {inside} {close}", none)
  expect uncommented("['# {inside}']", "list(string)") == "['# {inside}']\n"

  found = line_ends.first_where(end => inside.chars.has(end.0))
  problem = found.map(end => "this comment holds {end.1}, which doesn't end a line here")
  expect_comment(edit rng, "{one_of(edit rng, line_openings)} {inside}", problem)
}

test "a table with any other line ends is rejected, wherever its first comment is" {
  (end, _) = each(line_ends)
  lines = List.filled_by(3, _ => each("[1]", "# a", "[2] // b", "/* c */"))
  expect uncommented(lines.join("{end}")).starts_with("a:1:")
}

test "unusual line ends don't let a comment hide a whole table" with scenarios {
  with_tool(() => {
    (end, name) = each(("\u{2028}", "U+2028"), ("\u{85}", "U+0085"))
    input = "# table{end}[1]{end}[2]{end}"
    expect run_command("-s 'list(integer)' -f sage -t pari", input: input)
      == rejected(["stdin:1:1: this comment holds {name}, which doesn't end a line here"])
  })
}

test "strings and other kinds of comment may still hold openings and line ends" with scenarios {
  with_tool(() => {
    input = "\\\\ Ångström… /* /*\n/**/ [\"/* /*\", /* a \\\\ b\u{2028} */ \\\n\n\"a\u{2028}b\"]\n"
      + "/*** last ***/\n[\"c\"]\n"

    expect run_command("-s 'list(string)' -f pari -t gap", input: input)
      == CommandResult { stdout: "[ \"/* /*\", \"a\u{2028}b\" ];\n[ \"c\" ];\n" }
  })
}
