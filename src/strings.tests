// Reads and prints strings, whose characters have to arrive unchanged.
import server/scenarios { CommandResult, run_command }
import ./main { rejected, with_tool }
import ./testing/helpers { translated }

fn string_in_pari(entry: Str, from: Str = "pari") -> Text {
  translated(entry, "string", from, "pari")
}

test "strings are translated, and a bad one is rejected" with scenarios {
  with_tool(() => {
    input = `['it\'s', "a \"b\"", '# [1, 2]; /*', 'a\\', '', ' Néron ', '007', '37\`
      + "\n a1',]  # 'a comment\n"

    expect run_command("-s 'list(string)' -f sage -t pari", input: input) == CommandResult {
      stdout: `["it's", "a \"b\"", "# [1, 2]; /*", "a\\", "", " Néron ", "007", "37 a1"]` + "\n",
    }

    expect run_command("-s string -f gap -t sage", input: "\"11a1\";\n\"11\\na2\";\n")
      == rejected(["stdin:2:4: in a string, a backslash can only come before `\\` or `\"`"])
  })
}

test "what means something outside a string is just data inside one" {
  system = each("gap", "magma", "mathematica", "pari", "sage")
  inside = each("", "  ", " [1, 2]; ", "# a", "// a", "/* a", "(* a *)", "é\u{85}\u{feff}𝔽", "007")
  end = if system is "gap" | "magma" { ";" } else { "" }
  expect string_in_pari("\"{inside}\"{end}", system) == "\"{inside}\""
}

test "only a backslash and the closing character are escaped" {
  expect string_in_pari(`'a\\\'"'`, "sage") == `"a\\'\""`
  expect translated(`"a\\'\""`, "string", "pari", "sage") == `'a\\\'"'`
  expect translated(`"«a»"`, "string", "pari", "string = «_»") == `««a\»»`
  expect string_in_pari(`««a\»»`, "string = «_»") == `"«a»"`
  expect string_in_pari(`q\quoteq`, "string = q_q") == `"quote"`
}

test "any other backslash is rejected" {
  expect string_in_pari(each(`"a\n"`, `"a\'"`, `"a\ "`, `"a\`), "sage")
    == "2: in a string, a backslash can only come before `\\` or `\"`"
}

test "a control character or a missing close is rejected" {
  code = each(0..=127)
  result = string_in_pari("'a{Char(u8(code))}b'", "sage")
  if code == '\n' {
    expect result == "0: this string isn't closed on its line"
  } else {
    expect (result == "2: a string can't hold a control character") == (code < 32 or code == 127)
  }
}

test "a string has to be closed by its own quote" {
  expect string_in_pari(each(`"a`, `"a\"`, `"a'`, "\"a\r\n\""), "sage")
    == "0: this string isn't closed on its line"
}

test "a continuation joins a string's lines, and the indentation is kept" {
  expect string_in_pari("\"a\\{each("\n", "\r\n")}  b\"") == `"a  b"`
  expect string_in_pari("\"a\\\\\\\nb\"") == `"a\\b"`
  expect string_in_pari("\"a\\\\\nb\"") == "0: this string isn't closed on its line"
  expect string_in_pari("'a~b~\nc~'", "string = '_'\ncontinuation = ~") == `"a~bc~"`
  expect string_in_pari("'a\\\nb'", "string = '_'").starts_with("2: in a string, a backslash")
}

test "a number isn't a string, nor a string a number" {
  expect string_in_pari("11") == "0: expected a string, but found `1`"
  expect translated(`"11"`, "integer", "pari", "pari") == "0: expected a number, but found `\"`"
}

test "a dialect with no form for a string can't read or print one" {
  expect string_in_pari(`"a"`, "") == "0: the input's dialect has no way to write a string"
  expect translated(`"a"`, "string", "pari", "")
    == "the output's dialect has no way to write a string"
}

test "a string isn't printed where it would begin a comment" {
  expect translated(`"*a*"`, "string", "pari", "string = (_)\ncomment = (* _ *)")
    == "in the output's dialect, this wouldn't read back as it is"
}

test "a record's names and its strings can have the same quotes" {
  entry = `{'b': "', 'a': '", 'a': '#',}`
  expect translated(entry, "record(a: string, b: string)", "sage", "mathematica")
    == `<|"a" -> "#", "b" -> "', 'a': '"|>`
}
