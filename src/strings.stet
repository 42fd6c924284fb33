// Reads a string: its quotes, its escapes, and the characters that it can't hold.
import ./characters
import ./continuations
import ./cursor { Cursor, Rejection }
import ./forms { Quotes }

// Returns the characters that it stands for.
pub fn read_string(edit input: Cursor, quotes: Quotes) -> Text {
  start = input.at
  if not input.eat_exactly(quotes.open) { fail input.expected("a string") }
  var string = ""
  loop {
    if continuations.eat_allowing_empty_line(edit input) { continue }
    if input.eat_exactly(quotes.close) { return string }
    if input.rest() is [] | ['\n', ..] | ['\r', '\n', ..] {
      fail Rejection { offset: start, message: "this string isn't closed on its line" }
    }

    offset = input.at
    if characters.controls.has(input.text[offset]) {
      fail Rejection { offset, message: "a string can't hold a control character" }
    }

    if input.eat_exactly("\\")
        and not (input.rest() is ['\\', ..] or input.rest().starts_with(quotes.close)) {
      message = "in a string, a backslash can only come before `\\` or `{quotes.close}`"
      fail Rejection { offset, message }
    }

    (char, size) = input.rest().decode_char(0) else panic("there's a next character")
    string.push_char(char)
    input.at += size
  }
}
