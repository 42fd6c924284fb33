// A continuation is the dialect's symbol at the very end of a line, which joins it to the next.
import ./cursor { Cursor, Rejection }

// Consumes a continuation, and rejects it if the entry would then end on an empty line, since the
// rest of that entry would pass for another one. Call this wherever the entry goes on with whatever
// comes next: between tokens, and inside a number.
pub fn eat_refusing_empty_line(edit input: Cursor) -> Bool {
  start = input.at
  if not eat_allowing_empty_line(edit input) { return false }
  if input.spans_lines { return true }

  next_line = input.at
  input.skip_blanks_and_comments()
  if input.is_at_line_end() {
    fail Rejection { offset: start, message: "this line is continued, but the next one is empty" }
  }

  input.at = next_line
  true
}

// Consumes a continuation, whatever is on the next line. Call this to look ahead, or inside a
// string, where an empty line is rejected anyway.
pub fn eat_allowing_empty_line(edit input: Cursor) -> Bool {
  symbol = input.dialect.continuation else return false
  start = input.at

  // This is asked at each character of a string, so the cheapest test comes first.
  if input.text.get(start) != symbol[0] { return false }
  if not (input.eat_exactly(symbol) and (input.eat_exactly("\n") or input.eat_exactly("\r\n"))) {
    input.at = start
    return false
  }

  // The table was cut short here, and the start of a number could pass for all of it.
  if input.rest().trim_start().is_empty() {
    fail Rejection { offset: start, message: "this line is continued, but nothing follows it" }
  }

  true
}
