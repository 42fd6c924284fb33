// Skips a table's comments, and rejects those that could be hiding data.
import ./characters
import ./cursor { Cursor, Rejection }

// Consumes a comment, if one opens right here.
pub fn eat(edit input: Cursor) -> Bool {
  start = input.at
  for comment in input.dialect.comments {
    if not input.rest().starts_with(comment.open) { continue }
    if is_part_of_word(edit input, comment.open, :in_data) { continue }
    input.at += comment.open.size
    if comment.close is some(close) {
      skip_past_close(edit input, start, comment.open, close)
    } else {
      input.at += input.rest().find_or_end('\n')
      check_hides_no_lines(input.text[start..input.at], start)
    }

    return true
  }

  false
}

type Surroundings = in_data | in_comment

// An opening that's a word only counts as a whole word, so `REM` doesn't hide a variable called
// `REMAINDER`. Returns true if the one that's next is part of a longer word. Consumes nothing.
fn is_part_of_word(edit input: Cursor, open: Str, surroundings: Surroundings) -> Bool {
  if not open[0].is_letter() { return false }
  start = input.at
  match surroundings {
    // Data is read a token at a time, so a word begins here even after a digit, as in `2REM`, and
    // a continuation can lengthen it.
    :in_data => {
      word = input.eat_word()
      input.at = start
      word.size > open.size
    }
    // A comment has neither tokens nor continuations, so just the bytes on each side count.
    :in_comment => characters.word_bytes.has(input.text[start - 1])
      or input.text.skip(start, characters.word_bytes) > start + open.size
  }
}

// Even if it rejects the comment, this moves past it, so that checking can go on from there.
fn skip_past_close(edit input: Cursor, start: Size, open: Str, close: Str) {
  length = input.rest().find_bytes(close) else {
    input.at = input.text.size
    fail Rejection { offset: start, message: "this comment is never closed" }
  }

  close_at = input.at + length
  is_reopened = skip_to_opening(edit input, open, close_at)
  input.at = close_at + close.size
  if is_reopened {
    fail Rejection { offset: start, message: "this comment isn't closed before the next `{open}`" }
  }
}

// Returns true if `open` comes before `end`, and not as part of a word or of a longer opening.
fn skip_to_opening(edit input: Cursor, open: Str, end: Size) -> Bool {
  inside = input.text.bytes[..end]
  while inside[input.at..].find_bytes(open) is some(length) {
    input.at += length
    longest = input.dialect.comments.first_where(comment => {
      inside[input.at..].starts_with(comment.open)
        and not is_part_of_word(edit input, comment.open, :in_comment)
    })

    if longest is some(comment) and comment.open == open { return true }
    input.at += 1
  }

  false
}

// Some editors end a line with each of these.
const other_line_ends = [("\u{85}", "U+0085"), ("\u{2028}", "U+2028"), ("\u{2029}", "U+2029")]

fn check_hides_no_lines(comment: Str, offset: Size) {
  if comment.is_ascii() { return }
  if other_line_ends.first_where(end => comment.contains(end.0)) is some((_, name)) {
    fail Rejection { offset, message: "this comment holds {name}, which doesn't end a line here" }
  }
}
