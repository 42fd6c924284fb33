// A position in a table's text, which moves a token at a time. The rules for what it skips between
// tokens are in comments.stet and continuations.stet.
import ./characters
import ./comments
import ./continuations
import ./dialect { Dialect }
import ./template { Mark }

// Why an entry can't be accepted, and the byte offset of the trouble.
pub data Rejection { offset: Size, message: Text }

pub data Cursor {
  text: Str,
  dialect: read Dialect,
  at: Size = 0,
  // Whether a line break counts as a space here, as it does inside brackets.
  spans_lines: Bool = true,
  // The latest line break that was skipped just after a token that an entry can end with. It's
  // how `ending.runs_on` knows that there's something to look for.
  possible_end: Size = 0,
}

// Returns where the line that `offset` is on begins.
pub fn line_start(text: [u8], offset: Size) -> Size {
  if text[..offset].find_last('\n') is some(newline) { newline + 1 } else { 0 }
}

pub fn Cursor.rest(self) -> [u8] { @text.bytes[@at..] }

pub fn Cursor.is_at_line_end(self) -> Bool { @rest() is [] | ['\n', ..] }

// Skips spaces and comments, and returns the next byte without consuming it.
pub fn Cursor.peek(edit self) -> u8? {
  start = @at
  loop {
    byte = try @text.get(@at)
    if characters.blanks.has(byte) {
      @at += 1
    } else if byte == '\n' and @spans_lines {
      before = @text.bytes[..start]
      if @dialect.lookups.last_tokens.any(token => before.ends_with(token)) { @possible_end = @at }
      @at += 1
    } else if not (@dialect.lookups.may_begin_gap[byte] and @eat_comment_or_continuation()) {
      return byte
    }
  }
}

// Stops at a line break or a continuation, where `peek` might go on.
pub fn Cursor.skip_blanks_and_comments(edit self) {
  loop {
    @at = @text.skip(@at, characters.blanks)
    byte = @text.get(@at) else return
    if not (@dialect.lookups.may_begin_gap[byte] and comments.eat(edit self)) { return }
  }
}

// Consumes `symbol` if it's the very next thing, with no space before it.
pub fn Cursor.eat_exactly(edit self, symbol: Str) -> Bool {
  if not @rest().starts_with(symbol) { return false }
  @at += symbol.size
  true
}

// Consumes the whole mark, or else nothing. A last comma is only taken with it after an item.
pub fn Cursor.eat(edit self, mark: Mark, follows_item: Bool = true) -> Bool {
  start = @at
  for index, token in mark.tokens {
    _ = @peek()
    if follows_item and mark.comma_slots.has(index) { @skip_last_comma() }
    is_found = if characters.word_bytes.has(token[0]) {
      @eat_word() == token
    } else {
      @eat_exactly(token)
    }

    if not is_found {
      @at = start
      return false
    }
  }

  true
}

pub fn Cursor.expect_mark(edit self, mark: Mark) {
  if not @eat(mark) { fail @expected(mark.quoted()) }
}

// A word goes on after a continuation, unless the next line is indented.
pub fn Cursor.eat_word(edit self) -> Text {
  var word = @eat_while(characters.word_bytes)
  var end = @at
  while continuations.eat_allowing_empty_line(edit self) {
    more = @eat_while(characters.word_bytes)
    if not more.is_empty() { end = @at }
    word.add(more)
  }

  // A continuation after the word is left for `peek`, which knows whether the entry could end.
  @at = end
  word
}

// Consumes a number's digits. Algebra systems break a long one over several lines.
pub fn Cursor.eat_digits(edit self) -> Text {
  var digits = @eat_while(characters.digits)
  while continuations.eat_refusing_empty_line(edit self) {
    @at = @text.skip(@at, characters.blanks)
    digits.add(@eat_while(characters.digits))
  }

  digits
}

// Returns a rejection that points at the next token.
pub fn Cursor.expected(edit self, what: Str) -> Rejection {
  found = match @peek() {
    none => "the end of the input"
    some('\n') => "the end of the line"
    some(_) => "`{@text[@at..].chars.first() else panic("there's a next byte")}`"
  }

  Rejection { offset: @at, message: "expected {what}, but found {found}" }
}

fn Cursor.eat_comment_or_continuation(edit self) -> Bool {
  comments.eat(edit self) or continuations.eat_refusing_empty_line(edit self)
}

fn Cursor.skip_last_comma(edit self) {
  if @dialect.trailing is some(symbol) and @eat_exactly(symbol) { _ = @peek() }
}

fn Cursor.eat_while(edit self, set: AsciiSet) -> Text {
  start = @at
  @at = @text.skip(start, set)
  @text[start..@at]
}
