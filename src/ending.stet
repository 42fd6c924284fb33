// Where an entry ends. This is the whole rule.
//
// 1. An entry is one value, and then the dialect's `end`, or with no `end`, the end of the line
//    (`expect_end`). Until its value is whole, a line break is just a space, except in bare
//    arithmetic that has no `end` to wait for (`spans_lines`). Such an entry is rejected if the
//    next line looks like the rest of it (`check_not_wrapped`).
// 2. An entry that's complete at a line break ends there, even if the next line could be read as
//    more of it. It's complete if every form around that point closes, and the `end` follows
//    (`completes_entry`). Neither of the two ways to read on past it is allowed:
//    - By a separator. With `matrix = [_, _] [_, _]`, the lines `[1]` and `[2]` have `] [` between
//      them, but the `]` wins as the close (`read_after_item`).
//    - By a longer form. With `point = (_)(_)(_)` and `point = (_)(_)`, the lines `(1)(2)` and
//      `(4)` fit the first, but it's passed over, since the second completes the entry (`runs_on`).
// 3. Within a line, a form doesn't end a value if it leaves over something that can't follow one.
//    So `[_, _]` leaves `[1, 2]~` to a later `[_, _]~` (`can_end_value`).
import ./characters
import ./continuations
import ./cursor { Cursor, Rejection }
import ./forms { Series }
import ./shape { Scalar, Shape }
import ./template { Mark }

// Where a value stands in its entry.
pub type Nesting {
  enclosing: Enclosing? = none,
  // Whether it's only being read to answer `runs_on`, for itself or for a value around it.
  is_trial: Bool = false,
}

// The closing mark of the form that a value is directly inside, and where that form stands.
type Enclosing { close: read Mark, outer: read Nesting }

// The entry's own value has nothing around it.
pub fn Nesting.outermost() -> Nesting { Nesting {} }

// Returns the nesting of the items in a form that stands here.
pub fn Nesting.inside(self, form: Series) -> Nesting {
  Nesting { enclosing: Enclosing { close: form.close, outer: self }, is_trial: @is_trial }
}

// Returns true if an entry of this shape is read across line breaks until its value is whole.
pub fn spans_lines(shape: Shape, end: Mark?) -> Bool { shape is not :scalar(_) or end is not none }

// Reads what ends the entry that began at `start`, once its value has been read.
pub fn expect_end(edit input: Cursor, shape: Shape, start: Size) {
  if input.dialect.end is some(end) { return input.expect_mark(end) }
  input.spans_lines = false
  if input.peek() is some(next) and next != '\n' { fail input.expected("the end of the line") }
  if shape is :scalar(scalar) { check_not_wrapped(edit input, scalar, start) }
}

// A sum that was wrapped before a sign would otherwise pass for two entries.
fn check_not_wrapped(edit input: Cursor, scalar: Scalar, start: Size) {
  input.spans_lines = true
  _ = input.peek()
  is_wrapped = match input.rest() {
    ['+', ..] | ['-', ' ' | '\t', ..] => true
    // A number may be indented because its column is aligned on the right.
    ['-', ..] if scalar is :polynomial(_) =>
      indent_at(input.text, input.at) > indent_at(input.text, start)
    else => false
  }

  if is_wrapped {
    message = "this sign seems to continue the line before; if so, put the entry in parentheses"
    fail Rejection { offset: input.at, message }
  }
}

// Counts the spaces and tabs that begin the line that `offset` is on.
fn indent_at(text: [u8], offset: Size) -> Size {
  line = cursor.line_start(text, offset)
  text[line..text.skip(line, characters.blanks)].count(byte => characters.indentation.has(byte))
}

// Returns true if all that's left before a line break is the enclosing forms' closing marks, and
// the dialect's `end`. Consumes nothing.
fn completes_entry(edit input: Cursor, nesting: Nesting) -> Bool {
  start = input.at
  is_complete = if nesting.enclosing is some(form) {
    input.eat(form.close) and completes_entry(edit input, form.outer)
  } else if input.dialect.end is some(end) {
    // The entry is over at its `end`, so a continuation after that would belong to the next.
    has_end = input.eat(end)
    if has_end { input.skip_blanks_and_comments() }
    has_end and input.rest() is ['\n', ..]
  } else {
    skip_blanks_comments_and_continuations(edit input)
    input.rest() is ['\n', ..]
  }

  input.at = start
  is_complete
}

pub type AfterItem = separator | row_separator | close

// Consumes the mark after an item of a form that stands at `nesting`. If one mark begins with
// another, the longer wins, unless the form's close completes the entry.
pub fn read_after_item(
  edit input: Cursor,
  form: Series,
  nesting: Nesting,
  row_separator: read Mark? = none,
) -> AfterItem {
  start = input.at
  separator_size = size_of_next(edit input, form.separator)
  row_size = if row_separator is some(mark) { size_of_next(edit input, mark) } else { 0 }
  longer_end = start + max(separator_size, row_size)
  if input.eat(form.close) and (input.at > longer_end or completes_entry(edit input, nesting)) {
    return :close
  }

  input.at = longer_end
  if row_size > separator_size { return :row_separator }
  if separator_size > 0 { return :separator }
  or_row = if row_separator is some(mark) { " or {mark.quoted()}" } else { "" }
  fail input.expected("{form.separator.quoted()}{or_row} or {form.close.quoted()}")
}

// Returns how many bytes the mark would take up, or 0 if it isn't next. Consumes nothing.
fn size_of_next(edit input: Cursor, mark: Mark) -> Size {
  start = input.at
  if input.eat(mark) { replace(edit input.at, start) - start } else { 0 }
}

// Returns true if the value that was just read, from `start`, ran on past a line break at which
// another form completes the entry. `reaches_close` reads it again in the form with that index.
pub fn runs_on(
  input: Cursor,
  start: Size,
  nesting: Nesting,
  form_count: Size,
  reaches_close: fn(edit Cursor, Nesting, Size) -> Bool,
) -> Bool {
  // Few values hold a line break that an entry could end at, and the rest needn't be read again.
  // Nor is one that's part of a trial already, or each level could double the time.
  if input.possible_end <= start or nesting.is_trial { return false }

  in_trial = Nesting { ..nesting, is_trial: true }
  for form in 0..form_count {
    // The text stops where the value does, so only a line break inside it counts.
    var trial = Cursor { ..input, text: input.text[..input.at], at: start }
    if reaches_close(edit trial, in_trial, form) and completes_entry(edit trial, nesting) {
      return true
    }
  }

  false
}

// Returns true if the line ends here, or a mark that can follow a value is next. Consumes nothing.
pub fn can_end_value(edit input: Cursor) -> Bool {
  start = input.at
  followers = input.dialect.lookups.followers
  skip_blanks_comments_and_continuations(edit input)
  can_end = input.is_at_line_end() or followers.any(mark => input.eat(mark))
  input.at = start
  can_end
}

fn skip_blanks_comments_and_continuations(edit input: Cursor) {
  loop {
    input.skip_blanks_and_comments()
    if not continuations.eat_allowing_empty_line(edit input) { return }
  }
}
