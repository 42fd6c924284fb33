// Where an entry ends.
import ./cursor { Cursor, Rejection }
import ./forms { Series }
import ./names
import ./shape { Scalar, Shape }
import ./template { Mark }

// Where a value stands in its entry.
pub type Nesting { enclosing: Enclosing? = none }

// The closing mark of the form that a value is directly inside, and where that form stands.
type Enclosing { close: read Mark, outer: read Nesting }

// The entry's own value has nothing around it.
pub fn Nesting.outermost() -> Nesting { Nesting {} }

// Returns the nesting of the items in a form that stands here.
pub fn Nesting.inside(self, form: Series) -> Nesting {
  Nesting { enclosing: Enclosing { close: form.close, outer: self } }
}

// Returns true if an entry of this shape is read across line breaks until its value is whole.
pub fn spans_lines(shape: Shape, end: Mark?) -> Bool { shape is not :scalar(_) or end is not none }

// Reads what ends the entry that began at `start`, once its value has been read.
pub fn expect_end(edit input: Cursor, shape: Shape, start: Size) {
  if input.dialect.end is some(end) { return input.expect_mark(end) }
  input.spans_lines = false
  if input.peek() is some(next) and next != '\n' { fail input.expected("the end of the line") }
  if shape is :scalar(scalar) { check_not_wrapped(edit input, scalar, start) }
}

// Returns true if all that's left before a line break is the enclosing forms' closing marks, and
// the dialect's `end`. Consumes nothing.
pub fn completes_entry(edit input: Cursor, nesting: Nesting) -> Bool {
  start = input.at
  is_complete = if nesting.enclosing is some(form) {
    input.eat(form.close) and completes_entry(edit input, form.outer)
  } else if input.dialect.end is some(end) {
    input.eat(end) and input.skip_to_line_end() and not input.rest().is_empty()
  } else {
    input.skip_to_joined_line_end() and not input.rest().is_empty()
  }

  input.at = start
  is_complete
}

pub type AfterItem = separator | row_separator | close

// Consumes the mark after an item of a form that stands at `nesting`. If one mark begins with
// another, the longer wins, unless the form's close completes the entry.
pub fn read_after_item(
  edit input: Cursor,
  form: Series,
  nesting: Nesting,
  row_separator: read Mark? = none,
) -> AfterItem {
  start = input.at
  separator_size = size_of_next(edit input, form.separator)
  row_size = if row_separator is some(mark) { size_of_next(edit input, mark) } else { 0 }
  longer_end = start + max(separator_size, row_size)
  if input.eat(form.close) and (input.at > longer_end or completes_entry(edit input, nesting)) {
    return :close
  }

  input.at = longer_end
  if row_size > separator_size { return :row_separator }
  if separator_size > 0 { return :separator }
  or_row = if row_separator is some(mark) { " or {mark.quoted()}" } else { "" }
  fail input.expected("{form.separator.quoted()}{or_row} or {form.close.quoted()}")
}

// Returns how many bytes the mark would take up, or 0 if it isn't next. Consumes nothing.
fn size_of_next(edit input: Cursor, mark: Mark) -> Size {
  start = input.at
  if input.eat(mark) { replace(edit input.at, start) - start } else { 0 }
}

// A sum that was wrapped before a sign would otherwise pass for two entries.
fn check_not_wrapped(edit input: Cursor, scalar: Scalar, start: Size) {
  input.spans_lines = true
  _ = input.peek()
  is_wrapped = match input.rest() {
    ['+', ..] | ['-', ' ' | '\t', ..] => true
    // A number may be indented because its column is aligned on the right.
    ['-', ..] if scalar is :polynomial(_) =>
      indent_at(input.text, input.at) > indent_at(input.text, start)
    else => false
  }

  if is_wrapped {
    message = "this sign seems to continue the line before; if so, put the entry in parentheses"
    fail Rejection { offset: input.at, message }
  }
}

// Counts the spaces and tabs that begin the line that `offset` is on.
fn indent_at(text: [u8], offset: Size) -> Size {
  line = cursor.line_start(text, offset)
  text[line..text.skip(line, names.indentation)].count(byte => byte != '\r')
}
