// Reads entries. The shape says what comes next, so brackets never have to be guessed at.
import ./cursor { Cursor, Rejection }
import ./dialect { Dialect }
import ./ending { Nesting }
import ./expression
import ./forms { MatrixForm, PointForm, RecordForm, Series }
import ./matrix { Matrix }
import ./names
import ./order
import ./point { Point }
import ./rational { Rational }
import ./shape { Field, Scalar, Shape }
import ./template { Mark }
import ./value { NamedValue, Value }

// Skips to the next entry, and returns false if there are no more.
pub fn has_entry(edit input: Cursor) -> Bool {
  input.spans_lines = true
  input.peek() is not none
}

// Returns where the next entry begins, or none if there's only space and comments after `from`.
pub fn find_entry(text: Str, dialect: Dialect, from: Size) -> Size? {
  var input = Cursor { text, dialect, at: from }
  is_found = has_entry(edit input) catch rejection { fail Skipped { rejection, end: input.at } }
  if is_found { input.at } else { none }
}

// `end` is where to look for the next entry.
pub data Found { value: Value, end: Size }
pub data Skipped { rejection: Rejection, end: Size }

pub fn entry_at(text: Str, dialect: Dialect, start: Size, shape: Shape) -> Found {
  var input = Cursor { text, dialect, at: start }
  value = read_entry(edit input, shape) catch rejection {
    skip_rejected_entry(edit input, start)
    fail Skipped { rejection, end: input.at }
  }

  Found { value, end: input.at }
}

// Reads an entry, along with whatever ends it.
pub fn read_entry(edit input: Cursor, shape: Shape) -> Value {
  start = input.at
  input.spans_lines = ending.spans_lines(shape, input.dialect.end)
  value = read_value(edit input, shape, Nesting.outermost())
  ending.expect_end(edit input, shape, start)
  value
}

// Moves past the rejected entry that began at `start`, to the next line that seems to begin one.
// A wrong guess only costs a message, since a table with a rejected entry is never printed.
fn skip_rejected_entry(edit input: Cursor, start: Size) {
  text = input.text.bytes
  first_line = cursor.line_start(text, start)
  margin = text.skip(first_line, names.indentation) - first_line
  var at = start
  while text[at..].find('\n') is some(length) {
    line = at + length + 1
    at = text.skip(line, names.indentation)
    is_inside = at < input.at or at - line > margin or text.get(at) is some('\n' | ')' | ']' | '}')
    if not is_inside {
      input.at = at
      return
    }
  }

  input.at = text.size
}

fn read_value(edit input: Cursor, shape: Shape, nesting: Nesting) -> Value {
  dialect = input.dialect
  match shape {
    :scalar(scalar) => read_scalar(edit input, scalar)
    :string => read_any(edit input, dialect.strings, "a string", nesting, (edit from, quotes) => {
      :string(from.expect_string(quotes))
    })
    :list(item, size) => read_any(
      edit input,
      dialect.lists,
      "a list",
      nesting,
      (edit from, form) => { :list(read_items(edit from, form, item, size, nesting)) },
    )
    :unordered(item, size) => read_any(
      edit input,
      dialect.lists,
      "a list",
      nesting,
      (edit from, form) => {
        :list(order.ascending(read_items(edit from, form, item, size, nesting)))
      },
    )
    :record(fields) => read_any(
      edit input,
      dialect.records,
      "a record",
      nesting,
      (edit from, form) => { read_record(edit from, form, fields, nesting) },
    )
    :matrix(cell, size) => read_any(
      edit input,
      dialect.matrices,
      "a matrix",
      nesting,
      (edit from, form) => { read_matrix(edit from, form, cell, size, nesting) },
    )
    :point => read_any(edit input, dialect.points, "a point", nesting, (edit from, form) => {
      :point(read_point(edit from, form))
    })
  }
}

fn read_scalar(edit input: Cursor, scalar: Scalar) -> Value {
  if scalar is :polynomial(variables) {
    return :polynomial(expression.read_polynomial(edit input, variables), variables)
  }

  _ = input.peek()
  offset = input.at
  number = expression.read_rational(edit input)
  if scalar is :integer and not number.is_whole() {
    fail Rejection { offset, message: "expected an integer, but found a fraction" }
  }

  :number(number)
}

// Tries each of the dialect's forms in turn. If none fits, the one that got farthest says why.
fn read_any<Form>(
  edit input: Cursor,
  forms: [Form],
  kind: Str,
  nesting: Nesting,
  read_form: fn(edit Cursor, Form) -> Value fails Rejection,
) -> Value fails Rejection {
  _ = input.peek()
  start = input.at
  if forms.is_empty() {
    fail Rejection { offset: start, message: "the input's dialect has no way to write {kind}" }
  }

  var farthest = start, reason: Rejection? = none, first_fit: Found? = none
  for index, form in forms {
    input.at = start
    value = read_form(edit input, form) catch rejection {
      if input.at > farthest {
        farthest = input.at
        reason = rejection
      }

      continue
    }

    // A form can't run on past a line break where another one completes the entry. Trials
    // don't nest, or each level could double the time.
    if input.possible_end > start and not input.is_trial {
      within = Cursor { ..input, text: input.text[..input.at], at: start, is_trial: true }
      runs_on = forms[..index].any(other => form_completes_entry(within, other, nesting, read_form))
        or forms[index + 1..].any(other => form_completes_entry(within, other, nesting, read_form))

      if runs_on { continue }
    }

    // If something is left over, as `[_, _]` leaves of `[1, 2]~`, a later form may take it all.
    if can_end_value(edit input) { return value }
    if first_fit is none { first_fit = Found { value, end: input.at } }
  }

  // The caller will reject what's left over, and can say what it expected there.
  if take first_fit is some(found) {
    input.at = found.end
    return found.value
  }

  input.at = farthest
  fail reason else input.expected(kind)
}

// Returns true if the line ends here, or a mark that can follow a value is next. Consumes nothing.
fn can_end_value(edit input: Cursor) -> Bool {
  start = input.at
  followers = input.dialect.followers
  can_end = input.skip_to_joined_line_end() or followers.any(mark => input.eat(mark))
  input.at = start
  can_end
}

// Returns true if, read in this form, the value would complete the entry at a line break.
fn form_completes_entry<Form>(
  start: Cursor,
  form: Form,
  nesting: Nesting,
  read_form: fn(edit Cursor, Form) -> Value fails Rejection,
) -> Bool {
  var input = copy start
  _ = read_form(edit input, form) catch rejection {
    // It still counts if it was read to its close, and then rejected as a whole, as for its size.
    if rejection.offset != start.at or input.at == start.at { return false }
  }

  ending.completes_entry(edit input, nesting)
}

fn read_items(
  edit input: Cursor,
  form: Series,
  item: Shape,
  size: Size?,
  nesting: Nesting,
) -> List<Value> {
  inside = nesting.inside(form)
  offset = input.at
  input.expect_mark(form.open)
  var items = List<Value>()
  if not input.eat(form.close, follows_item: false) {
    loop {
      items.push(read_value(edit input, item, inside))
      if ending.read_after_item(edit input, form, nesting) is :close { break }
    }
  }

  if size is some(wanted) and items.size != wanted {
    message = "expected {wanted.with_noun("item", "items")}, but found {items.size}"
    fail Rejection { offset, message }
  }

  items
}

fn read_record(edit input: Cursor, form: RecordForm, fields: [Field], nesting: Nesting) -> Value {
  inside = nesting.inside(form.series)
  offset = input.at
  input.expect_mark(form.series.open)
  var found = Map<Size, Value>()
  loop {
    index = if form.assign is some(assign) {
      read_field_name(edit input, assign, fields, found)
    } else {
      found.size
    }

    field = fields.get(index) else fail Rejection {
      offset,
      message: "expected only {fields.size.with_noun("field", "fields")}",
    }

    found[index] = read_value(edit input, field.shape, inside)
    if ending.read_after_item(edit input, form.series, nesting) is :close { break }
  }

  var values = List<NamedValue>()
  for index, field in fields {
    value = found.swap_remove(index)
      else fail Rejection { offset, message: "the field {field.name} is missing" }

    values.push(NamedValue { name: field.name, value })
  }

  :record(values)
}

// Reads a name and the mark after it, and returns the index of that field.
fn read_field_name(
  edit input: Cursor,
  assign: Mark,
  fields: [Field],
  found: Map<Size, Value>,
) -> Size {
  _ = input.peek()
  offset = input.at
  name = input.eat_word()
  if name.is_empty() { fail input.expected("a field's name") }
  index = fields.find_where(field => field.name == name)
    else fail Rejection { offset, message: "the shape has no field {name}" }

  if found.has(index) {
    fail Rejection { offset, message: "the field {name} is given twice" }
  }

  input.expect_mark(assign)
  index
}

fn read_matrix(
  edit input: Cursor,
  form: MatrixForm,
  cell: Scalar,
  size: (Size, Size)?,
  nesting: Nesting,
) -> Value {
  offset = input.at
  rows = read_rows(edit input, form, cell, nesting)
  matrix = Matrix(rows) catch uneven {
    lengths =
      "row 1 has length {uneven.first_length}, but row {uneven.row} has length {uneven.length}"
    fail Rejection { offset, message: "the matrix has uneven rows: {lengths}" }
  }

  found = matrix.size()
  if size is some(wanted) and found != wanted {
    message = "expected a {wanted.0} by {wanted.1} matrix, but found a {found.0} by {found.1} one"
    fail Rejection { offset, message }
  }

  :matrix(matrix)
}

fn read_rows(
  edit input: Cursor,
  form: MatrixForm,
  cell: Scalar,
  nesting: Nesting,
) -> List<List<Value>> {
  match form {
    :empty(whole) => {
      input.expect_mark(whole)
      []
    }
    :one_cell(open, close) => {
      input.expect_mark(open)
      only = read_scalar(edit input, cell)
      input.expect_mark(close)
      [[only]]
    }
    :one_row(series) => read_cells(edit input, series, none, cell, nesting)
    :rows(series, row_separator) => read_cells(edit input, series, row_separator, cell, nesting)
  }
}

fn read_cells(
  edit input: Cursor,
  form: Series,
  row_separator: read Mark?,
  cell: Scalar,
  nesting: Nesting,
) -> List<List<Value>> {
  input.expect_mark(form.open)
  var rows = List<List<Value>>(), row = List<Value>()
  loop {
    row.push(read_scalar(edit input, cell))
    mark = ending.read_after_item(edit input, form, nesting, row_separator)
    if mark is :row_separator | :close { rows.push(replace(edit row, [])) }
    if mark is :close { return rows }
  }
}

fn read_point(edit input: Cursor, form: PointForm) -> Point {
  offset = input.at
  match form {
    :infinity(whole) => {
      input.expect_mark(whole)
      Point.infinity()
    }
    :affine(series) => {
      x = read_coordinate(edit input, series.open)
      y = read_coordinate(edit input, series.separator)
      input.expect_mark(series.close)
      Point.affine(x, y)
    }
    :projective(series) => {
      x = read_coordinate(edit input, series.open)
      y = read_coordinate(edit input, series.separator)
      z = read_coordinate(edit input, series.separator)
      input.expect_mark(series.close)
      Point.projective(x, y, z)
        else fail Rejection { offset, message: "a point's coordinates can't all be zero" }
    }
  }
}

fn read_coordinate(edit input: Cursor, mark_before: Mark) -> Rational {
  input.expect_mark(mark_before)
  expression.read_rational(edit input)
}
