// Reads entries. The shape says what comes next, so brackets never have to be guessed at.
import ./characters
import ./cursor { Cursor, Rejection }
import ./dialect { Dialect }
import ./ending { Nesting }
import ./expression
import ./forms { MatrixForm, PointForm, RecordForm, Series }
import ./matrix { Matrix }
import ./order
import ./point { Point }
import ./rational { Rational }
import ./shape { Field, Scalar, Shape }
import ./strings
import ./template { Mark }
import ./value { NamedValue, Value }

// Skips to the next entry, and returns false if there are no more.
pub fn has_entry(edit input: Cursor) -> Bool {
  input.spans_lines = true
  input.peek() is not none
}

// Returns where the next entry begins, or none if there's only space and comments after `from`.
pub fn find_entry(text: Str, dialect: Dialect, from: Size) -> Size? {
  var input = Cursor { text, dialect, at: from }
  is_found = has_entry(edit input) catch rejection { fail Skipped { rejection, end: input.at } }
  if is_found { input.at } else { none }
}

// `end` is where to look for the next entry.
pub data Found { value: Value, end: Size }
pub data Skipped { rejection: Rejection, end: Size }

pub fn entry_at(text: Str, dialect: Dialect, start: Size, shape: Shape) -> Found {
  var input = Cursor { text, dialect, at: start }
  value = read_entry(edit input, shape) catch rejection {
    skip_rejected_entry(edit input, start)
    fail Skipped { rejection, end: input.at }
  }

  Found { value, end: input.at }
}

// Reads an entry, along with whatever ends it.
pub fn read_entry(edit input: Cursor, shape: Shape) -> Value {
  start = input.at
  input.spans_lines = ending.spans_lines(shape, input.dialect.end)
  value = read_value(edit input, shape, Nesting.outermost())
  ending.expect_end(edit input, shape, start)
  value
}

// Moves past the rejected entry that began at `start`, to the next line that seems to begin one.
// A wrong guess only costs a message, since a table with a rejected entry is never printed.
fn skip_rejected_entry(edit input: Cursor, start: Size) {
  text = input.text.bytes
  first_line = cursor.line_start(text, start)
  margin = text.skip(first_line, characters.blanks) - first_line
  var at = start
  while text[at..].find('\n') is some(length) {
    line = at + length + 1
    at = text.skip(line, characters.blanks)
    is_inside = at < input.at or at - line > margin or text.get(at) is some('\n' | ')' | ']' | '}')
    if not is_inside {
      input.at = at
      return
    }
  }

  input.at = text.size
}

fn read_value(edit input: Cursor, shape: Shape, nesting: Nesting) -> Value fails Rejection {
  dialect = input.dialect
  (kind, form_count) = match shape {
    :scalar(scalar) => return read_scalar(edit input, scalar)
    :string => ("a string", dialect.strings.size)
    :list(_, _) | :unordered(_, _) => ("a list", dialect.lists.size)
    :record(_) => ("a record", dialect.records.size)
    :matrix(_, _) => ("a matrix", dialect.matrices.size)
    :point => ("a point", dialect.points.size)
  }

  read_in_any_form(edit input, shape, nesting, kind, form_count)
}

// Tries each of the dialect's forms for this kind of value, and takes the first that fits.
fn read_in_any_form(
  edit input: Cursor,
  shape: Shape,
  nesting: Nesting,
  kind: Str,
  form_count: Size,
) -> Value {
  _ = input.peek()
  start = input.at
  if form_count == 0 {
    fail Rejection { offset: start, message: "the input's dialect has no way to write {kind}" }
  }

  var misses = Misses { farthest: start }
  for form in 0..form_count {
    input.at = start
    value = read_in_form(edit input, shape, nesting, form) catch e {
      misses.add_rejection(input.at, match e {
        Rejection(rejection) => rejection
        Misfit(misfit) => Rejection { offset: start, message: misfit.message }
      })

      continue
    }

    runs_on = ending.runs_on(input, start, nesting, form_count, (edit trial, in_trial, other) => {
      other != form and reaches_close(edit trial, shape, in_trial, other)
    })

    if runs_on { continue }
    if ending.can_end_value(edit input) { return value }
    misses.add_partial(Found { value, end: input.at })
  }

  misses.settle(edit input, kind)
}

// What's kept of the forms that didn't fit, in case none does.
type Misses {
  // The first form that left something over, as `[_, _]` does of `[1, 2]~`.
  partial: Found? = none,
  // The farthest that a rejected form was read, and why that one was rejected.
  farthest: Size,
  reason: Rejection? = none,
}

fn Misses.add_partial(edit self, take found: Found) {
  if @partial is none { @partial = found }
}

fn Misses.add_rejection(edit self, reached: Size, take rejection: Rejection) {
  if reached > @farthest {
    @farthest = reached
    @reason = rejection
  }
}

// Falls back on a form that left something over, since the caller will reject that, and can say
// what it expected there. Otherwise the form that got farthest says what's wrong.
fn Misses.settle(take self, edit input: Cursor, kind: Str) -> Value {
  if take @partial is some(found) {
    input.at = found.end
    return found.value
  }

  input.at = @farthest
  fail @reason else input.expected(kind)
}

// A value that's written as its form asks, but is rejected as a whole, as for its size. The form
// has been read to its close, or in a record with too many fields, to the first of those.
type Misfit { message: Text }

// Returns true if the text is written in this form, whether or not its value suits the shape.
fn reaches_close(edit input: Cursor, shape: Shape, nesting: Nesting, form: Size) -> Bool {
  _ = read_in_form(edit input, shape, nesting, form) catch e { return e is Misfit(_) }
  true
}

// `form` is an index into the dialect's forms for this kind of value.
fn read_in_form(edit input: Cursor, shape: Shape, nesting: Nesting, form: Size) -> Value {
  dialect = input.dialect
  match shape {
    :scalar(_) => panic("arithmetic has no forms")
    :string => :string(strings.read_string(edit input, dialect.strings[form]))
    :list(item, size) => :list(read_items(edit input, dialect.lists[form], item, size, nesting))
    :unordered(item, size) => {
      :list(order.ascending(read_items(edit input, dialect.lists[form], item, size, nesting)))
    }
    :record(fields) => read_record(edit input, dialect.records[form], fields, nesting)
    :matrix(cell, size) => read_matrix(edit input, dialect.matrices[form], cell, size, nesting)
    :point => :point(read_point(edit input, dialect.points[form]))
  }
}

fn read_scalar(edit input: Cursor, scalar: Scalar) -> Value {
  if scalar is :polynomial(variables) {
    return :polynomial(expression.read_polynomial(edit input, variables), variables)
  }

  _ = input.peek()
  offset = input.at
  number = expression.read_rational(edit input)
  if scalar is :integer and not number.is_whole() {
    fail Rejection { offset, message: "expected an integer, but found a fraction" }
  }

  :number(number)
}

fn read_items(
  edit input: Cursor,
  form: Series,
  item: Shape,
  size: Size?,
  nesting: Nesting,
) -> List<Value> {
  inside = nesting.inside(form)
  input.expect_mark(form.open)
  var items = List<Value>()
  if not input.eat(form.close, follows_item: false) {
    loop {
      items.push(read_value(edit input, item, inside))
      if ending.read_after_item(edit input, form, nesting) is :close { break }
    }
  }

  if size is some(wanted) and items.size != wanted {
    fail Misfit { message: "expected {wanted.with_noun("item", "items")}, but found {items.size}" }
  }

  items
}

fn read_record(edit input: Cursor, form: RecordForm, fields: [Field], nesting: Nesting) -> Value {
  inside = nesting.inside(form.series)
  input.expect_mark(form.series.open)
  var found = Map<Size, Value>()
  loop {
    index = if form.assign is some(assign) {
      read_field_name(edit input, assign, fields, found)
    } else {
      found.size
    }

    field = fields.get(index)
      else fail Misfit { message: "expected only {fields.size.with_noun("field", "fields")}" }

    found[index] = read_value(edit input, field.shape, inside)
    if ending.read_after_item(edit input, form.series, nesting) is :close { break }
  }

  var values = List<NamedValue>()
  for index, field in fields {
    value = found.swap_remove(index)
      else fail Misfit { message: "the field {field.name} is missing" }

    values.push(NamedValue { name: field.name, value })
  }

  :record(values)
}

// Reads a name and the mark after it, and returns the index of that field.
fn read_field_name(
  edit input: Cursor,
  assign: Mark,
  fields: [Field],
  found: Map<Size, Value>,
) -> Size {
  _ = input.peek()
  offset = input.at
  name = input.eat_word()
  if name.is_empty() { fail input.expected("a field's name") }
  index = fields.find_where(field => field.name == name)
    else fail Rejection { offset, message: "the shape has no field {name}" }

  if found.has(index) {
    fail Rejection { offset, message: "the field {name} is given twice" }
  }

  input.expect_mark(assign)
  index
}

fn read_matrix(
  edit input: Cursor,
  form: MatrixForm,
  cell: Scalar,
  size: (Size, Size)?,
  nesting: Nesting,
) -> Value {
  rows = read_rows(edit input, form, cell, nesting)
  matrix = Matrix(rows) catch uneven {
    lengths =
      "row 1 has length {uneven.first_length}, but row {uneven.row} has length {uneven.length}"
    fail Misfit { message: "the matrix has uneven rows: {lengths}" }
  }

  found = matrix.size()
  if size is some(wanted) and found != wanted {
    message = "expected a {wanted.0} by {wanted.1} matrix, but found a {found.0} by {found.1} one"
    fail Misfit { message }
  }

  :matrix(matrix)
}

fn read_rows(
  edit input: Cursor,
  form: MatrixForm,
  cell: Scalar,
  nesting: Nesting,
) -> List<List<Value>> {
  match form {
    :empty(whole) => {
      input.expect_mark(whole)
      []
    }
    :one_cell(open, close) => {
      input.expect_mark(open)
      only = read_scalar(edit input, cell)
      input.expect_mark(close)
      [[only]]
    }
    :one_row(series) => read_cells(edit input, series, none, cell, nesting)
    :rows(series, row_separator) => read_cells(edit input, series, row_separator, cell, nesting)
  }
}

fn read_cells(
  edit input: Cursor,
  form: Series,
  row_separator: read Mark?,
  cell: Scalar,
  nesting: Nesting,
) -> List<List<Value>> {
  input.expect_mark(form.open)
  var rows = List<List<Value>>(), row = List<Value>()
  loop {
    row.push(read_scalar(edit input, cell))
    mark = ending.read_after_item(edit input, form, nesting, row_separator)
    if mark is :row_separator | :close { rows.push(replace(edit row, [])) }
    if mark is :close { return rows }
  }
}

fn read_point(edit input: Cursor, form: PointForm) -> Point {
  match form {
    :infinity(whole) => {
      input.expect_mark(whole)
      Point.infinity()
    }
    :affine(series) => {
      x = read_coordinate(edit input, series.open)
      y = read_coordinate(edit input, series.separator)
      input.expect_mark(series.close)
      Point.affine(x, y)
    }
    :projective(series) => {
      x = read_coordinate(edit input, series.open)
      y = read_coordinate(edit input, series.separator)
      z = read_coordinate(edit input, series.separator)
      input.expect_mark(series.close)
      Point.projective(x, y, z)
        else fail Misfit { message: "a point's coordinates can't all be zero" }
    }
  }
}

fn read_coordinate(edit input: Cursor, mark_before: Mark) -> Rational {
  input.expect_mark(mark_before)
  expression.read_rational(edit input)
}
