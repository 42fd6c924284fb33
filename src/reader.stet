// Reads entries. The shape says what comes next, so brackets never have to be guessed at.
import ./cursor { Cursor, Rejection }
import ./expression
import ./forms { RecordForm, Series }
import ./names
import ./shape { Field, Scalar, Shape }
import ./template { Mark }
import ./value { NamedValue, Value }

// Skips to the next entry, and returns false if there are no more.
pub fn has_entry(edit input: Cursor) -> Bool {
  input.spans_lines = true
  input.peek() is not none
}

// Reads an entry, along with whatever ends it.
pub fn read_entry(edit input: Cursor, shape: Shape) -> Value {
  input.spans_lines = shape is not :scalar(_) or input.dialect.end is not none
  value = read_value(edit input, shape)
  if input.dialect.end is some(end) {
    input.expect_mark(end)
  } else {
    input.spans_lines = false
    if input.peek() is some(next) and next != '\n' { fail input.expected("the end of the line") }
  }

  value
}

// Moves past the rejected entry that began at `start`, to the next line that seems to begin one.
// A wrong guess only costs a message, since a table with a rejected entry is never printed.
pub fn skip_rejected_entry(edit input: Cursor, start: Size) {
  text = input.text.bytes
  first_line = if text[..start].find_last('\n') is some(newline) { newline + 1 } else { 0 }
  margin = text.skip(first_line, names.indentation) - first_line
  var at = start
  while text[at..].find('\n') is some(length) {
    line = at + length + 1
    at = text.skip(line, names.indentation)
    is_inside = at < input.at or at - line > margin or text.get(at) is some('\n' | ')' | ']' | '}')
    if not is_inside {
      input.at = at
      return
    }
  }

  input.at = text.size
}

fn read_value(edit input: Cursor, shape: Shape) -> Value {
  dialect = input.dialect
  match shape {
    :scalar(scalar) => read_scalar(edit input, scalar)
    :list(item, size) => read_any(edit input, dialect.lists, "a list", (edit from, form) => {
      read_list(edit from, form, item, size)
    })
    :record(fields) => read_any(edit input, dialect.records, "a record", (edit from, form) => {
      read_record(edit from, form, fields)
    })
  }
}

fn read_scalar(edit input: Cursor, scalar: Scalar) -> Value {
  if scalar is :polynomial(variables) {
    return :polynomial(expression.read_polynomial(edit input, variables), variables)
  }

  _ = input.peek()
  offset = input.at
  number = expression.read_rational(edit input)
  if scalar is :integer and not number.is_whole() {
    fail Rejection { offset, message: "expected an integer, but found a fraction" }
  }

  :number(number)
}

// Tries each of the dialect's forms in turn. If none fits, the one that got farthest says why.
fn read_any<Form>(
  edit input: Cursor,
  forms: [Form],
  kind: Str,
  read_form: fn(edit Cursor, Form) -> Value fails Rejection,
) -> Value fails Rejection {
  _ = input.peek()
  start = input.at
  if forms.is_empty() {
    fail Rejection { offset: start, message: "the input's dialect has no way to write {kind}" }
  }

  var farthest = start, reason: Rejection? = none
  for form in forms {
    return read_form(edit input, form) catch rejection {
      if input.at > farthest {
        farthest = input.at
        reason = rejection
      }

      input.at = start
      continue
    }
  }

  input.at = farthest
  fail reason else input.expected(kind)
}

fn read_list(edit input: Cursor, form: Series, item: Shape, size: Size?) -> Value {
  offset = input.at
  input.expect_mark(form.open)
  var items = List<Value>()
  if not input.eat(form.close) {
    loop {
      items.push(read_value(edit input, item))
      if not continues(edit input, form) { break }
    }
  }

  if size is some(wanted) and items.size != wanted {
    message = "expected {wanted.with_noun("item", "items")}, but found {items.size}"
    fail Rejection { offset, message }
  }

  :list(items)
}

fn read_record(edit input: Cursor, form: RecordForm, fields: [Field]) -> Value {
  offset = input.at
  input.expect_mark(form.series.open)
  var found = Map<Size, Value>()
  loop {
    index = if form.assign is some(assign) {
      read_field_name(edit input, assign, fields, found)
    } else {
      found.size
    }

    field = fields.get(index) else fail Rejection {
      offset,
      message: "expected only {fields.size.with_noun("field", "fields")}",
    }

    found[index] = read_value(edit input, field.shape)
    if not continues(edit input, form.series) { break }
  }

  var values = List<NamedValue>()
  for index, field in fields {
    value = found.swap_remove(index)
      else fail Rejection { offset, message: "the field {field.name} is missing" }

    values.push(NamedValue { name: field.name, value })
  }

  :record(values)
}

// Reads a name and the mark after it, and returns the index of that field.
fn read_field_name(
  edit input: Cursor,
  assign: Mark,
  fields: [Field],
  found: Map<Size, Value>,
) -> Size {
  _ = input.peek()
  offset = input.at
  name = input.eat_word()
  if name.is_empty() { fail input.expected("a field's name") }
  index = fields.find_where(field => field.name == name)
    else fail Rejection { offset, message: "the shape has no field {name}" }

  if found.has(index) {
    fail Rejection { offset, message: "the field {name} is given twice" }
  }

  input.expect_mark(assign)
  index
}

// Consumes a separator or the closing mark, and returns true if it was a separator.
fn continues(edit input: Cursor, form: Series) -> Bool {
  read_one_of(edit input, [form.separator, form.close]) == 0
}

// Consumes one of the marks, and returns its index. If one begins with another, the longer wins.
fn read_one_of(edit input: Cursor, marks: [Mark]) -> Size {
  start = input.at
  var found: Size? = none, end = start
  for index, mark in marks {
    if input.eat(mark) and input.at > end {
      found = index
      end = input.at
    }

    input.at = start
  }

  input.at = end
  found else fail input.expected(marks.map(mark => mark.quoted()).join(" or "))
}
