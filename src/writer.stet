// Prints values in a dialect.
import ./cursor { Cursor }
import ./dialect { Dialect }
import ./forms { Series }
import ./matrix { Matrix }
import ./point { Point }
import ./polynomial { Polynomial, Term }
import ./rational { Rational }
import ./reader
import ./shape { Shape }
import ./template { Mark }
import ./value { NamedValue, Value }

pub data Unwritable { message: Text }

// Returns an entry's line. Anyone can describe a dialect, even an ambiguous one, so the line is
// read back before it's trusted.
pub fn entry_line(value: Value, shape: Shape, dialect: Dialect) -> Text {
  claim if succeeds { meaning_of(result, shape, dialect) == value }

  var line = ""
  write_value(edit line, value, dialect)
  if dialect.end is some(end) { line.add(end.text) }
  line.push('\n')
  if meaning_of(line, shape, dialect) != value {
    fail Unwritable { message: "in the output's dialect, this wouldn't read back as it is" }
  }

  line
}

// Returns none unless the text is exactly one entry.
pub fn meaning_of(text: Str, shape: Shape, dialect: Dialect) -> Value? {
  var input = Cursor { text, dialect }
  {
    value = reader.read_entry(edit input, shape)
    if reader.has_entry(edit input) { none } else { some(value) }
  } catch _ {
    none
  }
}

fn write_value(edit out: Text, value: Value, dialect: Dialect) {
  match value {
    :number(number) => write_rational(edit out, number, dialect)
    :polynomial(polynomial, variables) => write_polynomial(edit out, polynomial, variables, dialect)
    :string(string) => write_string(edit out, string, dialect)
    :list(items) => {
      form = dialect.lists.first() else fail no_form_for("a list")
      write_series(edit out, items, form, dialect)
    }
    :record(fields) => write_record(edit out, fields, dialect)
    :matrix(matrix) => write_matrix(edit out, matrix, dialect)
    :point(point) => write_point(edit out, point, dialect)
  }
}

fn no_form_for(kind: Str) -> Unwritable {
  Unwritable { message: "the output's dialect has no way to write {kind}" }
}

fn write_string(edit out: Text, string: Str, dialect: Dialect) {
  quotes = dialect.strings.first() else fail no_form_for("a string")
  out.add(quotes.open)
  out.add(string.replace("\\", "\\\\").replace(quotes.close, "\\{quotes.close}"))
  out.add(quotes.close)
}

fn write_series(edit out: Text, items: [Value], form: Series, dialect: Dialect) {
  out.add(form.open.text)
  write_items(edit out, items, form.separator, dialect)
  out.add(form.close.text)
}

fn write_items(edit out: Text, items: [Value], separator: Mark, dialect: Dialect) {
  for index, item in items {
    if index > 0 { out.add(separator.text) }
    write_value(edit out, item, dialect)
  }
}

fn write_record(edit out: Text, fields: [NamedValue], dialect: Dialect) {
  form = dialect.records.first() else fail no_form_for("a record")
  out.add(form.series.open.text)
  for index, field in fields {
    if index > 0 { out.add(form.series.separator.text) }
    if form.assign is some(assign) { out.add("{field.name}{assign.text}") }
    write_value(edit out, field.value, dialect)
  }

  out.add(form.series.close.text)
}

fn write_matrix(edit out: Text, matrix: Matrix<Value>, dialect: Dialect) {
  (rows, columns) = matrix.size()
  form = dialect.matrices.first_where(each => forms.can_hold_matrix(each, rows, columns))
    else fail no_form_for("a {rows} by {columns} matrix")

  match form {
    :empty(whole) => out.add(whole.text)
    :one_cell(open, close) => {
      out.add(open.text)
      write_value(edit out, matrix.rows[0][0], dialect)
      out.add(close.text)
    }
    :one_row(series) => write_series(edit out, matrix.rows[0], series, dialect)
    :rows(series, row_separator) => {
      out.add(series.open.text)
      for index, row in matrix.rows {
        if index > 0 { out.add(row_separator.text) }
        write_items(edit out, row, series.separator, dialect)
      }

      out.add(series.close.text)
    }
  }
}

fn write_point(edit out: Text, point: Point, dialect: Dialect) {
  form = dialect.points.first_where(each => forms.can_hold_point(each, point))
    else fail no_form_for(if point.is_affine() { "a point" } else { "this point at infinity" })

  coordinates: List<Value> = [:number(point.x), :number(point.y), :number(point.z)]
  match form {
    :infinity(whole) => out.add(whole.text)
    :affine(series) => write_series(edit out, coordinates[..2], series, dialect)
    :projective(series) => write_series(edit out, coordinates, series, dialect)
  }
}

fn write_rational(edit out: Text, number: Rational, dialect: Dialect) {
  // Reading a line back can't show that it's in lowest terms, since 2/4 would read back as 1/2.
  spec top = (old out).bytes + signed_decimal(number.top())
  claim if number.bottom() == 1 {
    out.bytes == top
  } else {
    dialect.divide is [divide, ..]
      and out.bytes == top + divide.text.bytes + signed_decimal(number.bottom())
  }

  out.add(number.numerator.decimal())
  if not number.is_whole() {
    out.add("{dialect.divide[0].text}{number.denominator.decimal()}")
  }
}

fn write_polynomial(edit out: Text, polynomial: Polynomial, variables: [Text], dialect: Dialect) {
  if polynomial.terms.is_empty() { out.add("0") }
  for index, term in polynomial.terms {
    out.add(sign_before_term(index == 0, term.coefficient.numerator.negative))
    write_unsigned_term(edit out, term, variables, dialect)
  }
}

table sign_before_term(is_first: Bool, is_negative: Bool) -> Str {
  true  | false => ""
  true  | true  => "-"
  false | false => " + "
  false | true  => " - "
}

fn write_unsigned_term(edit out: Text, term: Term, variables: [Text], dialect: Dialect) {
  start = out.size
  coefficient = term.coefficient.abs()
  if term.monomial.is_empty() or not coefficient.is_one() {
    write_rational(edit out, coefficient, dialect)
  }

  for index, exponent in term.monomial {
    if exponent == 0 { continue }
    if out.size > start { out.add(dialect.times[0].text) }
    out.add(variables[index])
    if exponent > 1 { out.add("{dialect.power[0].text}{exponent}") }
  }
}
