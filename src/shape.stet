// What an entry is expected to be, such as `list(polynomial(x, y), 3)`.
import scan { Scanner }
import ./characters

pub type Shape =
  | scalar(Scalar)
  | string
  | list(item: Shape, size: Size?)
  | unordered(item: Shape, size: Size?)
  | record(List<Field>)
  | matrix(cell: Scalar, size: (Size, Size)?)  // The size is its rows, and then its columns.
  | point

pub data Field { name: Text, shape: Shape }

// What an arithmetic expression has to come to.
pub type Scalar = integer | rational | polynomial(variables: List<Text>)

// Returns the names of its variables, at any depth.
pub fn Shape.variables(self) -> List<Text> {
  match self {
    :scalar(:polynomial(variables)) | :matrix(:polynomial(variables), _) => variables
    :list(item, _) | :unordered(item, _) => item.variables()
    :record(fields) => fields.flat_map(field => field.shape.variables())
    :scalar(_) | :string | :matrix(_, _) | :point => []
  }
}

// Returns the names of its fields, at any depth.
pub fn Shape.field_names(self) -> List<Text> {
  match self {
    :list(item, _) | :unordered(item, _) => item.field_names()
    :record(fields) => fields.flat_map(field => [field.name] + field.shape.field_names())
    :scalar(_) | :string | :matrix(_, _) | :point => []
  }
}

pub fn parse(text: Str) -> Shape {
  var input = scan.new(text, scan.Comments { line: "#" })
  shape = parse_shape(edit input) catch TooDeep(_) { fail input.error("it's nested too deeply") }
  input.expect_end()
  shape
}

fn parse_shape(edit input: Scanner) -> Shape {
  max_depth 100

  is_ordered = eat_kind(edit input, "list")
  if is_ordered or eat_kind(edit input, "unordered") {
    input.expect_token("(")
    item = parse_shape(edit input)
    size: Size? = if input.eat_token(",") { parse_size(edit input) } else { none }
    input.expect_token(")")
    return if is_ordered { :list(item, size) } else { :unordered(item, size) }
  }

  if eat_kind(edit input, "record") { return :record(parse_fields(edit input)) }
  if eat_kind(edit input, "matrix") { return parse_matrix(edit input) }
  if eat_kind(edit input, "point") { return :point }
  if eat_kind(edit input, "string") { return :string }
  if parse_scalar(edit input) is some(scalar) { return :scalar(scalar) }
  fail input.error(
    "expected integer, rational, polynomial, string, list, unordered, record, matrix or point"
  )
}

fn parse_fields(edit input: Scanner) -> List<Field> {
  input.expect_token("(")
  var fields = List<Field>()
  loop {
    name = parse_new_name(edit input, fields.map(field => field.name))
    input.expect_token(":")
    fields.push(Field { name, shape: parse_shape(edit input) })
    if not input.eat_token(",") { break }
  }

  input.expect_token(")")
  fields
}

fn parse_matrix(edit input: Scanner) -> Shape {
  input.expect_token("(")
  cell = parse_scalar(edit input) else fail input.error("expected integer, rational or polynomial")
  var size: (Size, Size)? = none
  if input.eat_token(",") { size = parse_matrix_size(edit input) }
  input.expect_token(")")
  :matrix(cell, size)
}

fn parse_matrix_size(edit input: Scanner) -> (Size, Size) {
  _ = input.skip_to_token()
  start = input.offset()
  rows = parse_size(edit input)
  input.expect_token(",")
  columns = parse_size(edit input)
  if (rows == 0) != (columns == 0) {
    fail input.error_at(start, "a matrix has both rows and columns, or neither")
  }

  (rows, columns)
}

fn parse_scalar(edit input: Scanner) -> Scalar? {
  if eat_kind(edit input, "integer") { return :integer }
  if eat_kind(edit input, "rational") { return :rational }
  if not eat_kind(edit input, "polynomial") { return none }

  input.expect_token("(")
  var variables = List<Text>()
  loop {
    variables.push(parse_new_name(edit input, variables))
    if not input.eat_token(",") { break }
  }

  input.expect_token(")")
  :polynomial(variables)
}

fn eat_kind(edit input: Scanner, kind: Str) -> Bool {
  input.eat_keyword(kind, characters.word_bytes)
}

fn parse_new_name(edit input: Scanner, taken: [Text]) -> Text {
  starts_well = input.skip_to_token() is some(first) and first.is_letter()
  if not starts_well {
    fail input.error("expected a name that begins with a letter")
  }

  start = input.offset()
  name: Text = input.eat_word(characters.word_bytes)
  if taken.has(name) { fail input.error_at(start, "{name} is declared twice") }
  name
}

fn parse_size(edit input: Scanner) -> Size {
  _ = input.skip_to_token()
  start = input.offset()
  if input.eat_word(characters.digits).to_int() is some(number) and Size.of(number) is some(size) {
    return size
  }

  fail input.error_at(start, "expected a size")
}
