// The ways that a dialect can bracket each kind of value. Each is made from an example, and is none
// if the example doesn't show that kind.
import ./characters
import ./point { Point }
import ./template { Mark, Template }

// The one character on each side of a string, as in `"_"`.
pub data Quotes { open: Text, close: Text }

// It's cut by characters, since a template would take a letter and `_` for one word.
pub fn string_form(example: Str) -> Quotes? {
  [open, '_', close] = example.char_list() else return none
  quotes = Quotes { open: "{open}", close: "{close}" }

  // These mean something else inside a string, so they couldn't close one.
  if close == '\\' or characters.controls.has(quotes.close[0]) { none } else { quotes }
}

// Items in a row, as in `[_, _]`.
pub data Series { open: Mark, separator: Mark, close: Mark }

fn Series.of(open: Mark, separator: Mark, close: Mark) -> Series? {
  if open.is_blank() or separator.is_blank() or close.is_blank() { return none }
  if separator.tokens == close.tokens { return none }
  Series { open, separator, close }
}

pub fn Series.allow_last(edit self, comma: Mark) { @close.allow_comma(comma, @separator) }

pub fn list_form(example: Template) -> Series? {
  if example.has_names() { return none }
  [open, separator, close] = example.marks else return none
  Series.of(open, separator, close)
}

// `assign` stands between a field's name and its value. With none, the fields go by position.
pub data RecordForm { series: Series, assign: Mark? }

pub fn record_form(example: Template) -> RecordForm? {
  if list_form(example) is some(series) { return RecordForm { series, assign: none } }
  if example.holes != [:field_name, :value, :field_name, :value] { return none }
  [open, assign, separator, assign_again, close] = example.marks else return none
  if assign.is_blank() or assign.tokens != assign_again.tokens { return none }
  RecordForm { series: try Series.of(open, separator, close), assign }
}

// Some systems spell the smallest matrices in ways of their own.
pub type MatrixForm =
  | empty(Mark)                        // [;]
  | one_cell(open: Mark, close: Mark)  // Mat(_)
  | one_row(Series)                    // Mat([_, _])
  | rows(Series, row_separator: Mark)  // [_, _; _, _]

pub fn matrix_form(example: Template) -> MatrixForm? {
  if example.has_names() or example.marks.any(mark => mark.is_blank()) { return none }
  match example.marks {
    [whole] => :empty(whole)
    [open, close] => :one_cell(open, close)
    [open, separator, close] => :one_row(try Series.of(open, separator, close))
    [open, separator, row_separator, separator_again, close] => {
      if separator_again.tokens != separator.tokens { return none }
      if [separator, close].any(mark => mark.tokens == row_separator.tokens) { return none }
      :rows(try Series.of(open, separator, close), row_separator)
    }
    else => none
  }
}

pub fn MatrixForm.last_mark(self) -> Mark {
  match self {
    :empty(last) | :one_cell(_, last) => last
    :one_row(series) | :rows(series, _) => series.close
  }
}

// It may follow a row's last cell, and the last row.
pub fn MatrixForm.allow_last(edit self, comma: Mark) {
  match edit self {
    :empty(_) | :one_cell(_, _) => {}
    :one_row(series) => series.allow_last(comma)
    :rows(series, row_separator) => {
      series.allow_last(comma)
      row_separator.allow_comma(comma, series.separator)
      series.close.allow_comma(comma, row_separator)
    }
  }
}

pub table can_hold_matrix(form: MatrixForm, rows: Size, columns: Size) -> Bool {
  :empty(_)       | 0 | _ => true
  _               | 0 | _ => false
  :one_cell(_, _) | 1 | 1 => true
  :one_row(_)     | 1 | _ => true
  :rows(_, _)     | _ | _ => true
  _               | _ | _ => false
}

pub type PointForm =
  | infinity(Mark)      // [0]
  | affine(Series)      // [_, _]
  | projective(Series)  // (_ : _ : _)

pub fn point_form(example: Template) -> PointForm? {
  if example.has_names() { return none }
  match example.marks {
    [whole] if not whole.is_blank() => :infinity(whole)
    [open, separator, close] => :affine(try Series.of(open, separator, close))
    [open, separator, separator_again, close] if separator_again.tokens == separator.tokens => {
      :projective(try Series.of(open, separator, close))
    }
    else => none
  }
}

pub fn PointForm.last_mark(self) -> Mark {
  match self {
    :infinity(whole) => whole
    :affine(series) | :projective(series) => series.close
  }
}

pub fn PointForm.allow_last(edit self, comma: Mark) {
  if edit self is :affine(series) | :projective(series) { series.allow_last(comma) }
}

pub fn can_hold_point(form: PointForm, point: Point) -> Bool {
  match form {
    :infinity(_) => point == Point.infinity()
    :affine(_) => point.is_affine()
    :projective(_) => true
  }
}
