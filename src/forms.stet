// The ways that a dialect can bracket each kind of value. Each is made from an example, and is none
// if the example doesn't show that kind.
import ./template { Mark, Template }

// Items in a row, as in `[_, _]`.
pub data Series { open: Mark, separator: Mark, close: Mark }

fn Series.of(open: Mark, separator: Mark, close: Mark) -> Series? {
  if open.is_blank() or separator.is_blank() or close.is_blank() { return none }
  if separator.tokens == close.tokens { return none }
  Series { open, separator, close }
}

pub fn list_form(example: Template) -> Series? {
  [open, separator, close] = example.marks else return none
  Series.of(open, separator, close)
}
