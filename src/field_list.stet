// Some of a record's own fields, as an option names them: `N, a`.
import ./shape { Field, Shape }

// The option that a list is given to, and what a message calls the list.
pub table Option | noun: Str {
  key            | "key"
  print          | "list"
}

pub data BadList { option: Option, message: Text }

pub fn fields_of(shape: Shape, option: Option) -> List<Field> {
  :record(fields) = shape else fail BadList { option, message: "the shape has to be a record" }
  fields
}

// Returns the fields' positions, in the order that they were named.
pub fn parse(text: Str, fields: [Field], option: Option) -> List<Size> {
  spec names = text.split(',').remaining()
  claim if succeeds {
    result.size == names.size
      and every i, at in result { at < fields.size and fields[at].name == names[i].trim() }
  }

  var positions = List<Size>()
  for part in text.split(',') {
    invariant positions.size <= names.size and _rest.remaining() == names[positions.size..]

    name = part.trim()
    if name.is_empty() {
      fail BadList { option, message: "expected names of fields, with commas between" }
    }

    position = fields.find_where(field => field.name == name)
      else fail BadList { option, message: "{name} isn't one of the record's own fields" }

    if positions.has(position) {
      fail BadList { option, message: "{name} is named twice in one {option.noun}" }
    }

    positions.push(position)
  }

  positions
}
