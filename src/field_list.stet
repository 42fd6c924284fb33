// Some of a record's own fields, as an option names them: `N, a`.
import ./shape { Field, Shape }

pub data BadList { message: Text }

pub fn fields_of(shape: Shape) -> List<Field> {
  :record(fields) = shape else fail BadList { message: "the shape has to be a record" }
  fields
}

// Returns the fields' positions, in the order that they were named. Messages call the list `noun`.
pub fn parse(text: Str, fields: [Field], noun: Str) -> List<Size> {
  spec names = text.split(',').remaining()
  claim if succeeds {
    result.size == names.size
      and every i, at in result { at < fields.size and fields[at].name == names[i].trim() }
  }

  var positions = List<Size>()
  for part in text.split(',') {
    invariant positions.size <= names.size and _rest.remaining() == names[positions.size..]

    name = part.trim()
    if name.is_empty() {
      fail BadList { message: "expected names of fields, with commas between" }
    }

    position = fields.find_where(field => field.name == name)
      else fail BadList { message: "{name} isn't one of the record's own fields" }

    if positions.has(position) {
      fail BadList { message: "{name} is named twice in one {noun}" }
    }

    positions.push(position)
  }

  positions
}
