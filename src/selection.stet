// What's printed of each entry: all of it, or the fields that `--print label,a` names.
import ./dialect { Dialect }
import ./field_list
import ./keys
import ./shape { Shape }
import ./value { Value }
import ./writer

pub type Selection {
  // Where the printed fields are in the record. With none, the whole entry is printed.
  pub readonly positions: List<Size>?,
  // The shape of what's printed.
  pub readonly shape: Shape,
}

pub data BadSelection { message: Text }

// Takes the fields' names, with commas between them.
pub fn Selection.new(names: Text?, whole: Shape) -> Selection {
  text = names else return Selection { positions: none, shape: whole }
  {
    fields = field_list.fields_of(whole)
    positions = field_list.parse(text, fields, "list")
    Selection { positions, shape: :record(positions.map(at => fields[at])) }
  } catch e {
    fail BadSelection { message: e.message }
  }
}

// Entries are compared by `whole`. If there's an `excerpt`, it's printed instead. That's boxed to
// save room in each entry of a run that has none.
pub data Lines { whole: Text, excerpt: Box<Text>? }

pub fn Selection.lines_of(self, entry: Value, shape: Shape, target: Dialect) -> Lines {
  positions = @positions
    else return Lines { whole: writer.entry_line(entry, shape, target), excerpt: none }

  excerpt = Box.of(writer.entry_line(pick(entry, positions), @shape, target))

  // The output's dialect may have no form for a field that's left out.
  Lines { whole: keys.spell(entry, shape), excerpt }
}

// Reads back what `lines_of` gave as the whole entry.
pub spec fn Selection.meaning_of_whole(self, line: Str, shape: Shape, target: Dialect) -> Value? {
  if @positions is none {
    writer.meaning_of(line, shape, target)
  } else {
    writer.meaning_of(line, shape, keys.spelling)
  }
}

fn pick(entry: Value, positions: [Size]) -> Value {
  :record(fields) = entry else panic("the entry has the shape that the selection was made for")
  :record(positions.map(at => fields[at]))
}
