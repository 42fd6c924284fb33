// What's printed of each entry: all of it, or the fields that `--print label,a` names.
import ./canonical
import ./dialect { Dialect }
import ./field_list
import ./shape { Shape }
import ./value { Value }
import ./writer

pub type Selection {
  // Where the printed fields are in the record. With none, the whole entry is printed.
  pub readonly positions: List<Size>?,
  // The shape of what's printed.
  pub readonly shape: Shape,
}

// Takes the fields' names, with commas between them.
pub fn Selection.new(names: Text?, whole: Shape) -> Selection {
  claim if names is none {
    succeeds and result.positions is none and result.shape == whole
  }

  claim if succeeds and names is some(text) {
    whole is :record(all)
      and result.shape is :record(printed)
      and result.positions is some(positions)
      and field_list.parse(text, all, :print) returns named
      and positions == named
      and printed.size == positions.size
      and every i, at in positions { at < all.size and printed[i] == all[at] }
  }

  text = names else return Selection { positions: none, shape: whole }
  fields = field_list.fields_of(whole, :print)
  positions = field_list.parse(text, fields, :print)
  Selection { positions, shape: :record(positions.map(at => fields[at])) }
}

// Entries are compared by `whole`. If there's an `excerpt`, it's printed instead. That's boxed to
// save room in each entry of a run that has none.
pub data Lines { whole: Text, excerpt: Box<Text>? }

pub fn Selection.lines_of(self, entry: Value, shape: Shape, target: Dialect) -> Lines {
  claim if succeeds { @meaning_of_whole(result.whole, shape, target) == entry }
  claim if succeeds { (result.excerpt is none) == (@positions is none) }

  // An excerpt holds the named fields, unchanged and in the order given, and nothing else.
  claim if succeeds and @positions is some(positions) {
    result.excerpt is some(line)
      and writer.meaning_of(line, @shape, target) is some(:record(printed))
      and entry is :record(all)
      and printed.size == positions.size
      and every i, at in positions { at < all.size and printed[i] == all[at] }
  }

  positions = @positions
    else return Lines { whole: writer.entry_line(entry, shape, target), excerpt: none }

  excerpt = Box.of(writer.entry_line(pick(entry, positions), @shape, target))

  // The output's dialect may have no form for a field that's left out.
  Lines { whole: canonical.spell(entry, shape), excerpt }
}

// Reads back what `lines_of` gave as the whole entry.
pub spec fn Selection.meaning_of_whole(self, line: Str, shape: Shape, target: Dialect) -> Value? {
  if @positions is none {
    writer.meaning_of(line, shape, target)
  } else {
    canonical.meaning_of(line, shape)
  }
}

// However little is printed, only equal entries are duplicates, and all of those are.
pub proof fn same_whole_means_same_value(
  selection: Selection,
  a: Value,
  b: Value,
  shape: Shape,
  target: Dialect,
) {
  claim if selection.lines_of(a, shape, target) returns left {
    if selection.lines_of(b, shape, target) returns right {
      (left.whole == right.whole) == (a == b)
    }
  }
}

// With every field named in the shape's order, an entry gets the same line, or is refused as
// before.
pub proof fn naming_every_field_changes_nothing(
  names: Text,
  entry: Value,
  shape: Shape,
  target: Dialect,
) {
  require shape is :record(fields)
    and entry is :record(values)
    and values.size == fields.size
    and Selection(names, shape) returns selection
    and selection.positions is some(positions)
    and positions.size == fields.size
    and every i, at in positions { at == i }

  claim Selection(names, shape).shape == shape
  claim if Selection(names, shape).lines_of(entry, shape, target) returns lines {
    writer.entry_line(entry, shape, target) returns line
      and lines.excerpt is some(excerpt)
      and excerpt.value == line
  }

  claim if Selection(names, shape).lines_of(entry, shape, target) fails _ {
    writer.entry_line(entry, shape, target) fails _
  }
}

fn pick(entry: Value, positions: [Size]) -> Value {
  :record(fields) = entry else panic("the entry has the shape that the selection was made for")
  :record(positions.map(at => fields[at]))
}
