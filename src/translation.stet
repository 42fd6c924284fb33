// Turns an entry's value into the text that's kept of it, for printing and for comparing.
import ./canonical
import ./dialect { Dialect }
import ./selection { Selection }
import ./shape { Shape }
import ./value { Value }
import ./writer

// What a run does with each entry: it has this shape, and this much of it is printed in `target`.
pub data Translation { shape: Shape, selection: Selection, target: Dialect }

pub type EntryText =
  // The whole entry is printed, so its line is all that's needed.
  | whole(line: Text)
  // Only some fields are, so the whole entry is kept too, in the canonical spelling. The line is
  // boxed to save room in each entry of the other kind.
  | excerpt(line: Box<Text>, spelling: Text)

pub fn EntryText.printed(self) -> Str {
  // The claims about the output rest on this, so it can't show a field that was left out.
  claim if self is :whole(line) { result == line }
  claim if self is :excerpt(line, _) { result == line.value }

  match self {
    :whole(line) => line
    :excerpt(line, _) => line
  }
}

// Returns text that tells the entry from all others, however little of it is printed.
pub fn EntryText.identity(self) -> Str {
  match self {
    :whole(line) => line
    :excerpt(_, spelling) => spelling
  }
}

pub fn Translation.text_of(self, entry: Value) -> EntryText {
  claim if succeeds { @meaning_of(result.identity()) == entry }
  claim if succeeds { (result is :whole(_)) == (@selection.positions is none) }

  // An excerpt holds the named fields, unchanged and in the order given, and nothing else.
  claim if succeeds and @selection.positions is some(positions) {
    result is :excerpt(line, _)
      and writer.meaning_of(line, @selection.shape, @target) is some(:record(printed))
      and entry is :record(all)
      and printed.size == positions.size
      and every i, at in positions { at < all.size and printed[i] == all[at] }
  }

  positions = @selection.positions else return :whole(writer.entry_line(entry, @shape, @target))
  line = writer.entry_line(pick(entry, positions), @selection.shape, @target)
  :excerpt(Box.of(line), canonical.spell(entry, @shape))
}

// Reads back the whole entry from its text's identity.
pub spec fn Translation.meaning_of(self, identity: Str) -> Value? {
  if @selection.positions is none {
    writer.meaning_of(identity, @shape, @target)
  } else {
    canonical.meaning_of(identity, @shape)
  }
}

// This is why duplicates can be found by comparing text. However little is printed, only equal
// entries are duplicates, and all of those are.
pub proof fn same_text_means_same_value(translation: Translation, a: Value, b: Value) {
  claim if translation.text_of(a) returns left {
    if translation.text_of(b) returns right {
      (left == right) == (a == b) and (left.identity() == right.identity()) == (a == b)
    }
  }
}

// With every field named in the shape's order, an entry gets the same line, or is refused as
// before.
pub proof fn naming_every_field_changes_nothing(
  names: Text,
  entry: Value,
  translation: Translation,
) {
  spec shape = translation.shape

  require shape is :record(fields)
    and entry is :record(values)
    and values.size == fields.size
    and Selection(names, shape) returns selection
    and translation.selection == selection
    and selection.positions is some(positions)
    and positions.size == fields.size
    and every i, at in positions { at == i }

  claim translation.selection.shape == shape
  claim if translation.text_of(entry) returns text {
    writer.entry_line(entry, shape, translation.target) returns line
      and text is :excerpt(excerpt, _)
      and excerpt.value == line
  }

  claim if translation.text_of(entry) fails _ {
    writer.entry_line(entry, shape, translation.target) fails _
  }
}

fn pick(entry: Value, positions: [Size]) -> Value {
  :record(fields) = entry else panic("the entry has the shape that the selection was made for")
  :record(positions.map(at => fields[at]))
}
