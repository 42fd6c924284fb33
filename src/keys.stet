// The fields that together identify a row, as `--key N,a` names them.
import ./canonical
import ./field_list
import ./shape { Field, Shape }
import ./value { Value }

// The positions of a key's fields in the record, in the order that they were named.
pub type Key = List<Size>

// `fields` is all of the record's fields, or is empty if there's no key to compare them for.
pub type Keys { pub readonly all: List<Key> = [], pub readonly fields: List<Field> = [] }

// Takes each key's names, with commas between them.
pub fn Keys.new(keys: [Text], shape: Shape) -> Keys {
  claim if succeeds { result.all.size == keys.size }
  claim if keys.is_empty() { succeeds }

  if keys.is_empty() { return Keys {} }
  fields = field_list.fields_of(shape, :key)
  Keys { all: keys.map(key => field_list.parse(key, fields, :key)), fields }
}

pub fn Keys.names_of(self, positions: [Size]) -> Text {
  positions.map(at => @fields[at].name).join(", ")
}

// Spells each of an entry's fields, so that equal values, and only those, have the same text.
pub fn Keys.spell_fields(self, entry: Value) -> List<Text> {
  if @fields.is_empty() { return [] }
  :record(values) = entry else panic("the entry has the shape that the keys were made for")
  List.filled_by(@fields.size, at => canonical.spell(values[at].value, @fields[at].shape))
}

pub proof fn same_text_means_same_field(keys: Keys, a: Value, b: Value, at: Size) {
  require at < keys.fields.size
  claim if keys.spell_fields(a) returns left {
    if keys.spell_fields(b) returns right {
      a is :record(in_a)
        and b is :record(in_b)
        and (left[at] == right[at]) == (in_a[at].value == in_b[at].value)
    }
  }
}
