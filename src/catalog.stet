// The translated entries, in order, and which of them repeat an earlier one. Two entries have the
// same text exactly when they have the same value, as `writer.same_line_means_same_value` says.

pub data Place { file: Text, line: Int }

// `first` is the index of the earliest entry with this text, which may be this one.
pub data Entry { text: Text, place: Place, first: Size }

pub type Catalog { pub readonly entries: List<Entry> = [], first_with: Map<Text, Size> = Map() }
  // Nothing is called a duplicate of a different entry, and no duplicate is missed.
  claim every i, entry in @entries {
    entry.first <= i and @entries[entry.first].text == entry.text
  }
  claim every i, entry in @entries {
    every later in @entries {
      if later.text == entry.text { later.first <= i }
    }
  }

  // The index agrees with the list.
  claim every entry in @entries { @first_with.get(entry.text) == entry.first }
  claim every text, first in @first_with { first < @entries.size and @entries[first].text == text }

pub fn Catalog.new() -> Catalog { Catalog {} }

pub fn Catalog.add(edit self, text: Str, place: Place) {
  claim @entries.size == (old @entries).size + 1 and (old @entries).is_prefix_of(@entries)
  claim @entries[@entries.size - 1].text == text

  first: Size = @first_with.get_or_insert(text, @entries.size)
  @entries.push(Entry { text, place, first })
}
