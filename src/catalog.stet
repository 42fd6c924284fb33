// The translated entries, in order, and which of them repeat an earlier one. Two entries have the
// same text exactly when they have the same value, as `writer.same_line_means_same_value` says.

pub data Place { file: Text, line: Int }

// `first` is the index of the earliest entry with this text, which may be this one.
pub data Entry { text: Text, place: Place, first: Size }

pub type Catalog { pub readonly entries: List<Entry> = [], first_with: Map<Text, Size> = Map() }
  // Nothing is called a duplicate of a different entry, and no duplicate is missed.
  claim every i, entry in @entries {
    entry.first <= i and @entries[entry.first].text == entry.text
  }
  claim every i, entry in @entries {
    every later in @entries {
      if later.text == entry.text { later.first <= i }
    }
  }

  // The index agrees with the list.
  claim every entry in @entries { @first_with.get(entry.text) == entry.first }
  claim every text, first in @first_with { first < @entries.size and @entries[first].text == text }

pub fn Catalog.new() -> Catalog { Catalog {} }

pub fn Catalog.add(edit self, text: Str, place: Place) {
  claim @entries.size == (old @entries).size + 1 and (old @entries).is_prefix_of(@entries)
  claim @entries[@entries.size - 1].text == text and @entries[@entries.size - 1].place == place

  first: Size = @first_with.get_or_insert(text, @entries.size)
  @entries.push(Entry { text, place, first })
}

// Says that an earlier entry has the same text as this one.
pub spec fn Catalog.is_repeat(self, index: Int) -> Bool {
  0 <= index < @entries.size
    and any earlier in 0..index { @entries[earlier].text == @entries[index].text }
}

// The text of the first `count` entries in order, with or without the repeats.
pub spec fn Catalog.text_up_to(self, count: Int, drops_repeats: Bool) -> [u8] {
  last = @entries.get(count - 1) else return []
  earlier = @text_up_to(count - 1, drops_repeats)
  if drops_repeats and @is_repeat(count - 1) { earlier } else { earlier + last.text.bytes }
}

pub fn Catalog.text(self, drops_repeats: Bool) -> Text {
  claim result.bytes == @text_up_to(@entries.size, drops_repeats)

  var text = ""
  for index, entry in @entries {
    if entry.first == index or not drops_repeats { text.add(entry.text) }
  }

  text
}

// Dropping repeats never drops the only copy of an entry.
pub proof fn every_entry_is_in_the_text(catalog: Catalog, index: Size, drops_repeats: Bool) {
  require index < catalog.entries.size

  spec entry = catalog.entries[index]
  spec before = catalog.text_up_to(entry.first, drops_repeats)
  claim (before + entry.text.bytes).is_prefix_of(
    catalog.text_up_to(catalog.entries.size, drops_repeats)
  )

  text_only_grows(catalog, entry.first + 1, catalog.entries.size, drops_repeats)
}

proof fn text_only_grows(catalog: Catalog, low: Int, high: Int, drops_repeats: Bool) {
  require 0 <= low <= high <= catalog.entries.size
  decreases high
  claim catalog.text_up_to(low, drops_repeats).is_prefix_of(catalog.text_up_to(high, drops_repeats))

  if low < high { text_only_grows(catalog, low, high - 1, drops_repeats) }
}

pub spec fn Catalog.repeats_up_to(self, count: Int) -> [Int] {
  range_list(0, count).filter(index => @is_repeat(index))
}

// Says that the message names this entry's place, and then that of the earliest one like it.
pub spec fn Catalog.is_report_on(self, message: Str, index: Int) -> Bool {
  @entries.get(index) is some(entry)
    and @entries.first_where(each => each.text == entry.text) is some(original)
    and message
      == "{entry.place.file}:{entry.place.line}: duplicate of {original.place.file}:{original.place.line}"
}

// Returns a message for each entry that has the same value as an earlier one, in order.
pub fn Catalog.duplicates(self) -> List<Text> {
  claim result.size == @repeats_up_to(@entries.size).size
  claim every at, index in @repeats_up_to(@entries.size) { @is_report_on(result[at], index) }

  var messages = List<Text>()
  for index, entry in @entries {
    invariant messages.size == @repeats_up_to(index).size
    invariant every at, earlier in @repeats_up_to(index) { @is_report_on(messages[at], earlier) }

    prove @is_repeat(index) == (entry.first != index)
    if entry.first == index { continue }
    prove @entries.find_where(each => each.text == entry.text) == entry.first
    original = @entries[entry.first].place
    messages.push(
      "{entry.place.file}:{entry.place.line}: duplicate of {original.file}:{original.line}"
    )
  }

  messages
}
