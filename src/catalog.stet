// The translated entries, in order, and which of them repeat an earlier one or share a key with it.
// Two entries, or two fields, have the same text exactly when they have the same value, as
// `writer.same_line_means_same_value` says.
import ./keys { Key, Keys }

pub data Place { file: Text, line: Int }

// `first` is the index of the earliest entry with this text, which may be this one.
pub data Entry { text: Text, fields: List<Text>, place: Place, first: Size }

pub type Catalog {
  pub readonly keys: Keys,
  pub readonly entries: List<Entry> = [],
  first_with: Map<Text, Size> = Map(),
}
  // Nothing is called a duplicate of a different entry, and no duplicate is missed.
  claim every i, entry in @entries {
    entry.first <= i and @entries[entry.first].text == entry.text
  }
  claim every i, entry in @entries {
    every later in @entries {
      if later.text == entry.text { later.first <= i }
    }
  }

  // The index agrees with the list.
  claim every entry in @entries { @first_with.get(entry.text) == entry.first }
  claim every text, first in @first_with { first < @entries.size and @entries[first].text == text }

pub fn Catalog.new(take keys: Keys) -> Catalog { Catalog { keys } }

pub fn Catalog.add(edit self, text: Str, take fields: List<Text>, place: Place) {
  claim @entries.size == (old @entries).size + 1 and (old @entries).is_prefix_of(@entries)
  claim @entries[@entries.size - 1].text == text and @entries[@entries.size - 1].place == place

  first: Size = @first_with.get_or_insert(text, @entries.size)
  @entries.push(Entry { text, fields, place, first })
}

// Says that an earlier entry has the same text as this one.
pub spec fn Catalog.is_repeat(self, index: Int) -> Bool {
  0 <= index < @entries.size
    and any earlier in 0..index { @entries[earlier].text == @entries[index].text }
}

// The text of the first `count` entries in order, with or without the repeats.
pub spec fn Catalog.text_up_to(self, count: Int, drops_repeats: Bool) -> [u8] {
  last = @entries.get(count - 1) else return []
  earlier = @text_up_to(count - 1, drops_repeats)
  if drops_repeats and @is_repeat(count - 1) { earlier } else { earlier + last.text.bytes }
}

pub fn Catalog.text(self, drops_repeats: Bool) -> Text {
  claim result.bytes == @text_up_to(@entries.size, drops_repeats)

  var text = ""
  for index, entry in @entries {
    if entry.first == index or not drops_repeats { text.add(entry.text) }
  }

  text
}

// Dropping repeats never drops the only copy of an entry.
pub proof fn every_entry_is_in_the_text(catalog: Catalog, index: Size, drops_repeats: Bool) {
  require index < catalog.entries.size

  spec entry = catalog.entries[index]
  spec before = catalog.text_up_to(entry.first, drops_repeats)
  claim (before + entry.text.bytes).is_prefix_of(
    catalog.text_up_to(catalog.entries.size, drops_repeats)
  )

  text_only_grows(catalog, entry.first + 1, catalog.entries.size, drops_repeats)
}

proof fn text_only_grows(catalog: Catalog, low: Int, high: Int, drops_repeats: Bool) {
  require 0 <= low <= high <= catalog.entries.size
  decreases high
  claim catalog.text_up_to(low, drops_repeats).is_prefix_of(catalog.text_up_to(high, drops_repeats))

  if low < high { text_only_grows(catalog, low, high - 1, drops_repeats) }
}

// Says that two entries have equal values in all of the key's fields.
pub spec fn Entry.shares(self, key: Key, other: Entry) -> Bool {
  every field in key { @fields.get(field) == other.fields.get(field) }
}

// An entry that has the same key as an earlier one. With no `key`, it's a duplicate of that one.
pub data Finding { entry: Size, earlier: Size, key: Size? }

// Returns the duplicates and the conflicts, in the order of the entries and then of the keys.
pub fn Catalog.findings(self) -> List<Finding> {
  firsts_by_key = @keys.all.map(key => @firsts_sharing(key))
  var findings = List<Finding>()
  for index, entry in @entries {
    if entry.first != index {
      findings.push(Finding { entry: index, earlier: entry.first, key: none })
      continue
    }

    for key, firsts in firsts_by_key {
      earlier = firsts[index]
      if earlier != index { findings.push(Finding { entry: index, earlier, key }) }
    }
  }

  findings
}

// Returns, for each entry, the index of the earliest one with that key, which may be itself.
fn Catalog.firsts_sharing(self, key: Key) -> List<Size> {
  var first_with = Map<List<Text>, Size>(), firsts = List<Size>()
  for index, entry in @entries {
    firsts.push(first_with.get_or_insert(key.map(field => entry.fields[field]), index))
  }

  firsts
}

pub fn Catalog.describe(self, finding: Finding) -> Text {
  entry = @entries[finding.entry]
  earlier = @entries[finding.earlier]
  here = "{entry.place.file}:{entry.place.line}"
  there = "{earlier.place.file}:{earlier.place.line}"
  key = finding.key else return "{here}: duplicate of {there}"
  same = @keys.names_of(@keys.all[key])
  different = @keys.names_of(entry.fields_unlike(earlier))
  "{here}: conflict with {there}: same {same}; different {different}"
}

fn Entry.fields_unlike(self, other: Entry) -> List<Size> {
  var positions = List<Size>()
  for at, field in @fields {
    if field != other.fields[at] { positions.push(at) }
  }

  positions
}

pub data Report { messages: List<Text>, has_conflict: Bool }

pub fn Catalog.report(self) -> Report {
  findings = @findings()
  Report {
    messages: findings.map(finding => @describe(finding)),
    has_conflict: findings.any(finding => finding.key is not none),
  }
}
