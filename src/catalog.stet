// The translated entries, in order, and which of them duplicate an earlier one or share a key with
// it. Two entries, or two fields, have the same text exactly when they have the same value, as
// `translation.same_text_means_same_value` and `keys.same_text_means_same_field` say.
import ./keys { Key, Keys }
import ./translation { EntryText }

pub data Place { file: Text, line: Int }

pub data Entry {
  text: EntryText,
  fields: List<Text>,  // Each in the canonical spelling, if there are keys to compare them for.
  place: Place,
  first: Size,  // The index of the earliest entry with this text, which may be this one.
}

pub type Catalog {
  pub readonly keys: Keys,
  pub readonly entries: List<Entry> = [],
  first_with: Map<Text, Size> = Map(),
}
  // Nothing is called a duplicate of a different entry, and no duplicate is missed.
  claim every i, entry in @entries {
    entry.first <= i and @entries[entry.first].text == entry.text
  }
  claim every i, entry in @entries {
    every later in @entries {
      if later.text == entry.text { later.first <= i }
    }
  }

  // A duplicate has the same keys as its original.
  claim every entry in @entries { entry.fields == @entries[entry.first].fields }

  // The index agrees with the list.
  claim every entry in @entries { @first_with.get(entry.text.identity()) == entry.first }
  claim every identity, first in @first_with {
    first < @entries.size and @entries[first].text.identity() == identity
  }

pub fn Catalog.new(take keys: Keys) -> Catalog { Catalog { keys } }

pub fn Catalog.add(edit self, take text: EntryText, take fields: List<Text>, place: Place) {
  proved require every entry in @entries {
    if entry.text.identity() == text.identity() { entry.text == text and entry.fields == fields }
  }

  claim @keys == old @keys
  claim @entries.size == (old @entries).size + 1 and (old @entries).is_prefix_of(@entries)
  claim @entries[@entries.size - 1].text == old text
  claim @entries[@entries.size - 1].place == place
  claim @entries[@entries.size - 1].fields == old fields

  first: Size = @first_with.get_or_insert(text.identity(), @entries.size)
  @entries.push(Entry { text, fields, place, first })
}

// Says that an earlier entry has the same text as this one.
pub spec fn Catalog.is_duplicate(self, index: Int) -> Bool {
  0 <= index < @entries.size
    and any earlier in 0..index { @entries[earlier].text == @entries[index].text }
}

// What's printed of the first `count` entries in order, with or without the duplicates.
pub spec fn Catalog.text_up_to(self, count: Int, drops_duplicates: Bool) -> [u8] {
  last = @entries.get(count - 1) else return []
  earlier = @text_up_to(count - 1, drops_duplicates)
  if drops_duplicates and @is_duplicate(count - 1) {
    earlier
  } else {
    earlier + last.text.printed().bytes
  }
}

pub fn Catalog.text(self, drops_duplicates: Bool) -> Text {
  claim result.bytes == @text_up_to(@entries.size, drops_duplicates)

  var text = ""
  for index, entry in @entries {
    if entry.first == index or not drops_duplicates { text.add(entry.text.printed()) }
  }

  text
}

// Dropping duplicates never drops the only copy of an entry.
pub proof fn every_entry_is_in_the_text(catalog: Catalog, index: Size, drops_duplicates: Bool) {
  require index < catalog.entries.size

  spec entry = catalog.entries[index]
  spec before = catalog.text_up_to(entry.first, drops_duplicates)
  claim (before + entry.text.printed().bytes).is_prefix_of(
    catalog.text_up_to(catalog.entries.size, drops_duplicates)
  )

  text_only_grows(catalog, entry.first + 1, catalog.entries.size, drops_duplicates)
}

proof fn text_only_grows(catalog: Catalog, low: Int, high: Int, drops_duplicates: Bool) {
  require 0 <= low <= high <= catalog.entries.size
  decreases high
  claim catalog.text_up_to(low, drops_duplicates)
    .is_prefix_of(catalog.text_up_to(high, drops_duplicates))

  if low < high { text_only_grows(catalog, low, high - 1, drops_duplicates) }
}

// Says that two entries have equal values in all of the key's fields.
pub spec fn Entry.shares(self, key: Key, other: Entry) -> Bool {
  every field in key { @fields.get(field) == other.fields.get(field) }
}

// An entry that has the same key as an earlier one. With no `key`, it's a duplicate of that one.
pub data Finding { entry: Size, earlier: Size, key: Size? }

// Says that two entries share the key with this index, or with no key, that they're the same.
pub spec fn Catalog.are_alike(self, a: Entry, b: Entry, key: Size?) -> Bool {
  index = key else return a.text == b.text
  @keys.all.get(index) is some(fields) and a.shares(fields, b)
}

// Says that the finding names the earliest entry like its own, and is a conflict only if its own
// entry differs from all those before it.
pub spec fn Catalog.is_real(self, finding: Finding) -> Bool {
  Finding { entry, earlier, key } = finding
  earlier < entry < @entries.size
    and (key is none) == @is_duplicate(entry)
    and @are_alike(@entries[entry], @entries[earlier], key)
    and every other in 0..earlier { not @are_alike(@entries[entry], @entries[other], key) }
}

pub spec fn Catalog.is_in_conflict(self, index: Int, key: Int) -> Bool {
  0 <= index < @entries.size
    and 0 <= key < @keys.all.size
    and not @is_duplicate(index)
    and any earlier in 0..index { @entries[index].shares(@keys.all[key], @entries[earlier]) }
}

pub spec fn Finding.comes_before(self, other: Finding) -> Bool {
  @entry < other.entry
    or (@entry == other.entry and @key is some(key) and other.key is some(later) and key < later)
}

// Returns the duplicates and the conflicts, in the order of the entries and then of the keys.
pub fn Catalog.findings(self) -> List<Finding> {
  claim every finding in result { @is_real(finding) }
  claim every j in 0..result.size {
    every i in 0..j { result[i].comes_before(result[j]) }
  }

  // None is missed.
  claim every index in 0..@entries.size {
    if @is_duplicate(index) {
      any finding in result { finding.entry == index and finding.key is none }
    }
  }

  claim every index in 0..@entries.size {
    every key in 0..@keys.all.size {
      if @is_in_conflict(index, key) {
        any finding in result { finding.entry == index and finding.key == key }
      }
    }
  }

  firsts_by_key = @keys.all.map(key => @firsts_sharing(key))
  var findings = List<Finding>()
  for index, entry in @entries {
    invariant every finding in findings { @is_real(finding) and finding.entry < index }
    invariant every done in 0..index {
      every key in 0..@keys.all.size {
        if @is_in_conflict(done, key) {
          any finding in findings { finding.entry == done and finding.key == key }
        }
      }
    }

    if entry.first != index {
      findings.push(Finding { entry: index, earlier: entry.first, key: none })
      continue
    }

    spec before = findings
    for key, firsts in firsts_by_key {
      invariant before.is_prefix_of(findings)
      invariant every done in 0..key {
        if @is_in_conflict(index, done) {
          any finding in findings { finding.entry == index and finding.key == done }
        }
      }

      earlier = firsts[index]
      if earlier != index { findings.push(Finding { entry: index, earlier, key }) }
    }
  }

  findings
}

spec fn Catalog.is_first_sharing(self, key: Key, index: Int, first: Int) -> Bool {
  0 <= first <= index < @entries.size
    and @entries[index].shares(key, @entries[first])
    and every other in 0..first { not @entries[index].shares(key, @entries[other]) }
}

spec fn Entry.has_values(self, key: Key, values: [Text]) -> Bool {
  values.size == key.size and every at, field in key { @fields.get(field) == values[at] }
}

// Returns, for each entry, the index of the earliest one with that key, which may be itself.
fn Catalog.firsts_sharing(self, key: Key) -> List<Size> {
  claim result.size == @entries.size
  claim every index, first in result { @is_first_sharing(key, index, first) }

  var first_with = Map<List<Text>, Size>(), firsts = List<Size>()
  for index, entry in @entries {
    invariant firsts.size == index
    invariant every at, first in firsts { @is_first_sharing(key, at, first) }
    invariant every values, first in first_with {
      first < index and @entries[first].has_values(key, values)
    }

    invariant every values: List<Text> {
      every at in 0..index {
        if @entries[at].has_values(key, values) {
          first_with.get(values) is some(first) and first <= at
        }
      }
    }

    values = key.map(field => entry.fields[field])
    prove entry.has_values(key, values)
    prove every other in @entries { entry.shares(key, other) == other.has_values(key, values) }

    firsts.push(first_with.get_or_insert(values, index))
  }

  firsts
}

pub fn Catalog.describe(self, finding: Finding) -> Text {
  claim if finding.key is none {
    @entries.get(finding.entry) is some(entry)
      and @entries.get(finding.earlier) is some(original)
      and result
        == "{entry.place.file}:{entry.place.line}: duplicate of {original.place.file}:{original.place.line}"
  }

  entry = @entries[finding.entry]
  earlier = @entries[finding.earlier]
  here = "{entry.place.file}:{entry.place.line}"
  there = "{earlier.place.file}:{earlier.place.line}"
  key = finding.key else return "{here}: duplicate of {there}"
  same = @keys.names_of(@keys.all[key])
  different = @keys.names_of(entry.fields_unlike(earlier))
  "{here}: conflict with {there}: same {same}; different {different}"
}

fn Entry.fields_unlike(self, other: Entry) -> List<Size> {
  claim result == range_list(0, @fields.size).filter(at => @fields.get(at) != other.fields.get(at))

  var positions = List<Size>()
  for at, field in @fields {
    if field != other.fields[at] { positions.push(at) }
  }

  positions
}

pub spec fn Catalog.has_different_entries_with_one_key(self) -> Bool {
  any a in @entries {
    any b in @entries {
      a.text != b.text and any key in @keys.all { a.shares(key, b) }
    }
  }
}

pub data Report { messages: List<Text>, has_conflict: Bool }

pub fn Catalog.report(self) -> Report {
  claim result.messages.size == @findings().size
  claim every at, finding in @findings() { result.messages[at] == @describe(finding) }
  claim result.has_conflict == @has_different_entries_with_one_key()

  // If two different entries share a key, so do their originals, and the later is in conflict.
  prove every a in @entries {
    every b in @entries {
      every at, key in @keys.all {
        if a.text != b.text and a.shares(key, b) { @is_in_conflict(max(a.first, b.first), at) }
      }
    }
  }

  findings = @findings()
  Report {
    messages: findings.map(finding => @describe(finding)),
    has_conflict: findings.any(finding => finding.key is not none),
  }
}
