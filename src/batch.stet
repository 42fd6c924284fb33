// Translates whole tables, and collects what there is to print.
import ./catalog { Catalog, Entry, Place }
import ./cursor { Rejection }
import ./dialect { Dialect }
import ./field_list { BadList }
import ./keys { Keys }
import ./reader
import ./selection { Selection }
import ./shape { Shape }
import ./translation { Translation }

pub type Batch {
  pub readonly translation: Translation,
  pub readonly catalog: Catalog,
  // A message for each entry that was rejected.
  pub readonly rejections: List<Text> = [],
}
  // No barred name is printed, since every name in a line comes from the selection's shape.
  claim every name in @translation.selection.shape.variables() {
    not @translation.target.bars_variable(name)
  }

  claim every name in @translation.selection.shape.field_names() {
    not @translation.target.bars_field(name)
  }

  // The fields that keys compare, and those that are printed, come from the entry's own value.
  claim every entry in @catalog.entries {
    @translation.meaning_of(entry.text.identity()) is some(value)
      and @translation.text_of(value) returns text
      and entry.text == text
      and @catalog.keys.spell_fields(value) returns _
      and entry.fields == @catalog.keys.spell_fields(value)
  }

pub type Role = variable | field
pub data BarredName { role: Role, name: Text }

pub fn Batch.new(
  take shape: Shape,
  take target: Dialect,
  keys: [Text] = [],
  printed: Text? = none,
) -> Batch {
  claim if succeeds {
    result.translation.shape == old shape and result.translation.target == old target
  }

  claim if succeeds {
    result.catalog.entries.is_empty() and result.rejections.is_empty()
  }

  claim if succeeds {
    Keys(keys, old shape) returns parsed and result.catalog.keys == parsed
  }

  claim if succeeds {
    Selection(printed, old shape) returns chosen and result.translation.selection == chosen
  }

  claim if fails BadList { option: :print, .. } { Selection(printed, old shape) fails _ }
  claim if fails BadList { option: :key, .. } { Keys(keys, old shape) fails _ }
  claim if fails BarredName {
    Selection(printed, old shape) returns chosen
      and (chosen.shape.variables().any(name => (old target).bars_variable(name))
        or chosen.shape.field_names().any(name => (old target).bars_field(name)))
  }

  selection = Selection(printed, shape)
  if selection.shape.variables().first_where(each => target.bars_variable(each)) is some(name) {
    fail BarredName { role: :variable, name }
  }

  if selection.shape.field_names().first_where(each => target.bars_field(each)) is some(name) {
    fail BarredName { role: :field, name }
  }

  catalog = Catalog(Keys(keys, shape))
  Batch { translation: Translation { shape, selection, target }, catalog }
}

// A table's text, and what messages call it.
pub data Source { name: Str, text: Str, dialect: read Dialect }

// If these are the translations of the table's first entries, in order and with none left out,
// returns the offset where those end.
pub spec fn Source.end_of(self, entries: [Entry], translation: Translation) -> Size? {
  last = entries.last() else return 0
  from = try @end_of(entries[..entries.size - 1], translation)
  if reader.find_entry(@text, @dialect, from) returns some(start)
      and reader.entry_at(@text, @dialect, start, translation.shape) returns found
      and translation.text_of(found.value) returns text
      and last.text == text
      and last.place.file == @name
      and last.place.line == line_number(@text, start) {
    return found.end
  }

  none
}

pub spec fn Source.is_all_in(self, entries: [Entry], translation: Translation) -> Bool {
  @end_of(entries, translation) is some(end)
    and reader.find_entry(@text, @dialect, end) returns none
}

// Says that after the entries comes one that can't be read, or can't be written.
pub spec fn Source.goes_wrong_after(self, entries: [Entry], translation: Translation) -> Bool {
  opaque

  from = @end_of(entries, translation) else return false
  reader.find_entry(@text, @dialect, from) fails _
    or (reader.find_entry(@text, @dialect, from) returns some(start)
      and (reader.entry_at(@text, @dialect, start, translation.shape) fails _
        or (reader.entry_at(@text, @dialect, start, translation.shape) returns found
          and translation.text_of(found.value) fails _)))
}

pub spec fn line_number(text: Str, offset: Int) -> Int {
  1 + text.bytes[..offset.clamp(0, text.size)].count_of('\n')
}

// Translates every entry in the table.
pub fn Batch.add_table(edit self, source: Source) {
  spec known = (old @catalog).entries.size
  claim @translation == old @translation and @catalog.keys == old @catalog.keys
  claim (old @catalog.entries).is_prefix_of(@catalog.entries)
  claim (old @rejections).is_prefix_of(@rejections)

  // No entry goes missing without a rejection.
  claim @rejections.size > (old @rejections).size
    or source.is_all_in(@catalog.entries[known..], @translation)

  // A table whose entries are all good isn't rejected.
  claim @rejections.size == (old @rejections).size or any count in known..=@catalog.entries.size {
    source.goes_wrong_after(@catalog.entries[known..count], @translation)
  }

  var at: Size = 0, position = Position {}
  spec var good = known  // How many entries there were at the first rejection.
  loop {
    invariant @rejections.size > (old @rejections).size
      or source.end_of(@catalog.entries[known..], @translation) == at

    // Entries are still added after a rejection, so this remembers where the table went wrong.
    invariant @rejections.size == (old @rejections).size
      or (known <= good <= @catalog.entries.size
        and source.goes_wrong_after(@catalog.entries[known..good], @translation))

    spec is_clean = @rejections.size == (old @rejections).size
    spec good = if is_clean { @catalog.entries.size } else { good }
    next = reader.find_entry(source.text, source.dialect, at) catch skipped {
      position = position.moved_to(source.text, skipped.rejection.offset)
      @rejections.push(source.describe(skipped.rejection, position))
      at = skipped.end
      continue
    }

    start = next else return
    position = position.moved_to(source.text, start)
    found = reader.entry_at(source.text, source.dialect, start, @translation.shape) catch skipped {
      @rejections.push(source.describe(skipped.rejection, position))
      at = skipped.end
      continue
    }

    at = found.end
    text = @translation.text_of(found.value) catch reason {
      rejection = Rejection { offset: start, message: reason.message }
      @rejections.push(source.describe(rejection, position))
      continue
    }

    fields = @catalog.keys.spell_fields(found.value)
    @catalog.add(text, fields, Place { file: source.name, line: position.line })
  }
}

// Returns the translation, unless an entry was rejected: part of a table could pass for all of it.
pub fn Batch.output(self, drops_duplicates: Bool) -> Text? {
  claim (result is none) == (@rejections.size > 0)
  claim if result is some(text) {
    text.bytes == @catalog.text_up_to(@catalog.entries.size, drops_duplicates)
  }

  if @rejections.is_empty() { @catalog.text(drops_duplicates) } else { none }
}

fn Source.describe(self, rejection: Rejection, entry: Position) -> Text {
  proved require entry.line == line_number(@text, entry.offset)

  trouble = entry.moved_to(@text, rejection.offset)
  note = if entry.line == trouble.line { "" } else { " (the entry begins on line {entry.line})" }
  "{@name}:{trouble.line}:{trouble.column}: {rejection.message}{note}"
}

// An offset's line and column. Each is counted on from the one before, since a whole table may be
// on one line.
type Position { offset: Size = 0, line: Int = 1, column: Int = 1 }

fn Position.moved_to(self, text: Str, offset: Size) -> Position {
  proved require @line == line_number(text, @offset)
  claim result.offset == offset and result.line == line_number(text, offset)

  line = @line + text.bytes[@offset..offset].count(byte => byte == '\n')
  column = match text[@offset..offset].cut_last('\n') {
    (_, some(last_line)) => 1 + last_line.char_count()
    (passed, none) => @column + passed.char_count()
  }

  Position { offset, line, column }
}
