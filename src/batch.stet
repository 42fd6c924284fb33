// Translates whole tables, and collects what there is to print.
import scan
import ./catalog { Catalog, Entry, Place }
import ./cursor { Rejection }
import ./dialect { Dialect }
import ./reader
import ./shape { Shape }
import ./writer

pub type Batch {
  pub readonly shape: Shape,
  pub readonly target: Dialect,
  pub readonly catalog: Catalog = Catalog.new(),
  // A message for each entry that was rejected.
  pub readonly rejections: List<Text> = [],
}

pub fn Batch.new(take shape: Shape, take target: Dialect) -> Batch {
  claim result.shape == old shape and result.target == old target
  claim result.catalog.entries.is_empty() and result.rejections.is_empty()

  Batch { shape, target }
}

// A table's text, and what messages call it.
pub data Source { name: Str, text: Str, dialect: read Dialect }

// If these are the translations of the table's first entries, in order and with none left out,
// returns the offset where those end.
pub spec fn Source.end_of(self, entries: [Entry], shape: Shape, target: Dialect) -> Size? {
  last = entries.last() else return 0
  from = try @end_of(entries[..entries.size - 1], shape, target)
  if reader.find_entry(@text, @dialect, from) returns some(start)
      and reader.entry_at(@text, @dialect, start, shape) returns found
      and writer.entry_line(found.value, shape, target) returns line
      and last.text == line
      and last.place.file == @name
      and last.place.line == line_number(@text, start) {
    return found.end
  }

  none
}

pub spec fn Source.is_all_in(self, entries: [Entry], shape: Shape, target: Dialect) -> Bool {
  @end_of(entries, shape, target) is some(end)
    and reader.find_entry(@text, @dialect, end) returns none
}

// Says that after the entries comes one that can't be read, or can't be written.
pub spec fn Source.goes_wrong_after(self, entries: [Entry], shape: Shape, target: Dialect) -> Bool {
  opaque

  from = @end_of(entries, shape, target) else return false
  reader.find_entry(@text, @dialect, from) fails _
    or (reader.find_entry(@text, @dialect, from) returns some(start)
      and (reader.entry_at(@text, @dialect, start, shape) fails _
        or (reader.entry_at(@text, @dialect, start, shape) returns found
          and writer.entry_line(found.value, shape, target) fails _)))
}

pub spec fn line_number(text: Str, offset: Int) -> Int {
  1 + text.bytes[..offset.clamp(0, text.size)].count_of('\n')
}

// Translates every entry in the table.
pub fn Batch.add_table(edit self, source: Source) {
  spec known = (old @catalog).entries.size
  claim @shape == old @shape and @target == old @target
  claim (old @catalog.entries).is_prefix_of(@catalog.entries)
  claim (old @rejections).is_prefix_of(@rejections)

  // No entry goes missing without a rejection.
  claim @rejections.size > (old @rejections).size
    or source.is_all_in(@catalog.entries[known..], @shape, @target)

  // A table whose entries are all good isn't rejected.
  claim @rejections.size == (old @rejections).size or any count in known..=@catalog.entries.size {
    source.goes_wrong_after(@catalog.entries[known..count], @shape, @target)
  }

  lines = scan.LineIndex.new(source.text)
  var at: Size = 0, counted = LineCount {}
  spec var good = known  // How many entries there were at the first rejection.
  loop {
    invariant @rejections.size > (old @rejections).size
      or source.end_of(@catalog.entries[known..], @shape, @target) == at

    invariant @rejections.size == (old @rejections).size
      or (known <= good <= @catalog.entries.size
        and source.goes_wrong_after(@catalog.entries[known..good], @shape, @target))

    spec is_clean = @rejections.size == (old @rejections).size
    spec good = if is_clean { @catalog.entries.size } else { good }
    next = reader.find_entry(source.text, source.dialect, at) catch rejection {
      return @rejections.push(source.describe(lines, rejection, rejection.offset))
    }

    start = next else return
    found = reader.entry_at(source.text, source.dialect, start, @shape) catch skipped {
      @rejections.push(source.describe(lines, skipped.rejection, start))
      at = skipped.end
      continue
    }

    at = found.end
    line = writer.entry_line(found.value, @shape, @target) catch reason {
      rejection = Rejection { offset: start, message: reason.message }
      @rejections.push(source.describe(lines, rejection, start))
      continue
    }

    counted = counted.moved_to(source.text, start)
    @catalog.add(line, Place { file: source.name, line: counted.line })
  }
}

// Returns the translation, unless an entry was rejected: part of a table could pass for all of it.
pub fn Batch.output(self, drops_duplicates: Bool) -> Text? {
  claim (result is none) == (@rejections.size > 0)
  claim if result is some(text) {
    text.bytes == @catalog.text_up_to(@catalog.entries.size, drops_duplicates)
  }

  if @rejections.is_empty() { @catalog.text(drops_duplicates) } else { none }
}

fn Source.describe(self, lines: scan.LineIndex, rejection: Rejection, entry_start: Size) -> Text {
  position = lines.position(rejection.offset)
  first_line = lines.line_at(entry_start)
  note = if first_line == position.line { "" } else { " (the entry begins on line {first_line})" }
  "{@name}:{position.line}:{position.column}: {rejection.message}{note}"
}

// The line that an offset is on. The library's LineIndex has no claims, so places come from this.
type LineCount { offset: Size = 0, line: Int = 1 }

fn LineCount.moved_to(self, text: Str, offset: Size) -> LineCount {
  proved require @line == line_number(text, @offset)
  claim result.offset == offset and result.line == line_number(text, offset)

  LineCount { offset, line: @line + text.bytes[@offset..offset].count(byte => byte == '\n') }
}
