// Translates whole tables, and collects what there is to print.
import scan
import ./catalog { Catalog, Place }
import ./cursor { Cursor, Rejection }
import ./dialect { Dialect }
import ./reader
import ./shape { Shape }
import ./writer

pub type Batch {
  shape: Shape,
  target: Dialect,
  pub readonly catalog: Catalog = Catalog.new(),
  // A message for each entry that was rejected.
  pub readonly rejections: List<Text> = [],
}

pub fn Batch.new(take shape: Shape, take target: Dialect) -> Batch { Batch { shape, target } }

// Translates every entry in `text`. Messages call it `name`.
pub fn Batch.add_table(edit self, name: Str, text: Str, dialect: Dialect) {
  source = Source { name, lines: scan.LineIndex.new(text) }
  var input = Cursor { text, dialect }
  loop {
    is_more = reader.has_entry(edit input) catch rejection {
      return @rejections.push(source.describe(rejection, rejection.offset))
    }

    if not is_more { return }
    start = input.at
    @add_entry(edit input, Place { file: name, line: source.lines.line_at(start) }) catch e {
      rejection = match e {
        Rejection(rejection) => {
          reader.skip_rejected_entry(edit input, start)
          rejection
        }
        writer.Unwritable(reason) => Rejection { offset: start, message: reason.message }
      }

      @rejections.push(source.describe(rejection, start))
    }
  }
}

fn Batch.add_entry(edit self, edit input: Cursor, place: Place) {
  value = reader.read_entry(edit input, @shape)
  @catalog.add(writer.entry_line(value, @shape, @target), place)
}

// Returns the translation, unless an entry was rejected: part of a table could pass for all of it.
pub fn Batch.output(self, drops_duplicates: Bool) -> Text? {
  claim (result is none) == (@rejections.size > 0)
  claim if result is some(text) {
    text.bytes == @catalog.text_up_to(@catalog.entries.size, drops_duplicates)
  }

  if @rejections.is_empty() { @catalog.text(drops_duplicates) } else { none }
}

type Source { name: Str, lines: scan.LineIndex }

fn Source.describe(self, rejection: Rejection, entry_start: Size) -> Text {
  position = @lines.position(rejection.offset)
  first_line = @lines.line_at(entry_start)
  note = if first_line == position.line { "" } else { " (the entry begins on line {first_line})" }
  "{@name}:{position.line}:{position.column}: {rejection.message}{note}"
}
