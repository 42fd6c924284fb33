// The ways to run an entry or a table through the program's code. To run the whole command, use
// `with_tool` in main.tests.
import random { Rng }
import ../batch { Batch, Source }
import ../cursor { Cursor }
import ../dialect { Dialect }
import ../reader
import ../shape
import ../writer
import ./contributor
import ./drawing { Datum, Kind, Notation }

// Takes a built-in dialect's name, or a description.
pub fn dialect_from(text: Str) -> Dialect { dialect.built_in(text) else dialect.parse(text) }

// Returns one entry as it's printed, or else why it's rejected.
pub fn translated(entry: Str, shape_text: Str, from: Str, to: Str) -> Text {
  expected = shape.parse(shape_text)
  source = dialect_from(from)
  var input = Cursor { text: entry, dialect: source }
  value = reader.read_entry(edit input, expected) catch e { return "{e.offset}: {e.message}" }
  target = dialect_from(to)
  line = writer.entry_line(value, expected, target) catch e { return e.message }
  line.trim_suffix("\n")
}

pub fn in_pari(entry: Str, shape_text: Str, from: Str = "pari") -> Text {
  translated(entry, shape_text, from, "pari")
}

// Returns a batch that has read one table, which its messages call `a`.
pub fn batch_of(text: Str, shape_text: Str, from: Dialect, to: Dialect) -> Batch {
  var batch = Batch(shape.parse(shape_text), to)
  batch.add_table(Source { name: "a", text, dialect: from })
  batch
}

// Does the same for a drawn table, which is printed in its own notation.
pub fn reprinted(text: Str, kind: Kind, style: Notation) -> Batch {
  notation = dialect.parse(style.description())
  batch_of(text, kind.declaration(), notation, notation)
}

// Returns a batch that has read each table in a drawn notation of its own, and each entry's file
// and line.
pub fn merged(
  edit rng: Rng,
  tables: [List<Datum>],
  kind: Kind,
  target: Notation,
  keys: [List<Text>] = [],
  printed: Text? = none,
) -> (Batch, List<Text>) {
  to = dialect.parse(target.description())
  var batch = Batch(shape.parse(kind.declaration()), to, keys.map(key => key.join(",")), printed)
  var places = List<Text>()
  for index, entries in tables {
    name = "file{index}"
    style = drawing.draw_notation(edit rng)
    file = contributor.submitted(u64(rng.below(1 << 32)), entries, kind, style)
    batch.add_table(Source { name, text: file.text, dialect: dialect.parse(style.description()) })
    places.append(file.lines.map(line => "{name}:{line}"))
  }

  (batch, places)
}

// Returns the table as it's printed, or else the reasons that it's rejected, one on each line.
pub fn output_or_rejections(batch: Batch, drops_duplicates: Bool = false) -> Text {
  batch.output(drops_duplicates) else batch.rejections.join("\n")
}
