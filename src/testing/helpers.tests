import ../cursor { Cursor }
import ../dialect { Dialect }
import ../reader
import ../shape
import ../writer

// Takes a built-in dialect's name, or a description.
pub fn dialect_from(text: Str) -> Dialect { dialect.built_in(text) else dialect.parse(text) }

// Returns one entry as it's printed, or else why it's rejected.
pub fn translated(entry: Str, shape_text: Str, from: Str, to: Str) -> Text {
  expected = shape.parse(shape_text)
  source = dialect_from(from)
  var input = Cursor { text: entry, dialect: source }
  value = reader.read_entry(edit input, expected) catch e { return "{e.offset}: {e.message}" }
  target = dialect_from(to)
  line = writer.entry_line(value, expected, target) catch e { return e.message }
  line.trim_suffix("\n")
}
