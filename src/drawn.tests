// Translates drawn data of drawn shapes between drawn notations, and compares with a plain model.
import random { Rng }
import ./batch { BarredName }
import ./dialect
import ./testing/contributor { submitted }
import ./testing/drawing { Datum, Kind, Notation, one_of }
import ./testing/helpers { batch_of, output_or_rejections, reprinted }
import ./testing/model

test "drawn shapes and notations match a plain model" (seed: u64) {
  var rng = random.new(seed)
  kind = drawing.draw_kind(edit rng, 3)
  target = drawing.draw_notation(edit rng)

  // With only three values to choose from, most tables have duplicates.
  choices = drawing.draw_data(edit rng, kind, 3)
  tables = List.filled_by(2, _ => List.filled_by(rng.below(4), _ => one_of(edit rng, choices)))
  (batch, places) = helpers.merged(edit rng, tables, kind, target)

  all = tables[0] + tables[1]
  var distinct = List<Datum>(), duplicates = List<Text>()
  for index, datum in all {
    distinct.push_unique(datum)
    if all[..index].find(datum) is some(first) {
      duplicates.push("{places[index]}: duplicate of {places[first]}")
    }
  }

  expect output_or_rejections(batch) == model.printed_table(all, target)
  expect output_or_rejections(batch, drops_duplicates: true)
    == model.printed_table(distinct, target)
  expect batch.catalog.report().messages == duplicates
}

test "a long unordered list is printed in one order, however it's shuffled" (seed: u64) {
  var rng = random.new(seed)
  kind = Kind.unordered(drawing.draw_kind(edit rng, 1), 25)
  entry = drawing.draw_datum(edit rng, kind)
  style = drawing.draw_notation(edit rng)
  batch = reprinted(submitted(seed, [entry, entry], kind, style).text, kind, style)
  expect output_or_rejections(batch, drops_duplicates: true) == model.printed_table([entry], style)
}

test "uneven rows are rejected in any notation" (seed: u64) {
  var rng = random.new(seed)
  cell = drawing.draw_kind(edit rng, 0)
  lengths = List.filled_by(2 + rng.below(2), _ => 1 + rng.below(2))
  matrix = Datum.matrix(lengths.map(length => drawing.draw_data(edit rng, cell, length)))
  kind = Kind.list(:matrix(cell, none), none)
  style = drawing.draw_notation(edit rng)
  batch = reprinted(submitted(seed, [:list([matrix])], kind, style).text, kind, style)
  if lengths.min() == lengths.max() {
    expect output_or_rejections(batch) == model.printed_table([:list([matrix])], style)
  } else {
    expect batch.rejections.first() is some(message) and message.contains("has uneven rows")
  }
}

// Gives a comment or the continuation a symbol that has another job too.
fn with_clash(edit rng: Rng, take style: Notation) -> Notation {
  list = style.lists[0]
  taken: List<Text> = [
    "+",
    "-",
    "(",
    ")",
    "3",
    "*",
    "/",
    "^",
    style.divide,
    style.powers[0],
    list.open,
    list.separator,
    list.close,
    style.row_separator,
    style.end else "#",
    "{style.quotes[0].0}",
    "{style.quotes[0].1}",
  ]
  symbol: Text = one_of(edit rng, taken).trim()
  match rng.below(3) {
    0 => style.comments.push((symbol, none))
    1 => style.comments.push((symbol, "!"))
    else => style.continuation = symbol
  }

  style
}

test "a symbol with two jobs is refused, or else does no harm" (seed: u64) {
  var rng = random.new(seed)
  kind = drawing.draw_kind(edit rng, 1)
  entries = drawing.draw_data(edit rng, kind, 4)
  target = drawing.draw_notation(edit rng)
  style = with_clash(edit rng, drawing.draw_notation(edit rng))
  notation = dialect.parse(style.description()) catch _ { return }

  text = submitted(seed, entries, kind, style).text
  batch = batch_of(text, kind.declaration(), notation, dialect.parse(target.description()))
  if batch.output(drops_duplicates: false) is some(output) {
    expect output == model.printed_table(entries, target)
  }
}

// Each character is one scrap. Some of them are spaces to one function and not to another.
const scraps = "[](),;*/-.\\=#x1é_ \t\r\u{b}\u{c}\u{a0}\u{feff}"

// Replaces each `?` with up to two scraps.
fn scribbled(edit rng: Rng, pattern: Str) -> Text {
  var text = ""
  for char in pattern.chars {
    if char != '?' {
      text.push_char(char)
    } else {
      for _ in 0..rng.below(3) { text.push_char(one_of(edit rng, scraps.char_list())) }
    }
  }

  text
}

test "any description is refused, or can read and print without a panic" (seed: u64) {
  var rng = random.new(seed)
  settings = rng.sample(
    [
      ("list = ?_?_?", "list(integer)"),
      ("record = ?NAME:_?NAME:_?", "record(NAME: integer)"),
      ("matrix = ?_?", "matrix(integer)"),
      ("matrix = [_,_?_,_]", "matrix(integer)"),
      ("point = ?", "point"),
      ("point = ?_?_?", "point"),
      ("string = ?_?", "string"),
      ("times = _?_", "polynomial(x)"),
      ("divide = _?_", "rational"),
      ("comment = ? _ ?", "integer"),
      ("end = ?", "integer"),
      ("continuation = ?", "integer"),
      ("trailing = ?", "integer"),
      ("reserved = ?", "integer"),
    ],
    2,
  )
  lines = settings.map(setting => scribbled(edit rng, setting.0))
  notation = dialect.parse(lines.join("\n")) catch _ { return }

  // The first example is the table, too.
  text = (lines[0].cut('=').1 else panic("it has a key")).replace("_", "2")
  batch = batch_of(text, settings[0].1, notation, notation) catch BarredName(barred) {
    expect barred.name == "x" and notation.reserved.has("x")
    return
  }

  if batch.output(drops_duplicates: false) is some(output) {
    expect output.count("\n") == batch.catalog.entries.size
  }
}
