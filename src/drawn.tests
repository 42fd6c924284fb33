// Translates drawn data of drawn shapes between drawn notations, and compares with a plain model.
import random
import ./testing/contributor { submitted }
import ./testing/drawing { Datum, Kind, one_of }
import ./testing/helpers { output_or_rejections, reprinted }
import ./testing/model

test "drawn shapes and notations match a plain model" (seed: u64) {
  var rng = random.new(seed)
  kind = drawing.draw_kind(edit rng, 3)
  target = drawing.draw_notation(edit rng)

  // With only three values to choose from, most tables have duplicates.
  choices = drawing.draw_data(edit rng, kind, 3)
  tables = List.filled_by(2, _ => List.filled_by(rng.below(4), _ => one_of(edit rng, choices)))
  (batch, places) = helpers.merged(edit rng, tables, kind, target)

  all = tables[0] + tables[1]
  var distinct = List<Datum>(), duplicates = List<Text>()
  for index, datum in all {
    distinct.push_unique(datum)
    if all[..index].find(datum) is some(first) {
      duplicates.push("{places[index]}: duplicate of {places[first]}")
    }
  }

  expect output_or_rejections(batch) == model.printed_table(all, target)
  expect output_or_rejections(batch, drops_duplicates: true)
    == model.printed_table(distinct, target)
  expect batch.catalog.report().messages == duplicates
}

test "a long unordered list is printed in one order, however it's shuffled" (seed: u64) {
  var rng = random.new(seed)
  kind = Kind.unordered(drawing.draw_kind(edit rng, 1), 25)
  entry = drawing.draw_datum(edit rng, kind)
  style = drawing.draw_notation(edit rng)
  batch = reprinted(submitted(seed, [entry, entry], kind, style).text, kind, style)
  expect output_or_rejections(batch, drops_duplicates: true) == model.printed_table([entry], style)
}

test "uneven rows are rejected in any notation" (seed: u64) {
  var rng = random.new(seed)
  cell = drawing.draw_kind(edit rng, 0)
  lengths = List.filled_by(2 + rng.below(2), _ => 1 + rng.below(2))
  matrix = Datum.matrix(lengths.map(length => drawing.draw_data(edit rng, cell, length)))
  kind = Kind.list(:matrix(cell, none), none)
  style = drawing.draw_notation(edit rng)
  batch = reprinted(submitted(seed, [:list([matrix])], kind, style).text, kind, style)
  if lengths.min() == lengths.max() {
    expect output_or_rejections(batch) == model.printed_table([:list([matrix])], style)
  } else {
    expect batch.rejections.first() is some(message) and message.contains("has uneven rows")
  }
}
