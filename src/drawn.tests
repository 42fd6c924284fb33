// Translates drawn data of drawn shapes between drawn notations, and compares with a plain model.
import random
import ./testing/drawing { Datum, one_of }
import ./testing/helpers { output_or_rejections }
import ./testing/model

test "drawn shapes and notations match a plain model" (seed: u64) {
  var rng = random.new(seed)
  kind = drawing.draw_kind(edit rng, 3)
  target = drawing.draw_notation(edit rng)

  // With only three values to choose from, most tables have duplicates.
  choices = drawing.draw_data(edit rng, kind, 3)
  tables = List.filled_by(2, _ => List.filled_by(rng.below(4), _ => one_of(edit rng, choices)))
  (batch, places) = helpers.merged(edit rng, tables, kind, target)

  all = tables[0] + tables[1]
  var distinct = List<Datum>(), duplicates = List<Text>()
  for index, datum in all {
    distinct.push_unique(datum)
    if all[..index].find(datum) is some(first) {
      duplicates.push("{places[index]}: duplicate of {places[first]}")
    }
  }

  expect output_or_rejections(batch) == model.printed_table(all, target)
  expect output_or_rejections(batch, drops_duplicates: true)
    == model.printed_table(distinct, target)
  expect batch.catalog.report().messages == duplicates
}
