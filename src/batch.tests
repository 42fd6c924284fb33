// Whole tables: every entry is translated, or else each bad one is reported.
import random
import server/scenarios { run_command, write_file }
import ./main { rejected, with_tool }
import ./testing/drawing { Datum, one_of }
import ./testing/helpers { output_or_rejections }
import ./testing/model

test "every bad entry is reported, and nothing is printed" with scenarios {
  with_tool(() => {
    input = "[1]\n[1/0,\n  2,\n]\n[3, 4\n[5]\n/* é */ [1/2]\n[6]\n/* [7]\n"
    expect run_command("-s 'list(integer)' -t gap -f pari", input: input) == rejected([
      "stdin:2:4: division by zero",
      "stdin:6:1: expected `,` or `]`, but found `[` (the entry begins on line 5)",
      "stdin:7:10: expected an integer, but found a fraction",
      "stdin:9:1: this comment is never closed",
    ])
  })
}

test "an entry that the output's dialect can't write is rejected" with scenarios {
  with_tool(() => {
    write_file("bare", "")
    expect run_command("-s 'list(integer)' -t bare -f pari", input: "\n [1]")
      == rejected(["stdin:2:2: the output's dialect has no way to write a list"])
  })
}

test "drawn shapes and notations match a plain model" (seed: u64) {
  var rng = random.new(seed)
  kind = drawing.draw_kind(edit rng, 3)
  target = drawing.draw_notation(edit rng)

  // With only three values to choose from, most tables have duplicates.
  choices = drawing.draw_data(edit rng, kind, 3)
  tables = List.filled_by(2, _ => List.filled_by(rng.below(4), _ => one_of(edit rng, choices)))
  (batch, places) = helpers.merged(edit rng, tables, kind, target)

  all = tables[0] + tables[1]
  var distinct = List<Datum>(), duplicates = List<Text>()
  for index, datum in all {
    distinct.push_unique(datum)
    if all[..index].find(datum) is some(first) {
      duplicates.push("{places[index]}: duplicate of {places[first]}")
    }
  }

  expect output_or_rejections(batch) == model.printed_table(all, target)
  expect output_or_rejections(batch, drops_duplicates: true)
    == model.printed_table(distinct, target)
  expect batch.catalog.report().messages == duplicates
}
