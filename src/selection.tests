// Printing only the fields that `--print` names.
import random { Rng }
import server/scenarios { CommandResult, run_command, write_file }
import ./batch { Batch, Source }
import ./dialect
import ./main { barred, rejected, setup_error, with_tool }
import ./testing/contributor { submitted }
import ./testing/drawing { Datum, Kind, flip, one_of }
import ./testing/helpers { output_or_rejections }
import ./testing/model

const ranked =
  "-s 'record(label: string, N: integer, a: list(integer, 5), r: integer, gens: unordered(point))'"

const two_curves = """
  ["37a1",37,[0,0,1,-1,0],1,[[0,0]]]
  ["389a1",389,[0,1,1,-2,0],2,[[0,0],[-1,1]]]
  """

test "just the named fields are printed, as a record, in the order given" with scenarios {
  with_tool(() => {
    expect run_command("{ranked} --from pari --to sage --print label,a", input: two_curves)
      == CommandResult {
        stdout: """
          \{'label': '37a1', 'a': [0, 0, 1, -1, 0]}
          \{'label': '389a1', 'a': [0, 1, 1, -2, 0]}

          """,
      }

    expect run_command("{ranked} -f pari -t gap -p gens", input: two_curves) == CommandResult {
      stdout: "rec( gens := [ [ 0, 0, 1 ] ] );\nrec( gens := [ [ -1, 1, 1 ], [ 0, 0, 1 ] ] );\n",
    }

    input = """
      \{'N': 11, 'label': '11a3', 'j': -2^13/22}
      \{'j': 2^12*3^3/37, 'label': '37a1', 'N': 37}
      """

    declared = "record(label: string, N: integer, j: rational)"
    expect run_command("-s '{declared}' -f sage -t magma -p ' j , label'", input: input)
      == CommandResult { stdout: "<-4096/11, \"11a3\">;\n<110592/37, \"37a1\">;\n" }
  })
}

test "--print names some of the record's own fields, once each" with scenarios {
  (names, message) = each(
    ("label,tamagawa", "tamagawa isn't one of the record's own fields"),
    ("local,label,local", "local is named twice in one list"),
    ("''", "expected names of fields, with commas between"),
    ("'label, '", "expected names of fields, with commas between"),
  )
  with_tool(() => {
    declared = "record(label: string, local: record(tamagawa: integer))"
    input = each(`["11a1",[5]]`, "")
    expect run_command("-s '{declared}' -p {names} -f pari -t sage", input: input)
      == setup_error("--print: {message}")
    expect run_command("-s 'list({declared})' -p label -f pari -t sage")
      == setup_error("--print: the shape has to be a record")
  })
}

test "--print can't be repeated, though other options still can" with scenarios {
  with_tool(() => {
    expect run_command("{ranked} -f pari -t sage -p N --print {each("N", "a")}", input: two_curves)
      == setup_error("--print: it can only be given once (see --help)")
    expect run_command("-s point {ranked} -f pari -t gap -t pari -p N", input: two_curves)
      == CommandResult { stdout: "[37]\n[389]\n" }

    help = run_command("--help")
    expect help.exit_code == 0
    expect help.stdout.contains("FIELDS  print only these fields, in this order, such as label,a\n")
    expect help.stdout.contains("such as N,a (can be repeated)\n")
  })
}

test "a second --print is refused, even if it names another field" with scenarios {
  with_tool(() => {
    arguments = "-s 'record(label: string, N: integer)' -f pari -t sage -p label --print N"
    expect run_command(arguments, input: "[\"11a1\", 11]\n")
      == setup_error("--print: it can only be given once (see --help)")
  })
}

test "only the printed fields need a form in the output's dialect" with scenarios {
  with_tool(() => {
    write_file("plain", "list = [_, _]\nrecord = <_; _>\n")
    expect run_command("{ranked} -f pari -t plain -p a,N", input: two_curves)
      == CommandResult { stdout: "<[0, 0, 1, -1, 0]; 37>\n<[0, 1, 1, -2, 0]; 389>\n" }

    expect run_command("{ranked} -f pari -t plain -p a,label", input: two_curves) == rejected([
      "stdin:1:1: the output's dialect has no way to write a string",
      "stdin:2:1: the output's dialect has no way to write a string",
    ])
  })
}

test "only the printed fields need names that the output's dialect allows" with scenarios {
  with_tool(() => {
    arguments = "-s 'record(label: string, f: polynomial(x_1), N: integer)' -f gap -t mathematica"
    input = `rec( label := "32a2", f := x_1^3 - x_1, N := 2^5 );`
    expect run_command("{arguments} -p label,N", input: input)
      == CommandResult { stdout: `<|"label" -> "32a2", "N" -> 32|>` + "\n" }
    expect run_command("{arguments} -p N,f", input: input) == barred("variable", "x_1")

    nested =
      "-s 'record(end: integer, span: record(until: polynomial(lambda)), N: integer)' -f pari"
    expect run_command("{nested} -t gap -p N", input: "[1, [lambda], 3]")
      == CommandResult { stdout: "rec( N := 3 );\n" }
    expect run_command("{nested} -t gap -p N,end") == barred("field", "end")
    expect run_command("{nested} -t gap -p span") == barred("field", "until")
  })
}

test "a field that's left out is still checked" with scenarios {
  with_tool(() => {
    arguments = "-s 'record(N: integer, M: matrix(polynomial(REM)))' -p N -t gap"
    expect run_command("{arguments} -f pari", input: "[11, [1, 2; 3]]") == rejected([
      "stdin:1:6: the matrix has uneven rows: row 1 has length 2, but row 2 has length 1",
    ])

    write_file("basic", "comment = REM _")
    expect run_command("{arguments} -f basic")
      == setup_error("the variable REM would begin a comment")
  })
}

test "a line is rejected if its fields' new order would begin a comment" with scenarios {
  with_tool(() => {
    write_file("haskell", "record = \{_, _}\ncomment = \{- _ -}")
    arguments = "-s 'record(a: integer, b: integer)' -f pari -t haskell"
    expect run_command(arguments, input: "[1, -2]") == CommandResult { stdout: "\{1, -2}\n" }
    expect run_command("{arguments} -p b,a", input: "[1, -2]")
      == rejected(["stdin:1:1: in the output's dialect, this wouldn't read back as it is"])
  })
}

test "duplicates and conflicts go by the whole entry, whatever is printed" with scenarios {
  with_tool(() => {
    write_file("a.gp", two_curves)
    write_file(
      "b.sage",
      """
        \{'label': '389a1', 'N': 389, 'a': (0, 1, 1, -2, 0), 'r': 2, 'gens': [(-1 : 1 : 1), (0 : 0 : 1)]}
        \{'label': '37.a1', 'N': 37, 'a': (0, 0, 1, -1, 0), 'r': 1, 'gens': [(0, 0)]}
        """,
    )

    arguments = "{ranked} --unique -t pari -f pari a.gp -f sage b.sage"
    duplicate = "b.sage:1: duplicate of a.gp:2\n"
    conflict = "b.sage:2: conflict with a.gp:1: same N, a; different label\n"
    expect run_command("{arguments} --key N,a --print N,label,a") == CommandResult {
      exit_code: 4,
      stdout: """
        [37, "37a1", [0, 0, 1, -1, 0]]
        [389, "389a1", [0, 1, 1, -2, 0]]
        [37, "37.a1", [0, 0, 1, -1, 0]]

        """,
      stderr: duplicate + conflict,
    }

    // The first and last rows look alike, and neither the key nor what differs is printed.
    stdout = "[1]\n[2]\n[1]\n"
    expect run_command("{arguments} --print r") == CommandResult { stdout, stderr: duplicate }
    expect run_command("{arguments} --key N,a --print r")
      == CommandResult { exit_code: 4, stdout, stderr: duplicate + conflict }
  })
}

test "a field that can't be printed still counts for duplicates and keys" with scenarios {
  with_tool(() => {
    input = """
      \{'N': 11, 'P': (1 : 0 : 0)}
      \{'P': (-3, 0, 0), 'N': 22/2}
      \{'N': 11, 'P': (1 : 1 : 0)}
      """

    arguments = "-s 'record(N: integer, P: point)' -k N -u -p N -f sage -t pari"
    expect run_command(arguments, input: input) == CommandResult {
      exit_code: 4,
      stdout: "[11]\n[11]\n",
      stderr: """
        stdin:2: duplicate of stdin:1
        stdin:3: conflict with stdin:1: same N; different P

        """,
    }
  })
}

// Returns up to four fields, whose names aren't in alphabetical order.
fn draw_columns(edit rng: Rng) -> List<(Text, Kind)> {
  names: List<Text> = ["label", "N", "a", "a1"]
  names[..1 + rng.below(4)].map(name => (name, drawing.draw_kind(edit rng, 2)))
}

// The model spells a field in the same way wherever it stands, so this compares it with the whole
// row too.
test "drawn choices of fields match a plain model" (seed: u64) {
  var rng = random.new(seed)
  columns = draw_columns(edit rng)
  kind = Kind.record(columns)
  names = columns.map(column => column.0)
  var chosen = copy names
  rng.shuffle(edit chosen)
  chosen.truncate(1 + rng.below(names.size))
  keys = List.filled_by(rng.below(3), _ => rng.sample(names, 1 + rng.below(names.size)))
  target = drawing.draw_notation(edit rng)
  printed = chosen.join(one_of(edit rng, [",", " , "]))
  rows = drawing.draw_rows(edit rng, columns, rng.below(7))
  (batch, places) = helpers.merged(edit rng, [drawing.records(rows)], kind, target, keys, printed)

  for drops_duplicates in [false, true] {
    kept = if drops_duplicates { Set.of(rows).keys() } else { rows }
    excerpts =
      kept.map(row => Datum.record(chosen.flat_map(name => row.filter(field => field.0 == name))))
    expect output_or_rejections(batch, drops_duplicates) == model.printed_table(excerpts, target)
  }

  expect batch.catalog.report().messages == model.report(rows, places, keys)
}

test "naming every field in order changes nothing, even if entries are rejected" (seed: u64) {
  var rng = random.new(seed)
  columns = draw_columns(edit rng)
  kind = Kind.record(columns)
  style = drawing.draw_notation(edit rng)
  rows = drawing.draw_rows(edit rng, columns, rng.below(7))
  text = submitted(seed, drawing.records(rows), kind, style).text
  source = Source { name: "a", text, dialect: dialect.parse(style.description()) }

  // The output's dialect may lack some forms, and a second table may have a mistake.
  settings = drawing.draw_notation(edit rng).description().lines().filter(_ => rng.below(8) > 0)
  target = dialect.parse(settings.join("\n"))
  keys: List<Text> = if flip(edit rng) { ["label"] } else { [] }
  var plain = Batch(shape.parse(kind.declaration()), target, keys)
  var named =
    Batch(plain.translation.shape, target, keys, columns.map(column => column.0).join(","))
  for each in [source, Source { ..source, text: one_of(edit rng, ["", "", "?"]) }] {
    plain.add_table(each)
    named.add_table(each)
  }

  expect output_or_rejections(named) == output_or_rejections(plain)
  expect output_or_rejections(named, drops_duplicates: true)
    == output_or_rejections(plain, drops_duplicates: true)
  expect named.catalog.report() == plain.catalog.report()
}
