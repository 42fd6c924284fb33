// Merging tables by `--key`, and the conflicts that it finds.
import random
import server/scenarios { CommandResult, run_command, write_file }
import ./main { rejected, setup_error, with_tool }
import ./testing/drawing { Datum, Kind }
import ./testing/helpers { output_or_rejections }
import ./testing/model

const labelled =
  "-s 'record(label: string, N: integer, a: list(integer, 5), gens: unordered(point))'"

test "tables that agree are merged" with scenarios {
  with_tool(() => {
    write_file(
      "a.gp",
      """
        ["37a1",37,[0,0,1,-1,0],[[0,0]]]
        ["389a1",389,[0,1,1,-2,0],[[0,0],[-1,1]]]
        """,
    )

    write_file(
      "b.g",
      `rec( gens := [ [ -2, 2, 2 ], [ 0, 0 ] ], N := 389, label := "389a1", `
        + "a := [ 0, 1, 1, -2, 0 ] );\n",
    )

    expect run_command("{labelled} --key label --key a --unique -t sage -f pari a.gp -f gap b.g")
      == CommandResult {
        stdout: `{'label': '37a1', 'N': 37, 'a': [0, 0, 1, -1, 0], 'gens': [(0, 0, 1)]}`
          + "\n"
          + `{'label': '389a1', 'N': 389, 'a': [0, 1, 1, -2, 0], 'gens': [(-1, 1, 1), (0, 0, 1)]}`
          + "\n",
        stderr: "b.g:1: duplicate of a.gp:2\n",
      }
  })
}

test "a conflict is reported, both rows are printed, and the exit code is 4" with scenarios {
  with_tool(() => {
    write_file("a.gp", `["11a1",11,[0,-1,1,-10,-20],[]]`)
    write_file(
      "b.sage",
      `{'label': "11a1", 'N': 11, 'a': (0, -1, 1, -10, -20), 'gens': []}`
        + "\n"
        + `{'label': '11.a2', 'N': 22/2, 'a': (0, -1, 1, -10, -20), 'gens': [(5 : 5 : 1)]}`,
    )

    key = each("N,a", "' N, a'")
    expect run_command("{labelled} -k label -k {key} -u -t magma -f pari a.gp -f sage b.sage")
      == CommandResult {
        exit_code: 4,
        stdout: """
          <"11a1", 11, [0, -1, 1, -10, -20], []>;
          <"11.a2", 11, [0, -1, 1, -10, -20], [[5, 5, 1]]>;

          """,
        stderr: """
          b.sage:1: duplicate of a.gp:1
          b.sage:2: conflict with a.gp:1: same N, a; different label, gens

          """,
      }
  })
}

test "each key is checked on its own, and a duplicate is only a duplicate" with scenarios {
  with_tool(() => {
    input = """
      <"37a1", 37, 1>;
      <"37b1", 37, 0>;
      <"37a1", 37, 0>;
      <"37a1", 37, 1 - 1>;
      <"37a1", 73, 1>;
      """

    declared = "record(label: string, N: integer, r: integer)"
    expect run_command("-s '{declared}' -k label -k r,N -f magma -t pari", input: input)
      == CommandResult {
        exit_code: 4,
        stdout: """
          ["37a1", 37, 1]
          ["37b1", 37, 0]
          ["37a1", 37, 0]
          ["37a1", 37, 0]
          ["37a1", 73, 1]

          """,
        stderr: """
          stdin:3: conflict with stdin:1: same label; different r
          stdin:3: conflict with stdin:2: same r, N; different label
          stdin:4: duplicate of stdin:3
          stdin:5: conflict with stdin:1: same label; different N

          """,
      }
  })
}

test "a key has to name some of the record's own fields, once each" with scenarios {
  (key, message) = each(
    ("label,disc", "disc isn't one of the record's own fields"),
    ("Label", "Label isn't one of the record's own fields"),
    ("label,curve,label", "label is named twice in one key"),
    ("''", "expected names of fields, with commas between"),
    ("label,", "expected names of fields, with commas between"),
  )
  with_tool(() => {
    declared = "record(label: string, curve: record(disc: integer))"
    input = each(`["37a1", [37]]`, "")
    expect run_command("-s '{declared}' -k curve -k {key} -f pari -t gap", input: input)
      == setup_error("--key: {message}")
    expect run_command("-s 'list({declared})' -k label -f pari -t gap")
      == setup_error("--key: the shape has to be a record")
  })
}

test "a rejected entry is in no conflict, and its exit code wins" with scenarios {
  with_tool(() => {
    input = "<1, [1, 0, 0]>;\n<1, [0, 0, 0]>;\n<1, [0, 0]>;\n<1, [0, 1]>;\n"
    arguments = "-s 'record(N: integer, P: point)' -k N -f magma -t pari"
    expect run_command(arguments, input: input) == rejected(
      [
        "stdin:1:1: the output's dialect has no way to write this point at infinity",
        "stdin:2:5: a point's coordinates can't all be zero",
      ],
      findings: "stdin:4: conflict with stdin:3: same N; different P\n",
    )

    expect run_command("{arguments} - missing", input: input)
      == setup_error("missing: no such file or folder")
  })
}

test "a key's fields are compared one by one, and not run together" with scenarios {
  with_tool(() => {
    input =
      `["a", "bc"]` + "\n" + `["ab", "c"]` + "\n" + `["a', 'b", "c"]` + "\n" + `["a", "b', 'c"]`
    result = run_command("-s 'record(x: string, y: string)' -k x,y -f pari -t pari", input: input)
    expect result == CommandResult { stdout: input + "\n" }
  })
}

test "drawn keys match a plain model" (seed: u64) {
  var rng = random.new(seed)
  names: List<Text> = ["N", "label", "a"]
  columns = names.map(name => (name, drawing.draw_kind(edit rng, 1)))
  kind = Kind.record(columns)
  keys = List.filled_by(1 + rng.below(3), _ => rng.sample(names, 1 + rng.below(3)))
  target = drawing.draw_notation(edit rng)

  // Most pairs of tables have both duplicates and conflicts.
  first_size = rng.below(5)
  rows = drawing.draw_rows(edit rng, columns, first_size + rng.below(5))
  all = drawing.records(rows)
  tables: List<List<Datum>> = [all[..first_size], all[first_size..]]
  (batch, places) = helpers.merged(edit rng, tables, kind, target, keys)
  expect output_or_rejections(batch) == model.printed_table(all, target)
  expect output_or_rejections(batch, drops_duplicates: true)
    == model.printed_table(Set.of(all).keys(), target)

  expected = model.report(rows, places, keys)
  report = batch.catalog.report()
  expect report.messages == expected
  expect report.has_conflict == expected.any(message => message.contains("conflict"))
}
