// The names that the output's dialect bars for variables and for fields.
import random { Rng }
import server/scenarios { CommandResult, run_command, write_file }
import ./main { barred, with_tool }
import ./testing/drawing

test "a name that means something else in the output's dialect is refused" with scenarios {
  with_tool(() => {
    expect run_command("-s 'polynomial(x_1)' -f gap -t mathematica", input: "x_1^2;\n")
      == barred("variable", "x_1")

    spans = "list(record(start: integer, until: integer))"
    expect run_command("-s '{spans}' -f pari -t gap", input: "[[1, 2]]\n")
      == barred("field", "until")

    lists = "reserved = Ext Hom\nreserved = Spec Tor\nkeywords = size\n"
    write_file("mine", "list = <_, _>\nmatrix = M[_, _ | _, _]\n{lists}")
    expect run_command("-s 'list(matrix(polynomial(x, Tor)))' -f pari -t mine", input: "")
      == barred("variable", "Tor")
  })
}

test "a name is allowed if it's only barred in the input, or for a variable" with scenarios {
  with_tool(() => {
    declared = "record(end: integer, lambda: polynomial(I, x_1, Lambda, lambda2))"
    input = "[3, lambda2 + x_1*I + Lambda + I*x_1]\n"
    expect run_command("-s '{declared}' -f pari -t sage", input: input)
      == CommandResult { stdout: "\{'end': 3, 'lambda': 2*I*x_1 + Lambda + lambda2}\n" }
  })
}

test "each built-in dialect bars just its own names" with scenarios {
  gap_keywords = "and break continue do elif else end false fi for function if in local mod not od "
    + "or quit rec repeat return then true until while"

  lists: List<(Text, Text, Text)> = [
    ("gap", "E X Z", gap_keywords),
    ("magma", "and div eq ge gt in le lt mod ne not or", ""),
    ("mathematica", "x_1 a_ E I Pi", ""),
    ("pari", "I O Pi eta gamma omega psi sigma theta zeta", ""),
    ("sage", "and in is lambda not or", ""),
  ]
  names = "x e pi End beta {lists.map(row => "{row.1} {row.2}").join(" ")}"
  (target, reserved, keywords) = each(lists)
  with_tool(() => {
    for name in names.words() {
      is_keyword = keywords.words().has(name)
      expect run_command("-s 'record({name}: integer)' -f pari -t {target}")
        == if is_keyword { barred("field", name) } else { CommandResult {} }

      is_barred = is_keyword or reserved.words().has(name)
      expect run_command("-s 'polynomial({name})' -f pari -t {target}")
        == if is_barred { barred("variable", name) } else { CommandResult {} }
    }
  })
}

// Returns up to two lines' worth of names, each of which is often nearly one that shapes use.
fn draw_lines_of_names(edit rng: Rng) -> List<List<Text>> {
  choices: List<Text> = ["x", "y", "xy", "x1", "T_0", "_", "X", "T", "T_", "x12", "NAME"]
  List.filled_by(rng.below(3), _ => rng.sample(choices, 1 + rng.below(2)))
}

test "a drawn shape is refused exactly if it has a barred name" (seed: u64) with scenarios {
  var rng = random.new(seed)
  declared = drawing.draw_kind(edit rng, 3).declaration()
  reserved = draw_lines_of_names(edit rng)
  keywords = draw_lines_of_names(edit rng)
  lines = reserved.map(names => "reserved = {names.join(" ")}")
    + keywords.map(names => "keywords = {names.join("  ")}")

  // The names are taken from the shape's text, where a field's is followed by a colon.
  var refusals = List<CommandResult>()
  for word in declared.split_in(ascii_set("(), ")) {
    name = word.trim_suffix(":")
    (role, lists) = if name == word {
      ("variable", reserved + keywords)
    } else {
      ("field", keywords)
    }

    if lists.any(names => names.has(name) or (name == "T_0" and names.has("_"))) {
      refusals.push(barred(role, name))
    }
  }

  with_tool(() => {
    write_file("strict", lines.join("\n"))
    write_file("bare", "")
    result = run_command("-s '{declared}' -f bare -t strict")
    expect if refusals.is_empty() { result == CommandResult {} } else { refusals.has(result) }
    expect run_command("-s '{declared}' -f strict -t bare") == CommandResult {}
  })
}
