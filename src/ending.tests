// Where an entry ends, above all in dialects whose forms could run on into the next line.
import server/scenarios { CommandResult, run_command, write_file }
import ./testing/helpers { translated }
import ./main { with_tool }

test "a line that's complete in a shorter form ends there, and others go on" with scenarios {
  with_tool(() => {
    write_file("mine", "point = (_)(_)(_)\npoint = (_)(_)\n")
    input = "(1)(2)\n(2)(4)(2)\n(3)\n(1/2)\n(0)(5)(0)\n"
    expect run_command("-s point -f mine -t sage", input: input) == CommandResult {
      stdout: "(1, 2, 1)\n(1, 2, 1)\n(3, 1/2, 1)\n(0, 1, 0)\n",
      stderr: "stdin:2: duplicate of stdin:1\n",
    }
  })
}

test "an entry that's complete with its end at a line break ends there" with scenarios {
  with_tool(() => {
    write_file("mine", "matrix = [_, _]; [_, _]\nend = ;\n")
    input = "[1, 2]; [3, 4];\n[5, 6];\n[7]\n; [8];\n"
    expect run_command("-s 'matrix(integer)' -f mine -t pari", input: input)
      == CommandResult { stdout: "[1, 2; 3, 4]\nMat([5, 6])\n[7; 8]\n" }
  })
}

test "a form that extends another is read in an entry that spans lines" with scenarios {
  with_tool(() => {
    write_file("mine", "list = [_, _]\nlist = [_, _]~\n")
    input = "[[1, 2]~, [3]\n, []~]~\n[[4]]\n"
    expect run_command("-s 'list(list(integer))' -f mine -t gap", input: input)
      == CommandResult { stdout: "[ [ 1, 2 ], [ 3 ], [  ] ];\n[ [ 4 ] ];\n" }
  })
}

test "a record with too many fields counts as closed where those begin" {
  forms = "record = [_; _]]\nrecord = [_] _)"
  expect translated("[1]]", "record(a: integer)", forms, "pari") == "[1]"
  expect translated("[1]\n]", "record(a: integer)", forms, "pari") == "0: expected only 1 field"
}
