// Duplicates. Conflicts are in keys.tests, and batch.tests compares drawn tables with a model.
import server/scenarios { CommandResult, run_command, write_file }
import ./main { with_tool }

test "duplicates are found across dialects, and --unique drops them" with scenarios {
  with_tool(() => {
    write_file("p", "[(x + 1)^2, [1/2, 3]]\n[x^2 + 2*x + 1, [3, 1/2]]\n[1 + x*(2 + x), [2/4, 3]]")
    write_file("s", `{'P': (1 : 6 : 2), 'f': 2*x + x**2 + 1}`)
    arguments = "-s 'record(f: polynomial(x), P: point)' -t pari -f pari p -f sage s"
    first = "[x^2 + 2*x + 1, [1/2, 3]]\n"
    second = "[x^2 + 2*x + 1, [3, 1/2]]\n"
    stderr = "p:3: duplicate of p:1\ns:1: duplicate of p:1\n"
    expect run_command(arguments)
      == CommandResult { stdout: first + second + first + first, stderr }
    expect run_command("-u {arguments}") == CommandResult { stdout: first + second, stderr }
  })
}

test "strings are duplicates only if their characters are equal" with scenarios {
  with_tool(() => {
    input = "'11a1'\n'11A1'\n'11a1 '\n\"11a1\"\n"
    expect run_command("-s string -u -f sage -t sage", input: input) == CommandResult {
      stdout: "'11a1'\n'11A1'\n'11a1 '\n",
      stderr: "stdin:4: duplicate of stdin:1\n",
    }
  })
}
