// Printing only the fields that `--print` names.
import server/scenarios { CommandResult, run_command }
import ./main { setup_error, with_tool }

test "a field that can't be printed still counts for duplicates and keys" with scenarios {
  with_tool(() => {
    input = """
      \{'N': 11, 'P': (1 : 0 : 0)}
      \{'P': (-3, 0, 0), 'N': 22/2}
      \{'N': 11, 'P': (1 : 1 : 0)}
      """

    arguments = "-s 'record(N: integer, P: point)' -k N -u -p N -f sage -t pari"
    expect run_command(arguments, input: input) == CommandResult {
      exit_code: 4,
      stdout: "[11]\n[11]\n",
      stderr: """
        stdin:2: duplicate of stdin:1
        stdin:3: conflict with stdin:1: same N; different P

        """,
    }
  })
}

test "a second --print is refused, even if it names another field" with scenarios {
  with_tool(() => {
    arguments = "-s 'record(label: string, N: integer)' -f pari -t sage -p label --print N"
    expect run_command(arguments, input: "[\"11a1\", 11]\n")
      == setup_error("--print: it can only be given once (see --help)")
  })
}
