// Tests the command line, the files and the exit codes. The helpers here let other tests run the
// whole command too.
import server/scenarios { CommandResult, run_command, start_command, write_file }

// Runs the scene on a simulated machine, where `run_command` calls the real main.
pub fn with_tool(scene: fn()) {
  files = [
    ("a.gp", "\\\\ Two curves\n[0, -1, 1, -10, -20]\n\n[2/4, 2^70] /* large */\n"),
    ("b.m", "\u{feff}[* 1,\r\n  12\\\r\n  34 *]; [];  // two on a line\r\n"),
    ("mine", "list = <_; _>\ndivide = _//_\n"),
  ]
  scenarios.run(main, autostart: false, files: files.map(x => (x.0, x.1.bytes)), scene)
}

pub fn setup_error(message: Str) -> CommandResult {
  CommandResult { exit_code: 2, stderr: "mathtrans: {message}\n" }
}

pub fn barred(role: Str, name: Str) -> CommandResult {
  setup_error("the output's dialect doesn't allow a {role} called {name}")
}

// Each reason begins with its file, line and column. `findings` is what's reported before them.
pub fn rejected(reasons: [Str], findings: Str = "") -> CommandResult {
  count = if reasons.size == 1 { "1 entry" } else { "{reasons.size} entries" }
  summary = "mathtrans: rejected {count}, so nothing was printed"
  CommandResult { exit_code: 1, stderr: "{findings}{reasons.join("\n")}\n{summary}\n" }
}

const misplaced = "put --from DIALECT before the files that are written in it"

test "files in different dialects become one table" with scenarios {
  with_tool(() => {
    expect run_command("-s 'list(rational)' --to mine --from pari a.gp --from magma b.m")
      == CommandResult {
        stdout: "<0; -1; 1; -10; -20>\n<1//2; 1180591620717411303424>\n<1; 1234>\n<>\n",
      }
  })
}

test "standard input is read if there's no file, or for a dash" with scenarios {
  with_tool(() => {
    arguments = "-s 'list(rational)' -t gap -f mine {each("", "-")}"
    expect run_command(arguments, input: "<6//4>") == CommandResult { stdout: "[ 3/2 ];\n" }
    expect run_command(arguments, input: " \n") == CommandResult {}
  })
}

test "a table that's piped in isn't ignored when another --from follows" with scenarios {
  with_tool(() => {
    expect run_command("-s 'list(rational)' -t gap -f sage -f pari a.gp", input: "[5]")
      == setup_error(misplaced)
  })
}

test "in any order of options and files, each --from reads a table" with scenarios {
  words = List.filled_by(each(0..=4), _ => each("-f pari", "-f swapped", "file"))

  // What each --from should print for its files, which hold 8/2.
  var dialects = List<Str>(), outputs = List<Text>()
  for word in words {
    if word != "file" {
      dialects.push(word)
      outputs.push("")
    } else if dialects.last() is some(latest) {
      outputs[outputs.size - 1].add(if latest == "-f pari" { "4\n" } else { "16\n" })
    }
  }

  expected = if words.is_empty() or words[0] == "file" {
    setup_error(misplaced)
  } else if words.size == 1 {
    CommandResult { stdout: "5\n" }
  } else if outputs.has("") {
    setup_error(misplaced)
  } else {
    CommandResult { stdout: outputs.join("") }
  }

  with_tool(() => {
    write_file("swapped", "times = _/_\ndivide = _*_")
    write_file("file", "8/2")
    result = run_command("-s integer -t pari {words.join(" ")}", input: "5")
    expect result.exit_code == expected.exit_code and result.stdout == expected.stdout
  })
}

test "a mistake in the setup exits with 2" with scenarios {
  with_tool(() => {
    write_file("bad", "\nlist = [_ - _]")
    write_file("latin", [0xe9])
    expect run_command("-s 'polynomial(x, x)' -t gap -f gap")
      == setup_error("--shape:1:15: x is declared twice")
    expect run_command("-s integer -t maple -f gap")
      == setup_error("maple is neither a built-in dialect nor a file")
    expect run_command("-s integer -t gap -f bad")
      == setup_error("bad:2: `-` would be read as arithmetic")
    expect run_command("-s integer -t gap -f gap x") == setup_error("x: no such file or folder")
    expect run_command("-s integer -t gap -f gap latin") == setup_error("latin isn't UTF-8")
    for inputs in ["", "a.gp", "a.gp -f pari", "-f pari a.gp -f magma"] {
      expect run_command("-s integer -t gap {inputs}") == setup_error(misplaced)
    }

    expect run_command("-s integer -t gap -f gap --uniq").exit_code == 2
    expect run_command("--help").stdout.contains("usage")
  })
}

test "lines that end with CR alone aren't taken for one line" with scenarios {
  with_tool(() => {
    write_file("mac", each("# Two entries\r1\r2\r", "1\r-2\r"))
    expect run_command("-s integer -t pari -f sage mac")
      == setup_error("mac has lines that end with CR alone")

    expect run_command("-s integer -t pari -f sage", input: "1\r\r\n\r-2\r")
      == CommandResult { stdout: "1\n-2\n" }
  })
}

test "a reader that goes away ends the tool with 141" with scenarios {
  with_tool(() => {
    process = start_command("-s 'list(rational)' -t gap -f pari a.gp")
    process.close_output()
    expect process.wait_for_exit(1m) == 141
  })
}
