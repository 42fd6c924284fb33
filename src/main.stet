// The command line, and all of the program's input and output.
import cli
import io
import system
import ./batch { BarredName, Batch, Source }
import ./dialect { Dialect }
import ./field_list { BadList }
import ./shape { Shape }

// Translates tables of exact mathematical data from one notation to another, and finds duplicates:
// mathtrans --shape 'list(rational)' --to gap --from pari a.txt --from sage b.txt
// A DIALECT is gap, magma, mathematica, pari, sage, or a file that describes one.
data Options {
  shape: Text,          // what each entry is, such as 'list(polynomial(x), 3)'
  to: cli.File,         // the dialect to print
  unique: Bool,         // print only the first of equal entries
  keys: List<Text>,     // fields that together identify a row, such as N,a
  printed: AtMostOnce,  // print only these fields, in this order, such as label,a
  inputs: List<Input>,
}

// An optional would quietly keep the last value, as the other options do.
type AtMostOnce = List<Text> where it.size <= 1, "it can only be given once"

type Input =
  | dialect(cli.File)  // the dialect of the files that follow, or of standard input
  | file(cli.FileOrDash)

Options is cli.Cli {
  shape as "-s --shape SHAPE",
  to as "-t --to DIALECT",
  unique as "-u --unique",
  keys as "-k --key FIELDS",
  printed as "-p --print FIELDS"
}

Input is cli.Cli { dialect as "-f --from DIALECT", file as "FILE" }

// A mistake in how the command was set up, as opposed to one in the data.
type SetupError { message: Text }

fn load_shape(text: Str) -> Shape {
  shape.parse(text) catch e {
    fail SetupError { message: "--shape:{e.line}:{e.column}: {e.message}" }
  }
}

fn load_dialect(name: cli.File) -> Dialect {
  if dialect.built_in(name.text()) is some(found) { return found }
  description = read_text(name.path()) catch io.Error { reason: :missing, .. } {
    fail SetupError { message: "{name.text()} is neither a built-in dialect nor a file" }
  }

  dialect.parse(description) catch e {
    fail SetupError { message: "{name.text()}:{e.line}: {e.message}" }
  }
}

// Reads standard input if there's no path.
fn read_text(path: Path?) -> Text {
  reader = io.reader_or_stdin(path)
  name = reader.name
  text = reader.read_all().into_text() else fail SetupError { message: "{name} isn't UTF-8" }

  // Its lines would be read as one, so a comment could hide them all.
  if text.lines().any(line => line.trim().has('\r')) {
    fail SetupError { message: "{name} has lines that end with CR alone" }
  }

  text.trim_prefix("\u{feff}")
}

// A file and the dialect that it's written in. With no file, it's standard input.
type Table { dialect: Dialect, file: cli.File? }

fn tables_in(inputs: [Input]) -> List<Table> {
  if inputs is [:dialect(name)] { return [Table { dialect: load_dialect(name), file: none }] }

  misplaced = SetupError { message: "put --from DIALECT before the files that are written in it" }
  if inputs.is_empty() { fail misplaced }
  var tables = List<Table>(), current: Dialect? = none
  for index, input in inputs {
    match input {
      :dialect(name) => {
        if inputs.get(index + 1) is not some(:file(_)) { fail misplaced }
        current = load_dialect(name)
      }
      :file(file) => tables.push(Table { dialect: current else fail misplaced, file: file.file() })
    }
  }

  tables
}

// Whatever followed such a variable would be skipped without a word.
fn check_hides_no_variable(notation: Dialect, expected: Shape) {
  if notation.comments.first_where(each => expected.variables().has(each.open)) is some(comment) {
    fail SetupError { message: "the variable {comment.open} would begin a comment" }
  }
}

fn translate(options: Options) -> Batch {
  expected = load_shape(options.shape)
  target = load_dialect(options.to)
  var batch = Batch(expected, target, options.keys, options.printed.first()) catch e {
    message = match e {
      BarredName(barred) =>
        "the output's dialect doesn't allow a {barred.role.name} called {barred.name}"
      BadList(list) => "--{list.option.name}: {list.message}"
    }

    fail SetupError { message }
  }

  for each in tables_in(options.inputs) {
    check_hides_no_variable(each.dialect, batch.translation.shape)
    text = read_text(each.file?.path())
    batch.add_table(Source { name: each.file?.text() else "stdin", text, dialect: each.dialect })
  }

  batch
}

fn report_error(exit_code: u8, message: Str) -> u8 {
  io.report(exit_code, "mathtrans: {system.unquoted_line(message)}")
}

// Returns false if any were lost, which `Log.line` wouldn't tell.
fn log_each(messages: [Text]) -> Bool {
  claim Stderr.write.calls.size == messages.size
  claim before Stderr.write(line) {
    line == system.unquoted_line(messages[Stderr.write.calls.size]).unquoted().bytes + ['\n']
  }

  claim result == every call in Stderr.write.calls { call.result is :done }

  var is_whole = true
  for message in messages {
    line = system.unquoted_line(message).unquoted() + "\n"
    if Stderr.write(line) is not :done { is_whole = false }
  }

  is_whole
}

// Returns the exit code.
fn print_results(batch: Batch, drops_duplicates: Bool) -> u8 {
  claim if result is 0 | 4 {
    io.printed() == batch.catalog.text_up_to(batch.catalog.entries.size, drops_duplicates)
  }

  claim if result == 0 { not batch.catalog.has_different_entries_with_one_key() }
  claim if result == 4 { batch.catalog.has_different_entries_with_one_key() }

  // A report that was lost can't pass for one that found no duplicates.
  claim if result is 0 | 4 {
    Stderr.write.calls.size == batch.catalog.report().messages.size
      and every call in Stderr.write.calls { call.result is :done }
  }

  claim any log_each(messages) returned _ { messages == batch.catalog.report().messages }
  claim (result == 1) == (batch.rejections.size > 0)
  claim if batch.rejections.size > 0 {
    io.printed() == "" and any log_each(messages) returned _ { messages == batch.rejections }
  }

  report = batch.catalog.report()
  is_report_whole = log_each(report.messages)
  output = batch.output(drops_duplicates) else {
    _ = log_each(batch.rejections)  // The exit code tells of them in any case.
    count = batch.rejections.size.with_noun("entry", "entries")
    return report_error(1, "rejected {count}, so nothing was printed")
  }

  io.with_stdout(add => add(output)) catch e {
    return report_error(3, "the output is incomplete: {e.text()}")
  }

  if not is_report_whole {
    return report_error(3, "the report of duplicates is incomplete")
  }

  if report.has_conflict { 4 } else { 0 }
}

// std/cli would say of any list that it can be repeated, which `--print` can't.
fn print_help(lines: [LogLine]) {
  for line in lines {
    text = line.unquoted()
    Console.print(
      if text.contains("--print") { text.trim_suffix(" (can be repeated)") } else { text }
    )
  }
}

fn main() -> u8 {
  options = cli.read<Options>("mathtrans", prints_help: false) catch e {
    if e.reason is not :help { return cli.report(e) }
    print_help(e.help)
    return 0
  }

  batch = translate(options) catch e {
    return match e {
      SetupError(mistake) => report_error(2, mistake.message)
      io.Error(reason) => report_error(2, reason.unquoted())
    }
  }

  print_results(batch, drops_duplicates: options.unique)
}
