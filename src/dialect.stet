// A notation, and the description that it's read from. README.md gives that format.
part lookups

import ./characters
import ./forms { MatrixForm, PointForm, Quotes, RecordForm, Series }
import ./template { Mark, Template }

// Any of a kind's forms is read, and the first one that fits a value is printed.
pub type Dialect {
  pub readonly strings: List<Quotes> = [],
  pub readonly lists: List<Series> = [],
  pub readonly records: List<RecordForm> = [],
  pub readonly matrices: List<MatrixForm> = [],
  pub readonly points: List<PointForm> = [],
  // Each operator has at least one spelling. A blank one means factors that stand side by side.
  pub readonly times: List<Mark> = [],
  pub readonly divide: List<Mark> = [],
  pub readonly power: List<Mark> = [],
  // The longest opening comes first, so that `#=` isn't taken for `#`.
  pub readonly comments: List<Comment> = [],
  // What ends an entry. If it's none, the end of the line does.
  pub readonly end: Mark? = none,
  // What joins a line to the next one, even in the middle of a number.
  pub readonly continuation: Text? = none,
  // The last comma: a symbol that may follow the last item too, wherever it separates items.
  pub readonly trailing: Text? = none,
  // No variable is printed under a name in either list, and no field under a keyword.
  pub readonly reserved: List<Text> = [],
  pub readonly keywords: List<Text> = [],

  // All of the above is what the description says. This is worked out from it, for the reader.
  pub readonly lookups: Lookups = Lookups {},
}

pub fn Dialect.bars_field(self, name: Str) -> Bool {
  claim result == any word in @keywords { word == name or (word == "_" and name.has('_')) }

  is_listed(name, @keywords)
}

pub fn Dialect.bars_variable(self, name: Str) -> Bool {
  claim result
    == any word in @reserved + @keywords { word == name or (word == "_" and name.has('_')) }

  is_listed(name, @reserved) or @bars_field(name)
}

// A lone `_` stands for every name with an underscore.
fn is_listed(name: Str, words: [Text]) -> Bool {
  words.has(name) or (name.has('_') and words.has("_"))
}

// With no `close`, it runs to the end of the line.
pub data Comment { open: Text, close: Text? }

pub data BadDescription { line: Int, message: Text }

table Key      | hint: Str {
  list         | "an example with two items, such as [_, _]"
  record       | "an example with two fields, such as rec(NAME := _, NAME := _) or [_, _]"
  matrix       | "an example such as [_, _; _, _], or of one row, one cell or none"
  point        | "an example such as (_ : _ : _) or [_, _], or the point at infinity"
  string       | "one character on each side of _, such as '_', and no backslash or control to close it"
  times        | "a symbol between two operands, such as _*_, or else _ _"
  divide       | "a symbol between two operands, such as _/_"
  power        | "a symbol between two operands, such as _^_"
  comment      | "an example such as # _ or /* _ */"
  end          | "one symbol, such as ;, and only one line"
  continuation | "one symbol, such as \\, and only one line"
  trailing     | "one symbol, such as a comma, and only one line"
  reserved     | "one or more names, such as E I Pi, or _ for all that have an underscore"
  keywords     | "one or more names, such as if end, or _ for all that have an underscore"
}

data Setting { line: Int, key: Key, example: Text }

pub fn parse(description: Str) -> Dialect {
  settings = parse_settings(description)
  var dialect = Dialect {}
  for setting in settings {
    if dialect.apply(setting) is none {
      fail setting.problem("{setting.key.name} needs {setting.key.hint}")
    }
  }

  if dialect.times.is_empty() { dialect.times.push(Mark("*")) }
  if dialect.divide.is_empty() { dialect.divide.push(Mark("/")) }
  if dialect.power.is_empty() { dialect.power.push(Mark("^")) }
  dialect.comments.sort_by(comment => -comment.open.size)
  if dialect.trailing is some(symbol) { dialect.allow_last(Mark(symbol)) }
  for setting in settings { dialect.check_for_clashes(setting) }
  dialect.lookups = Lookups.of(dialect)
  dialect
}

fn Dialect.allow_last(edit self, comma: Mark) {
  for edit form in @lists { form.allow_last(comma) }
  for edit form in @records { form.series.allow_last(comma) }
  for edit form in @matrices { form.allow_last(comma) }
  for edit form in @points { form.allow_last(comma) }
}

fn parse_settings(description: Str) -> List<Setting> {
  var settings = List<Setting>()
  for index, text in description.lines() {
    line = index + 1
    if text.is_blank() or text.trim().starts_with("#") { continue }
    (word, some(value)) = text.cut('=')
      else fail BadDescription { line, message: "expected KEY = EXAMPLE" }

    key = Key.from_name(word.trim()) else {
      known = Key.all.map(each => each.name).join(", ")
      fail BadDescription { line, message: "the key has to be one of {known}" }
    }

    // It would pass for part of a mark, and be printed with the data.
    example = value.trim()
    if example.contains(" #") or example.contains("\t#") {
      fail BadDescription { line, message: "a remark needs a line of its own" }
    }

    settings.push(Setting { line, key, example })
  }

  settings
}

fn Setting.problem(self, message: Str) -> BadDescription { BadDescription { line: @line, message } }

// Returns none if the example doesn't suit its key.
fn Dialect.apply(edit self, setting: Setting) -> ()? {
  example = Template(setting.example)
  match setting.key {
    :list => @lists.push(try forms.list_form(example))
    :record => @records.push(try forms.record_form(example))
    :matrix => @matrices.push(try forms.matrix_form(example))
    :point => @points.push(try forms.point_form(example))
    :string => @strings.push(try forms.string_form(setting.example))
    :times => @times.push(try operator_in(example, may_be_blank: true))
    :divide => @divide.push(try operator_in(example))
    :power => @power.push(try operator_in(example))
    :comment => @comments.push(try comment_in(example))
    :reserved => @reserved.append(try names_in(setting.example))
    :keywords => @keywords.append(try names_in(setting.example))
    :end if @end is none => @end = try symbol_in(example)
    :continuation if @continuation is none => @continuation = (try symbol_in(example)).text
    :trailing if @trailing is none => @trailing = (try symbol_in(example)).text
    :end | :continuation | :trailing => return none
  }

  some(())
}

fn operator_in(example: Template, may_be_blank: Bool = false) -> Mark? {
  [before, operator, after] = example.marks else return none
  if example.has_names() or not before.is_blank() or not after.is_blank() { return none }
  is_allowed = if operator.is_blank() { may_be_blank } else { is_symbol(operator.text.trim()) }
  if is_allowed { operator } else { none }
}

fn comment_in(example: Template) -> Comment? {
  [open, close] = example.marks else return none
  if example.has_names() or open.is_blank() { return none }
  Comment { open: open.text.trim(), close: if close.is_blank() { none } else { close.text.trim() } }
}

fn symbol_in(example: Template) -> Mark? {
  [mark] = example.marks else return none
  if is_symbol(mark.text) { mark } else { none }
}

fn names_in(example: Str) -> List<Text>? {
  words: List<Text> = example.words().map(word => copy word)
  if words.is_empty() or words.any(word => word != "_" and not is_name(word)) { return none }
  words
}

fn is_name(word: Str) -> Bool {
  word.get(0) is some(first)
    and first.is_letter()
    and word.skip(0, characters.word_bytes) == word.size
}

// Signs and parentheses mean the same in every dialect's arithmetic, so no symbol can have them.
fn is_symbol(text: Str) -> Bool {
  not text.is_empty()
    and text.bytes.all(c => not (characters.starts_operand(c) or c.is_space() or c == ')'))
}

// Refuses a setting under which data could be misread without any error, as `1//2` would be if
// `//` began a comment too.
fn Dialect.check_for_clashes(self, setting: Setting) {
  if setting.key is :reserved | :keywords { return }
  Template { holes, marks } = Template(setting.example)
  if setting.key is :comment { return @check_comment(marks[0], setting) }
  for comment in @comments {
    if setting.example.contains(comment.open) {
      fail setting.problem("`{comment.open}` would begin a comment")
    }
  }

  // The operators are checked at the continuation's own line, since a default has none.
  @check_joins_no_lines(if setting.key is :continuation { @operators() } else { marks }, setting)
  match setting.key {
    :times | :divide | :power => if @operators().count(each => each.tokens == marks[1].tokens) > 1 {
      fail setting.problem("{marks[1].quoted()} is already an operator")
    }
    :list | :record | :matrix | :point => for index, hole in holes {
      if hole is :value { @check_ends_arithmetic(marks[index + 1], setting) }
    }
    :end | :trailing => @check_ends_arithmetic(marks[0], setting)
    :string | :comment | :continuation | :reserved | :keywords => {}
  }
}

fn Dialect.operators(self) -> List<Mark> { @times + @divide + @power }

// A comment's opening can't be a number, a sign, a parenthesis, part of an operator or another's.
fn Dialect.check_comment(self, open: Mark, setting: Setting) {
  symbol = open.text.trim()
  is_arithmetic = symbol[0].is_digit()
    or symbol is "+" | "-" | "(" | ")"
    or @operators().any(operator => operator.text.contains(symbol))

  if is_arithmetic {
    fail setting.problem("{open.quoted()} would begin a comment")
  }

  alike = @comments.filter(comment => comment.open == symbol)
  if alike.any(comment => comment != alike[0]) {
    fail setting.problem("{open.quoted()} begins two kinds of comment")
  }
}

// At the end of a line, such a mark would vanish, and the numbers around it would run together.
fn Dialect.check_joins_no_lines(self, marks: [Mark], setting: Setting) {
  symbol = @continuation else return
  if marks.first_where(mark => mark.text.trim().ends_with(symbol)) is some(mark) {
    fail setting.problem("{mark.quoted()} would continue a line")
  }
}

// A mark that follows a value mustn't look like more of that value.
fn Dialect.check_ends_arithmetic(self, mark: Mark, setting: Setting) {
  for operator in @operators() + [Mark("+"), Mark("-")] {
    rest = mark.text.trim().strip_prefix(operator.text.trim()) else continue

    // A sign never begins a factor that stands beside another, so `->` suits a dialect like that.
    if operator.is_blank() and rest[0] is '+' | '-' { continue }
    if rest.is_blank() or characters.starts_operand(rest.trim()[0]) {
      fail setting.problem("{mark.quoted()} would be read as arithmetic")
    }
  }
}

const built_in_files: [(Str, Str)] = embed "../dialects/"

// Returns one of the dialects that come with the program.
pub fn built_in(name: Str) -> Dialect? {
  (_, description) = try built_in_files.first_where(file => file.0 == "{name}.dialect")
  parse(description) catch e { panic("line {e.line} of a built-in dialect is wrong") }
}
