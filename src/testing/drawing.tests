// Draws shapes, data and notations at random. It shares no code with the program, and works in
// small Ints.
import random { Rng }

pub fn one_of<T: Copy>(edit rng: Rng, choices: [T]) -> T { choices[rng.below(choices.size)] }
pub fn flip(edit rng: Rng) -> Bool { rng.below(2) == 0 }

pub type Kind =
  | integer
  | rational
  | polynomial(variables: List<Text>)
  | string
  | list(item: Kind, size: Int?)
  | unordered(item: Kind, size: Int?)
  | record(List<(Text, Kind)>)
  | matrix(cell: Kind, size: (Int, Int)?)
  | point

// Some names begin with others, and they come in any order.
fn some_names(edit rng: Rng) -> List<Text> {
  var names: List<Text> = ["x", "y", "xy", "x1", "T_0"]
  rng.shuffle(edit names)
  names[..1 + rng.below(3)]
}

pub fn draw_kind(edit rng: Rng, depth: Int) -> Kind {
  match rng.below(if depth == 0 { 3 } else { 12 }) {
    0 => :integer
    1 => :rational
    2 => :polynomial(some_names(edit rng))
    3 | 4 => :list(draw_part(edit rng, depth - 1), if flip(edit rng) { rng.below(4) } else { none })
    5 | 6 => :record(some_names(edit rng).map(name => (name, draw_part(edit rng, depth - 1))))
    7 => {
      size: (Int, Int)? = if flip(edit rng) { (1 + rng.below(3), 1 + rng.below(3)) } else { none }
      :matrix(draw_kind(edit rng, 0), size)
    }
    8 => :string
    9 | 10 =>
      :unordered(draw_part(edit rng, depth - 1), if flip(edit rng) { rng.below(4) } else { none })
    else => :point
  }
}

// At depth 0, `draw_kind` only gives what can be a matrix's cell.
fn draw_part(edit rng: Rng, depth: Int) -> Kind {
  if depth == 0 and rng.below(4) == 0 { :string } else { draw_kind(edit rng, depth) }
}

pub fn Kind.declaration(self) -> Text {
  match self {
    :integer => "integer"
    :rational => "rational"
    :polynomial(variables) => "polynomial({variables.join(", ")})"
    :string => "string"
    :list(item, none) => "list({item.declaration()})"
    :list(item, some(size)) => "list({item.declaration()}, {size})"
    :unordered(item, none) => "unordered({item.declaration()})"
    :unordered(item, some(size)) => "unordered({item.declaration()}, {size})"
    :record(fields) => {
      "record({fields.map(((name, kind)) => "{name}: {kind.declaration()}").join(", ")})"
    }
    :matrix(cell, none) => "matrix({cell.declaration()})"
    :matrix(cell, some((rows, columns))) => "matrix({cell.declaration()}, {rows}, {columns})"
    :point => "point"
  }
}

pub data Ratio { top: Int, bottom: Int }
pub data Summand { coefficient: Ratio, powers: List<(Text, Int)> }

// Each is drawn in its normal form, so `==` compares values.
pub type Datum =
  | number(Ratio)
  | polynomial(List<Summand>)
  | string(Text)
  | list(List<Datum>)
  | unordered(List<Datum>)
  | record(List<(Text, Datum)>)
  | matrix(List<List<Datum>>)
  | point([Ratio; 3])

fn whole(top: Int) -> Ratio { Ratio { top, bottom: 1 } }

fn draw_ratio(edit rng: Rng) -> Ratio {
  top = one_of(edit rng, [0, 1, -1, 2, -6, 35, -1001])
  bottom = one_of(edit rng, [1, 1, 2, 9, 77])
  Ratio { top: top / top.gcd(bottom), bottom: bottom / top.gcd(bottom) }
}

// Counting down in base 3 gives the exponents in the order that they're printed.
fn draw_summands(edit rng: Rng, variables: [Text]) -> List<Summand> {
  var summands = List<Summand>()
  count = Int(3).pow(variables.size)
  for code in reverse 0..count {
    coefficient = draw_ratio(edit rng)
    if coefficient.top == 0 or rng.below(count) >= 2 { continue }
    powers =
      List.filled_by(variables.size, at => (variables[at], code * Int(3).pow(at + 1) / count % 3))
    summands.push(Summand { coefficient, powers: powers.filter(power => power.1 > 0) })
  }

  summands
}

// Most of the pieces mean something outside a string, in some notation.
fn draw_string(edit rng: Rng) -> Text {
  pieces = `a A 7 \ \ " ' ! « » ] ) , ; # -- /* */ (* ~ T é ｡ 𝔽`.words().list() + [" "]
  List.filled_by(rng.below(5), _ => one_of(edit rng, pieces)).join("")
}

pub fn draw_datum(edit rng: Rng, kind: Kind) -> Datum {
  match kind {
    :integer => :number(whole(draw_ratio(edit rng).top))
    :rational => :number(draw_ratio(edit rng))
    :polynomial(variables) => :polynomial(draw_summands(edit rng, variables))
    :string => :string(draw_string(edit rng))
    :list(item, size) => :list(draw_data(edit rng, item, size else rng.below(4)))
    :unordered(item, size) => {
      items = draw_data(edit rng, item, size else rng.below(4))
      :unordered(items.sorted_by(each => sort_key(each, item)))
    }
    :record(fields) => :record(fields.map(((name, field)) => (name, draw_datum(edit rng, field))))
    :matrix(cell, size) => {
      (rows, columns) = (size else (rng.below(3), 1 + rng.below(3)))
      :matrix(List.filled_by(rows, _ => draw_data(edit rng, cell, columns)))
    }
    :point => :point(match rng.below(6) {
      0 => [whole(1), whole(0), whole(0)]
      1 => [whole(0), whole(1), whole(0)]
      2 => [draw_ratio(edit rng), whole(1), whole(0)]
      else => [draw_ratio(edit rng), draw_ratio(edit rng), whole(1)]
    })
  }
}

pub fn draw_data(edit rng: Rng, kind: Kind, count: Int) -> List<Datum> {
  List.filled_by(count, _ => draw_datum(edit rng, kind))
}

// A record's fields, each with its name.
pub type Row = List<(Text, Datum)>

// With only two values for each field, many rows are equal, or differ in just one of them.
pub fn draw_rows(edit rng: Rng, columns: [(Text, Kind)], count: Int) -> List<Row> {
  choices = columns.map(((name, field)) => (name, draw_data(edit rng, field, 2)))
  List.filled_by(count, _ => choices.map(each => (each.0, one_of(edit rng, each.1))))
}

pub fn records(rows: [Row]) -> List<Datum> { rows.map(row => Datum.record(row)) }

// Every bottom that's drawn divides 1386.
fn Ratio.scaled(self) -> Int { @top * 1386 / @bottom }

// Has a 1 before each part and a 0 at the end, so that a prefix comes first.
fn in_turn(parts: [List<Int>]) -> List<Int> { parts.flat_map(part => [1] + part) + [0] }

// Spells a datum in numbers, which sort as an unordered list's items should.
fn sort_key(datum: Datum, kind: Kind) -> List<Int> {
  match (datum, kind) {
    (:number(ratio), _) => [ratio.scaled()]
    (:string(string), _) => string.chars.map(char => Int(char)) + [-1]
    (:point(at), _) => at.map(each => each.scaled())
    (:polynomial(summands), :polynomial(variables)) => in_turn(summands.map(each => {
      exponents = variables.map(name => Map.of_pairs(each.powers).get(name) else 0)
      exponents + [each.coefficient.scaled()]
    }))
    (:list(items) | :unordered(items), :list(item, _) | :unordered(item, _)) => {
      in_turn(items.map(each => sort_key(each, item)))
    }
    (:record(fields), :record(kinds)) => {
      in_turn(List.filled_by(fields.size, at => sort_key(fields[at].1, kinds[at].1)))
    }
    (:matrix(rows), :matrix(cell, _)) => {
      in_turn(rows.map(row => in_turn(row.map(each => sort_key(each, cell)))))
    }
    else => panic("the datum was drawn for this kind")
  }
}

pub data Brackets { open: Text, separator: Text, close: Text }

pub fn Brackets.around(self, items: [Text]) -> Text { "{@open}{items.join(@separator)}{@close}" }

// Where there are several spellings, the first is the one that's printed.
pub data Notation {
  quotes: List<(Char, Char)>,
  lists: List<Brackets>,
  record: Brackets,
  assign: Text?,
  matrix: Brackets,
  row_separator: Text,
  infinity: Text?,
  affine: Brackets?,
  projective: Brackets,
  times: Text,
  divide: Text,
  powers: List<Text>,
  comments: List<(Text, Text?)>,
  end: Text?,
  continuation: Text?,
  trailing: Text?,
}

pub const empty_matrix = "nothing()"

fn draw_brackets(edit rng: Rng) -> Brackets {
  pairs = [
    ("[", "]"),
    ("\{ ", " }"),
    ("(", ")"),
    ("<", ">"),
    ("<|", "|>"),
    ("[* ", " *]"),
    ("⟨", "⟩"),
    ("make_one(", ")"),
    ("begin ", " .end"),
  ]
  (open, close) = one_of(edit rng, pairs)
  Brackets { open, separator: one_of(edit rng, [", ", ",", "; ", " : ", " | ", " -> "]), close }
}

// The second form, if there is one, may be the first with something more at its end.
fn draw_lists(edit rng: Rng) -> List<Brackets> {
  first = draw_brackets(edit rng)
  match rng.below(3) {
    0 => [first]
    1 => [first, draw_brackets(edit rng)]
    else => [first, Brackets { ..first, close: first.close + one_of(edit rng, ["'", " @column"]) }]
  }
}

fn maybe(edit rng: Rng, choices: [Str]) -> Text? {
  if flip(edit rng) { one_of(edit rng, choices) } else { none }
}

// Draws a notation whose symbols can all be told apart.
pub fn draw_notation(edit rng: Rng) -> Notation {
  row = draw_brackets(edit rng)
  is_nested = flip(edit rng)
  powers: List<List<Text>> = [["^"], ["**", "^"], [" ^^ "]]
  comments: List<(Text, Text?)> = [
    ("#", none),
    ("--", none),
    ("/*", "*/"),
    ("(*", "*)"),
    ("#=", "=#"),
    ("T", none),  // The name T_0 begins with this word.
  ]
  Notation {
    quotes: rng.sample([('"', '"'), ('`', '`'), ('!', '!'), ('«', '»')], 1 + rng.below(2)),
    lists: draw_lists(edit rng),
    record: draw_brackets(edit rng),
    assign: maybe(edit rng, [" := ", "=", ": ", " -> "]),
    matrix: if is_nested {
      Brackets { ..row, open: "M[{row.open}", close: "{row.close}]" }
    } else {
      row
    },
    row_separator: if is_nested { "{row.close}{row.separator}{row.open}" } else { " & " },
    infinity: maybe(edit rng, ["O", "[0]"]),
    affine: if flip(edit rng) { draw_brackets(edit rng) } else { none },
    projective: draw_brackets(edit rng),
    times: one_of(edit rng, ["*", " * ", "·", " "]),
    divide: one_of(edit rng, ["/", "//", " ÷ "]),
    powers: one_of(edit rng, powers),
    comments: comments.filter(_ => flip(edit rng)),
    end: maybe(edit rng, [";", ".", "$$"]),
    continuation: maybe(edit rng, ["\\", "~"]),
    trailing: maybe(edit rng, [",", ",", ";", ":"]),
  }
}

pub fn Notation.description(self) -> Text {
  var lines = @lists.map(form => "list = {form.around(["_", "_"])}")
  for (open, close) in @quotes { lines.push("string = {open}_{close}") }
  field: Text = if @assign is some(assign) { "NAME{assign}_" } else { "_" }
  lines.push("record = {@record.around([field, field])}")
  lines.push("matrix = {empty_matrix}")
  lines.push("matrix = {@matrix.around(["_", "_{@row_separator}_", "_"])}")
  if @infinity is some(mark) { lines.push("point = {mark}") }
  if @affine is some(form) { lines.push("point = {form.around(["_", "_"])}") }
  lines.push("point = {@projective.around(["_", "_", "_"])}")

  // The usual operators are left to the defaults.
  if @times != "*" { lines.push("times = _{@times}_") }
  if @divide != "/" { lines.push("divide = _{@divide}_") }
  if @powers != ["^"] { lines.append(@powers.map(power => "power = _{power}_")) }
  for (open, close) in @comments { lines.push("comment = {open} _ {close else ""}") }
  if @end is some(end) { lines.push("end = {end}") }
  if @continuation is some(symbol) { lines.push("continuation = {symbol}") }
  if @trailing is some(symbol) { lines.push("trailing = {symbol}") }
  lines.join("\n")
}
