// Writes drawn data as a careless person might: nothing reduced or sorted, and spaced in any way.
import random { Rng }
import ./drawing { Brackets, Datum, Kind, Notation, Ratio, Summand, flip, one_of }
import ./model

type Contributor { rng: Rng, style: read Notation, may_break_lines: Bool }

fn Contributor.gap(edit self) -> Text {
  var gaps: List<Text> = ["", "", "", " \t"]
  if @may_break_lines { gaps.append(["\n", "\r\n  "]) }
  if @style.continuation is some(symbol) { gaps.push(" {symbol}\n ") }
  for (open, close) in @style.comments {
    if close is some(mark) { gaps.push(" {open} 7, 8 {mark} ") }
    if close is none and @may_break_lines { gaps.push(" {open} 7, 8\n") }
  }

  one_of(edit @rng, gaps)
}

fn Contributor.joined(edit self, items: [Text], separator: Str) -> Text {
  items.join("{@gap()}{separator}{@gap()}")
}

fn Contributor.last_comma(edit self, form: Brackets) -> Text {
  is_allowed = @style.trailing is some(symbol) and form.separator.trim() == symbol
  if is_allowed and flip(edit @rng) { @gap() + form.separator } else { "" }
}

fn Contributor.bracketed(edit self, form: Brackets, items: [Text]) -> Text {
  last = if items.is_empty() { "" } else { @last_comma(form) }
  form.around([@gap() + @joined(items, form.separator) + last + @gap()])
}

// Sometimes continues a number or a name on the next line, between any two of its characters.
fn Contributor.wrapped(edit self, token: Str) -> Text {
  symbol = @style.continuation else return token
  if token.size == 1 or flip(edit @rng) { return token }
  at = 1 + @rng.below(token.size - 1)
  "{token[..at]}{symbol}\n{token[at..]}"
}

fn Contributor.ratio(edit self, ratio: Ratio) -> Text {
  scale = one_of(edit @rng, [1, -1, 6, -35])
  parts = [ratio.top, ratio.bottom].map(part => @wrapped("{part * scale}"))
  @joined(parts, @style.divide)
}

fn Contributor.summand(edit self, summand: Summand) -> Text {
  var factors: List<Text> = ["({@ratio(summand.coefficient)})"]
  for (name, exponent) in summand.powers {
    if flip(edit @rng) {
      factors.grow_by(exponent, @wrapped(name))
    } else {
      factors.push(@joined([name, "{exponent}"], one_of(edit @rng, @style.powers)))
    }
  }

  @rng.shuffle(edit factors)
  @joined(factors, @style.times)
}

fn Contributor.string(edit self, string: Str) -> Text {
  (open, close) = one_of(edit @rng, @style.quotes)
  var text = "{open}"
  for piece in model.escaped(string, close) + ["{close}"] {
    if @style.continuation is some(symbol) and @rng.below(4) == 0 {
      text.add(symbol + one_of(edit @rng, ["\n", "\r\n"]))
    }

    text.add(piece)
  }

  text
}

fn Contributor.point(edit self, at: [Ratio; 3]) -> Text {
  if flip(edit @rng) {
    if @style.infinity is some(mark) and at.map(each => each.top) == [0, 1, 0] { return mark }
    if @style.affine is some(form) and at[2].top == 1 {
      return @bracketed(form, at[..2].map(each => @ratio(each)))
    }
  }

  (top, bottom) = one_of(edit @rng, [(1, 1), (-2, 3), (77, 1)])
  scaled = at.map(each => Ratio { top: each.top * top, bottom: each.bottom * bottom })
  coordinates = scaled.map(each => @ratio(each))
  @bracketed(@style.projective, coordinates)
}

fn Contributor.datum(edit self, datum: Datum) -> Text {
  match datum {
    :number(ratio) => @ratio(ratio)
    :polynomial(summands) => {
      var terms = summands.map(each => @summand(each))
      terms.push("3 - 3")
      @rng.shuffle(edit terms)
      @joined(terms, " + ")
    }
    :string(string) => @string(string)
    :list(items) => @bracketed(one_of(edit @rng, @style.lists), items.map(item => @datum(item)))
    :unordered(items) => {
      var shuffled = copy items
      @rng.shuffle(edit shuffled)
      @datum(:list(shuffled))
    }
    :record(fields) => {
      var values = fields.map(((name, field)) => {
        if @style.assign is some(assign) {
          @joined([@wrapped(name), @datum(field)], assign)
        } else {
          @datum(field)
        }
      })

      if @style.assign is not none { @rng.shuffle(edit values) }
      @bracketed(@style.record, values)
    }
    :matrix([]) => drawing.empty_matrix
    :matrix(rows) => {
      form = @style.matrix
      lines =
        rows.map(row => @joined(row.map(cell => @datum(cell)), form.separator) + @last_comma(form))
      form.around([@gap() + @joined(lines, @style.row_separator) + @gap()])
    }
    :point(at) => @point(at)
  }
}

// A table's text, and the line on which each entry begins.
pub data Submission { text: Text, lines: List<Int> }

pub fn submitted(seed: u64, entries: [Datum], kind: Kind, style: Notation) -> Submission {
  is_bare = style.end is none and kind is :integer | :rational | :polynomial(_)
  var author = Contributor { rng: random.new(seed), style, may_break_lines: not is_bare }
  var text = "", lines = List<Int>()
  for datum in entries {
    text.add(author.gap())
    lines.push(1 + text.count("\n"))
    text.add(author.datum(datum))
    text.add(if style.end is some(end) { "{author.gap()}{end} " } else { "\n" })
  }

  Submission { text, lines }
}
