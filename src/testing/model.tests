// A plain model of what the program prints and reports for drawn data. It shares no code with it.
import ./drawing { Datum, Notation, Ratio, Row, Summand }

fn printed_ratio(ratio: Ratio, style: Notation) -> Text {
  if ratio.bottom == 1 { "{ratio.top}" } else { "{ratio.top}{style.divide}{ratio.bottom}" }
}

fn printed_summand(summand: Summand, style: Notation) -> Text {
  magnitude = Ratio { ..summand.coefficient, top: summand.coefficient.top.abs() }
  var factors: List<Text> = summand.powers.map(((name, exponent)) => {
    if exponent == 1 { name } else { "{name}{style.powers[0]}{exponent}" }
  })

  if factors.is_empty() or magnitude.top != magnitude.bottom {
    factors.insert(0, printed_ratio(magnitude, style))
  }

  (if summand.coefficient.top < 0 { "-" } else { "" }) + factors.join(style.times)
}

// Returns each character as it's written between quotes.
pub fn escaped(string: Str, close: Char) -> List<Text> {
  string.chars.map(char => if char == '\\' or char == close { "\\{char}" } else { "{char}" })
}

pub fn printed(datum: Datum, style: Notation) -> Text {
  match datum {
    :number(ratio) => printed_ratio(ratio, style)
    :polynomial([]) => "0"
    :polynomial(summands) => {
      summands.map(each => printed_summand(each, style)).join(" + ").replace("+ -", "- ")
    }
    :string(string) => {
      (open, close) = style.quotes[0]
      "{open}{escaped(string, close).join("")}{close}"
    }
    :list(items) | :unordered(items) =>
      style.lists[0].around(items.map(item => printed(item, style)))
    :record(fields) => style.record.around(fields.map(((name, field)) => {
      if style.assign is some(assign) {
        name + assign + printed(field, style)
      } else {
        printed(field, style)
      }
    }))
    :matrix([]) => drawing.empty_matrix
    :matrix(rows) => {
      lines = rows.map(row => row.map(cell => printed(cell, style)).join(style.matrix.separator))
      style.matrix.around([lines.join(style.row_separator)])
    }
    :point(at) => {
      coordinates = at.map(each => printed_ratio(each, style))
      if style.infinity is some(mark) and coordinates == ["0", "1", "0"] { return mark }
      if style.affine is some(form) and at[2].top == 1 { return form.around(coordinates[..2]) }
      style.projective.around(coordinates)
    }
  }
}

pub fn printed_table(entries: [Datum], style: Notation) -> Text {
  entries.map(datum => "{printed(datum, style)}{style.end else ""}\n").join("")
}

// Compares each row with every one before it, as the rule is worded.
pub fn report(rows: [Row], places: [Text], keys: [List<Text>]) -> List<Text> {
  var messages = List<Text>()
  for index, row in rows {
    if rows[..index].find(row) is some(first) {
      messages.push("{places[index]}: duplicate of {places[first]}")
      continue
    }

    for key in keys {
      wanted = row.filter(field => key.has(field.0))
      first = rows[..index].find_where(other => wanted.all(field => other.has(field))) else continue
      different = row.filter(field => not rows[first].has(field)).map(field => field.0)
      fields = "same {key.join(", ")}; different {different.join(", ")}"
      messages.push("{places[index]}: conflict with {places[first]}: {fields}")
    }
  }

  messages
}
