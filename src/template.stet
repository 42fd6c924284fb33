// The examples that a dialect description is made of, such as `[_, _]`.
import scan
import ./characters

// The fixed text around a value. It's printed as it was written, and read token by token, with any
// spacing. A token is a word, or any other single character.
pub data Mark {
  text: Text,
  tokens: List<Text>,
  // The indexes of the tokens that the dialect's last comma may come before.
  comma_slots: List<Size> = [],
}

pub fn Mark.new(text: Str) -> Mark {
  var input = scan.new(text), tokens = List<Text>()
  while input.skip_to_token() is not none { tokens.push(next_token(edit input)) }
  Mark { text, tokens }
}

pub fn Mark.is_blank(self) -> Bool { @tokens.is_empty() }

// Lets `comma` come where `separator` would have had it, if another item had followed. So with the
// separator `], [`, the closing mark `]])` is also read as `],])`.
pub fn Mark.allow_comma(edit self, comma: Mark, separator: Mark) {
  for index in 0..@tokens.size {
    rest = separator.tokens.strip_prefix(@tokens[..index]) else return
    has_one = @tokens[index..].starts_with(comma.tokens)
    if rest.starts_with(comma.tokens) and not has_one { @comma_slots.push(index) }
  }
}

// Returns the mark as a message shows it.
pub fn Mark.quoted(self) -> Text { "`{@text.trim()}`" }

// `_` stands for a value, and `NAME` for the name of a record's field.
pub type Hole = value | field_name

// An example, cut at its holes. There's a mark before, between and after them.
pub data Template { holes: List<Hole>, marks: List<Mark> } where marks.size == holes.size + 1

pub fn Template.new(example: Str) -> Template {
  var input = scan.new(example), holes = List<Hole>(), marks = List<Mark>(), pending = ""
  while not input.is_at_end() {
    token = next_token(edit input)
    if token is "_" | "NAME" {
      holes.push(if token == "_" { :value } else { :field_name })
      marks.push(Mark(pending))
      pending.clear()
    } else {
      pending.add(token)
    }
  }

  marks.push(Mark(pending))
  Template { holes, marks }
}

pub fn Template.has_names(self) -> Bool { @holes.has(:field_name) }

fn next_token(edit input: scan.Scanner) -> Text {
  word = input.eat_while(characters.word_bytes)
  if not word.is_empty() { return word }
  "{input.next() else panic("the caller saw that there's more")}"
}

test "an example is cut at each underscore that stands alone" {
  template = Template("make_list([ _, _ ])")
  expect template.holes == [:value, :value]
  expect template.marks.map(mark => mark.text) == ["make_list([ ", ", ", " ])"]
  expect template.marks[0].tokens == ["make_list", "(", "["]
  expect Template("⟨_⟩").marks[1].tokens == ["⟩"]
}
