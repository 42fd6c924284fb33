// Compares whole tables in the built-in dialects with a plain model, which works in small Ints and
// spells each system's notation by hand.
import ./batch { Batch, Source }
import ./shape
import ./testing/helpers

const curve_shape = "record(j: rational, f: list(polynomial(x)), M: matrix(integer), P: point)"

type System = gap | magma | mathematica | pari | sage
type Small = Int where -6 <= it <= 6
type Scale = Int where -6 <= it <= 6 and it != 0
type Side = Int where 1 <= it <= 3
type Fraction = (Small, Scale)

// Each pair of roots stands for (x - a) * (x - b). With no `point`, it's the one at infinity.
data Curve {
  j: Fraction,
  roots: List<(Small, Small)>,
  rows: Side,
  columns: Side,
  point: (Fraction, Fraction)?,
}

fn bracketed(system: System, items: [Text]) -> Text {
  inside = items.join(", ")
  match system {
    :gap => "[ {inside} ]"
    :mathematica => "\{{inside}}"
    :magma | :pari | :sage => "[{inside}]"
  }
}

fn spelled_matrix(system: System, rows: [List<Text>]) -> Text {
  nested = bracketed(system, rows.map(row => bracketed(system, row)))
  match system {
    :gap | :mathematica => nested
    :magma => "Matrix({nested})"
    :sage => "matrix({nested})"
    :pari => match rows {
      [row] => if row.size == 1 { "Mat({row[0]})" } else { "Mat([{row.join(", ")}])" }
      else => "[{rows.map(row => row.join(", ")).join("; ")}]"
    }
  }
}

fn spelled_entry(system: System, j: Str, f: Str, m: Str, p: Str) -> Text {
  match system {
    :gap => "rec( j := {j}, f := {f}, M := {m}, P := {p} );\n"
    :magma => "<{j}, {f}, {m}, {p}>;\n"
    :mathematica => "<|\"j\" -> {j}, \"f\" -> {f}, \"M\" -> {m}, \"P\" -> {p}|>\n"
    :pari => "[{j}, {f}, {m}, {p}]\n"
    :sage => "\{'j': {j}, 'f': {f}, 'M': {m}, 'P': {p}}\n"
  }
}

fn cells(curve: Curve, spell: fn(Int) -> Text) -> List<List<Text>> {
  List.filled_by(
    curve.rows,
    row => List.filled_by(curve.columns, column => spell(3 * row - column)),
  )
}

// Writes a curve as a contributor might, with nothing reduced or multiplied out.
fn submitted(curve: Curve, system: System, scale: Scale) -> Text {
  ((x, x_below), (y, y_below)) = (curve.point else ((0, 1), (1, 1)))
  z = if curve.point is none { 0 } else { x_below * y_below }
  coordinates = [x * y_below, y * x_below, z].map(each => "{each}*{scale}")
  point = match system {
    :pari => if z == 0 { "[0]" } else { "[{x}/{x_below}, {y}/{y_below}]" }
    :magma | :sage => "({coordinates.join(" : ")})"
    :gap | :mathematica => bracketed(system, coordinates)
  }

  factored = curve.roots.map(((a, b)) => "({b} - x)*{scale}*({a} - x)/{scale}")
  matrix = spelled_matrix(system, cells(curve, cell => "{cell - scale} + {scale}"))
  j = "{curve.j.0 * scale}/{curve.j.1 * scale}"
  spelled_entry(system, j, bracketed(system, factored), matrix, point)
}

fn reduced(fraction: Fraction) -> Text {
  common = fraction.0.gcd(fraction.1) * fraction.1.sign()
  top = fraction.0 / common
  if fraction.1 == common { "{top}" } else { "{top}/{fraction.1 / common}" }
}

fn expanded(a: Int, b: Int) -> Text {
  linear = if a + b == 0 { "" } else { " + {-a - b}*x" }
  constant = if a * b == 0 { "" } else { " + {a * b}" }
  "x^2{linear}{constant}".replace("+ -", "- ").replace(" 1*", " ")
}

fn normalized(curve: Curve, system: System) -> Text {
  coordinates: List<Text> = if curve.point is some((x, y)) {
    [reduced(x), reduced(y), "1"]
  } else {
    ["0", "1", "0"]
  }

  point: Text = match system {
    :pari | :mathematica if curve.point is not none => bracketed(system, coordinates[..2])
    :pari => "[0]"
    :sage => "({coordinates.join(", ")})"
    :gap | :magma | :mathematica => bracketed(system, coordinates)
  }

  polynomials = bracketed(system, curve.roots.map(((a, b)) => expanded(a, b)))
  matrix = spelled_matrix(system, cells(curve, cell => "{cell}"))
  spelled_entry(system, reduced(curve.j), polynomials, matrix, point)
}

// With only three curves to choose from, most tables have duplicates.
data Submission { choice: Side, system: System, scale: Scale }

test "matches a plain model" (curves: [Curve; 3], submissions: [Submission], target: System) {
  var batch = Batch(shape.parse(curve_shape), helpers.dialect_from(target.name))
  var lines = List<Text>(), distinct = List<Text>(), duplicates = List<Text>()
  for index, each in submissions {
    curve = curves[each.choice - 1]
    text = submitted(curve, each.system, each.scale)
    dialect = helpers.dialect_from(each.system.name)
    batch.add_table(Source { name: "file{index}", text, dialect })

    line = normalized(curve, target)
    if lines.find(line) is some(first) {
      duplicates.push("file{index}:1: duplicate of file{first}:1")
    } else {
      distinct.push(line)
    }

    lines.push(line)
  }

  expect batch.rejections == []
  expect batch.output(drops_duplicates: false) == lines.join("")
  expect batch.output(drops_duplicates: true) == distinct.join("")
  expect batch.catalog.report().messages == duplicates
}

// Changes one byte of an entry, or cuts it off there.
test "damaged input is printed or rejected, and never ignored" (
  curve: Curve,
  system: System,
  position: u16,
  new_byte: Ascii?,
) {
  var bytes = submitted(curve, system, 2).into_bytes()
  index = 1 + Int(position) % (bytes.size - 1)
  if new_byte is some(byte) { bytes[index] = byte } else { bytes.truncate(index) }

  text = bytes.utf8() else panic("it's ASCII")
  from = helpers.dialect_from(system.name)
  batch = helpers.batch_of(text, curve_shape, from, helpers.dialect_from("sage"))
  expect batch.output(drops_duplicates: false) != ""
}
