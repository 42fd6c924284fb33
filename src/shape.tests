fn problem_with(text: Str) -> Text {
  _ = parse(text) catch e { return "{e.column}: {e.message}" }
  "none"
}

test "scalars and lists" {
  expect parse("integer") == :scalar(:integer)
  expect parse(" list( rational ,5 ) # the a-invariants") == :list(:scalar(:rational), 5)
  expect parse("list(list(polynomial(y, x_1)))")
    == :list(:list(:scalar(:polynomial(["y", "x_1"])), none), none)
}

test "a mistake is pointed out" {
  expect problem_with("integers").starts_with("1: expected integer, rational")
  expect problem_with("polynomial()") == "12: expected a name that begins with a letter"
  expect problem_with("polynomial(x, x)") == "15: x is declared twice"
  expect problem_with("list(integer, -1)") == "15: expected a size"
  expect problem_with("list(integer, 99999999999999999999)") == "15: expected a size"
  expect problem_with("list(integer").starts_with("13: expected")
  expect problem_with("integer integer").starts_with("9: ")
  expect problem_with("list(".repeat(200)) == "501: it's nested too deeply"
}

test "records" {
  fields = [
    Field { name: "N", shape: :scalar(:integer) },
    Field { name: "j", shape: :scalar(:rational) },
  ]
  expect parse("record(N: integer, j: rational)") == :record(fields)
  expect problem_with("record(a: integer, a: integer)") == "20: a is declared twice"
  expect problem_with("record()") == "8: expected a name that begins with a letter"
}

test "matrices" {
  expect parse("matrix(integer)") == :matrix(:integer, none)
  expect parse("matrix(polynomial(t), 2, 3)") == :matrix(:polynomial(["t"]), (2, 3))
  expect problem_with("matrix(list(integer))") == "8: expected integer, rational or polynomial"
  expect problem_with("matrix(integer, 2)").starts_with("18: expected")
}

test "a matrix size that no entry could have is refused" {
  expect problem_with("matrix(integer, {each("0, 3", "3, 0")})")
    == "17: a matrix has both rows and columns, or neither"
}

test "a string can go anywhere but in a matrix" {
  expect parse("list(string, 2)") == :list(:string, 2)
  expect parse("record(string: string)") == :record([Field { name: "string", shape: :string }])
  expect problem_with("matrix(string)") == "8: expected integer, rational or polynomial"
}

test "an unordered list is declared as a list is, and its names are found" {
  expect parse("unordered(unordered(point), 3)") == :unordered(:unordered(:point, none), 3)
  expect problem_with("unordered(".repeat(200)) == "1001: it's nested too deeply"
  nested = parse("unordered(record(f: unordered(polynomial(x))))")
  expect nested.variables() == ["x"] and nested.field_names() == ["f"]
}
