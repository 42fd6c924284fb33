import ./testing/helpers { translated }

test "a polynomial has one spelling" {
  text = each("(x - y/2)*(x + 1) - 3", "-3 + x - y*(1 + x)/2 + x*x", "x^2-2/4*y*x+x-y/2-3+0*y^7")
  expect translated(text, "polynomial(x, y)", "pari", "pari") == "x^2 - 1/2*x*y + x - 1/2*y - 3"
  expect translated(text, "polynomial(y, x)", "pari", "pari") == "-1/2*y*x - 1/2*y + x^2 + x - 3"
}

test "zero and one are only printed where they're needed" {
  expect translated("[x - x, 1, -1, -1*x^1, -0/5]", "list(polynomial(x))", "pari", "gap")
    == "[ 0, 1, -1, -x, 0 ];"
}

test "the first spelling of each operator is printed" {
  mine = "list = <_; _>\ntimes = _ _\ndivide = _//_\npower = _ ** _\npower = _^_\nend = ."
  expect translated("[2/3*x^2*y, 1]", "list(polynomial(x, y))", "pari", mine)
    == "<2//3 x ** 2 y; 1>."
}

test "what a dialect can't say isn't printed" {
  expect translated("[1]", "list(integer)", "pari", "")
    == "the output's dialect has no way to write a list"

  expect translated("[1]", "record(a: integer)", "pari", "")
    == "the output's dialect has no way to write a record"

  expect translated("[1, 2]", "point", "pari", "point = [0]")
    == "the output's dialect has no way to write a point"

  // Here `x*y` would begin a comment.
  expect translated("2*x*y", "polynomial(x, y)", "pari", "comment = *y _")
    == "in the output's dialect, this wouldn't read back as it is"
}

test "a line isn't printed if it would be rejected, or be read as two entries" {
  refusal = "in the output's dialect, this wouldn't read back as it is"
  expect translated("[1, 2]", "list(integer)", "pari", "list = [_._]") == refusal
  expect translated("[[]]", "list(list(integer))", "pari", "list = |_, _|\nend = |") == refusal
}

test "the shape says whether brackets are a list or a record" {
  expect translated("[1, 2]", "list(integer)", "pari", "sage") == "[1, 2]"
  expect translated("[1, 2]", "record(b: integer, a: integer)", "pari", "sage")
    == `{'b': 1, 'a': 2}`
  expect translated("[[1]]", "record(a: record(b: integer))", "pari", "gap")
    == "rec( a := rec( b := 1 ) );"
}

test "a matrix is printed in the first form that can hold it" {
  matrices = `{{}, {{1}}, {{1, 2}}, {{1}, {2}}, {{1, t}, {t t, 2/4}}}`
  expect translated(matrices, "list(matrix(polynomial(t)))", "mathematica", "pari")
    == "[[;], Mat(1), Mat([1, 2]), [1; 2], [1, t; t^2, 1/2]]"
  expect translated("[1, 2]", "matrix(integer)", "pari", "sage") == "matrix([[1, 2]])"
  expect translated("[;]", "matrix(integer)", "pari", "matrix = [_, _; _, _]")
    == "the output's dialect has no way to write a 0 by 0 matrix"
}

test "the same brackets can be a list, a record, a matrix or a point" {
  expect translated("[[0], [1, 2]]", "list(list(integer))", "pari", "sage") == "[[0], [1, 2]]"
  expect translated("[[0], [1, 2]]", "list(point)", "pari", "sage") == "[(0, 1, 0), (1, 2, 1)]"
  expect translated("[[0], [1, 2]]", "record(a: point, b: matrix(integer))", "pari", "sage")
    == `{'a': (0, 1, 0), 'b': matrix([[1, 2]])}`
}

test "only (0 : 1 : 0) is printed as the point at infinity" {
  expect translated("(2 : 4 : 0)", "point", "sage", "mathematica") == `{1/2, 1, 0}`
  expect translated("(2 : 4 : 0)", "point", "sage", "pari")
    == "the output's dialect has no way to write this point at infinity"
}
