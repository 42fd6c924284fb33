import ./testing/helpers { in_pari }

test "lists nest, span lines and come in any of the dialect's forms" {
  expect in_pari("[[1,\n  2], [], (3, 4)]", "list(list(integer))", "sage") == "[[1, 2], [], [3, 4]]"
  expect in_pari("[* 1, 2*3 *];", "list(integer, 2)", "magma") == "[1, 6]"
  expect in_pari("<1, 2,>", "list(integer)", "list = <_, _,>") == "[1, 2]"
}

test "the shape says whether parentheses are a list or arithmetic" {
  expect in_pari("((7))", "integer", "sage") == "7"
  expect in_pari("((7))", "list(integer)", "sage") == "[7]"
  expect in_pari("((7))", "list(list(integer))", "sage") == "[[7]]"
}

test "an entry that doesn't have the shape is rejected" {
  expect in_pari("[4/2, 1/2]", "list(integer)") == "6: expected an integer, but found a fraction"
  expect in_pari("[x]", "list(rational)") == "1: expected a number, but found `x`"
  expect in_pari("[[1]]", "list(integer)") == "1: expected a number, but found `[`"
  expect in_pari("[1]", "list(list(integer))") == "1: expected a list, but found `1`"
  expect in_pari("[1, 2]", "list(integer, 5)") == "0: expected 5 items, but found 2"
  expect in_pari("[1, ]", "list(integer)") == "4: expected a number, but found `]`"
  expect in_pari("(1, 2]", "list(integer)", "sage") == "5: expected `,` or `)`, but found `]`"
  expect in_pari("[1]", "list(integer)", "") == "0: the input's dialect has no way to write a list"
}

const curve = "record(N: integer, a: list(integer))"

test "a record's fields go by name in any order, or by position" {
  expect in_pari("rec(a := [1], N := 11);", curve, "gap") == "[11, [1]]"
  expect in_pari(`{"a": (1), "N": 11}`, curve, "sage") == "[11, [1]]"
  expect in_pari(`<|"N"->11, "a"->{1}|>`, curve, "mathematica") == "[11, [1]]"
  expect in_pari("<11, [1]>;", curve, "magma") == "[11, [1]]"
}

test "a record needs each of its fields once" {
  expect in_pari("rec(N := 1);", curve, "gap") == "0: the field a is missing"
  expect in_pari("rec(N := 1, N := 1);", curve, "gap") == "12: the field N is given twice"
  expect in_pari("rec(n := 1);", curve, "gap") == "4: the shape has no field n"
  expect in_pari("rec();", curve, "gap") == "4: expected a field's name, but found `)`"
  expect in_pari("record(N := 1);", curve, "gap") == "0: expected a record, but found `r`"
  expect in_pari("[11]", curve) == "0: the field a is missing"
  expect in_pari("[11, [1], 0]", curve) == "0: expected only 2 fields"
}

test "a point is the same however it's scaled" {
  expect in_pari(each("(2 : -5 : 8)", "(-1/2, 5/4, -2)", "((1/4), -5/8)"), "point", "sage")
    == "[1/4, -5/8]"
  expect in_pari("[(0 : -3 : 0), (0 : 0 : 1)];", "list(point)", "magma") == "[[0], [0, 0]]"
}

test "what isn't a point is rejected" {
  expect in_pari("(0 : 0 : 0)", "point", "sage") == "0: a point's coordinates can't all be zero"
  expect in_pari("(1 : 2)", "point", "sage") == "6: expected `:`, but found `)`"
  expect in_pari("[1]", "point") == "2: expected `,`, but found `]`"
  expect in_pari("[1, 2, 3]", "point") == "5: expected `]`, but found `,`"
}
