import ./helpers { translated }

fn in_pari(entry: Str, shape: Str, from: Str = "pari") -> Text {
  translated(entry, shape, from, "pari")
}

test "lists nest, span lines and come in any of the dialect's forms" {
  expect in_pari("[[1,\n  2], [], (3, 4)]", "list(list(integer))", "sage") == "[[1, 2], [], [3, 4]]"
  expect in_pari("[* 1, 2*3 *];", "list(integer, 2)", "magma") == "[1, 6]"
  expect in_pari("<1, 2,>", "list(integer)", "list = <_, _,>") == "[1, 2]"
}

test "the shape says whether parentheses are a list or arithmetic" {
  expect in_pari("((7))", "integer", "sage") == "7"
  expect in_pari("((7))", "list(integer)", "sage") == "[7]"
  expect in_pari("((7))", "list(list(integer))", "sage") == "[[7]]"
}

test "an entry ends with its line, or with the dialect's symbol" {
  expect in_pari("1\n-2", "integer") == "1"
  expect in_pari("1\n-2;", "integer", "gap") == "-1"
  expect in_pari("12", "integer", "gap") == "2: expected `;`, but found the end of the input"
  expect in_pari("[1] [2]", "list(integer)") == "4: expected the end of the line, but found `[`"
}

test "an entry that doesn't have the shape is rejected" {
  expect in_pari("[4/2, 1/2]", "list(integer)") == "6: expected an integer, but found a fraction"
  expect in_pari("[x]", "list(rational)") == "1: expected a number, but found `x`"
  expect in_pari("[[1]]", "list(integer)") == "1: expected a number, but found `[`"
  expect in_pari("[1]", "list(list(integer))") == "1: expected a list, but found `1`"
  expect in_pari("[1, 2]", "list(integer, 5)") == "0: expected 5 items, but found 2"
  expect in_pari("[1, ]", "list(integer)") == "4: expected a number, but found `]`"
  expect in_pari("(1, 2]", "list(integer)", "sage") == "5: expected `,` or `)`, but found `]`"
  expect in_pari("[1]", "list(integer)", "") == "0: the input's dialect has no way to write a list"
}
