# Reviews

## 2027-01-07, at 58a58f6
One bug, which needs a dialect of your own. I found none with the five built-in dialects.

### Bug: entries on separate lines are silently joined into one
It happens in a dialect with no `end`, if a form's separator is its closing mark followed by its
opening one, as when each row of a matrix has its own brackets.

    $ echo 'matrix = [_, _] [_, _]' > rows.dialect
    $ printf '[1,2;3,4]\n[5,6;7,8]\n' | mathtrans -s 'matrix(integer)' -f pari -t rows.dialect > t
    $ cat t
    [1, 2] [3, 4]
    [5, 6] [7, 8]
    $ mathtrans -s 'matrix(integer)' -f rows.dialect -t pari < t
    [1, 2; 3, 4; 5, 6; 7, 8]

- **The right answer** is the two matrices, `[1, 2; 3, 4]` and `[5, 6; 7, 8]`, or else a refusal of
  the dialect. README.md says that without `end`, "an entry ends at a line break outside brackets",
  and the program printed this table itself, as two entries. It breaks rules 5 and 7 of NOTES.md.
- **The program** printed one 4 by 2 matrix, with no message and exit code 0.
- A blank line between the entries doesn't help. Two equal matrices aren't reported as duplicates,
  and with `matrix(integer, 2, 2)` the good table is rejected for being 4 by 2.
- Lists do it too: with `list = (_)(_)`, the lines `(1)(2)` and `(3)(4)` become `[1, 2, 3, 4]`.

### Known gaps, for the owner to decide
README.md or NOTES.md allows each of these. I tried them, and each could hurt a user. All but the last
exit with 0 and no message.
- **A comment can swallow data.** With `list = {_, _}` and `comment = {- _ -}`, the four lines
  `{-1, 2}`, `{3, 4}`, `{- note -}` and `{5}` give just `[5]`. With `comment = -- _`, `3--2` gives 3.
- **A wrapped polynomial can become two entries.** `x^2` and then an unindented `-3*x` does. So does
  `x^2 + 3` and then an indented `x y` in mathematica, where the line broke inside a product.
- **A missing comma can change a number.** In sage, `[1\` and then an indented `2]` gives `[12]`.
- **A name can change its meaning.** `N^2 + D + C` goes to mathematica as it is, though all three are
  built in there. PARI's `I^2` is read as a variable's square if the shape declares `I`.
- **`--unique --print label` can print one label twice,** if the rows differ in a field that's left out.
- **A second `--to` replaces the first.**
- **One short entry can hold up a table.** `9^(9^9)` and `2^(2^56)` were still running after 20 s, with
  nothing to say which line was at fault.

### What else I tried, and found right
- 60,000 fractions against Python's, with sizes around the word boundaries and huge quotients, and
  2,900 drawn expressions against their values at a point.
- 400 drawn shapes through each built-in dialect and back, with strings that look like comments, and
  half of them with `--print` naming every field. 6,000 damaged copies of those tables gave no panic.
- Parentheses 749 and 750 deep inside the deepest shape, and exponents of 2^56.
- A file given twice, through a link, cut short, with a name that isn't UTF-8, or with a second
  byte-order mark. A folder for a file, and full or closed standard streams.
- Large input: 300,000 entries on one line, 200,000 rejections, a polynomial of 300,000 terms, a 1000 by
  1000 matrix, 500,000 tied items and 80 MB of comments each took under 3 s. `(x + 1)^5000`,
  `(x/2 + 1/3)^1000` and a sum of 20,000 fractions each took 5 to 7 s.
