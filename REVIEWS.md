# Reviews

## 2027-01-07, at 58a58f6
One bug, which needs a dialect of your own. I found none with the five built-in dialects.

### Bug: entries on separate lines are silently joined into one
It happens in a dialect with no `end`, if a form's separator is its closing mark followed by its
opening one, as when each row of a matrix has its own brackets.

    $ echo 'matrix = [_, _] [_, _]' > rows.dialect
    $ printf '[1,2;3,4]\n[5,6;7,8]\n' | mathtrans -s 'matrix(integer)' -f pari -t rows.dialect > t
    $ cat t
    [1, 2] [3, 4]
    [5, 6] [7, 8]
    $ mathtrans -s 'matrix(integer)' -f rows.dialect -t pari < t
    [1, 2; 3, 4; 5, 6; 7, 8]

- **The right answer** is the two matrices, `[1, 2; 3, 4]` and `[5, 6; 7, 8]`, or else a refusal of
  the dialect. README.md says that without `end`, "an entry ends at a line break outside brackets",
  and the program printed this table itself, as two entries. It breaks rules 5 and 7 of NOTES.md.
- **The program** printed one 4 by 2 matrix, with no message and exit code 0.
- A blank line between the entries doesn't help. Two equal matrices aren't reported as duplicates,
  and with `matrix(integer, 2, 2)` the good table is rejected for being 4 by 2.
- Lists do it too: with `list = (_)(_)`, the lines `(1)(2)` and `(3)(4)` become `[1, 2, 3, 4]`.

### Known gaps, for the owner to decide
README.md or NOTES.md allows each of these. I tried them, and each could hurt a user. All but the last
exit with 0 and no message.
- **A comment can swallow data.** With `list = {_, _}` and `comment = {- _ -}`, the four lines
  `{-1, 2}`, `{3, 4}`, `{- note -}` and `{5}` give just `[5]`. With `comment = -- _`, `3--2` gives 3.
- **A wrapped polynomial can become two entries.** `x^2` and then an unindented `-3*x` does. So does
  `x^2 + 3` and then an indented `x y` in mathematica, where the line broke inside a product.
- **A missing comma can change a number.** In sage, `[1\` and then an indented `2]` gives `[12]`.
- **A name can change its meaning.** `N^2 + D + C` goes to mathematica as it is, though all three are
  built in there. PARI's `I^2` is read as a variable's square if the shape declares `I`.
- **`--unique --print label` can print one label twice,** if the rows differ in a field that's left out.
- **A second `--to` replaces the first.**
- **One short entry can hold up a table.** `9^(9^9)` and `2^(2^56)` were still running after 20 s, with
  nothing to say which line was at fault.

### What else I tried, and found right
- 60,000 fractions against Python's, with sizes around the word boundaries and huge quotients, and
  2,900 drawn expressions against their values at a point.
- 400 drawn shapes through each built-in dialect and back, with strings that look like comments, and
  half of them with `--print` naming every field. 6,000 damaged copies of those tables gave no panic.
- Parentheses 749 and 750 deep inside the deepest shape, and exponents of 2^56.
- A file given twice, through a link, cut short, with a name that isn't UTF-8, or with a second
  byte-order mark. A folder for a file, and full or closed standard streams.
- Large input: 300,000 entries on one line, 200,000 rejections, a polynomial of 300,000 terms, a 1000 by
  1000 matrix, 500,000 tied items and 80 MB of comments each took under 3 s. `(x + 1)^5000`,
  `(x/2 + 1/3)^1000` and a sum of 20,000 fractions each took 5 to 7 s.

## 2027-01-07, a second review, at 262327a
I looked where the first review didn't, and found no new bug. Its bug is still there.

### More gaps, for the owner to decide
I saw each of these, and nothing in SPEC.md, README.md or NOTES.md rules it out. All exit with 0 and
no message.
- **A remark at the end of a dialect's line is printed as data.** With `list = [_, _]  # as in Python`,
  `[1,2]` comes out as `[1, 2]  # as in Python`, and a nested list has the remark after every `]`.
- **A blank line splits a continued number.** In pari, `123\`, an empty line and `456`, as in a file
  that got double-spaced, give the two entries 123 and 456.
- **A table that's cut inside its last number passes,** if entries are bare and there's no `end`. In
  pari, `987654321` cut to `9876`, with no line end after it, gives 9876.
- **A missing mark before a minus sign subtracts.** In gap, `5` and then `-3;` give 2. In sage,
  `[1,2,`, `3` and `-4,5]` on three lines give `[1, 2, -1, 5]`. A size in the shape catches the second.
- **A wrapped number can become two entries,** though the same polynomial would be rejected. As
  integers in pari, `2^10` and then an indented `-1` give 1024 and -1.
- **A comment that lacks its close runs to the next one's.** In magma, `/* note`, `[2];` and
  `/* note */` lose the entry. So a comment can swallow data in a built-in dialect too.
- **Lines that end with U+2028 or U+0085 aren't refused,** as ones that end with CR alone are. If such
  a sage file begins with a comment, it's an empty table.
- **Each declared variable costs memory in every cell, used or not.** A 500 by 500 matrix of zeros, in
  500 KB, took 107 MB with one variable and 2 GB with 100. A 100 by 100 matrix with a different
  variable in each cell, in 59 KB, took 9 GB and 8 s.

### What else I tried, and found right
- 4,000 merges of three files against a model written from README.md, comparing the output, every
  message with its file and line, and the exit code. They mixed the five dialects, keys, `--print`,
  `--unique`, unordered points and polynomials, CR LF, and comments and continuations inside entries.
- 143,000 drawn dialect descriptions, of which 29,000 were accepted. 164,000 tables of four entries
  were printed in those. All read back whole and unchanged, but for two that were rightly refused for
  a variable that begins a comment. A damaged copy of each gave no panic, and nor did Unicode spaces
  or control characters in a description.
- Options that are joined, empty or after `--`, and file names with spaces or line breaks. FIFOs, slow
  and non-blocking pipes, standard input that's partly read or named twice, and output to a terminal.
- 540 integers next to powers of 10 and 2, with leading zeros, and powers whose exponents would
  overflow a word.
- Large input: a keyed record of 3,000 fields, a product of 100,000 numbers or of 2,000 linear factors,
  a string of 15 MB, 600,000 unordered integers and 200,000 unclosed brackets each took under 1 s. A
  point whose fractions have 300,000 digits above and below took 3 s, and 4.4 GB from a pipe took 11 s.
