# Notes

## Rules that must always hold
1. No digit of my numbers, and no character of my strings, is ever lost or changed, however long they
   are.
2. Every fraction comes out in lowest terms, with its sign in front.
3. Equal polynomials print identically, however I arranged their terms.
4. A matrix with uneven rows never gets through. A last comma doesn't let one through, and never
   changes a value.
5. What's printed means, in the new dialect, just what I wrote in the old one. A whole table that's
   printed reads back, in that dialect, as the same entries.
6. Two entries are called duplicates exactly when they have the same value, in every field, printed
   or not.
7. No entry goes missing without my being told. What reads as a comment isn't an entry, but a comment
   never silently runs through a second opening of its kind to reach its close.
8. No variable or field is ever printed under a name that the output's dialect bars for it.
9. Exit code 0 means that no two different entries share a key, and every conflict reported is real.
10. Reordering an unordered list never changes what's printed, and none of its items is lost.
11. A field that's printed looks just as it does in the whole row, and naming every field, in the
    shape's order, changes nothing.
12. Double-spacing a table never silently splits an entry. It can change a continued name, as the
    limits in README.md say.

## Other rules that a user would notice

### Shapes and values
- A shape never offers a choice between a matrix and a list of lists. `[[1, 2], [3]]` is good as the
  second, and rejected as the first.
- A matrix's rows can't be empty, though it may have no rows. Then it's 0 by 0, and a shape with any
  other size that has a 0 in it is refused.
- Nothing checks that a point lies on a curve.
- A name is ASCII letters, digits and underscores, and begins with a letter. Variables aren't renamed.
- An exponent can be at most 2^56. Parentheses nest up to 749 deep, and shapes up to 100.

### Arithmetic
- An expression counts by its value, so `6/3` is an integer, and `x - x + 1` is the polynomial 1.
- Decimals such as `0.5` are rejected, and so are `0^0`, `a^b^c` without parentheses, and division
  by anything but a number, even if it would come out exactly.
- `-2^2` is -4. Factors that stand side by side bind as `*` does, so `1/2 x` is half of x, and the
  second one can't be a number, so `{1 2}` is rejected.

### Strings
- Strings aren't normalized, so `é` isn't `e` with a combining accent. DEL is a control character.
- A string's form can't close with a backslash or a control character. Only the form that a string is
  written in counts, so `"it\'s"` is rejected in Sage.

### Forms
- A record keeps to one form, so in Sage its names keep to one kind of quote. Its strings needn't.
- If a description gives one text two readings, as `list = |_, _|` does for a list of lists, the first
  form that fits wins, and a closing mark wins over an opening one.
- If one form extends an earlier one, as `[_, _]~` does `[_, _]`, the extra part has to begin on the
  same line, and can't be a mark that might follow the value anyway.
- The `trailing` symbol can't follow a function's argument, as in `matrix([[1]],)`, and a form that
  already ends with it, as `(_, _,)` does, gets no second one.

### Where an entry ends
- An entry is complete once any of its forms has closed, even if it lacks items or fields. So with
  `record = (_)(_)`, the lines `(1)` and `(2)` aren't one record. With only `point = (_)(_)`, they're
  one point, since the form itself needs both.
- Where entries are bare expressions that end with their line, a line after the first can't begin
  with `+`, or with `-` and a space or a tab, since it may be the rest of a wrapped sum. If they're
  polynomials, nor can it begin with `-` and be indented further than the line on which the entry
  before it began. Each space or tab counts as one. A comment before the sign doesn't excuse the line,
  and isn't part of its indentation.

### Comments
- If one comment's opening begins another's, the longer wins, even inside a comment. So with both
  `/* _ */` and `/** _ **/`, a `/**` inside the first is another kind's opening.
- An opening such as `REM` has to be a whole word, and a shape with a variable of that name is refused
  for tables in that dialect.
- Where a string's opening and its first characters spell a comment's opening, as `(*` does with
  `string = (_)`, the comment wins.

### Continuations
- A continued number goes on after the next line's indentation, but a continued name ends there, or at
  an empty line. A string that's continued onto a blank line is rejected where it began, as one that
  isn't closed.
- A continuation doesn't join the halves of a symbol such as `**` or `*/`, or extend a comment, and
  can't come between a backslash and the character that it escapes.
- A table that ends with a continuation is rejected, since it seems to have been cut short.

### Dialects that are refused
- A dialect is refused if a separator would be read as arithmetic or is only spaces, a form contains
  the start of a comment, two operators share a symbol, or a mark or an operator ends with the
  continuation's symbol.
- It's also refused if a comment begins with a digit, if its opening is a sign, a parenthesis or part
  of an operator (even a default one), or if two kinds of comment have the same opening.

### Printing and reporting
- An entry is rejected if the output's dialect has no form for what's printed of it, as pari has none
  for `(1 : 0 : 0)`. It's also rejected if its line wouldn't read back, as when a string, or the field
  that `--print` puts first, would begin a comment.
- A keyword is barred for a field even if the dialect's records go by position. If a shape has several
  barred names, just one is reported.
- A key may have spaces around its names. One that's given twice is reported twice.
- Duplicates and conflicts among the good entries are reported even if others are rejected, and come
  before the rejections.
- After a rejected entry, checking resumes at the next line that's indented no further than that
  entry was, and doesn't begin with a closing bracket. So one mistake can hide another, or be
  reported twice. After a rejected comment between entries, it resumes where the comment ends.

### Files
- A built-in dialect's name wins over a file's, so write `./sage` for the file.
- Files are UTF-8, and may have a byte-order mark or CR LF line ends. One whose lines end with CR
  alone is refused, with exit code 2, even if the CR is inside a string. An empty table is valid.
