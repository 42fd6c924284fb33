# Notes

## Open questions about the spec
- With `matrix = [_, _]; [_, _]` and `end = ;`, are the lines `[1];` and `[2];` one entry or two? An
  entry may go on in a dialect with `end`, but that's just how two matrices are printed. Rule 15 wins,
  so they're two: an entry that's complete at a line break, with its `end`, ends there.
- With both `/* _ */` and `/** _ **/` as comments, is `/**` inside the first its own opening again? The
  longer opening wins, as it does elsewhere, so it's another kind's, and doesn't count.
- With `comment = c _`, is a line that ends with `c\` above a blank one a comment, or the start of a name
  such as `c4` in a file that got double-spaced? It's a comment, since a continuation doesn't extend
  one. So rule 17 misses a name that's continued just after a word that opens comments.

## Rules that must always hold
1. No digit of my numbers is ever lost or changed, however long they are.
2. Every fraction comes out in lowest terms, with its sign in front.
3. Equal polynomials print identically, however I arranged their terms.
4. A matrix with uneven rows never gets through.
5. What's printed means, in the new dialect, just what I wrote in the old one.
6. Two entries are called duplicates exactly when they have the same value, in every field, printed
   or not.
7. No entry goes missing without my being told. What reads as a comment isn't an entry.
8. No variable or field is ever printed under a name that the output's dialect bars for it.
9. A last comma never changes a value, or lets an uneven matrix through.
10. Exit code 0 means that no two different entries share a key, and every conflict reported is real.
11. Every character of a string arrives unchanged.
12. Reordering an unordered list never changes what's printed, and none of its items is lost.
13. A field that's printed looks just as it does in the whole row.
14. Naming every field, in the shape's order, changes nothing.
15. A whole table that the program prints reads back, in that dialect, as the same entries.
16. A comment never silently runs through a second opening of its kind to reach its close.
17. Double-spacing a table never silently splits an entry.

## Other rules that a user would notice
- `[[1, 2], [3]]` is rejected if the shape says matrix, though the same text is a good list of lists.
  A shape never offers a choice between the two.
- Nothing checks that a point lies on a curve.
- A record keeps to one form, so in Sage its names keep to one kind of quote. Its strings needn't.
- If a description gives one text two readings, as `list = |_, _|` does for a list of lists, the first
  form that fits wins, and a closing mark wins over an opening one.
- An expression counts by its value, so `6/3` is an integer, and `x - x + 1` is the polynomial 1.
- Decimals such as `0.5` are rejected, and so are `0^0`, `a^b^c` without parentheses, and division
  by anything but a number, even if it would come out exactly.
- `-2^2` is -4. Factors that stand side by side bind as `*` does, so `1/2 x` is half of x, and the
  second one can't be a number, so `{1 2}` is rejected.
- An exponent can be at most 2^56. Parentheses nest up to 749 deep, and shapes up to 100.
- A name is ASCII letters, digits and underscores, and begins with a letter. Variables aren't renamed.
- A keyword is barred for a field even if the dialect's records go by position. If a shape has several
  barred names, just one is reported.
- Where entries are bare expressions that end with their line, a line after the first can't begin
  with `+`, or with `-` and a space or a tab, since it may be the rest of a wrapped sum. If they're
  polynomials, nor can it begin with `-` and be indented further than the line on which the entry
  before it began. Each space or tab counts as one. A comment before the sign doesn't excuse the line,
  and isn't part of its indentation.
- If one form extends an earlier one, as `[_, _]~` does `[_, _]`, the extra part has to begin on the
  same line, and can't be a mark that might follow the value anyway.
- An entry is complete once any of its forms has closed, even if it lacks items or fields. So with
  `record = (_)(_)`, the lines `(1)` and `(2)` aren't one record. With only `point = (_)(_)`, they're
  one point, since the form itself needs both.
- Only a dialect's `trailing` symbol can follow the last item. It can't follow a function's argument,
  as in `matrix([[1]],)`, and a form that already ends with it, as `(_, _,)` does, gets no second one.
- A matrix's rows can't be empty, though it may have no rows. Then it's 0 by 0, and a shape with any
  other size that has a 0 in it is refused.
- The order of a `list` matters, so the same points in another order are only a duplicate if the shape
  says `unordered`. Entries that were written identically are duplicates too.
- Strings aren't normalized, so `é` isn't `e` with a combining accent. DEL is a control character.
- A string's form may have any character on each side, but can't close with a backslash or a control
  character. Only the form that a string is written in counts, so `"it\'s"` is rejected in Sage.
- A continuation can't come between a backslash and the character that it escapes.
- Where a string's opening and its first characters spell a comment's opening, as `(*` does with
  `string = (_)`, the comment wins. Such a string is rejected if it would be printed that way.
- A key may have spaces around its names. One that's given twice is reported twice.
- Duplicates and conflicts among the good entries are reported even if others are rejected, and come
  before the rejections.
- An entry is rejected if the output's dialect has no form for what's printed of it, as pari has none
  for `(1 : 0 : 0)`.
- With `--print`, an entry is rejected if its shorter line wouldn't read back, as when the new first
  field makes `{-` begin a comment. A conflict's message names the fields that are left out too.
- After a rejected entry, checking resumes at the next line that's indented no further than that
  entry was, and doesn't begin with a closing bracket. So one mistake can hide another, or be
  reported twice. After a rejected comment between entries, it resumes where the comment ends.
- A dialect is refused if a separator would be read as arithmetic, a form contains the start of a
  comment, or two operators share a symbol. Spaces alone can't separate items.
- A dialect is also refused if a comment begins with a digit, if its opening is a sign, a parenthesis
  or part of an operator (even a default one), or if two kinds of comment have the same opening. So
  is one in which a mark or an operator ends with the continuation's symbol.
- If one comment's opening begins another's, the longer wins. An opening such as `REM` has to be a
  whole word, and a shape with a variable of that name is refused for tables in that dialect.
- A continued number goes on after the next line's indentation, but a continued name ends there, or at
  an empty line. A table that ends with a continuation is rejected, since it seems to have been cut
  short.
- A string that's continued onto a blank line is rejected where it began, as one that isn't closed.
- A continuation doesn't join the halves of a symbol such as `**` or `*/`, or extend a comment.
- A built-in dialect's name wins over a file's, so write `./sage` for the file.
- Files are UTF-8, and may have a byte-order mark or CR LF line ends. One whose lines end with CR
  alone is refused, with exit code 2, even if the CR is inside a string. An empty table is valid.
