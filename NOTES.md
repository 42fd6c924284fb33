# Notes

## Open questions about the spec
- "A matrix with uneven rows is rejected even where a plain list would be allowed" is taken to mean
  that `[[1, 2], [3]]` is rejected if the shape says matrix, though the same text is a good list of
  lists. A shape never offers a choice between the two.
- The spec doesn't say what a point is. Here it's a rational point of the projective plane, so
  `(2 : 4 : 2)` and `[1, 2]` are duplicates. Nothing checks that it lies on a curve.
- The spec doesn't say what becomes of the good entries in a table that has a bad one. Here none is
  printed, so that part of a table can't be taken for all of it.
- The spec lists no strings, so an entry can't hold a label such as "11a1".
- The spec sets no limit on size, so `9^(9^9)` is worked out, however long that takes. Should a
  contributor's entry have a budget of time or memory?

## Rules that must always hold
1. No digit of my numbers is ever lost or changed, however long they are.
2. Every fraction comes out in lowest terms, with its sign in front.
3. Equal polynomials print identically, however I arranged their terms.
4. A matrix with uneven rows never gets through.
5. What's printed means, in the new dialect, just what I wrote in the old one.
6. Two entries are called duplicates exactly when they have the same value.
7. No entry goes missing without my being told.
