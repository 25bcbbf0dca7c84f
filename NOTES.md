# Notes

## Open questions
- **Is an edited copy of a project still "one trace"?** Here it isn't. Only files with the same
  bytes count as copies, so `poster-v1.svg` and `poster-v2.svg` are two traces of a picture that
  both use.
- **Does a file of the same name elsewhere mean that it moved?** Here that alone is only "maybe
  moved", since a desk has many a `data.csv`. "Moved" takes more than a name.

## Rules that must always hold
1. Every name that I'm shown cites at least one trace that survives.
2. Copies of one trace count once.
3. A name that rests only on a gap in the numbering is marked as a guess, and no other name is.
4. Nothing is declared lost inside a folder that couldn't be read.
5. A file that's still in its place is never reported as missing.
6. I'm never told that a file moved just because another file has its name.
7. The survey writes nothing in the drive that it surveys.
