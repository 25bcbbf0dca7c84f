# Notes

## Open questions
- **Is an edited copy of a project still "one trace"?** Here it isn't. Only files with the same
  bytes count as copies, so `poster-v1.svg` and `poster-v2.svg` are two traces of a picture that
  both use.
- **Does a file of the same name elsewhere mean that it moved?** Here that alone is only "maybe
  moved", since a desk has many a `data.csv`. "Moved" takes more than a name.

## Rules that must always hold
1. Every name that I'm shown cites at least one trace that survives.
2. Copies of one trace count once.
3. A name that rests only on a gap in the numbering is marked as a guess, and no other name is.
4. Nothing is declared lost inside a folder that couldn't be read.
5. A file that's still in its place is never reported as missing.
6. I'm never told that a file moved just because another file has its name.
7. The survey writes nothing in the drive that it surveys.

## Other rules
- Names that differ only in case, or in how an accent is stored, are merged as one absent file. For
  a project, a companion or a gap, such a survivor counts as the file. For a link it's "maybe moved".
- Copies are projects, lists or companions with the same bytes, links with the same target text, and
  the sizes of one thumbnail. `._` files and lock files are never copies, as they all look alike.
- When copies in different folders lead to different absent places, the name is drawn at each place
  that another trace supports. Failing that, it's drawn once, where the most of its path survives.
  The other places are listed under it.
- A trace that doesn't give the extension is drawn as `photo.*`, unless another trace gives it.
- A hole in a series is guessed only if it's no longer than the unbroken runs on its two sides
  together. A series counts in ones, unless all of it keeps to a step of 4 or more.
- A guess stays a guess even if another folder has a file of that name. The lead is still shown.
- At most three leads are shown for a file.
- A project's relative paths start at its own folder, a script's too.
- Paths off the drive are counted and never checked. Those in the user's own thumbnail cache aren't
  even counted.
- Another disk that's mounted inside the drive counts as a folder that couldn't be read.
- No traces are taken from what's in a trash, or from `.git`, `node_modules` and their like.
- A byte of a name that isn't UTF-8 is drawn as U+FFFD. In JSON it's U+10FE00 plus the byte.
