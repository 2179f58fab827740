# Notes

## Rules that must always hold
1. A query gives me every element that meets its path and all its conditions, and no other. So for any
   path P and condition C, `P[C]` and `P[not(C)]` between them give me each match of P exactly once.
2. Each match comes once, in document order, even when elements of one name nest.
3. I only ever see one whole generation of a chapter, the old one or the new one, whenever the program
   is killed. Its elements and its attributes are from that same one, and a value that's shown is that
   match's own.
4. A load that was reported as finished is never lost, even if others run at the same time. Only the
   load's own line or exit code counts as its report.
5. A load or a delete changes just one chapter of one book, and damages no book, even if another is
   moved or linked to BOOK meanwhile. A refused load changes nothing.
6. If a file is damaged, I'm told so, and never given a wrong answer. An attribute that's damaged, or
   was never kept, is never taken for one that's absent.
7. Each chapter comes once, in README.md's order, in both `list` and `query`, whatever order I loaded
   them in. Two different names are never taken for one chapter, even if their numbers are equal.
8. A chapter has exactly one outermost element, so a file that was cut short before that element's
   end is always refused.
9. When `--show` gives me a list, cutting off its fifth column leaves exactly what the query prints
   without the option.
10. A file whose size or modification time changed while it was read is never indexed from that reading.

## Other rules that a user would notice

### Names and markup
- A chapter's name can't be empty or have ASCII control characters. It needn't be UTF-8, and is
  printed as it was given. Names of chapters and elements are matched byte for byte, so case matters.
- An element's name starts with a letter, `_` or a character outside ASCII that isn't a space, and may
  go on with digits, `-`, `.` and `:`. So does an attribute's.
- Entities are only expanded in an attribute's value. A `<` in text or in a value has to be written
  `&lt;`.
- A reference such as `&#xE9;` needs its small `x` and its `;`, as in XML, and may have any number of
  leading zeros. One to a tab or a line break gives that character, and not a space.

### Queries
- A path has to be UTF-8, and so does the NAME of `--show`. Whatever follows `--show` is its NAME, even
  if it starts with a dash.
- The column of a refused path counts characters from the path's start, even past a line break in
  quotes. For a path that's too deep, it's the column of the 101st `[` or `not(`.
- A query with no matches succeeds. Querying or deleting a chapter that isn't there is refused.
- A query sees all the chapters as they stood at one moment.
- With `--count`, the NAME of `--show` is checked, but damage to its values isn't noticed.
- Old chapters that have to be loaded again are named a line each, in the order of chapters. A path with
  an attribute condition gets that refusal even if an index is damaged. When only `--show` needs the
  attributes, damage to any chapter that's covered is reported first.

### Books
- Generations are numbered across the whole book, and a finished load's number is never used again.
- Only a load accepts a folder that nothing has been loaded into. A folder only counts as new if it has
  neither a catalog nor an index file.
- Every command refuses a file in place of the folder, and takes `book/.` as `book`.
- `list` and `query` don't sync. If a load is killed just as it commits, they may show its generation,
  and a power cut may still bring the whole old one back.
- If BOOK is a link that's switched just as a load or a delete opens it, the command may exit with 3,
  saying that access is denied. Neither book has changed.
- If a chapter's index is damaged or lost, loading or deleting that chapter mends the book.
- If the catalog is damaged or lost, every command refuses, and the chapters have to be loaded into a
  new folder.
- If `catalog` has been made a symbolic link, a load or a delete exits with 3, and changes nothing.
- In the book's folder, `catalog`, names such as `12.index` and the hidden files of their unfinished
  saves belong to the program. Other files are left alone.
- If a file that's no longer used can't be removed, the command warns, removes the others and still
  succeeds. The next change tries again.
