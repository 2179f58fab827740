# Notes

## Rules that must always hold
1. A query gives me every element that meets its path and all its conditions, and no other.
2. Each match comes once, in document order, even when elements of one name nest.
3. Whenever the program is killed, I see a chapter's whole old generation or its whole new one. Its
   elements and its attributes are always from the same one.
4. A load that was reported as finished is never lost, even if others run at the same time. Only the
   load's own line or exit code counts as its report.
5. Loading or deleting one chapter leaves the others alone, and a refused load changes nothing.
6. If a file is damaged, I'm told so, and never given a wrong answer.
7. Each chapter comes once, in the one order below, in both `list` and `query`, whatever order I
   loaded them in.
8. Two different names are never taken for one chapter, even if their numbers are equal.
9. A chapter has exactly one outermost element, so a file that was cut short before that element's
   end is always refused.
10. For any path P and condition C, `P[C]` and `P[not(C)]` between them give me each match of P
    exactly once.
11. An attribute that's damaged, or was never kept, is never taken for one that's absent.
12. When `--show` gives me a list, cutting off its fifth column leaves exactly what the query prints
    without the option.
13. A value that's shown is that match's own, from the same generation as its offsets.
14. A load or a delete never changes more than one book, or leaves either damaged, even if another
    book is moved or linked to BOOK meanwhile.
15. A file whose size or modification time changed while it was read is never indexed from that reading.

## Other rules that a user would notice
- Chapters are ordered by the bytes of their names, as `list` prints them, read as pieces: a whole run
  of digits is a number, and any other byte is a piece by itself. From the left, two numbers go by
  their values, however long, and any other two pieces by their first bytes. A name that runs out
  comes first. If all the pieces tie, as in `07` and `7`, the byte order of the whole names decides.
- `list` and `query` don't sync. If a load is killed just as it commits, they may show its generation,
  and a power cut may still bring the whole old one back.
- A chapter's name can't be empty or have ASCII control characters. It needn't be UTF-8, and is
  printed as it was given. A path has to be UTF-8. Names of chapters and elements are matched byte
  for byte, so case matters, and `07` and `7` are two chapters.
- An element's name starts with a letter, `_` or a character outside ASCII that isn't a space, and may
  go on with digits, `-`, `.` and `:`. So does an attribute's. Entities are only expanded in an
  attribute's value, and a `<` in text or in a value has to be written `&lt;`.
- A reference such as `&#xE9;` needs its small `x` and its `;`, as in XML, and may have any number of
  leading zeros. One to a tab or a line break gives that character, and not a space.
- The column of a refused path counts characters from the path's start, even past a line break in
  quotes. For a path that's too deep, it's the column of the 101st `[` or `not(`.
- A path with an attribute condition is refused if a chapter that it covers was loaded before
  attributes were kept, even if that chapter has none of the path's elements. Each such chapter is
  named on a line of its own, in the order of chapters. That refusal comes before any index is read,
  so it's given even if one is damaged.
- `--show` is only refused for the old chapters that have a match, which are named in the same way.
  It takes their indexes to know that, so damage to any chapter that's covered is reported first.
- With `--count`, the NAME of `--show` is checked, but its values aren't read, so neither an old
  chapter nor damage to those values is noticed.
- Whatever follows `--show` is its NAME, even if it starts with a dash. NAME has to be UTF-8.
- Generations are numbered across the whole book, and a finished load's number is never used again.
- A load makes the book's folder. Other commands refuse a folder that nothing has been loaded into.
  Every command refuses a file in place of the folder, and takes `book/.` as `book`.
- If BOOK is a link that's switched just as a load or a delete opens it, the command may exit with 3,
  saying that access is denied. Neither book has changed.
- Deleting or querying a chapter that isn't there is refused. A query with no matches succeeds.
- A query sees all the chapters as they stood at one moment. Loads and deletes wait for each other.
- A query that meets damage prints no matches. Loading or deleting that chapter mends the book.
- If the catalog is damaged or lost, every command refuses, and the chapters have to be loaded into a
  new folder. A folder only counts as new if it has neither a catalog nor an index file.
- In the book's folder, `catalog`, names such as `12.index` and the hidden files of their unfinished
  saves belong to the program. Other files are left alone. If `catalog` has been made a symbolic link,
  a load or a delete exits with 3, and changes nothing.
- If an old file can't be removed, the command warns, removes the others and still succeeds. The next
  change tries again.
