# Notes

## Open questions about the spec
- **Which chapter comes first?** The spec gives document order within a chapter, and no order among
  chapters. They come in the byte order of their names, so `02` is before `10`, but `2` is after it.
- **May a chapter have several outermost elements?** The spec leaves the markup open. Here it has
  exactly one, so that input which was cut short is always refused, and never loaded as a chapter.
- **Does seeing a generation count as its load being reported?** Here only the load's own line or
  exit code does. If it's killed just as it commits, `list` and `query` may show the new generation,
  and a power cut may still bring the whole old one back. Readers would have to sync to prevent that.

## Rules that must always hold
1. A query gives me every element that matches its path, and no other.
2. Each match comes once, in document order, even when elements of one name nest.
3. Whenever the program is killed, I see a chapter's whole old generation or its whole new one.
4. A load that was reported as finished is never lost, even if others run at the same time.
5. Loading or deleting one chapter leaves the others alone, and a refused load changes nothing.
6. If a file is damaged, I'm told so, and never given a wrong answer.

## Other rules that a user would notice
- A chapter's name can't be empty or have ASCII control characters. It needn't be UTF-8, and is
  printed as it was given. A path has to be UTF-8. Names of chapters and elements are compared byte
  for byte, so case matters.
- An element's name starts with a letter, `_` or a character outside ASCII that isn't a space, and may
  go on with digits, `-`, `.` and `:`. Entities aren't expanded, and a `<` in text has to be written
  `&lt;`.
- Generations are numbered across the whole book, and a finished load's number is never used again.
- A load makes the book's folder. Other commands refuse a folder that nothing has been loaded into.
  Every command refuses a file in place of the folder.
- Deleting or querying a chapter that isn't there is refused. A query with no matches succeeds.
- A query sees all the chapters as they stood at one moment. Loads and deletes wait for each other.
- A query that meets damage prints no matches. Loading or deleting that chapter mends the book.
- If the catalog is damaged or lost, every command refuses, and the chapters have to be loaded into a
  new folder. A folder only counts as new if it has neither a catalog nor an index file.
- In the book's folder, `catalog`, names such as `12.index` and the hidden files of unfinished saves
  belong to the program. Other files are left alone.
- If an old file can't be removed, the command warns, removes the others and still succeeds. The next
  change tries again.
