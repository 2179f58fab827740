# Notes

## Open questions about the spec
- **Which chapter comes first?** The spec gives document order within a chapter, and no order among
  chapters. They come in the byte order of their names, so `02` is before `10`, but `2` is after it.
- **May a chapter have several outermost elements?** The spec leaves the markup open. Here it has
  exactly one, so that input which was cut short is always refused, and never loaded as a chapter.

## Rules that must always hold
1. A query gives me every element that matches its path, and no other.
2. Each match comes once, in document order, even when elements of one name nest.
3. Whenever the program is killed, I see a chapter's whole old generation or its whole new one.
4. A load that was reported as finished is never lost, even if others run at the same time.
5. Loading or deleting one chapter leaves the others alone, and a refused load changes nothing.
6. If a file is damaged, I'm told so, and never given a wrong answer.
