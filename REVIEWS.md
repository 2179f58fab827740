# Reviews

## 2027-01-06, at 49aa2cb

Two bugs. Each needs something to be replaced while a load is using it, and in each the load exits
with 0 and gives no warning.

### 1. Replacing the book's folder during a load destroys the book that's put in its place

    { echo '<c>'; yes '<s id="a"/>' | head -n 3000000; echo '</c>'; } > big.xml
    echo '<s/>' | tmp/main load book 1 -
    for name in w x y z; do echo '<c><s/></c>' | tmp/main load rebuilt $name -; done
    tmp/main load book 2 big.xml &
    until ls -A book | grep -q 2.index; do :; done   # It has begun to save.
    mv book book.old; mv rebuilt book; wait $!

**Right:** the load lands whole in one of the two books, or fails, and `w`, `x`, `y` and `z` are still
there. A finished load is never lost (SPEC.md, and rule 4 in NOTES.md), and loading one chapter leaves
the others alone (rule 5).

**Seen,** in 3 runs of 3: the load prints its line and exits with 0. All four chapters are gone from
`list book`, and the index files of `y` and `z` have been deleted. It lists `1` and `2` instead, and
a query of either exits with 3, as damaged. `book.old` has no chapter `2`, so that load is lost too.
The same happens if `book` is a link, and is switched by `ln -sfn rebuilt book`.

### 2. A chapter's file that's saved during its load is indexed as part old text and part new

    text() { echo '<c>'; yes "<s id=\"$1\"/>" | head -n 1000; echo '</c>'; }
    text old > one.xml; text new > new.xml
    strace -o /dev/null -P "$PWD/one.xml" -e inject=pread64:delay_enter=1s:when=2 \
      tmp/main load mixed one one.xml &
    sleep 0.5; cp new.xml one.xml; wait $!
    tmp/main query mixed s --show id | cut -f 5 | uniq -c

**Right:** `1000 old`, `1000 new`, or a refused load. SPEC.md's purpose is that a half-written chapter
is never shown.

**Seen,** in 3 runs of 3: the load exits with 0, and the book has `292 old` and `708 new`, a text that
the file never held at any moment. strace only makes the timing sure. Without it, on a busy machine,
a plain `cp` started beside the load did this in 4 runs of 600, with files of 0.3 and 1.4 MB. The two
parts have to join into good markup, as after an edit that keeps the length. A save by rename was safe.

### For the owner to decide
- **An older `catalog` that's put back isn't noticed.** Load `1`, copy `catalog`, load `2` and `3`, and
  restore the copy. `list` shows just `1`, with exit code 0, and the next load uses number 2 again and
  does away with both newer index files.
- **`--show` is refused if an old chapter has a match,** where the ticket can be read as asking for an
  empty column. It's the open question in NOTES.md, and works as described there.
- **A file of your own such as `2026.index`** in the book's folder is deleted by the next load, without
  a word. NOTES.md reserves such names, but README.md doesn't warn of it.
- **A disk error in reading the chapter's file exits with 1,** though README.md gives 3 for a failure
  of the disk. Nothing is changed, but a script won't know to try again.
- **A repeated option keeps its last value,** so `--chapter 1 --chapter 2` quietly answers for `2` alone.
- **`--show` prints other control characters as they are,** as the ticket implies. So an author's
  `id="&#27;[2J"` reaches the terminal as an escape code.

### Tried, with nothing wrong
- 12,000 random queries of 300 books, against a separate model built on expat. They had conditions,
  `*`, `--show`, `--chapter`, `--count`, references, tags inside comments and CDATA, odd chapter names,
  reloads and deletes. All 1,500 files that were cut short were refused.
- A real kill at each system call of a first load, a reload and a delete, and a disk error or a full
  disk at each open, read, write, sync, rename and removal. Power cuts weren't tried.
- Every flipped bit and cut of a small catalog and index, and another generation's file in an index's
  place. Links, pipes, full or closed output, a book inside a book, and a query piped into a load.
- Four writers and four readers at once, for 4,700 loads and 25,000 queries with `--show`.
- Books written by the build from before attributes (adc578e), alone and mixed with new chapters.
- A million matches, levels, names or attributes, a 4.4 GB chapter, 2.3 GB of values, 3,000 chapters,
  a path of 60,000 steps, and nesting of 100 and 101. No command took 10 s.
