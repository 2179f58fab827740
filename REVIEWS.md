# Reviews

## 2027-01-06, at 49aa2cb

Two bugs. Each needs something to be replaced while a load is using it, and in each the load exits
with 0 and gives no warning.

### 1. Replacing the book's folder during a load destroys the book that's put in its place

    { echo '<c>'; yes '<s id="a"/>' | head -n 3000000; echo '</c>'; } > big.xml
    echo '<s/>' | tmp/main load book 1 -
    for name in w x y z; do echo '<c><s/></c>' | tmp/main load rebuilt $name -; done
    tmp/main load book 2 big.xml &
    until ls -A book | grep -q 2.index; do :; done   # It has begun to save.
    mv book book.old; mv rebuilt book; wait $!

**Right:** the load lands whole in one of the two books, or fails, and `w`, `x`, `y` and `z` are still
there. A finished load is never lost (SPEC.md, and rule 4 in NOTES.md), and loading one chapter leaves
the others alone (rule 5).

**Seen,** in 3 runs of 3: the load prints its line and exits with 0. All four chapters are gone from
`list book`, and the index files of `y` and `z` have been deleted. It lists `1` and `2` instead, and
a query of either exits with 3, as damaged. `book.old` has no chapter `2`, so that load is lost too.
The same happens if `book` is a link, and is switched by `ln -sfn rebuilt book`.

### 2. A chapter's file that's saved during its load is indexed as part old text and part new

    text() { echo '<c>'; yes "<s id=\"$1\"/>" | head -n 1000; echo '</c>'; }
    text old > one.xml; text new > new.xml
    strace -o /dev/null -P "$PWD/one.xml" -e inject=pread64:delay_enter=1s:when=2 \
      tmp/main load mixed one one.xml &
    sleep 0.5; cp new.xml one.xml; wait $!
    tmp/main query mixed s --show id | cut -f 5 | uniq -c

**Right:** `1000 old`, `1000 new`, or a refused load. SPEC.md's purpose is that a half-written chapter
is never shown.

**Seen,** in 3 runs of 3: the load exits with 0, and the book has `292 old` and `708 new`, a text that
the file never held at any moment. strace only makes the timing sure. Without it, on a busy machine,
a plain `cp` started beside the load did this in 4 runs of 600, with files of 0.3 and 1.4 MB. The two
parts have to join into good markup, as after an edit that keeps the length. A save by rename was safe.

### For the owner to decide
- **An older `catalog` that's put back isn't noticed.** Load `1`, copy `catalog`, load `2` and `3`, and
  restore the copy. `list` shows just `1`, with exit code 0, and the next load uses number 2 again and
  does away with both newer index files.
- **`--show` is refused if an old chapter has a match,** where the ticket can be read as asking for an
  empty column. It's the open question in NOTES.md, and works as described there.
- **A file of your own such as `2026.index`** in the book's folder is deleted by the next load, without
  a word. NOTES.md reserves such names, but README.md doesn't warn of it.
- **A disk error in reading the chapter's file exits with 1,** though README.md gives 3 for a failure
  of the disk. Nothing is changed, but a script won't know to try again.
- **A repeated option keeps its last value,** so `--chapter 1 --chapter 2` quietly answers for `2` alone.
- **`--show` prints other control characters as they are,** as the ticket implies. So an author's
  `id="&#27;[2J"` reaches the terminal as an escape code.

### Tried, with nothing wrong
- 12,000 random queries of 300 books, against a separate model built on expat. They had conditions,
  `*`, `--show`, `--chapter`, `--count`, references, tags inside comments and CDATA, odd chapter names,
  reloads and deletes. All 1,500 files that were cut short were refused.
- A real kill at each system call of a first load, a reload and a delete, and a disk error or a full
  disk at each open, read, write, sync, rename and removal. Power cuts weren't tried.
- Every flipped bit and cut of a small catalog and index, and another generation's file in an index's
  place. Links, pipes, full or closed output, a book inside a book, and a query piped into a load.
- Four writers and four readers at once, for 4,700 loads and 25,000 queries with `--show`.
- Books written by the build from before attributes (adc578e), alone and mixed with new chapters.
- A million matches, levels, names or attributes, a 4.4 GB chapter, 2.3 GB of values, 3,000 chapters,
  a path of 60,000 steps, and nesting of 100 and 101. No command took 10 s.

## 2027-01-06, a second review, at 7f9f007

The code hasn't changed, so bugs 1 and 2 are still open. Bug 1 reaches further than was known, and
there's one small new bug.

### More of bug 1: `delete` destroys the new book too

    for name in 1 2; do echo '<s id="a"/>' | tmp/main load live $name -; done
    for name in w x y; do echo '<s/>' | tmp/main load next $name -; done
    strace -o /dev/null -e inject=renameat:delay_enter=1s tmp/main delete live 1 &
    sleep 0.5; mv live live.old; mv next live; wait $!

**Right:** `w`, `x` and `y` can still be queried. A finished load is never lost, and deleting one chapter
leaves the others alone (rules 4 and 5 in NOTES.md).

**Seen,** in 3 runs of 3: the delete exits with 0 and prints nothing. The index files of `w` and `y` are
gone, and `query live s` exits with 3. strace stands in for a slow disk, and this wasn't tried without
it. README.md only warns of this for a load.

### 3. A book whose path ends in `/.` can be read, but not changed

    echo '<s/>' | tmp/main load dotted 1 -
    tmp/main list dotted/.
    echo '<s/>' | tmp/main load dotted/. 2 -
    tmp/main delete dotted/. 1

**Right:** all four succeed, since `dotted/.` is the folder `dotted`. A script gets such a path from
`"$PWD/$book"` when the book is `.`.

**Seen,** every time: `list` and `query` work, but `load` and `delete` exit with 3, which README.md keeps
for damage or a failure of the disk or the output. They say "the path or the operation is invalid", and
don't name the path. Nothing is lost. `./.` fails too, while `.`, `dotted/` and `dotted/./` work.

### For the owner to decide
- **An XPath axis is taken for part of a name,** since names may have `:`. So
  `table[not(ancestor::section)]` and `table[not(child::title)]` list every table, with exit code 0.
  That fits NOTES.md, but an editor who knows XPath gets a wrong list, where `[1]` would be refused.
- **A chapter's file is refused if it's a link in the book's folder that leads out of it.** After
  `ln -s ../one.xml book/one.xml`, `load book 1 book/one.xml` exits with 1, and tells the user to edit
  package.stet. The same path loads into any other book, and `-` works. With `.` as the book, this
  rules out a linked folder of drafts.
- **A new index file has the loader's umask,** while the catalog keeps its mode. So after
  `chmod 600 book/*`, a reload leaves that chapter's names and values with mode 644 again. And a load under
  `umask 077` puts a file with mode 600 in a shared book, which every query of the whole book needs.
- **A load that finds the disk full as it saves the catalog leaves its whole index behind.** Only a load
  or a delete that succeeds removes it, and both need free space first. Seen with injected errors.
- **Running out of memory exits with 102** and a stack trace, which README.md doesn't give. The book
  is unharmed.

### Tried, with nothing wrong
- Power cuts, by replaying the real system calls on a model of a disk that drops unsynced data and any
  subset of unsynced names. That gave 13,900 states in 71 runs of loads and deletes, most with a real
  kill first. The model did find losses once it was made to ignore syncs.
- 24,000 mutated chapters and 12,000 mutated paths, against a separate grammar, with the offsets and
  values of the 9,000 chapters that were good. The one difference is harmless: a form feed is accepted
  before `=`, and before a closing tag's `>`.
- The order of 1,088 random names, with ties, long numbers and bytes that aren't UTF-8.
- Odd names for BOOK and FILE, names that start with a dash, `--`, copies of a book made of hard or
  symbolic links, and a link planted at the next index's name.
- Input from a socket, a terminal, a non-blocking pipe and a partly read file. A stalled reader of the
  output, which doesn't hold up a load. SIGINT, SIGTERM, SIGHUP and SIGSTOP. Limits on open files, file
  size and stack, and a disk without locks.
- A book replaced during a query, or while a load waits for the lock, and 200 first loads at once.
- Text meant to be slow, such as 50 MB of `-` in a comment, 30 MB of `&` or of leading zeros in a value,
  five million repeats of an attribute, and 2,000 interleaved names under `*`. No command took 2 s.

## Since then

Bugs 1, 2 and 3 have been fixed, and axes and repeated options are now refused. The owner has decided
that `--show` stays refused where an old chapter has a match.
