# chapters

`chapters` answers questions about the structure of a long book, such as "which notes are in a table
in a section?" You load each chapter's markup once. The program keeps an index of its nested elements
in a folder, and answers from that index without reading the chapter again. A crash never leaves half
of a chapter showing.

## Getting started

Build the program with `stet build -o chapters`. Then write a chapter, and load it into a folder called
`book` under the name `one`. The load makes the folder.

    $ echo '<section id="intro"><table><note type="source"/></table><table/></section>' > one.xml
    $ ./chapters load book one one.xml
    one	1	4

The load prints the chapter's name, its generation and its number of elements. A generation is one
load of a chapter, and loading that chapter again replaces it with a new one.

A query takes a path, which describes the elements that you want. This one finds each note that's
directly in a table that's anywhere in a section:

    $ ./chapters query book section//table/note
    one	27	48	2

Each match is a line with its chapter, start, end and depth, with tabs between them. The start and the
end are byte offsets in the loaded file, from the element's `<` to just past its last `>`. The outermost
element has depth 0. A query looks in all the chapters, and gives each match once, in document order.

    $ echo '<section id="methods"><note/><table><title/></table></section>' > two.xml
    $ ./chapters load book two two.xml
    two	2	4
    $ ./chapters query book section//note --count
    2

| Command | What it does |
|-|-|
| `load BOOK CHAPTER FILE` | It adds or replaces a chapter. If FILE is `-`, it reads standard input. |
| `query BOOK PATH` | It prints the matches. `--chapter NAME` looks in one chapter, `--count` only counts, and `--show NAME` adds an attribute's value. |
| `list BOOK` | It prints each chapter's name, generation and number of elements. |
| `delete BOOK CHAPTER` | It deletes a chapter, and prints nothing. |

Commands may run at the same time. Loads and deletes wait for each other.

## Paths

A path is a row of steps, each of which is an element's name, or `*` for any name. Between two steps,
`/` means a child and `//` means at any depth below. The matches are the last step's elements. A path
starts anywhere in a chapter, unless it begins with one `/`, which starts it at the outermost element.

Any step may end with conditions in square brackets, and an element has to meet them all:

| Condition | When an element meets it |
|-|-|
| `note[@type]` | It has that attribute, even an empty one. |
| `note[@type="query"]` | The attribute has exactly that value. Either kind of quote will do, and what's between them is taken as it stands, even `/`, `]` or `&`. |
| `table[title]`, `table[row/entry]`, `section[.//note]` | That path finds something inside it. The first step is a child, or after `.//` anything below. Its steps may have `*` and conditions too. |
| `table[not(title)]` | It doesn't meet the condition in the parentheses, which may be any of these four kinds. Without a `(`, `not` is an ordinary name. |

This finds the introduction's tables that cite no source:

    $ ./chapters query book 'section[@id="intro"]//table[not(.//note[@type="source"])]'
    one	56	64	1

`--show NAME` adds a fifth column, with each match's own value of the attribute NAME. This says which
sections have a table:

    $ ./chapters query book 'section[table]' --show id
    one	0	74	0	intro
    two	0	62	0	methods

The column is empty if the element hasn't got that attribute, and any tab, line feed or carriage return
in a value is printed as one space. NAME is written as in `[@NAME]`, without the `@`, and anything else
is refused. With `--count`, only the count is printed.

## Chapters

A chapter's markup is like XML, in UTF-8. It has one outermost element, with `<a>…</a>` and `<a/>` nested
in it. Text, comments, CDATA and `<?…?>` are passed over. Some things that XML forbids are accepted,
such as a bare `&` or a repeated attribute, but a DOCTYPE is refused.

Chapters come in the order of their names in both `list` and `query`, with `2` before `10`. `preface` and
Roman numerals are just letters, so a preface needs a name such as `0-preface`.

    $ ./chapters load book 10 one.xml
    10	3	4
    $ ./chapters load book 2 two.xml
    2	4	4
    $ ./chapters delete book one
    $ ./chapters list book
    2	4	4
    10	3	4
    two	2	4

## Exit codes

| Code | What it means |
|-|-|
| 0 | The command succeeded. |
| 1 | The request was refused, and nothing changed. A disk error in reading the chapter's file also exits with 1. |
| 2 | The command line is bad. That includes giving `--chapter` or `--show` twice, even with the same value. |
| 3 | The book is damaged, or the disk or the output failed. A change has happened wholly or not at all, and it's safe to try again. |
| 102 | The program ran out of memory. |
| 141 | The reader of a list of chapters or matches has gone, as after `head`. Nothing is reported. |

## How it's stored

Each load writes a new file such as `12.index`, with a sorted list of (start, end, depth) for each
element name, and one of (start, value) for each attribute name. It then replaces the file `catalog`,
which names each chapter's generation, in one atomic step, and only after that removes the previous
index. A query reads just the lists that it needs, and joins them in one pass for each step or condition.
It holds up no load or delete unless one overtakes it, and then it takes the lock and tries once more.

A load holds its chapter in memory, and a query holds its lists and matches. A 180 MB chapter with ten
million elements loaded in 1.3 s and 430 MB. There, a query with two million matches took 0.5 s, and
`*[not(*)]` took 1.1 s and 960 MB. A chapter with ten million elements and twenty million attributes
loaded in 2.5 s and 1.6 GB, and `--show id` took 1.6 s and 1.3 GB for its ten million matches.

In src/, writer.stet changes a book, reader.stet answers from one, and store.stet names its files.
markup.stet reads a chapter, and query.stet reads a path and finds its matches. The tests of whole
commands are in src/end_to_end/, and NOTES.md has the rules that every change has to keep.

## What's proved, and what's tested

`stet prove` proves these things for every input:
- A chapter that's accepted is indexed as a tree, so `a/b` finds a `b` just when the nearest element
  around it is an `a`.
- If the index files are as their loads saved them, a query that succeeds prints exactly the indexed
  elements that match its steps and conditions, each once and in document order, or else their count.
  `--show` only adds each match's own value. Such a file is never called damaged if it can be opened.
- A query answers from one catalog, for the chapter that was asked for, or else for each one once, in
  the order that's given below. It prints no matches unless it has the whole answer.
- A query never tests or shows an attribute in an old chapter, and only asks for a chapter to be loaded
  again in the cases that are given below.
- A load or a delete works in one folder, under its lock, and changes just the named chapter in the
  catalog. It only succeeds once its files have been saved and synced.
- A load saves its whole index before the catalog names it, under a number that the catalog hasn't given
  out. An index is only removed once a catalog without it has been saved.
- Apart from `--help`, a command only exits with 0 if it succeeded. One that exits with 1 or 2 has
  saved no index or catalog, and removed no index.
- No two of a book's files share a name, and a query looks for each under the name that it was saved
  with. If the book's path has a dot, finding the catalog under its name is only tested.

The proofs are about one command at a time. They don't say what the disk keeps after a crash or what
other commands do meanwhile, and they don't rule out a panic.

As it runs, a command tests the checksum of the catalog and of each list that it reads, and that the list
is in order. A checksum has 32 bits, so it catches accidents, and not forgery.

The rest is only tested, by `stet test --scripts`, which also runs this page's examples:
- Reading a chapter's file into an index, and a path into steps and conditions, is compared with a model
  that walks a tree.
- Kills, power cuts and disk errors are simulated, and real loads are killed, to show that the old
  generation or the new one is left, and that no finished load is lost.
- Commands are run at the same time, and books are swapped and files saved in the middle of a load.
- Small files are damaged with every flipped bit and cut, and books from earlier versions are read.
- Other tests check that valid commands succeed, and stay quick with a million elements. They also check
  the other output and exit codes, and which files a cleanup takes for the book's own.

## Limits

- A file of your own with a name such as `2026.index` in the book's folder is deleted by the next change.
- If an older `catalog` is put back, nothing notices, and the next change removes the newer indexes. So
  back up and restore the whole folder.
- A chapter's file is refused if it's reached by a link that leads out of the book's folder.
- A new index file has the loader's umask. A full disk can leave an unused index until a change succeeds.
- `--show` prints control characters other than tabs and line breaks as they are.

## Details and rare cases

**Some paths are refused,** with the column of the mistake. Brackets and `not(` may nest 100 deep, counted
together, and no deeper. Forms such as `[]`, `[1]`, `[//note]` or a space outside quotes aren't paths.
XPath's axes, such as `ancestor::section`, aren't supported, so `::` in a name is refused at its first
colon. `db:table`, `xml:id` and `::` in a quoted value are fine. A chapter may have `::` in its names,
and `*` finds those elements.

**Attributes are matched byte for byte,** by name and by value, once a chapter's value has been read like
this. `--show` prints that same value.
- A tab, line feed or carriage return that's written in it becomes one space, as does a CR LF pair.
- Then `&amp;`, `&lt;`, `&gt;`, `&quot;`, `&apos;` and references such as `&#233;` or `&#xE9;` become
  their characters, in one pass. Any other `&` stays as written, as in `&mdash;` or `&#0;`.
- If a tag repeats an attribute, the first counts.

**The exact order of chapters** puts these names in order: `2`, `2.9`, `2.10`, `2a`, `07`, `7`, `10`,
`Index`, `ch2`, `ch10`, `cha`.
- A name's bytes, as `list` prints them, are read as pieces. A whole run of the digits `0` to `9` is
  one piece, a number. Every other byte is a piece by itself, even a dot or a dash.
- Pieces are compared from the left. Two numbers go by their values, however long they are, and any
  other two pieces by their first bytes. A name that runs out of pieces comes first.
- If all the pieces tie, the byte order of the whole names decides, so `07` and `7` are two chapters.

**An old chapter is one that was loaded before attributes were kept.** Its book still opens, and may
have new chapters too. A path with an attribute condition is refused if it covers an old chapter, even
one with none of the path's elements, and each such chapter is named as one to load again. `--show` is
refused in the same way for the old chapters that have a match, since an empty column would say that the
element has no such attribute. That doesn't apply with `--count`, and any other query works on both
kinds. Once this version has changed a book, don't go back to one that kept no attributes, which would
call the catalog damaged.

**A book may be replaced during a change.** A load or a delete opens the book's folder once, just before
it waits for its turn. If another book is moved or linked to BOOK after that, the change goes to the
first book, wherever it is now, and the other is left alone. A load that finds nothing at BOOK, as between
two `mv` commands, starts a new book there. Switching a link by a rename leaves no such gap.

**A file that changes during its load is refused** with exit code 1, if it's a regular file and its size
or modification time isn't the same after the reading as before. Load it again once it's saved. Standard
input, even `- < file`, and pipes are taken as they come. A save that renames a new file into place is
safe, as the load gets the whole of the file that it opened. Two kinds of change can't be noticed:
- One leaves the size and the time as they were. The time may be put back, as by `cp -p`, or the write may
  come within one tick of the disk's clock, or through a memory mapping. A network disk may also report
  an old size and time.
- The other is a save that began before the reading, and is paused or still inside one long write
  throughout it. What has been written so far is then only refused if it's bad markup.
