# chapters

Keeps an index of a book's nested elements in a folder, and answers questions such as "which notes
are in a table in a section?" from that index alone. A crash never shows half of a chapter.

Build it with `stet build -o chapters`. Then:

    $ echo '<section><section><table><note/></table></section><note/></section>' > one.xml
    $ ./chapters load book one one.xml
    one	1	5
    $ ./chapters query book section//table/note
    one	25	32	3
    $ ./chapters query book section//note --count
    2
    $ ./chapters delete book one

| Command | What it does | It prints, with tabs between |
|-|-|-|
| `load BOOK CHAPTER FILE` | Adds or replaces a chapter. `-` is standard input | chapter, generation, number of elements |
| `list BOOK` | Lists the chapters | the same, for each |
| `query BOOK PATH` | Finds elements. `--chapter NAME` looks in one chapter, `--count` only counts, and `--show NAME` adds an attribute | chapter, start, end and depth of each match, and with `--show`, its value |
| `delete BOOK CHAPTER` | Deletes a chapter | nothing |

Start and end are byte offsets in the loaded file, from the element's `<` to just past its last `>`.
The outermost element has depth 0. Giving `--chapter` or `--show` twice is a bad command line, even with
the same value.

**Chapters** come in the same order in `list` and `query`, with `2` before `10`:
- A name's bytes, as `list` prints them, are read as pieces. A whole run of the digits `0` to `9` is
  one piece, a number. Every other byte is a piece by itself, even a dot or a dash.
- Pieces are compared from the left. Two numbers go by their values, however long they are, and any
  other two pieces by their first bytes. A name that runs out of pieces comes first.
- If all the pieces tie, the byte order of the whole names decides. `07` and `7` are two chapters.

So these are in order: `2`, `2.9`, `2.10`, `2a`, `07`, `7`, `10`, `Index`, `ch2`, `ch10`, `cha`.
The order comes from the names alone. `preface` and Roman numerals are just letters, so a preface
needs a name such as `0-preface`.

The exit code is 1 if the request was refused and nothing changed, 2 for a bad command line, and 3
for a damaged book or a failure of the disk or the output. After a 3, a change has happened wholly
or not at all, and it's safe to try again. A list of chapters or matches whose reader has gone, as
after `| head`, ends quietly with 141.

**A file that changes during its load** is refused with exit code 1, if it's a regular file and its size
or modification time isn't the same after the reading as before. Load it again once it's saved. That
rule can't notice:
- A change that leaves both as they were. The size may be kept and the time put back, as by `cp -p`, or
  the write may come within one tick of the disk's clock, or through a memory mapping. A network disk
  may also report an old size and time.
- A save that began before the reading, and is paused or still inside one long write throughout it.
  What has been written so far is then only refused if it's bad markup.

Standard input, even `- < file`, and pipes are taken as they come. A save that renames a new file into
place is safe, as the load gets the whole of the file that it opened.

**Markup** is like XML, in UTF-8: one outermost element, with `<a>…</a>` and `<a/>` nested in it. Text,
comments, CDATA and `<?…?>` are passed over. Some things that XML forbids are accepted, such as a
bare `&` or a repeated attribute. A DOCTYPE is refused.

**Attributes** are kept. Names and values are matched byte for byte, once a chapter's value has been
read like this:
- A tab, line feed or carriage return written in it becomes one space, as does a CR LF pair.
- Then `&amp;`, `&lt;`, `&gt;`, `&quot;`, `&apos;` and references such as `&#233;` or `&#xE9;` become
  their characters, in one pass. Any other `&` stays as written, as in `&mdash;` or `&#0;`.
- If a tag repeats an attribute, the first counts.

**Paths** are names with `/` (child) or `//` (at any depth below) between them, and find the elements
with the last name. A path starts anywhere, unless it begins with one `/`, for the outermost element.
In any step, `*` stands for an element of any name. Any step may end with conditions in square
brackets, and an element has to meet them all:

| Condition | An element meets it if |
|-|-|
| `note[@type]` | It has that attribute, even an empty one |
| `note[@type="query"]` | The attribute has exactly that value. Either kind of quote will do, and what's between them is taken as it stands, even `/`, `]` or `&` |
| `table[title]`, `table[row/entry]`, `section[.//note]` | That path finds something inside it. The first step is a child, or after `.//` anything below. Its steps may have `*` and conditions too |
| `table[not(title)]` | It doesn't meet the condition in the parentheses, which may be any of these four kinds. Without a `(`, `not` is an ordinary name |

A condition only filters, so the matches are still the last step's elements. This finds the
introduction's tables that cite no source:

    $ echo '<section id="intro"><table><note type="source"/></table><table/></section>' > two.xml
    $ ./chapters load book two two.xml
    two	2	4
    $ ./chapters query book 'section[@id="intro"]//table[not(.//note[@type="source"])]'
    two	56	64	1

Brackets and `not(` may nest 100 deep, counted together. A deeper path is refused, with its column.
So is any other form, such as `[]`, `[1]`, `[//note]` or a space outside quotes.

XPath's axes, such as `ancestor::section`, aren't supported, so a path with `::` in a name is refused,
with the column of the first of those colons. `db:table`, `xml:id` and `::` in a quoted value are fine.
A chapter may have `::` in its names, and `*` finds those elements.

**`--show NAME`** adds a tab and a fifth column to each match, with that element's own value of the
attribute NAME:

    $ ./chapters query book 'section[table[not(title)]]' --show id
    one	9	50	1	
    two	0	74	0	intro

- The value is the one that a condition would compare, but each tab, line feed or carriage return
  that's still in it is printed as one space. The column is empty if the element hasn't got one.
- NAME is written as in `[@NAME]`, without the `@`, and anything else is refused. The path needn't
  mention it.
- With `--count`, only the count is printed.

**Books from before attributes were kept** still open, and may mix old and new generations. Any path
without an attribute condition works on both. A path with one is refused if it covers an old
chapter, and each such chapter is named as one to load again. `--show` is refused in the same way if
an old chapter has a match, since an empty column would say that the element has no such attribute.
That doesn't apply with `--count`. Once this version has changed a book, don't go back to one that
kept no attributes, which would call the catalog damaged.

## How it's stored

Each load writes a new file such as `12.index`, with a sorted list of (start, end, depth) for each
element name, and one of (start, value) for each attribute name. It then replaces `catalog`, which
names each chapter's generation, in one atomic step, and only after that removes the old file. A
query reads just the lists that its path and `--show` name, tests their checksums, and joins them in
one pass for each step or condition, and one for `--show`. For `*`, it merges all the elements' lists.
Commands may run at the same time.

A load or a delete opens the book's folder once, just before it waits for its turn, and works only in
that folder. So if another book is moved or linked to BOOK after that, the change goes to the old book,
wherever it is now, and the new one is left alone. A load that finds nothing at BOOK, as between two
`mv` commands, starts a new book there. Switching a link by a rename leaves no such gap.

A load holds its chapter in memory, and a query its lists and matches. A 180 MB chapter with ten
million elements loaded in 1.3 s and 430 MB, and a query with two million matches took 0.5 s.
`*[not(*)]` took 1.1 s and 960 MB there. A chapter with ten million elements and twenty million
attributes loaded in 2.5 s and 1.6 GB, and `*[@id="n7777"]` took 1.4 s among its ten million ids.
`--show id` took 0.2 s and 140 MB for a million matches, and 1.6 s and 1.3 GB for ten million.

## What's proved, and what's tested

**Proved, for every input,** within the limits that follow these lists.

Of every command:
- Apart from `--help`, it only exits with 0 if it succeeded, with the arguments that it was given.
- Only `load` loads a chapter and only `delete` deletes one, and just the one that was named.

Of the markup:
- A chapter that's accepted is indexed as a tree. One element is around all the others, no two spans
  partly overlap, and each depth is one more than that of the nearest element around it. So
  `a/b` finds a `b` just when the nearest element around it is an `a`.

Of the order of chapters:
- Names are compared by the rule above, for any bytes and numbers of any length. Of two different
  names exactly one comes first, and no three go round in a circle, so a book has just one order.
- `list` gets each of the catalog's chapters once, in that order. Printing them is only tested.

Of a query that succeeds:
- It reads the chapters from one catalog, and answers for the one that was asked for, or else for
  each of them once, in that same order.
- A chapter's answer has exactly the elements of its index that match the path's steps and meet all
  their conditions, each once and in document order.
- So for a path `P` and a condition `C`, `P[C]` and `P[not(C)]` between them give each match of `P`
  exactly once.
- `--show` doesn't change the matches. Each one's value is the one that a condition would find on it,
  and comes from the same index as its offsets.
- It never tests or shows an attribute in an old chapter, one loaded before attributes were kept.
- It prints the whole answer, or its count, and nothing else. `--show` only adds a tab and the value
  to each line, with spaces for the value's tabs, line feeds and carriage returns.

Of a query that doesn't:
- It prints no matches unless it has the whole answer.
- It only asks for old chapters to be loaded again in two cases. With an attribute condition, it asks
  for every old chapter that it covers. Otherwise, when it would list matches with `--show`, it asks
  for just the old chapters that have a match. Printing their names is only tested.
- An intact index file that can be opened is never called damaged.
- Before it reports a damaged index, it reads the catalog again. If a load or a delete has changed
  that, it takes the lock and tries once more.

Of any query:
- It only takes the lock, which makes loads and deletes wait, after it has seen the catalog change.

Of loads and deletes:
- Each opens at most one folder to change, and saves and removes files only through that open folder.
- Each takes the lock and syncs the folder before it reads the catalog, and still holds that lock
  whenever it saves a file or removes an index.
- A load saves no index until the book has a catalog, and only starts a new book if it found neither
  a catalog nor an index file. Telling index files by their names is only tested.
- A load saves just one index file, with all of the index's elements and attributes, before the
  catalog names it. Its number is above any that the catalog has given out.
- Each only succeeds, and a load is only reported, once its files have been saved and synced. The new
  catalog has the change, and every other chapter as in the catalog that the command read.
- An index file is only removed once a catalog without its number has been saved. A cleanup tries to
  remove every such file that it finds, even if some can't be removed.
- A command that exits with 1 or 2 has saved no index and no catalog, and removed no index.

**Where the proofs stop:**
- What they say of matches and values holds if the index file is intact, just as its load saved it.
  That the index agrees with the chapter's text, and that a path is read as you meant, is only tested.
- They don't cover reading the chapter's file.
- They're about one command at a time. They don't say what the disk keeps after a crash, or what other
  commands do meanwhile, and they don't rule out a panic.

**Checked at run time:** the checksum of the catalog and of each block that's read, and that each
list that's read is in order. A checksum has 32 bits, so it catches accidents, and not forgery.
Nor does it show that a catalog is the latest, if an older copy has been put back.

**Only tested:**
- That good markup is accepted and bad markup refused, and that the tree has just the text's elements,
  under their names, at their offsets and with their attributes' values. Also reading a path into steps
  and conditions. Both are compared with a model that walks a tree.
- That conditions and `*` stay quick with a million nested elements, or a million different values,
  and `--show` with a million matches.
- Which names `--show` accepts, that axes and repeated options are refused, and that `book/.` is `book`.
- That books saved by earlier versions can still be read.
- That valid commands succeed, the other exit codes, and what `load` and `list` print.
- That different generations and the catalog have different file names, and that old files do go.
  Also that a query looks for each file under the name that a load gave it.
- That a change is whole in one book, and the other keeps every byte, when a second book is moved or
  linked to BOOK before any one of the change's file operations.
- That a file whose size or time changes during its reading is refused, with a save before each of the
  load's file operations.
- That a cleanup tells the book's unfinished saves from all other files.
- That damage is noticed, with every flipped bit and cut of small files, and with failing reads.
- That two commands at once act as if they took turns, that three at once lose no load, that a book
  being started isn't called damaged, and that a query holds the lock throughout its second try.
- That those saves really leave the old generation or the new one, and lose no finished load: under
  simulated kills, power cuts and disk errors, a power cut after a kill, and real kills.
