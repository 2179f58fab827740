# chapters

Keeps an index of a book's nested elements in a folder, and answers questions such as "which notes
are in a table in a section?" from that index alone. A crash never shows half of a chapter.

Build it with `stet build -o chapters`. Then:

    $ echo '<section><section><table><note/></table></section><note/></section>' > one.xml
    $ ./chapters load book one one.xml
    one	1	5
    $ ./chapters query book section//table/note
    one	25	32	3
    $ ./chapters query book section//note --count
    2
    $ ./chapters delete book one

| Command | What it does | It prints, with tabs between |
|-|-|-|
| `load BOOK CHAPTER FILE` | Adds or replaces a chapter. `-` is standard input | chapter, generation, number of elements |
| `list BOOK` | Lists the chapters | the same, for each |
| `query BOOK PATH` | Finds elements. `--chapter NAME` looks in one chapter, and `--count` only counts | chapter, start, end and depth of each match |
| `delete BOOK CHAPTER` | Deletes a chapter | nothing |

Start and end are byte offsets in the loaded file, from the element's `<` to just past its last `>`.
The outermost element has depth 0. Chapters come in the order of their names.

The exit code is 1 if the request was refused and nothing changed, 2 for a bad command line, and 3
for a damaged book or a failure of the disk or the output. After a 3, a change has happened wholly
or not at all, and it's safe to try again.

**Markup** is a subset of XML, in UTF-8: one outermost element, with `<a>…</a>` and `<a/>` nested in
it. Text, attributes, comments, CDATA and `<?…?>` are passed over. A DOCTYPE is refused.

**Paths** are names with `/` (child) or `//` (at any depth below) between them, and find the elements
with the last name. A path starts anywhere, unless it begins with one `/`, for the outermost element.

## How it's stored

Each load writes a new file such as `12.index`, with a sorted list of (start, end, depth) for each
element name. It then replaces `catalog`, which names each chapter's generation, in one atomic step,
and only after that removes the old file. A query reads just the lists that its path names, tests
their checksums, and joins them in one pass for each step. Commands may run at the same time.

A load holds its chapter in memory, and a query its lists and matches. A 180 MB chapter with ten
million elements loaded in 1.3 s and 430 MB, and a query with two million matches took 0.5 s.

## What's proved, and what's tested

Proved, for every input:
- Given a chapter's lists and a path's steps, the answer has exactly the elements that match, each
  once and in document order.
- A load saves its index before the catalog that names it, under a number that no chapter has.
- A load or a delete only succeeds once its catalog has been saved durably, and that catalog leaves
  every other chapter as it was.
- An index is only removed once a catalog without its number has been saved.

Checked at run time: the checksum of the catalog and of each block that's read, and that each list is
in order when it's built or read.

Only tested:
- Reading markup and paths, the order of chapters, and the output, against a model that walks a tree.
- The files' names and bytes, and that damage is noticed, with every flipped bit and cut of small ones.
- That those saves really leave the old generation or the new one, and lose no finished load: under
  simulated kills, power cuts, disk errors and simultaneous commands, and under real kills.
