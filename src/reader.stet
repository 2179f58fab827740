// Lists a book's chapters and answers queries. Readers seldom need the lock (see
// `find_with_retry`), and go by the book's path, so their second try is in whichever book is there
// by then.
import io
import ./catalog { Catalog, ChapterName, Generation, precedes }
import ./entries { Entries, Entry }
import ./index_file
import ./query { Query }
import ./store { BookFile, CatalogFile, Problem }
import ./tree { Index, ListName }

// A query needs these chapters' attributes, and they were loaded before any were kept.
pub data OldChapters { names: List<ChapterName> }

// What a query found in one chapter. `values` has each match's value of the attribute that's shown.
// It's none if there's no such attribute to show, or the chapter is old.
pub data Answer { matches: Entries, values: List<Text?>? }
  where values is not some(list) or list.size == matches.items.size

pub fn list(book: Path) -> List<(ChapterName, Generation)> {
  claim never uses files except [files.read]
  claim before read_catalog(from) { from == book }
  claim if succeeds {
    last read_catalog returned some(catalog) and catalog.is_listed_by(result)
  }

  read_existing_catalog(book).in_order()
}

// Answers a query in one chapter, or else in all of them, as they stand at one moment. It returns
// the whole answer at once, so that neither damage nor a retry leaves part of one printed.
pub fn find_with_retry(
  book: Path,
  steps: Query,
  only: ChapterName?,
  shown: Text?,
) -> List<(ChapterName, Answer)> {
  claim never uses files except [files.read, io.Folder.lock]
  claim before read_catalog(from) { from == book }

  // The whole answer comes from one catalog.
  claim if succeeds {
    last read_catalog returned some(catalog)
      and has_chapters(result, catalog, only)
      and has_matches(result, steps, shown, book, catalog)
  }

  // A path with an attribute gets no answer if it covers an old chapter, and the refusal names just
  // the old chapters that it covers.
  claim if succeeds and query.mentions_attribute(steps) {
    last read_catalog returned some(catalog) and not covers_old_chapter(catalog, only)
  }

  // Any other path is only refused for that if it shows an attribute, and names just the old
  // chapters that have matches.
  claim if fails OldChapters(refused) {
    last read_catalog returned some(catalog)
      and are_to_load_again(refused.names, steps, only, shown, book, catalog)
  }

  // A value that was never kept isn't shown as one that's absent.
  claim if succeeds and shown is not none { can_show(result) }

  // An index is only called damaged if the catalog is the same afterward, or on a second try, which
  // is from a catalog that was read with the lock.
  claim if fails Problem.damaged(_) and read_catalog never failed {
    find_in_catalog.calls.size == 2
      or after find_in_catalog(_, catalog, _, _, _) failed _ { read_catalog returned some(catalog) }
  }

  claim before find_in_catalog(_, catalog, _, _, _) {
    find_in_catalog never called
      or (lock_to_read(book) returned _
        and after lock_to_read(_) returned _ { read_catalog returned some(catalog) })
  }

  // It only holds writers off once one has got through, so queries can't keep them out for good.
  claim before io.Folder.lock(_, _, _) {
    any read_catalog(_) returned one {
      any read_catalog(_) returned other { one != other }
    }
  }

  // The first try takes no lock, so a writer may remove a file that this catalog names. That looks
  // like damage, but a writer replaces the catalog first.
  first = read_existing_catalog(book)
  find_in_catalog(book, first, steps, only, shown) catch Problem.damaged(file) {
    if read_existing_catalog(book) == first { fail Problem.damaged(file) }
    _lock = lock_to_read(book)
    find_in_catalog(book, read_existing_catalog(book), steps, only, shown)
  }
}

// One try at a query, in the generations that this catalog names.
fn find_in_catalog(
  book: Path,
  catalog: Catalog,
  steps: Query,
  only: ChapterName?,
  shown: Text?,
) -> List<(ChapterName, Answer)> {
  claim if succeeds {
    has_chapters(result, catalog, only) and has_matches(result, steps, shown, book, catalog)
  }

  claim if query.mentions_attribute(steps) and covers_old_chapter(catalog, only) {
    fails OldChapters(_)
  }

  claim if fails OldChapters(refused) {
    are_to_load_again(refused.names, steps, only, shown, book, catalog)
  }

  claim if succeeds and shown is not none { can_show(result) }

  chosen = chosen_chapters(catalog, only)
  if query.needs_attributes(steps) {
    names = chosen.filter(chapter => chapter.1.is_old()).map(chapter => chapter.0)
    if not names.is_empty() { fail OldChapters { names } }
  }

  var found = List<(ChapterName, Answer)>()
  for at, (name, generation) in chosen {
    invariant found.size == at and every i in 0..at { found[i].0 == chosen[i].0 }
    invariant has_matches(found, steps, shown, book, catalog)

    found.push((name, find_in_generation(book, generation, steps, shown)))
  }

  // An empty column would pass a value that wasn't kept off as one that's absent.
  if shown is not none {
    names = found.filter(chapter => chapter.1.lacks_values()).map(chapter => chapter.0)
    prove are_old_with_matches(names, found, catalog)
    if not names.is_empty() { fail OldChapters { names } }
  }

  found
}

fn Answer.lacks_values(self) -> Bool { @values is none and not @matches.items.is_empty() }

// Answers a query in one chapter, from its index file.
fn find_in_generation(book: Path, generation: Generation, steps: Query, shown: Text?) -> Answer {
  proved require generation.kept_attributes() or not query.mentions_attribute(steps)
  claim if succeeds { is_answer(result, steps, shown, book, generation) }

  // A file that's there, and is as `load` saved it, is never called damaged.
  claim every contents: List<u8> {
    every whole: Index {
      if io.open never failed and is_as_saved(book, generation, contents, whole) {
        succeeds or fails io.Error
      }
    }
  }

  // The values are read along with the elements, from the one file.
  kept = if generation.is_old() { none } else { shown }
  var lists = query.lists_in(steps)
  if kept is some(name) { lists.add(:attribute(name)) }
  part = read_index(book, generation, lists.keys())
  prove every whole: Index {
    if every needed: ListName {
      if query.mentions(steps, needed) { tree.agree_on(needed, part, whole) }
    } {
      every it: Entry {
        query.is_match(it, steps, part) == query.is_match(it, steps, whole)
      }
    }
  } by {
    query.other_names_are_ignored(steps, part, whole)
  }

  matches = query.answer(steps, part)
  values = kept.map(name => query.values_of(name, matches, part))
  Answer { matches, values }
}

fn chosen_chapters(catalog: Catalog, only: ChapterName?) -> List<(ChapterName, Generation)> {
  claim fails == (only is some(asked) and not catalog.chapters.has(asked))

  name = only else return catalog.in_order()
  [(name, catalog.chapters.get(name) else fail Problem.no_chapter(name))]
}

// There's an answer for the chapter that was asked for, or else for each one, once and in order.
spec fn has_chapters(found: [(ChapterName, Answer)], catalog: Catalog, only: ChapterName?) -> Bool {
  if only is some(name) { return found.size == 1 and found[0].0 == name }
  has_all = every name, _ in catalog.chapters { found.any(chapter => chapter.0 == name) }
  has_all and every i in 1..found.size { precedes(found[i - 1].0, found[i].0) }
}

spec fn covers_old_chapter(catalog: Catalog, only: ChapterName?) -> Bool {
  any name: ChapterName { is_old_chapter(name, catalog) and is_covered(name, only) }
}

spec fn is_covered(name: ChapterName, only: ChapterName?) -> Bool { only is none or only == name }

// Of the chapters that a query covers, these are the ones whose loads kept no attributes.
spec fn are_old_and_covered(names: [ChapterName], catalog: Catalog, only: ChapterName?) -> Bool {
  every name: ChapterName {
    names.has(name) == (is_old_chapter(name, catalog) and is_covered(name, only))
  }
}

// The chapters that a query may be refused for.
spec fn are_to_load_again(
  names: [ChapterName],
  steps: Query,
  only: ChapterName?,
  shown: Text?,
  book: Path,
  catalog: Catalog,
) -> Bool {
  not names.is_empty()
    and if query.mentions_attribute(steps) {
      are_old_and_covered(names, catalog, only)
    } else {
      shown is not none and any found: List<(ChapterName, Answer)> {
        has_chapters(found, catalog, only)
          and has_matches(found, steps, shown, book, catalog)
          and are_old_with_matches(names, found, catalog)
      }
    }
}

spec fn are_old_with_matches(
  names: [ChapterName],
  found: [(ChapterName, Answer)],
  catalog: Catalog,
) -> Bool {
  every name: ChapterName {
    names.has(name)
      == (is_old_chapter(name, catalog)
        and any chapter in found { chapter.0 == name and chapter.1.matches.items.size > 0 })
  }
}

spec fn is_old_chapter(name: ChapterName, catalog: Catalog) -> Bool {
  catalog.chapters.get(name) is some(generation) and not generation.kept_attributes()
}

// Every chapter that has a match has its values.
spec fn can_show(found: [(ChapterName, Answer)]) -> Bool {
  every chapter in found {
    chapter.1.matches.items.size == 0 or chapter.1.values is not none
  }
}

// Each chapter's answer is from the generation that the catalog gives it.
spec fn has_matches(
  found: [(ChapterName, Answer)],
  steps: Query,
  shown: Text?,
  book: Path,
  catalog: Catalog,
) -> Bool {
  every chapter in found {
    catalog.chapters.get(chapter.0) is some(generation)
      and is_answer(chapter.1, steps, shown, book, generation)
  }
}

// What's shown has no bearing on the matches, and their values are from the same generation.
spec fn is_answer(
  found: Answer,
  steps: Query,
  shown: Text?,
  book: Path,
  generation: Generation,
) -> Bool {
  are_matches(found.matches, steps, book, generation)
    and if shown is some(name) and generation.kept_attributes() {
      found.values is some(values) and are_values(values, name, found.matches, book, generation)
    } else {
      found.values is none
    }
}

// If the generation's file is as `load` saved it, these are the matches in the whole of its index.
spec fn are_matches(found: Entries, steps: Query, book: Path, generation: Generation) -> Bool {
  every contents: List<u8> {
    every whole: Index {
      if is_as_saved(book, generation, contents, whole) { query.is_answer(found, steps, whole) }
    }
  }
}

// If that file is as `load` saved it, these are the matches' own values in the whole of its index.
spec fn are_values(
  values: [Text?],
  name: Text,
  matches: Entries,
  book: Path,
  generation: Generation,
) -> Bool {
  every contents: List<u8> {
    every whole: Index {
      if is_as_saved(book, generation, contents, whole) {
        query.are_values_of(values, name, matches, whole)
      }
    }
  }
}

// Every read of the generation's file has agreed with `contents`, which holds the index `whole`.
spec fn is_as_saved(book: Path, generation: Generation, contents: [u8], whole: Index) -> Bool {
  io.holds(BookFile.index(generation.number).path_in(book).display(), contents)
    and index_file.stores(contents, generation.directories(), whole)
}

fn lock_to_read(book: Path) -> io.Lock {
  claim if succeeds {
    any io.Folder.open_to_read(at) returned opened {
      at == book and any io.Folder.lock(locked, _, _) returned _ { identical(locked, opened) }
    }
  }

  io.Folder.open_to_read(book).lock(shared: true)
}

fn read_existing_catalog(book: Path) -> Catalog { store.existing(read_catalog(book), book) }

// Returns none if no book has been started here.
fn read_catalog(book: Path) -> Catalog? {
  claim if succeeds and result is some(catalog) {
    any io.read(from, _) returned contents {
      from == BookFile.catalog.path_in(book) and Catalog.decode(contents) == catalog
    }
  }

  // A catalog that can't be read, or is damaged, is never taken for a new book.
  claim if succeeds and result is none {
    any io.read(from, _) failed error {
      from == BookFile.catalog.path_in(book) and error.reason is :missing
    }
  }

  // Nor is a lost one, while the folder has any index.
  claim if succeeds and result is none {
    io.exists(book) returned false
      or any io.list_names(from) returned names { from == book and not store.has_index(names) }
  }

  file = BookFile.catalog.path_in(book)
  var found = CatalogFile.present(io.read(file)) catch e {
    if e.reason is :not_folder { fail store.not_folder(book) }
    if e.reason is not :missing { fail e }
    :absent(if io.exists(book) { io.list_names(book) } else { [] })
  }

  // A first load may have saved the catalog and an index between that read and the listing.
  if found.is_lost() {
    found = CatalogFile.present(io.read(file)) catch io.Error { reason: :missing, .. } { found }
  }

  found.to_catalog(file.display())
}

fn read_index(book: Path, generation: Generation, lists: [ListName]) -> Index {
  proved require generation.kept_attributes() or every it in lists { it is :element(_) }

  file = BookFile.index(generation.number).path_in(book)
  opened = io.open(file) catch io.Error { reason: :missing, .. } { fail store.damaged(file) }
  index_file.read(opened, generation.directories(), lists) catch index_file.Damaged(_) {
    fail store.damaged(file)
  }
}
