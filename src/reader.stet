// Lists a book's chapters and answers queries. Readers seldom need the lock (see `find`), and go by
// the book's path, so their second try is in whichever book is there by then.
import io
import ./catalog { Catalog, ChapterName, Generation }
import ./entries { Entries, Entry }
import ./index_file
import ./query { Query }
import ./store { Problem }
import ./tree { Index, ListName }

// A query needs these chapters' attributes, and they were loaded before any were kept.
pub data OldChapters { names: List<ChapterName> }

// What a query found in one chapter. `values` has each match's value of the attribute that's shown.
// It's none if there's no such attribute to show, or the chapter kept no attributes.
pub data Answer { matches: Entries, values: List<Text?>? }
  where values is not some(list) or list.size == matches.items.size

pub fn list(folder: Path) -> List<(ChapterName, Generation)> {
  claim never uses files except [files.read]
  claim before read_catalog(from) { from == folder }
  claim if succeeds {
    last read_catalog returned some(book) and book.is_listed_by(result)
  }

  read_existing_catalog(folder).in_order()
}

// Answers a query in one chapter, or else in all of them, as they stand at one moment. It returns
// the whole answer at once, so that neither damage nor a retry leaves part of one printed.
pub fn find(
  folder: Path,
  path: Query,
  only: ChapterName?,
  shown: Text?,
) -> List<(ChapterName, Answer)> {
  claim never uses files except [files.read, io.Folder.lock]
  claim before read_catalog(from) { from == folder }

  // The whole answer comes from one catalog.
  claim if succeeds {
    last read_catalog returned some(book)
      and has_chapters(result, book, only)
      and has_matches(result, path, shown, folder, book)
  }

  // A path with an attribute gets no answer if it covers an old chapter, and the refusal names just
  // the old chapters that it covers.
  claim if succeeds and query.mentions_attribute(path) {
    last read_catalog returned some(book) and are_the_old([], book, only)
  }

  // Any other path is only refused for that if it shows an attribute, and names just the old
  // chapters that have matches.
  claim if fails OldChapters(refused) {
    last read_catalog returned some(book)
      and are_to_load_again(refused.names, path, only, shown, folder, book)
  }

  // A value that was never kept isn't shown as one that's absent.
  claim if succeeds and shown is not none { can_show(result) }

  // An index is only called damaged if the catalog is the same afterward, or on a second try, which
  // is from a catalog that was read with the lock.
  claim if fails Problem.damaged(_) and read_catalog never failed {
    find_in_book.calls.size == 2
      or after find_in_book(_, book, _, _, _) failed _ { read_catalog returned some(book) }
  }

  claim before find_in_book(_, book, _, _, _) {
    find_in_book never called
      or (lock_to_read(folder) returned _
        and after lock_to_read(_) returned _ { read_catalog returned some(book) })
  }

  // It only holds writers off once one has got through, so queries can't keep them out for good.
  claim before io.Folder.lock(_, _, _) {
    any read_catalog(_) returned one {
      any read_catalog(_) returned other { one != other }
    }
  }

  // The first try takes no lock, so a writer may remove a file that this catalog names. That looks
  // like damage, but a writer replaces the catalog first.
  first = read_existing_catalog(folder)
  find_in_book(folder, first, path, only, shown) catch Problem.damaged(file) {
    if read_existing_catalog(folder) == first { fail Problem.damaged(file) }
    _lock = lock_to_read(folder)
    find_in_book(folder, read_existing_catalog(folder), path, only, shown)
  }
}

fn find_in_book(
  folder: Path,
  book: Catalog,
  path: Query,
  only: ChapterName?,
  shown: Text?,
) -> List<(ChapterName, Answer)> {
  claim if succeeds {
    has_chapters(result, book, only) and has_matches(result, path, shown, folder, book)
  }

  claim if query.mentions_attribute(path) and not are_the_old([], book, only) {
    fails OldChapters(_)
  }

  claim if fails OldChapters(refused) {
    are_to_load_again(refused.names, path, only, shown, folder, book)
  }

  claim if succeeds and shown is not none { can_show(result) }

  chosen = chosen_chapters(book, only)
  if query.needs_attributes(path) {
    names =
      chosen.filter(chapter => chapter.1.attribute_directory is none).map(chapter => chapter.0)
    if not names.is_empty() { fail OldChapters { names } }
  }

  var found = List<(ChapterName, Answer)>()
  for at, (name, generation) in chosen {
    invariant found.size == at and every i in 0..at { found[i].0 == chosen[i].0 }
    invariant has_matches(found, path, shown, folder, book)

    found.push((name, find_in(folder, generation, path, shown)))
  }

  // An empty column would pass a value that wasn't kept off as one that's absent.
  if shown is not none {
    names = found.filter(chapter => chapter.1.lacks_values()).map(chapter => chapter.0)
    prove are_old_with_matches(names, found, book)
    if not names.is_empty() { fail OldChapters { names } }
  }

  found
}

fn Answer.lacks_values(self) -> Bool { @values is none and not @matches.items.is_empty() }

fn find_in(folder: Path, generation: Generation, path: Query, shown: Text?) -> Answer {
  proved require generation.attribute_directory is not none or not query.mentions_attribute(path)
  claim if succeeds { is_answer(result, path, shown, folder, generation) }

  // A file that's there, and is as `load` saved it, is never called damaged.
  claim every contents: List<u8> {
    every whole: Index {
      if io.open never failed and is_as_saved(folder, generation, contents, whole) {
        succeeds or fails io.Error
      }
    }
  }

  // The values are read along with the elements, from the one file.
  kept = if generation.attribute_directory is none { none } else { shown }
  var lists = query.lists_in(path)
  if kept is some(name) { lists.add(:attribute(name)) }
  part = read_index(folder, generation, lists.keys())
  prove every whole: Index {
    if every needed: ListName {
      if query.mentions(path, needed) { tree.agree_on(needed, part, whole) }
    } {
      every it: Entry {
        query.is_match(it, path, part) == query.is_match(it, path, whole)
      }
    }
  } by {
    query.other_names_are_ignored(path, part, whole)
  }

  matches = query.answer(path, part)
  values = kept.map(name => query.values_of(name, matches, part))
  Answer { matches, values }
}

fn chosen_chapters(book: Catalog, only: ChapterName?) -> List<(ChapterName, Generation)> {
  claim fails == (only is some(asked) and not book.chapters.has(asked))

  name = only else return book.in_order()
  [(name, book.chapters.get(name) else fail Problem.no_chapter(name))]
}

// There's an answer for the chapter that was asked for, or else for each one, once and in order.
spec fn has_chapters(found: [(ChapterName, Answer)], book: Catalog, only: ChapterName?) -> Bool {
  if only is some(name) { return found.size == 1 and found[0].0 == name }
  has_all = every name, _ in book.chapters { found.any(chapter => chapter.0 == name) }
  has_all and every i in 1..found.size { catalog.precedes(found[i - 1].0, found[i].0) }
}

// Of the chapters that a query covers, these are the ones whose loads kept no attributes.
spec fn are_the_old(names: [ChapterName], book: Catalog, only: ChapterName?) -> Bool {
  every name: ChapterName {
    names.has(name) == (is_old(name, book) and (only is none or only == name))
  }
}

// The chapters that a query may be refused for.
spec fn are_to_load_again(
  names: [ChapterName],
  path: Query,
  only: ChapterName?,
  shown: Text?,
  folder: Path,
  book: Catalog,
) -> Bool {
  not names.is_empty()
    and if query.mentions_attribute(path) {
      are_the_old(names, book, only)
    } else {
      shown is not none and any found: List<(ChapterName, Answer)> {
        has_chapters(found, book, only)
          and has_matches(found, path, shown, folder, book)
          and are_old_with_matches(names, found, book)
      }
    }
}

spec fn are_old_with_matches(
  names: [ChapterName],
  found: [(ChapterName, Answer)],
  book: Catalog,
) -> Bool {
  every name: ChapterName {
    names.has(name)
      == (is_old(name, book)
        and any chapter in found { chapter.0 == name and chapter.1.matches.items.size > 0 })
  }
}

spec fn is_old(name: ChapterName, book: Catalog) -> Bool {
  book.chapters.get(name) is some(generation) and generation.attribute_directory is none
}

// Every chapter that has a match has its values.
spec fn can_show(found: [(ChapterName, Answer)]) -> Bool {
  every chapter in found {
    chapter.1.matches.items.size == 0 or chapter.1.values is not none
  }
}

// Each chapter's answer is from the generation that the catalog gives it.
spec fn has_matches(
  found: [(ChapterName, Answer)],
  path: Query,
  shown: Text?,
  folder: Path,
  book: Catalog,
) -> Bool {
  every chapter in found {
    book.chapters.get(chapter.0) is some(generation)
      and is_answer(chapter.1, path, shown, folder, generation)
  }
}

// What's shown has no bearing on the matches, and their values are from the same generation.
spec fn is_answer(
  found: Answer,
  path: Query,
  shown: Text?,
  folder: Path,
  generation: Generation,
) -> Bool {
  are_matches(found.matches, path, folder, generation)
    and if shown is some(name) and generation.attribute_directory is not none {
      found.values is some(values) and are_values(values, name, found.matches, folder, generation)
    } else {
      found.values is none
    }
}

// If the generation's file is as `load` saved it, these are the matches in the whole of its index.
spec fn are_matches(found: Entries, path: Query, folder: Path, generation: Generation) -> Bool {
  every contents: List<u8> {
    every whole: Index {
      if is_as_saved(folder, generation, contents, whole) { query.is_answer(found, path, whole) }
    }
  }
}

// If that file is as `load` saved it, these are the matches' own values in the whole of its index.
spec fn are_values(
  values: [Text?],
  name: Text,
  matches: Entries,
  folder: Path,
  generation: Generation,
) -> Bool {
  every contents: List<u8> {
    every whole: Index {
      if is_as_saved(folder, generation, contents, whole) {
        query.are_values_of(values, name, matches, whole)
      }
    }
  }
}

// Every read of the generation's file has agreed with `contents`, which holds the index `whole`.
spec fn is_as_saved(folder: Path, generation: Generation, contents: [u8], whole: Index) -> Bool {
  io.holds(store.index_path(folder, generation.number).display(), contents)
    and index_file.stores(contents, generation.directories(), whole)
}

fn lock_to_read(folder: Path) -> io.Lock {
  claim if succeeds {
    any io.Folder.open_to_read(path) returned opened {
      path == folder and any io.Folder.lock(locked, _, _) returned _ { identical(locked, opened) }
    }
  }

  io.Folder.open_to_read(folder).lock(shared: true)
}

fn read_existing_catalog(folder: Path) -> Catalog { store.existing(read_catalog(folder), folder) }

// Returns none if no book has been started here.
fn read_catalog(folder: Path) -> Catalog? {
  claim if succeeds and result is some(book) {
    any io.read(from, _) returned contents {
      from == store.catalog_path(folder) and catalog.decode(contents) == book
    }
  }

  // A catalog that can't be read, or is damaged, is never taken for a new book.
  claim if succeeds and result is none {
    any io.read(from, _) failed error {
      from == store.catalog_path(folder) and error.reason is :missing
    }
  }

  // Nor is a lost one, while the folder has any index.
  claim if succeeds and result is none {
    io.exists(folder) returned false
      or any io.list_names(from) returned names { from == folder and not store.has_index(names) }
  }

  path = store.catalog_path(folder)
  contents = io.read(path) catch e {
    if e.reason is :not_folder { fail store.not_folder(folder) }
    if e.reason is not :missing { fail e }
    if not io.exists(folder) or not store.has_index(io.list_names(folder)) { return none }

    // An index shows that a catalog has been saved. It's lost, unless a first load has just begun.
    io.read(path) catch io.Error { reason: :missing, .. } { fail store.damaged(path) }
  }

  catalog.decode(contents) else fail store.damaged(path)
}

fn read_index(folder: Path, generation: Generation, lists: [ListName]) -> Index {
  proved require generation.attribute_directory is not none
    or every it in lists { it is :element(_) }

  path = store.index_path(folder, generation.number)
  file = io.open(path) catch io.Error { reason: :missing, .. } { fail store.damaged(path) }
  index_file.read(file, generation.directories(), lists) catch index_file.Damaged(_) {
    fail store.damaged(path)
  }
}
