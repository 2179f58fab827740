// A book's folder. It has `catalog`, and a file such as `12.index` for each generation.
//
// An index file never changes once the catalog names it, and nothing reads it before then. So the
// one step that changes what anyone sees is the atomic replacement of the catalog.
//
// Writers take turns by locking the folder. Readers seldom need the lock (see `find`), and go by
// the book's path, so their second try is in whichever book is there by then.
import file_trees
import io
import ./catalog { Catalog, ChapterName, Generation }
import ./entries { Entries, Entry }
import ./index_file
import ./tree { Index, ListName }
import ./query { Query }

pub type Problem = not_folder(Text) | no_book(Text) | no_chapter(Text) | damaged(Text)

Problem is Shown {
  fn text(self) -> LogLine {
    match self {
      :not_folder(path) => "{path} isn't a folder"
      :no_book(folder) => "nothing has been loaded into {folder}"
      :no_chapter(name) => "there is no chapter {name}"
      :damaged(file) => "{file} is damaged or missing"
    }
  }
}

// A query needs these chapters' attributes, and they were loaded before any were kept.
pub data OldChapters { names: List<ChapterName> }

// What a query found in one chapter. `values` has each match's value of the attribute that's shown.
// It's none if there's no such attribute to show, or the chapter kept no attributes.
pub data Answer { matches: Entries, values: List<Text?>? }
  where values is not some(list) or list.size == matches.items.size

// All that a writer has of its book. It stays the same folder, even if another is moved or linked
// to its path. Each function that writes borrows it, so the lock can't have been let go.
type LockedFolder { folder: io.Folder, _lock: io.Lock }

// Makes `index` the chapter's new generation, which is durable when this returns.
pub fn load(folder: Path, name: ChapterName, index: Index) -> Generation {
  proved require tree.is_tree(index.elements)  // The joins' answers only mean something in a tree.

  // It builds on this book's catalog as it is once it has the lock, and writes only to this book.
  claim io.Folder.lock.calls.size <= 1
  claim before read_locked_catalog(from) { was_locked_at(folder, from) }
  claim before write_index(to, _, _) { was_locked_at(folder, to) }
  claim before commit(to, _) { was_locked_at(folder, to) }

  // The index is saved before the catalog names it, and never over a chapter's current one.
  claim write_index.calls.size <= 1
  claim before write_index(_, number, _) {
    last read_locked_catalog returned found
      and (found is not some(was) or not was.uses_number(number))
  }

  // No index is saved before there's a catalog, so a kill can't make the catalog look lost.
  claim before write_index(_, _, _) {
    last read_locked_catalog returned some(_) or commit returned _
  }

  // The file that the catalog names holds this index, attributes and all, where the catalog says to
  // look.
  claim before commit(_, now) {
    if not starts_book(now) {
      now.chapters.get(name) is some(added)
        and last write_index(_, number, contents) returned _
        and number == added.number
        and index_file.stores(contents, added.directories(), index)
        and added.attribute_directory is not none
    }
  }

  // Every other chapter stays as it was, and the number is one that no commit has had.
  claim before commit(_, now) {
    if not starts_book(now) {
      last read_locked_catalog returned found
        and now.differs_only_in(name, found else Catalog())
        and now.chapters.get(name)?.number == now.last_number
        and now.last_number > (found else Catalog()).last_number
    }
  }

  // A load only finishes once a catalog with its generation has been saved.
  claim if succeeds {
    last commit(_, now) returned _ and now.chapters.get(name) == result
  }

  claim if fails Problem(_) { write_index never called and commit never called }

  file = index_file.encode(index)
  element_count = index.elements.map((_, list) => list.items.size).sum()

  io.make_folders(folder) catch io.Error { reason: :not_folder, .. } { fail not_folder(folder) }
  locked = lock_to_write(folder)
  var book = read_locked_catalog(locked) else start_book(locked)
  generation = book.put(name, element_count, file.directories)
  write_index(locked, generation.number, file.contents)
  commit(locked, book)
  clean_up(locked, book)
  generation
}

// A book has a catalog before its first index, so an index without one is always a sign of damage.
fn start_book(locked: LockedFolder) -> Catalog {
  book = Catalog()
  commit(locked, book)
  book
}

// This is a load's first save, of an empty catalog where there was none.
spec fn starts_book(book: Catalog) -> Bool {
  book == Catalog() and last read_locked_catalog returned none and commit never called
}

pub fn delete(folder: Path, name: ChapterName) {
  // It builds on this book's catalog as it is once it has the lock, and writes only to this book.
  claim io.Folder.lock.calls.size <= 1
  claim before read_locked_catalog(from) { was_locked_at(folder, from) }
  claim before commit(to, _) { was_locked_at(folder, to) }

  // Every other chapter stays as it was, and the deleted one's number isn't freed.
  claim before commit(_, now) {
    last read_locked_catalog returned some(was)
      and now.differs_only_in(name, was)
      and now.last_number == was.last_number
  }

  claim if succeeds {
    last commit(_, now) returned _ and not now.chapters.has(name)
  }

  locked = lock_to_write(folder)
  var book = existing(read_locked_catalog(locked), folder)
  if not book.remove(name) { fail Problem.no_chapter(name) }
  commit(locked, book)
  clean_up(locked, book)
}

pub fn list(folder: Path) -> List<(ChapterName, Generation)> {
  claim never uses files except [files.read]
  claim before read_catalog(from) { from == folder }
  claim if succeeds {
    last read_catalog returned some(book) and book.is_listed_by(result)
  }

  read_existing_catalog(folder).in_order()
}

// Answers a query in one chapter, or else in all of them, as they stand at one moment. It returns
// the whole answer at once, so that neither damage nor a retry leaves part of one printed.
pub fn find(
  folder: Path,
  path: Query,
  only: ChapterName?,
  shown: Text?,
) -> List<(ChapterName, Answer)> {
  claim never uses files except [files.read, io.Folder.lock]
  claim before read_catalog(from) { from == folder }

  // The whole answer comes from one catalog.
  claim if succeeds {
    last read_catalog returned some(book)
      and has_chapters(result, book, only)
      and has_matches(result, path, shown, folder, book)
  }

  // A path with an attribute gets no answer if it covers an old chapter, and the refusal names just
  // the old chapters that it covers.
  claim if succeeds and query.mentions_attribute(path) {
    last read_catalog returned some(book) and are_the_old([], book, only)
  }

  // Any other path is only refused for that if it shows an attribute, and names just the old
  // chapters that have matches.
  claim if fails OldChapters(refused) {
    last read_catalog returned some(book)
      and are_to_load_again(refused.names, path, only, shown, folder, book)
  }

  // A value that was never kept isn't shown as one that's absent.
  claim if succeeds and shown is not none { can_show(result) }

  // An index is only called damaged if the catalog is the same afterward, or on a second try, which
  // is from a catalog that was read with the lock.
  claim if fails Problem.damaged(_) and read_catalog never failed {
    find_in_book.calls.size == 2
      or after find_in_book(_, book, _, _, _) failed _ { read_catalog returned some(book) }
  }

  claim before find_in_book(_, book, _, _, _) {
    find_in_book never called
      or (lock_to_read(folder) returned _
        and after lock_to_read(_) returned _ { read_catalog returned some(book) })
  }

  // It only holds writers off once one has got through, so queries can't keep them out for good.
  claim before io.Folder.lock(_, _, _) {
    any read_catalog(_) returned one {
      any read_catalog(_) returned other { one != other }
    }
  }

  // The first try takes no lock, so a writer may remove a file that this catalog names. That looks
  // like damage, but a writer replaces the catalog first.
  first = read_existing_catalog(folder)
  find_in_book(folder, first, path, only, shown) catch Problem.damaged(file) {
    if read_existing_catalog(folder) == first { fail Problem.damaged(file) }
    _lock = lock_to_read(folder)
    find_in_book(folder, read_existing_catalog(folder), path, only, shown)
  }
}

fn find_in_book(
  folder: Path,
  book: Catalog,
  path: Query,
  only: ChapterName?,
  shown: Text?,
) -> List<(ChapterName, Answer)> {
  claim if succeeds {
    has_chapters(result, book, only) and has_matches(result, path, shown, folder, book)
  }

  claim if query.mentions_attribute(path) and not are_the_old([], book, only) {
    fails OldChapters(_)
  }

  claim if fails OldChapters(refused) {
    are_to_load_again(refused.names, path, only, shown, folder, book)
  }

  claim if succeeds and shown is not none { can_show(result) }

  chosen = chosen_chapters(book, only)
  if query.needs_attributes(path) {
    names =
      chosen.filter(chapter => chapter.1.attribute_directory is none).map(chapter => chapter.0)
    if not names.is_empty() { fail OldChapters { names } }
  }

  var found = List<(ChapterName, Answer)>()
  for at, (name, generation) in chosen {
    invariant found.size == at and every i in 0..at { found[i].0 == chosen[i].0 }
    invariant has_matches(found, path, shown, folder, book)

    found.push((name, find_in(folder, generation, path, shown)))
  }

  // An empty column would pass a value that wasn't kept off as one that's absent.
  if shown is not none {
    names = found.filter(chapter => chapter.1.lacks_values()).map(chapter => chapter.0)
    prove are_old_with_matches(names, found, book)
    if not names.is_empty() { fail OldChapters { names } }
  }

  found
}

fn Answer.lacks_values(self) -> Bool { @values is none and not @matches.items.is_empty() }

fn find_in(folder: Path, generation: Generation, path: Query, shown: Text?) -> Answer {
  proved require generation.attribute_directory is not none or not query.mentions_attribute(path)
  claim if succeeds { is_answer(result, path, shown, folder, generation) }

  // A file that's there, and is as `load` saved it, is never called damaged.
  claim every contents: List<u8> {
    every whole: Index {
      if io.open never failed and is_as_saved(folder, generation, contents, whole) {
        succeeds or fails io.Error
      }
    }
  }

  // The values are read along with the elements, from the one file.
  kept = if generation.attribute_directory is none { none } else { shown }
  var lists = query.lists_in(path)
  if kept is some(name) { lists.add(:attribute(name)) }
  part = read_index(folder, generation, lists.keys())
  prove every whole: Index {
    if every needed: ListName {
      if query.mentions(path, needed) { tree.agree_on(needed, part, whole) }
    } {
      every it: Entry {
        query.is_match(it, path, part) == query.is_match(it, path, whole)
      }
    }
  } by {
    query.other_names_are_ignored(path, part, whole)
  }

  matches = query.answer(path, part)
  values = kept.map(name => query.values_of(name, matches, part))
  Answer { matches, values }
}

fn chosen_chapters(book: Catalog, only: ChapterName?) -> List<(ChapterName, Generation)> {
  claim fails == (only is some(asked) and not book.chapters.has(asked))

  name = only else return book.in_order()
  [(name, book.chapters.get(name) else fail Problem.no_chapter(name))]
}

// There's an answer for the chapter that was asked for, or else for each one, once and in order.
spec fn has_chapters(found: [(ChapterName, Answer)], book: Catalog, only: ChapterName?) -> Bool {
  if only is some(name) { return found.size == 1 and found[0].0 == name }
  has_all = every name, _ in book.chapters { found.any(chapter => chapter.0 == name) }
  has_all and every i in 1..found.size { catalog.precedes(found[i - 1].0, found[i].0) }
}

// Of the chapters that a query covers, these are the ones whose loads kept no attributes.
spec fn are_the_old(names: [ChapterName], book: Catalog, only: ChapterName?) -> Bool {
  every name: ChapterName {
    names.has(name) == (is_old(name, book) and (only is none or only == name))
  }
}

// The chapters that a query may be refused for.
spec fn are_to_load_again(
  names: [ChapterName],
  path: Query,
  only: ChapterName?,
  shown: Text?,
  folder: Path,
  book: Catalog,
) -> Bool {
  not names.is_empty()
    and if query.mentions_attribute(path) {
      are_the_old(names, book, only)
    } else {
      shown is not none and any found: List<(ChapterName, Answer)> {
        has_chapters(found, book, only)
          and has_matches(found, path, shown, folder, book)
          and are_old_with_matches(names, found, book)
      }
    }
}

spec fn are_old_with_matches(
  names: [ChapterName],
  found: [(ChapterName, Answer)],
  book: Catalog,
) -> Bool {
  every name: ChapterName {
    names.has(name)
      == (is_old(name, book)
        and any chapter in found { chapter.0 == name and chapter.1.matches.items.size > 0 })
  }
}

spec fn is_old(name: ChapterName, book: Catalog) -> Bool {
  book.chapters.get(name) is some(generation) and generation.attribute_directory is none
}

// Every chapter that has a match has its values.
spec fn can_show(found: [(ChapterName, Answer)]) -> Bool {
  every chapter in found {
    chapter.1.matches.items.size == 0 or chapter.1.values is not none
  }
}

// Each chapter's answer is from the generation that the catalog gives it.
spec fn has_matches(
  found: [(ChapterName, Answer)],
  path: Query,
  shown: Text?,
  folder: Path,
  book: Catalog,
) -> Bool {
  every chapter in found {
    book.chapters.get(chapter.0) is some(generation)
      and is_answer(chapter.1, path, shown, folder, generation)
  }
}

// What's shown has no bearing on the matches, and their values are from the same generation.
spec fn is_answer(
  found: Answer,
  path: Query,
  shown: Text?,
  folder: Path,
  generation: Generation,
) -> Bool {
  are_matches(found.matches, path, folder, generation)
    and if shown is some(name) and generation.attribute_directory is not none {
      found.values is some(values) and are_values(values, name, found.matches, folder, generation)
    } else {
      found.values is none
    }
}

// If the generation's file is as `load` saved it, these are the matches in the whole of its index.
spec fn are_matches(found: Entries, path: Query, folder: Path, generation: Generation) -> Bool {
  every contents: List<u8> {
    every whole: Index {
      if is_as_saved(folder, generation, contents, whole) { query.is_answer(found, path, whole) }
    }
  }
}

// If that file is as `load` saved it, these are the matches' own values in the whole of its index.
spec fn are_values(
  values: [Text?],
  name: Text,
  matches: Entries,
  folder: Path,
  generation: Generation,
) -> Bool {
  every contents: List<u8> {
    every whole: Index {
      if is_as_saved(folder, generation, contents, whole) {
        query.are_values_of(values, name, matches, whole)
      }
    }
  }
}

// Every read of the generation's file has agreed with `contents`, which holds the index `whole`.
spec fn is_as_saved(folder: Path, generation: Generation, contents: [u8], whole: Index) -> Bool {
  io.holds(index_path(folder, generation.number).display(), contents)
    and index_file.stores(contents, generation.directories(), whole)
}

fn lock_to_read(folder: Path) -> io.Lock {
  claim if succeeds {
    any io.Folder.open_to_read(path) returned opened {
      path == folder and any io.Folder.lock(locked, _, _) returned _ { identical(locked, opened) }
    }
  }

  io.Folder.open_to_read(folder).lock(shared: true)
}

fn lock_to_write(path: Path) -> LockedFolder {
  claim before io.Folder.sync(folder, _) {
    any io.Folder.lock(held, _, shared) returned _ { identical(held, folder) and not shared }
  }

  claim if succeeds {
    (any io.Folder.open_to_edit(at) returned opened {
      at == path and identical(opened, result.folder)
    })
      and any io.Folder.sync(synced, below) returned _ {
        identical(synced, result.folder) and below == ""
      }
  }

  folder = io.Folder.open_to_edit(path) catch e {
    match e.reason {
      :missing => fail no_book(path)
      :not_folder => fail not_folder(path)
      else => fail e
    }
  }

  lock = folder.lock()

  // The last writer may have been killed after it replaced the catalog, but before it synced the
  // folder. Nothing may be built on that catalog while a power cut could still undo it.
  folder.sync()
  LockedFolder { folder, _lock: lock }
}

spec fn was_locked_at(path: Path, locked: LockedFolder) -> Bool {
  any lock_to_write(at) returned it { at == path and identical(it, locked) }
}

fn read_existing_catalog(folder: Path) -> Catalog { existing(read_catalog(folder), folder) }

fn existing(take found: Catalog?, folder: Path) -> Catalog {
  book = found else fail no_book(folder)
  if book.last_number == 0 { fail no_book(folder) }  // The first load hasn't been committed.
  book
}

// Returns none if no book has been started here.
fn read_catalog(folder: Path) -> Catalog? {
  claim if succeeds and result is some(book) {
    any io.read(from, _) returned contents {
      from == catalog_path(folder) and catalog.decode(contents) == book
    }
  }

  // A catalog that can't be read, or is damaged, is never taken for a new book.
  claim if succeeds and result is none {
    any io.read(from, _) failed error { from == catalog_path(folder) and error.reason is :missing }
  }

  // Nor is a lost one, while the folder has any index.
  claim if succeeds and result is none {
    io.exists(folder) returned false
      or any io.list_names(from) returned names { from == folder and not has_index(names) }
  }

  path = catalog_path(folder)
  contents = io.read(path) catch e {
    if e.reason is :not_folder { fail not_folder(folder) }
    if e.reason is not :missing { fail e }
    if not io.exists(folder) or not has_index(io.list_names(folder)) { return none }

    // An index shows that a catalog has been saved. It's lost, unless a first load has just begun.
    io.read(path) catch io.Error { reason: :missing, .. } { fail damaged(path) }
  }

  catalog.decode(contents) else fail damaged(path)
}

// Like `read_catalog`, for a writer. With the lock, no first load can have just begun.
fn read_locked_catalog(locked: LockedFolder) -> Catalog? {
  claim before io.Folder.read(from, name, _) {
    identical(from, locked.folder) and name == catalog_name
  }

  claim before io.Folder.list_names(from, below) { identical(from, locked.folder) and below == "" }
  claim if succeeds and result is some(book) {
    any io.Folder.read(_, _, _) returned contents { catalog.decode(contents) == book }
  }

  // A catalog that can't be read, or is damaged or lost, is never taken for a new book.
  claim if succeeds and result is none {
    (any io.Folder.read(_, _, _) failed error { error.reason is :missing })
      and any io.Folder.list_names(_, _) returned names { not has_index(names) }
  }

  damage = Problem.damaged(locked.folder.name_of(catalog_name))
  contents = locked.folder.read(catalog_name) catch io.Error { reason: :missing, .. } {
    if has_index(locked.folder.list_names()) { fail damage }
    return none
  }

  catalog.decode(contents) else fail damage
}

fn read_index(folder: Path, generation: Generation, lists: [ListName]) -> Index {
  proved require generation.attribute_directory is not none
    or every it in lists { it is :element(_) }

  path = index_path(folder, generation.number)
  file = io.open(path) catch io.Error { reason: :missing, .. } { fail damaged(path) }
  index_file.read(file, generation.directories(), lists) catch index_file.Damaged(_) {
    fail damaged(path)
  }
}

fn write_index(locked: LockedFolder, number: Int, contents: [u8]) {
  claim if succeeds { io.Folder.save(data: contents, durable: true) returned _ }
  claim before io.Folder.save(to, name, _, _, _) {
    identical(to, locked.folder) and name == index_name(number)
  }

  claim io.Folder.save.calls.size <= 1
  claim never uses files except [io.Folder.save]

  locked.folder.save(index_name(number), contents)
}

fn commit(locked: LockedFolder, book: Catalog) {
  claim if succeeds { io.Folder.save(durable: true) returned _ }
  claim before io.Folder.save(to, name, contents, _, is_durable) {
    is_durable
      and identical(to, locked.folder)
      and name == catalog_name
      and catalog.decode(contents) == book
  }

  claim never uses files except [io.Folder.save]

  locked.folder.save(catalog_name, book.encode())
}

// Removes old generations, and whatever killed writers have left. The change has been committed by
// now, so a failure here is only a warning, and the next writer tries again.
fn clean_up(locked: LockedFolder, book: Catalog) {
  // Whatever fails, it tries to remove everything else.
  claim io.Folder.list_names called
  claim after io.Folder.list_names(_, _) returned names {
    every name in names { is_dealt_with(name, book) }
  }

  remove_leftovers(locked, book) catch e { warn_of_leftovers(e) }
  locked.folder.sync() catch e { warn_of_leftovers(e) }  // One sync covers all the removals.
}

fn remove_leftovers(locked: LockedFolder, book: Catalog) {
  in_use = book.numbers_in_use()
  names = locked.folder.list_names()
  for at, name in names {
    invariant every done in names[..at] { is_dealt_with(done, book) }

    if index_number(name) is some(number) and not in_use.has(number) {
      remove_index(locked, number) catch e { warn_of_leftovers(e) }
    }

    if is_unfinished_save(name) {
      remove_unfinished_save(locked, name) catch e { warn_of_leftovers(e) }
    }
  }
}

// The file is one to keep, or its removal has been tried.
spec fn is_dealt_with(name: Text, book: Catalog) -> Bool {
  (index_number(name) is not some(number)
      or book.uses_number(number)
      or remove_index(_, number) called)
    and (not is_unfinished_save(name) or remove_unfinished_save(_, name) called)
}

fn warn_of_leftovers(error: io.Error) { Log.line("chapters: couldn't clean up: {error}") }

fn remove_index(locked: LockedFolder, number: Int) {
  claim before io.Folder.remove(from, name, _) {
    identical(from, locked.folder) and name == index_name(number)
  }

  claim never uses files except [io.Folder.remove]

  locked.folder.remove(index_name(number), durable: false)
}

fn remove_unfinished_save(locked: LockedFolder, name: Text) {
  proved require is_unfinished_save(name)
  claim before io.Folder.remove(_, removed, _) { removed == name }
  claim never uses files except [io.Folder.remove]

  locked.folder.remove(name, durable: false)
}

const catalog_name = "catalog"

fn index_name(number: Int) -> Text { "{number}.index" }

fn catalog_path(folder: Path) -> Path { "{folder}/catalog" }

fn index_path(folder: Path, number: Int) -> Path { "{folder}/{index_name(number)}" }

// Returns none unless this is an index file's name, whether or not the catalog has it.
fn index_number(name: Str) -> Int? {
  number = try (try name.strip_suffix(".index")).to_int()
  if number >= 1 and name == index_name(number) { number } else { none }
}

fn has_index(names: [Text]) -> Bool { names.any(name => index_number(name) is not none) }

// A save of NAME writes to a hidden `.NAME.….saving~` first. Only those of the book's own files
// count, since the lock doesn't show that another program has finished with its own.
fn is_unfinished_save(name: Str) -> Bool {
  hidden = name.strip_prefix(".")?.strip_suffix(".saving~") else return false
  (saved, _) = hidden.cut_last('.')
  file_trees.is_unfinished(name) and (saved == catalog_name or index_number(saved) is not none)
}

fn not_folder(path: Path) -> Problem { :not_folder(path.display()) }

fn no_book(folder: Path) -> Problem { :no_book(folder.display()) }

fn damaged(file: Path) -> Problem { :damaged(file.display()) }
