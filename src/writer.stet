// Loads and deletes, the only changes to a book. Writers take turns by locking its folder.
import io
import ./catalog { Catalog, ChapterName, Generation }
import ./index_file
import ./store { BookFile, CatalogFile, Problem }
import ./tree { Index }

// All that a writer has of its book. It stays the same folder, even if another is moved or linked
// to its path. Each function that writes borrows it, so the lock can't have been let go.
type LockedFolder { folder: io.Folder, _lock: io.Lock }

// Makes `index` the chapter's new generation, which is durable when this returns.
pub fn load(book: Path, name: ChapterName, index: Index) -> Generation {
  proved require tree.is_tree(index.elements)  // The joins' answers only mean something in a tree.

  // It builds on this book's catalog as it is once it has the lock, and writes only to this book.
  claim io.Folder.lock.calls.size <= 1
  claim before read_locked_catalog(from) { was_locked_at(book, from) }
  claim before write_index(to, _, _) { was_locked_at(book, to) }
  claim before commit(to, _) { was_locked_at(book, to) }

  // The index is saved before the catalog names it, and never over a chapter's current one.
  claim write_index.calls.size <= 1
  claim before write_index(_, number, _) {
    last read_locked_catalog returned found
      and (found is not some(was) or not was.uses_number(number))
  }

  // No index is saved before there's a catalog, so a kill can't make the catalog look lost.
  claim before write_index(_, _, _) {
    last read_locked_catalog returned some(_) or commit returned _
  }

  // The file that the catalog names holds this index, attributes and all, where the catalog says to
  // look.
  claim before commit(_, now) {
    if not starts_book(now) {
      now.chapters.get(name) is some(added)
        and last write_index(_, number, contents) returned _
        and number == added.number
        and index_file.stores(contents, added.directories(), index)
        and added.kept_attributes()
    }
  }

  // Every other chapter stays as it was, and the number is one that no commit has had.
  claim before commit(_, now) {
    if not starts_book(now) {
      last read_locked_catalog returned found
        and now.differs_only_in(name, found else Catalog())
        and now.chapters.get(name)?.number == now.last_number
        and now.last_number > (found else Catalog()).last_number
    }
  }

  // A load only finishes once a catalog with its generation has been saved.
  claim if succeeds {
    last commit(_, now) returned _ and now.chapters.get(name) == result
  }

  claim if fails Problem(_) { write_index never called and commit never called }

  file = index_file.encode(index)
  element_count = index.elements.map((_, list) => list.items.size).sum()

  io.make_folders(book) catch io.Error { reason: :not_folder, .. } { fail store.not_folder(book) }

  locked = lock_to_write(book)
  var catalog = read_locked_catalog(locked) else start_book(locked)
  generation = catalog.put(name, element_count, file.directories)
  write_index(locked, generation.number, file.contents)
  commit(locked, catalog)
  clean_up(locked, catalog)
  generation
}

// A book has a catalog before its first index, so an index without one is always a sign of damage.
fn start_book(locked: LockedFolder) -> Catalog {
  catalog = Catalog()
  commit(locked, catalog)
  catalog
}

// This is a load's first save, of an empty catalog where there was none.
spec fn starts_book(catalog: Catalog) -> Bool {
  catalog == Catalog() and last read_locked_catalog returned none and commit never called
}

pub fn delete(book: Path, name: ChapterName) {
  // It builds on this book's catalog as it is once it has the lock, and writes only to this book.
  claim io.Folder.lock.calls.size <= 1
  claim before read_locked_catalog(from) { was_locked_at(book, from) }
  claim before commit(to, _) { was_locked_at(book, to) }

  // Every other chapter stays as it was, and the deleted one's number isn't freed.
  claim before commit(_, now) {
    last read_locked_catalog returned some(was)
      and now.differs_only_in(name, was)
      and now.last_number == was.last_number
  }

  claim if succeeds {
    last commit(_, now) returned _ and not now.chapters.has(name)
  }

  locked = lock_to_write(book)
  var catalog = store.existing(read_locked_catalog(locked), book)
  if not catalog.remove(name) { fail Problem.no_chapter(name) }
  commit(locked, catalog)
  clean_up(locked, catalog)
}

fn lock_to_write(book: Path) -> LockedFolder {
  claim before io.Folder.sync(folder, _) {
    any io.Folder.lock(held, _, shared) returned _ { identical(held, folder) and not shared }
  }

  claim if succeeds {
    (any io.Folder.open_to_edit(at) returned opened {
      at == book and identical(opened, result.folder)
    })
      and any io.Folder.sync(synced, below) returned _ {
        identical(synced, result.folder) and below == ""
      }
  }

  folder = io.Folder.open_to_edit(book) catch e {
    match e.reason {
      :missing => fail store.no_book(book)
      :not_folder => fail store.not_folder(book)
      else => fail e
    }
  }

  lock = folder.lock()

  // The last writer may have been killed after it replaced the catalog, but before it synced the
  // folder. Nothing may be built on that catalog while a power cut could still undo it.
  folder.sync()
  LockedFolder { folder, _lock: lock }
}

spec fn was_locked_at(book: Path, locked: LockedFolder) -> Bool {
  any lock_to_write(at) returned it { at == book and identical(it, locked) }
}

// Returns none if the book is new. With the lock, no first load can have just begun, so unlike a
// reader, this only has to look once.
fn read_locked_catalog(locked: LockedFolder) -> Catalog? {
  claim before io.Folder.read(from, name, _) {
    identical(from, locked.folder) and name == BookFile.catalog.name()
  }

  claim before io.Folder.list_names(from, below) { identical(from, locked.folder) and below == "" }
  claim if succeeds and result is some(catalog) {
    any io.Folder.read(_, _, _) returned contents { Catalog.decode(contents) == catalog }
  }

  // A catalog that can't be read, or is damaged or lost, is never taken for a new book.
  claim if succeeds and result is none {
    (any io.Folder.read(_, _, _) failed error { error.reason is :missing })
      and any io.Folder.list_names(_, _) returned names { not store.has_index(names) }
  }

  name = BookFile.catalog.name()
  found = CatalogFile.present(locked.folder.read(name)) catch io.Error { reason: :missing, .. } {
    :absent(locked.folder.list_names())
  }

  found.to_catalog(locked.folder.name_of(name))
}

fn write_index(locked: LockedFolder, number: Int, contents: [u8]) {
  claim if succeeds { io.Folder.save(data: contents, durable: true) returned _ }
  claim before io.Folder.save(to, name, _, _, _) {
    identical(to, locked.folder) and name == BookFile.index(number).name()
  }

  claim io.Folder.save.calls.size <= 1
  claim never uses files except [io.Folder.save]

  locked.folder.save(BookFile.index(number).name(), contents)
}

fn commit(locked: LockedFolder, catalog: Catalog) {
  claim if succeeds { io.Folder.save(durable: true) returned _ }
  claim before io.Folder.save(to, name, contents, _, is_durable) {
    is_durable
      and identical(to, locked.folder)
      and name == BookFile.catalog.name()
      and Catalog.decode(contents) == catalog
  }

  claim never uses files except [io.Folder.save]

  locked.folder.save(BookFile.catalog.name(), catalog.encode())
}

// Removes the indexes that are no longer used, and whatever killed writers have left. The change
// has been committed by now, so a failure here is only a warning, and the next writer tries again.
fn clean_up(locked: LockedFolder, catalog: Catalog) {
  // Whatever fails, it tries to remove everything else.
  claim io.Folder.list_names called
  claim after io.Folder.list_names(_, _) returned names {
    every name in names { is_dealt_with(name, catalog) }
  }

  remove_leftovers(locked, catalog) catch e { warn_of_leftovers(e) }
  locked.folder.sync() catch e { warn_of_leftovers(e) }  // One sync covers all the removals.
}

fn remove_leftovers(locked: LockedFolder, catalog: Catalog) {
  in_use = catalog.numbers_in_use()
  names = locked.folder.list_names()
  for at, name in names {
    invariant every done in names[..at] { is_dealt_with(done, catalog) }

    if store.index_number(name) is some(number) and not in_use.has(number) {
      remove_index(locked, number) catch e { warn_of_leftovers(e) }
    }

    if store.is_unfinished_save(name) {
      remove_unfinished_save(locked, name) catch e { warn_of_leftovers(e) }
    }
  }
}

// The file is one to keep, or its removal has been tried.
spec fn is_dealt_with(name: Text, catalog: Catalog) -> Bool {
  (store.index_number(name) is not some(number)
      or catalog.uses_number(number)
      or remove_index(_, number) called)
    and (not store.is_unfinished_save(name) or remove_unfinished_save(_, name) called)
}

fn warn_of_leftovers(error: io.Error) { Log.line("chapters: couldn't clean up: {error}") }

fn remove_index(locked: LockedFolder, number: Int) {
  claim before io.Folder.remove(from, name, _) {
    identical(from, locked.folder) and name == BookFile.index(number).name()
  }

  claim never uses files except [io.Folder.remove]

  locked.folder.remove(BookFile.index(number).name(), durable: false)
}

fn remove_unfinished_save(locked: LockedFolder, name: Text) {
  proved require store.is_unfinished_save(name)
  claim before io.Folder.remove(_, removed, _) { removed == name }
  claim never uses files except [io.Folder.remove]

  locked.folder.remove(name, durable: false)
}
