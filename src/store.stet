// A book's folder. It has `catalog`, and a file such as `12.index` for each generation.
//
// An index file never changes once the catalog names it, and nothing reads it before then. So the
// one step that changes what anyone sees is the atomic replacement of the catalog.
//
// writer.stet changes a book, and reader.stet answers from one. This module has what they share.
// In all three, `book` is the book's path, `folder` is that folder once it's open, and `steps` is
// the path that a query asks for.
import file_trees
import ./catalog { Catalog }

pub type Problem = not_folder(Text) | no_book(Text) | no_chapter(Text) | damaged(Text)

Problem is Shown {
  fn text(self) -> LogLine {
    match self {
      :not_folder(book) => "{book} isn't a folder"
      :no_book(book) => "nothing has been loaded into {book}"
      :no_chapter(name) => "there is no chapter {name}"
      :damaged(file) => "{file} is damaged or missing"
    }
  }
}

pub fn not_folder(book: Path) -> Problem { :not_folder(book.display()) }

pub fn no_book(book: Path) -> Problem { :no_book(book.display()) }

pub fn damaged(file: Path) -> Problem { :damaged(file.display()) }

// One of a book's own files. A writer saves it by its name, through the open folder, and a reader
// opens it by its path. The claims of both say which BookFile they mean.
pub type BookFile = catalog | index(number: Int)

pub fn BookFile.name(self) -> Text {
  match self {
    :catalog => "catalog"
    :index(number) => "{number}.index"
  }
}

pub fn BookFile.path_in(self, book: Path) -> Path {
  // A reader looks for a file under the name that it was saved with. For the catalog, the proof
  // only goes through if the book's path has no dot, and other paths are tested.
  claim if result.is_valid() and (self is :index(_) or not book.bytes.has('.')) {
    result.bytes.ends_with("/".bytes + @name().bytes)
  }

  // The catalog's name has to be written out here. Filled in as text, it would make readers refuse
  // some links that they follow now, and as a Literal, check couldn't trace the path to the limits.
  match self {
    :catalog => "{book}/catalog"
    :index(_) => "{book}/{@name()}"
  }
}

// So saving or removing one of a book's files can't touch another.
pub proof fn names_differ(one: BookFile, other: BookFile) {
  claim one == other or one.name() != other.name()
}

// Returns none unless this is an index file's name, whether or not the catalog has it.
pub fn index_number(name: Str) -> Int? {
  number = try (try name.strip_suffix(".index")).to_int()
  if number >= 1 and name == BookFile.index(number).name() { number } else { none }
}

pub fn has_index(names: [Text]) -> Bool { names.any(name => index_number(name) is not none) }

// A save of NAME writes to a hidden `.NAME.….saving~` first. Only those of the book's own files
// count, since the lock doesn't show that another program has finished with its own.
pub fn is_unfinished_save(name: Str) -> Bool {
  hidden = name.strip_prefix(".")?.strip_suffix(".saving~") else return false
  (saved, _) = hidden.cut_last('.')
  is_own = saved == BookFile.catalog.name() or index_number(saved) is not none
  is_own and file_trees.is_unfinished(name)
}

// What a command finds when it looks for the catalog: that file's bytes, or else the names of the
// files that are there.
pub type CatalogFile = present(contents: List<u8>) | absent(names: List<Text>)

// A book has a catalog before its first index, so an index shows that one has been saved.
pub fn CatalogFile.is_lost(self) -> Bool { self is :absent(names) and has_index(names) }

// Returns none if the book is new. `file` is what to call the catalog if it's lost or damaged.
pub fn CatalogFile.to_catalog(self, file: Text) -> Catalog? {
  if @is_lost() { fail Problem.damaged(file) }
  :present(contents) = self else return none
  Catalog.decode(contents) else fail Problem.damaged(file)
}

// Refuses a book that nothing has been loaded into, as every command but a load does.
pub fn existing(take found: Catalog?, book: Path) -> Catalog {
  catalog = found else fail no_book(book)
  if catalog.last_number == 0 { fail no_book(book) }  // The first load hasn't been committed.
  catalog
}
