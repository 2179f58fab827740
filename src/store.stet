// A book's folder. It has `catalog`, and a file such as `12.index` for each generation.
//
// An index file never changes once the catalog names it, and nothing reads it before then. So the
// one step that changes what anyone sees is the atomic replacement of the catalog.
//
// writer.stet changes a book, and reader.stet answers from one. This module has what they share.
// In all three, `book` is the book's path, `folder` is that folder once it's open, and `steps` is
// the path that a query asks for.
import file_trees
import ./catalog { Catalog }

pub type Problem = not_folder(Text) | no_book(Text) | no_chapter(Text) | damaged(Text)

Problem is Shown {
  fn text(self) -> LogLine {
    match self {
      :not_folder(book) => "{book} isn't a folder"
      :no_book(book) => "nothing has been loaded into {book}"
      :no_chapter(name) => "there is no chapter {name}"
      :damaged(file) => "{file} is damaged or missing"
    }
  }
}

pub fn existing(take found: Catalog?, book: Path) -> Catalog {
  catalog = found else fail no_book(book)
  if catalog.last_number == 0 { fail no_book(book) }  // The first load hasn't been committed.
  catalog
}

pub const catalog_name = "catalog"

pub fn index_name(number: Int) -> Text { "{number}.index" }

pub fn catalog_path(book: Path) -> Path { "{book}/catalog" }

pub fn index_path(book: Path, number: Int) -> Path { "{book}/{index_name(number)}" }

// Returns none unless this is an index file's name, whether or not the catalog has it.
pub fn index_number(name: Str) -> Int? {
  number = try (try name.strip_suffix(".index")).to_int()
  if number >= 1 and name == index_name(number) { number } else { none }
}

pub fn has_index(names: [Text]) -> Bool { names.any(name => index_number(name) is not none) }

// A save of NAME writes to a hidden `.NAME.….saving~` first. Only those of the book's own files
// count, since the lock doesn't show that another program has finished with its own.
pub fn is_unfinished_save(name: Str) -> Bool {
  hidden = name.strip_prefix(".")?.strip_suffix(".saving~") else return false
  (saved, _) = hidden.cut_last('.')
  file_trees.is_unfinished(name) and (saved == catalog_name or index_number(saved) is not none)
}

pub fn not_folder(book: Path) -> Problem { :not_folder(book.display()) }

pub fn no_book(book: Path) -> Problem { :no_book(book.display()) }

pub fn damaged(file: Path) -> Problem { :damaged(file.display()) }
