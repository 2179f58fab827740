// The command line. README.md describes the commands, their output and the exit codes.
import cli
import io
import system { raw_name_bytes }
import ./catalog { ChapterName, Generation }
import ./entries { Entry }
import ./markup
import ./tree { Index }
import ./query
import ./reader { Answer }
import ./store
import ./writer

// An index file is only removed once a catalog that doesn't name it has been saved.
claim before writer.remove_index(from, number) {
  last writer.commit(_, saved) returned _
    and not saved.uses_number(number)
    and every writer.commit(to, _) returned _ { identical(to, from) }
}

// A command changes at most one book, wherever BOOK comes to lead. It opens just one folder to
// edit, and can only save or remove a file through that.
claim before io.Folder.open_to_edit(_) { io.Folder.open_to_edit never called }

claim never uses files except [
  files.read,
  io.make_folders,
  io.Folder.open_to_edit,
  io.Folder.lock,
  io.Folder.sync,
  io.Folder.save,
  io.Folder.remove,
]

// There's no other way to change a book.
claim never uses files except [
  files.read,
  io.Folder.open_to_edit,
  io.Folder.lock,
  io.make_folders,
  io.Folder.sync,
  writer.write_index,
  writer.commit,
  writer.remove_index,
  writer.remove_unfinished_save,
]

claim never uses writer.write_index except [writer.load]
claim never uses writer.commit except [writer.load, writer.delete]

// Keeps an index of a book's chapters in the folder BOOK, and finds elements by their paths.
type Command =
  | load(book: cli.File, chapter: ChapterName, file: cli.FileOrDash)  // load or replace a chapter
  | delete(book: cli.File, chapter: ChapterName)  // delete a chapter
  | list(book: cli.File)  // print each chapter's name, generation and number of elements
  | query(book: cli.File, path: Text, QueryOptions)  // find a path such as section//table/note

data QueryOptions {
  chapter: ChapterName?,  // look only in this chapter
  count: Bool,            // print only the number of matches
  show: cli.AnyText?,     // add a column with each match's value of this attribute
}

Command is cli.Cli
QueryOptions is cli.Cli { chapter as "--chapter NAME", show as "--show NAME" }

// The request was wrong, and nothing has changed.
data Refused { message: Text }

const refused_code: u8 = 1
const storage_code: u8 = 3

fn load(book: Path, chapter: ChapterName, file: cli.FileOrDash) {
  // It reports a load only once the file's index has been committed as this chapter.
  claim never uses Stdout except [io.write_stdout]
  claim before io.write_stdout(_) {
    any writer.load(to, name, index) returned _ {
      to == book and name == chapter and read_markup(file) returned index
    }
  }

  // It stores nothing but that index, and doesn't succeed without storing it.
  claim before writer.load(_, _, index) { read_markup(file) returned index }
  claim if succeeds { writer.load(book, chapter) returned _ }

  generation = writer.load(book, chapter, read_markup(file))
  io.write_stdout(summary(chapter, generation))
}

fn read_markup(file: cli.FileOrDash) -> Index {
  contents = read_contents(file.path()) catch e {
    // A Reader fails with :busy if its file has become shorter.
    if e.reason is not :changed | :busy { fail Refused { message: e.unquoted() } }
    fail Refused { message: "{file.text()}: the file changed while it was being read" }
  }

  text = contents.utf8() else fail Refused { message: "{file.text()}: the text isn't UTF-8" }
  markup.index(text) catch e {
    fail Refused { message: "{file.text()}:{e.line}:{e.column}: {e.message}" }
  }
}

// Reads standard input if there's no path. `io.read` won't do, as it accepts a file that has grown.
fn read_contents(source: Path?) -> List<u8> {
  file = io.open(source else return io.stdin().read_all())
  if file.stat().kind is not :file { return file.reader().read_all() }
  file.fail_if_changed(() => file.reader().read_all())
}

fn print_query(book: Path, path: Str, options: QueryOptions) {
  claim before reader.find_with_retry(from, steps, only, _) {
    from == book and only == options.chapter and read_path(path) returns asked and steps == asked
  }

  // It asks for values just when they'll be printed, and for those of the name that was typed.
  claim before reader.find_with_retry(_, _, _, asked) {
    if options.show is some(typed) and not options.count {
      asked is some(name) and name.bytes == raw_name_bytes(typed.text())
    } else {
      asked is none
    }
  }

  // It prints the store's whole answer and nothing else, and nothing at all if there's no answer.
  claim if succeeds {
    last reader.find_with_retry returned found
      and io.printed()
        == if options.count {
          "{found.sum(chapter => chapter.1.matches.items.size)}\n".bytes
        } else {
          lines_for(found)
        }
  }

  claim never uses Stdout except [io.with_stdout, io.write_stdout]
  claim before io.with_stdout(_) { reader.find_with_retry returned _ }
  claim before io.write_stdout(_) { reader.find_with_retry returned _ }

  steps = read_path(path)
  shown: Text? = if options.show is some(name) { read_shown(name.text()) } else { none }
  found =
    reader.find_with_retry(book, steps, options.chapter, if options.count { none } else { shown })
  if options.count {
    io.write_stdout("{found.sum(((_, answer)) => answer.matches.items.size)}\n")
    return
  }

  print_matches(found)
}

fn read_path(argument: Str) -> query.Query {
  path = raw_name_bytes(argument).into_text() else fail Refused { message: "the path isn't UTF-8" }
  query.parse(path) catch e {
    // A value may have a line break in it, after which `e.column` starts again.
    column = path[..e.offset].char_count() + 1
    fail Refused { message: "column {column} of the path: {e.message}" }
  }
}

fn read_shown(argument: Str) -> Text {
  if raw_name_bytes(argument).into_text() is some(name) and query.is_attribute_name(name) {
    return name
  }

  fail Refused { message: "--show needs an attribute's name, such as id" }
}

fn print_matches(found: [(ChapterName, Answer)]) {
  claim if succeeds { io.printed() == lines_for(found) }

  for at, (chapter, answer) in found {
    invariant io.printed() == lines_for(found[..at])

    if answer.values is some(values) {
      print_with_values(chapter, answer.matches.items, values)
    } else {
      print_chapter(chapter, answer.matches.items)
    }
  }
}

fn print_chapter(chapter: ChapterName, matches: [Entry]) {
  claim if succeeds { io.printed() == chapter_lines(chapter, matches) }

  name = raw_name_bytes(chapter)
  io.with_stdout(
    add => for it in matches {
      add(name)
      add(place_columns(it))
      add("\n")
    }
  )
}

fn print_with_values(chapter: ChapterName, matches: [Entry], values: [Text?]) {
  proved require values.size == matches.size
  claim if succeeds { io.printed() == lines_with_values(chapter, matches, values) }

  name = raw_name_bytes(chapter)
  io.with_stdout(add => for at, it in matches { add(line_with_value(name, it, values[at])) })
}

fn line_with_value(name: [u8], it: Entry, value: Text?) -> List<u8> {
  claim result == five_columns(name, it, value)

  concat([name, place_columns(it), "\t", column(value else ""), "\n"])
}

// The three columns that follow a chapter's name. It's inline because it runs for every match.
inline fn place_columns(it: Entry) -> Text { "\t{it.start}\t{it.end}\t{it.depth}" }

fn column(value: Str) -> List<u8> {
  claim result == spaced(value)

  // No value can end its column or its line, so cutting the column off leaves the plain lines.
  claim not result.has('\t') and not result.has('\n') and not result.has('\r')

  value.bytes.map(byte => if byte is '\t' | '\n' | '\r' { ' ' } else { byte })
}

spec fn lines_for(found: [(ChapterName, Answer)]) -> [u8] {
  found.flat_map(chapter => answer_lines(chapter.0, chapter.1))
}

spec fn answer_lines(chapter: ChapterName, answer: Answer) -> [u8] {
  values = answer.values else return chapter_lines(chapter, answer.matches.items)
  lines_with_values(chapter, answer.matches.items, values)
}

spec fn chapter_lines(chapter: ChapterName, matches: [Entry]) -> [u8] {
  matches.flat_map(it => raw_name_bytes(chapter) + "\t{it.start}\t{it.end}\t{it.depth}\n".bytes)
}

spec fn lines_with_values(chapter: ChapterName, matches: [Entry], values: [Text?]) -> [u8] {
  require values.size == matches.size

  range_list(0, matches.size)
    .flat_map(at => five_columns(raw_name_bytes(chapter), matches[at], values[at]))
}

spec fn five_columns(name: [u8], it: Entry, value: Text?) -> [u8] {
  name + "\t{it.start}\t{it.end}\t{it.depth}\t".bytes + spaced(value else "") + "\n".bytes
}

spec fn spaced(value: Str) -> [u8] {
  value.bytes.map(byte => if byte == '\t' or byte == '\n' or byte == '\r' { ' ' } else { byte })
}

fn list(book: Path) {
  chapters = reader.list(book)
  io.with_stdout(add => for (name, generation) in chapters { add(summary(name, generation)) })
}

fn summary(name: ChapterName, generation: Generation) -> List<u8> {
  concat([raw_name_bytes(name), "\t{generation.number}\t{generation.element_count}\n"])
}

fn run(command: Command) {
  claim if fails Refused(_) or fails store.Problem(_) or fails reader.OldChapters(_) {
    writer.write_index never called and writer.commit never called
  }

  // Each command does its own job and no other, with the arguments that it was given.
  claim if succeeds {
    match command {
      :load(book, chapter, file) => load(book.path(), chapter, file) returned _
      :delete(book, chapter) => writer.delete(book.path(), chapter) returned _
      :list(book) => list(book.path()) returned _
      :query(book, path, options) => print_query(book.path(), path, options) returned _
    }
  }

  claim before writer.load(to, name, _) {
    command is :load(book, chapter, _)
      and to == book.path()
      and name == chapter
      and writer.load never called
  }

  claim before writer.delete(from, name) {
    command is :delete(book, chapter) and from == book.path() and name == chapter
  }

  match command {
    :load(book, chapter, file) => load(book.path(), chapter, file)
    :delete(book, chapter) => writer.delete(book.path(), chapter)
    :list(book) => list(book.path())
    :query(book, path, options) => print_query(book.path(), path, options)
  }
}

fn main() -> u8 {
  // A request that's refused, or a bad command line, changes nothing.
  claim if result != 0 and result != storage_code {
    writer.write_index never called and writer.commit never called
  }

  // It runs the command that was typed, once, and only exits with 0 if that succeeded.
  claim never uses files except [files.read, run]
  claim before run(asked) { cli.read<Command> returned asked and run never called }
  claim if result == 0 {
    after cli.read<Command> returned _ { run returned _ }
  }

  command = cli.read<Command>("chapters", reject_repeats: true) catch e { return cli.report(e) }
  run(command) catch e {
    return match e {
      Refused(refused) =>
        io.report(refused_code, "chapters: {system.unquoted_line(refused.message)}")
      store.Problem(problem) => io.report(exit_code(problem), "chapters: {problem}")
      reader.OldChapters(chapters) => report_old(chapters.names)
      io.Error(error) => io.report(storage_code, "chapters: {error}")
    }
  }

  0
}

fn report_old(names: [ChapterName]) -> u8 {
  for name in names {
    _ = Stderr.write(concat([
      "chapters: load chapter ",
      raw_name_bytes(name),
      " again, as its attributes weren't kept\n",
    ]))
  }

  refused_code
}

table exit_code(problem: store.Problem) -> u8 {
  :not_folder(_) or :no_book(_) or :no_chapter(_) => refused_code
  :damaged(_)                                     => storage_code
}
