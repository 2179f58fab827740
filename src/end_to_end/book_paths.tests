// The ways that BOOK may be written, and what's refused as one.
import server/scenarios { run_command, write_file }
import ../main { failure, first_draft, interrupt, most_operations, output, with_book, with_tool }

// Returns a folder's plain path, and each of several other ways to write it.
fn each_spelling() -> (Text, Text) {
  plain = each("book", "shelf/book", ".")
  (plain, "{each("", "./")}{plain}{each("/", "/.", "/./", "//.", "/./.")}")
}

test "a mistyped folder isn't taken for an empty book" with scenarios {
  with_book(() => {
    expect run_command("delete boot a") == failure(1, "nothing has been loaded into boot")
    expect run_command("list boot") == failure(1, "nothing has been loaded into boot")
  })
}

test "a book whose path ends in /. can be started and changed" with scenarios {
  with_tool(() => {
    write_file("one.xml", `<section><table/><db:table xml:id="std::map"/></section>`)
    expect output("load dotted/. 1 one.xml") == "1\t1\t3\n"
    expect output("load dotted/. 2 -", input: `<c><a::b c::d="1"/><table/></c>`) == "2\t2\t3\n"
    expect output("list dotted") == "1\t1\t3\n2\t2\t3\n"
    expect output("delete dotted/. 1") == ""
    expect output("query dotted/. '*'") == "2\t0\t31\t0\n2\t3\t19\t1\n2\t19\t27\t1\n"
  })
}

test "however a book's path is written, every command takes it as the plain one" with scenarios {
  (plain, book) = each_spelling()
  with_tool(() => {
    for command in ["list {book}", "query {book} s", "delete {book} a"] {
      ran = run_command(command)
      expect ran.exit_code == 1 and ran.stderr.contains("nothing has been loaded")
    }

    expect output("load {book} a first") == "a\t1\t5\n"
    scenarios.power_loss()
    expect output("load {plain} b second") == "b\t2\t4\n"
    expect output("list {book}") == "a\t1\t5\nb\t2\t4\n"
    expect output("query {book} /s") == "a\t0\t29\t0\nb\t0\t22\t0\n"
    expect output("delete {book} b") == ""
    expect output("list {plain}") == "a\t1\t5\n"
  })
}

// Only a query's second try takes the lock.
test "however a book's path is written, a query that's overtaken is tried again" with scenarios {
  (plain, book) = each_spelling()
  with_tool(() => {
    _ = output("load {plain} a first")
    for operation in 1..=most_operations {
      (found, _) =
        interrupt(operation, () => output("query {book} /s"), _ => output("load {plain} a first"))

      expect found == "a\t0\t29\t0\n"
    }
  })
}

test "a file that's given as the book is refused by every command" with scenarios {
  book = each("first", "first/below")
  command = each("load {book} a second", "delete {book} a", "list {book}", "query {book} s")
  with_tool(() => {
    ran = run_command(command)
    expect ran.exit_code == 1 and ran.stdout == "" and ran.stderr.contains("isn't a folder")
    expect scenarios.read_file("first") == first_draft
  })
}
