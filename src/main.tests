// What the tests in end_to_end/ share. They run the real main on a simulated machine, and only this
// file can name main.
import codec
import file_details
import io
import sim
import system { FileTime }
import tasks
import server/scenarios {
  CommandResult, check_all_or_nothing, check_concurrent, read_file_bytes, run_command, write_file,
}

// The two drafts differ in every list, so a mixture of them can't pass for either.
pub const first_draft = "<s><s><t><n/></t></s><n/></s>"
pub const second_draft = "<s><t><n/><n/></t></s>"

// Between them, these commands show the catalog and every list of every chapter.
pub const state: List<Text> = ["list book", "query book s", "query book t", "query book n"]

pub fn with_tool(scene: fn()) {
  scenarios.run(
    main,
    autostart: false,
    files: [("first", first_draft), ("second", second_draft)],
    scene,
  )
}

// Starts with the first draft loaded as the chapters a and b.
pub fn with_book(scene: fn()) {
  with_tool(() => {
    expect output("load book a first") == "a\t1\t5\n"
    expect output("load book b first") == "b\t2\t5\n"
    scene()
  })
}

// Runs a command that has to succeed quietly.
pub fn output(command: Str, input: [u8] = []) -> Text {
  ran = run_command(command, input)
  expect ran.exit_code == 0 and ran.stderr == ""
  ran.stdout
}

pub fn remove_file(path: Str) {
  scenarios.main_host().edit_disk(disk => { _ = disk.files.swap_remove(path) })
}

pub fn move(from: Path, to: Path) {
  scenarios.main_host().run_function(() => io.rename(from, to))
}

// Returns the name and the bytes of each file in a folder.
pub fn contents_of(folder: Str) -> Map<Text, List<u8>> {
  var contents = Map<Text, List<u8>>()
  scenarios.main_host().edit_disk(
    disk => for path, bytes in disk.files {
      if path.strip_prefix("{folder}/") is some(name) { contents[name] = bytes }
    }
  )

  contents
}

pub fn files_in_book() -> List<Text> { contents_of("book").keys().sorted() }

pub fn failure(exit_code: u8, message: Str) -> CommandResult {
  CommandResult { exit_code, stderr: "chapters: {message}\n" }
}

// More file operations than any command in these tests makes. So a test that interrupts a command
// at each of `1..=most_operations` has tried every moment of it, and also a run that's left alone.
pub const most_operations = 60

// Pauses `command` just before its nth file operation, and runs `meanwhile`, which is given the
// process. Returns both results. The second is none if the command ended before that operation.
pub fn interrupt<A, B>(
  operation: Int,
  command: concurrent fn() -> A,
  meanwhile: concurrent fn(Int) -> B,
) -> (A, B?) {
  results = sim.pause_at_file_operation(operation, 1m, command, meanwhile)
  if operation == most_operations { expect results.1 is none }  // If this fails, raise the limit.
  results
}

// The first version saved this catalog and index, in hex here, for the second draft as chapter a.
const catalog_of_a: List<Text> = [
  "6368617074657220636174616c6f6720310a2b8ebe04827f107a46016241618319244833766b8387",
  "ab02c7fcfa1ba42efc5e182d18350401",
]

const second_draft_index: List<Text> = [
  "81f609a103241f9f60f46116000081f609a103241f9f60f46112010381f609a203241f9f60f4610a",
  "02060e020a81ceb76641738387ab02c7fcfa1b12b8e2b3000e41748387ab02c7fcfa1b8b77ce2d0e",
  "0e416e8387ab02c7fcfa1bd382ed84181c11",
]

fn write_hex(path: Str, lines: [Text]) {
  write_file(path, codec.from_hex(lines.join("")) else panic("it's hex"))
}

test "a book that an earlier version saved can be read and added to" with scenarios {
  with_tool(() => {
    write_hex("book/catalog", catalog_of_a)
    write_hex("book/1.index", second_draft_index)
    expect output("load book b first") == "b\t2\t5\n"
    expect output("query book s/t/n") == "a\t6\t10\t2\na\t10\t14\t2\nb\t9\t13\t3\n"
    expect output("query book '*[not(t)]' --chapter a")
      == "a\t3\t18\t1\na\t6\t10\t2\na\t10\t14\t2\n"
  })
}

// The last version that kept no attributes saved this, for the second draft as chapters 10 and 9.
const catalog_of_9_and_10: List<Text> = [
  "6368617074657220636174616c6f6720310af5258f3b827f107a4602644231308319244833766b83",
  "87ab02c7fcfa1ba42efc5e182d1835040141398319244833766b8387ab02c7fcfa1ba42efc5e182d",
  "18350402",
]

fn with_old_book(scene: fn()) {
  with_tool(() => {
    write_hex("book/catalog", catalog_of_9_and_10)
    for number in [1, 2] { write_hex("book/{number}.index", second_draft_index) }
    scene()
  })
}

fn load_again(names: [Str]) -> CommandResult {
  lines = names.map(name => "chapters: load chapter {name} again, as its attributes weren't kept\n")
  CommandResult { exit_code: 1, stderr: lines.join("") }
}

test "a path with an attribute anywhere names each old chapter that it covers" with scenarios {
  path = each("n[@k]", "n[not(@k)]", `s[@k="q"]//n`, "s[t[not(.//*[@k])]]", "absent[@k]")
  with_old_book(() => {
    expect run_command("query book '{path}'") == load_again(["9", "10"])
    expect run_command("query book '{path}' --count") == load_again(["9", "10"])
    expect run_command("query book '{path}' --chapter 10") == load_again(["10"])
    expect run_command("query book '{path}' --chapter 8") == failure(1, "there is no chapter 8")
  })
}

test "a book may mix old and new generations" with scenarios {
  with_old_book(() => {
    expect output("load book 9 -", input: "<s><n k=''/><n/></s>") == "9\t3\t3\n"
    expect output("list book") == "9\t3\t3\n10\t1\t4\n"
    expect output("query book '*[n][not(t)]'") == "9\t0\t20\t0\n10\t3\t18\t1\n"
    expect output("query book 'n[not(@k)]' --chapter 9") == "9\t12\t16\t1\n"
    expect run_command("query book 'n[not(@k)]'") == load_again(["10"])

    // A chapter that has no attributes isn't taken for an old one.
    _ = output("load book 10 second")
    expect output("query book 'n[not(@k)]' --count") == "3\n"
  })
}

test "--show is refused for just the old chapters that have a match" with scenarios {
  with_old_book(() => {
    _ = output("load book 8 -", input: "<s><n k='1'/><p k='2'/></s>")
    expect run_command("query book n --show k") == load_again(["9", "10"])
    expect run_command("query book n --show k --chapter 10") == load_again(["10"])
    expect output("query book n --show k --chapter 8") == "8\t3\t13\t1\t1\n"
    expect output("query book n --show k --count") == "5\n"
    expect output("query book p --show k") == "8\t13\t23\t1\t2\n"
    expect output("query book n/s --show k") == ""
    expect run_command("query book 'p[@k]' --show k") == load_again(["9", "10"])

    // A chapter that has no attributes isn't taken for an old one.
    _ = output("load book 9 second")
    expect run_command("query book t --show k") == load_again(["10"])
    expect output("query book t --show k --chapter 9") == "9\t3\t18\t1\t\n"
  })
}

test "a damaged attribute is never taken for an absent one" with scenarios {
  with_tool(() => {
    _ = output("load book a -", input: "<n k='q'><n/><n k=''/></n>")
    contents = read_file_bytes("book/1.index") else panic("the book has this file")
    for at in 0..contents.size {
      var changed = copy contents
      changed[at] ^= 1
      for damaged in [changed, copy contents[..at]] {
        write_file("book/1.index", damaged)
        for condition in ["@k", "not(@k)", `not(@k="q")`] {
          expect run_command("query book 'n[{condition}]'")
            == failure(3, `"book/1.index" is damaged or missing`)
        }

        expect run_command("query book n --show k")
          == failure(3, `"book/1.index" is damaged or missing`)
      }
    }
  })
}

test "damage to a value only matters to a query that shows it" with scenarios {
  with_book(() => {
    _ = output("load book c -", input: "<s k='value'/>")
    var contents = read_file_bytes("book/3.index") else panic("the book has this file")
    contents[contents.find_bytes("value") else panic("it's saved as it is")] ^= 1
    write_file("book/3.index", contents)
    expect run_command("query book s --show k")
      == failure(3, `"book/3.index" is damaged or missing`)
    expect output("query book s --show k --count") == "5\n"
    expect output("query book s --show j --chapter c") == "c\t0\t14\t0\t\n"
  })
}

test "a damaged or lost index is reported, and a new load mends it" with scenarios {
  with_book(() => {
    if each(false, true) {
      remove_file("book/2.index")
    } else {
      write_file("book/2.index", "x".repeat(each(0, 999)))
    }

    expect run_command("query book s") == failure(3, `"book/2.index" is damaged or missing`)
    expect output("query book s --chapter a --count") == "2\n"
    _ = output("load book b second")
    expect output("query book s --count") == "3\n"
  })
}

test "whichever byte of a book is changed, a command is right or says so" with scenarios {
  path = each("book/catalog", "book/1.index", "book/2.index")
  with_book(() => {
    commands = state + ["query book s//t/n", "query book 's//t/n[not(@k)]'"]
    answers = commands.map(command => CommandResult { stdout: output(command) })
    reported = failure(3, "\"{path}\" is damaged or missing")
    contents = read_file_bytes(path) else panic("the book has this file")
    for at in 0..contents.size {
      var changed = copy contents
      changed[at] ^= 1
      write_file(path, changed)
      runs = commands.map(command => run_command(command))
      for i, ran in runs { expect ran == answers[i] or ran == reported }
      expect runs.last() == reported  // That query reads every block.
    }
  })
}

test "a read that fails is never taken for an empty list or a missing chapter" with scenarios {
  command =
    each("query book s//t/n", "query book n --chapter b", "query book n --show k", "list book")
  with_book(() => {
    _ = output("load book c -", input: "<n k='q'/>")
    answer = CommandResult { stdout: output(command) }
    ran = simulate(only: [:error], () => run_command(command))
    if ran.stderr.contains("standard output") {
      // It was the output that failed, and what had been printed by then can't be taken back.
      expect ran.exit_code == 3 and answer.stdout.starts_with(ran.stdout)
    } else {
      expect ran == answer or (ran.exit_code == 3 and ran.stdout == "")
    }
  })
}

test "old generations and leftovers are removed, and other files are kept" with scenarios {
  with_book(() => {
    others = ["notes.index", "01.index", "+9.index", "0.index", "9.index.bak"]
    for name in others { write_file("book/{name}", "mine") }
    write_file("book/9.index", "left over")
    _ = output("load book a second")
    _ = output("delete book b")
    expect [1, 2, 3, 9].filter(number => read_file_bytes("book/{number}.index") is not none) == [3]
    expect others.all(name => read_file_bytes("book/{name}") is not none)
  })
}

test "only the unfinished saves of the book's own files are removed" with scenarios {
  with_book(() => {
    for name in [".notes.0123456789abcdef.saving~", ".catalog.mine.saving~", ".catalog.swp"] {
      write_file("book/{name}", "mine")
    }

    kept = files_in_book().filter(name => name != "2.index")
    for name in ["catalog", "9.index"] { write_file("book/.{name}.0123456789abcdef.saving~", "") }
    _ = output("delete book b")
    expect files_in_book() == kept
  })
}

test "a cleanup that fails doesn't fail the load" with scenarios {
  with_book(() => {
    write_file("book/9.index/stuck", "")
    ran = run_command("load book a second")
    expect ran.exit_code == 0 and ran.stderr.contains("couldn't clean up")
    expect output("list book") == "a\t3\t4\nb\t2\t5\n"
  })
}

test "a file that can't be removed doesn't keep the other old ones" with scenarios {
  with_book(() => {
    _ = output("load book a second")
    write_file("book/1.index/stuck", "")
    for command in ["load book a first", "load book a second", "delete book b"] {
      expect run_command(command).exit_code == 0
    }

    expect files_in_book() == ["1.index/stuck", "5.index", "catalog"]
  })
}

test "a mistyped folder isn't taken for an empty book" with scenarios {
  with_book(() => {
    expect run_command("delete boot a") == failure(1, "nothing has been loaded into boot")
    expect run_command("list boot") == failure(1, "nothing has been loaded into boot")
  })
}

test "a book whose path ends in /. can be started and changed" with scenarios {
  with_tool(() => {
    write_file("one.xml", `<section><table/><db:table xml:id="std::map"/></section>`)
    expect output("load dotted/. 1 one.xml") == "1\t1\t3\n"
    expect output("load dotted/. 2 -", input: `<c><a::b c::d="1"/><table/></c>`) == "2\t2\t3\n"
    expect output("list dotted") == "1\t1\t3\n2\t2\t3\n"
    expect output("delete dotted/. 1") == ""
    expect output("query dotted/. '*'") == "2\t0\t31\t0\n2\t3\t19\t1\n2\t19\t27\t1\n"
  })
}

// Returns a folder's plain path, and each of several other ways to write it.
fn each_spelling() -> (Text, Text) {
  plain = each("book", "shelf/book", ".")
  (plain, "{each("", "./")}{plain}{each("/", "/.", "/./", "//.", "/./.")}")
}

test "however a book's path is written, every command takes it as the plain one" with scenarios {
  (plain, book) = each_spelling()
  with_tool(() => {
    for command in ["list {book}", "query {book} s", "delete {book} a"] {
      ran = run_command(command)
      expect ran.exit_code == 1 and ran.stderr.contains("nothing has been loaded")
    }

    expect output("load {book} a first") == "a\t1\t5\n"
    scenarios.power_loss()
    expect output("load {plain} b second") == "b\t2\t4\n"
    expect output("list {book}") == "a\t1\t5\nb\t2\t4\n"
    expect output("query {book} /s") == "a\t0\t29\t0\nb\t0\t22\t0\n"
    expect output("delete {book} b") == ""
    expect output("list {plain}") == "a\t1\t5\n"
  })
}

// Only a query's second try takes the lock.
test "however a book's path is written, a query that's overtaken is tried again" with scenarios {
  (plain, book) = each_spelling()
  with_tool(() => {
    _ = output("load {plain} a first")
    for operation in 1..=most_operations {
      (found, _) =
        interrupt(operation, () => output("query {book} /s"), _ => output("load {plain} a first"))

      expect found == "a\t0\t29\t0\n"
    }
  })
}

test "a file that's given as the book is refused by every command" with scenarios {
  book = each("first", "first/below")
  command = each("load {book} a second", "delete {book} a", "list {book}", "query {book} s")
  with_tool(() => {
    ran = run_command(command)
    expect ran.exit_code == 1 and ran.stdout == "" and ran.stderr.contains("isn't a folder")
    expect scenarios.read_file("first") == first_draft
  })
}

test "a damaged or lost catalog is reported, and never replaced" (is_lost: Bool) with scenarios {
  with_book(() => {
    if is_lost { remove_file("book/catalog") } else { write_file("book/catalog", "") }

    before = read_file_bytes("book/1.index")
    for command in ["list book", "query book s", "load book c second", "delete book a"] {
      expect run_command(command) == failure(3, `"book/catalog" is damaged or missing`)
    }

    expect read_file_bytes("book/1.index") == before
  })
}

test "a book that loses its catalog after just one load isn't taken for a new one" with scenarios {
  with_tool(() => {
    expect output("load book a first") == "a\t1\t5\n"
    before = read_file_bytes("book/1.index")
    remove_file("book/catalog")
    for command in ["load book c second", "list book", "query book s", "delete book a"] {
      expect run_command(command) == failure(3, `"book/catalog" is damaged or missing`)
    }

    expect read_file_bytes("book/1.index") == before
  })
}

test "whatever fails, the first load happens wholly or not at all" with scenarios {
  with_tool(() => check_all_or_nothing("load book a first", reads: state))
}

test "whatever fails, a reload leaves the whole old generation or the whole new one"
    with scenarios {
  with_book(() => check_all_or_nothing("load book a second", reads: state))
}

// The elements start at the same places in both texts, so either's attributes would fit the other.
test "whatever fails, a chapter's elements and attributes are from one generation" with scenarios {
  with_tool(() => {
    _ = output("load book a -", input: "<s><n k='1'/><t j='1'/></s>")
    check_all_or_nothing("load book a -", input: "<s><t j='2'/><n k='2'/></s>", reads: [
      "list book",
      "query book n",
      "query book '*[@j]'",
      `query book '*[@k="1"]'`,
      "query book n --show k",
    ])
  })
}

test "whenever a load overtakes --show, offsets and values are from one generation" with scenarios {
  operation = each(1..=most_operations)
  with_tool(() => {
    _ = output("load book a -", input: "<s><n k='1'/><t k='2'/></s>")
    (shown, _) = interrupt(
      operation,
      () => output("query book n --show k"),
      _ => output("load book a -", input: "<s><t k='3'/><n k='4'/></s>"),
    )

    expect shown == "a\t3\t13\t1\t1\n" or shown == "a\t13\t23\t1\t4\n"
    if operation == 1 { expect shown == "a\t13\t23\t1\t4\n" }
  })
}

test "a query at the same time as an old chapter's load sees it as old or as new" with scenarios {
  with_old_book(() => {
    write_file("third", "<s><n k=''/><n/></s>")
    check_concurrent("load book 9 third", "query book 'n[not(@k)]' --chapter 9", reads: state)
  })
}

test "whatever fails, a chapter is deleted wholly or not at all" with scenarios {
  // If cleanup fails, the chapter's old file stays until the next change, as the next test shows.
  with_book(() => check_all_or_nothing("delete book a", reads: state, ignored_files: [
    "book/1.index",
  ]))
}

test "whatever fails, the next change removes what was left" with scenarios {
  command = each("delete book a", "load book a second")
  with_book(() => {
    _ = simulate(() => run_command(command))
    _ = output("delete book b")
    in_use = output("list book").lines().map(line => "{line.split('\t').list()[1]}.index")
    expect files_in_book() == in_use + ["catalog"]
  })
}

// Kills a command just before its nth file operation, if it gets that far.
fn kill_at(operation: Int, command: Str) {
  _ = interrupt(operation, () => run_command(command), caller => sim.kill(caller))
}

test "once a killed delete is found to have happened, a power cut can't undo it" with scenarios {
  operation = each(1..=most_operations)
  with_book(() => {
    kill_at(operation, "delete book a")
    again = run_command("delete book a")
    expect again == CommandResult {} or again == failure(1, "there is no chapter a")
    scenarios.power_loss()
    expect output("list book") == "b\t2\t5\n"
  })
}

// If the second load's index outlasted the first load's catalog, the book would count as damaged.
test "a power cut in the load after a killed first load leaves a sound book" with scenarios {
  operation = each(1..=most_operations)
  with_tool(() => {
    kill_at(operation, "load book a first")
    _ = simulate(only: [:power_loss], () => run_command("load book b second"))
    _ = output("load book b second")
    expect output("query book n --chapter b") == "b\t6\t10\t2\nb\t10\t14\t2\n"
  })
}

// Every command that writes, and those that read what they change.
table Concurrent | arguments: Str {
  reload         | "load book a second"
  add            | "load book c second"
  delete         | "delete book a"
  query          | "query book s//t/n"
  list           | "list book"
}

test "two commands at once act as if one ran after the other" with scenarios {
  first = each(Concurrent.all)
  second = each(Concurrent.all)
  with_book(() => check_concurrent(first.arguments, second.arguments, reads: state))
}

test "a query that a load overtakes is tried again" with scenarios {
  with_book(() => {
    commands = ["query book s//t/n", "load book b second", "load book b second"]
    runs = simulate(only: [], () => tasks.map_index(3, at => run_command(commands[at])))
    expect runs.all(ran => ran.exit_code == 0)
    expect runs[0].stdout == "a\t9\t13\t3\nb\t9\t13\t3\n"
      or runs[0].stdout == "a\t9\t13\t3\nb\t6\t10\t2\nb\t10\t14\t2\n"
  })
}

test "a query's second try holds off writers, so it isn't overtaken twice" with scenarios {
  with_book(() => {
    // The query stops at a's index, and a load removes the one that it was going to read for b.
    scenarios.set_disk_fault(:stalled("book/1.index"))
    reader = scenarios.start_command("query book s//t/n")
    expect reader.wait_for_exit(1s) is none
    expect output("load book b first") == "b\t3\t5\n"

    // Its second try stops at b's new index, which another load is about to replace.
    scenarios.set_disk_fault(:stalled("book/3.index"))
    expect reader.wait_for_exit(1s) is none
    writer = scenarios.start_command("load book b second")
    expect writer.wait_for_exit(1s) is none
    expect output("list book") == "a\t1\t5\nb\t3\t5\n"

    scenarios.set_disk_fault(:ok)
    expect reader.wait_for_exit(1m) == 0 and reader.stdout() == "a\t9\t13\t3\nb\t9\t13\t3\n"
    expect writer.wait_for_exit(1m) == 0 and writer.stdout() == "b\t4\t4\n"
  })
}

// If each query held the lock for a while, those that overlap could keep the load out for good.
test "no query of a damaged chapter keeps the load that mends it waiting" with scenarios {
  operation = each(1..=most_operations)
  with_book(() => {
    if each(false, true) { remove_file("book/2.index") } else { write_file("book/2.index", "") }

    (_, has_loaded) = interrupt(
      operation,
      () => run_command("query book s"),
      _ => scenarios.start_command("load book b second").wait_for_exit(1s) == 0,
    )

    expect has_loaded != false
    if operation == 1 { expect has_loaded == true }
  })
}

test "a book that's being started is never taken for a damaged one" with scenarios {
  reader = each("list book", "query book s")
  operation = each(1..=most_operations)
  with_tool(() => {
    (ran, _) = interrupt(operation, () => run_command(reader), _ => output("load book a first"))

    expect ran == failure(1, "nothing has been loaded into book")
      or ran == CommandResult { stdout: output(reader) }
  })
}

test "two loads can start a book at once" with scenarios {
  with_tool(() => check_concurrent("load book a first", "load book b second", reads: state))
}

test "whatever fails among three loads at once, none that finished is lost" with scenarios {
  with_book(() => {
    names = ["a", "c", "d"]
    runs = simulate(() => tasks.map_index(3, at => run_command("load book {names[at]} second")))
    scenarios.power_loss()
    for at, ran in runs {
      notes = run_command("query book n --chapter {names[at]}")
      is_new = notes.stdout == "{names[at]}\t6\t10\t2\n{names[at]}\t10\t14\t2\n"
      is_old = if names[at] == "a" {
        notes.stdout == "a\t9\t13\t3\na\t21\t25\t1\n"
      } else {
        notes == failure(1, "there is no chapter {names[at]}")
      }

      was_reported = ran.exit_code == 0 or ran.stdout != ""
      expect is_new or (is_old and not was_reported)
    }

    expect output("query book n --chapter b") == "b\t9\t13\t3\nb\t21\t25\t1\n"
  })
}

test "a book that's moved to BOOK while a load is saving keeps its chapters" with scenarios {
  with_book(() => {
    for name in ["w", "x", "y", "z"] { _ = output("load rebuilt {name} second") }
    scenarios.set_disk_fault(:slow(1s))
    loader = scenarios.start_command("load book c second")
    while not files_in_book().any(name => name.contains("3.index")) {
      expect loader.wait_for_exit(100ms) is none
    }

    scenarios.set_disk_fault(:ok)
    move("book", "book.old")
    move("rebuilt", "book")
    expect loader.wait_for_exit(1m) == 0
    expect output("list book") == "w\t1\t4\nx\t2\t4\ny\t3\t4\nz\t4\t4\n"
    expect output("query book n --count") == "8\n"
    expect output("query book.old n --chapter c") == "c\t6\t10\t2\nc\t10\t14\t2\n"
  })
}

fn link_book_to(folder: Path) {
  scenarios.main_host().run_function(() => file_details.make_symlink(folder, "link"))
  move("link", "book")
}

// Makes two books whose files have the same names, each with leftovers for a cleanup to remove.
fn make_two_books(live: Str, next: Str) {
  for name in ["a", "b"] { _ = output("load {live} {name} first") }
  for name in ["x", "y", "a", "z"] { _ = output("load {next} {name} -", input: "<{name}/>") }
  for book in [live, next] {
    for name in ["9.index", ".9.index.0123456789abcdef.saving~"] { write_file("{book}/{name}", "") }
  }
}

test "whenever another book is put at BOOK, a change is whole in one and absent from the other"
    with scenarios {
  command = each("load book a second", "load book c second", "delete book a")
  is_link = each(false, true)
  operation = each(1..=most_operations)
  with_tool(() => {
    // These twins show what the command makes of each book when it's left in peace.
    make_two_books("live.twin", "next.twin")
    for twin in ["live.twin", "next.twin"] { _ = output(command.replace("book", twin)) }

    make_two_books("live", "next")
    only_live_changed = (contents_of("live.twin"), contents_of("next"))
    only_next_changed = (contents_of("live"), contents_of("next.twin"))
    if is_link { link_book_to("live") } else { move("live", "book") }
    (_, swapped) = interrupt(
      operation,
      () => output(command),
      _ => {
        if is_link { return link_book_to("next") }
        move("book", "live")
        move("next", "book")
      },
    )

    scenarios.power_loss()
    if not is_link {
      move("book", if swapped is none { "live" } else { "next" })
    }

    now = (contents_of("live"), contents_of("next"))
    expect now == only_live_changed or now == only_next_changed
  })
}

fn sections(id: Str, count: Size) -> Text { "<c>\n{"<s id=\"{id}\"/>\n".repeat(count)}</c>\n" }

// Loads one.xml, which has 1,000 old sections until `save` runs, before the nth file operation.
fn load_during(operation: Int, save: concurrent fn()) -> CommandResult {
  write_file("one.xml", sections("old", 1000))
  set_time_back()
  (ran, _) = interrupt(operation, () => run_command("load book one one.xml"), _ => save())

  ran
}

fn set_time_back() {
  time = FileTime.from_seconds(0)
  scenarios.main_host().run_function(() => file_details.set_times("one.xml", time, time))
}

table Save  | id: Str | count: Size | ending: Str = "" | keeps_time: Bool = false {
  as_long   | "new"   | 1000
  longer    | "new"   | 1500
  shorter   | "new"   | 500
  appended  | "old"   | 1000        | "<!-- more -->"
  touched   | "old"   | 1000
  backdated | "new"   | 1000        | "\n"             | true
}

test "any change of size or time during the reading refuses the load, and names the file"
    with scenarios {
  refusal = failure(1, "one.xml: the file changed while it was being read")
  with_book(() => {
    var has_refused = false
    for operation in 1..=most_operations {
      are_refused = Save.all.map(save => {
        before = contents_of("book")
        ran = load_during(operation, () => {
          write_file("one.xml", sections(save.id, save.count) + save.ending)
          if save.keeps_time { set_time_back() }
        })

        if ran.exit_code != 0 {
          expect ran == refusal and contents_of("book") == before
          return true
        }

        ids = output("query book s --chapter one --show id")
          .lines()
          .map(line => "{line.last_bytes(3)}")
        expect ids.join("") == "old".repeat(1000) or ids.join("") == save.id.repeat(save.count)
        false
      })

      // Only the moment of the save decides, and not what it did to the file.
      expect are_refused.all(is_refused => is_refused == are_refused[0])
      if are_refused[0] { has_refused = true }
      if operation == 1 or operation == most_operations { expect not are_refused[0] }
    }

    expect has_refused
  })
}

test "a file that's replaced by a rename during its load is indexed whole" with scenarios {
  operation = each(1..=most_operations)
  with_book(() => {
    write_file("new.xml", sections("new", 1500))
    expect load_during(operation, () => move("new.xml", "one.xml")).exit_code == 0
    counts = ["old", "new"].map(id => output("query book 's[@id=\"{id}\"]' --count"))
    expect counts == ["1000\n", "0\n"] or counts == ["0\n", "1500\n"]
  })
}
