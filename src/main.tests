// What the tests in end_to_end/ share. They run the real main on a simulated machine, and only this
// file can name main.
import file_details
import io
import sim
import system { FileTime }
import tasks
import server/scenarios {
  CommandResult, check_all_or_nothing, check_concurrent, read_file_bytes, run_command, write_file,
}

// The two drafts differ in every list, so a mixture of them can't pass for either.
pub const first_draft = "<s><s><t><n/></t></s><n/></s>"
pub const second_draft = "<s><t><n/><n/></t></s>"

// Between them, these commands show the catalog and every list of every chapter.
pub const state: List<Text> = ["list book", "query book s", "query book t", "query book n"]

pub fn with_tool(scene: fn()) {
  scenarios.run(
    main,
    autostart: false,
    files: [("first", first_draft), ("second", second_draft)],
    scene,
  )
}

// Starts with the first draft loaded as the chapters a and b.
pub fn with_book(scene: fn()) {
  with_tool(() => {
    expect output("load book a first") == "a\t1\t5\n"
    expect output("load book b first") == "b\t2\t5\n"
    scene()
  })
}

// Runs a command that has to succeed quietly.
pub fn output(command: Str, input: [u8] = []) -> Text {
  ran = run_command(command, input)
  expect ran.exit_code == 0 and ran.stderr == ""
  ran.stdout
}

pub fn remove_file(path: Str) {
  scenarios.main_host().edit_disk(disk => { _ = disk.files.swap_remove(path) })
}

pub fn move(from: Path, to: Path) {
  scenarios.main_host().run_function(() => io.rename(from, to))
}

// Returns the name and the bytes of each file in a folder.
pub fn contents_of(folder: Str) -> Map<Text, List<u8>> {
  var contents = Map<Text, List<u8>>()
  scenarios.main_host().edit_disk(
    disk => for path, bytes in disk.files {
      if path.strip_prefix("{folder}/") is some(name) { contents[name] = bytes }
    }
  )

  contents
}

pub fn files_in_book() -> List<Text> { contents_of("book").keys().sorted() }

pub fn failure(exit_code: u8, message: Str) -> CommandResult {
  CommandResult { exit_code, stderr: "chapters: {message}\n" }
}

// More file operations than any command in these tests makes. So a test that interrupts a command
// at each of `1..=most_operations` has tried every moment of it, and also a run that's left alone.
pub const most_operations = 60

// Pauses `command` just before its nth file operation, and runs `meanwhile`, which is given the
// process. Returns both results. The second is none if the command ended before that operation.
pub fn interrupt<A, B>(
  operation: Int,
  command: concurrent fn() -> A,
  meanwhile: concurrent fn(Int) -> B,
) -> (A, B?) {
  results = sim.pause_at_file_operation(operation, 1m, command, meanwhile)
  if operation == most_operations { expect results.1 is none }  // If this fails, raise the limit.
  results
}

test "old generations and leftovers are removed, and other files are kept" with scenarios {
  with_book(() => {
    others = ["notes.index", "01.index", "+9.index", "0.index", "9.index.bak"]
    for name in others { write_file("book/{name}", "mine") }
    write_file("book/9.index", "left over")
    _ = output("load book a second")
    _ = output("delete book b")
    expect [1, 2, 3, 9].filter(number => read_file_bytes("book/{number}.index") is not none) == [3]
    expect others.all(name => read_file_bytes("book/{name}") is not none)
  })
}

test "only the unfinished saves of the book's own files are removed" with scenarios {
  with_book(() => {
    for name in [".notes.0123456789abcdef.saving~", ".catalog.mine.saving~", ".catalog.swp"] {
      write_file("book/{name}", "mine")
    }

    kept = files_in_book().filter(name => name != "2.index")
    for name in ["catalog", "9.index"] { write_file("book/.{name}.0123456789abcdef.saving~", "") }
    _ = output("delete book b")
    expect files_in_book() == kept
  })
}

test "a cleanup that fails doesn't fail the load" with scenarios {
  with_book(() => {
    write_file("book/9.index/stuck", "")
    ran = run_command("load book a second")
    expect ran.exit_code == 0 and ran.stderr.contains("couldn't clean up")
    expect output("list book") == "a\t3\t4\nb\t2\t5\n"
  })
}

test "a file that can't be removed doesn't keep the other old ones" with scenarios {
  with_book(() => {
    _ = output("load book a second")
    write_file("book/1.index/stuck", "")
    for command in ["load book a first", "load book a second", "delete book b"] {
      expect run_command(command).exit_code == 0
    }

    expect files_in_book() == ["1.index/stuck", "5.index", "catalog"]
  })
}

test "whatever fails, the first load happens wholly or not at all" with scenarios {
  with_tool(() => check_all_or_nothing("load book a first", reads: state))
}

test "whatever fails, a reload leaves the whole old generation or the whole new one"
    with scenarios {
  with_book(() => check_all_or_nothing("load book a second", reads: state))
}

// The elements start at the same places in both texts, so either's attributes would fit the other.
test "whatever fails, a chapter's elements and attributes are from one generation" with scenarios {
  with_tool(() => {
    _ = output("load book a -", input: "<s><n k='1'/><t j='1'/></s>")
    check_all_or_nothing("load book a -", input: "<s><t j='2'/><n k='2'/></s>", reads: [
      "list book",
      "query book n",
      "query book '*[@j]'",
      `query book '*[@k="1"]'`,
      "query book n --show k",
    ])
  })
}

test "whenever a load overtakes --show, offsets and values are from one generation" with scenarios {
  operation = each(1..=most_operations)
  with_tool(() => {
    _ = output("load book a -", input: "<s><n k='1'/><t k='2'/></s>")
    (shown, _) = interrupt(
      operation,
      () => output("query book n --show k"),
      _ => output("load book a -", input: "<s><t k='3'/><n k='4'/></s>"),
    )

    expect shown == "a\t3\t13\t1\t1\n" or shown == "a\t13\t23\t1\t4\n"
    if operation == 1 { expect shown == "a\t13\t23\t1\t4\n" }
  })
}

test "whatever fails, a chapter is deleted wholly or not at all" with scenarios {
  // If cleanup fails, the chapter's old file stays until the next change, as the next test shows.
  with_book(() => check_all_or_nothing("delete book a", reads: state, ignored_files: [
    "book/1.index",
  ]))
}

test "whatever fails, the next change removes what was left" with scenarios {
  command = each("delete book a", "load book a second")
  with_book(() => {
    _ = simulate(() => run_command(command))
    _ = output("delete book b")
    in_use = output("list book").lines().map(line => "{line.split('\t').list()[1]}.index")
    expect files_in_book() == in_use + ["catalog"]
  })
}

// Kills a command just before its nth file operation, if it gets that far.
fn kill_at(operation: Int, command: Str) {
  _ = interrupt(operation, () => run_command(command), caller => sim.kill(caller))
}

test "once a killed delete is found to have happened, a power cut can't undo it" with scenarios {
  operation = each(1..=most_operations)
  with_book(() => {
    kill_at(operation, "delete book a")
    again = run_command("delete book a")
    expect again == CommandResult {} or again == failure(1, "there is no chapter a")
    scenarios.power_loss()
    expect output("list book") == "b\t2\t5\n"
  })
}

// If the second load's index outlasted the first load's catalog, the book would count as damaged.
test "a power cut in the load after a killed first load leaves a sound book" with scenarios {
  operation = each(1..=most_operations)
  with_tool(() => {
    kill_at(operation, "load book a first")
    _ = simulate(only: [:power_loss], () => run_command("load book b second"))
    _ = output("load book b second")
    expect output("query book n --chapter b") == "b\t6\t10\t2\nb\t10\t14\t2\n"
  })
}

// Every command that writes, and those that read what they change.
table Concurrent | arguments: Str {
  reload         | "load book a second"
  add            | "load book c second"
  delete         | "delete book a"
  query          | "query book s//t/n"
  list           | "list book"
}

test "two commands at once act as if one ran after the other" with scenarios {
  first = each(Concurrent.all)
  second = each(Concurrent.all)
  with_book(() => check_concurrent(first.arguments, second.arguments, reads: state))
}

test "a query that a load overtakes is tried again" with scenarios {
  with_book(() => {
    commands = ["query book s//t/n", "load book b second", "load book b second"]
    runs = simulate(only: [], () => tasks.map_index(3, at => run_command(commands[at])))
    expect runs.all(ran => ran.exit_code == 0)
    expect runs[0].stdout == "a\t9\t13\t3\nb\t9\t13\t3\n"
      or runs[0].stdout == "a\t9\t13\t3\nb\t6\t10\t2\nb\t10\t14\t2\n"
  })
}

test "a query's second try holds off writers, so it isn't overtaken twice" with scenarios {
  with_book(() => {
    // The query stops at a's index, and a load removes the one that it was going to read for b.
    scenarios.set_disk_fault(:stalled("book/1.index"))
    reader = scenarios.start_command("query book s//t/n")
    expect reader.wait_for_exit(1s) is none
    expect output("load book b first") == "b\t3\t5\n"

    // Its second try stops at b's new index, which another load is about to replace.
    scenarios.set_disk_fault(:stalled("book/3.index"))
    expect reader.wait_for_exit(1s) is none
    writer = scenarios.start_command("load book b second")
    expect writer.wait_for_exit(1s) is none
    expect output("list book") == "a\t1\t5\nb\t3\t5\n"

    scenarios.set_disk_fault(:ok)
    expect reader.wait_for_exit(1m) == 0 and reader.stdout() == "a\t9\t13\t3\nb\t9\t13\t3\n"
    expect writer.wait_for_exit(1m) == 0 and writer.stdout() == "b\t4\t4\n"
  })
}

// If each query held the lock for a while, those that overlap could keep the load out for good.
test "no query of a damaged chapter keeps the load that mends it waiting" with scenarios {
  operation = each(1..=most_operations)
  with_book(() => {
    if each(false, true) { remove_file("book/2.index") } else { write_file("book/2.index", "") }

    (_, has_loaded) = interrupt(
      operation,
      () => run_command("query book s"),
      _ => scenarios.start_command("load book b second").wait_for_exit(1s) == 0,
    )

    expect has_loaded != false
    if operation == 1 { expect has_loaded == true }
  })
}

test "a book that's being started is never taken for a damaged one" with scenarios {
  reader = each("list book", "query book s")
  operation = each(1..=most_operations)
  with_tool(() => {
    (ran, _) = interrupt(operation, () => run_command(reader), _ => output("load book a first"))

    expect ran == failure(1, "nothing has been loaded into book")
      or ran == CommandResult { stdout: output(reader) }
  })
}

test "two loads can start a book at once" with scenarios {
  with_tool(() => check_concurrent("load book a first", "load book b second", reads: state))
}

test "whatever fails among three loads at once, none that finished is lost" with scenarios {
  with_book(() => {
    names = ["a", "c", "d"]
    runs = simulate(() => tasks.map_index(3, at => run_command("load book {names[at]} second")))
    scenarios.power_loss()
    for at, ran in runs {
      notes = run_command("query book n --chapter {names[at]}")
      is_new = notes.stdout == "{names[at]}\t6\t10\t2\n{names[at]}\t10\t14\t2\n"
      is_old = if names[at] == "a" {
        notes.stdout == "a\t9\t13\t3\na\t21\t25\t1\n"
      } else {
        notes == failure(1, "there is no chapter {names[at]}")
      }

      was_reported = ran.exit_code == 0 or ran.stdout != ""
      expect is_new or (is_old and not was_reported)
    }

    expect output("query book n --chapter b") == "b\t9\t13\t3\nb\t21\t25\t1\n"
  })
}

test "a book that's moved to BOOK while a load is saving keeps its chapters" with scenarios {
  with_book(() => {
    for name in ["w", "x", "y", "z"] { _ = output("load rebuilt {name} second") }
    scenarios.set_disk_fault(:slow(1s))
    loader = scenarios.start_command("load book c second")
    while not files_in_book().any(name => name.contains("3.index")) {
      expect loader.wait_for_exit(100ms) is none
    }

    scenarios.set_disk_fault(:ok)
    move("book", "book.old")
    move("rebuilt", "book")
    expect loader.wait_for_exit(1m) == 0
    expect output("list book") == "w\t1\t4\nx\t2\t4\ny\t3\t4\nz\t4\t4\n"
    expect output("query book n --count") == "8\n"
    expect output("query book.old n --chapter c") == "c\t6\t10\t2\nc\t10\t14\t2\n"
  })
}

fn link_book_to(folder: Path) {
  scenarios.main_host().run_function(() => file_details.make_symlink(folder, "link"))
  move("link", "book")
}

// Makes two books whose files have the same names, each with leftovers for a cleanup to remove.
fn make_two_books(live: Str, next: Str) {
  for name in ["a", "b"] { _ = output("load {live} {name} first") }
  for name in ["x", "y", "a", "z"] { _ = output("load {next} {name} -", input: "<{name}/>") }
  for book in [live, next] {
    for name in ["9.index", ".9.index.0123456789abcdef.saving~"] { write_file("{book}/{name}", "") }
  }
}

test "whenever another book is put at BOOK, a change is whole in one and absent from the other"
    with scenarios {
  command = each("load book a second", "load book c second", "delete book a")
  is_link = each(false, true)
  operation = each(1..=most_operations)
  with_tool(() => {
    // These twins show what the command makes of each book when it's left in peace.
    make_two_books("live.twin", "next.twin")
    for twin in ["live.twin", "next.twin"] { _ = output(command.replace("book", twin)) }

    make_two_books("live", "next")
    only_live_changed = (contents_of("live.twin"), contents_of("next"))
    only_next_changed = (contents_of("live"), contents_of("next.twin"))
    if is_link { link_book_to("live") } else { move("live", "book") }
    (_, swapped) = interrupt(
      operation,
      () => output(command),
      _ => {
        if is_link { return link_book_to("next") }
        move("book", "live")
        move("next", "book")
      },
    )

    scenarios.power_loss()
    if not is_link {
      move("book", if swapped is none { "live" } else { "next" })
    }

    now = (contents_of("live"), contents_of("next"))
    expect now == only_live_changed or now == only_next_changed
  })
}

fn sections(id: Str, count: Size) -> Text { "<c>\n{"<s id=\"{id}\"/>\n".repeat(count)}</c>\n" }

// Loads one.xml, which has 1,000 old sections until `save` runs, before the nth file operation.
fn load_during(operation: Int, save: concurrent fn()) -> CommandResult {
  write_file("one.xml", sections("old", 1000))
  set_time_back()
  (ran, _) = interrupt(operation, () => run_command("load book one one.xml"), _ => save())

  ran
}

fn set_time_back() {
  time = FileTime.from_seconds(0)
  scenarios.main_host().run_function(() => file_details.set_times("one.xml", time, time))
}

table Save  | id: Str | count: Size | ending: Str = "" | keeps_time: Bool = false {
  as_long   | "new"   | 1000
  longer    | "new"   | 1500
  shorter   | "new"   | 500
  appended  | "old"   | 1000        | "<!-- more -->"
  touched   | "old"   | 1000
  backdated | "new"   | 1000        | "\n"             | true
}

test "any change of size or time during the reading refuses the load, and names the file"
    with scenarios {
  refusal = failure(1, "one.xml: the file changed while it was being read")
  with_book(() => {
    var has_refused = false
    for operation in 1..=most_operations {
      are_refused = Save.all.map(save => {
        before = contents_of("book")
        ran = load_during(operation, () => {
          write_file("one.xml", sections(save.id, save.count) + save.ending)
          if save.keeps_time { set_time_back() }
        })

        if ran.exit_code != 0 {
          expect ran == refusal and contents_of("book") == before
          return true
        }

        ids = output("query book s --chapter one --show id")
          .lines()
          .map(line => "{line.last_bytes(3)}")
        expect ids.join("") == "old".repeat(1000) or ids.join("") == save.id.repeat(save.count)
        false
      })

      // Only the moment of the save decides, and not what it did to the file.
      expect are_refused.all(is_refused => is_refused == are_refused[0])
      if are_refused[0] { has_refused = true }
      if operation == 1 or operation == most_operations { expect not are_refused[0] }
    }

    expect has_refused
  })
}

test "a file that's replaced by a rename during its load is indexed whole" with scenarios {
  operation = each(1..=most_operations)
  with_book(() => {
    write_file("new.xml", sections("new", 1500))
    expect load_during(operation, () => move("new.xml", "one.xml")).exit_code == 0
    counts = ["old", "new"].map(id => output("query book 's[@id=\"{id}\"]' --count"))
    expect counts == ["1000\n", "0\n"] or counts == ["0\n", "1500\n"]
  })
}
