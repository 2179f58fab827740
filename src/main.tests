// What the tests in end_to_end/ share. They run the real main on a simulated machine, and only this
// file can name main.
import file_details
import io
import sim
import system { FileTime }
import server/scenarios { CommandResult, run_command, write_file }

// The two drafts differ in every list, so a mixture of them can't pass for either.
pub const first_draft = "<s><s><t><n/></t></s><n/></s>"
pub const second_draft = "<s><t><n/><n/></t></s>"

// Between them, these commands show the catalog and every list of every chapter.
pub const state: List<Text> = ["list book", "query book s", "query book t", "query book n"]

pub fn with_tool(scene: fn()) {
  scenarios.run(
    main,
    autostart: false,
    files: [("first", first_draft), ("second", second_draft)],
    scene,
  )
}

// Starts with the first draft loaded as the chapters a and b.
pub fn with_book(scene: fn()) {
  with_tool(() => {
    expect output("load book a first") == "a\t1\t5\n"
    expect output("load book b first") == "b\t2\t5\n"
    scene()
  })
}

// Runs a command that has to succeed quietly.
pub fn output(command: Str, input: [u8] = []) -> Text {
  ran = run_command(command, input)
  expect ran.exit_code == 0 and ran.stderr == ""
  ran.stdout
}

pub fn remove_file(path: Str) {
  scenarios.main_host().edit_disk(disk => { _ = disk.files.swap_remove(path) })
}

pub fn move(from: Path, to: Path) {
  scenarios.main_host().run_function(() => io.rename(from, to))
}

// Returns the name and the bytes of each file in a folder.
pub fn contents_of(folder: Str) -> Map<Text, List<u8>> {
  var contents = Map<Text, List<u8>>()
  scenarios.main_host().edit_disk(
    disk => for path, bytes in disk.files {
      if path.strip_prefix("{folder}/") is some(name) { contents[name] = bytes }
    }
  )

  contents
}

pub fn files_in_book() -> List<Text> { contents_of("book").keys().sorted() }

pub fn failure(exit_code: u8, message: Str) -> CommandResult {
  CommandResult { exit_code, stderr: "chapters: {message}\n" }
}

// More file operations than any command in these tests makes. So a test that interrupts a command
// at each of `1..=most_operations` has tried every moment of it, and also a run that's left alone.
pub const most_operations = 60

// Pauses `command` just before its nth file operation, and runs `meanwhile`, which is given the
// process. Returns both results. The second is none if the command ended before that operation.
pub fn interrupt<A, B>(
  operation: Int,
  command: concurrent fn() -> A,
  meanwhile: concurrent fn(Int) -> B,
) -> (A, B?) {
  results = sim.pause_at_file_operation(operation, 1m, command, meanwhile)
  if operation == most_operations { expect results.1 is none }  // If this fails, raise the limit.
  results
}

test "a book that's moved to BOOK while a load is saving keeps its chapters" with scenarios {
  with_book(() => {
    for name in ["w", "x", "y", "z"] { _ = output("load rebuilt {name} second") }
    scenarios.set_disk_fault(:slow(1s))
    loader = scenarios.start_command("load book c second")
    while not files_in_book().any(name => name.contains("3.index")) {
      expect loader.wait_for_exit(100ms) is none
    }

    scenarios.set_disk_fault(:ok)
    move("book", "book.old")
    move("rebuilt", "book")
    expect loader.wait_for_exit(1m) == 0
    expect output("list book") == "w\t1\t4\nx\t2\t4\ny\t3\t4\nz\t4\t4\n"
    expect output("query book n --count") == "8\n"
    expect output("query book.old n --chapter c") == "c\t6\t10\t2\nc\t10\t14\t2\n"
  })
}

fn link_book_to(folder: Path) {
  scenarios.main_host().run_function(() => file_details.make_symlink(folder, "link"))
  move("link", "book")
}

// Makes two books whose files have the same names, each with leftovers for a cleanup to remove.
fn make_two_books(live: Str, next: Str) {
  for name in ["a", "b"] { _ = output("load {live} {name} first") }
  for name in ["x", "y", "a", "z"] { _ = output("load {next} {name} -", input: "<{name}/>") }
  for book in [live, next] {
    for name in ["9.index", ".9.index.0123456789abcdef.saving~"] { write_file("{book}/{name}", "") }
  }
}

test "whenever another book is put at BOOK, a change is whole in one and absent from the other"
    with scenarios {
  command = each("load book a second", "load book c second", "delete book a")
  is_link = each(false, true)
  operation = each(1..=most_operations)
  with_tool(() => {
    // These twins show what the command makes of each book when it's left in peace.
    make_two_books("live.twin", "next.twin")
    for twin in ["live.twin", "next.twin"] { _ = output(command.replace("book", twin)) }

    make_two_books("live", "next")
    only_live_changed = (contents_of("live.twin"), contents_of("next"))
    only_next_changed = (contents_of("live"), contents_of("next.twin"))
    if is_link { link_book_to("live") } else { move("live", "book") }
    (_, swapped) = interrupt(
      operation,
      () => output(command),
      _ => {
        if is_link { return link_book_to("next") }
        move("book", "live")
        move("next", "book")
      },
    )

    scenarios.power_loss()
    if not is_link {
      move("book", if swapped is none { "live" } else { "next" })
    }

    now = (contents_of("live"), contents_of("next"))
    expect now == only_live_changed or now == only_next_changed
  })
}

fn sections(id: Str, count: Size) -> Text { "<c>\n{"<s id=\"{id}\"/>\n".repeat(count)}</c>\n" }

// Loads one.xml, which has 1,000 old sections until `save` runs, before the nth file operation.
fn load_during(operation: Int, save: concurrent fn()) -> CommandResult {
  write_file("one.xml", sections("old", 1000))
  set_time_back()
  (ran, _) = interrupt(operation, () => run_command("load book one one.xml"), _ => save())

  ran
}

fn set_time_back() {
  time = FileTime.from_seconds(0)
  scenarios.main_host().run_function(() => file_details.set_times("one.xml", time, time))
}

table Save  | id: Str | count: Size | ending: Str = "" | keeps_time: Bool = false {
  as_long   | "new"   | 1000
  longer    | "new"   | 1500
  shorter   | "new"   | 500
  appended  | "old"   | 1000        | "<!-- more -->"
  touched   | "old"   | 1000
  backdated | "new"   | 1000        | "\n"             | true
}

test "any change of size or time during the reading refuses the load, and names the file"
    with scenarios {
  refusal = failure(1, "one.xml: the file changed while it was being read")
  with_book(() => {
    var has_refused = false
    for operation in 1..=most_operations {
      are_refused = Save.all.map(save => {
        before = contents_of("book")
        ran = load_during(operation, () => {
          write_file("one.xml", sections(save.id, save.count) + save.ending)
          if save.keeps_time { set_time_back() }
        })

        if ran.exit_code != 0 {
          expect ran == refusal and contents_of("book") == before
          return true
        }

        ids = output("query book s --chapter one --show id")
          .lines()
          .map(line => "{line.last_bytes(3)}")
        expect ids.join("") == "old".repeat(1000) or ids.join("") == save.id.repeat(save.count)
        false
      })

      // Only the moment of the save decides, and not what it did to the file.
      expect are_refused.all(is_refused => is_refused == are_refused[0])
      if are_refused[0] { has_refused = true }
      if operation == 1 or operation == most_operations { expect not are_refused[0] }
    }

    expect has_refused
  })
}

test "a file that's replaced by a rename during its load is indexed whole" with scenarios {
  operation = each(1..=most_operations)
  with_book(() => {
    write_file("new.xml", sections("new", 1500))
    expect load_during(operation, () => move("new.xml", "one.xml")).exit_code == 0
    counts = ["old", "new"].map(id => output("query book 's[@id=\"{id}\"]' --count"))
    expect counts == ["1000\n", "0\n"] or counts == ["0\n", "1500\n"]
  })
}
