// What the tests in end_to_end/ share. They run the real main on a simulated machine, and only this
// file can name main.
import io
import sim
import server/scenarios { CommandResult, run_command }

// The two drafts differ in every list, so a mixture of them can't pass for either.
pub const first_draft = "<s><s><t><n/></t></s><n/></s>"
pub const second_draft = "<s><t><n/><n/></t></s>"

// Between them, these commands show the catalog and every list of every chapter.
pub const state: List<Text> = ["list book", "query book s", "query book t", "query book n"]

pub fn with_tool(scene: fn()) {
  scenarios.run(
    main,
    autostart: false,
    files: [("first", first_draft), ("second", second_draft)],
    scene,
  )
}

// Starts with the first draft loaded as the chapters a and b.
pub fn with_book(scene: fn()) {
  with_tool(() => {
    expect output("load book a first") == "a\t1\t5\n"
    expect output("load book b first") == "b\t2\t5\n"
    scene()
  })
}

// Runs a command that has to succeed quietly.
pub fn output(command: Str, input: [u8] = []) -> Text {
  ran = run_command(command, input)
  expect ran.exit_code == 0 and ran.stderr == ""
  ran.stdout
}

pub fn remove_file(path: Str) {
  scenarios.main_host().edit_disk(disk => { _ = disk.files.swap_remove(path) })
}

pub fn move(from: Path, to: Path) {
  scenarios.main_host().run_function(() => io.rename(from, to))
}

// Returns the name and the bytes of each file in a folder.
pub fn contents_of(folder: Str) -> Map<Text, List<u8>> {
  var contents = Map<Text, List<u8>>()
  scenarios.main_host().edit_disk(
    disk => for path, bytes in disk.files {
      if path.strip_prefix("{folder}/") is some(name) { contents[name] = bytes }
    }
  )

  contents
}

pub fn files_in_book() -> List<Text> { contents_of("book").keys().sorted() }

pub fn failure(exit_code: u8, message: Str) -> CommandResult {
  CommandResult { exit_code, stderr: "chapters: {message}\n" }
}

// More file operations than any command in these tests makes. So a test that interrupts a command
// at each of `1..=most_operations` has tried every moment of it, and also a run that's left alone.
pub const most_operations = 60

// Pauses `command` just before its nth file operation, and runs `meanwhile`, which is given the
// process. Returns both results. The second is none if the command ended before that operation.
pub fn interrupt<A, B>(
  operation: Int,
  command: concurrent fn() -> A,
  meanwhile: concurrent fn(Int) -> B,
) -> (A, B?) {
  results = sim.pause_at_file_operation(operation, 1m, command, meanwhile)
  if operation == most_operations { expect results.1 is none }  // If this fails, raise the limit.
  results
}
