// A chapter's file is saved while it's being loaded.
import file_details
import system { FileTime }
import server/scenarios { CommandResult, run_command, write_file }
import ../main { contents_of, failure, interrupt, most_operations, move, output, with_book }

table Save  | id: Str | count: Size | ending: Str = "" | keeps_time: Bool = false {
  as_long   | "new"   | 1000
  longer    | "new"   | 1500
  shorter   | "new"   | 500
  appended  | "old"   | 1000        | "<!-- more -->"
  touched   | "old"   | 1000
  backdated | "new"   | 1000        | "\n"             | true
}

fn sections(id: Str, count: Size) -> Text { "<c>\n{"<s id=\"{id}\"/>\n".repeat(count)}</c>\n" }

// Loads one.xml, which has 1,000 old sections until `save` runs, before the nth file operation.
fn load_during(operation: Int, save: concurrent fn()) -> CommandResult {
  write_file("one.xml", sections("old", 1000))
  set_time_back()
  (ran, _) = interrupt(operation, () => run_command("load book one one.xml"), _ => save())

  ran
}

fn set_time_back() {
  time = FileTime.from_seconds(0)
  scenarios.main_host().run_function(() => file_details.set_times("one.xml", time, time))
}

test "any change of size or time during the reading refuses the load, and names the file"
    with scenarios {
  refusal = failure(1, "one.xml: the file changed while it was being read")
  with_book(() => {
    var has_refused = false
    for operation in 1..=most_operations {
      are_refused = Save.all.map(save => {
        before = contents_of("book")
        ran = load_during(operation, () => {
          write_file("one.xml", sections(save.id, save.count) + save.ending)
          if save.keeps_time { set_time_back() }
        })

        if ran.exit_code != 0 {
          expect ran == refusal and contents_of("book") == before
          return true
        }

        ids = output("query book s --chapter one --show id")
          .lines()
          .map(line => "{line.last_bytes(3)}")
        expect ids.join("") == "old".repeat(1000) or ids.join("") == save.id.repeat(save.count)
        false
      })

      // Only the moment of the save decides, and not what it did to the file.
      expect are_refused.all(is_refused => is_refused == are_refused[0])
      if are_refused[0] { has_refused = true }
      if operation == 1 or operation == most_operations { expect not are_refused[0] }
    }

    expect has_refused
  })
}

test "a file that's replaced by a rename during its load is indexed whole" with scenarios {
  operation = each(1..=most_operations)
  with_book(() => {
    write_file("new.xml", sections("new", 1500))
    expect load_during(operation, () => move("new.xml", "one.xml")).exit_code == 0
    counts = ["old", "new"].map(id => output("query book 's[@id=\"{id}\"]' --count"))
    expect counts == ["1000\n", "0\n"] or counts == ["0\n", "1500\n"]
  })
}
