// Books that were saved before attributes were kept.
import codec
import server/scenarios { CommandResult, check_concurrent, run_command, write_file }
import ../main { failure, output, state, with_tool }

// The first version saved this catalog and index, in hex here, for the second draft as chapter a.
const catalog_of_a: List<Text> = [
  "6368617074657220636174616c6f6720310a2b8ebe04827f107a46016241618319244833766b8387",
  "ab02c7fcfa1ba42efc5e182d18350401",
]

const second_draft_index: List<Text> = [
  "81f609a103241f9f60f46116000081f609a103241f9f60f46112010381f609a203241f9f60f4610a",
  "02060e020a81ceb76641738387ab02c7fcfa1b12b8e2b3000e41748387ab02c7fcfa1b8b77ce2d0e",
  "0e416e8387ab02c7fcfa1bd382ed84181c11",
]

// The last version that kept no attributes saved this, for the second draft as chapters 10 and 9.
const catalog_of_9_and_10: List<Text> = [
  "6368617074657220636174616c6f6720310af5258f3b827f107a4602644231308319244833766b83",
  "87ab02c7fcfa1ba42efc5e182d1835040141398319244833766b8387ab02c7fcfa1ba42efc5e182d",
  "18350402",
]

fn write_hex(path: Str, lines: [Text]) {
  write_file(path, codec.from_hex(lines.join("")) else panic("it's hex"))
}

fn with_old_book(scene: fn()) {
  with_tool(() => {
    write_hex("book/catalog", catalog_of_9_and_10)
    for number in [1, 2] { write_hex("book/{number}.index", second_draft_index) }
    scene()
  })
}

fn load_again(names: [Str]) -> CommandResult {
  lines = names.map(name => "chapters: load chapter {name} again, as its attributes weren't kept\n")
  CommandResult { exit_code: 1, stderr: lines.join("") }
}

test "a book that an earlier version saved can be read and added to" with scenarios {
  with_tool(() => {
    write_hex("book/catalog", catalog_of_a)
    write_hex("book/1.index", second_draft_index)
    expect output("load book b first") == "b\t2\t5\n"
    expect output("query book s/t/n") == "a\t6\t10\t2\na\t10\t14\t2\nb\t9\t13\t3\n"
    expect output("query book '*[not(t)]' --chapter a")
      == "a\t3\t18\t1\na\t6\t10\t2\na\t10\t14\t2\n"
  })
}

test "a path with an attribute anywhere names each old chapter that it covers" with scenarios {
  path = each("n[@k]", "n[not(@k)]", `s[@k="q"]//n`, "s[t[not(.//*[@k])]]", "absent[@k]")
  with_old_book(() => {
    expect run_command("query book '{path}'") == load_again(["9", "10"])
    expect run_command("query book '{path}' --count") == load_again(["9", "10"])
    expect run_command("query book '{path}' --chapter 10") == load_again(["10"])
    expect run_command("query book '{path}' --chapter 8") == failure(1, "there is no chapter 8")
  })
}

test "a book may mix old and new generations" with scenarios {
  with_old_book(() => {
    expect output("load book 9 -", input: "<s><n k=''/><n/></s>") == "9\t3\t3\n"
    expect output("list book") == "9\t3\t3\n10\t1\t4\n"
    expect output("query book '*[n][not(t)]'") == "9\t0\t20\t0\n10\t3\t18\t1\n"
    expect output("query book 'n[not(@k)]' --chapter 9") == "9\t12\t16\t1\n"
    expect run_command("query book 'n[not(@k)]'") == load_again(["10"])

    // A chapter that has no attributes isn't taken for an old one.
    _ = output("load book 10 second")
    expect output("query book 'n[not(@k)]' --count") == "3\n"
  })
}

test "--show is refused for just the old chapters that have a match" with scenarios {
  with_old_book(() => {
    _ = output("load book 8 -", input: "<s><n k='1'/><p k='2'/></s>")
    expect run_command("query book n --show k") == load_again(["9", "10"])
    expect run_command("query book n --show k --chapter 10") == load_again(["10"])
    expect output("query book n --show k --chapter 8") == "8\t3\t13\t1\t1\n"
    expect output("query book n --show k --count") == "5\n"
    expect output("query book p --show k") == "8\t13\t23\t1\t2\n"
    expect output("query book n/s --show k") == ""
    expect run_command("query book 'p[@k]' --show k") == load_again(["9", "10"])

    // A chapter that has no attributes isn't taken for an old one.
    _ = output("load book 9 second")
    expect run_command("query book t --show k") == load_again(["10"])
    expect output("query book t --show k --chapter 9") == "9\t3\t18\t1\t\n"
  })
}

test "a query at the same time as an old chapter's load sees it as old or as new" with scenarios {
  with_old_book(() => {
    write_file("third", "<s><n k=''/><n/></s>")
    check_concurrent("load book 9 third", "query book 'n[not(@k)]' --chapter 9", reads: state)
  })
}
