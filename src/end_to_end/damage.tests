// Files that are damaged, lost or can't be read.
import server/scenarios { CommandResult, read_file_bytes, run_command, write_file }
import ../main { failure, output, remove_file, state, with_book, with_tool }

test "a damaged attribute is never taken for an absent one" with scenarios {
  with_tool(() => {
    _ = output("load book a -", input: "<n k='q'><n/><n k=''/></n>")
    contents = read_file_bytes("book/1.index") else panic("the book has this file")
    for at in 0..contents.size {
      var changed = copy contents
      changed[at] ^= 1
      for damaged in [changed, copy contents[..at]] {
        write_file("book/1.index", damaged)
        for condition in ["@k", "not(@k)", `not(@k="q")`] {
          expect run_command("query book 'n[{condition}]'")
            == failure(3, `"book/1.index" is damaged or missing`)
        }

        expect run_command("query book n --show k")
          == failure(3, `"book/1.index" is damaged or missing`)
      }
    }
  })
}

test "damage to a value only matters to a query that shows it" with scenarios {
  with_book(() => {
    _ = output("load book c -", input: "<s k='value'/>")
    var contents = read_file_bytes("book/3.index") else panic("the book has this file")
    contents[contents.find_bytes("value") else panic("it's saved as it is")] ^= 1
    write_file("book/3.index", contents)
    expect run_command("query book s --show k")
      == failure(3, `"book/3.index" is damaged or missing`)
    expect output("query book s --show k --count") == "5\n"
    expect output("query book s --show j --chapter c") == "c\t0\t14\t0\t\n"
  })
}

test "a damaged or lost index is reported, and a new load mends it" with scenarios {
  with_book(() => {
    if each(false, true) {
      remove_file("book/2.index")
    } else {
      write_file("book/2.index", "x".repeat(each(0, 999)))
    }

    expect run_command("query book s") == failure(3, `"book/2.index" is damaged or missing`)
    expect output("query book s --chapter a --count") == "2\n"
    _ = output("load book b second")
    expect output("query book s --count") == "3\n"
  })
}

test "a damaged or lost catalog is reported, and never replaced" (is_lost: Bool) with scenarios {
  with_book(() => {
    if is_lost { remove_file("book/catalog") } else { write_file("book/catalog", "") }

    before = read_file_bytes("book/1.index")
    for command in ["list book", "query book s", "load book c second", "delete book a"] {
      expect run_command(command) == failure(3, `"book/catalog" is damaged or missing`)
    }

    expect read_file_bytes("book/1.index") == before
  })
}

test "whichever byte of a book is changed, a command is right or says so" with scenarios {
  path = each("book/catalog", "book/1.index", "book/2.index")
  with_book(() => {
    commands = state + ["query book s//t/n", "query book 's//t/n[not(@k)]'"]
    answers = commands.map(command => CommandResult { stdout: output(command) })
    reported = failure(3, "\"{path}\" is damaged or missing")
    contents = read_file_bytes(path) else panic("the book has this file")
    for at in 0..contents.size {
      var changed = copy contents
      changed[at] ^= 1
      write_file(path, changed)
      runs = commands.map(command => run_command(command))
      for i, ran in runs { expect ran == answers[i] or ran == reported }
      expect runs.last() == reported  // That query reads every block.
    }
  })
}

test "a read that fails is never taken for an empty list or a missing chapter" with scenarios {
  command =
    each("query book s//t/n", "query book n --chapter b", "query book n --show k", "list book")
  with_book(() => {
    _ = output("load book c -", input: "<n k='q'/>")
    answer = CommandResult { stdout: output(command) }
    ran = simulate(only: [:error], () => run_command(command))
    if ran.stderr.contains("standard output") {
      // It was the output that failed, and what had been printed by then can't be taken back.
      expect ran.exit_code == 3 and answer.stdout.starts_with(ran.stdout)
    } else {
      expect ran == answer or (ran.exit_code == 3 and ran.stdout == "")
    }
  })
}

test "a book that loses its catalog after just one load isn't taken for a new one" with scenarios {
  with_tool(() => {
    expect output("load book a first") == "a\t1\t5\n"
    before = read_file_bytes("book/1.index")
    remove_file("book/catalog")
    for command in ["load book c second", "list book", "query book s", "delete book a"] {
      expect run_command(command) == failure(3, `"book/catalog" is damaged or missing`)
    }

    expect read_file_bytes("book/1.index") == before
  })
}
