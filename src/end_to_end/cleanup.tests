// Which files a load or a delete removes afterward.
import server/scenarios { read_file_bytes, run_command, write_file }
import ../main { files_in_book, output, with_book }

test "old generations and leftovers are removed, and other files are kept" with scenarios {
  with_book(() => {
    others = ["notes.index", "01.index", "+9.index", "0.index", "9.index.bak"]
    for name in others { write_file("book/{name}", "mine") }
    write_file("book/9.index", "left over")
    _ = output("load book a second")
    _ = output("delete book b")
    expect [1, 2, 3, 9].filter(number => read_file_bytes("book/{number}.index") is not none) == [3]
    expect others.all(name => read_file_bytes("book/{name}") is not none)
  })
}

test "only the unfinished saves of the book's own files are removed" with scenarios {
  with_book(() => {
    for name in [".notes.0123456789abcdef.saving~", ".catalog.mine.saving~", ".catalog.swp"] {
      write_file("book/{name}", "mine")
    }

    kept = files_in_book().filter(name => name != "2.index")
    for name in ["catalog", "9.index"] { write_file("book/.{name}.0123456789abcdef.saving~", "") }
    _ = output("delete book b")
    expect files_in_book() == kept
  })
}

test "a cleanup that fails doesn't fail the load" with scenarios {
  with_book(() => {
    write_file("book/9.index/stuck", "")
    ran = run_command("load book a second")
    expect ran.exit_code == 0 and ran.stderr.contains("couldn't clean up")
    expect output("list book") == "a\t3\t4\nb\t2\t5\n"
  })
}

test "a file that can't be removed doesn't keep the other old ones" with scenarios {
  with_book(() => {
    _ = output("load book a second")
    write_file("book/1.index/stuck", "")
    for command in ["load book a first", "load book a second", "delete book b"] {
      expect run_command(command).exit_code == 0
    }

    expect files_in_book() == ["1.index/stuck", "5.index", "catalog"]
  })
}

test "whatever fails, the next change removes what was left" with scenarios {
  command = each("delete book a", "load book a second")
  with_book(() => {
    _ = simulate(() => run_command(command))
    _ = output("delete book b")
    in_use = output("list book").lines().map(line => "{line.split('\t').list()[1]}.index")
    expect files_in_book() == in_use + ["catalog"]
  })
}
