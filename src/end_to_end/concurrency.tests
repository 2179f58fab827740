// Commands that run at the same time.
import tasks
import server/scenarios { CommandResult, check_concurrent, run_command, write_file }
import ../main {
  failure, interrupt, most_operations, output, remove_file, state, with_book, with_tool,
}

// Every command that writes, and those that read what they change.
table Concurrent | arguments: Str {
  reload         | "load book a second"
  add            | "load book c second"
  delete         | "delete book a"
  query          | "query book s//t/n"
  list           | "list book"
}

test "two commands at once act as if one ran after the other" with scenarios {
  first = each(Concurrent.all)
  second = each(Concurrent.all)
  with_book(() => check_concurrent(first.arguments, second.arguments, reads: state))
}

test "two loads can start a book at once" with scenarios {
  with_tool(() => check_concurrent("load book a first", "load book b second", reads: state))
}

test "whatever fails among three loads at once, none that finished is lost" with scenarios {
  with_book(() => {
    names = ["a", "c", "d"]
    runs = simulate(() => tasks.map_index(3, at => run_command("load book {names[at]} second")))
    scenarios.power_loss()
    for at, ran in runs {
      notes = run_command("query book n --chapter {names[at]}")
      is_new = notes.stdout == "{names[at]}\t6\t10\t2\n{names[at]}\t10\t14\t2\n"
      is_old = if names[at] == "a" {
        notes.stdout == "a\t9\t13\t3\na\t21\t25\t1\n"
      } else {
        notes == failure(1, "there is no chapter {names[at]}")
      }

      was_reported = ran.exit_code == 0 or ran.stdout != ""
      expect is_new or (is_old and not was_reported)
    }

    expect output("query book n --chapter b") == "b\t9\t13\t3\nb\t21\t25\t1\n"
  })
}

test "a query that a load overtakes is tried again" with scenarios {
  with_book(() => {
    commands = ["query book s//t/n", "load book b second", "load book b second"]
    runs = simulate(only: [], () => tasks.map_index(3, at => run_command(commands[at])))
    expect runs.all(ran => ran.exit_code == 0)
    expect runs[0].stdout == "a\t9\t13\t3\nb\t9\t13\t3\n"
      or runs[0].stdout == "a\t9\t13\t3\nb\t6\t10\t2\nb\t10\t14\t2\n"
  })
}

test "whenever a load overtakes --show, offsets and values are from one generation" with scenarios {
  operation = each(1..=most_operations)
  with_tool(() => {
    _ = output("load book a -", input: "<s><n k='1'/><t k='2'/></s>")
    (shown, _) = interrupt(
      operation,
      () => output("query book n --show k"),
      _ => output("load book a -", input: "<s><t k='3'/><n k='4'/></s>"),
    )

    expect shown == "a\t3\t13\t1\t1\n" or shown == "a\t13\t23\t1\t4\n"
    if operation == 1 { expect shown == "a\t13\t23\t1\t4\n" }
  })
}

test "a query's second try holds off writers, so it isn't overtaken twice" with scenarios {
  with_book(() => {
    // The query stops at a's index, and a load removes the one that it was going to read for b.
    scenarios.set_disk_fault(:stalled("book/1.index"))
    reader = scenarios.start_command("query book s//t/n")
    expect reader.wait_for_exit(1s) is none
    expect output("load book b first") == "b\t3\t5\n"

    // Its second try stops at b's new index, which another load is about to replace.
    scenarios.set_disk_fault(:stalled("book/3.index"))
    expect reader.wait_for_exit(1s) is none
    writer = scenarios.start_command("load book b second")
    expect writer.wait_for_exit(1s) is none
    expect output("list book") == "a\t1\t5\nb\t3\t5\n"

    scenarios.set_disk_fault(:ok)
    expect reader.wait_for_exit(1m) == 0 and reader.stdout() == "a\t9\t13\t3\nb\t9\t13\t3\n"
    expect writer.wait_for_exit(1m) == 0 and writer.stdout() == "b\t4\t4\n"
  })
}

// If each query held the lock for a while, those that overlap could keep the load out for good.
test "no query of a damaged chapter keeps the load that mends it waiting" with scenarios {
  operation = each(1..=most_operations)
  with_book(() => {
    if each(false, true) { remove_file("book/2.index") } else { write_file("book/2.index", "") }

    (_, has_loaded) = interrupt(
      operation,
      () => run_command("query book s"),
      _ => scenarios.start_command("load book b second").wait_for_exit(1s) == 0,
    )

    expect has_loaded != false
    if operation == 1 { expect has_loaded == true }
  })
}

test "a book that's being started is never taken for a damaged one" with scenarios {
  reader = each("list book", "query book s")
  operation = each(1..=most_operations)
  with_tool(() => {
    (ran, _) = interrupt(operation, () => run_command(reader), _ => output("load book a first"))

    expect ran == failure(1, "nothing has been loaded into book")
      or ran == CommandResult { stdout: output(reader) }
  })
}
