// Another book is moved or linked to BOOK during a load or a delete.
import file_details
import server/scenarios { write_file }
import ../main {
  contents_of, files_in_book, interrupt, most_operations, move, output, with_book, with_tool,
}

fn link_book_to(folder: Path) {
  scenarios.main_host().run_function(() => file_details.make_symlink(folder, "link"))
  move("link", "book")
}

// Makes two books whose files have the same names, each with leftovers for a cleanup to remove.
fn make_two_books(live: Str, next: Str) {
  for name in ["a", "b"] { _ = output("load {live} {name} first") }
  for name in ["x", "y", "a", "z"] { _ = output("load {next} {name} -", input: "<{name}/>") }
  for book in [live, next] {
    for name in ["9.index", ".9.index.0123456789abcdef.saving~"] { write_file("{book}/{name}", "") }
  }
}

test "a book that's moved to BOOK while a load is saving keeps its chapters" with scenarios {
  with_book(() => {
    for name in ["w", "x", "y", "z"] { _ = output("load rebuilt {name} second") }
    scenarios.set_disk_fault(:slow(1s))
    loader = scenarios.start_command("load book c second")
    while not files_in_book().any(name => name.contains("3.index")) {
      expect loader.wait_for_exit(100ms) is none
    }

    scenarios.set_disk_fault(:ok)
    move("book", "book.old")
    move("rebuilt", "book")
    expect loader.wait_for_exit(1m) == 0
    expect output("list book") == "w\t1\t4\nx\t2\t4\ny\t3\t4\nz\t4\t4\n"
    expect output("query book n --count") == "8\n"
    expect output("query book.old n --chapter c") == "c\t6\t10\t2\nc\t10\t14\t2\n"
  })
}

test "whenever another book is put at BOOK, a change is whole in one and absent from the other"
    with scenarios {
  command = each("load book a second", "load book c second", "delete book a")
  is_link = each(false, true)
  operation = each(1..=most_operations)
  with_tool(() => {
    // These twins show what the command makes of each book when it's left in peace.
    make_two_books("live.twin", "next.twin")
    for twin in ["live.twin", "next.twin"] { _ = output(command.replace("book", twin)) }

    make_two_books("live", "next")
    only_live_changed = (contents_of("live.twin"), contents_of("next"))
    only_next_changed = (contents_of("live"), contents_of("next.twin"))
    if is_link { link_book_to("live") } else { move("live", "book") }
    (_, swapped) = interrupt(
      operation,
      () => output(command),
      _ => {
        if is_link { return link_book_to("next") }
        move("book", "live")
        move("next", "book")
      },
    )

    scenarios.power_loss()
    if not is_link {
      move("book", if swapped is none { "live" } else { "next" })
    }

    now = (contents_of("live"), contents_of("next"))
    expect now == only_live_changed or now == only_next_changed
  })
}
