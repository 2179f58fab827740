// Kills, power cuts and disk errors during a load or a delete.
import sim
import server/scenarios { CommandResult, check_all_or_nothing, run_command }
import ../main { failure, interrupt, most_operations, output, state, with_book, with_tool }

// Kills a command just before its nth file operation, if it gets that far.
fn kill_at(operation: Int, command: Str) {
  _ = interrupt(operation, () => run_command(command), caller => sim.kill(caller))
}

test "whatever fails, the first load happens wholly or not at all" with scenarios {
  with_tool(() => check_all_or_nothing("load book a first", reads: state))
}

test "whatever fails, a reload leaves the whole old generation or the whole new one"
    with scenarios {
  with_book(() => check_all_or_nothing("load book a second", reads: state))
}

// The elements start at the same places in both texts, so either's attributes would fit the other.
test "whatever fails, a chapter's elements and attributes are from one generation" with scenarios {
  with_tool(() => {
    _ = output("load book a -", input: "<s><n k='1'/><t j='1'/></s>")
    check_all_or_nothing("load book a -", input: "<s><t j='2'/><n k='2'/></s>", reads: [
      "list book",
      "query book n",
      "query book '*[@j]'",
      `query book '*[@k="1"]'`,
      "query book n --show k",
    ])
  })
}

test "whatever fails, a chapter is deleted wholly or not at all" with scenarios {
  // If cleanup fails, the chapter's old file stays until the next change, as the next test shows.
  with_book(() => check_all_or_nothing("delete book a", reads: state, ignored_files: [
    "book/1.index",
  ]))
}

test "once a killed delete is found to have happened, a power cut can't undo it" with scenarios {
  operation = each(1..=most_operations)
  with_book(() => {
    kill_at(operation, "delete book a")
    again = run_command("delete book a")
    expect again == CommandResult {} or again == failure(1, "there is no chapter a")
    scenarios.power_loss()
    expect output("list book") == "b\t2\t5\n"
  })
}

// If the second load's index outlasted the first load's catalog, the book would count as damaged.
test "a power cut in the load after a killed first load leaves a sound book" with scenarios {
  operation = each(1..=most_operations)
  with_tool(() => {
    kill_at(operation, "load book a first")
    _ = simulate(only: [:power_loss], () => run_command("load book b second"))
    _ = output("load book b second")
    expect output("query book n --chapter b") == "b\t6\t10\t2\nb\t10\t14\t2\n"
  })
}
