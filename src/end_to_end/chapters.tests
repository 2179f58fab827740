// Loading, listing and deleting chapters, and their names.
import server/scenarios { run_command, write_file }
import ../main { failure, output, second_draft, with_book, with_tool }

test "loading again makes a new generation, and leaves other chapters alone" with scenarios {
  with_book(() => {
    expect output("load book a -", input: second_draft) == "a\t3\t4\n"
    expect output("list book") == "a\t3\t4\nb\t2\t5\n"
    expect output("query book s//s") == "b\t3\t21\t1\n"
  })
}

test "a chapter goes through a load, a refused draft, a reload and a delete" with scenarios {
  text =
    "\u{feff}<?xml version=\"1.0\"?>\n<s>é<!-- <n/> --><s><n/><![CDATA[<n/>]]></s><n>x</n ></s>\n"
  with_tool(() => {
    write_file("one.xml", text)
    expect output("load drafts 1 one.xml") == "1\t1\t4\n"
    expect run_command("load drafts 1 -", input: "<s><t><n/></t>")
      == failure(1, "-:1:1: <s> is never closed")
    expect output("query drafts s//n") == "1\t46\t50\t2\n1\t70\t79\t1\n"
    expect output("load drafts 1 -", input: "<s><t/></s>") == "1\t2\t2\n"
    expect output("query drafts n --count --count") == "0\n"
    expect output("delete drafts 1") == ""
    expect run_command("query drafts s --chapter 1") == failure(1, "there is no chapter 1")
    expect output("load drafts 1 -", input: "<s/>") == "1\t3\t1\n"
  })
}

test "a refused load changes nothing" with scenarios {
  with_book(() => {
    expect run_command("load book a -", input: "<s>\n<t>")
      == failure(1, "-:2:1: <t> is never closed")
    expect run_command("load book a -", input: [0xff]) == failure(1, "-: the text isn't UTF-8")
    expect run_command("load book a absent") == failure(1, "absent: no such file or folder")
    expect output("list book") == "a\t1\t5\nb\t2\t5\n"
  })
}

test "a deleted chapter is gone, and its generation's number isn't reused" with scenarios {
  with_book(() => {
    expect output("delete book b") == ""
    expect run_command("delete book b") == failure(1, "there is no chapter b")
    expect output("query book /s") == "a\t0\t29\t0\n"
    expect output("delete book a") == ""
    expect output("list book") == "" and output("query book s") == ""
    expect output("load book b second") == "b\t3\t4\n"
  })
}

test "offsets count every byte of the file, from its byte-order mark on" with scenarios {
  text = "\u{feff}<s>\r\né<n/></s>"
  with_tool(() => {
    write_file("marked", text)
    _ = output("load book a marked")
    _ = output("load book b -", input: text)
    expect output("query book n") == "a\t10\t14\t1\nb\t10\t14\t1\n"
  })
}

test "a chapter may have every kind of markup" with scenarios {
  text = """
    <?xml version="1.0"?>
    <!-- <db:note/> -->
    <章 id="one" title = 'A "long" day'>
      Fish &amp; chips<![CDATA[<db:note>]]><?page 2?><db:note></db:note >
      <db:note />
    </章>
    """
  with_tool(() => {
    expect output("load book a -", input: text) == "a\t1\t3\n"
    expect output("query book /章/db:note --count") == "2\n"
  })
}

test "chapters come in the order of their numbers, in both list and query" with scenarios {
  with_tool(() => {
    expect output("load book 10 -", input: "<c><n/></c>") == "10\t1\t2\n"
    expect output("load book 2.10 -", input: "<c> <n/></c>") == "2.10\t2\t2\n"
    expect output("load book 18446744073709551616 -", input: "<n/>")
      == "18446744073709551616\t3\t1\n"
    expect output("load book 02.10 -", input: "<c><n><n/></n></c>") == "02.10\t4\t3\n"
    expect output("load book 2.9 -", input: "<c><t><n/></t></c>") == "2.9\t5\t3\n"
    expect output("load book 2 -", input: "<c/>") == "2\t6\t1\n"
    expect output("list book")
      == "2\t6\t1\n2.9\t5\t3\n02.10\t4\t3\n2.10\t2\t2\n10\t1\t2\n18446744073709551616\t3\t1\n"
    expect output("query book n")
      == "2.9\t6\t10\t2\n02.10\t3\t14\t1\n02.10\t6\t10\t2\n2.10\t4\t8\t1\n10\t3\t7\t1\n"
        + "18446744073709551616\t0\t4\t0\n"
  })
}

test "names with equal numbers are different chapters to every command" with scenarios {
  with_tool(() => {
    _ = output("load book 7 first")
    _ = output("load book 07 second")
    expect output("list book") == "07\t2\t4\n7\t1\t5\n"
    expect output("query book /s --chapter 7") == "7\t0\t29\t0\n"
    expect output("query book /s --chapter 07") == "07\t0\t22\t0\n"
    expect run_command("query book s --chapter 007") == failure(1, "there is no chapter 007")
    expect run_command("delete book 007") == failure(1, "there is no chapter 007")
    _ = output("delete book 07")
    expect output("list book") == "7\t1\t5\n"
  })
}

test "a chapter's name is never taken for a path" with scenarios {
  with_tool(() => {
    for name in ["../first", "catalog", "第一章 ".repeat(100)] {
      _ = output("load book '{name}' first")
    }

    expect output("list book") == "../first\t1\t5\ncatalog\t2\t5\n{"第一章 ".repeat(100)}\t3\t5\n"
    expect run_command("load book '' first").exit_code == 2
    expect run_command("load book 'a\tb' first").exit_code == 2
  })
}
