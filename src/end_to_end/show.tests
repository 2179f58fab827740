// The column that --show adds.
import random
import server/scenarios { run_command, write_file }
import ../main { failure, output, remove_file, with_book, with_tool }
import ../model { Tag }

test "--show adds each match's own value as a fifth column" with scenarios {
  ten = `<c><s id="intro"><t/><s><t id="t1"/></s></s><s id='Q&amp;A' id="x" k=""><t/></s></c>`
  two = `<c><s id="caf&#233;&#9;1&#13;&#10;2" k="q"/></c>`
  with_tool(() => {
    write_file("ten.xml", ten)
    expect output("load shown 10 ten.xml") == "10\t1\t7\n"
    expect output("load shown 2 -", input: two) == "2\t2\t2\n"
    remove_file("ten.xml")
    expect output("query shown s --show id")
      == "2\t3\t44\t1\tcafé 1  2\n10\t3\t44\t1\tintro\n10\t21\t40\t2\t\n10\t44\t80\t1\tQ&A\n"
    expect output("query shown 's[@id]//t' --show id")
      == "10\t17\t21\t2\t\n10\t24\t36\t3\tt1\n10\t72\t76\t2\t\n"
    expect output("query shown '/c/*' --chapter 10 --show k") == "10\t3\t44\t1\t\n10\t44\t80\t1\t\n"
    expect output(`query shown 's[@k="q"]' --show ID`) == "2\t3\t44\t1\t\n"
    expect output("query shown s --show id --count") == "4\n"
  })
}

test "in a bushy chapter, --show adds the model's values to the plain lines" (seed: u32)
    with scenarios {
  var rng = random.new(seed)
  chapter = model.draw_chapter(edit rng)
  routes = List.filled_by(3, _ => model.draw_route(edit rng, 1))
  with_tool(() => {
    _ = output("load book a -", input: chapter.markup)
    for at, route in routes {
      command = "query book '{model.write_route(route)}'"
      key = Tag.all[at]
      lines = output(command).lines().map(line => "{line}")
      matches = chapter.find(route)
      expect lines.size == matches.size
      expect output("{command} --show {key.name}")
        == List.filled_by(lines.size, i => "{lines[i]}\t{matches[i].shown(key)}\n").join("")
    }
  })
}

test "only a value's tabs and line breaks are changed as it's shown" with scenarios {
  with_tool(() => {
    _ = output("load book a -", input: "<s k='&#10;&#9; &quot;&#11;&#x85;&#13;' j='1\r\n2'/>")
    expect output("query book s --show k") == "a\t0\t50\t0\t   \"\u{b}\u{85} \n"
    expect output("query book s --show j") == "a\t0\t50\t0\t1 2\n"
  })
}

test "--show takes any name that a condition does" with scenarios {
  name = each("xml:id", "_a-1.b", "名", "not")
  with_tool(() => {
    _ = output("load book a -", input: "<s {name}='v'/>")
    expect output("query book 's[@{name}]' --show {name}") == "a\t0\t{name.size + 9}\t0\tv\n"
  })
}

test "--show refuses anything but a name, even with --count" with scenarios {
  name = each("@id", "*", "", " id", "id ", "1d", "-id", "a/b", "id]", `id="x"`, "id,k")
  with_book(() => {
    for rest in ["s", "absent", "s --count"] {
      expect run_command("query book {rest} --show '{name}'")
        == failure(1, "--show needs an attribute's name, such as id")
    }
  })
}
