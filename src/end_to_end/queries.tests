// Paths, conditions and the options of a query.
import server/scenarios { run_command, write_file }
import ../main { failure, output, remove_file, with_book, with_tool }
import ../model { Route, Stroke, Tag }

type Name = one | two | three
type Action = put(Name, Tag, List<Stroke>) | drop(Name) | cut_power
type History = List<Action> where it.size <= 8

test "a query prints each match once, in order, without the chapter's text" with scenarios {
  with_book(() => {
    write_file("first", "")
    expect output("query book s//n") == "a\t9\t13\t3\na\t21\t25\t1\nb\t9\t13\t3\nb\t21\t25\t1\n"
    expect output("query book s//t/n --chapter b") == "b\t9\t13\t3\n"
    expect output("query book s//n --count") == "4\n"
    expect output("query book n/s") == "" and output("query book n/s --count") == "0\n"
    expect run_command("query book s/") == failure(1, "column 3 of the path: expected a name")
    expect run_command("query book s --chapter c") == failure(1, "there is no chapter c")
  })
}

test "a query reads the lists that only its conditions name" with scenarios {
  with_book(() => {
    expect output("query book 's[not(t[n])]' --chapter a") == "a\t0\t29\t0\n"
    expect output("query book 's[.//t/n]' --count") == "4\n"
    expect output("query book 't[*]' --count") == "2\n"
    expect output("query book '/s/*' --chapter b") == "b\t3\t21\t1\nb\t21\t25\t1\n"
    expect run_command("query book 's[]'") == failure(1, "column 3 of the path: expected a name")
  })
}

test "conditions on attributes and on what's inside work together" with scenarios {
  text = `<c><s id="a"><t><h/><n k="q"/></t><s><t><r><h/><n k='Q&amp;A' k="q"/></r></t></s></s>`
    + "<n k=\"\"/><n v=\"a&#x2F;b]\r\n&amp;lt;&mdash;\"/></c>"
  with_tool(() => {
    write_file("one.xml", text)
    expect output("load notes 1 one.xml") == "1\t1\t12\n"
    remove_file("one.xml")
    expect output(`query notes 's[@id="a"]//n[@k="q"]'`) == "1\t20\t30\t3\n"
    expect output("query notes 't[not(h)]'") == "1\t37\t77\t3\n"
    expect output(`query notes "s[.//*[h][n[@k='Q&A']]]"`) == "1\t3\t85\t1\n1\t34\t81\t2\n"
    expect output("query notes '/c/*[not(@k)]'") == "1\t3\t85\t1\n1\t94\t129\t1\n"
    expect output("query notes '*[not(.//s)][.//n]' --chapter 1 --count") == "4\n"
    expect output(`query notes 'n[@v="a/b] &lt;&mdash;"]'`) == "1\t94\t129\t1\n"
    expect run_command("query notes 's[//n]'")
      == failure(1, "column 3 of the path: expected a name")
  })
}

test "an axis is refused, though a chapter's names may have ::" with scenarios {
  with_tool(() => {
    _ = output("load book 1 -", input: `<section><table/><db:table xml:id="std::map"/></section>`)
    expect run_command("query book 'table[not(ancestor::section)]'")
      == failure(1, "column 19 of the path: axes aren't supported")
    expect output(`query book 'db:table[@xml:id="std::map"]' --show xml:id`)
      == "1\t17\t46\t1\tstd::map\n"

    expect output("load book 2 -", input: `<c><a::b c::d="1"/><table/></c>`) == "2\t2\t3\n"
    expect output("query book 'c/*'") == "2\t3\t19\t1\n2\t19\t27\t1\n"
    expect run_command("query book '*' --show c::d")
      == failure(1, "--show needs an attribute's name, such as id")
  })
}

test "an option with a value can't be given twice, but --count can" with scenarios {
  option = each("--chapter", "--show")
  with_book(() => {
    for again in ["{option} b", "{option} a", "{option}=b", "--count {option} b"] {
      expect run_command("query book s {option} a {again}")
        == failure(2, "{option} was given twice (see --help)")
    }

    expect output("query book s --count --chapter a --show k --count") == "2\n"
  })
}

test "a refused path's column counts characters, even past a line break" with scenarios {
  with_book(() => {
    expect run_command("query book 's[@k=\"é\n\"'")
      == failure(1, "column 10 of the path: expected ]")
  })
}

// Generated paths are short and have few names, so they wouldn't notice a list that wasn't read.
test "a long path finds its match, and every one of its names counts" with scenarios {
  names = List.filled_by(40, at => "n{at}")
  opening = names.map(name => "<{name}>").join("")
  closing = names.reversed().map(name => "</{name}>").join("")
  with_tool(() => {
    _ = output("load book a -", input: opening + "<end/>" + closing)
    for separator in ["/", "//"] {
      expect output("query book {names.join(separator)}/end")
        == "a\t{opening.size}\t{opening.size + 6}\t40\n"
    }

    for at in 0..names.size {
      var others = copy names
      others[at] = "end"
      expect output("query book {others.join("//")}/end") == ""
    }
  })
}

test "each of many chapters is answered from its own lists" with scenarios {
  with_tool(() => {
    // Chapter n has its note n bytes further on. They aren't loaded in the order of their names.
    for n in reverse 10..40 {
      _ = output("load book {n} -", input: "<s>{" ".repeat(n)}<n/></s>")
    }

    lines = List.filled_by(30, at => 10 + at).map(n => "{n}\t{n + 3}\t{n + 7}\t1\n")
    expect output("query book s/n") == lines.join("")
    for at, line in lines { expect output("query book s/n --chapter {10 + at}") == line }
  })
}

test "after any history, a query finds what's in each chapter's latest text" (
  history: History,
  route: Route,
) with scenarios {
  with_tool(() => {
    var latest = Map<Text, model.Chapter>()
    for action in [Action.put(:two, :a, [])] + history {
      match action {
        :put(name, root, strokes) => {
          chapter = model.write_chapter(root, strokes)
          _ = output("load book {name.name} -", input: chapter.markup)
          latest[name.name] = chapter
        }
        :drop(name) => {
          was_there = latest.swap_remove(name.name) is not none
          expect run_command("delete book {name.name}").exit_code == if was_there { 0 } else { 1 }
        }
        :cut_power => scenarios.power_loss()
      }

      for path in [route, model.plain(route)] {
        var expected = ""
        for name in ["one", "three", "two"] {
          chapter = latest.get(name) else continue
          for it in chapter.find(path) {
            expected.add("{name}\t{it.start}\t{it.end}\t{it.depth}\n")
          }
        }

        expect output("query book '{model.write_route(path)}'") == expected
      }
    }
  })
}
