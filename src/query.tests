import random
import ./model { Check, Hop, Route, Stroke, Tag }

fn starts(path: Str, text: Str) -> List<Int> {
  answer(parse(path), markup.index(text)).items.map(it => Int(it.start))
}

fn refusal(path: Str) -> Text {
  _ = parse(path) catch e { return "{e.column}: {e.message}" }
  "accepted"
}

test "paths are followed through elements of one name that nest" {
  text = "<s><s><t><n/><p><n/></p></t></s><n/></s>"
  expect starts("s//t//n", text) == [9, 16]
  expect starts("s//t/n", text) == [9]
  expect starts("s/n", text) == [32]
  expect starts("n", text) == [9, 16, 32] and starts("//n", text) == [9, 16, 32]
  expect starts("s//s", text) == [3] and starts("s//s//s", text) == []
  expect starts("/s", text) == [0] and starts("/t", text) == [] and starts("/s/t", text) == []
  expect starts("x//n", text) == [] and starts("s//x", text) == []
}

test "a star stands for an element of any name, in any step" {
  text = "<s><t><n/><p><n/></p></t><n/></s>"
  expect starts("*", text) == [0, 3, 6, 10, 13, 25] and starts("/*", text) == [0]
  expect starts("t/*", text) == [6, 10] and starts("s/*/n", text) == [6]
  expect starts("*//*//*", text) == [6, 10, 13] and starts("n/*", text) == []
  expect starts("*[not(*)]", text) == [6, 13, 25] and starts("t[not(*[n])]", text) == []
}

test "a bad path is refused, with its place" {
  expect refusal("") == "1: expected a name"
  expect refusal("a/") == "3: expected a name"
  expect refusal("a///b") == "4: expected a name"
  expect refusal("a//?") == "4: expected a name"
  for path in ["a*", "*a", "**"] { expect refusal(path) == "2: expected / or //" }
  expect refusal("a b") == "2: expected / or //"
}

test "a condition's path starts inside the element, and only filters" {
  text = "<s><t><h/><r><e/></r></t><t><r><h/></r><e/></t></s>"
  expect starts("t[h]", text) == [3] and starts("t[not(h)]", text) == [25]
  expect starts("t[r/e]", text) == [3] and starts("t[.//h]", text) == [3, 25]
  expect starts("t[r[h]]/e", text) == [39] and starts("s[t//h]//e", text) == [13, 39]
  expect starts("t[r][e]", text) == [25] and starts("t[h][e]", text) == []
  expect starts("t[t]", text) == [] and starts("t[.//t]", text) == []
  expect starts("t[not(not(h))]", text) == [3] and starts("t[not(x)]", text) == [3, 25]
  expect starts("/s[not(t[not(r)])]", text) == [0] and starts("/t[h]", text) == []
}

test "without a parenthesis, not is a name" {
  text = "<a><not><note/></not></a>"
  expect starts("a[not]", text) == [0] and starts("a[not/note]", text) == [0]
  expect starts("not[note]", text) == [3] and starts("a[not(not)]", text) == []
}

test "a bad condition is refused, with its place" {
  for path in [
    "a[]", "a[1]", "a[//b]", "a[/b]", "a[./b]", "a[.]", "a[..]", "a[ b]", "a[(b)]", "a[",
  ] {
    expect refusal(path) == "3: expected a name"
  }

  for path in ["a[b", "a[b ]", "a[b)", "a[b|c]", "a[b(c)]", "a[b='c']"] {
    expect refusal(path) == "4: expected ]"
  }

  expect refusal("[a]") == "1: expected a name"
  expect refusal("a[b/]") == "5: expected a name"
  expect refusal("a[.///b]") == "6: expected a name"
  expect refusal("a[not()]") == "7: expected a name"
  expect refusal("a[not(b]") == "8: expected )"
  expect refusal("a[not (b)]") == "6: expected ]"
  expect refusal("a[not(b)/c]") == "9: expected ]"
  expect refusal("a[.//not(b)]") == "9: expected ]"
  expect refusal("not(a)") == "4: expected / or //"
  for path in ["a[b]]", "a[b]c", "a[b] [c]"] { expect refusal(path) == "5: expected / or //" }
}

test "a condition asks for an attribute, or for its exact value" {
  text = `<s k="q"><n k=""/><n k="q" v="1"/><n k="Q"/><n v="q"><k/></n></s>`
  expect starts("n[@k]", text) == [9, 18, 34] and starts("n[not(@k)]", text) == [44]
  expect starts(`n[@k="q"]`, text) == [18] and starts("*[@k='q']", text) == [0, 18]
  expect starts("n[@k='']", text) == [9] and starts("n[not(@k='')]", text) == [18, 34, 44]
  expect starts("n[@k][@v]", text) == [18] and starts("s[n[@v='q']/k]", text) == [0]
  expect starts("n[@K]", text) == [] and starts("s[not(@x)]", text) == [0]
}

test "whatever is between a path's quotes is taken as it stands" {
  text = `<s><n k="a/b])"/><n k="&lt;"/><n k="&amp;lt;"/><n k="'&#9;"/><n k='" '/></s>`
  expect starts("n[@k='a/b])']", text) == [3]
  expect starts("n[@k='<']", text) == [17] and starts("n[@k='&lt;']", text) == [30]
  expect starts("n[@k=\"'\t\"]", text) == [47] and starts(`n[@k="' "]`, text) == []
  expect starts(`n[@k='" ']`, text) == [61] and starts("n[@k='\"\t']", text) == []
}

test "a bad condition on an attribute is refused, with its place" {
  for path in ["a[@]", "a[@*]", "a[@ k]", "a[@='v']"] {
    expect refusal(path) == "4: expected a name"
  }

  for path in ["a[@k ='v']", "a[@k!='v']", "a[@k/b]", "a[@k[b]]"] {
    expect refusal(path) == "5: expected ]"
  }

  for path in ["a[@k=]", "a[@k=v]", "a[@k= 'v']"] {
    expect refusal(path) == "6: expected a value in quotes"
  }

  expect refusal(`a[@k='v"]`) == "6: this quote isn't closed"
  expect refusal("a[@k='v''w']") == "9: expected ]"
  expect refusal("a/@k") == "3: expected a name" and refusal("a[b/@k]") == "5: expected a name"
}

test "wherever a path has a name, it's refused just if it has ::, at the first of those colons" {
  (before, after) = each(
    ("", ""),
    ("/", "/b"),
    ("é:b//", "[c]"),
    ("b[", "]"),
    ("b[.//", "/c]"),
    ("b[not(c/", ")]"),
    ("b[@", "]"),
    ("b[@k='::'][not(@", "='::')]"),
  )

  for number in 0..3.pow(4) {
    letters = ["a"] + List.filled_by(4, at => ["é", "-", ":"][number / 3.pow(at) % 3])
    name = letters.join("")
    pair = [0, 1, 2, 3].find_where(at => letters[at] == ":" and letters[at + 1] == ":")
    expect refusal("{before}{name}{after}")
      == if pair is some(at) {
        "{before.char_count() + at + 1}: axes aren't supported"
      } else {
        "accepted"
      }

    expect is_attribute_name(name) == (pair is none)
    expect starts("*[@k='{name}']", "<{name} {name}='' k='{name}'/>") == [0]
  }
}

fn nested(opener: Str, closer: Str, depth: Size) -> Text {
  "{opener.repeat(depth)}a{closer.repeat(depth)}"
}

test "brackets and not( nest 100 deep, counted together" {
  text = "<a>".repeat(102) + "</a>".repeat(102)
  expect starts(nested("a[", "]", 100), text) == [0, 3]
  expect starts("a[{nested("not(", ")", 99)}]", text) == [303]
  expect starts(nested("a[not(", ")]", 50), "<a/>") == [0]

  too_deep = "conditions nest more than 100 deep"
  expect refusal(nested("a[", "]", 101)) == "202: {too_deep}"
  expect refusal("a[{nested("not(", ")", 100)}]") == "399: {too_deep}"
  expect refusal("a[{nested("a[not(", ")]", 50)}]") == "299: {too_deep}"
  expect refusal(nested("a[", "]", 100_000)) == "202: {too_deep}"
}

test "steps and conditions that don't nest have no limit" {
  text = "<a>".repeat(202) + "</a>".repeat(202)
  expect starts("/a" + "[a]".repeat(200), text) == [0]
  expect starts("a[a{"/a".repeat(200)}]", text) == [0]
  expect starts("a[not(b{"/b[b]".repeat(100_000)})]", "<a/>") == [0]
}

fn expect_as_in_model(chapter: model.Chapter, index: Index, route: Route) {
  expect answer(parse(model.write_route(route)), index).items
    == chapter.find(route).map(it => Entry { start: it.start, end: it.end, depth: it.depth })
}

test "the joins find what a walk of the tree finds" (
  root: Tag,
  strokes: List<Stroke>,
  route: Route,
) {
  chapter = model.write_chapter(root, strokes)
  index = markup.index(chapter.markup)
  expect_as_in_model(chapter, index, route)
  expect_as_in_model(chapter, index, model.plain(route))
}

test "in a bushy chapter, conditions find what a walk of the tree finds" (seed: u32) {
  var rng = random.new(seed)
  chapter = model.draw_chapter(edit rng)
  index = markup.index(chapter.markup)
  for _ in 0..30 {
    expect_as_in_model(chapter, index, model.draw_route(edit rng, 3))
  }
}

test "a condition and its negation give each match once between them" (seed: u32) {
  var rng = random.new(seed)
  text = model.draw_chapter(edit rng).markup
  for _ in 0..10 {
    path = model.write_route(model.draw_route(edit rng, 1))
    check = model.write_check(model.draw_check(edit rng, 2))
    expect (starts("{path}[{check}]", text) + starts("{path}[not({check})]", text)).sorted()
      == starts(path, text)
  }
}

// Generated chapters are seldom deep, so this also tries all the small ones.
test "every path of three steps, on every chapter of six strokes" {
  choices: List<Stroke> = [:open(:a, []), :open(:b, []), :close]
  hops = [false, true].flat_map(is_child => [Tag.a, Tag.b].map(tag => Hop { is_child, tag }))
  for number in 0..3.pow(6) {
    chapter = model.write_chapter(:a, List.filled_by(6, at => choices[number / 3.pow(at) % 3]))
    index = markup.index(chapter.markup)
    for path in 0..4.pow(3) {
      expect_as_in_model(chapter, index, List.filled_by(3, at => hops[path / 4.pow(at) % 4]))
    }
  }
}

test "every condition of two steps, on every chapter of six strokes" {
  choices: List<Stroke> = [:open(:a, []), :open(:b, []), :close]
  hops = [false, true].flat_map(is_child => [Tag.a, Tag.b].map(tag => Hop { is_child, tag }))
  for number in 0..3.pow(6) {
    chapter = model.write_chapter(:a, List.filled_by(6, at => choices[number / 3.pow(at) % 3]))
    index = markup.index(chapter.markup)
    for path in 0..4.pow(2) {
      check = Check.contains([hops[path / 4], hops[path % 4]])
      for checks in [[check], [:opposite(check)]] {
        expect_as_in_model(chapter, index, [Hop { is_child: false, tag: :a, checks }])
      }
    }
  }
}
