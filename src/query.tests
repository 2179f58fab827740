import ./model { Hop, Route, Stroke, Tag }

fn starts(path: Str, text: Str) -> List<Int> {
  answer(parse(path), markup.index(text)).items.map(it => Int(it.start))
}

fn refusal(path: Str) -> Text {
  _ = parse(path) catch e { return "{e.column}: {e.message}" }
  "accepted"
}

test "paths are followed through elements of one name that nest" {
  text = "<s><s><t><n/><p><n/></p></t></s><n/></s>"
  expect starts("s//t//n", text) == [9, 16]
  expect starts("s//t/n", text) == [9]
  expect starts("s/n", text) == [32]
  expect starts("n", text) == [9, 16, 32] and starts("//n", text) == [9, 16, 32]
  expect starts("s//s", text) == [3] and starts("s//s//s", text) == []
  expect starts("/s", text) == [0] and starts("/t", text) == [] and starts("/s/t", text) == []
  expect starts("x//n", text) == [] and starts("s//x", text) == []
}

test "a bad path is refused, with its place" {
  expect refusal("") == "1: expected a name"
  expect refusal("a/") == "3: expected a name"
  expect refusal("a///b") == "4: expected a name"
  expect refusal("a//*") == "4: expected a name"
  expect refusal("a b") == "2: expected / or //"
}

fn expect_as_in_model(chapter: model.Chapter, index: Index, route: Route) {
  expect answer(parse(model.write_route(route)), index).items
    == chapter.find(route).map(it => Entry { start: it.start, end: it.end, depth: it.depth })
}

test "the joins find what a walk of the tree finds" (
  root: Tag,
  strokes: List<Stroke>,
  route: Route,
) {
  chapter = model.write_chapter(root, strokes)
  expect_as_in_model(chapter, markup.index(chapter.markup), route)
}

// Generated chapters are seldom deep, so this also tries all the small ones.
test "every path of three steps, on every chapter of six strokes" {
  choices: List<Stroke> = [:open(:a), :open(:b), :close]
  hops = [false, true].flat_map(is_child => [Tag.a, Tag.b].map(tag => Hop { is_child, tag }))
  for number in 0..3.pow(6) {
    chapter = model.write_chapter(:a, List.filled_by(6, at => choices[number / 3.pow(at) % 3]))
    index = markup.index(chapter.markup)
    for path in 0..4.pow(3) {
      expect_as_in_model(chapter, index, List.filled_by(3, at => hops[path / 4.pow(at) % 4]))
    }
  }
}
