import ./model { Stroke, Tag }

fn places(text: Str, name: Str) -> List<(Int, Int, Int)> {
  by_name = index(text).elements
  list = by_name.get(name) else return []
  list.items.map(it => (Int(it.start), Int(it.end), Int(it.depth)))
}

fn refusal(text: Str) -> Text {
  _ = index(text) catch e { return "{e.line}:{e.column}: {e.message}" }
  "accepted"
}

expect places("<a><b/>x<a></a></a>", "a") == [(0, 19, 0), (8, 15, 1)]
expect places("<a><b/>x<a></a></a>", "b") == [(3, 7, 1)]
expect places("\u{feff}<?xml?>\n<a></a >\n<!-- end -->\n", "a") == [(11, 19, 0)]
expect places("<a><![CDATA[<b>]]><!--<b>--><?<b>?></a>", "b") == []
expect places(`<a x = "'>" y='"' />`, "a") == [(0, 20, 0)]
expect places("<章><db:h-1.x/></章>", "db:h-1.x") == [(5, 16, 1)]

fn values(text: Str, name: Str) -> List<(Int, Text)> {
  by_name = index(text).attributes
  list = by_name.get(name) else return []
  list.items.map(it => (Int(it.start), it.value))
}

test "each attribute is listed under its name, with its element's start" {
  text = `<a k="1" K = '"&lt;'><b/><b k='' x:k="3" k="2"/><!-- <c k="4"/> --> k="5"</a>`
  expect values(text, "k") == [(0, "1"), (25, "")]
  expect values(text, "K") == [(0, "\"<")] and values(text, "x:k") == [(25, "3")]
  expect index(text).attributes.size == 3
}

test "bad markup is refused, with its place" {
  expect refusal("") == "1:1: expected an element"
  expect refusal("text <a/>") == "1:1: expected an element"
  expect refusal("<a>\n  <b>") == "2:3: <b> is never closed"
  expect refusal("<a><b></a></b>") == "1:7: expected </b>, but found </a>"
  expect refusal("<a></A>") == "1:4: expected </a>, but found </A>"
  expect refusal("<a/><a/>") == "1:5: there is more after the outermost element"
  expect refusal("<a/></a>") == "1:5: there is more after the outermost element"
  expect refusal("<a/><![CDATA[x]]>") == "1:5: there is more after the outermost element"
  expect refusal("<a>1 < 2</a>") == "1:7: expected a name"
  expect refusal("<!DOCTYPE a><a/>") == "1:2: expected a name"
  expect refusal("<a/b>") == "1:3: expected > or />"
  expect refusal("<a x=1/>") == "1:6: expected a value in quotes"
  expect refusal("<a x='><b/>'/>") == "1:6: this quote isn't closed before the next < or the end"
  expect refusal("<a><!-- </a>") == "1:4: <!-- has no -->"
}

test "each element is listed with its start, end and depth" (root: Tag, strokes: List<Stroke>) {
  chapter = model.write_chapter(root, strokes)
  for tag in Tag.all {
    named = chapter.elements.filter(it => it.tag == tag)
    expect places(chapter.markup, tag.name)
      == named.map(it => (Int(it.start), Int(it.end), Int(it.depth)))
  }
}

test "a chapter that's cut short anywhere is refused" (root: Tag, strokes: List<Stroke>, cut: u16) {
  whole = model.write_chapter(root, strokes).markup
  expect index(whole.first_bytes(Int(cut) % whole.size)) fails scan.ParseError { .. }
}

test "a changed byte never gives a span that isn't a tag" (position: u8, byte: u8) {
  var damaged = copy "<?x?><a k='v'><!--c--><b/>é<![CDATA[<]]><a></a></a>".bytes
  damaged[Int(position) % damaged.size] = byte
  text = damaged.utf8_lossy()
  whole = index(text) catch scan.ParseError(_) { return }
  for name, list in whole.elements {
    for it in list.items {
      expect text[it.start..it.end].starts_with("<{name}") and text[..it.end].ends_with(">")
    }
  }
}
