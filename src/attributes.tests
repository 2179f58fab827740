test "a tab, a line break or a CR LF pair becomes one space" {
  expect read_value("") == "" and read_value("  é  ") == "  é  "
  expect read_value("a\tb\nc\rd\r\ne") == "a b c d e"
  expect read_value("\r\r\n\n\r") == "    "
}

test "references become their characters" {
  expect read_value("&amp;&lt;&gt;&quot;&apos;") == "&<>\"'"
  expect read_value("caf&#233; caf&#xE9; caf&#xe9;") == "café café café"
  expect read_value("&#1;&#xD7FF;&#xE000;&#x10FFFF;") == "\u{1}\u{d7ff}\u{e000}\u{10ffff}"
  expect read_value("&#{"0".repeat(99)}65;&#x{"0".repeat(99)}41;") == "AA"
}

test "what a reference gives isn't read again" {
  expect read_value("&amp;lt; &#38;amp; &amp;#65;") == "&lt; &amp; &#65;"
  expect read_value("&#9;&#13;&#10;&#13;\n") == "\t\r\n\r "
}

test "any other ampersand stays as it's written" {
  written = each(
    "&",
    "a & b",
    "&;",
    "&amp",
    "&AMP;",
    "&mdash;",
    "&#",
    "&#;",
    "&#x;",
    "&#65",
    "&#X41;",
    "&#4a;",
    "&#+65;",
    "&# 65;",
    "&#0;",
    "&#x00;",
    "&#xD800;",
    "&#57343;",
    "&#x110000;",
    "&#4294967361;",
    "&#18446744073709551681;",
  )

  expect read_value(written) == written
  expect read_value("{written}&lt;\t") == "{written}< "
}

test "any text comes back from its characters' references" (text: Text, is_hex: Bool) {
  characters = text.char_list().filter(it => Int(it) != 0)
  written = characters.map(it => if is_hex { "&#x{Int(it).hex(1)};" } else { "&#{Int(it)};" })
  expect read_value(written.join("")).char_list() == characters
}

test "an attribute is on its own element, with the first value that the tag gives it" {
  var values = Values()
  for (start, value) in [(0, "q"), (10, ""), (10, "q"), (15, "q"), (30, "q")] {
    values.add(start, value)
  }

  elements = Entries([5, 10, 20, 30, 40].map(start => Entry { start, end: 50, depth: 0 }))
  expect values.are_on(elements, none) == [false, true, false, true, false]
  expect values.are_on(elements, "q") == [false, false, false, true, false]
  expect values.are_on(elements, "") == [false, true, false, false, false]
  expect values.of_each(elements) == [none, "", none, "q", none]
  expect values.of_each(Entries()) == [] and Values().of_each(elements).all(it => it is none)
}
