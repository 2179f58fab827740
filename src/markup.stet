// Reads a chapter's markup, which is like XML, and lists its elements and their attributes.
import scan
import ./attributes { Attributes, Values }
import ./outline { OpenElement, Outline }
import ./tree { Index }

type Parser { scanner: scan.Scanner, outline: Outline = Outline(), attributes: Attributes = Map() }
  claim @outline.reached <= @scanner.offset()

// Markup that is passed over, along with any tags in it.
table Ignored | opener: Str | closer: Str {
  comment     | "<!--"      | "-->"
  instruction | "<?"        | "?>"
  literal     | "<![CDATA[" | "]]>"
}

const whitespace = ascii_set(" \t\r\n")

// Returns the index of a chapter. It doesn't recurse, so elements may nest to any depth.
pub fn index(text: Str) -> Index fails scan.ParseError {
  claim if succeeds { tree.is_tree(result.elements) }

  var parser = Parser { scanner: scan.new(text) }
  _ = parser.scanner.eat("\u{feff}")
  parser.read_chapter()
  Index { attributes: take parser.attributes, elements: parser.outline.finish() }
}

// Consumes the name of an element or an attribute. Queries spell names in the same way.
pub fn read_name(edit scanner: scan.Scanner) -> Str fails scan.ParseError {
  if not (scanner.peek() is some(first) and can_start_name(first)) {
    fail scanner.error("expected a name")
  }

  scanner.eat_chars_while(c => can_start_name(c) or c is '0'..='9' | '-' | '.' | ':')
}

fn can_start_name(c: Char) -> Bool {
  c is 'a'..='z' | 'A'..='Z' | '_' or (Int(c) > 127 and not c.is_space())
}

// Consumes a value in either kind of quotes, in a tag or in a query, and returns it as it's
// written. Returns none if its quote isn't closed. It's inline because it runs for every attribute.
pub inline fn read_quoted(edit scanner: scan.Scanner) -> Str? fails scan.ParseError {
  quote = if scanner.rest.starts_with("'") { "'" } else { "\"" }
  if not scanner.eat(quote) { fail scanner.error("expected a value in quotes") }
  value = scanner.eat_until_text(quote)
  if scanner.eat(quote) { value } else { none }
}

// A chapter is exactly one element, so input that was cut short can't pass for a whole chapter.
fn Parser.read_chapter(edit self) {
  proved require @outline.reached == 0
  claim if succeeds { @outline.reached > 0 and @outline.open.is_empty() }

  @skip_margin()
  @read_opening_tag()
  while @outline.open.last() is some(innermost) {
    invariant @outline.reached > 0  // The outermost element has been opened.

    _ = @scanner.eat_until('<')
    if @scanner.is_at_end() {
      fail @scanner.error_at(innermost.start, "<{innermost.name}> is never closed")
    }

    if @scanner.rest.starts_with("</") {
      @read_closing_tag(innermost)
    } else if not @skip_ignored() {
      @read_opening_tag()
    }
  }

  @skip_margin()
  if not @scanner.is_at_end() {
    fail @scanner.error("there is more after the outermost element")
  }
}

// Passes over what may come before and after the outermost element.
fn Parser.skip_margin(edit self) {
  loop {
    @scanner.skip_while(whitespace)
    if @scanner.rest.starts_with(Ignored.literal.opener) or not @skip_ignored() { return }
  }
}

// Returns false if nothing that's ignored comes next.
fn Parser.skip_ignored(edit self) -> Bool {
  start = @scanner.offset()
  for kind in Ignored.all {
    if not @scanner.eat(kind.opener) { continue }
    _ = @scanner.eat_until_text(kind.closer)
    if not @scanner.eat(kind.closer) {
      fail @scanner.error_at(start, "{kind.opener} has no {kind.closer}")
    }

    return true
  }

  false
}

fn Parser.read_opening_tag(edit self) {
  proved require @outline.reached == 0 or not @outline.open.is_empty()
  claim if succeeds { @outline.reached > 0 }

  start = @scanner.offset()
  if not @scanner.eat("<") { fail @scanner.error("expected an element") }
  name = read_name(edit @scanner)
  is_empty = @read_rest_of_tag(start)
  @outline.begin(name, start, @scanner.offset(), is_empty)
}

// Reads the attributes and the end of the tag at `start`. Returns true if it ends with `/>`.
fn Parser.read_rest_of_tag(edit self, start: Size) -> Bool {
  loop {
    has_space = not @scanner.eat_while(whitespace).is_empty()
    if @scanner.eat(">") { return false }
    if @scanner.eat("/>") { return true }
    if not has_space { fail @scanner.error("expected > or />") }
    name = read_name(edit @scanner)
    @scanner.expect_token("=")
    @scanner.skip_while(whitespace)
    value = @read_value()
    @attributes.get_or_insert(name, Values()).add(start, value)
  }
}

fn Parser.read_value(edit self) -> Text {
  start = @scanner.offset()

  // As in XML, a value can't hold a <, so a missing quote can't hide the elements after it.
  if read_quoted(edit @scanner) is some(written) and not written.has('<') {
    return attributes.read_value(written)
  }

  fail @scanner.error_at(start, "this quote isn't closed before the next < or the end")
}

fn Parser.read_closing_tag(edit self, innermost: OpenElement) {
  proved require not @outline.open.is_empty()

  start = @scanner.offset()
  @scanner.expect_token("</")
  name = read_name(edit @scanner)
  @scanner.expect_token(">")
  if name != innermost.name {
    fail @scanner.error_at(start, "expected </{innermost.name}>, but found </{name}>")
  }

  @outline.close(@scanner.offset())
}
