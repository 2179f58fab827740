// A slow and obvious model of a chapter, for tests. It's a tree with links to parents, and it calls
// nothing of the program's.
import random

// With so few names, elements of one name often nest.
pub type Tag = a | b | c

// A value as a chapter has it, and as a path asks for it. Some are written differently, but mean
// the same.
pub table Value | written: Str | meant: Str {
  blank         | ""           | ""
  letter        | "q"          | "q"
  reference     | "&#x71;"     | "q"
  brackets      | "/>]"        | "/>]"
  spaced        | "q "         | "q "
  broken        | "q\r\n"      | "q "
  escaped       | "&amp;#x71;" | "&#x71;"
}

// An attribute. Its names are the same few as the elements', so a tag often repeats one.
pub data Label { key: Tag, value: Value }

// One step in writing a chapter.
pub type Stroke = open(Tag, List<Label>) | empty(Tag, List<Label>) | close | text | comment

pub data Element {
  tag: Tag,
  labels: List<Label>,
  start: Size,
  end: Size,
  depth: Size,
  parent: Size?,
}

// `elements` are in the order that they were opened.
pub data Chapter { markup: Text = "", elements: List<Element> = [] }

// Writes the strokes inside one outermost element, and closes whatever they leave open.
pub fn write_chapter(root: Tag, strokes: [Stroke]) -> Chapter {
  var chapter = Chapter {}, open = List<Size>()
  chapter.begin(root, [], edit open)
  chapter.markup.add(">")
  for stroke in strokes {
    match stroke {
      :open(tag, labels) => {
        chapter.begin(tag, labels, edit open)
        chapter.markup.add(" id='/>'>")
      }
      :empty(tag, labels) => {
        chapter.begin(tag, labels, edit open)
        chapter.finish("/>", edit open)
      }
      :close => if open.size > 1 { chapter.close(edit open) }
      :text => chapter.markup.add("é > a\n")
      :comment => chapter.markup.add("<!-- <a> -->")
    }
  }

  while not open.is_empty() { chapter.close(edit open) }
  chapter
}

fn Chapter.begin(edit self, tag: Tag, labels: [Label], edit open: List<Size>) {
  @elements.push(Element {
    tag,
    labels,
    start: @markup.size,
    end: 0,
    depth: open.size,
    parent: open.last(),
  })

  open.push(@elements.size - 1)
  @markup.add("<{tag.name}")
  for label in labels { @markup.add(" {label.key.name}='{label.value.written}'") }
}

fn Chapter.close(edit self, edit open: List<Size>) {
  @finish("</{@elements[open[open.size - 1]].tag.name}>", edit open)
}

fn Chapter.finish(edit self, ending: Str, edit open: List<Size>) {
  @markup.add(ending)
  @elements[open.pop() else panic("an element is open")].end = @markup.size
}

// One step of a path: `/tag` if `is_child`, and otherwise `//tag`. If it `is_wild`, it has `*`
// in place of the tag. Its checks follow in brackets.
pub data Hop { is_child: Bool, tag: Tag, is_wild: Bool = false, checks: List<Check> = [] }

pub type Check = labeled(Tag, Value?) | contains(Route) | opposite(Check)

// Longer paths would seldom match anything.
pub type Route = List<Hop> where 1 <= it.size <= 4

// Returns a path with only names, and no `*` or conditions.
pub fn plain(route: Route) -> Route {
  route.map(hop => Hop { is_child: hop.is_child, tag: hop.tag })
}

pub fn write_route(route: Route) -> Text {
  var text = ""
  for hop in route {
    text.add(if hop.is_child { "/" } else { "//" })
    text.add(if hop.is_wild { "*" } else { hop.tag.name })
    for check in hop.checks { text.add("[{write_check(check)}]") }
  }

  text
}

pub fn write_check(check: Check) -> Text {
  match check {
    :labeled(key, none) => "@{key.name}"
    :labeled(key, some(value)) => "@{key.name}=\"{value.meant}\""
    :contains(route) => {
      path = write_route(route)
      if route[0].is_child { path[1..] } else { ".{path}" }
    }
    :opposite(inner) => "not({write_check(inner)})"
  }
}

// Finds the matches by following links to parents, with no use of spans or depths.
pub fn Chapter.find(self, route: Route) -> List<Element> {
  @elements.filter(element => @is_at_end_of(route, element))
}

fn Chapter.is_at_end_of(self, hops: [Hop], element: Element) -> Bool {
  hop = hops[hops.size - 1]
  if not @suits(hop, element) { return false }
  if hops.size == 1 { return not hop.is_child or element.parent is none }

  var above = element.parent
  while above is some(position) {
    if @is_at_end_of(hops[..hops.size - 1], @elements[position]) { return true }
    if hop.is_child { return false }
    above = @elements[position].parent
  }

  false
}

fn Chapter.suits(self, hop: Hop, element: Element) -> Bool {
  (hop.is_wild or hop.tag == element.tag) and hop.checks.all(check => @passes(check, element))
}

fn Chapter.passes(self, check: Check, element: Element) -> Bool {
  match check {
    :labeled(key, wanted) => {
      label = element.labels.first_where(it => it.key == key) else return false
      wanted is not some(value) or value.meant == label.value.meant
    }
    :contains(route) => @has_inside(route, element)
    :opposite(inner) => not @passes(inner, element)
  }
}

// What `--show` prints for an element. No Value means a tab or a line break.
pub fn Element.shown(self, key: Tag) -> Text {
  label = @labels.first_where(it => it.key == key) else return ""
  label.value.meant
}

fn Chapter.has_inside(self, hops: [Hop], element: Element) -> Bool {
  hop = hops.first() else return true
  for child in @elements {
    if not (child.parent is some(position) and @elements[position] == element) { continue }
    if @suits(hop, child) and @has_inside(hops[1..], child) { return true }
    if not hop.is_child and @has_inside(hops, child) { return true }
  }

  false
}

// Generated chapters are seldom deep, and generated conditions are seldom met. These are.
pub fn draw_chapter(edit rng: random.Rng) -> Chapter {
  var strokes = List<Stroke>()
  for _ in 0..40 {
    tag = Tag.all[rng.below(3)]
    labels = List.filled_by(rng.below(5), _ => draw_label(edit rng))
    strokes.push(match rng.below(5) {
      0 | 1 => :open(tag, labels)
      2 => :empty(tag, labels)
      else => :close
    })
  }

  write_chapter(:a, strokes)
}

fn draw_label(edit rng: random.Rng) -> Label {
  Label { key: Tag.all[rng.below(3)], value: Value.all[rng.below(Value.all.size)] }
}

pub fn draw_route(edit rng: random.Rng, nesting: Int) -> Route {
  var hops = List<Hop>()
  for _ in 0..=rng.below(1 + rng.below(4)) {
    var hop = Hop {
      is_child: rng.below(3) == 0,
      tag: Tag.all[rng.below(3)],
      is_wild: rng.below(4) == 0,
    }

    while nesting > 0 and rng.below(3) == 0 { hop.checks.push(draw_check(edit rng, nesting - 1)) }
    hops.push(hop)
  }

  hops
}

pub fn draw_check(edit rng: random.Rng, nesting: Int) -> Check {
  label = draw_label(edit rng)
  match rng.below(8) {
    0 | 1 => :opposite(draw_check(edit rng, nesting))
    2 => :labeled(label.key, none)
    3 => :labeled(label.key, label.value)
    else => :contains(draw_route(edit rng, nesting))
  }
}

// Digits, the bytes on either side of them, and one that's never in UTF-8.
pub table Symbol | byte: u8 {
  zero           | '0'
  one            | '1'
  nine           | '9'
  slash          | '/'
  colon          | ':'
  stray          | 0xff
}

// Two of these together still have no number that's too large for an Int.
pub type Spelling = List<Symbol> where 1 <= it.size <= 6

pub fn write_name(spelling: Spelling) -> List<u8> { spelling.map(symbol => symbol.byte) }

// Returns what to sort a chapter's name by: its pieces, and then its bytes. A number is the piece
// ('0', its value), since any digit compares in the same way with a byte that isn't one.
pub fn place_of(name: [u8]) -> (List<(u8, Int)>, List<u8>) {
  var pieces = List<(u8, Int)>()
  for at, byte in name {
    if not byte.is_digit() {
      pieces.push((byte, 0))
      continue
    }

    if at == 0 or not name[at - 1].is_digit() { pieces.push(('0', 0)) }
    edit number = pieces[pieces.size - 1]
    number.1 = number.1 * 10 + Int(byte - '0')
  }

  (pieces, copy name)
}
