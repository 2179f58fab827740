// A slow and obvious model of a chapter, for tests. It's a tree with links to parents, and it calls
// nothing of the program's.

// With so few names, elements of one name often nest.
pub type Tag = a | b | c

// One step in writing a chapter.
pub type Stroke = open(Tag) | empty(Tag) | close | text | comment

pub data Element { tag: Tag, start: Size, end: Size, depth: Size, parent: Size? }

// `elements` are in the order that they were opened.
pub data Chapter { markup: Text = "", elements: List<Element> = [] }

// Writes the strokes inside one outermost element, and closes whatever they leave open.
pub fn write_chapter(root: Tag, strokes: [Stroke]) -> Chapter {
  var chapter = Chapter {}, open = List<Size>()
  chapter.begin(root, edit open)
  chapter.markup.add(">")
  for stroke in strokes {
    match stroke {
      :open(tag) => {
        chapter.begin(tag, edit open)
        chapter.markup.add(" id='/>'>")
      }
      :empty(tag) => {
        chapter.begin(tag, edit open)
        chapter.finish("/>", edit open)
      }
      :close => if open.size > 1 { chapter.close(edit open) }
      :text => chapter.markup.add("é > a\n")
      :comment => chapter.markup.add("<!-- <a> -->")
    }
  }

  while not open.is_empty() { chapter.close(edit open) }
  chapter
}

fn Chapter.begin(edit self, tag: Tag, edit open: List<Size>) {
  @elements.push(Element {
    tag,
    start: @markup.size,
    end: 0,
    depth: open.size,
    parent: open.last(),
  })

  open.push(@elements.size - 1)
  @markup.add("<{tag.name}")
}

fn Chapter.close(edit self, edit open: List<Size>) {
  @finish("</{@elements[open[open.size - 1]].tag.name}>", edit open)
}

fn Chapter.finish(edit self, ending: Str, edit open: List<Size>) {
  @markup.add(ending)
  @elements[open.pop() else panic("an element is open")].end = @markup.size
}

// One step of a path: `/tag` if `is_child`, and otherwise `//tag`.
pub data Hop { is_child: Bool, tag: Tag }

// Longer paths would seldom match anything.
pub type Route = List<Hop> where 1 <= it.size <= 4

pub fn write_route(route: Route) -> Text {
  route.map(hop => if hop.is_child { "/{hop.tag.name}" } else { "//{hop.tag.name}" }).join("")
}

// Finds the matches by following links to parents, with no use of spans or depths.
pub fn Chapter.find(self, route: Route) -> List<Element> {
  @elements.filter(element => @is_at_end_of(route, element))
}

fn Chapter.is_at_end_of(self, hops: [Hop], element: Element) -> Bool {
  hop = hops[hops.size - 1]
  if hop.tag != element.tag { return false }
  if hops.size == 1 { return not hop.is_child or element.parent is none }

  var above = element.parent
  while above is some(position) {
    if @is_at_end_of(hops[..hops.size - 1], @elements[position]) { return true }
    if hop.is_child { return false }
    above = @elements[position].parent
  }

  false
}

// Digits, the bytes on either side of them, and one that's never in UTF-8.
pub table Symbol | byte: u8 {
  zero           | '0'
  one            | '1'
  nine           | '9'
  slash          | '/'
  colon          | ':'
  stray          | 0xff
}

// Two of these together still have no number that's too large for an Int.
pub type Spelling = List<Symbol> where 1 <= it.size <= 6

pub fn write_name(spelling: Spelling) -> List<u8> { spelling.map(symbol => symbol.byte) }

// Returns what to sort a chapter's name by: its pieces, and then its bytes. A number is the piece
// ('0', its value), since any digit compares in the same way with a byte that isn't one.
pub fn place_of(name: [u8]) -> (List<(u8, Int)>, List<u8>) {
  var pieces = List<(u8, Int)>()
  for at, byte in name {
    if not byte.is_digit() {
      pieces.push((byte, 0))
      continue
    }

    if at == 0 or not name[at - 1].is_digit() { pieces.push(('0', 0)) }
    edit number = pieces[pieces.size - 1]
    number.1 = number.1 * 10 + Int(byte - '0')
  }

  (pieces, copy name)
}
