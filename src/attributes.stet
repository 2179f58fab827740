// A chapter's attributes: how a value is read, and a sorted list of the values for each name.
import bytes { Bytes }
import scan
import ./entries { Entries, Entry }

// One attribute of the element that begins at `start`.
pub data Attribute { start: Size, value: Text }

// The attributes of one name, in document order. No element has two.
pub type Values { pub readonly items: List<Attribute> = [] }
  claim every i in 1..@items.size { @items[i - 1].start < @items[i].start }

pub Values is Bytes { is_saved = true }

// Each attribute name's values.
pub type Attributes = Map<Text, Values>

// The element has this attribute, and if a value is `wanted`, has just that one.
pub spec fn Values.is_on(self, element: Entry, wanted: Text?) -> Bool {
  any it in @items {
    it.start == element.start and (wanted is none or wanted == it.value)
  }
}

// This is the element's value of the attribute, or is none and the element hasn't got one.
pub spec fn Values.is_own(self, value: Text?, element: Entry) -> Bool {
  if value is none { not @is_on(element, none) } else { @is_on(element, value) }
}

pub fn Values.new() -> Values { Values {} }

// Adds an attribute of the latest element. If its tag repeats the name, the first counts.
pub fn Values.add(edit self, start: Size, take value: Text) {
  require @items.is_empty() or @items[@items.size - 1].start <= start
  claim @items
    == if (old @items).any(it => it.start == start) {
      old @items
    } else {
      old @items + [Attribute { start, value: old value }]
    }

  if @items.last()?.start != start { @items.push(Attribute { start, value }) }
}

// Says whether the attribute is on each element.
pub fn Values.are_on(self, elements: Entries, wanted: Text?) -> List<Bool> {
  claim result.size == elements.items.size
  claim every at, element in elements.items { result[at] == @is_on(element, wanted) }

  @map_own(elements, own => own is some(value) and (wanted is none or wanted == value))
}

// Returns each element's own value. It's none if the element has none.
pub fn Values.of_each(self, elements: Entries) -> List<Text?> {
  claim result.size == elements.items.size
  claim every at, element in elements.items { @is_own(result[at], element) }

  @map_own(elements, own => own)
}

// Applies `f` to each element's own value, in one pass over both lists. The values are only lent,
// so a condition copies none of them.
fn Values.map_own<T>(self, elements: Entries, f: fn(Str?) -> T) -> List<T> {
  claim result.size == elements.items.size
  claim every at, element in elements.items {
    if @items.any(it => it.start == element.start) {
      every it in @items { it.start != element.start or result[at] == f(it.value) }
    } else {
      result[at] == f(none)
    }
  }

  // The starts rise all through the list, which is why one pass finds every element's value.
  prove every later in 0..@items.size {
    every earlier in 0..later { @items[earlier].start < @items[later].start }
  }

  var results = List<T>(), passed = 0
  for at, element in elements.items {
    invariant passed == 0
      or at == elements.items.size
      or @items[passed - 1].start < elements.items[at].start

    while passed < @items.size and @items[passed].start < element.start { passed += 1 }

    results.push(
      if @items.get(passed) is some(it) and it.start == element.start {
        f(it.value)
      } else {
        f(none)
      }
    )
  }

  results
}

table Entity | reference: Str | character: Char {
  amp        | "&amp;"        | '&'
  lt         | "&lt;"         | '<'
  gt         | "&gt;"         | '>'
  quot       | "&quot;"       | '"'
  apos       | "&apos;"       | '\''
}

const special = ascii_set("&\t\r\n")
const decimal_digits = ascii_set("0123456789")
const hex_digits = ascii_set("0123456789abcdefABCDEF")

// Returns the value that's meant by the text between an attribute's quotes.
pub fn read_value(written: Str) -> Text {
  var scanner = scan.new(written)
  var value: Text = scanner.eat_until_one_of(special)
  while not scanner.is_at_end() {
    if scanner.eat("\r\n") or scanner.eat("\r") or scanner.eat("\n") or scanner.eat("\t") {
      value.push(' ')
    } else if reference_at(scanner.rest) is some((character, text)) {
      value.push_char(character)
      _ = scanner.eat(text)
    } else if scanner.eat("&") {
      value.push('&')
    }

    value.add(scanner.eat_until_one_of(special))
  }

  value
}

// If the text starts with a reference that has a character, returns that and the reference.
fn reference_at(text: Str) -> (Char, Str)? {
  for entity in Entity.all {
    if text.starts_with(entity.reference) { return (entity.character, entity.reference) }
  }

  var scanner = scan.new(text)
  if not scanner.eat("&#") { return none }
  number = try if scanner.eat("x") {
    scanner.eat_while(hex_digits).parse_digits(16)
  } else {
    scanner.eat_while(decimal_digits).parse_digits(10)
  }

  if number == 0 or not scanner.eat(";") { return none }

  // No surrogate is a Char, nor anything past U+10FFFF.
  character = try Char.of(try u32.of(number))
  (character, scanner.text_since(0))
}
