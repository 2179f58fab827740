import system { FakeDisk }
import ./markup
import ./model { Stroke, Tag }

const element_lists: List<ListName> = Tag.all.map(tag => element(tag.name))
const attribute_lists: List<ListName> = Tag.all.map(tag => ListName.attribute(tag.name))
const all_lists = element_lists + attribute_lists

with Fs, Disk, FileInfo, FileControl = FakeDisk.new()

fn element(name: Str) -> ListName { :element(:exact(name)) }

fn read_from(contents: [u8], directories: Directories, lists: [ListName]) -> Index {
  Fs.write_file("1.index", contents)
  read(io.open("1.index"), directories, lists)
}

test "an index reads back as it was written" (root: Tag, strokes: List<Stroke>) {
  index = markup.index(model.write_chapter(root, strokes).markup)
  file = encode(index)
  for elements in [element_lists, [:element(:wildcard)]] {
    lists = elements + attribute_lists + [:attribute("id")]
    expect read_from(file.contents, file.directories, lists) == index
  }
}

test "only the names that are asked for are read" {
  var file = encode(markup.index("<a j=''><b k=''/></a>"))
  file.contents[0] ^= 1  // This is in the block for a.
  file.contents[file.directories.elements.offset + file.directories.elements.size] ^= 1  // And j.
  lists: List<ListName> = [
    element("b"),
    element("x"),
    element("b"),
    :attribute("k"),
    :attribute("x"),
  ]
  part = read_from(file.contents, file.directories, lists)
  expect part.elements.keys() == ["b"] and part.attributes.keys() == ["k"]
}

test "a path with no attributes reads nothing past the elements" {
  index = markup.index("<a j=''><b k=''/></a>")
  file = encode(index)
  end = file.directories.elements.offset + file.directories.elements.size
  expect read_from(file.contents[..end], file.directories, [:element(:wildcard)]).elements
    == index.elements
}

test "any flipped bit, and any cut, is noticed" {
  file = encode(markup.index("<a a='1'><b b=''/><c><a a='2'/></c></a>"))
  for at in 0..file.contents.size {
    expect read_from(file.contents[..at], file.directories, all_lists) fails Damaged {}
    for bit in 0..8 {
      var flipped = copy file.contents
      flipped[at] ^= u8(1 << bit)
      expect read_from(flipped, file.directories, all_lists) fails Damaged {}
    }
  }
}

test "another generation's file is noticed" {
  wanted = encode(markup.index("<a><b c='1'/> </a>"))
  other = encode(markup.index(each("<a> <b c='1'/></a>", "<a><b c='2'/> </a>")))
  expect other.contents.size == wanted.contents.size
  expect read_from(other.contents, wanted.directories, all_lists) fails Damaged {}
}
