import system { FakeDisk }
import ./markup
import ./model { Stroke, Tag }

const all_names: List<Name> = [:exact("a"), :exact("b"), :exact("c")]

with Fs, Disk, FileInfo, FileControl = FakeDisk.new()

fn read_from(contents: [u8], directory: Block, names: [Name]) -> Elements {
  Fs.write_file("1.index", contents)
  read(io.open("1.index"), directory, names)
}

test "an index reads back as it was written" (root: Tag, strokes: List<Stroke>) {
  index = markup.index(model.write_chapter(root, strokes).markup).elements
  file = encode(index)
  expect read_from(file.contents, file.directory, all_names) == index
  expect read_from(file.contents, file.directory, [:wildcard]) == index
}

test "only the names that are asked for are read" {
  var file = encode(markup.index("<a><b/></a>").elements)
  file.contents[0] ^= 1  // This is in the block for a.
  expect read_from(file.contents, file.directory, [:exact("b"), :exact("x"), :exact("b")]).keys()
    == ["b"]
}

test "any flipped bit, and any cut, is noticed" {
  file = encode(markup.index("<a><b/><c><a/></c></a>").elements)
  for at in 0..file.contents.size {
    expect read_from(file.contents[..at], file.directory, all_names) fails Damaged {}
    for bit in 0..8 {
      var flipped = copy file.contents
      flipped[at] ^= u8(1 << bit)
      expect read_from(flipped, file.directory, all_names) fails Damaged {}
    }
  }
}

test "another generation's file is noticed" {
  wanted = encode(markup.index("<a><b/> </a>").elements)
  other = encode(markup.index("<a> <b/></a>").elements)
  expect other.contents.size == wanted.contents.size
  expect read_from(other.contents, wanted.directory, all_names) fails Damaged {}
}
