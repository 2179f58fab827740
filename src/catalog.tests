import system { decode_file_name }
import ./model { Spelling }

const block = Block { offset: 7, size: 9, checksum: 11 }

fn catalog_of(names: [ChapterName]) -> Catalog {
  var catalog = Catalog()
  for name in names {
    _ = catalog.put(name, 1, Directories { elements: block, attributes: block })
  }

  catalog
}

test "chapters are in order of name, each with its latest generation" {
  chapters = catalog_of(["b", "a", "b", "B"]).in_order()
  expect chapters.map(((name, generation)) => "{name} {generation.number}") == ["B 4", "a 2", "b 3"]
}

test "whatever order chapters were put in, each comes once, in the model's order" (
  spellings: List<Spelling>,
) {
  names = spellings.map(spelling => model.write_name(spelling))
  chapters = catalog_of(names.map(name => ChapterName(decode_file_name(name)))).in_order()
  expect chapters.map(chapter => raw_name_bytes(chapter.0))
    == Set.of(names).keys().sorted_by(name => model.place_of(name))
}

test "a name that isn't UTF-8 goes by its own bytes, and not by their escapes" {
  names: List<List<u8>> = [[0x80], copy "é".bytes, [0xe9, '2'], [0xe9, '1', '0'], copy "한".bytes]
  chapters =
    catalog_of(names.reversed().map(name => ChapterName(decode_file_name(name)))).in_order()
  expect chapters.map(chapter => raw_name_bytes(chapter.0)) == names
}

test "a catalog reads back as it was written" (names: List<ChapterName>) {
  expect Catalog.decode(catalog_of(names).encode()) == catalog_of(names)
}

test "any flipped bit, any cut and any addition is noticed" {
  contents = catalog_of(["one", "two"]).encode()
  expect Catalog.decode(contents + [0]) is none
  for at in 0..contents.size {
    expect Catalog.decode(contents[..at]) is none
    for bit in 0..8 {
      var flipped = copy contents
      flipped[at] ^= u8(1 << bit)
      expect Catalog.decode(flipped) is none
    }
  }
}
