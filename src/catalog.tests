const block = Block { offset: 7, size: 9, checksum: 11 }

fn catalog_of(names: [ChapterName]) -> Catalog {
  var catalog = Catalog()
  for name in names { _ = catalog.put(name, 1, block) }
  catalog
}

test "chapters are in order of name, each with its latest generation" {
  chapters = catalog_of(["b", "a", "b", "B"]).in_order()
  expect chapters.map(((name, generation)) => "{name} {generation.number}") == ["B 4", "a 2", "b 3"]
}

test "a catalog reads back as it was written" (names: List<ChapterName>) {
  expect decode(catalog_of(names).encode()) == catalog_of(names)
}

test "any flipped bit, any cut and any addition is noticed" {
  contents = catalog_of(["one", "two"]).encode()
  expect decode(contents + [0]) is none
  for at in 0..contents.size {
    expect decode(contents[..at]) is none
    for bit in 0..8 {
      var flipped = copy contents
      flipped[at] ^= u8(1 << bit)
      expect decode(flipped) is none
    }
  }
}
