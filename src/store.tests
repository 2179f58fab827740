// The claims say which BookFile is saved, removed or read, and how its path ends. They don't give
// the start of that path, or the spelling of the names, which existing books depend on.
test "each generation has a file of its own, and none of them is the catalog" (number: Int) {
  index = BookFile.index(number)
  expect index.path_in("book").display() == "book/{number}.index"
  expect index.name() == "{number}.index"
  expect BookFile.catalog.path_in("book").display() == "book/catalog"
  expect BookFile.catalog.name() == "catalog"
}

test "neither the catalog nor an index is taken for an unfinished save" (number: Int) {
  for file in [BookFile.index(number), :catalog] { expect not is_unfinished_save(file.name()) }
}

test "a book is only new if it has neither a catalog nor an index" {
  expect CatalogFile.absent([]).to_catalog("catalog") is none
  expect CatalogFile.absent(["notes", "01.index"]).to_catalog("catalog") is none
  expect CatalogFile.present(Catalog().encode()).to_catalog("catalog") == Catalog()
  for found in [CatalogFile.absent(["notes", "1.index"]), :present([])] {
    expect found.to_catalog("catalog") fails Problem.damaged("catalog")
  }
}
