// The claims say which of these paths each save and removal is given. A proof can't see a path's
// text, so that they name different files is tested here.
test "each generation has a file of its own, and none of them is the catalog" (number: Int) {
  expect index_path("book", number).display() == "book/{number}.index"
  expect catalog_path("book").display() == "book/catalog" and catalog_name == "catalog"
}

test "neither the catalog nor an index is taken for an unfinished save" (number: Int) {
  expect not is_unfinished_save(index_name(number)) and not is_unfinished_save(catalog_name)
}
