fn entries_at(places: [(Size, Size, Size)]) -> Entries {
  Entries(places.map(((start, end, depth)) => Entry { start, end, depth }))
}

test "a note inside two nested sections comes out once" {
  sections = entries_at([(0, 100, 0), (10, 50, 1)])
  notes = entries_at([(20, 30, 2), (60, 70, 1), (100, 110, 0)])
  expect notes.descendants_of(sections) == entries_at([(20, 30, 2), (60, 70, 1)])
}

test "an element is not its own ancestor or parent" {
  sections = entries_at([(0, 100, 0), (10, 50, 1), (20, 30, 3)])
  expect sections.descendants_of(sections) == entries_at([(10, 50, 1), (20, 30, 3)])
  expect sections.children_of(sections) == entries_at([(10, 50, 1)])
}

test "an outer section is still a parent after an inner one has closed" {
  sections = entries_at([(0, 100, 0), (10, 50, 1)])
  notes = entries_at([(20, 30, 2), (60, 70, 1), (80, 90, 2)])
  expect notes.children_of(sections) == entries_at([(20, 30, 2), (60, 70, 1)])
}

test "a join with an empty list is empty" {
  notes = entries_at([(0, 10, 0)])
  expect notes.descendants_of(Entries()) == Entries() and notes.children_of(Entries()) == Entries()
  expect Entries().descendants_of(notes) == Entries() and Entries().children_of(notes) == Entries()
}

test "a section has the notes that are inside it, and is the parent of those one level down" {
  sections = entries_at([(0, 100, 0), (10, 50, 1), (50, 60, 1), (70, 95, 1)])
  notes = entries_at([(20, 30, 2), (60, 70, 1), (80, 90, 3)])
  expect sections.have_descendant_in(notes) == [true, true, false, true]
  expect sections.have_child_in(notes) == [true, true, false, false]
}

test "an element is not its own descendant or child" {
  sections = entries_at([(0, 100, 0), (10, 50, 1), (20, 30, 3)])
  expect sections.have_descendant_in(sections) == [true, true, false]
  expect sections.have_child_in(sections) == [true, false, false]
  expect sections.have_descendant_in(Entries()) == [false, false, false]
  expect sections.chosen_by([true, false, true]) == entries_at([(0, 100, 0), (20, 30, 3)])
}
