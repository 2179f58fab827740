// Builds a chapter's index from its tags, as they're read, and proves that the result is a tree.
import ./entries { Entries, Entry, is_in_document_order }
import ./tree { Elements, follows, is_element, is_tree }

// An element whose closing tag hasn't come yet. `position` is its place in its name's list.
pub data OpenElement { name: Str, start: Size, position: Size }

type Lists = Map<Text, List<Entry>>

// The elements so far. `reached` is where the latest tag ended.
pub type Outline {
  lists: Lists = Map(),
  pub readonly open: List<OpenElement> = [],
  pub readonly reached: ProofOnly<Size> = proof_only(0),
}
  claim every _, list in @lists { is_in_document_order(list) }
  claim starts_are_distinct(@lists)
  claim can_find_open(@lists, @open)
  claim every it: Entry {
    if is_listed(@lists, it) { it.start < it.end <= @reached }
  }
  claim @reached == 0 or any it: Entry { is_listed(@lists, it) and it.depth == 0 }
  claim nests_so_far(@lists, @open)
  claim has_parents_so_far(@lists, @open)

pub fn Outline.new() -> Outline {
  claim result.reached == 0 and result.open.is_empty()

  Outline {}
}

// An entry is added when its element opens, which keeps each list in document order. Its closing
// tag moves `end` later.
pub fn Outline.begin(edit self, name: Str, start: Size, end: Size, is_empty: Bool) {
  from name

  proved require @reached <= start < end
  proved require @reached == 0 or not @open.is_empty()
  claim @reached == end

  entry = Entry { start, end, depth: @open.size }
  prove every _, list in @lists {
    every it in list { is_listed(@lists, it) and it.start < start }
  }

  // The innermost open element is the new one's parent.
  spec parent = @open.last().map(it => @lists[it.name][it.position])
  prove if parent is some(it) {
    is_listed(@lists, it) and is_open(@open, it) and it.depth + 1 == entry.depth
  }

  position = add_entry(edit @lists, name, entry)
  if not is_empty { @open.push(OpenElement { name, start, position }) }
  @reached = proof_only(end)
}

// Closes the innermost open element.
pub fn Outline.close(edit self, end: Size) {
  proved require @reached <= end and not @open.is_empty()
  claim @reached == end

  innermost = @open.pop() else panic("an element is open")
  spec was = @lists
  move_end(edit @lists, innermost.name, innermost.position, end)

  // Each parent is still listed, though this one has a new end.
  prove every it: Entry {
    if is_listed(was, it) {
      is_listed(@lists, if it.start == innermost.start { Entry { ..it, end } } else { it })
    }
  }

  @reached = proof_only(end)
}

pub fn Outline.finish(take self) -> Elements {
  proved require @reached > 0 and @open.is_empty()
  claim is_tree(result)

  elements_of(take @lists)
}

fn add_entry(edit lists: Lists, name: Str, entry: Entry) -> Size {
  claim lists.get(name) is some(list)
    and list == (old lists.get(name) else []) + [entry]
    and result == list.size - 1
  claim every other: Text { other == name or lists.get(other) == (old lists).get(other) }
  claim every it: Entry {
    is_listed(lists, it) == (is_listed(old lists, it) or it == entry)
  }

  edit list = lists.get_or_insert(name, [])
  list.push(entry)
  list.size - 1
}

fn move_end(edit lists: Lists, name: Str, position: Size, end: Size) {
  proved require lists.get(name) is some(list)
    and position < list.size
    and is_in_document_order(list)
  proved require starts_are_distinct(lists)
  claim lists.get(name) is some(list)
    and list
      == (old lists)[name].with_item_at(position, Entry { ..(old lists)[name][position], end })
  claim every other: Text { other == name or lists.get(other) == (old lists).get(other) }
  claim every it: Entry {
    was = (old lists)[name][position]
    is_listed(lists, it)
      == if it.start == was.start { it == Entry { ..was, end } } else { is_listed(old lists, it) }
  }

  edit list = lists.get(name) else panic("an open element has an entry")
  list[position].end = end
}

fn elements_of(take lists: Lists) -> Elements {
  proved require every _, list in lists { is_in_document_order(list) }
  claim every it: Entry { is_element(result, it) == is_listed(old lists, it) }

  var elements = Elements()
  spec var count = 0  // A loop that takes a Map has no position for its invariants to name.
  for name, items in take lists {
    invariant every done, list in elements { (old lists).get(done) == list.items }
    invariant every i in 0..count { elements.has((old lists).entry_list()[i].key) }

    elements[name] = Entries(items)
    spec count += 1
  }

  elements
}

// The rest are the terms of Outline's claims.

spec fn is_listed(lists: Lists, entry: Entry) -> Bool {
  any _, list in lists { list.has(entry) }
}

spec fn is_open(open: [OpenElement], entry: Entry) -> Bool {
  entry.depth < open.size and open[entry.depth].start == entry.start
}

spec fn starts_are_distinct(lists: Lists) -> Bool {
  every name, list in lists {
    every other_name, other_list in lists {
      every it in list {
        every other in other_list { name == other_name or it.start != other.start }
      }
    }
  }
}

// Each open element's entry is where it says, and its depth is its place in the stack.
spec fn can_find_open(lists: Lists, open: [OpenElement]) -> Bool {
  every depth, it in open {
    lists.get(it.name) is some(list)
      and it.position < list.size
      and list[it.position].start == it.start
      and list[it.position].depth == depth
  }
}

// This is `is_tree`'s rule for two elements, but an open one will enclose all that has come since.
spec fn nests_so_far(lists: Lists, open: [OpenElement]) -> Bool {
  every earlier: Entry {
    every later: Entry {
      if is_listed(lists, earlier)
          and is_listed(lists, later)
          and earlier.start <= later.start
          and earlier != later {
        earlier.start < later.start
          and if is_open(open, earlier) {
            earlier.depth < later.depth
          } else {
            follows(earlier, later) and (earlier.end <= later.start or not is_open(open, later))
          }
      }
    }
  }
}

spec fn has_parents_so_far(lists: Lists, open: [OpenElement]) -> Bool {
  every inner: Entry {
    if is_listed(lists, inner) and inner.depth > 0 {
      any outer: Entry {
        is_listed(lists, outer)
          and outer.start < inner.start
          and outer.depth + 1 == inner.depth
          and (is_open(open, outer) or inner.end <= outer.end)
      }
    }
  }
}
