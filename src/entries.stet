// Where elements are in a chapter, and the structural joins between sorted lists of them.
import bytes { Bytes }

// One element's place. `start` is the offset of its first byte and `end` is just past its last.
// `depth` is the number of elements around it.
pub data Entry { start: Size, end: Size, depth: Size }

// Entries in document order. No two start at the same place, so none appears twice.
pub type Entries { pub readonly items: List<Entry> = [] }
  claim is_in_document_order(@items)

pub Entries is Bytes { is_saved = true }

pub spec fn is_in_document_order(items: [Entry]) -> Bool {
  every i in 1..items.size { items[i - 1].start < items[i].start }
}

pub spec fn is_ancestor(outer: Entry, inner: Entry) -> Bool {
  outer.start < inner.start and inner.end <= outer.end
}

pub spec fn is_parent(outer: Entry, inner: Entry) -> Bool {
  is_ancestor(outer, inner) and outer.depth + 1 == inner.depth
}

pub fn Entries.new(take items: List<Entry> = []) -> Entries {
  require every i in 1..items.size { items[i - 1].start < items[i].start }
  claim result.items == old items

  Entries { items }
}

pub fn Entries.outermost(self) -> Entries {
  claim result.items == @items.filter(it => it.depth == 0)

  Entries(@items.filter(it => it.depth == 0))
}

// Returns the entries that have an ancestor in `outer`, in one pass over both lists.
//
// Of the outer entries that start before a candidate, only the one that reaches furthest matters.
// Each candidate is decided once, so it comes out once however many ancestors it has.
pub fn Entries.descendants_of(self, outer: Entries) -> Entries {
  claim result.items == @items.filter(inner => outer.items.any(it => is_ancestor(it, inner)))

  proof later_entries_start_later(outer.items)
  var found = List<Entry>(), passed = 0, furthest_end = -1
  for at, inner in @items {
    invariant at == @items.size or every done in found { done.start < @items[at].start }
    invariant is_furthest_end(furthest_end, outer.items[..passed])

    while passed < outer.items.size and outer.items[passed].start < inner.start {
      invariant passed == 0 or outer.items[passed - 1].start < inner.start

      furthest_end = max(furthest_end, outer.items[passed].end)
      passed += 1
    }

    if inner.end <= furthest_end { found.push(inner) }
  }

  Entries { items: found }
}

// Returns the entries that have a parent in `outer`. This is the same pass as `descendants_of`, but
// it keeps the furthest end for each depth.
pub fn Entries.children_of(self, outer: Entries) -> Entries {
  claim result.items == @items.filter(inner => outer.items.any(it => is_parent(it, inner)))

  proof later_entries_start_later(outer.items)
  var found = List<Entry>(), passed = 0, furthest_ends = Map<Int, Size>()
  for at, inner in @items {
    invariant at == @items.size or every done in found { done.start < @items[at].start }
    invariant passed == 0 or at == @items.size or outer.items[passed - 1].start < @items[at].start
    invariant are_furthest_ends(furthest_ends, outer.items[..passed])

    while passed < outer.items.size and outer.items[passed].start < inner.start {
      invariant passed == 0 or outer.items[passed - 1].start < inner.start
      invariant are_furthest_ends(furthest_ends, outer.items[..passed])

      next = outer.items[passed]
      edit furthest_end = furthest_ends.get_or_insert(next.depth, next.end)
      furthest_end = max(furthest_end, next.end)
      passed += 1
    }

    has_parent = furthest_ends.get(inner.depth - 1) is some(end) and inner.end <= end
    prove has_parent == outer.items.any(it => is_parent(it, inner))
    if has_parent { found.push(inner) }
  }

  Entries { items: found }
}

// Says, for each entry, whether it has a descendant in `inner`. This is `descendants_of` in a
// mirror: of the inner entries that start after a candidate, only the one that ends first matters.
pub fn Entries.have_descendant_in(self, inner: Entries) -> List<Bool> {
  claim result.size == @items.size
  claim every at, outer in @items { result[at] == inner.items.any(it => is_ancestor(outer, it)) }

  var verdicts = List.filled(@items.size, false), left = inner.items.size, nearest_end: Size? = none
  for at, outer in reverse @items {
    invariant is_nearest_end(nearest_end, inner.items[left..])

    while left > 0 and inner.items[left - 1].start > outer.start {
      invariant left == inner.items.size or inner.items[left].start > outer.start

      left -= 1
      next = inner.items[left]
      nearest_end = min(nearest_end else next.end, next.end)
    }

    verdicts[at] = nearest_end is some(end) and end <= outer.end
  }

  verdicts
}

// Says, for each entry, whether it has a child in `inner`, by keeping the nearest end for each
// depth.
pub fn Entries.have_child_in(self, inner: Entries) -> List<Bool> {
  claim result.size == @items.size
  claim every at, outer in @items { result[at] == inner.items.any(it => is_parent(outer, it)) }

  proof later_entries_start_later(inner.items)
  var verdicts = List.filled(@items.size, false), left = inner.items.size
  var nearest_ends = Map<Int, Size>()
  for at, outer in reverse @items {
    invariant every i in at..@items.size {
      verdicts[i] == inner.items.any(it => is_parent(@items[i], it))
    }

    invariant left == inner.items.size or at == 0 or inner.items[left].start > @items[at - 1].start
    invariant are_nearest_ends(nearest_ends, inner.items[left..])

    while left > 0 and inner.items[left - 1].start > outer.start {
      invariant left == inner.items.size or inner.items[left].start > outer.start
      invariant are_nearest_ends(nearest_ends, inner.items[left..])

      left -= 1
      next = inner.items[left]
      edit nearest_end = nearest_ends.get_or_insert(next.depth, next.end)
      nearest_end = min(nearest_end, next.end)
    }

    verdicts[at] = nearest_ends.get(outer.depth + 1) is some(end) and end <= outer.end
  }

  verdicts
}

// Returns the entries whose verdicts are true.
pub fn Entries.chosen_by(self, verdicts: [Bool]) -> Entries {
  require verdicts.size == @items.size
  claim every it: Entry {
    result.items.has(it) == any at, item in @items { item == it and verdicts[at] }
  }

  var found = List<Entry>()
  for at, it in @items {
    if verdicts[at] { found.push(it) }
  }

  Entries { items: found }
}

spec fn is_furthest_end(end: Int, items: [Entry]) -> Bool {
  (every it in items { it.end <= end }) and (end == -1 or any it in items { it.end == end })
}

spec fn are_furthest_ends(ends: Map<Int, Size>, items: [Entry]) -> Bool {
  (every it in items { ends.get(it.depth) is some(end) and it.end <= end })
    and every depth, end in ends {
      any it in items { it.depth == depth and it.end == end }
    }
}

spec fn is_nearest_end(nearest: Size?, items: [Entry]) -> Bool {
  end = nearest else return items.is_empty()
  (every it in items { end <= it.end }) and any it in items { it.end == end }
}

spec fn are_nearest_ends(ends: Map<Int, Size>, items: [Entry]) -> Bool {
  (every it in items { ends.get(it.depth) is some(end) and end <= it.end })
    and every depth, end in ends {
      any it in items { it.depth == depth and it.end == end }
    }
}

pub proof fn later_entries_start_later(items: [Entry]) {
  require is_in_document_order(items)
  claim every later in 0..items.size {
    every earlier in 0..later { items[earlier].start < items[later].start }
  }
}
