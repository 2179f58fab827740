// A chapter's index, and what it takes for its spans and depths to describe a tree.
import ./attributes { Attributes, Values }
import ./entries { Entries, Entry, is_ancestor, is_parent }

pub data Index { elements: Elements, attributes: Attributes }

// Each element name's entries.
pub type Elements = Map<Text, Entries>

// What a step of a path calls its elements. The wildcard, `*`, stands for any name.
pub type Name = exact(Text) | wildcard

// Which of an index's lists a path needs, for a step or for a condition on an attribute.
pub type ListName = element(Name) | attribute(Text)

const no_values = Values()

// Returns an attribute's list, which is empty if no element has that attribute.
pub fn Index.values(self, name: Str) -> read Values { @attributes.get(name) else no_values }

// Merges the lists of all the names. The index has no such list, as it would double each file's
// size.
pub fn all_entries(elements: Elements) -> Entries {
  claim every it: Entry { result.items.has(it) == is_element(elements, it) }

  var items = List<Entry>()
  for _, list in elements { items.extend(list.items) }
  items.sort_by_int(it => it.start)
  Entries(items)
}

pub spec fn has_name(elements: Elements, entry: Entry, name: Name) -> Bool {
  match name {
    :exact(text) => elements.get(text) is some(list) and list.items.has(entry)
    :wildcard => is_element(elements, entry)
  }
}

// The element has this attribute, and if a value is `wanted`, has just that one.
pub spec fn has_attribute(by_name: Attributes, entry: Entry, name: Text, wanted: Text?) -> Bool {
  by_name.get(name) is some(values) and values.is_on(entry, wanted)
}

// Part of an index is as good as the whole, for this list.
pub spec fn agree_on(list: ListName, part: Index, whole: Index) -> Bool {
  match list {
    :element(name) => every it: Entry {
      has_name(part.elements, it, name) == has_name(whole.elements, it, name)
    }
    :attribute(name) => part.attributes.get(name) == whole.attributes.get(name)
  }
}

pub spec fn is_element(elements: Elements, entry: Entry) -> Bool {
  any _, list in elements { list.items.has(entry) }
}

// The first element has depth 0. Every other has a parent, and no two spans partly overlap.
pub spec fn is_tree(elements: Elements) -> Bool {
  has_root = any root: Entry { is_element(elements, root) and root.depth == 0 }
  has_root and every it: Entry {
    if is_element(elements, it) { fits_in(elements, it) }
  }
}

spec fn fits_in(elements: Elements, it: Entry) -> Bool {
  has_parent = any outer: Entry { is_element(elements, outer) and is_parent(outer, it) }
  follows_all = every other: Entry {
    if is_element(elements, other) and other.start <= it.start { other == it or follows(other, it) }
  }

  it.start < it.end and (it.depth == 0 or has_parent) and follows_all
}

// An element comes either after the end of an earlier one, or inside it and deeper.
pub spec fn follows(earlier: Entry, later: Entry) -> Bool {
  is_inside = is_ancestor(earlier, later) and earlier.depth < later.depth
  later.depth > 0 and (earlier.end <= later.start or is_inside)
}

// The joins go by depths. To an editor, a parent is the nearest element around another, and the
// outermost element is the one with none around it. In a tree, those are the same.
pub proof fn parent_is_nearest_ancestor(elements: Elements, outer: Entry, inner: Entry) {
  require is_tree(elements) and is_element(elements, outer) and is_element(elements, inner)
  claim is_parent(outer, inner)
    == (is_ancestor(outer, inner) and not any between: Entry {
      is_element(elements, between) and is_ancestor(outer, between) and is_ancestor(between, inner)
    })
}

pub proof fn depth_0_is_around_all_others(elements: Elements, root: Entry, other: Entry) {
  require is_tree(elements) and is_element(elements, root) and is_element(elements, other)
  require root.depth == 0 and other != root
  claim is_ancestor(root, other) and other.depth > 0
  decreases other.depth

  prove every parent: Entry {
    if is_element(elements, parent) and is_parent(parent, other) and parent != root {
      is_ancestor(root, parent)
    }
  } by {
    depth_0_is_around_all_others(elements, root, parent)
  }
}
