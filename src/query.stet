// Path queries, such as `section//table/note`, and how they're answered from an index.
import scan
import ./entries { Entries, Entry, is_ancestor, is_parent }
import ./markup
import ./tree { Index }

// How a step's element is related to the one before it. For the first step, that's the chapter.
pub type Axis = child | descendant

pub data Step { axis: Axis, name: Text }
pub type Query = List<Step> where it.size > 0

pub fn parse(text: Str) -> Query fails scan.ParseError {
  var scanner = scan.new(text), steps = List<Step>()
  loop {
    axis: Axis = if scanner.eat("//") {
      :descendant
    } else if scanner.eat("/") {
      :child
    } else if steps.is_empty() {
      :descendant
    } else {
      fail scanner.error("expected / or //")
    }

    steps.push(Step { axis, name: markup.read_name(edit scanner) })
    if scanner.is_at_end() { return steps }
  }
}

// Returns the elements at the end of the path, by one join for each step after the first. `index`
// only needs the names that the path has.
pub fn answer(steps: Query, index: Index) -> Entries {
  claim result.items == matches(steps, index)

  var found = first_step(steps[0], index)
  for at in 1..steps.size {
    // The prover doesn't need this, but it's why joining from left to right gives the answer.
    invariant found.items == matches(steps[..at], index)

    found = next_step(found, steps[at], index)
  }

  found
}

fn first_step(step: Step, index: Index) -> Entries {
  claim result.items == matches([step], index)

  candidates = index.get(step.name) else return Entries()
  match step.axis {
    :child => candidates.outermost()
    :descendant => candidates
  }
}

fn next_step(outer: Entries, step: Step, index: Index) -> Entries {
  claim result.items
    == named(step.name, index).filter(inner => is_reached(inner, step.axis, outer.items))

  candidates = index.get(step.name) else return Entries()
  match step.axis {
    :child => candidates.children_of(outer)
    :descendant => candidates.descendants_of(outer)
  }
}

// What a path means: the elements with its last name that have a parent or an ancestor among the
// matches of the path before that name.
pub spec fn matches(steps: [Step], index: Index) -> [Entry] {
  last = steps.last() else return []
  candidates = named(last.name, index)
  if steps.size == 1 {
    return if last.axis == :child { candidates.filter(it => it.depth == 0) } else { candidates }
  }

  outer = matches(steps[..steps.size - 1], index)
  candidates.filter(inner => is_reached(inner, last.axis, outer))
}

spec fn is_reached(inner: Entry, axis: Axis, outer: [Entry]) -> Bool {
  match axis {
    :child => outer.any(it => is_parent(it, inner))
    :descendant => outer.any(it => is_ancestor(it, inner))
  }
}

spec fn named(name: Text, index: Index) -> [Entry] {
  if index.get(name) is some(list) { list.items } else { [] }
}

// So a query may leave the rest of an index unread.
pub proof fn other_names_are_ignored(steps: [Step], part: Index, whole: Index) {
  require every step in steps { part.get(step.name) == whole.get(step.name) }
  claim matches(steps, part) == matches(steps, whole)

  if steps.size > 1 {
    other_names_are_ignored(steps[..steps.size - 1], part, whole)
  }
}

// However elements nest, a reader of the answer never sees one twice, or has to go back.
pub proof fn answers_only_move_forward(steps: Query, index: Index, earlier: Size, later: Size) {
  claim if earlier < later < answer(steps, index).items.size {
    answer(steps, index).items[earlier].start < answer(steps, index).items[later].start
  }
}
