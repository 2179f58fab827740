// Path queries, such as `section//table[not(title)]/note`, and how they're answered from an index.
import scan
import ./attributes { Values }
import ./entries { Entries, Entry, is_ancestor, is_parent }
import ./markup
import ./tree { Index, ListName, Name, has_name }

// How a step's element is related to the one before it. For the first step, that's the chapter, or
// in a condition, the element that has to meet it.
pub type Axis = child | descendant

pub data Step { axis: Axis, name: Name, conditions: List<Condition> = [] }
pub type Query = List<Step> where it.size > 0

pub type Condition =
  | attribute(name: Text, value: Text?)  // [@type] or [@type="query"]
  | finds(Query)                         // [row/entry] or [.//note]
  | negation(Condition)                  // [not(title)]

// How deep `[` and `not(` may nest, counted together. Only nesting recurses, here and in answering
// a path, so a path may have any number of steps and conditions.
const max_nesting = 100

pub fn parse(text: Str) -> Query fails scan.ParseError {
  var scanner = scan.new(text)
  steps = read_steps(edit scanner, read_axis(edit scanner) else :descendant, 0)
  if not scanner.is_at_end() { fail scanner.error("expected / or //") }
  steps
}

fn read_axis(edit scanner: scan.Scanner) -> Axis? {
  if scanner.eat("//") { :descendant } else if scanner.eat("/") { :child } else { none }
}

fn read_steps(edit scanner: scan.Scanner, first: Axis, nesting: Int) -> Query
    fails scan.ParseError {
  var steps = List<Step>(), axis = first
  loop {
    name: Name = if scanner.eat("*") { :wildcard } else { :exact(markup.read_name(edit scanner)) }
    var step = Step { axis, name }
    while scanner.rest.starts_with("[") {
      step.conditions.push(read_enclosed(edit scanner, "[", "]", nesting))
    }

    steps.push(step)
    axis = read_axis(edit scanner) else return steps
  }
}

// Reads a condition with its brackets or parentheses, of which `opener` comes next.
fn read_enclosed(edit scanner: scan.Scanner, opener: Str, closer: Str, nesting: Int) -> Condition
    fails scan.ParseError {
  if nesting == max_nesting {
    fail scanner.error("conditions nest more than {max_nesting} deep")
  }

  _ = scanner.eat(opener)
  condition = read_condition(edit scanner, nesting + 1)
  if not scanner.eat(closer) { fail scanner.error("expected {closer}") }
  condition
}

fn read_condition(edit scanner: scan.Scanner, nesting: Int) -> Condition fails scan.ParseError {
  if scanner.rest.starts_with("not(") {
    return :negation(read_enclosed(edit scanner, "not(", ")", nesting))
  }

  if scanner.eat("@") {
    name = markup.read_name(edit scanner)
    return :attribute(name, if scanner.eat("=") { read_quoted(edit scanner) } else { none })
  }

  first: Axis = if scanner.eat(".//") { :descendant } else { :child }
  :finds(read_steps(edit scanner, first, nesting))
}

// Unlike a chapter's value, this one is taken as it stands.
fn read_quoted(edit scanner: scan.Scanner) -> Text fails scan.ParseError {
  start = scanner.offset()
  quote = if scanner.rest.starts_with("'") { "'" } else { "\"" }
  if not scanner.eat(quote) { fail scanner.error("expected a value in quotes") }
  value = scanner.eat_until_text(quote)
  if not scanner.eat(quote) { fail scanner.error_at(start, "this quote isn't closed") }
  value
}

// Returns the lists that it takes to answer a path.
pub fn lists_in(steps: [Step]) -> Set<ListName> {
  claim every list: ListName { result.has(list) == mentions(steps, list) }

  var lists = Set<ListName>()
  for step in steps {
    lists.add(:element(step.name))
    for condition in step.conditions { lists.add_all(lists_in_condition(condition)) }
  }

  lists
}

fn lists_in_condition(condition: Condition) -> Set<ListName> {
  claim every list: ListName { result.has(list) == condition_mentions(condition, list) }

  match condition {
    :attribute(name, _) => Set.of([ListName.attribute(name)])
    :finds(steps) => lists_in(steps)
    :negation(inner) => lists_in_condition(inner)
  }
}

// Says whether the path has a condition on an attribute, however deep.
pub fn needs_attributes(steps: [Step]) -> Bool {
  claim result == mentions_attribute(steps)

  lists_in(steps).any(list => list is :attribute(_))
}

// Where a path's steps get their lists. The one for `*` is merged just once, and only if it's
// needed.
type Source { index: read Index, all: Entries? }
  claim if @all is some(list) {
    every it: Entry { list.items.has(it) == tree.is_element(@index.elements, it) }
  }

const no_entries = Entries()
const no_values = Values()

fn Source.named(self, name: Name) -> read Entries {
  claim every it: Entry { result.items.has(it) == has_name(@index.elements, it, name) }

  match name {
    :exact(text) => @index.elements.get(text) else no_entries
    :wildcard => @all else panic("the lists are merged for a path that has a *")
  }
}

fn Source.values(self, name: Str) -> read Values { @index.attributes.get(name) else no_values }

// Returns the elements at the end of the path, by one join for each step after the first. `index`
// only needs the lists that the path names.
pub fn answer(steps: Query, index: Index) -> Entries {
  claim is_answer(result, steps, index)

  source = Source {
    index,
    all: if lists_in(steps).has(:element(:wildcard)) {
      tree.all_entries(index.elements)
    } else {
      none
    },
  }

  var found = meeting(first_step(steps[0], source), steps[0].conditions, source)
  for at in 1..steps.size {
    // This is why joining from left to right gives the answer.
    invariant is_answer(found, steps[..at], index)

    found = meeting(next_step(found, steps[at], source), steps[at].conditions, source)
  }

  found
}

fn first_step(step: Step, source: Source) -> Entries {
  candidates = source.named(step.name)
  match step.axis {
    :child => candidates.outermost()
    :descendant => candidates
  }
}

fn next_step(outer: Entries, step: Step, source: Source) -> Entries {
  candidates = source.named(step.name)
  match step.axis {
    :child => candidates.children_of(outer)
    :descendant => candidates.descendants_of(outer)
  }
}

fn meeting(take candidates: Entries, conditions: [Condition], source: Source) -> Entries {
  if conditions.is_empty() { return candidates }
  narrow(candidates, List.filled(candidates.items.size, true), conditions, source)
}

// Returns the candidates whose verdicts are true, and that meet the conditions as well. While it
// works on a nested condition it only holds verdicts, and not a copy of the list for each level.
fn narrow(
  candidates: Entries,
  take verdicts: List<Bool>,
  conditions: [Condition],
  source: Source,
) -> Entries {
  for condition in conditions {
    for at, is_met in judge(candidates, condition, source) {
      if not is_met { verdicts[at] = false }
    }
  }

  candidates.chosen_by(verdicts)
}

// Says whether each candidate meets the condition.
fn judge(candidates: Entries, condition: Condition, source: Source) -> List<Bool> {
  claim result.size == candidates.items.size
  claim every at, it in candidates.items { result[at] == meets(it, condition, source.index) }

  match condition {
    :attribute(name, value) => source.values(name).are_on(candidates, value)
    :finds(steps) => follow(candidates, steps, source)
    :negation(inner) => judge(candidates, inner, source).map(is_met => not is_met)
  }
}

// Says whether a condition's path finds anything in each candidate. It joins from the last step
// back to the first, so each step takes one pass, however the candidates nest.
fn follow(candidates: Entries, steps: Query, source: Source) -> List<Bool> {
  var leads_on = List.filled(source.named(steps[steps.size - 1].name).items.size, true)
  for at, step in reverse steps {
    inner = narrow(source.named(step.name), leads_on, step.conditions, source)
    outer = if at == 0 { candidates } else { source.named(steps[at - 1].name) }
    leads_on = match step.axis {
      :child => outer.have_child_in(inner)
      :descendant => outer.have_descendant_in(inner)
    }
  }

  leads_on
}

// An answer has every match and nothing else. Like all Entries, it has each once, in document
// order.
pub spec fn is_answer(found: Entries, steps: [Step], index: Index) -> Bool {
  every it: Entry { found.items.has(it) == is_match(it, steps, index) }
}

// What a path means: the elements that fit its last step, and have a parent or an ancestor among
// the matches of the path before that step.
pub spec fn is_match(it: Entry, steps: [Step], index: Index) -> Bool {
  last = steps.last() else return false
  if not fits(it, last, index) { return false }
  if steps.size == 1 { return last.axis == :descendant or it.depth == 0 }
  any outer: Entry {
    is_related(outer, last.axis, it) and is_match(outer, steps[..steps.size - 1], index)
  }
}

spec fn fits(it: Entry, step: Step, index: Index) -> Bool {
  has_name(index.elements, it, step.name)
    and every condition in step.conditions { meets(it, condition, index) }
}

spec fn meets(it: Entry, condition: Condition, index: Index) -> Bool {
  match condition {
    :attribute(name, value) => tree.has_attribute(index.attributes, it, name, value)
    :finds(steps) => leads_through(it, steps, 0, index)
    :negation(inner) => not meets(it, inner, index)
  }
}

// There's an element inside `outer` for the step at `at`, one inside that for the next, and so on.
spec fn leads_through(outer: Entry, steps: [Step], at: Int, index: Index) -> Bool {
  step = steps.get(at) else return true
  any inner: Entry {
    is_related(outer, step.axis, inner)
      and fits(inner, step, index)
      and leads_through(inner, steps, at + 1, index)
  }
}

spec fn is_related(outer: Entry, axis: Axis, inner: Entry) -> Bool {
  match axis {
    :child => is_parent(outer, inner)
    :descendant => is_ancestor(outer, inner)
  }
}

pub spec fn mentions(steps: [Step], list: ListName) -> Bool {
  any step in steps {
    list == :element(step.name)
      or any condition in step.conditions { condition_mentions(condition, list) }
  }
}

spec fn condition_mentions(condition: Condition, list: ListName) -> Bool {
  match condition {
    :attribute(name, _) => list == :attribute(name)
    :finds(steps) => mentions(steps, list)
    :negation(inner) => condition_mentions(inner, list)
  }
}

pub spec fn mentions_attribute(steps: [Step]) -> Bool {
  any list: ListName { list is :attribute(_) and mentions(steps, list) }
}

// So a query may leave the rest of an index unread.
pub proof fn other_names_are_ignored(steps: [Step], part: Index, whole: Index) {
  require every list: ListName {
    if mentions(steps, list) { tree.agree_on(list, part, whole) }
  }

  claim every it: Entry { is_match(it, steps, part) == is_match(it, steps, whole) }

  if steps.size > 1 {
    other_names_are_ignored(steps[..steps.size - 1], part, whole)
  }
}

// A condition and its negation divide a path's matches between them.
pub proof fn negation_gives_the_rest(
  before: [Step],
  last: Step,
  condition: Condition,
  index: Index,
  it: Entry,
) {
  spec with_it = Step { ..last, conditions: last.conditions + [condition] }
  spec without_it = Step { ..last, conditions: last.conditions + [:negation(condition)] }
  claim is_match(it, before + [last], index)
    == (is_match(it, before + [with_it], index) or is_match(it, before + [without_it], index))
  claim not (is_match(it, before + [with_it], index) and is_match(it, before + [without_it], index))
}

// However elements nest, a reader of the answer never sees one twice, or has to go back.
pub proof fn answers_only_move_forward(steps: Query, index: Index, earlier: Size, later: Size) {
  claim if earlier < later < answer(steps, index).items.size {
    answer(steps, index).items[earlier].start < answer(steps, index).items[later].start
  }
}
