// Path queries, such as `section//table[not(title)]/note`, and how they're answered from an index.
import scan
import ./entries { Entries, Entry, is_ancestor, is_parent }
import ./markup
import ./tree { Index, ListName, Name, has_name }

// How a step's element is related to the one before it. For the first step, that's the chapter, or
// in a condition, the element that has to meet it.
pub type Axis = child | descendant

pub data Step { axis: Axis, name: Name, conditions: List<Condition> = [] }
pub type Query = List<Step> where it.size > 0

pub type Condition =
  | attribute(name: Text, value: Text?)  // [@type] or [@type="query"]
  | finds(Query)                         // [row/entry] or [.//note]
  | negation(Condition)                  // [not(title)]

// How deep `[` and `not(` may nest, counted together. Only nesting recurses, here and in answering
// a path, so a path may have any number of steps and conditions.
const max_nesting = 100

pub fn parse(text: Str) -> Query fails scan.ParseError {
  var scanner = scan.new(text)
  steps = read_steps(edit scanner, read_axis(edit scanner) else :descendant, 0)
  if not scanner.is_at_end() { fail scanner.error("expected / or //") }
  steps
}

// Returns false unless the text is just a name, as it's written in `[@name]`.
pub fn is_attribute_name(text: Str) -> Bool {
  var scanner = scan.new(text)
  _ = read_name(edit scanner) catch _ { return false }
  scanner.is_at_end()
}

// A chapter's names may have `::`. In a path, that would pass an XPath axis such as
// `ancestor::section` off as a name that nothing has.
fn read_name(edit scanner: scan.Scanner) -> Str fails scan.ParseError {
  start = scanner.offset()
  name = markup.read_name(edit scanner)
  if name.find_bytes("::") is some(at) {
    fail scanner.error_at(start + at, "axes aren't supported")
  }

  name
}

fn read_axis(edit scanner: scan.Scanner) -> Axis? {
  if scanner.eat("//") { :descendant } else if scanner.eat("/") { :child } else { none }
}

fn read_steps(edit scanner: scan.Scanner, first: Axis, nesting: Int) -> Query
    fails scan.ParseError {
  var steps = List<Step>(), axis = first
  loop {
    name: Name = if scanner.eat("*") { :wildcard } else { :exact(read_name(edit scanner)) }
    var step = Step { axis, name }
    while scanner.rest.starts_with("[") {
      step.conditions.push(read_enclosed(edit scanner, "[", "]", nesting))
    }

    steps.push(step)
    axis = read_axis(edit scanner) else return steps
  }
}

// Reads a condition with its brackets or parentheses, of which `opener` comes next.
fn read_enclosed(edit scanner: scan.Scanner, opener: Str, closer: Str, nesting: Int) -> Condition
    fails scan.ParseError {
  if nesting == max_nesting {
    fail scanner.error("conditions nest more than {max_nesting} deep")
  }

  _ = scanner.eat(opener)
  condition = read_condition(edit scanner, nesting + 1)
  if not scanner.eat(closer) { fail scanner.error("expected {closer}") }
  condition
}

fn read_condition(edit scanner: scan.Scanner, nesting: Int) -> Condition fails scan.ParseError {
  if scanner.rest.starts_with("not(") {
    return :negation(read_enclosed(edit scanner, "not(", ")", nesting))
  }

  if scanner.eat("@") {
    name = read_name(edit scanner)
    return :attribute(name, if scanner.eat("=") { read_value(edit scanner) } else { none })
  }

  first: Axis = if scanner.eat(".//") { :descendant } else { :child }
  :finds(read_steps(edit scanner, first, nesting))
}

// Unlike a chapter's value, this one is taken as it stands.
fn read_value(edit scanner: scan.Scanner) -> Text fails scan.ParseError {
  start = scanner.offset()
  markup.read_quoted(edit scanner) else fail scanner.error_at(start, "this quote isn't closed")
}

// Returns the lists that it takes to answer a path.
pub fn lists_in(steps: [Step]) -> Set<ListName> {
  claim every list: ListName { result.has(list) == mentions(steps, list) }

  var lists = Set<ListName>()
  for at, step in steps {
    invariant every list: ListName {
      lists.has(list) == any i in 0..at { step_mentions(steps[i], list) }
    }

    lists.add_all(lists_in_step(step))
  }

  lists
}

fn lists_in_step(step: Step) -> Set<ListName> {
  claim every list: ListName { result.has(list) == step_mentions(step, list) }

  var lists = Set.of([ListName.element(step.name)])
  for at, condition in step.conditions {
    invariant every list: ListName {
      lists.has(list)
        == (list == :element(step.name)
          or any i in 0..at { condition_mentions(step.conditions[i], list) })
    }

    lists.add_all(lists_in_condition(condition))
  }

  lists
}

fn lists_in_condition(condition: Condition) -> Set<ListName> {
  claim every list: ListName { result.has(list) == condition_mentions(condition, list) }

  match condition {
    :attribute(name, _) => Set.of([ListName.attribute(name)])
    :finds(steps) => lists_in(steps)
    :negation(inner) => lists_in_condition(inner)
  }
}

// Says whether the path has a condition on an attribute, however deep.
pub fn needs_attributes(steps: [Step]) -> Bool {
  claim result == mentions_attribute(steps)

  lists_in(steps).any(list => list is :attribute(_))
}

// Where a path's steps get their lists. The one for `*` is merged just once, and only if it's
// needed.
type Source { index: read Index, all: Entries? }
  claim if @all is some(list) {
    every it: Entry { list.items.has(it) == tree.is_element(@index.elements, it) }
  }

const no_entries = Entries()

fn Source.named(self, name: Name) -> read Entries {
  claim every it: Entry { result.items.has(it) == has_name(@index.elements, it, name) }

  match name {
    :exact(text) => @index.elements.get(text) else no_entries
    :wildcard => @all else panic("the lists are merged for a path that has a *")
  }
}

// Returns each match's own value of an attribute. `index` only needs that attribute's list.
pub fn values_of(name: Str, matches: Entries, index: Index) -> List<Text?> {
  claim are_values_of(result, name, matches, index)

  index.values(name).of_each(matches)
}

// Returns the elements at the end of the path, by one join for each step after the first. `index`
// only needs the lists that the path names.
pub fn answer(steps: Query, index: Index) -> Entries {
  claim is_answer(result, steps, index)

  // However elements nest, a reader of the answer never sees one twice, or has to go back.
  claim every later in 0..result.items.size {
    every earlier in 0..later { result.items[earlier].start < result.items[later].start }
  }

  source = Source {
    index,
    all: if lists_in(steps).has(:element(:wildcard)) {
      tree.all_entries(index.elements)
    } else {
      none
    },
  }

  var found = meeting(first_step(steps[0], source), steps[0].conditions, source)
  for at in 1..steps.size {
    // This is why joining from left to right gives the answer.
    invariant is_answer(found, steps[..at], index)

    found = meeting(next_step(found, steps[at], source), steps[at].conditions, source)
  }

  found
}

fn first_step(step: Step, source: Source) -> Entries {
  claim every it: Entry {
    result.items.has(it)
      == (has_name(source.index.elements, it, step.name)
        and (step.axis == :descendant or it.depth == 0))
  }

  candidates = source.named(step.name)
  match step.axis {
    :child => candidates.outermost()
    :descendant => candidates
  }
}

fn next_step(outer: Entries, step: Step, source: Source) -> Entries {
  claim every it: Entry {
    result.items.has(it)
      == (has_name(source.index.elements, it, step.name)
        and any above in outer.items { is_related(above, step.axis, it) })
  }

  candidates = source.named(step.name)
  match step.axis {
    :child => candidates.children_of(outer)
    :descendant => candidates.descendants_of(outer)
  }
}

fn meeting(take candidates: Entries, conditions: [Condition], source: Source) -> Entries {
  claim every it: Entry {
    result.items.has(it)
      == ((old candidates).items.has(it) and meets_all(it, conditions, source.index))
  }

  if conditions.is_empty() { return candidates }
  narrow(candidates, List.filled(candidates.items.size, true), conditions, source)
}

// Returns the candidates whose verdicts are true, and that meet the conditions as well. While it
// works on a nested condition it only holds verdicts, and not a copy of the list for each level.
fn narrow(
  candidates: Entries,
  take verdicts: List<Bool>,
  conditions: [Condition],
  source: Source,
) -> Entries {
  proved require verdicts.size == candidates.items.size
  claim every it: Entry {
    result.items.has(it)
      == (meets_all(it, conditions, source.index)
        and any at, item in candidates.items { item == it and (old verdicts)[at] })
  }

  for done, condition in conditions {
    invariant every at, it in candidates.items {
      verdicts[at]
        == ((old verdicts)[at] and every i in 0..done { meets(it, conditions[i], source.index) })
    }

    rule_out(edit verdicts, judge(candidates, condition, source))
  }

  candidates.chosen_by(verdicts)
}

fn rule_out(edit verdicts: List<Bool>, are_met: [Bool]) {
  proved require verdicts.size == are_met.size
  claim verdicts.size == are_met.size
  claim every at, is_met in are_met { verdicts[at] == ((old verdicts)[at] and is_met) }

  for at, is_met in are_met {
    if not is_met { verdicts[at] = false }
  }
}

// Says whether each candidate meets the condition.
fn judge(candidates: Entries, condition: Condition, source: Source) -> List<Bool> {
  claim result.size == candidates.items.size
  claim every at, it in candidates.items { result[at] == meets(it, condition, source.index) }

  match condition {
    :attribute(name, value) => source.index.values(name).are_on(candidates, value)
    :finds(steps) => follow(candidates, steps, source)
    :negation(inner) => judge(candidates, inner, source).map(is_met => not is_met)
  }
}

// Says whether a condition's path finds anything in each candidate. It joins from the last step
// back to the first, so each step takes one pass, however the candidates nest.
fn follow(candidates: Entries, steps: Query, source: Source) -> List<Bool> {
  claim result.size == candidates.items.size
  claim every at, it in candidates.items { result[at] == leads_through(it, steps, 0, source.index) }

  var leads_on = List.filled(source.named(steps[steps.size - 1].name).items.size, true)
  for at, step in reverse steps {
    invariant are_verdicts(
      leads_on,
      if at == 0 { candidates.items } else { source.named(steps[at - 1].name).items },
      steps,
      at,
      source.index,
    )

    inner = narrow(source.named(step.name), leads_on, step.conditions, source)
    prove every it: Entry {
      inner.items.has(it)
        == (fits(it, step, source.index) and leads_through(it, steps, at + 1, source.index))
    }

    outer = if at == 0 { candidates } else { source.named(steps[at - 1].name) }
    leads_on = match step.axis {
      :child => outer.have_child_in(inner)
      :descendant => outer.have_descendant_in(inner)
    }
  }

  leads_on
}

// The verdicts say from which of the entries the steps from `at` on find something.
spec fn are_verdicts(
  verdicts: [Bool],
  items: [Entry],
  steps: [Step],
  at: Int,
  index: Index,
) -> Bool {
  verdicts.size == items.size
    and every i, it in items { verdicts[i] == leads_through(it, steps, at, index) }
}

// An answer has every match and nothing else. Like all Entries, it has each once, in document
// order.
pub spec fn is_answer(found: Entries, steps: [Step], index: Index) -> Bool {
  every it: Entry { found.items.has(it) == is_match(it, steps, index) }
}

// Each match has the value that a condition finds on it, or none if a condition finds none.
pub spec fn are_values_of(values: [Text?], name: Text, matches: Entries, index: Index) -> Bool {
  values.size == matches.items.size and every at, it in matches.items {
    if values[at] is some(value) {
      meets(it, :attribute(name, value), index)
    } else {
      not meets(it, :attribute(name, none), index)
    }
  }
}

// What a path means: the elements that fit its last step, and have a parent or an ancestor among
// the matches of the path before that step.
pub spec fn is_match(it: Entry, steps: [Step], index: Index) -> Bool {
  last = steps.last() else return false
  if not fits(it, last, index) { return false }
  if steps.size == 1 { return last.axis == :descendant or it.depth == 0 }
  any outer: Entry {
    is_related(outer, last.axis, it) and is_match(outer, steps[..steps.size - 1], index)
  }
}

spec fn fits(it: Entry, step: Step, index: Index) -> Bool {
  has_name(index.elements, it, step.name) and meets_all(it, step.conditions, index)
}

spec fn meets_all(it: Entry, conditions: [Condition], index: Index) -> Bool {
  every condition in conditions { meets(it, condition, index) }
}

spec fn meets(it: Entry, condition: Condition, index: Index) -> Bool {
  match condition {
    :attribute(name, value) => tree.has_attribute(index.attributes, it, name, value)
    :finds(steps) => leads_through(it, steps, 0, index)
    :negation(inner) => not meets(it, inner, index)
  }
}

// There's an element inside `outer` for the step at `at`, one inside that for the next, and so on.
spec fn leads_through(outer: Entry, steps: [Step], at: Int, index: Index) -> Bool {
  if at < 0 or at >= steps.size { return true }
  any inner: Entry {
    is_related(outer, steps[at].axis, inner)
      and fits(inner, steps[at], index)
      and leads_through(inner, steps, at + 1, index)
  }
}

spec fn is_related(outer: Entry, axis: Axis, inner: Entry) -> Bool {
  match axis {
    :child => is_parent(outer, inner)
    :descendant => is_ancestor(outer, inner)
  }
}

pub spec fn mentions(steps: [Step], list: ListName) -> Bool {
  any step in steps { step_mentions(step, list) }
}

spec fn step_mentions(step: Step, list: ListName) -> Bool {
  list == :element(step.name)
    or any condition in step.conditions { condition_mentions(condition, list) }
}

spec fn condition_mentions(condition: Condition, list: ListName) -> Bool {
  match condition {
    :attribute(name, _) => list == :attribute(name)
    :finds(steps) => mentions(steps, list)
    :negation(inner) => condition_mentions(inner, list)
  }
}

pub spec fn mentions_attribute(steps: [Step]) -> Bool {
  any list: ListName { list is :attribute(_) and mentions(steps, list) }
}

// So a query may leave the rest of an index unread.
pub proof fn other_names_are_ignored(steps: [Step], part: Index, whole: Index) {
  require every list: ListName {
    if mentions(steps, list) { tree.agree_on(list, part, whole) }
  }

  claim every it: Entry { is_match(it, steps, part) == is_match(it, steps, whole) }

  if steps.size > 0 {
    step_ignores_others(steps[steps.size - 1], part, whole)
    other_names_are_ignored(steps[..steps.size - 1], part, whole)
  }
}

proof fn step_ignores_others(step: Step, part: Index, whole: Index) {
  require every list: ListName {
    if step_mentions(step, list) { tree.agree_on(list, part, whole) }
  }

  claim every it: Entry { fits(it, step, part) == fits(it, step, whole) }

  prove tree.agree_on(:element(step.name), part, whole)
  prove every condition in step.conditions {
    every it: Entry { meets(it, condition, part) == meets(it, condition, whole) }
  } by {
    condition_ignores_others(condition, part, whole)
  }
}

proof fn condition_ignores_others(condition: Condition, part: Index, whole: Index) {
  require every list: ListName {
    if condition_mentions(condition, list) { tree.agree_on(list, part, whole) }
  }

  claim every it: Entry { meets(it, condition, part) == meets(it, condition, whole) }

  match condition {
    :attribute(name, _) => { prove tree.agree_on(:attribute(name), part, whole) }
    :finds(steps) => rest_ignores_others(steps, 0, part, whole)
    :negation(inner) => condition_ignores_others(inner, part, whole)
  }
}

proof fn rest_ignores_others(steps: [Step], at: Int, part: Index, whole: Index) {
  require every list: ListName {
    if mentions(steps, list) { tree.agree_on(list, part, whole) }
  }

  claim every it: Entry {
    leads_through(it, steps, at, part) == leads_through(it, steps, at, whole)
  }

  if 0 <= at < steps.size {
    step_ignores_others(steps[at], part, whole)
    rest_ignores_others(steps, at + 1, part, whole)
  }
}

// `longer` is the same path, with one more condition at its end.
spec fn adds_condition(longer: Query, path: Query, condition: Condition) -> Bool {
  last = path.size - 1
  longer.size == path.size
    and longer[..last] == path[..last]
    and longer[last].axis == path[last].axis
    and longer[last].name == path[last].name
    and longer[last].conditions == path[last].conditions + [condition]
}

// A condition and its negation divide a path's matches between them.
pub proof fn negation_gives_the_rest(
  path: Query,
  condition: Condition,
  with_it: Query,
  without_it: Query,
  index: Index,
  it: Entry,
) {
  require adds_condition(with_it, path, condition)
  require adds_condition(without_it, path, :negation(condition))
  claim is_match(it, path, index)
    == (is_match(it, with_it, index) or is_match(it, without_it, index))
  claim not (is_match(it, with_it, index) and is_match(it, without_it, index))
}
