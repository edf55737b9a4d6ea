// Splits a page into groups of fields that no check connects. Each is searched by itself, so the
// work for unrelated doubts adds up instead of multiplying.
//
// A combination is written as `ranks`: for each of a group's slots, the index of one of its
// options.

import graph
import ../rules/forms { Constraint, Field, Form, constraints_of }
import ../scans { Alternative, Position }

// A position, with the characters that it could hold, from the most plausible to the least.
pub data Slot { position: Position, options: List<Alternative> }
  where options.size > 0 and every j in 0..options.size {
    every i in 0..j { options[i].score >= options[j].score }
  }

// The slots that one field takes up.
pub data Span { start: Size, end: Size }

// A constraint, with the slots that it reads and how many of them each of its fields takes.
pub data Link { constraint: Constraint, scope: List<Size>, widths: List<Size> }

// The spans are keyed by a field's index in the form.
pub data Group { slots: List<Slot> = [], spans: Map<Size, Span> = Map(), links: List<Link> = [] }

// Nothing that was offered at this position suits its field's format.
pub data Unreadable { position: Position }

// The page has the positions of each of the form's fields, in order.
pub fn split(form: Form, page: [List<List<Alternative>>]) -> List<Group> fails Unreadable {
  labels = group_labels(form)
  var groups = Map<Size, Group>()
  for index, field in form.fields {
    edit group = groups.get_or_insert(labels[index], Group {})
    start = group.slots.size
    group.slots.append(slots_of(field, page[index]))
    group.spans[index] = Span { start, end: group.slots.size }
  }

  for constraint in constraints_of(form) {
    edit group = groups.get(labels[constraint.fields[0]]) else panic("every field has a group")
    group.links.push(link_of(constraint, group.spans))
  }

  // The fewer slots a failed check reads, the more combinations it rules out, so those go first.
  // The sort is stable, which keeps a field's format ahead of every check on that field.
  var sorted = groups.values()
  for edit group in sorted { group.links.sort_by(link => link.scope.size) }
  sorted
}

// Two fields get the same label if a chain of checks connects them.
fn group_labels(form: Form) -> List<Size> {
  var sets = graph.UnionFind()
  for constraint in constraints_of(form) {
    for field in constraint.fields { _ = sets.union(constraint.fields[0], field) }
  }

  sets.labels(form.fields.size)
}

fn slots_of(field: Field, positions: [List<Alternative>]) -> List<Slot> {
  var slots = List<Slot>()
  for index, offered in positions {
    position = Position { field: field.name, index }
    options = ranked(offered.filter(each => field.format.allows(each.char, index, positions.size)))
    if options.is_empty() { fail Unreadable { position } }
    slots.push(Slot { position, options })
  }

  slots
}

// A character that's offered twice keeps only its higher score, or a record would be its own rival.
fn ranked(take alternatives: List<Alternative>) -> List<Alternative> {
  claim every option in result { (old alternatives).has(option) }
  claim every offered in old alternatives {
    any option in result {
      option.char == offered.char and option.score >= offered.score
    }
  }

  alternatives.sort_by(each => (each.char, -each.score))
  alternatives.dedup_by(each => each.char)
  alternatives.sort_by(each => -each.score)
  alternatives
}

fn link_of(constraint: Constraint, spans: Map<Size, Span>) -> Link {
  var link = Link { constraint, scope: [], widths: [] }
  for field in constraint.fields {
    span = spans.get(field) else panic("a check's fields are in one group")
    for slot in span.start..span.end { link.scope.push(slot) }
    link.widths.push(span.end - span.start)
  }

  link
}

pub fn Group.all_slots(self) -> List<Size> {
  claim result.size == @slots.size and every index, slot in result { slot == index }

  List.filled_by(@slots.size, slot => Size(slot))
}

pub fn Group.score(self, ranks: [Size]) -> Int {
  claim result == @exact_score(ranks)

  var total = 0
  for index, slot in @slots { total += slot.options[ranks[index]].score }

  total
}

pub fn Group.char(self, slot: Size, ranks: [Size]) -> Char {
  @slots[slot].options[ranks[slot]].char
}

pub fn Group.text(self, span: Span, ranks: [Size]) -> Text {
  var text = ""
  for slot in span.start..span.end { text.push_char(@char(slot, ranks)) }
  text
}

// The index of the first link that a combination fails, or none if it's valid.
pub fn Group.conflict(self, ranks: [Size]) -> Size? {
  proved require @has(ranks)
  claim match result {
    some(index) => index < @links.size and not @satisfies(@links[index], ranks)
    none => @is_valid(ranks)
  }

  for index, link in @links {
    if not link.passes(@chars_read_by(link, ranks)) { return index }
  }

  none
}

fn Group.chars_read_by(self, link: Link, ranks: [Size]) -> List<Char> {
  claim result == @spelling(link, ranks)

  link.scope.map(slot => @char(slot, ranks))
}

// Takes a character for each slot in the scope.
pub fn Link.passes(self, chars: [Char]) -> Bool {
  var texts = List<Text>(), start = 0
  for width in @widths {
    texts.push(Text.from_chars(chars[start..start + width]))
    start += width
  }

  @constraint.passes(texts)
}

// Claims about a search are written in these terms.

// Whether the ranks pick one option for each slot.
pub spec fn Group.has(self, ranks: [Size]) -> Bool {
  ranks.size == @slots.size
    and every slot in 0..ranks.size { ranks[slot] < @slots[slot].options.size }
}

pub spec fn Group.is_valid(self, ranks: [Size]) -> Bool {
  @has(ranks) and every link in @links { @satisfies(link, ranks) }
}

pub spec fn Group.satisfies(self, link: Link, ranks: [Size]) -> Bool {
  link.accepts(@spelling(link, ranks))
}

pub spec fn Link.accepts(self, chars: [Char]) -> Bool {
  opaque
  chars.size <= 1 << 48 and @passes(chars) returns _ and @passes(chars)
}

pub spec fn Group.spelling(self, link: Link, ranks: [Size]) -> [Char] {
  link.scope.map(slot => @option_at(slot, ranks).char)
}

pub spec fn Group.exact_score(self, ranks: [Size]) -> Int {
  range_list(0, @slots.size).sum(at => @score_at(at, ranks))
}

pub spec fn Group.score_at(self, slot: Int, ranks: [Size]) -> Int { @option_at(slot, ranks).score }

// A definition needs a value for every input, but no valid combination gets the stand-in.
pub spec fn Group.option_at(self, slot: Int, ranks: [Size]) -> Alternative {
  if 0 <= slot < min(@slots.size, ranks.size) and ranks[slot] < @slots[slot].options.size {
    @slots[slot].options[ranks[slot]]
  } else {
    Alternative { char: ' ', score: 0 }
  }
}

// A check can't tell two combinations apart if they agree on the slots that it reads.
pub proof fn only_scope_matters(group: Group, link: Link, a: [Size], b: [Size]) {
  require group.has(a), group.has(b)

  spec agree = every slot in link.scope { slot >= a.size or a[slot] == b[slot] }
  claim if agree { group.satisfies(link, a) == group.satisfies(link, b) }
}

// A combination that's nowhere ahead of a corner loses at least what it loses at any one slot.
pub proof fn later_ranks_score_less(group: Group, corner: [Size], ranks: [Size], slot: Size) {
  require group.has(corner), group.has(ranks), slot < ranks.size
  require every at in 0..ranks.size { corner[at] <= ranks[at] }
  claim group.exact_score(corner) - group.exact_score(ranks)
    >= group.score_at(slot, corner) - group.score_at(slot, ranks)

  prove every at in 0..ranks.size { group.score_at(at, ranks) <= group.score_at(at, corner) }
}

pub proof fn one_change_in_score(group: Group, a: [Size], b: [Size], slot: Size) {
  require group.has(a), group.has(b), slot < a.size
  require every at in 0..a.size { at == slot or a[at] == b[at] }
  claim group.exact_score(a) - group.exact_score(b)
    == group.score_at(slot, a) - group.score_at(slot, b)
}
