// Splits a page into groups of fields that no check connects. Each is searched by itself, so the
// work for unrelated doubts adds up instead of multiplying.

part splitting_proofs

import graph
import ../pages { Page, Record, char_score, field_score }
import ../rules/forms { Constraint, Form, constraints_of }
import ./groups { Group, Link, Span }
import ./slots { Slot, Hopeless, slots_of }

pub fn split(form: Form, page: Page) -> List<Group> fails Hopeless {
  require page.size == form.fields.size
  claim if succeeds { is_split_of(result, form, page) }
  claim if fails Hopeless(hopeless) { hopeless.is_true_to(form, page) }

  homes = group_indexes(form)
  var groups = List.filled(homes.max().map(last => last + 1) else 0, Group {})
  for field in 0..form.fields.size {
    invariant every at, group in groups {
      is_layout(group.slots, group.spans, form, page)
        and group.links.is_empty()
        and every other in 0..page.size {
          group.spans.has(other) == (other < field and homes[other] == at)
        }
    }

    invariant every other in 0..field { homes[other] < groups.size }

    add_field(edit groups[homes[field]], form, page, field)
  }

  spec placed = groups
  prove every field in 0..page.size { is_in_one_group(field, placed) } by {
    prove every at, group in placed { group.spans.has(field) == (at == homes[field]) }
  }

  add_links(edit groups, form, homes)
  prove every field in 0..page.size { is_in_one_group(field, groups) }

  groups
}

// A group of just this field, with no check but its format.
pub fn field_alone(form: Form, page: Page, field: Size) -> Group fails Hopeless {
  require field < page.size == form.fields.size
  claim if succeeds {
    is_part_of(result, form, page) and is_field_alone(result, form, field)
  }

  var group = Group {}
  add_field(edit group, form, page, field)
  group.links.push(Link(constraints_of(form)[field], group.spans))
  group
}

// For each field, the index of its group. Two fields share one if a chain of checks connects them.
fn group_indexes(form: Form) -> List<Size> {
  claim result.size == form.fields.size

  var sets = graph.UnionFind()
  for constraint in constraints_of(form) {
    for field in constraint.fields { _ = sets.union(constraint.fields[0], field) }
  }

  var indexes = Map<Size, Size>()
  sets.labels(form.fields.size).map(label => indexes.get_or_insert(label, indexes.size))
}

fn add_field(edit group: Group, form: Form, page: Page, field: Size) fails Hopeless {
  require field < page.size == form.fields.size

  spec was_laid_out =
    is_layout((old group).slots, (old group).spans, form, page) and not (old group).spans.has(field)
  claim identical(group.links, old group.links)
  claim if succeeds and was_laid_out {
    is_layout(group.slots, group.spans, form, page) and every other: Size {
      group.spans.has(other) == (other == field or (old group).spans.has(other))
    }
  }

  claim if fails Hopeless(hopeless) { hopeless.is_true_to(form, page) }

  spec before = group
  start = group.slots.size
  group.slots.append(slots_of(form, page, field))
  group.spans[field] = Span { start, end: group.slots.size }

  prove every record: Record {
    if was_laid_out {
      slots_score(group.slots, page, record) == fields_score(group.spans, page, record)
    }
  } by {
    a_new_span_adds_its_field(before.spans, group.spans, page, field, record)
  }
}

fn add_links(edit groups: List<Group>, form: Form, homes: [Size]) {
  require every group in groups { group.links.is_empty() }
  claim have_the_same_fields(groups, old groups) and have_true_links(groups, form)
  claim every constraint in constraints_of(form) { is_heeded(constraint, groups) }

  for done, constraint in constraints_of(form) {
    invariant every earlier in constraints_of(form)[..done] { is_heeded(earlier, groups) }

    edit group = groups[homes[constraint.fields[0]]]
    group.links.push(Link(constraint, group.spans))
  }

  // The fewer slots a failed check reads, the more combinations it rules out, so those go first.
  // The sort is stable, which keeps a field's format ahead of every check on that field.
  for edit group in groups { group.links.sort_by(link => link.scope.size) }
}

// Each field is in just one group, with all of its positions, and each of the form's constraints is
// in some group. The groups have nothing else.
pub spec fn is_split_of(groups: [Group], form: Form, page: Page) -> Bool {
  page.size == form.fields.size
    and (every group in groups { is_part_of(group, form, page) })
    and (every field in 0..page.size { is_in_one_group(field, groups) })
    and every constraint in constraints_of(form) { is_heeded(constraint, groups) }
}

pub spec fn is_part_of(group: Group, form: Form, page: Page) -> Bool {
  is_layout(group.slots, group.spans, form, page)
    and every link in group.links { is_link_of(link, form, group.spans) }
}

// Its positions are all in this field, and its only check is the field's format.
pub spec fn is_field_alone(group: Group, form: Form, field: Int) -> Bool {
  0 <= field < form.fields.size
    and (every slot in group.slots { slot.position.field == form.fields[field].name })
    and group.links is [only]
    and identical(only.constraint, constraints_of(form)[field])
}

pub spec fn is_in_one_group(field: Size, groups: [Group]) -> Bool {
  any home in 0..groups.size {
    every at, group in groups { group.spans.has(field) == (at == home) }
  }
}

pub spec fn is_heeded(constraint: Constraint, groups: [Group]) -> Bool {
  any group in groups {
    any link in group.links { identical(link.constraint, constraint) }
  }
}

pub spec fn is_link_of(link: Link, form: Form, spans: Map<Size, Span>) -> Bool {
  link.is_placed_by(spans) and any each in constraints_of(form) { identical(each, link.constraint) }
}

// The slots are the positions of the fields that have spans, and each is in its field's span. So
// whatever the record, its characters in those slots score what those fields do.
pub spec fn is_layout(slots: [Slot], spans: Map<Size, Span>, form: Form, page: Page) -> Bool {
  opaque
  (every at, slot in slots {
    slot.is_true_to(form, page)
      and spans.get(slot.field) is some(span)
      and span.start + slot.position.index == at
  })
    and (every field, span in spans {
      field < page.size
        and span.start + page[field].size == span.end <= slots.size
        and every at in span.start..span.end { slots[at].field == field }
    })
    and every record: Record {
      slots_score(slots, page, record) == fields_score(spans, page, record)
    }
}

pub spec fn slots_score(slots: [Slot], page: Page, record: Record) -> Int {
  slots.sum(slot => char_score(page, record, slot.field, slot.position.index))
}

pub spec fn fields_score(spans: Map<Size, Span>, page: Page, record: Record) -> Int {
  range_list(0, page.size).sum(field => share(spans, page, record, field))
}

pub spec fn share(spans: Map<Size, Span>, page: Page, record: Record, field: Int) -> Int {
  if 0 <= field < min(page.size, 1 << 48) and spans.has(field) {
    field_score(page, record, field)
  } else {
    0
  }
}
