// Why searching the groups is searching the page: each valid record is a valid combination for each
// group, and the other way round, with the same score. There's no code here.

import ../pages {
  Page, Record, char_in, chars_of, field_score, is_field_on, is_on, is_valid, offers,
  same_chars_same_text, score_on,
}
import ../rules/forms { Form }
import ./groups { Group, Link, verdict_on_spelling }
import ./splitting { fields_score, is_in_one_group, is_part_of, is_split_of, share, slots_score }

// A combination for each group.
pub type Picks = List<List<Size>>

pub spec fn all_spell(groups: [Group], picks: Picks, record: Record) -> Bool {
  picks.size == groups.size and every at, group in groups { spells(group, picks[at], record) }
}

// Whether the record has the combination's characters in each of the group's fields.
pub spec fn spells(group: Group, ranks: [Size], record: Record) -> Bool {
  group.has(ranks) and every field, _ in group.spans { spells_field(group, ranks, record, field) }
}

pub spec fn spells_field(group: Group, ranks: [Size], record: Record, field: Size) -> Bool {
  field < record.size
    and group.spans.get(field) is some(span)
    and chars_of(record[field]) == group.spelling(span, ranks)
}

pub spec fn are_valid_for(groups: [Group], picks: Picks) -> Bool {
  picks.size == groups.size and every at, group in groups { group.is_valid(picks[at]) }
}

pub spec fn score_of_picks(groups: [Group], picks: Picks) -> Int {
  range_list(0, groups.size).sum(at => score_of_pick(groups, picks, at))
}

pub spec fn score_of_pick(groups: [Group], picks: Picks, at: Int) -> Int {
  if 0 <= at < min(groups.size, picks.size) { groups[at].exact_score(picks[at]) } else { 0 }
}

// The combination that spells the record, as far as the slots have its characters.
pub spec fn ranks_of(group: Group, record: Record) -> List<Size> {
  opaque

  claim group.has(result) and every at, slot in group.slots {
    char = char_in(record, slot.field, slot.position.index)
    if offers(slot.options, char) { slot.options[result[at]].char == char }
  }

  group.slots.map(slot => {
    slot.options.find_where(each => each.char == char_in(record, slot.field, slot.position.index))
      else 0
  })
}

pub spec fn picks_of(groups: [Group], record: Record) -> Picks {
  opaque

  claim result.size == groups.size
    and every at, group in groups { result[at] == ranks_of(group, record) }

  groups.map(group => ranks_of(group, record))
}

// The split loses no valid record.
pub proof fn a_valid_record_is_searched(groups: [Group], form: Form, page: Page, record: Record) {
  require is_split_of(groups, form, page), is_valid(form, page, record)
  claim all_spell(groups, picks_of(groups, record), record)
  claim are_valid_for(groups, picks_of(groups, record))

  prove every group in groups {
    spells(group, ranks_of(group, record), record) and group.is_valid(ranks_of(group, record))
  } by {
    a_group_has_a_valid_record(group, form, page, record)
  }
}

// The split adds no invalid record.
pub proof fn what_is_found_is_valid(
  groups: [Group],
  form: Form,
  page: Page,
  picks: Picks,
  record: Record,
) {
  require is_split_of(groups, form, page), record.size == page.size
  require all_spell(groups, picks, record), are_valid_for(groups, picks)
  claim is_valid(form, page, record)

  prove every field in 0..page.size { is_field_on(page, record, field) } by {
    prove is_in_one_group(field, groups)
    prove every at, group in groups {
      if group.spans.has(field) { is_field_on(page, record, field) }
    } by {
      what_is_spelled_was_offered(group, form, page, picks[at], record, field)
    }
  }

  prove every at, group in groups {
    every link in group.links { link.constraint.holds_of(record) }
  } by {
    a_link_judges_as_its_constraint(group, link, picks[at], record)
  }
}

// The groups' scores add up to the record's.
pub proof fn scores_add_up(groups: [Group], form: Form, page: Page, picks: Picks, record: Record) {
  require is_split_of(groups, form, page), all_spell(groups, picks, record), page.size <= 1 << 48
  claim score_of_picks(groups, picks) == score_on(page, record)

  prove every at in 0..groups.size {
    score_of_pick(groups, picks, at) == fields_score(groups[at].spans, page, record)
  } by {
    a_group_scores_its_fields(groups[at], form, page, picks[at], record)
  }

  prove every field in 0..page.size {
    field_score(page, record, field) == groups.sum(group => share(group.spans, page, record, field))
  } by {
    a_field_is_counted_once(groups, page, record, field)
  }

  // In a table of each field's share of each group, the rows add up to what the columns do.
  sum_by_rows_or_columns(
    groups,
    range_list(0, page.size),
    (group, field) => share(group.spans, page, record, field),
    group => fields_score(group.spans, page, record),
    field => field_score(page, record, field),
  )
}

pub proof fn same_picks_same_record(
  groups: [Group],
  form: Form,
  page: Page,
  picks: Picks,
  a: Record,
  b: Record,
) {
  require is_split_of(groups, form, page), a.size == page.size, b.size == page.size
  require all_spell(groups, picks, a), all_spell(groups, picks, b)
  claim a == b

  prove every field in 0..page.size { a[field] == b[field] } by {
    prove is_in_one_group(field, groups)
    prove chars_of(a[field]) == chars_of(b[field])
    same_chars_same_text(a[field], b[field])
  }
}

// Slot by slot, the record has the combination's characters.
pub proof fn slot_is_spelled(
  group: Group,
  form: Form,
  page: Page,
  ranks: [Size],
  record: Record,
  at: Size,
) {
  require is_part_of(group, form, page), spells(group, ranks, record), at < group.slots.size

  spec slot = group.slots[at]
  claim slot.is_true_to(form, page)
  claim slot.options[ranks[at]].char == char_in(record, slot.field, slot.position.index)
}

proof fn a_group_has_a_valid_record(group: Group, form: Form, page: Page, record: Record) {
  require is_part_of(group, form, page), is_valid(form, page, record)
  claim spells(group, ranks_of(group, record), record) and group.is_valid(ranks_of(group, record))

  prove every field, _ in group.spans {
    spells_field(group, ranks_of(group, record), record, field)
  } by {
    forms.accepted_fields_fit(form, record, field)
    a_fitting_field_is_kept(group, form, page, record, field)
  }

  // So each link reads the record's own texts, which pass.
  prove every link in group.links { group.satisfies(link, ranks_of(group, record)) } by {
    a_link_judges_as_its_constraint(group, link, ranks_of(group, record), record)
  }
}

pub proof fn a_fitting_field_is_kept(
  group: Group,
  form: Form,
  page: Page,
  record: Record,
  field: Size,
) {
  require is_part_of(group, form, page), group.spans.has(field), is_on(page, record)
  require field < page.size == form.fields.size,
    forms.matchers_of(form)[field].accepts(record[field])
  claim spells_field(group, ranks_of(group, record), record, field)

  span = group.spans[field]
  ranks = ranks_of(group, record)
  prove span.end == span.start + page[field].size
  prove every index in 0..page[field].size {
    group.option_at(span.start + index, ranks).char == char_in(record, field, index)
  }
}

proof fn what_is_spelled_was_offered(
  group: Group,
  form: Form,
  page: Page,
  ranks: [Size],
  record: Record,
  field: Size,
) {
  require is_part_of(group, form, page), spells(group, ranks, record), group.spans.has(field)
  claim is_field_on(page, record, field)
}

pub proof fn a_link_judges_as_its_constraint(
  group: Group,
  link: Link,
  ranks: [Size],
  record: Record,
) {
  require link.is_placed_by(group.spans)
  require every field in link.constraint.fields { spells_field(group, ranks, record, field) }
  claim group.satisfies(link, ranks) == link.constraint.holds_of(record)

  own = link.constraint.fields.map(field => record.get(field) else "")
  verdict_on_spelling(group, link, ranks, own)
}

proof fn a_group_scores_its_fields(
  group: Group,
  form: Form,
  page: Page,
  ranks: [Size],
  record: Record,
) {
  require is_part_of(group, form, page), spells(group, ranks, record)
  claim group.exact_score(ranks) == fields_score(group.spans, page, record)

  prove every at, slot in group.slots {
    group.score_at(at, ranks) == pages.char_score(page, record, slot.field, slot.position.index)
  } by {
    slot_is_spelled(group, form, page, ranks, record, at)
  }

  prove group.exact_score(ranks) == slots_score(group.slots, page, record)
}

proof fn a_field_is_counted_once(groups: [Group], page: Page, record: Record, field: Size) {
  require field < page.size <= 1 << 48, is_in_one_group(field, groups)
  claim field_score(page, record, field)
    == groups.sum(group => share(group.spans, page, record, field))
}
