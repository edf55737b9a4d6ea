// Why the groups add up to the page.

part of splitting

spec fn have_the_same_fields(groups: [Group], others: [Group]) -> Bool {
  groups.size == others.size and every at, group in groups {
    identical(group.slots, others[at].slots) and identical(group.spans, others[at].spans)
  }
}

spec fn have_true_links(groups: [Group], form: Form) -> Bool {
  every group in groups {
    every link in group.links { is_link_of(link, form, group.spans) }
  }
}

proof fn a_new_span_adds_its_field(
  before: Map<Size, Span>,
  after: Map<Size, Span>,
  page: Page,
  field: Size,
  record: Record,
) {
  require field < page.size <= 1 << 48, not before.has(field)
  require every other: Size { after.has(other) == (other == field or before.has(other)) }
  claim fields_score(after, page, record)
    == fields_score(before, page, record) + field_score(page, record, field)

  sum_differs_at(
    range_list(0, page.size),
    field,
    at => share(after, page, record, at),
    at => share(before, page, record, at),
  )
}
