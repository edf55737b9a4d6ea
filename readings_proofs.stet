// Why what's true of the groups' searches is true of the caller's form and scan.

part of readings

proof fn a_hopeless_position_leaves_no_record(form: Form, page: Page, position: Position) {
  require any field in 0..form.fields.size { slots.is_hopeless(form, page, field, position.index) }
  claim every record: Record { not is_valid(form, page, record) }

  prove every record: Record {
    every field in 0..form.fields.size {
      not (is_valid(form, page, record) and slots.is_hopeless(form, page, field, position.index))
    }
  } by {
    forms.accepted_fields_fit(form, record, field)
    prove pages.is_field_on(page, record, field)
    prove form.fields[field].format.admits(
      pages.char_in(record, field, position.index),
      position.index,
      page[field].size,
    )
  }
}

proof fn a_valid_record_has_valid_picks(
  form: Form,
  page: Page,
  searches: [Search],
  record: Record,
) {
  require are_searches_of(searches, form, page), is_valid(form, page, record)

  spec picks = picks_of(groups_of(searches), record)
  claim are_valid(searches, picks) and all_spell(groups_of(searches), picks, record)

  translation.a_valid_record_is_searched(groups_of(searches), form, page, record)
}

proof fn the_best_leads_every_record(
  form: Form,
  page: Page,
  searches: [Search],
  best: Reading,
  lead: Lead,
) {
  spec groups = groups_of(searches)
  spec best_picks = chosen_picks(searches, none)

  require are_searches_of(searches, form, page),
    has_choices(searches, none),
    leads_by(searches, lead)
  require best.is_true_to(form, page), best.score == records.total_score(searches, none)
  require all_spell(groups, best_picks, best.fields.values())

  claim every other: Record {
    if is_valid(form, page, other) and other != best.fields.values() {
      lead.allows_rival(best.score - score_on(page, other))
    }
  } by {
    picks = picks_of(groups, other)
    a_valid_record_has_valid_picks(form, page, searches, other)
    if are_the_best(searches, picks) {
      prove picks == best_picks
      translation.same_picks_same_record(groups, form, page, picks, other, best.fields.values())
    }

    translation.scores_add_up(groups, form, page, picks, other)
    records.shortfall_is_the_difference(searches, picks)
  }
}

proof fn the_runner_up_differs(
  form: Form,
  page: Page,
  searches: [Search],
  index: Size,
  best: Reading,
  rival: Reading,
) {
  spec groups = groups_of(searches)

  require are_searches_of(searches, form, page), index < searches.size, has_choices(searches, index)
  require all_spell(groups, chosen_picks(searches, none), best.fields.values())
  require all_spell(groups, chosen_picks(searches, index), rival.fields.values())

  require best.is_true_to(form, page), rival.is_true_to(form, page)

  claim best.fields.values() != rival.fields.values()
  claim differ_as_found(searches[index], best, rival)

  found = searches[index].found
  runner_up_differs(searches[index])
  prove translation.spells(groups[index], found[0].ranks, best.fields.values())
  prove translation.spells(groups[index], found[1].ranks, rival.fields.values())
  prove every at, slot in groups[index].slots {
    found[0].ranks[at] == found[1].ranks[at] or tells_apart(slot.position, best, rival)
  } by {
    a_reading_shows_a_slot(form, page, groups[index], found[0].ranks, best, at)
    a_reading_shows_a_slot(form, page, groups[index], found[1].ranks, rival, at)
  }

  prove every at in 0..groups[index].slots.size {
    if best.fields.values() == rival.fields.values() { found[0].ranks[at] == found[1].ranks[at] }
  } by {
    translation.slot_is_spelled(groups[index], form, page, found[0].ranks, best.fields.values(), at)
    translation.slot_is_spelled(
      groups[index],
      form,
      page,
      found[1].ranks,
      rival.fields.values(),
      at,
    )
  }
}

// Where the search's first two combinations differ, so do these records.
spec fn differ_as_found(search: Search, best: Reading, rival: Reading) -> Bool {
  search.found is [first, second, ..] and every at, slot in search.group.slots {
    first.ranks.get(at) == second.ranks.get(at) or tells_apart(slot.position, best, rival)
  }
}

proof fn a_reading_shows_a_slot(
  form: Form,
  page: Page,
  group: Group,
  ranks: [Size],
  reading: Reading,
  at: Size,
) {
  require splitting.is_part_of(group, form, page), at < group.slots.size
  require reading.is_true_to(form, page), translation.spells(group, ranks, reading.fields.values())

  spec slot = group.slots[at]
  claim slots.has_no_repeats(slot.options)
  claim reading.char_at(slot.position) == slot.options[ranks[at]].char

  translation.slot_is_spelled(group, form, page, ranks, reading.fields.values(), at)
  prove reading.fields.keys()[slot.field] == slot.position.field
  prove reading.fields.get(slot.position.field) == reading.fields.values()[slot.field]
  prove pages.is_field_on(page, reading.fields.values(), slot.field)
}
