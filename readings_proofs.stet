// Why what's true of the groups' searches is true of the caller's form and scan.

part of readings

import ./records { chosen_picks, has_choices }
import ./search/groups { Group }
import ./search/search { reject_everything, runner_up_differs }
import ./search/standing { are_the_best, are_valid, groups_of, leads_by }
import ./search/translation { all_spell, picks_of }

proof fn a_hopeless_position_leaves_no_record(
  form: Form,
  page: Page,
  position: Position,
  obstacle: Obstacle,
) {
  require obstacle.fields.has(position.field)
  require any index, field in form.fields {
    field.name == position.field and slots.is_hopeless(form, page, index, position.index)
  }

  claim obstacle.rules_out_all(form, page)
  claim every record: Record { not is_valid(form, page, record) }

  // Whichever character a record has at that position, its field doesn't fit.
  prove every index in 0..form.fields.size {
    every record: Record {
      if slots.is_hopeless(form, page, index, position.index) and is_on(page, record) {
        not forms.matchers_of(form)[index].accepts(record[index]) and not form.accepts(record)
      }
    }
  } by {
    if form.accepts(record) { forms.accepted_fields_fit(form, record, index) }
  }
}

proof fn a_group_stops_the_page(
  form: Form,
  page: Page,
  group: Group,
  failed: [Check],
  obstacle: Obstacle,
) {
  require splitting.is_part_of(group, form, page), page.size == form.fields.size
  require reject_everything(failed, group), every check in failed { obstacle.names(check) }
  claim obstacle.rules_out_all(form, page)

  // A record that got past the obstacle would be a combination that got past the failed checks.
  prove every record: Record {
    every link in group.links {
      if is_on(page, record)
          and obstacle.lets_through(form, record)
          and obstacle.names(link.constraint.check) {
        group.satisfies(link, translation.ranks_of(group, record))
      }
    }
  } by {
    ranks = translation.ranks_of(group, record)
    prove splitting.is_link_of(link, form, group.spans)
    prove link.constraint.is_looked_up_in(form.fields, forms.matchers_of(form))
      and link.constraint.holds_of(record)
    prove every at, field in link.constraint.fields {
      translation.spells_field(group, ranks, record, field)
    } by {
      translation.a_fitting_field_is_kept(group, form, page, record, field)
    }

    // The link reads the record's own texts.
    translation.a_link_judges_as_its_constraint(group, link, ranks, record)
  }

  prove every record: Record {
    not (is_on(page, record) and obstacle.lets_through(form, record))
  } by {
    prove group.has(translation.ranks_of(group, record))
  }
}

proof fn a_valid_record_has_valid_picks(
  form: Form,
  page: Page,
  searches: [Search],
  record: Record,
) {
  require are_searches_of(searches, form, page), is_valid(form, page, record)

  spec picks = picks_of(groups_of(searches), record)
  claim are_valid(searches, picks) and all_spell(groups_of(searches), picks, record)

  translation.a_valid_record_is_searched(groups_of(searches), form, page, record)
}

proof fn the_best_leads(
  form: Form,
  page: Page,
  searches: [Search],
  best: Reading,
  lead: Lead,
  other: Record,
) {
  spec groups = groups_of(searches)
  spec best_picks = chosen_picks(searches, none)

  require are_searches_of(searches, form, page),
    has_choices(searches, none),
    leads_by(searches, lead)
  require best.is_true_to(form, page), best.score == records.total_score(searches, none)
  require all_spell(groups, best_picks, best.fields.values())
  require is_valid(form, page, other), other != best.fields.values()
  require searches.size <= 1 << 48  // The proof is much slower if it has to work this out.

  claim lead.is_true_of_rival(best.score - score_on(page, other))

  picks = picks_of(groups, other)
  a_valid_record_has_valid_picks(form, page, searches, other)

  // Another record has another combination in some group.
  prove not are_the_best(searches, picks) by {
    if are_the_best(searches, picks) {
      prove picks == best_picks
      translation.same_picks_same_record(groups, form, page, picks, other, best.fields.values())
    }
  }

  translation.scores_add_up(groups, form, page, picks, other)
  records.shortfall_is_the_difference(searches, picks)
}

proof fn the_runner_up_differs(
  form: Form,
  page: Page,
  searches: [Search],
  index: Size,
  best: Reading,
  rival: Reading,
) {
  spec groups = groups_of(searches)

  require are_searches_of(searches, form, page), index < searches.size, has_choices(searches, index)
  require all_spell(groups, chosen_picks(searches, none), best.fields.values())
  require all_spell(groups, chosen_picks(searches, index), rival.fields.values())

  require best.is_true_to(form, page), rival.is_true_to(form, page)

  claim best.fields.values() != rival.fields.values()
  claim differ_as_found(searches[index], best, rival)

  found = searches[index].found
  runner_up_differs(searches[index])
  prove every at, slot in groups[index].slots {
    found[0].ranks[at] == found[1].ranks[at] or tells_apart(slot.position, best, rival)
  } by {
    a_reading_shows_a_slot(form, page, groups[index], found[0].ranks, best, at)
    a_reading_shows_a_slot(form, page, groups[index], found[1].ranks, rival, at)
  }
}

// Where the search's first two combinations differ, so do these records.
spec fn differ_as_found(search: Search, best: Reading, rival: Reading) -> Bool {
  search.found is [first, second, ..] and every at, slot in search.group.slots {
    first.ranks.get(at) == second.ranks.get(at) or tells_apart(slot.position, best, rival)
  }
}

proof fn the_runner_up_differs_nowhere_else(
  form: Form,
  page: Page,
  searches: [Search],
  index: Size,
  best: Reading,
  rival: Reading,
) {
  spec groups = groups_of(searches)
  spec ours = chosen_picks(searches, none)
  spec theirs = chosen_picks(searches, index)

  require are_searches_of(searches, form, page), index < searches.size, has_choices(searches, index)
  require all_spell(groups, ours, best.fields.values()),
    all_spell(groups, theirs, rival.fields.values())
  require best.is_true_to(form, page), rival.is_true_to(form, page)

  claim differ_only_as_found(searches[index], best, rival)

  prove every home, group in groups {
    every at, slot in group.slots {
      if tells_apart(slot.position, best, rival) {
        home == index and ours[home][at] != theirs[home][at]
      }
    }
  } by {
    a_reading_shows_a_slot(form, page, group, ours[home], best, at)
    a_reading_shows_a_slot(form, page, group, theirs[home], rival, at)
  }

  prove every position: Position {
    if tells_apart(position, best, rival) {
      any group in groups {
        any slot in group.slots { slot.position == position }
      }
    }
  } by {
    if tells_apart(position, best, rival) {
      a_character_has_a_slot(form, page, groups, best, position)
    }
  }
}

// These records differ only where the search's first two combinations do.
spec fn differ_only_as_found(search: Search, best: Reading, rival: Reading) -> Bool {
  search.found is [first, second, ..] and every position: Position {
    if tells_apart(position, best, rival) {
      any at, slot in search.group.slots {
        slot.position == position and first.ranks.get(at) != second.ranks.get(at)
      }
    }
  }
}

proof fn a_character_has_a_slot(
  form: Form,
  page: Page,
  groups: [Group],
  reading: Reading,
  position: Position,
) {
  require splitting.is_split_of(groups, form, page), reading.is_true_to(form, page)
  require reading.char_at(position) is not none
  claim any group in groups {
    any slot in group.slots { slot.position == position }
  }

  field = form.fields.find_where(each => each.name == position.field) else 0
  prove field < page.size and form.fields[field].name == position.field
  prove reading.fields.get(position.field) == reading.fields.values()[field]
  prove position.index < page[field].size
  prove splitting.is_in_one_group(field, groups)
  prove every group in groups {
    if group.spans.get(field) is some(span) {
      group.slots.get(span.start + position.index)?.position == position
    }
  }
}

proof fn a_reading_shows_a_slot(
  form: Form,
  page: Page,
  group: Group,
  ranks: [Size],
  reading: Reading,
  at: Size,
) {
  require splitting.is_part_of(group, form, page), at < group.slots.size
  require reading.is_true_to(form, page), translation.spells(group, ranks, reading.fields.values())

  spec slot = group.slots[at]
  claim slots.has_no_repeats(slot.options)
  claim reading.char_at(slot.position) == slot.options[ranks[at]].char

  translation.slot_is_spelled(group, form, page, ranks, reading.fields.values(), at)
}

// Limits never change the best record, the runner-up, the lead or the work. A page that isn't held
// gets the report that it would get without them.
pub proof fn limits_only_hold(
  form: Form,
  scan: Scan,
  margin: Margin,
  work_limit: Work,
  limits: Limits,
) {
  claim if choose(form, scan, margin, work_limit) returns plain
      and choose(form, scan, margin, work_limit, limits) returns report {
    report.work == plain.work
      and identical(report.verdict.choice(), plain.verdict.choice())
      and (report.verdict is :held(_) or identical(report, plain))
  }
}

// Marks change nothing in a report but the position that's named.
pub proof fn marks_only_move_the_position(
  form: Form,
  a: Scan,
  b: Scan,
  margin: Margin,
  work_limit: Work,
  limits: Limits,
) {
  require identical(a.fields, b.fields)
  claim if choose(form, a, margin, work_limit, limits) returns first
      and choose(form, b, margin, work_limit, limits) returns second {
    identical(first.verdict, second.verdict) and first.work == second.work
  }
}

// If the position that would be named without marks isn't marked, it's still the one that's named.
pub proof fn an_unmarked_position_stays(
  form: Form,
  unmarked: Scan,
  scan: Scan,
  margin: Margin,
  work_limit: Work,
  limits: Limits,
) {
  require identical(unmarked.fields, scan.fields)
  require every position: Position { not unmarked.is_illegible(position) }
  claim if choose(form, unmarked, margin, work_limit, limits) returns plain
      and choose(form, scan, margin, work_limit, limits) returns report
      and not (plain.inspect is some(usual) and scan.is_illegible(usual)) {
    report.inspect == plain.inspect
  }

  if page_of(form, scan) returns page
      and search_page(form, page, work_limit) returns searched
      and verdict_on(searched.0, form, page, margin, limits) returns verdict {
    (no_marks, marks) = (scans.marks_of(unmarked), scans.marks_of(scan))
    inspection.marks_elsewhere_change_nothing(
      verdict, searched.0, limits, form, page, no_marks, marks,
    )
  }
}
