// The terms in which claims speak of the position to inspect, and the lemmas that they need.

part of inspection

// It's unmarked if any of them is. Of those that are marked as it is, none has less advantage.
spec fn Doubt.comes_first(self, doubts: [Doubt], marks: Marks) -> Bool {
  every other in doubts {
    (marks.has(@slot.position), @advantage) <= (marks.has(other.slot.position), other.advantage)
  }
}

// It's at this slot, and no change to another option there costs less than its advantage.
spec fn Doubt.is_call_at(self, group: Group, ranks: [Size], at: Int) -> Bool {
  0 <= at < min(group.slots.size, ranks.size)
    and @slot.position == group.slots[at].position
    and group.slots[at].options.size > 1
    and (any rank, option in group.slots[at].options {
      rank != ranks[at] and @advantage == group.score_at(at, ranks) - option.score
    })
    and every rank, option in group.slots[at].options {
      rank == ranks[at] or @advantage <= group.score_at(at, ranks) - option.score
    }
}

// The two differ at this slot, and it's unmarked if any such slot is. Of those that are marked as
// it is, there's none where the best is less far ahead.
spec fn is_weakest_difference(
  group: Group,
  best: [Size],
  rival: [Size],
  marks: Marks,
  slot: Int,
) -> Bool {
  0 <= slot < best.size == rival.size
    and best[slot] != rival[slot]
    and every other in 0..best.size {
      best[other] == rival[other]
        or (is_marked(group, marks, slot), group.score_at(slot, best) - group.score_at(slot, rival))
          <= (
            is_marked(group, marks, other),
            group.score_at(other, best) - group.score_at(other, rival),
          )
    }
}

// The slot is unmarked if any with a doubt is. Of those that are marked as it is, no change of one
// character costs less than some change at this slot does.
spec fn is_closest_call(group: Group, ranks: [Size], marks: Marks, slot: Int) -> Bool {
  0 <= slot < ranks.size == group.slots.size and any rank, option in group.slots[slot].options {
    rank != ranks[slot]
      and no_change_comes_before(
        group,
        ranks,
        marks,
        slot,
        group.score_at(slot, ranks) - option.score,
      )
  }
}

spec fn no_change_comes_before(
  group: Group,
  ranks: [Size],
  marks: Marks,
  slot: Int,
  cost: Int,
) -> Bool {
  every other in 0..min(ranks.size, group.slots.size) {
    every rank, option in group.slots[other].options {
      rank == ranks[other]
        or (is_marked(group, marks, slot), cost)
          <= (is_marked(group, marks, other), group.score_at(other, ranks) - option.score)
    }
  }
}

spec fn is_marked(group: Group, marks: Marks, slot: Int) -> Bool {
  0 <= slot < group.slots.size and marks.has(group.slots[slot].position)
}

spec fn leading_ranks(search: Search) -> List<Size> {
  search.found.first()?.ranks else search.group.slots.map(_ => Size(0))
}

spec fn has_doubt_at(group: Group, position: Position) -> Bool {
  any slot in group.slots { slot.position == position and slot.options.size > 1 }
}

spec fn is_in_doubt(position: Position, searches: [Search]) -> Bool {
  any search in searches { has_doubt_at(search.group, position) }
}

// The scanner offered at least two different characters at the position.
pub spec fn has_rivals(form: Form, page: Page, position: Position) -> Bool {
  page.size == form.fields.size and any field in 0..page.size {
    form.fields[field].name == position.field
      and position.index < page[field].size
      and any a in page[field][position.index] {
        any b in page[field][position.index] { a.char != b.char }
      }
  }
}

// The reading's field would still fit its format with a top-scoring character at the position.
pub spec fn could_keep_a_top_character(
  form: Form,
  page: Page,
  reading: Reading,
  position: Position,
) -> Bool {
  page.size == form.fields.size and any field in 0..page.size {
    form.fields[field].name == position.field
      and position.index < page[field].size
      and reading.fields.get(position.field) is some(text)
      and any top in page[field][position.index] {
        (every other in page[field][position.index] { other.score <= top.score })
          and any changed: Text {
            is_changed_to(top.char, position.index, chars_of(text), chars_of(changed))
              and matchers_of(form)[field].accepts(changed)
          }
      }
  }
}

spec fn is_changed_to(char: Char, index: Int, before: [Char], after: [Char]) -> Bool {
  after.size == before.size and every at, each in after {
    each == if at == index { char } else { before[at] }
  }
}

proof fn each_doubt_has_rivals(searches: [Search], form: Form, page: Page) {
  require is_split_of(groups_of(searches), form, page)
  claim every search in searches {
    every slot in search.group.slots {
      if slot.options.size > 1 { has_rivals(form, page, slot.position) }
    }
  } by {
    two_options_are_rivals(slot, form, page)
  }
}

proof fn two_options_are_rivals(slot: Slot, form: Form, page: Page) {
  require slot.is_true_to(form, page)
  claim if slot.options.size > 1 { has_rivals(form, page, slot.position) }
}

// If the position that would be named without marks isn't marked, it's still the one that's named.
pub proof fn marks_elsewhere_change_nothing(
  verdict: Verdict,
  outcome: Outcome,
  limits: Limits,
  form: Form,
  page: Page,
  no_marks: Marks,
  marks: Marks,
) {
  require every position: Position { not no_marks.has(position) }
  claim if position_to_inspect(verdict, outcome, limits, form, page, no_marks) returns plain
      and position_to_inspect(verdict, outcome, limits, form, page, marks) returns named
      and not (plain is some(usual) and marks.has(usual)) {
    named == plain
  }
}
