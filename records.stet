// Puts the groups' combinations back together as a whole record.

import ./corrections { Correction, are_corrections_of, corrections_in }
import ./pages { Page, Record, chars_of, is_valid, score_on }
import ./rules/forms { Form }
import ./scans { Position }
import ./search/groups { Group }
import ./search/search { Search }
import ./search/splitting { is_in_one_group, is_split_of }
import ./search/standing { groups_of }
import ./search/translation {
  Picks, all_spell, are_valid_for, score_of_pick, score_of_picks, spells_field,
}

// A valid record, with its fields and its corrections in the form's order.
pub data Reading { fields: Map<Text, Text>, score: Int, corrections: List<Correction> }

Reading is Shown {
  fn text(self) -> Text { @fields.map((name, text) => "{name}={text}").join(" ") }
}

// It has the form's fields, its texts are a valid record, and its score and its corrections are
// that record's.
pub spec fn Reading.is_true_to(self, form: Form, page: Page) -> Bool {
  @fields.keys() == form.fields.map(field => field.name)
    and is_valid(form, page, @fields.values())
    and @score == score_on(page, @fields.values())
    and are_corrections_of(@corrections, form, page, @fields.values())
}

// Whether the two have different characters at the position.
pub spec fn tells_apart(position: Position, a: Reading, b: Reading) -> Bool {
  a.char_at(position) is some(ours) and b.char_at(position) is some(theirs) and ours != theirs
}

pub spec fn Reading.char_at(self, position: Position) -> Char? {
  chars_of(try @fields.get(position.field)).get(position.index)
}

// Takes the best combination of each group, or the second best of the one at `second_in`.
pub fn assemble(form: Form, page: Page, searches: [Search], second_in: Size? = none) -> Reading {
  spec have_a_record = can_be_assembled(searches, form, page, second_in)
  claim result.score == total_score(searches, second_in)
  claim if have_a_record {
    result.is_true_to(form, page)
      and all_spell(groups_of(searches), chosen_picks(searches, second_in), result.fields.values())
  }

  texts = record_of(form, page, searches, second_in)

  // The record is proved to be valid without this check, which is a second line of defense.
  if not is_offered(page, texts) or not form.passes(texts) {
    panic("the search chose an invalid record")
  }

  var score = 0
  for index, search in searches { score += search.found[choice_in(index, second_in)].score }
  prove score == total_score(searches, second_in)
  proof if have_a_record {
    chosen_scores(searches, second_in)
    translation.scores_add_up(
      groups_of(searches),
      form,
      page,
      chosen_picks(searches, second_in),
      texts,
    )
  }

  Reading { fields: named(form, texts), score, corrections: corrections_in(form, page, texts) }
}

fn choice_in(index: Int, second_in: Size?) -> Size {
  if second_in == index { 1 } else { 0 }
}

fn record_of(form: Form, page: Page, searches: [Search], second_in: Size?) -> Record {
  spec have_a_record = can_be_assembled(searches, form, page, second_in)
  spec groups = groups_of(searches)
  spec picks = chosen_picks(searches, second_in)
  claim if have_a_record {
    all_spell(groups, picks, result) and is_valid(form, page, result)
  }

  proof if have_a_record { chosen_scores(searches, second_in) }
  var texts = List.filled(form.fields.size, Text(""))
  for index, search in searches {
    invariant if have_a_record {
      every at in 0..index {
        every field, _ in groups[at].spans { spells_field(groups[at], picks[at], texts, field) }
      }
    }

    // This group overwrites no field of an earlier one.
    proof if have_a_record {
      prove every at in 0..index {
        every field, _ in groups[at].spans { not search.group.spans.has(field) }
      } by {
        prove field < page.size
        prove is_in_one_group(field, groups)
      }
    }

    write_fields(edit texts, search.group, search.found[choice_in(index, second_in)].ranks)
  }

  proof if have_a_record {
    translation.what_is_found_is_valid(groups, form, page, picks, texts)
  }

  texts
}

fn write_fields(edit texts: Record, group: Group, ranks: [Size]) {
  claim texts.size == old texts.size
  claim every field, _ in group.spans { spells_field(group, ranks, texts, field) }
  claim every field in 0..texts.size {
    group.spans.has(field) or texts[field] == (old texts)[field]
  }

  for field, span in group.spans { texts[field] = group.text(span, ranks) }
}

fn named(form: Form, texts: Record) -> Map<Text, Text> {
  require texts.size == form.fields.size
  claim result.keys() == form.fields.map(field => field.name) and result.values() == texts

  var fields = Map<Text, Text>()
  for index, field in form.fields {
    invariant fields.keys() == form.fields[..index].map(each => each.name)
      and fields.values() == texts[..index]

    fields[field.name] = texts[index]
  }

  fields
}

fn is_offered(page: Page, texts: [Text]) -> Bool {
  for field, positions in page {
    chars = texts[field].char_list()
    if chars.size != positions.size { return false }
    for index, offered in positions {
      if not offered.any(alternative => alternative.char == chars[index]) { return false }
    }
  }

  true
}

pub spec fn are_searches_of(searches: [Search], form: Form, page: Page) -> Bool {
  page.size <= 1 << 48
    and is_split_of(groups_of(searches), form, page)
    and every search in searches { search.is_sound() }
}

// They're searches of this page, and each has found the combination that's wanted of it.
spec fn can_be_assembled(searches: [Search], form: Form, page: Page, second_in: Size?) -> Bool {
  are_searches_of(searches, form, page) and has_choices(searches, second_in)
}

pub spec fn has_choices(searches: [Search], second_in: Size?) -> Bool {
  every index, search in searches {
    search.found.size > Int(second_in is some(at) and at == index)
  }
}

pub spec fn chosen_picks(searches: [Search], second_in: Size?) -> Picks {
  opaque

  claim result.size == searches.size and every index in 0..searches.size {
    result[index] == chosen_ranks(searches, second_in, index)
  }

  range_list(0, searches.size).map(at => chosen_ranks(searches, second_in, at))
}

pub spec fn chosen_ranks(searches: [Search], second_in: Size?, index: Int) -> List<Size> {
  search = searches.get(index) else return []
  search.found.get(if second_in is some(at) and at == index { 1 } else { 0 })?.ranks else []
}

pub proof fn chosen_scores(searches: [Search], second_in: Size?) {
  require has_choices(searches, second_in), every search in searches { search.is_sound() }

  spec picks = chosen_picks(searches, second_in)
  claim are_valid_for(groups_of(searches), picks)
  claim total_score(searches, second_in) == score_of_picks(groups_of(searches), picks)

  prove every at in 0..searches.size {
    chosen_score(searches, second_in, at) == score_of_pick(groups_of(searches), picks, at)
  }
}

pub spec fn total_score(searches: [Search], second_in: Size?) -> Int {
  range_list(0, searches.size).sum(at => chosen_score(searches, second_in, at))
}

spec fn chosen_score(searches: [Search], second_in: Size?, index: Int) -> Int {
  search = searches.get(index) else return 0
  search.found.get(if second_in is some(at) and at == index { 1 } else { 0 })?.score else 0
}

pub proof fn second_choice_costs_its_gap(searches: [Search], index: Size) {
  claim if index < searches.size and searches[index].found is [best, second, ..] {
    total_score(searches, none) - total_score(searches, index) == best.score - second.score
  }
}

pub proof fn shortfall_is_the_difference(searches: [Search], picks: Picks) {
  require has_choices(searches, none), picks.size == searches.size
  claim standing.shortfall(searches, picks)
    == total_score(searches, none) - score_of_picks(groups_of(searches), picks)

  prove every at in 0..searches.size {
    standing.shortfall_at(searches, picks, at)
      == chosen_score(searches, none, at) - score_of_pick(groups_of(searches), picks, at)
  }
}
