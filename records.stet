// Puts the groups' combinations back together as a whole record.

import ./rules/forms { Form }
import ./scans { Alternative }
import ./search/search { Search }

// A valid record, with its fields in the form's order.
pub data Reading { fields: Map<Text, Text>, score: Int }

Reading is Shown {
  fn text(self) -> Text { @fields.map((name, text) => "{name}={text}").join(" ") }
}

// Takes the best combination of each group, or the second best of the one at `second_in`.
pub fn assemble(
  form: Form,
  page: [List<List<Alternative>>],
  searches: [Search],
  second_in: Size? = none,
) -> Reading {
  claim result.score == total_score(searches, second_in)

  var texts = List.filled(form.fields.size, Text("")), score = 0
  for index, search in searches {
    candidate = search.found[if second_in == index { 1 } else { 0 }]
    score += candidate.score
    for field, span in search.group.spans {
      texts[field] = search.group.text(span, candidate.ranks)
    }
  }

  // The search works on a rearranged page, so its answer is held against what the caller gave.
  if not is_offered(page, texts) or not form.passes(texts) {
    panic("the search chose an invalid record")
  }

  var fields = Map<Text, Text>()
  for index, field in form.fields { fields[field.name] = texts[index] }
  Reading { fields, score }
}

fn is_offered(page: [List<List<Alternative>>], texts: [Text]) -> Bool {
  for field, positions in page {
    chars = texts[field].char_list()
    if chars.size != positions.size { return false }
    for index, offered in positions {
      if not offered.any(alternative => alternative.char == chars[index]) { return false }
    }
  }

  true
}

pub spec fn total_score(searches: [Search], second_in: Size?) -> Int {
  range_list(0, searches.size).sum(at => chosen_score(searches, second_in, at))
}

spec fn chosen_score(searches: [Search], second_in: Size?, index: Int) -> Int {
  search = searches.get(index) else return 0
  search.found.get(if second_in is some(at) and at == index { 1 } else { 0 })?.score else 0
}

pub proof fn second_choice_costs_its_gap(searches: [Search], index: Size) {
  claim if index < searches.size and searches[index].found is [best, second, ..] {
    total_score(searches, none) - total_score(searches, index) == best.score - second.score
  }
}
