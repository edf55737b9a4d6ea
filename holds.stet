// Decides whether a record overrules the scanner too far, and what a person should then compare
// with the paper. The search knows nothing of this.

import ./corrections { Correction, Cost, are_corrections_of, overrules_by_over }
import ./marks { Marks }
import ./pages { Page, Record, chars_of }
import ./records { Reading }
import ./rules/forms { Form, matchers_of }
import ./scans { Position, ScanError }
import ./search/inspection { closest_call_among, closest_call_in }
import ./search/search { Search }
import ./search/slots { Slot }
import ./search/splitting { is_split_of }
import ./search/standing { groups_of }

// The most that any one correction may cost: anywhere on the page, and in the fields of these
// names. Where both apply, it has to be within both.
pub data Limits { page: Cost? = none, fields: Map<Text, Cost> = Map() }

// A misspelled name would otherwise leave its field without a limit.
pub fn check_names(limits: Limits, form: Form) fails ScanError {
  claim succeeds == limits.are_for(form)
  claim if fails ScanError(error) {
    error is :limit_on_unknown_field(name)
      and limits.fields.has(name)
      and not is_field_of(form, name)
  }

  if limits.fields.is_empty() { return }
  names = Set.of(form.fields.map(field => field.name))
  for name, _ in limits.fields {
    if not names.has(name) { fail :limit_on_unknown_field(name) }
  }
}

// The costliest comes first, and ties keep their order.
pub fn over_limit(corrections: [Correction], limits: Limits) -> List<Correction> {
  claim are_those_over(result, corrections, limits)

  corrections
    .filter(
      each => exceeds(each, limits.page) or exceeds(each, limits.fields.get(each.position.field))
    )
    .sorted_by(each => -each.cost)
}

fn exceeds(correction: Correction, limit: Cost?) -> Bool {
  limit is some(most) and correction.cost > most
}

// The fields of each group that has one of these corrections, in the form's order.
pub fn fields_to_compare(form: Form, searches: [Search], corrections: [Correction]) -> List<Text> {
  corrected = Set.of(corrections.map(each => each.position.field))
  searches
    .map(search => search.group.spans.keys())
    .filter(fields => fields.any(field => corrected.has(form.fields[field].name)))
    .flat_map(fields => fields)
    .sorted()
    .map(field => form.fields[field].name)
}

// If the checks overruled a character that its field could have kept, by more than the page allows,
// the real mistake is probably somewhere less certain. Otherwise the correction itself is what
// needs a look.
pub fn where_to_look(
  correction: Correction,
  best: Reading,
  limits: Limits,
  form: Form,
  page: Page,
  searches: [Search],
) -> Position {
  claim if is_split_of(groups_of(searches), form, page)
      and has_rivals(form, page, correction.position) {
    has_rivals(form, page, result)
  }

  claim if is_split_of(groups_of(searches), form, page) {
    result == correction.position
      or could_keep_a_top_character(form, page, best, correction.position)
  }

  if not exceeds(correction, limits.page) { return correction.position }
  for search in searches {
    slot =
      search.group.slots.first_where(slot => slot.position == correction.position) else continue
    if not fits_with_top_put_back(best, slot, form, page) { return correction.position }
    proof if is_split_of(groups_of(searches), form, page) {
      prove every each in search.group.slots {
        if each.options.size > 1 { has_rivals(form, page, each.position) }
      } by {
        two_options_are_rivals(each, form, page)
      }
    }

    return closest_call_in(search.group)
      else panic("the top character and the chosen one both suit")
  }

  panic("each position is in some group")
}

// Several characters may tie for the top score, and any of them will do. One that isn't among the
// slot's options doesn't suit the position, so it needn't be tried.
fn fits_with_top_put_back(best: Reading, slot: Slot, form: Form, page: Page) -> Bool {
  claim if result and slot.is_true_to(form, page) {
    could_keep_a_top_character(form, page, best, slot.position)
  }

  top = slot.options[0].score
  if page[slot.field][slot.position.index].any(each => each.score > top) { return false }
  slot.options.any(option => {
    option.score == top
      and matchers_of(form)[slot.field]
        .fits(with_char(best.fields[slot.position.field], slot.position.index, option.char))
  })
}

fn with_char(text: Str, index: Size, char: Char) -> Text {
  claim is_changed_to(char, index, chars_of(text), chars_of(result))

  var chars = text.char_list()
  chars[index] = char
  Text.from_chars(chars)
}

// Where to look when the usual position is marked. It's none if every useful one is.
pub fn where_else_to_look(
  over_limit: [Correction],
  fields: [Text],
  searches: [Search],
  marks: Marks,
) -> Position? {
  claim if result is some(position) {
    not marks.has(position)
      and ((any each in over_limit { each.position == position }) or any search in searches {
        any slot in search.group.slots { slot.position == position and slot.options.size > 1 }
      })
  }

  claim if result is none {
    every each in over_limit { marks.has(each.position) }
  }

  if over_limit.first_where(each => not marks.has(each.position)) is some(correction) {
    return correction.position
  }

  compared = Set.of(fields)
  closest_call_among(searches.flat_map(search => {
    search.group.slots.filter(
      slot => compared.has(slot.position.field) and not marks.has(slot.position)
    )
  }))
}

// Claims are written in these terms.

pub spec fn Limits.are_for(self, form: Form) -> Bool {
  every name, _ in @fields { is_field_of(form, name) }
}

spec fn is_field_of(form: Form, name: Str) -> Bool {
  any field in form.fields { field.name == name }
}

// Somewhere, the record's character is further below an offered one than a limit allows. This goes
// by the scan alone, and not by a list of corrections.
pub spec fn Limits.are_broken_by(self, form: Form, page: Page, record: Record) -> Bool {
  page.size == form.fields.size and any field in 0..page.size {
    any index in 0..page[field].size {
      (@page is some(most) and overrules_by_over(most, page, record, field, index))
        or (@fields.get(form.fields[field].name) is some(own)
          and overrules_by_over(own, page, record, field, index))
    }
  }
}

spec fn Limits.forbid(self, correction: Correction) -> Bool {
  (@page is some(most) and correction.cost > most)
    or (@fields.get(correction.position.field) is some(own) and correction.cost > own)
}

// The list has just those of the corrections that are over a limit, with the costliest first.
pub spec fn are_those_over(list: [Correction], corrections: [Correction], limits: Limits) -> Bool {
  (every each in list { corrections.has(each) and limits.forbid(each) })
    and (every each in corrections {
      if limits.forbid(each) { list.has(each) }
    })
    and every j in 0..list.size {
      every i in 0..j { list[i].cost >= list[j].cost }
    }
}

// The scanner offered at least two different characters at the position.
pub spec fn has_rivals(form: Form, page: Page, position: Position) -> Bool {
  page.size == form.fields.size and any field in 0..page.size {
    form.fields[field].name == position.field
      and position.index < page[field].size
      and any a in page[field][position.index] {
        any b in page[field][position.index] { a.char != b.char }
      }
  }
}

// The reading's field would still fit its format with a top-scoring character at the position.
pub spec fn could_keep_a_top_character(
  form: Form,
  page: Page,
  reading: Reading,
  position: Position,
) -> Bool {
  page.size == form.fields.size and any field in 0..page.size {
    form.fields[field].name == position.field
      and position.index < page[field].size
      and reading.fields.get(position.field) is some(text)
      and any top in page[field][position.index] {
        (every other in page[field][position.index] { other.score <= top.score })
          and any changed: Text {
            is_changed_to(top.char, position.index, chars_of(text), chars_of(changed))
              and matchers_of(form)[field].accepts(changed)
          }
      }
  }
}

spec fn is_changed_to(char: Char, index: Int, before: [Char], after: [Char]) -> Bool {
  after.size == before.size and every at, each in after {
    each == if at == index { char } else { before[at] }
  }
}

pub proof fn the_list_shows_what_is_over(
  list: [Correction],
  corrections: [Correction],
  limits: Limits,
  form: Form,
  page: Page,
  record: Record,
) {
  require are_corrections_of(corrections, form, page, record),
    are_those_over(list, corrections, limits)
  claim (list.size > 0) == limits.are_broken_by(form, page, record)
  claim every each in list { has_rivals(form, page, each.position) }
}

pub proof fn each_doubt_has_rivals(searches: [Search], form: Form, page: Page) {
  require is_split_of(groups_of(searches), form, page)
  claim every search in searches {
    every slot in search.group.slots {
      if slot.options.size > 1 { has_rivals(form, page, slot.position) }
    }
  } by {
    two_options_are_rivals(slot, form, page)
  }
}

proof fn two_options_are_rivals(slot: Slot, form: Form, page: Page) {
  require slot.is_true_to(form, page)
  claim if slot.options.size > 1 { has_rivals(form, page, slot.position) }
}
