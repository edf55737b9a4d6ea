// Decides whether a record overrules the scanner too far, and which fields a person should then
// compare with the paper. The search knows nothing of this.

import ./corrections { Correction, Cost, are_corrections_of, overrules_by_over }
import ./pages { Page, Record }
import ./rules/forms { Form }
import ./scans { ScanError }
import ./search/search { Search }

// The most that any one correction may cost: anywhere on the page, and in the fields of these
// names. Where both apply, it has to be within both.
pub data Limits { page: Cost? = none, fields: Map<Text, Cost> = Map() }

// A misspelled name would otherwise leave its field without a limit.
pub fn check_names(limits: Limits, form: Form) fails ScanError {
  claim succeeds == limits.are_for(form)
  claim if fails ScanError(error) {
    error is :limit_on_unknown_field(name)
      and limits.fields.has(name)
      and not is_field_of(form, name)
  }

  if limits.fields.is_empty() { return }
  names = Set.of(form.fields.map(field => field.name))
  for name, _ in limits.fields {
    if not names.has(name) { fail :limit_on_unknown_field(name) }
  }
}

// The costliest comes first, and ties keep their order.
pub fn over_limit(corrections: [Correction], limits: Limits) -> List<Correction> {
  claim are_those_over(result, corrections, limits)

  corrections
    .filter(
      each => exceeds(each, limits.page) or exceeds(each, limits.fields.get(each.position.field))
    )
    .sorted_by(each => -each.cost)
}

pub fn exceeds(correction: Correction, limit: Cost?) -> Bool {
  limit is some(most) and correction.cost > most
}

// The fields of each group that has one of these corrections, in the form's order.
pub fn fields_to_compare(form: Form, searches: [Search], corrections: [Correction]) -> List<Text> {
  corrected = Set.of(corrections.map(each => each.position.field))
  searches
    .map(search => search.group.spans.keys())
    .filter(fields => fields.any(field => corrected.has(form.fields[field].name)))
    .flat_map(fields => fields)
    .sorted()
    .map(field => form.fields[field].name)
}

// Claims are written in these terms.

pub spec fn Limits.are_for(self, form: Form) -> Bool {
  every name, _ in @fields { is_field_of(form, name) }
}

spec fn is_field_of(form: Form, name: Str) -> Bool {
  any field in form.fields { field.name == name }
}

// Somewhere, the record's character is further below an offered one than a limit allows. This goes
// by the scan alone, and not by a list of corrections.
pub spec fn Limits.are_broken_by(self, form: Form, page: Page, record: Record) -> Bool {
  page.size == form.fields.size and any field in 0..page.size {
    any index in 0..page[field].size {
      (@page is some(most) and overrules_by_over(most, page, record, field, index))
        or (@fields.get(form.fields[field].name) is some(own)
          and overrules_by_over(own, page, record, field, index))
    }
  }
}

spec fn Limits.forbid(self, correction: Correction) -> Bool {
  (@page is some(most) and correction.cost > most)
    or (@fields.get(correction.position.field) is some(own) and correction.cost > own)
}

// The list has just those of the corrections that are over a limit, with the costliest first.
pub spec fn are_those_over(list: [Correction], corrections: [Correction], limits: Limits) -> Bool {
  (every each in list { corrections.has(each) and limits.forbid(each) })
    and (every each in corrections {
      if limits.forbid(each) { list.has(each) }
    })
    and every j in 0..list.size {
      every i in 0..j { list[i].cost >= list[j].cost }
    }
}

pub proof fn the_list_shows_what_is_over(
  list: [Correction],
  corrections: [Correction],
  limits: Limits,
  form: Form,
  page: Page,
  record: Record,
) {
  require are_corrections_of(corrections, form, page, record),
    are_those_over(list, corrections, limits)
  claim (list.size > 0) == limits.are_broken_by(form, page, record)
}
