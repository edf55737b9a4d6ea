// Decides whether a record overrules the scanner too far, and what a person should then compare
// with the paper. The search knows nothing of this.

import ./corrections { Correction, Cost }
import ./pages { Page }
import ./rules/forms { Form }
import ./scans { Position, ScanError }
import ./search/inspection { closest_call_in }
import ./search/search { Search }

// The most that any one correction may cost: anywhere on the page, and in the fields of these
// names. Where both apply, it has to be within both.
pub data Limits { page: Cost? = none, fields: Map<Text, Cost> = Map() }

// A misspelled name would otherwise leave its field without a limit.
pub fn check_names(limits: Limits, form: Form) fails ScanError {
  if limits.fields.is_empty() { return }
  names = Set.of(form.fields.map(field => field.name))
  for name, _ in limits.fields {
    if not names.has(name) { fail :limit_on_unknown_field(name) }
  }
}

// The costliest comes first, and ties keep their order.
pub fn over_limit(corrections: [Correction], limits: Limits) -> List<Correction> {
  corrections
    .filter(
      each => exceeds(each, limits.page) or exceeds(each, limits.fields.get(each.position.field))
    )
    .sorted_by(each => -each.cost)
}

fn exceeds(correction: Correction, limit: Cost?) -> Bool {
  limit is some(most) and correction.cost > most
}

// The fields of each group that has one of these corrections, in the form's order.
pub fn fields_to_compare(form: Form, searches: [Search], corrections: [Correction]) -> List<Text> {
  corrected = Set.of(corrections.map(each => each.position.field))
  searches
    .map(search => search.group.spans.keys())
    .filter(fields => fields.any(field => corrected.has(form.fields[field].name)))
    .flat_map(fields => fields)
    .sorted()
    .map(field => form.fields[field].name)
}

// If the checks overruled a suitable character by more than the page allows, the real mistake is
// probably somewhere less certain. Otherwise the correction itself is what needs a look.
pub fn where_to_look(
  correction: Correction,
  limits: Limits,
  page: Page,
  searches: [Search],
) -> Position {
  if not exceeds(correction, limits.page) { return correction.position }
  for search in searches {
    slot =
      search.group.slots.first_where(slot => slot.position == correction.position) else continue
    is_top_suitable =
      page[slot.field][slot.position.index].all(each => each.score <= slot.options[0].score)
    if not is_top_suitable { return correction.position }
    return closest_call_in(search.group)
      else panic("the top character and the chosen one both suit")
  }

  panic("each position is in some group")
}
