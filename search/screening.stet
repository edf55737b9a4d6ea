// Looks for what rules a page out by itself, before the search can waste work on other doubts.

import ../rules/checks { Check, code_in, scheme_of }
import ../rules/code_lengths {
  could_have_right_length, has_right_length, is_choice_of, is_separator,
}
import ../rules/forms
import ./groups { Group, Link }
import ./search { reject_everything }

// A check whose code has a wrong length in every combination.
pub fn wrong_length_in(group: Group) -> Check? {
  claim if result is some(check) { reject_everything([check], group) }

  group.links.first_where(link => has_wrong_length(group, link))?.constraint.check
}

fn has_wrong_length(group: Group, link: Link) -> Bool {
  claim every ranks: List<Size> {
    if result and group.has(ranks) { not group.satisfies(link, ranks) }
  }

  scheme = scheme_of(link.constraint.check) else return false

  // Nearly always, the scanner's first choices settle it.
  first_choices = link.scope.map(slot => group.slots[slot].options[0].char)
  if has_right_length(scheme, first_choices.filter(char => not is_separator(char))) { return false }

  positions = link.scope.map(slot => group.slots[slot].options.map(option => option.char))

  // Whatever the link accepts is one of these choices, and has a right length.
  prove every ranks: List<Size> {
    every texts: List<Text> {
      if group.has(ranks) and group.spells(link, ranks, texts) {
        is_choice_of(positions, code_in(texts))
          and (link.constraint.check.allows_length_of(texts) or not link.constraint.accepts(texts))
      }
    }
  } by {
    if group.has(ranks) and group.spells(link, ranks, texts) {
      groups.the_scope_spells_the_code(group, link, ranks, texts)
      if link.constraint.accepts(texts) {
        forms.accepted_codes_have_right_lengths(link.constraint, texts)
      }
    }
  }

  not could_have_right_length(scheme, positions)
}
