// Looks for what rules a page out by itself, before the search can waste work on other doubts.

import ../pages { Page }
import ../rules/checks { Check, code_in, scheme_of }
import ../rules/code_lengths {
  could_have_right_length, has_right_length, is_choice_of, is_separator,
}
import ../rules/forms { Form, matchers_of }
import ./groups { Group, Link, the_scope_spells_the_code }
import ./search { Search, reject_everything }
import ./splitting { field_alone, is_field_alone, is_part_of, is_split_of }
import ./standing

pub data Screening { finding: Finding, work: Int }

pub type Finding =
  // Each field has a reading that fits, and each code can have a right length.
  | clear
  // These checks, which are one field's format or one check digit, reject all of some group.
  | fault(List<Check>, ProofOnly<Group>)
  // The work ran out on this search of one field by itself.
  | undecided(Search)

pub fn screen(form: Form, page: Page, groups: [Group], work_limit: Int) -> Screening {
  require page.size == form.fields.size, work_limit >= 0
  claim 0 <= result.work <= work_limit
  claim if result.finding is :undecided(_) { result.work == work_limit }
  claim if result.finding is :undecided(search) {
    search.is_sound()
      and standing.standing_of(search) is :unsolved
      and any field in 0..page.size { is_field_alone(search.group, form, field) }
  }

  claim if is_split_of(groups, form, page) and result.finding is :fault(failed, group) {
    is_part_of(group, form, page) and reject_everything(failed, group)
  }

  for group in groups {
    link = group.links.first_where(link => has_wrong_length(group, link)) else continue
    return Screening { finding: :fault([link.constraint.check], proof_only(group)), work: 0 }
  }

  // Each field is searched by itself, so the ways of mending one never meet those of another.
  suspects = groups.flat_map(group => misread_fields(form, group))
  apart = suspects.map(field => {
    field_alone(form, page, field) catch _ {
      panic("a page that was split has no hopeless position")
    }
  })

  searches = standing.run(apart, :solve, work_limit)
  work = searches.sum(search => search.steps)
  index = standing.weakest(searches) else return Screening { finding: :clear, work }
  search = searches[index]
  finding: Finding = match standing.standing_of(search) {
    :solved(_) => :clear
    :impossible => :fault(search.failed_checks(), proof_only(search.group))
    :unsolved => :undecided(search)
  }

  Screening { finding, work }
}

// The fields whose first choices don't fit their formats.
fn misread_fields(form: Form, group: Group) -> List<Size> {
  ranks = group.first_choices()
  group.spans.filter_map((field, span) => {
    matcher = matchers_of(form)[field]
    fits = matcher.takes_any_mix(span.end - span.start) or matcher.fits(group.text(span, ranks))
    if fits { none } else { field }
  })
}

// Whether it's a check digit whose code has a wrong length in every combination.
fn has_wrong_length(group: Group, link: Link) -> Bool {
  claim every ranks: List<Size> {
    if result and group.has(ranks) { not group.satisfies(link, ranks) }
  }

  scheme = scheme_of(link.constraint.check) else return false

  // Nearly always, the scanner's first choices settle it.
  first_choices = link.scope.map(slot => group.slots[slot].options[0].char)
  if has_right_length(scheme, first_choices.filter(char => not is_separator(char))) { return false }

  positions = link.scope.map(slot => group.slots[slot].options.map(option => option.char))

  // The code that any combination spells is one of these choices.
  prove every ranks: List<Size> {
    every texts: List<Text> {
      if group.has(ranks) and group.spells(link, ranks, texts) {
        is_choice_of(positions, code_in(texts))
      }
    }
  } by {
    if group.has(ranks) and group.spells(link, ranks, texts) {
      the_scope_spells_the_code(group, link, ranks, texts)
    }
  }

  not could_have_right_length(scheme, positions)
}
