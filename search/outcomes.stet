// Takes a page through each stage of the search, and says where that ended.

import ../pages { Page }
import ../records { are_searches_of }
import ../rules/checks { Check }
import ../rules/forms { Form }
import ./groups { Group }
import ./screening { Screening, screen }
import ./search { Search, reject_everything }
import ./slots { Hopeless }
import ./splitting { is_part_of, split }
import ./standing { standing_of }

pub type Outcome =
  // Nothing that was offered at this position suits its format.
  | hopeless(Hopeless)
  // These checks, which are one field's format or one check digit, reject all of some group.
  | fault(List<Check>, ProofOnly<Group>)
  // The work ran out on this search of one field by itself.
  | undecided(Search)
  // Each group was searched, until the page was settled or the work ran out.
  | searched(List<Search>)

// Returns the outcome, and the work that it took.
pub fn search_page(form: Form, page: Page, work_limit: Int) -> (Outcome, Int) {
  claim result.0.is_true_to(form, page)

  groups = split(form, page) catch hopeless { return (:hopeless(hopeless), 0) }
  Screening { finding, work } = screen(form, page, groups, work_limit)
  match take finding {
    :fault(failed, group) => (:fault(failed, group), work)
    :undecided(search) => (:undecided(search), work)
    :clear => {
      searches = standing.run(groups, :settle, work_limit - work)
      steps = searches.sum(search => search.steps)
      (:searched(searches), work + steps)
    }
  }
}

pub spec fn Outcome.is_true_to(self, form: Form, page: Page) -> Bool {
  page.size == form.fields.size and match self {
    :hopeless(hopeless) => hopeless.is_true_to(form, page)
    :fault(failed, group) => is_part_of(group, form, page) and reject_everything(failed, group)
    :undecided(search) => search.is_sound() and standing_of(search) is :unsolved
    :searched(searches) => are_searches_of(searches, form, page)
  }
}
