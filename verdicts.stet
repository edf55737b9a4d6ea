// Turns the outcome of a search into a verdict, and holds the page if it's over a limit.

part of readings

import ./records { are_searches_of }
import ./search/outcomes { Outcome }
import ./search/search { Search }

fn verdict_on(outcome: Outcome, form: Form, page: Page, margin: Margin, limits: Limits) -> Verdict {
  spec is_of_this_page = outcome.is_true_to(form, page)
  claim if is_of_this_page and result.choice() is some(choice) { choice.is_true_to(form, page) }
  claim if is_of_this_page and result is :no_valid_reading(obstacle) {
    obstacle.rules_out_all(form, page)
  }

  match outcome {
    :hopeless(hopeless) => {
      obstacle = obstacle_of([checks.format_check(hopeless.position.field)])
      proof if is_of_this_page {
        a_hopeless_position_leaves_no_record(form, page, hopeless.position, obstacle)
      }

      :no_valid_reading(obstacle)
    }
    :fault(failed, group) => {
      obstacle = obstacle_of(failed)
      proof if is_of_this_page { a_group_stops_the_page(form, page, group, failed, obstacle) }
      :no_valid_reading(obstacle)
    }
    // Any other obstacle could blame sound fields, while one may be unreadable.
    :undecided(_) => :out_of_work(none)
    :searched(searches) =>
      apply_limits(judge(form, page, searches, margin), limits, form, page, searches)
  }
}

// Holds the page if its best record overrules the scanner too far.
fn apply_limits(
  take verdict: Verdict,
  limits: Limits,
  form: Form,
  page: Page,
  searches: [Search],
) -> Verdict {
  spec plain = old verdict
  claim identical(result.choice(), plain.choice())
  claim result is :held(_) or identical(result, plain)
  claim if plain is not :held(_)
      and plain.choice() is some(choice)
      and choice.best.is_true_to(form, page) {
    (result is :held(_)) == limits.are_broken_by(form, page, choice.best.fields.values())
      and if result is :held(hold) {
        are_those_over(hold.over_limit, choice.best.corrections, limits)
          and every each in hold.over_limit { has_rivals(form, page, each.position) }
      }
  }

  :accepted(choice) | :too_close(choice) | :out_of_work(some(choice)) = verdict else return verdict
  over_limit = holds.over_limit(choice.best.corrections, limits)
  proof if choice.best.is_true_to(form, page) {
    (listed, record) = (choice.best.corrections, choice.best.fields.values())
    holds.the_list_shows_what_is_over(over_limit, listed, limits, form, page, record)
  }

  if over_limit.is_empty() { return verdict }
  fields = holds.fields_to_compare(form, searches, over_limit)
  :held(Hold { choice, over_limit, fields })
}

fn judge(form: Form, page: Page, searches: [Search], margin: Margin) -> Verdict {
  // This isn't a `proved require`, which every program that imports the package would have to
  // prove.
  spec are_of_this_page = are_searches_of(searches, form, page)
  claim result is not :held(_)
  claim if are_of_this_page and result.choice() is some(choice) { choice.is_true_to(form, page) }
  claim if result is :accepted(choice) { choice.lead.clears(margin) }
  claim if are_of_this_page
      and result.choice() is some(choice)
      and choice.runner_up is some(rival) {
    standing.weakest(searches) is some(index)
      and differ_as_found(searches[index], choice.best, rival)
      and differ_only_as_found(searches[index], choice.best, rival)
  }

  claim if are_of_this_page and result is :no_valid_reading(obstacle) {
    obstacle.rules_out_all(form, page)
  }

  claim if result is :no_valid_reading(_) {
    standing.weakest(searches) is some(index)
      and standing.standing_of(searches[index]) is :impossible
  }

  claim if standing.is_settled(searches) { not result.is_unfinished() }
  claim if result is :out_of_work(some(choice)) { choice.lead is :at_least(_) }

  weakest = standing.weakest(searches)
  lead = match standing.standing_of_page(searches) {
    :impossible => {
      search = searches[weakest else panic("a page without fields is never impossible")]
      failed = search.failed_checks()
      obstacle = obstacle_of(failed)
      proof if are_of_this_page {
        a_group_stops_the_page(form, page, search.group, failed, obstacle)
      }

      return :no_valid_reading(obstacle)
    }
    :unsolved => return :out_of_work(none)
    :solved(found) => found
  }

  best = records.assemble(form, page, searches)
  runner_up = if lead is :exactly(_) {
    some(records.assemble(form, page, searches, second_in: weakest))
  } else {
    none
  }

  proof if weakest is some(index) { records.second_choice_costs_its_gap(searches, index) }
  proof if are_of_this_page {
    prove every other: Record {
      if is_valid(form, page, other) and other != best.fields.values() {
        lead.is_true_of_rival(best.score - score_on(page, other))
      }
    } by {
      the_best_leads(form, page, searches, best, lead, other)
    }

    if runner_up is some(rival) and weakest is some(index) {
      the_runner_up_differs(form, page, searches, index, best, rival)
      the_runner_up_differs_nowhere_else(form, page, searches, index, best, rival)
    }
  }

  decide(Choice { best, lead, runner_up }, margin)
}

fn decide(take choice: Choice, margin: Margin) -> Verdict {
  if choice.lead.clears(margin) { return :accepted(choice) }
  if choice.lead is :exactly(_) { :too_close(choice) } else { :out_of_work(choice) }
}

fn obstacle_of(failed: [Check]) -> Obstacle {
  claim every check in failed { result.names(check) }

  Obstacle {
    fields: Set.of(failed.flat_map(check => check.fields)).keys(),
    checks: failed.map(check => check.name),
  }
}
