// Picks the most plausible complete record from uncertain character readings, using the check
// digits, ranges and sums that connect its fields.
//
// Describe a kind of page once, as a Form. Then put what the scanner saw in a Scan, and `choose`.

pub module

part readings_proofs

import ./corrections
import ./holds { are_those_over }
import ./inspection { could_keep_a_top_character, has_rivals, position_to_inspect }
import ./pages { Page, Record, has_just_the_fields, is_on, is_valid, page_of, score_on }
import ./records { are_searches_of, chosen_picks, has_choices, tells_apart }
import ./rules/check_digits
import ./rules/checks
import ./rules/formats
import ./rules/forms
import ./scans
import ./search/groups { Group }
import ./search/outcomes { Outcome, search_page }
import ./search/screening { screen }
import ./search/search { Search, reject_everything, runner_up_differs }
import ./search/slots
import ./search/splitting { is_field_alone, split }
import ./search/standing { are_the_best, are_valid, groups_of, leads_by, shortfall }
import ./search/translation { Picks, all_spell, picks_of }

pub type Form = forms.Form
pub type Field = forms.Field
pub type Format = formats.Format
pub type Check = checks.Check
pub type Scheme = check_digits.Scheme
pub type Weighting = check_digits.Weighting
pub type FormError = forms.FormError
pub type Mistake = checks.Mistake

pub type Scan = scans.Scan
pub type Alternative = scans.Alternative
pub type Score = scans.Score
pub type Position = scans.Position
pub type ScanError = scans.ScanError

pub type Reading = records.Reading
pub type Correction = corrections.Correction
pub type Cost = corrections.Cost
pub type Limits = holds.Limits
pub type Lead = standing.Lead

pub type Margin = Int where it >= 0
pub type Work = Int where it >= 0

pub const default_work_limit = 100_000

pub data Report {
  verdict: Verdict,
  // Where a person could most usefully look. If there's a runner-up, it differs from the best
  // there, unless the page is held. It's marked as illegible only if there's nowhere else to look.
  inspect: Position?,
  // The number of combinations that were tried after the scanner's first choices.
  work: Int,
}

pub type Verdict =
  // No other valid record is within the margin.
  | accepted(Choice)
  // The runner-up is within the margin.
  | too_close(Choice)
  // The work ran out before the best record was found, or else before its rivals were ruled out.
  | out_of_work(Choice?)
  // The best record has a correction that's over a limit. This takes the place of those above.
  | held(Hold)
  // Every combination was ruled out, so more work wouldn't help.
  | no_valid_reading(Obstacle)

// Whether the search stopped without having found the runner-up, or shown that there's none.
spec fn Verdict.is_unfinished(self) -> Bool {
  self is :out_of_work(_) or (@choice() is some(choice) and choice.lead is :at_least(_))
}

spec fn Verdict.choice(self) -> Choice? {
  if self is :accepted(choice) | :too_close(choice) | :out_of_work(some(choice)) {
    choice
  } else if self is :held(hold) {
    hold.choice
  } else {
    none
  }
}

pub data Choice { best: Reading, lead: Lead, runner_up: Reading? }

// There's a runner-up just when the lead is exact, and it's that far behind.
spec fn Choice.is_consistent(self) -> Bool {
  match @runner_up {
    some(rival) => @lead is :exactly(points) and points == @best.score - rival.score
    none => @lead is not :exactly(_)
  }
}

// Both records are valid and have their true scores. No other valid record is ahead of the best, or
// nearer to it than the lead says.
spec fn Choice.is_true_to(self, form: Form, page: Page) -> Bool {
  best = @best.fields.values()
  @is_consistent()
    and @best.is_true_to(form, page)
    and (if @runner_up is some(rival) {
      rival.is_true_to(form, page) and rival.fields.values() != best
    } else {
      true
    })
    and every other: Record {
      if is_valid(form, page, other) and other != best {
        @lead.allows_rival(@best.score - score_on(page, other))
      }
    }
}

pub data Hold {
  choice: Choice,
  // The best record's corrections that are over a limit, with the costliest first.
  over_limit: List<Correction>,
  // The fields to compare with the paper, in the form's order: those with such a correction, and
  // all that checks connect to them.
  fields: List<Text>,
}

// No reading that fits these fields' formats passes all of these checks.
pub data Obstacle { fields: List<Text>, checks: List<Text> }

spec fn Obstacle.rules_out_all(self, form: Form, page: Page) -> Bool {
  every record: Record { not (is_on(page, record) and @lets_through(form, record)) }
}

spec fn Obstacle.lets_through(self, form: Form, record: Record) -> Bool {
  record.size == form.fields.size
    and (every index, field in form.fields {
      if @fields.has(field.name) { forms.matchers_of(form)[index].accepts(record[index]) }
    })
    and every constraint in forms.constraints_of(form) {
      if @checks.has(constraint.check.name) { constraint.holds_of(record) }
    }
}

spec fn Obstacle.names(self, check: Check) -> Bool {
  @checks.has(check.name) and every field in check.fields { @fields.has(field) }
}

// Searches for the best valid record and its runner-up. The best is accepted only if every other
// valid record scores more than `margin` below it, and none of its corrections is over the
// `limits`.
pub fn choose(
  form: Form,
  scan: Scan,
  margin: Margin,
  work_limit: Work = default_work_limit,
  limits: Limits = Limits {},
) -> Report fails ScanError {
  claim succeeds == (has_just_the_fields(form, scan) and limits.are_for(form))
  claim if succeeds { result.work <= work_limit }
  claim if succeeds and result.verdict.is_unfinished() { result.work == work_limit }
  claim if succeeds and result.verdict is :too_close(choice) {
    choice.runner_up is not none and choice.lead is :exactly(points) and points <= margin
  }

  claim if succeeds and page_of(form, scan) returns page {
    match result.verdict {
      :accepted(choice) | :too_close(choice) | :out_of_work(some(choice)) =>
        choice.is_true_to(form, page)
      :held(hold) => hold.choice.is_true_to(form, page)
      :out_of_work(none) => true
      :no_valid_reading(obstacle) => obstacle.rules_out_all(form, page)
        and every record: Record { not is_valid(form, page, record) }
    }
  }

  // A record is never accepted while another valid one is within the margin.
  claim if succeeds and result.verdict is :accepted(choice) and page_of(form, scan) returns page {
    every other: Record {
      if is_valid(form, page, other) and other != choice.best.fields.values() {
        score_on(page, other) < score_on(page, choice.best.fields.values()) - margin
      }
    }
  }

  // A page is held just when its best record is known, and overrules the scanner by more than a
  // limit.
  claim if succeeds
      and result.verdict.choice() is some(choice)
      and page_of(form, scan) returns page {
    (result.verdict is :held(_)) == limits.are_broken_by(form, page, choice.best.fields.values())
  }

  // A held page says which corrections are over, and names a position where there's a choice to
  // make.
  claim if succeeds and result.verdict is :held(hold) and page_of(form, scan) returns page {
    are_those_over(hold.over_limit, hold.choice.best.corrections, limits)
      and result.inspect is some(position)
      and has_rivals(form, page, position)
  }

  // Nobody is sent away from the costliest correction, if its field can't do without it.
  claim if succeeds
      and result.verdict is :held(hold)
      and hold.over_limit.first() is some(costliest)
      and not scan.is_illegible(costliest.position)
      and page_of(form, scan) returns page {
    result.inspect == costliest.position
      or could_keep_a_top_character(form, page, hold.choice.best, costliest.position)
  }

  // Unless the page is held, looking at the position rules out the best record or the runner-up.
  claim if succeeds
      and result.verdict is not :held(_)
      and result.verdict.choice() is some(choice)
      and choice.runner_up is some(rival) {
    result.inspect is some(position) and tells_apart(position, choice.best, rival)
  }

  // When the work runs out on a field by itself, the position is in that field.
  claim if succeeds
      and page_of(form, scan) returns page
      and split(form, page) returns parts
      and screen(form, page, parts, work_limit) returns screening
      and screening.finding is :undecided(search) {
    search.found.is_empty()
      and result.inspect is some(position)
      and any index, field in form.fields {
        position.field == field.name and is_field_alone(search.group, form, index)
      }
  }

  // With no valid reading, a position is named only if nothing that was offered there suits it, and
  // some character that a person might see there would.
  claim if succeeds
      and result.verdict is :no_valid_reading(_)
      and result.inspect is some(position)
      and page_of(form, scan) returns page {
    any index, field in form.fields {
      position.field == field.name
        and slots.is_hopeless(form, page, index, position.index)
        and forms.matchers_of(form)[index].admits_something(position.index, page[index].size)
    }
  }

  // Nobody is sent back to a character that they couldn't read, while a look elsewhere would help.
  claim if succeeds and result.inspect is some(position) and scan.is_illegible(position) {
    match result.verdict {
      :no_valid_reading(_) => false
      :held(hold) => every each in hold.over_limit { scan.is_illegible(each.position) }
      :accepted(choice) | :too_close(choice) | :out_of_work(some(choice)) => every other: Position {
        if choice.runner_up is some(rival) and tells_apart(other, choice.best, rival) {
          scan.is_illegible(other)
        }
      }
      :out_of_work(none) => true
    }
  }

  page = page_of(form, scan)
  holds.check_names(limits, form)
  (outcome, work) = search_page(form, page, work_limit)
  verdict = verdict_on(outcome, form, page, margin, limits)
  inspect = position_to_inspect(verdict, outcome, limits, form, page, scans.marks_of(scan))
  Report { verdict, inspect, work }
}

fn verdict_on(outcome: Outcome, form: Form, page: Page, margin: Margin, limits: Limits) -> Verdict {
  spec is_true_to_page = outcome.is_true_to(form, page)
  claim if is_true_to_page and result is :no_valid_reading(obstacle) {
    obstacle.rules_out_all(form, page)
  }

  match outcome {
    :hopeless(unreadable) => {
      obstacle = obstacle_of([checks.format_check(unreadable.position.field)])
      proof if is_true_to_page {
        a_hopeless_position_leaves_no_record(form, page, unreadable.position, obstacle)
      }

      :no_valid_reading(obstacle)
    }
    :fault(failed, group) => {
      obstacle = obstacle_of(failed)
      proof if is_true_to_page { a_group_stops_the_page(form, page, group, failed, obstacle) }
      :no_valid_reading(obstacle)
    }
    // Any other obstacle could blame sound fields, while one may be unreadable.
    :undecided(_) => :out_of_work(none)
    :searched(searches) =>
      apply_limits(judge(form, page, searches, margin), limits, form, page, searches)
  }
}

// Holds the page if its best record overrules the scanner too far.
fn apply_limits(
  take verdict: Verdict,
  limits: Limits,
  form: Form,
  page: Page,
  searches: [Search],
) -> Verdict {
  spec plain = old verdict
  claim identical(result.choice(), plain.choice())
  claim result is :held(_) or identical(result, plain)
  claim if plain is not :held(_)
      and plain.choice() is some(choice)
      and choice.best.is_true_to(form, page) {
    (result is :held(_)) == limits.are_broken_by(form, page, choice.best.fields.values())
      and if result is :held(hold) {
        are_those_over(hold.over_limit, choice.best.corrections, limits)
          and every each in hold.over_limit { has_rivals(form, page, each.position) }
      }
  }

  :accepted(choice) | :too_close(choice) | :out_of_work(some(choice)) = verdict else return verdict
  over_limit = holds.over_limit(choice.best.corrections, limits)
  proof if choice.best.is_true_to(form, page) {
    (listed, record) = (choice.best.corrections, choice.best.fields.values())
    holds.the_list_shows_what_is_over(over_limit, listed, limits, form, page, record)
    inspection.each_correction_has_rivals(listed, form, page, record)
  }

  if over_limit.is_empty() { return verdict }
  fields = holds.fields_to_compare(form, searches, over_limit)
  :held(Hold { choice, over_limit, fields })
}

fn judge(form: Form, page: Page, searches: [Search], margin: Margin) -> Verdict {
  // This isn't a `proved require`, which every program that imports the package would have to
  // prove.
  spec are_true = are_searches_of(searches, form, page)
  claim result is not :held(_)
  claim if result.choice() is some(choice) { choice.is_consistent() }
  claim if are_true and result.choice() is some(choice) {
    leads_by(searches, choice.lead) and choice.is_true_to(form, page)
  }

  // A record is never accepted while another valid one is within the margin.
  claim if result is :accepted(choice) { choice.lead.clears(margin) }
  claim every picks: Picks {
    if are_true and result is :accepted(_) and are_valid(searches, picks) {
      are_the_best(searches, picks) or shortfall(searches, picks) > margin
    }
  }

  claim if are_true and result.choice() is some(choice) and choice.runner_up is some(rival) {
    standing.weakest(searches) is some(index)
      and differ_as_found(searches[index], choice.best, rival)
      and differ_only_as_found(searches[index], choice.best, rival)
  }

  claim if are_true and result is :no_valid_reading(obstacle) {
    obstacle.rules_out_all(form, page) and every picks: Picks { not are_valid(searches, picks) }
  }

  claim every record: Record {
    if are_true and is_valid(form, page, record) { result is not :no_valid_reading(_) }
  } by {
    a_valid_record_has_valid_picks(form, page, searches, record)
  }

  claim if result is :no_valid_reading(_) {
    standing.weakest(searches) is some(index)
      and standing.standing_of(searches[index]) is :impossible
  }

  claim if standing.is_settled(searches) { not result.is_unfinished() }
  claim if result is :out_of_work(some(choice)) { choice.lead is :at_least(_) }

  weakest = standing.weakest(searches)
  lead = match standing.standing_of_page(searches) {
    :impossible => {
      search = searches[weakest else panic("a page without fields is never impossible")]
      failed = search.failed_checks()
      obstacle = obstacle_of(failed)
      proof if are_true {
        a_group_stops_the_page(form, page, search.group, failed, obstacle)
      }

      return :no_valid_reading(obstacle)
    }
    :unsolved => return :out_of_work(none)
    :solved(found) => found
  }

  best = records.assemble(form, page, searches)
  runner_up = if lead is :exactly(_) {
    some(records.assemble(form, page, searches, second_in: weakest))
  } else {
    none
  }

  proof if weakest is some(index) { records.second_choice_costs_its_gap(searches, index) }
  proof if are_true {
    prove every other: Record {
      if is_valid(form, page, other) and other != best.fields.values() {
        lead.allows_rival(best.score - score_on(page, other))
      }
    } by {
      the_best_leads(form, page, searches, best, lead, other)
    }

    if runner_up is some(rival) and weakest is some(index) {
      the_runner_up_differs(form, page, searches, index, best, rival)
      the_runner_up_differs_nowhere_else(form, page, searches, index, best, rival)
    }
  }

  decide(Choice { best, lead, runner_up }, margin)
}

fn decide(take choice: Choice, margin: Margin) -> Verdict {
  if choice.lead.clears(margin) { return :accepted(choice) }
  if choice.lead is :exactly(_) { :too_close(choice) } else { :out_of_work(choice) }
}

fn obstacle_of(failed: [Check]) -> Obstacle {
  claim every check in failed { result.names(check) }

  Obstacle {
    fields: Set.of(failed.flat_map(check => check.fields)).keys(),
    checks: failed.map(check => check.name),
  }
}

// Turns a probability into a score, or odds into a margin: 1,000 points are a factor of ten. It's
// none unless the number is finite and above 0.
pub fn score_of(likelihood: F64) -> Score? {
  Score.of(try (1000.0 * likelihood.log10()).round().to_int())
}
