// Picks the most plausible complete record from uncertain character readings, using the check
// digits, ranges and sums that connect its fields.
//
// Describe a kind of page once, as a Form. Then put what the scanner saw in a Scan, and `choose`.

pub module

part verdicts, readings_terms, readings_proofs

import ./corrections
import ./holds { are_those_over }
import ./inspection { could_keep_a_top_character, has_rivals, position_to_inspect }
import ./pages { Page, Record, has_just_the_fields, is_on, is_valid, page_of, score_on }
import ./records { tells_apart }
import ./rules/check_digits
import ./rules/checks
import ./rules/formats
import ./rules/forms
import ./scans
import ./search/outcomes { search_page }
import ./search/screening { screen }
import ./search/slots
import ./search/splitting { is_field_alone, split }
import ./search/standing

pub type Form = forms.Form
pub type Field = forms.Field
pub type Format = formats.Format
pub type Check = checks.Check
pub type Scheme = check_digits.Scheme
pub type Weighting = check_digits.Weighting
pub type FormError = forms.FormError
pub type Mistake = checks.Mistake

pub type Scan = scans.Scan
pub type Alternative = scans.Alternative
pub type Score = scans.Score
pub type Position = scans.Position
pub type ScanError = scans.ScanError

pub type Reading = records.Reading
pub type Correction = corrections.Correction
pub type Cost = corrections.Cost
pub type Limits = holds.Limits
pub type Lead = standing.Lead

pub type Margin = Int where it >= 0
pub type Work = Int where it >= 0

pub const default_work_limit = 100_000

pub data Report {
  verdict: Verdict,
  // Where a person could most usefully look. If there's a runner-up, it differs from the best
  // there, unless the page is held. It's marked as illegible only if there's nowhere else to look.
  inspect: Position?,
  // The number of combinations that were tried after the scanner's first choices.
  work: Int,
}

pub type Verdict =
  // No other valid record is within the margin.
  | accepted(Choice)
  // The runner-up is within the margin.
  | too_close(Choice)
  // The work ran out before the best record was found, or else before its rivals were ruled out.
  | out_of_work(Choice?)
  // The best record has a correction that's over a limit. This takes the place of those above.
  | held(Hold)
  // Every combination was ruled out, so more work wouldn't help.
  | no_valid_reading(Obstacle)

pub data Choice { best: Reading, lead: Lead, runner_up: Reading? }

pub data Hold {
  choice: Choice,
  // The best record's corrections that are over a limit, with the costliest first.
  over_limit: List<Correction>,
  // The fields to compare with the paper, in the form's order: those with such a correction, and
  // all that checks connect to them.
  fields: List<Text>,
}

// No reading that fits these fields' formats passes all of these checks.
pub data Obstacle { fields: List<Text>, checks: List<Text> }

// Searches for the best valid record and its runner-up. The best is accepted only if every other
// valid record scores more than `margin` below it, and none of its corrections is over the
// `limits`.
pub fn choose(
  form: Form,
  scan: Scan,
  margin: Margin,
  work_limit: Work = default_work_limit,
  limits: Limits = Limits {},
) -> Report fails ScanError {
  claim succeeds == (has_just_the_fields(form, scan) and limits.are_for(form))
  claim if succeeds { result.work <= work_limit }
  claim if succeeds and result.verdict.is_unfinished() { result.work == work_limit }
  claim if succeeds and result.verdict is :too_close(choice) {
    choice.runner_up is not none and choice.lead is :exactly(points) and points <= margin
  }

  claim if succeeds and page_of(form, scan) returns page {
    match result.verdict {
      :accepted(choice) | :too_close(choice) | :out_of_work(some(choice)) =>
        choice.is_true_to(form, page)
      :held(hold) => hold.choice.is_true_to(form, page)
      :out_of_work(none) => true
      :no_valid_reading(obstacle) => obstacle.rules_out_all(form, page)
        and every record: Record { not is_valid(form, page, record) }
    }
  }

  // A record is never accepted while another valid one is within the margin.
  claim if succeeds and result.verdict is :accepted(choice) and page_of(form, scan) returns page {
    every other: Record {
      if is_valid(form, page, other) and other != choice.best.fields.values() {
        score_on(page, other) < score_on(page, choice.best.fields.values()) - margin
      }
    }
  }

  // A page is held just when its best record is known, and overrules the scanner by more than a
  // limit.
  claim if succeeds
      and result.verdict.choice() is some(choice)
      and page_of(form, scan) returns page {
    (result.verdict is :held(_)) == limits.are_broken_by(form, page, choice.best.fields.values())
  }

  // A held page says which corrections are over, and names a position where there's a choice to
  // make.
  claim if succeeds and result.verdict is :held(hold) and page_of(form, scan) returns page {
    are_those_over(hold.over_limit, hold.choice.best.corrections, limits)
      and result.inspect is some(position)
      and has_rivals(form, page, position)
  }

  // Nobody is sent away from the costliest correction, if its field can't do without it.
  claim if succeeds
      and result.verdict is :held(hold)
      and hold.over_limit.first() is some(costliest)
      and not scan.is_illegible(costliest.position)
      and page_of(form, scan) returns page {
    result.inspect == costliest.position
      or could_keep_a_top_character(form, page, hold.choice.best, costliest.position)
  }

  // Unless the page is held, looking at the position rules out the best record or the runner-up.
  claim if succeeds
      and result.verdict is not :held(_)
      and result.verdict.choice() is some(choice)
      and choice.runner_up is some(rival) {
    result.inspect is some(position) and tells_apart(position, choice.best, rival)
  }

  // When the work runs out on a field by itself, the position is in that field.
  claim if succeeds
      and page_of(form, scan) returns page
      and split(form, page) returns parts
      and screen(form, page, parts, work_limit) returns screening
      and screening.finding is :undecided(search) {
    search.found.is_empty()
      and result.inspect is some(position)
      and any index, field in form.fields {
        position.field == field.name and is_field_alone(search.group, form, index)
      }
  }

  // With no valid reading, a position is named only if nothing that was offered there suits it, and
  // some character that a person might see there would.
  claim if succeeds
      and result.verdict is :no_valid_reading(_)
      and result.inspect is some(position)
      and page_of(form, scan) returns page {
    any index, field in form.fields {
      position.field == field.name
        and slots.is_hopeless(form, page, index, position.index)
        and forms.matchers_of(form)[index].is_suited_by_something(position.index, page[index].size)
    }
  }

  // Nobody is sent back to a character that they couldn't read, while a look elsewhere would help.
  claim if succeeds and result.inspect is some(position) and scan.is_illegible(position) {
    match result.verdict {
      :no_valid_reading(_) => false
      :held(hold) => every each in hold.over_limit { scan.is_illegible(each.position) }
      :accepted(choice) | :too_close(choice) | :out_of_work(some(choice)) => every other: Position {
        if choice.runner_up is some(rival) and tells_apart(other, choice.best, rival) {
          scan.is_illegible(other)
        }
      }
      :out_of_work(none) => true
    }
  }

  page = page_of(form, scan)
  holds.check_names(limits, form)
  (outcome, work) = search_page(form, page, work_limit)
  verdict = verdict_on(outcome, form, page, margin, limits)
  inspect = position_to_inspect(verdict, outcome, limits, form, page, scans.marks_of(scan))
  Report { verdict, inspect, work }
}

// Turns a probability into a score, or odds into a margin: 1,000 points are a factor of ten. It's
// none unless the number is finite and above 0.
pub fn score_of(likelihood: F64) -> Score? {
  Score.of(try (1000.0 * likelihood.log10()).round().to_int())
}
