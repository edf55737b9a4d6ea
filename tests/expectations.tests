// Gives a random page to the package, and says what the model expects of its report.

import readings {
  Check, Choice, Field, Form, Format, Obstacle, Position, Reading, Report, Scan, choose,
}
import ./model {
  Faults, Records, corrections_of, could_be_typed_over, faults_of, field_of, is_hopeless, is_valid,
  names_of, offered_records, places_to_look, scores_at,
}
import ./plain_rules { Rule, fits, is_odd }
import ./random_pages { Page }

pub fn form_of(page: Page) -> Form {
  Form(page.fields, page.rules.map(rule => check_of(page, rule)))
}

pub fn scan_of(page: Page) -> Scan {
  var scan = Scan()
  for index, field in page.fields { scan.set(field.name, page.offered[index]) }
  scan
}

fn check_of(page: Page, rule: Rule) -> Check {
  match rule {
    :check_digit(scheme, fields) => Check.check_digit(scheme, names_of(page, fields))
    :range(field, low, high) => Check.range(page.fields[field].name, low, high)
    :in_order(fields) => Check.in_order(names_of(page, fields))
    :sum(parts, total, minus) =>
      Check.sum(names_of(page, parts), page.fields[total].name, names_of(page, minus))
    :odd(fields) => Check.custom(
      "odd {fields}",
      names_of(page, fields),
      fussy_is_odd(_, fields.map(at => page.fields[at].format)),
    )
  }
}

fn fussy_is_odd(texts: [Text], formats: List<Format>) -> Bool {
  for at, text in texts {
    if not fits(formats[at], text) { panic("a custom check was given a text that doesn't fit") }
  }

  is_odd(texts)
}

// No page has this many combinations.
pub const enough_work = 6561

// Returns the kinds of verdict that the page got, at limits from nothing to enough.
pub fn expect_agreement(page: Page, margin: Int) -> List<Text> {
  (form, scan) = (form_of(page), scan_of(page))
  records = offered_records(page)
  var valid = copy records
  valid.retain((texts, _) => is_valid(page, texts))
  faults = faults_of(page, records)

  [0, 1, 2, 5, 20, enough_work].map(work_limit => {
    report = choose(form, scan, margin, work_limit)
    kind = expect_right_report(report, margin, page, valid)
    expect_right_position(report, page)
    if report.verdict is :no_valid_reading(obstacle) {
      expect_right_obstacle(obstacle, page, records)
    }

    expect_faults_come_first(report, work_limit, page, faults)
    expect report.work <= work_limit
    if kind is "out of work" | "accepted early" {
      expect report.work == work_limit and work_limit < enough_work
    }

    // No work is done once the page is settled, so any less leaves it unsettled.
    if report.work > 0 {
      expect choose(form, scan, margin, report.work - 1).verdict is :out_of_work(_)
        | :accepted(Choice { lead: :at_least(_), .. })
    }

    Text(kind)
  })
}

// Returns the kind of verdict.
fn expect_right_report(report: Report, margin: Int, page: Page, valid: Records) -> Str {
  top = valid.values().max()
  contenders = valid.count((_, score) => top is some(best) and best - score <= margin)
  if report.verdict is :accepted(choice) | :too_close(choice) | :out_of_work(some(choice)) {
    expect_right_choice(choice, report.inspect, page, valid)
  }

  match report.verdict {
    :accepted(choice) => {
      expect contenders == 1
      if choice.lead is :at_least(_) { "accepted early" } else { "accepted" }
    }
    :too_close(_) => {
      expect contenders > 1
      "too close"
    }
    :no_valid_reading(obstacle) => {
      expect valid.is_empty() and not obstacle.checks.is_empty()
      "no valid reading"
    }
    :out_of_work(_) => {
      expect report.inspect is not none
      "out of work"
    }
    :held(_) => panic("a page without limits was held")
  }
}

fn expect_right_choice(choice: Choice, inspect: Position?, page: Page, valid: Records) {
  scores = valid.values().sorted().reversed()
  expect choice.best.fields.keys() == page.fields.map(field => field.name)
  expect valid.get(choice.best.fields.values()) == choice.best.score
  expect choice.best.score == scores[0]
  expect choice.best.corrections == corrections_of(page, choice.best)
  expect (choice.runner_up is not none) == (choice.lead is :exactly(_))
  expect (inspect is none) == (choice.lead is :unrivaled)
  match choice.lead {
    :exactly(points) => expect points == scores[0] - scores[1]
    :at_least(points) =>
      expect points >= 0 and scores[1..].all(score => scores[0] - score >= points)
    :unrivaled => expect scores.size == 1
  }

  if choice.runner_up is some(rival) and inspect is some(position) {
    expect valid.get(rival.fields.values()) == rival.score and rival.score == scores[1]
    expect rival.corrections == corrections_of(page, rival)
    expect char_at(choice.best, position) != char_at(rival, position)
  }
}

fn char_at(reading: Reading, position: Position) -> Char {
  (reading.fields.get(position.field) else panic("no such field")).char_list()[position.index]
}

// The obstacle has to rule out every record by itself, whatever the other fields and checks are.
fn expect_right_obstacle(obstacle: Obstacle, page: Page, records: Records) {
  rules = page.rules.filter(rule => obstacle.checks.has(check_of(page, rule).name))
  formats = page.indexes().filter(at => obstacle.checks.has("format of {page.fields[at].name}"))
  known = rules.map(rule => check_of(page, rule).name)
    + names_of(page, formats).map(name => "format of {name}")
  expect Set.of(obstacle.checks) == Set.of(known)

  fields = Set.of(rules.flat_map(rule => rule.fields()) + formats).keys()
  expect obstacle.fields.sorted() == names_of(page, fields).sorted()
  for texts, _ in records {
    expect not fields.all(at => fits(page.fields[at].format, texts[at]))
      or not rules.all(rule => rule.holds(page.fields, texts))
  }
}

fn expect_faults_come_first(report: Report, work_limit: Int, page: Page, faults: Faults) {
  // A code that has the same field twice may be left to the search.
  is_plainly_wrong =
    faults.wrong_lengths.any(rule => Set.of(rule.fields()).size == rule.fields().size)
  if not is_plainly_wrong and faults.unreadable.is_empty() { return }

  most_work = if is_plainly_wrong { 0 } else { faults.work_apart }
  expect report.work <= most_work
  if report.verdict is :out_of_work(none) and work_limit < most_work { return }

  reasons = faults.wrong_lengths.map(rule => check_of(page, rule).name)
    + names_of(page, faults.unreadable).map(name => "format of {name}")
  expect report.verdict is :no_valid_reading(obstacle)
    and obstacle.checks is [only]
    and reasons.has(only)
}

fn expect_right_position(report: Report, page: Page) {
  if report.verdict is :no_valid_reading(obstacle) {
    hopeless = page.indexes().filter(field => is_hopeless(page, field))
    blamed = hopeless.filter(field => obstacle.fields.has(page.fields[field].name))
    expect blamed.is_empty() == hopeless.is_empty()
    expect report.inspect?.field
      == blamed
        .first_where(field => could_be_typed_over(page, field))
        .map(at => page.fields[at].name)
  }

  position = report.inspect else return
  if report.verdict is :no_valid_reading(_) {
    expect scores_at(page, field_of(page, position), position.index).is_empty()
  } else {
    expect places_to_look(report, page, least_settled(report, page)).first() == position
  }
}

// The fields whose closest call is named, if the work ran out. Where it runs out depends on how the
// search goes, which the model can't know, so this asks the package.
pub fn least_settled(report: Report, page: Page) -> List<Int> {
  field = field_of(page, report.inspect else return [])
  if not runs_out_on_a_field(page, report.work) { return model.connected_to(page, field) }

  // A field is only searched by itself if its first choices don't fit.
  expect not model.first_choices_fit(page, field)
  [field]
}

// Whether this much work runs out while a field is being searched by itself. Only then is a page
// out of work though it has a check that fails from the start.
fn runs_out_on_a_field(page: Page, work: Int) -> Bool {
  doomed = Page {
    fields: page.fields + [Field("blank", :anything)],
    rules: [:odd([page.fields.size])],
    offered: page.offered + [[]],
  }

  choose(form_of(doomed), scan_of(doomed), margin: 0, work).verdict is :out_of_work(_)
}
