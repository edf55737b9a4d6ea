// Compares the package with a model that tries every combination of a small page. The model has its
// own arithmetic for each format and check, and calls nothing of the package's.

import random
import readings {
  Check, Choice, Correction, Field, Form, Format, Hold, Limits, Obstacle, Position, Reading, Report,
  Scan, choose,
}
import ./plain_rules { Rule, fits, has_right_length, is_odd, suits }
import ./random_pages {
  Page, coded_page, dense_page, large_page, marred_page, summed_page, varied_page,
}

// A record is a text for each field, and each has its score.
type Records = Map<List<Text>, Int>

// Every record that can be spelled with what was offered.
fn offered_records(page: Page) -> Records {
  var records = Map.of_pairs([(List.filled(page.fields.size, Text("")), 0)])
  for field, positions in page.offered {
    for offered in positions {
      var longer = Records()
      for texts, score in records {
        for option in offered {
          var next = copy texts
          next[field].push_char(option.char)
          edit best = longer.get_or_insert(next, Int.min_value())
          best = max(best, score + option.score)
        }
      }

      records = longer
    }
  }

  records
}

fn is_valid(page: Page, texts: [Text]) -> Bool {
  for index, field in page.fields {
    if not fits(field.format, texts[index]) { return false }
  }

  page.rules.all(rule => rule.holds(page.fields, texts))
}

fn names_of(page: Page, fields: [Int]) -> List<Text> { fields.map(at => page.fields[at].name) }

fn fussy_is_odd(texts: [Text], formats: List<Format>) -> Bool {
  for at, text in texts {
    if not fits(formats[at], text) { panic("a custom check was given a text that doesn't fit") }
  }

  is_odd(texts)
}

fn check_of(page: Page, rule: Rule) -> Check {
  match rule {
    :check_digit(scheme, fields) => Check.check_digit(scheme, names_of(page, fields))
    :range(field, low, high) => Check.range(page.fields[field].name, low, high)
    :in_order(fields) => Check.in_order(names_of(page, fields))
    :sum(parts, total, minus) =>
      Check.sum(names_of(page, parts), page.fields[total].name, names_of(page, minus))
    :odd(fields) => Check.custom(
      "odd {fields}",
      names_of(page, fields),
      fussy_is_odd(_, fields.map(at => page.fields[at].format)),
    )
  }
}

fn form_of(page: Page) -> Form {
  Form(page.fields, page.rules.map(rule => check_of(page, rule)))
}

fn scan_of(page: Page) -> Scan {
  var scan = Scan()
  for index, field in page.fields { scan.set(field.name, page.offered[index]) }
  scan
}

fn char_at(reading: Reading, position: Position) -> Char {
  (reading.fields.get(position.field) else panic("no such field")).char_list()[position.index]
}

// Each position where the reading's character scores less than the top score.
fn corrections_of(page: Page, reading: Reading) -> List<Correction> {
  var corrections = List<Correction>()
  for field, chars in chars_of(reading) {
    for index, chosen in chars {
      offered = page.offered[field][index]
      top = offered.map(each => each.score).sorted().reversed()[0]
      scanned = offered.filter(each => each.score == top).map(each => each.char).sorted()
      if scanned.has(chosen) { continue }
      corrections.push(Correction {
        position: Position { field: page.fields[field].name, index },
        scanned: scanned[0],
        chosen,
        cost: top - scores_at(page, field, index)[chosen],
      })
    }
  }

  corrections
}

fn expect_right_choice(choice: Choice, inspect: Position?, page: Page, valid: Records) {
  scores = valid.values().sorted().reversed()
  expect choice.best.fields.keys() == page.fields.map(field => field.name)
  expect valid.get(choice.best.fields.values()) == choice.best.score
  expect choice.best.score == scores[0]
  expect choice.best.corrections == corrections_of(page, choice.best)
  expect (choice.runner_up is not none) == (choice.lead is :exactly(_))
  expect (inspect is none) == (choice.lead is :unrivaled)
  match choice.lead {
    :exactly(points) => expect points == scores[0] - scores[1]
    :at_least(points) =>
      expect points >= 0 and scores[1..].all(score => scores[0] - score >= points)
    :unrivaled => expect scores.size == 1
  }

  if choice.runner_up is some(rival) and inspect is some(position) {
    expect valid.get(rival.fields.values()) == rival.score and rival.score == scores[1]
    expect rival.corrections == corrections_of(page, rival)
    expect char_at(choice.best, position) != char_at(rival, position)
  }
}

// The obstacle has to rule out every record by itself, whatever the other fields and checks are.
fn expect_right_obstacle(obstacle: Obstacle, page: Page, records: Records) {
  rules = page.rules.filter(rule => obstacle.checks.has(check_of(page, rule).name))
  formats = page.indexes().filter(at => obstacle.checks.has("format of {page.fields[at].name}"))
  known = rules.map(rule => check_of(page, rule).name)
    + names_of(page, formats).map(name => "format of {name}")
  expect Set.of(obstacle.checks) == Set.of(known)

  fields = Set.of(rules.flat_map(rule => rule.fields()) + formats).keys()
  expect obstacle.fields.sorted() == names_of(page, fields).sorted()
  for texts, _ in records {
    expect not fields.all(at => fits(page.fields[at].format, texts[at]))
      or not rules.all(rule => rule.holds(page.fields, texts))
  }
}

// The checks whose code has a wrong length, whichever suitable characters are chosen.
fn wrong_lengths(page: Page, records: Records) -> List<Rule> {
  page.rules.filter(rule => {
    :check_digit(scheme, fields) = rule else return false
    not records.any((texts, _) => {
      has_right_length(scheme, fields.map(at => texts[at]).join(""))
        and fields.all(at => plain_rules.all_suit(page.fields[at].format, texts[at]))
    })
  })
}

// What rules a page out by itself.
data Faults {
  wrong_lengths: List<Rule>,
  // The fields that have no reading that fits.
  unreadable: List<Int>,
  // The work of trying every reading of each field by itself.
  work_apart: Int,
}

fn faults_of(page: Page, records: Records) -> Faults {
  readings = page.indexes().map(field => Set.of(records.map((texts, _) => texts[field])).keys())
  Faults {
    wrong_lengths: wrong_lengths(page, records),
    unreadable: page.indexes()
      .filter(field => not readings[field].any(text => fits(page.fields[field].format, text))),
    work_apart: readings.sum(texts => max(texts.size - 1, 0)),
  }
}

fn expect_faults_come_first(report: Report, work_limit: Int, page: Page, faults: Faults) {
  // A code that has the same field twice may be left to the search.
  is_plainly_wrong =
    faults.wrong_lengths.any(rule => Set.of(rule.fields()).size == rule.fields().size)
  if not is_plainly_wrong and faults.unreadable.is_empty() { return }

  most_work = if is_plainly_wrong { 0 } else { faults.work_apart }
  expect report.work <= most_work
  if report.verdict is :out_of_work(none) and work_limit < most_work { return }

  reasons = faults.wrong_lengths.map(rule => check_of(page, rule).name)
    + names_of(page, faults.unreadable).map(name => "format of {name}")
  expect report.verdict is :no_valid_reading(obstacle)
    and obstacle.checks is [only]
    and reasons.has(only)
}

// The best score of each character that suits a position.
fn scores_at(page: Page, field: Int, index: Int) -> Map<Char, Int> {
  var scores = Map<Char, Int>()
  for option in page.offered[field][index].sorted_by(each => each.score) {
    if suits(page.fields[field].format, option.char, index, page.offered[field].size) {
      scores[option.char] = option.score
    }
  }

  scores
}

// The fields that a chain of checks connects to this one.
fn connected_to(page: Page, field: Int) -> List<Int> {
  var fields = Set.of([field])
  for _ in page.rules {
    for rule in page.rules {
      if rule.fields().any(at => fields.has(at)) { fields.extend(rule.fields()) }
    }
  }

  fields.keys()
}

// Whether this much work runs out while a field is being searched by itself. Only then is a page
// out of work though it has a check that fails from the start.
fn runs_out_on_a_field(page: Page, work: Int) -> Bool {
  doomed = Page {
    fields: page.fields + [Field("blank", :anything)],
    rules: [:odd([page.fields.size])],
    offered: page.offered + [[]],
  }

  choose(form_of(doomed), scan_of(doomed), margin: 0, work).verdict is :out_of_work(_)
}

// The fields whose closest call is named, if it's in this one and the work ran out.
fn least_settled(report: Report, page: Page, field: Int) -> List<Int> {
  if not runs_out_on_a_field(page, report.work) { return connected_to(page, field) }

  // A field is only searched by itself if its first choices don't fit.
  first_choices = List.filled_by(page.offered[field].size, index => {
    scores_at(page, field, index).map((char, score) => (-score, char)).sorted()[0].1
  })

  expect not fits(page.fields[field].format, Text.from_chars(first_choices))
  [field]
}

// The positions in these fields that have a measure, from the least measure to the greatest. A tie
// goes to the first in the form's order, and then by index.
fn ranked_by(page: Page, fields: [Int], measure: fn(Int, Int) -> Int?) -> List<Position> {
  var places = List<(Int, Int, Size)>()
  for field in fields {
    for index in 0..page.offered[field].size {
      if measure(field, index) is some(amount) { places.push((amount, field, index)) }
    }
  }

  places.sorted().map(((_, field, index)) => Position { field: page.fields[field].name, index })
}

// The positions in these fields where two characters suit, with the closest call first. Without a
// record to measure from, it goes by the first choices.
fn closest_calls(page: Page, fields: [Int], measured_from: Reading?) -> List<Position> {
  chosen = measured_from.map(chars_of)
  ranked_by(page, fields, (field, index) => {
    var scores = scores_at(page, field, index)
    char = chosen.map(chars => chars[field][index])
      else (try scores.entry_list().max_by(entry => entry.value)).key
    (try scores.swap_remove(char)) - try scores.values().max()
  })
}

// The places where the two differ, starting where the scanner backs the best least.
fn differences(page: Page, best: Reading, runner_up: Reading) -> List<Position> {
  (chosen, rival) = (chars_of(best), chars_of(runner_up))
  ranked_by(page, page.indexes(), (field, index) => {
    (ours, theirs) = (chosen[field][index], rival[field][index])
    scores = scores_at(page, field, index)
    if ours == theirs { none } else { scores[ours] - scores[theirs] }
  })
}

fn field_of(page: Page, position: Position) -> Int {
  page.fields.find_where(field => field.name == position.field) else panic("no such field")
}

fn chars_of(reading: Reading) -> List<List<Char>> {
  reading.fields.map((_, text) => text.char_list())
}

// Whether the field has a position where nothing that was offered suits its format.
fn is_hopeless(page: Page, field: Int) -> Bool {
  List.filled_by(page.offered[field].size, at => scores_at(page, field, at).size).has(0)
}

// Whether a person could type something at each of the field's positions that suits its format.
// Any format on these pages that takes some character takes one of Latin-1's.
fn could_be_typed_over(page: Page, field: Int) -> Bool {
  width = page.offered[field].size
  keyboard = List.filled_by(256, code => Char(u8(code)))
  List
    .filled_by(width, at => keyboard.any(char => suits(page.fields[field].format, char, at, width)))
    .all(is_possible => is_possible)
}

fn expect_right_position(report: Report, page: Page) {
  if report.verdict is :no_valid_reading(obstacle) {
    hopeless = page.indexes().filter(field => is_hopeless(page, field))
    blamed = hopeless.filter(field => obstacle.fields.has(page.fields[field].name))
    expect blamed.is_empty() == hopeless.is_empty()
    expect report.inspect?.field
      == blamed
        .first_where(field => could_be_typed_over(page, field))
        .map(at => page.fields[at].name)
  }

  position = report.inspect else return
  if report.verdict is :no_valid_reading(_) {
    expect scores_at(page, field_of(page, position), position.index).is_empty()
  } else {
    expect places_to_look(report, position, page).first() == position
  }
}

// Returns the kind of verdict.
fn expect_right_report(report: Report, margin: Int, page: Page, valid: Records) -> Str {
  top = valid.values().max()
  contenders = valid.count((_, score) => top is some(best) and best - score <= margin)
  if report.verdict is :accepted(choice) | :too_close(choice) | :out_of_work(some(choice)) {
    expect_right_choice(choice, report.inspect, page, valid)
  }

  match report.verdict {
    :accepted(choice) => {
      expect contenders == 1
      if choice.lead is :at_least(_) { "accepted early" } else { "accepted" }
    }
    :too_close(_) => {
      expect contenders > 1
      "too close"
    }
    :no_valid_reading(obstacle) => {
      expect valid.is_empty() and not obstacle.checks.is_empty()
      "no valid reading"
    }
    :out_of_work(_) => {
      expect report.inspect is not none
      "out of work"
    }
    :held(_) => panic("a page without limits was held")
  }
}

fn where_to_look(page: Page, record: Reading, first: Correction, limits: Limits) -> Position {
  own = field_of(page, first.position)
  offered = page.offered[own][first.position.index]
  top = offered.map(each => each.score).max()
  would_still_fit = offered.any(each => {
    var chars = record.fields[first.position.field].char_list()
    chars[first.position.index] = each.char
    top == each.score and fits(page.fields[own].format, Text.from_chars(chars))
  })

  if not (limits.page is some(limit) and first.cost > limit and would_still_fit) {
    return first.position
  }

  closest_calls(page, connected_to(page, own), measured_from: none)[0]
}

// What a report has to become when there are limits.
fn with_limits(plain: Report, page: Page, limits: Limits) -> Report {
  :accepted(choice) | :too_close(choice) | :out_of_work(some(choice)) =
    plain.verdict else return plain
  over = corrections_of(page, choice.best).filter(each => {
    own = limits.fields.get(each.position.field)
    each.cost > min(limits.page else Int.max_value(), own else Int.max_value())
  })

  if over.is_empty() { return plain }
  costs = Set.of(over.map(each => each.cost)).keys().sorted().reversed()
  over_limit = costs.flat_map(cost => over.filter(each => each.cost == cost))
  fields = page.indexes().filter(field => {
    connected = names_of(page, connected_to(page, field))
    over.any(each => connected.has(each.position.field))
  })

  Report {
    verdict: :held(Hold { choice, over_limit, fields: names_of(page, fields) }),
    inspect: where_to_look(page, choice.best, over_limit[0], limits),
    work: plain.work,
  }
}

// No page has this many combinations.
const enough_work = 6561

// Returns the kinds of verdict that the page got, at limits from nothing to enough.
fn expect_agreement(page: Page, margin: Int) -> List<Text> {
  (form, scan) = (form_of(page), scan_of(page))
  records = offered_records(page)
  var valid = copy records
  valid.retain((texts, _) => is_valid(page, texts))
  faults = faults_of(page, records)

  [0, 1, 2, 5, 20, enough_work].map(work_limit => {
    report = choose(form, scan, margin, work_limit)
    kind = expect_right_report(report, margin, page, valid)
    expect_right_position(report, page)
    if report.verdict is :no_valid_reading(obstacle) {
      expect_right_obstacle(obstacle, page, records)
    }

    expect_faults_come_first(report, work_limit, page, faults)
    expect report.work <= work_limit
    if kind is "out of work" | "accepted early" {
      expect report.work == work_limit and work_limit < enough_work
    }

    // No work is done once the page is settled, so any less leaves it unsettled.
    if report.work > 0 {
      expect choose(form, scan, margin, report.work - 1).verdict is :out_of_work(_)
        | :accepted(Choice { lead: :at_least(_), .. })
    }

    Text(kind)
  })
}

type Style = dense | summed | varied | large | coded | marred

fn random_page(edit rng: random.Rng, style: Style) -> Page {
  match style {
    :dense => dense_page(edit rng)
    :summed => summed_page(edit rng)
    :varied => varied_page(edit rng)
    :large => large_page(edit rng)
    :coded => coded_page(edit rng)
    :marred => marred_page(edit rng)
  }
}

fn try_page(style: Style, seed: u64) -> List<Text> {
  var rng = random.new(seed)
  page = random_page(edit rng, style)
  expect_agreement(page, margin: rng.below(6))
}

test "any page gets the model's answer" (seed: u64) {
  for style in Style.all { _ = try_page(style, seed) }
}

// Many of the limits are just at a correction's cost, or just under it.
fn random_limits(edit rng: random.Rng, page: Page, plain: Report) -> Limits {
  var amounts: List<Int> = [0, 1]
  if plain.verdict is :accepted(choice) | :too_close(choice) | :out_of_work(some(choice)) {
    for reading in [choice.best, choice.runner_up else choice.best] {
      for each in corrections_of(page, reading) { amounts.extend([each.cost - 1, each.cost]) }
    }
  }

  var limits = Limits {}
  if rng.chance(0.7) { limits.page = amounts[rng.below(amounts.size)] }
  for field in page.fields {
    if rng.chance(0.3) { limits.fields[field.name] = amounts[rng.below(amounts.size)] }
  }

  limits
}

// Returns the verdicts that holding the page took the place of.
fn try_limits(style: Style, seed: u64) -> List<Text> {
  var rng = random.new(seed)
  page = random_page(edit rng, style)
  (form, scan, margin) = (form_of(page), scan_of(page), rng.below(6))
  [0, 1, 2, 5, 20, enough_work].filter_map(work_limit => {
    plain = choose(form, scan, margin, work_limit)
    limits = random_limits(edit rng, page, plain)
    report = choose(form, scan, margin, work_limit, limits)
    expect report == with_limits(plain, page, limits)
    if report.verdict is not :held(_) { return none }
    expect report.inspect is some(position)
      and scan.at(position.field, position.index) is some(offered)
      and Set.of(offered.map(each => each.char)).size > 1
    match plain.verdict {
      :accepted(_) => Text("accepted")
      :too_close(_) => Text("too close")
      else => Text("out of work")
    }
  })
}

test "any limits get the model's answer" (seed: u64) {
  for style in Style.all { _ = try_limits(style, seed) }
}

test "pages are held in place of each verdict that has a best record" {
  var counts = Map<Text, Int>()
  for seed in 0..300 {
    for style in Style.all {
      for kind in try_limits(style, u64(seed)) { counts.increment(kind) }
    }
  }

  expect counts.size == 3 and counts.all((_, count) => count >= 50)
}

// The useful positions, in order, on a page that names `usual` when nothing is marked. Unless the
// page is held, that should be the first of them.
fn places_to_look(plain: Report, usual: Position, page: Page) -> List<Position> {
  choice = match plain.verdict {
    :no_valid_reading(_) => return []
    :held(hold) => {
      compared = page.indexes().filter(field => hold.fields.has(page.fields[field].name))
      return hold.over_limit.map(each => each.position)
        + closest_calls(page, compared, measured_from: none)
    }
    :accepted(made) | :too_close(made) => some(made)
    :out_of_work(made) => made
  }

  if choice is some(made) and made.runner_up is some(runner_up) {
    return differences(page, made.best, runner_up)
  }

  closest_calls(
    page,
    least_settled(plain, page, field_of(page, usual)),
    measured_from: choice?.best,
  )
}

// What a report has to become when these positions are marked.
fn with_marks(plain: Report, page: Page, marked: Set<Position>) -> Report {
  usual = plain.inspect else return plain
  if not marked.has(usual) { return plain }
  if plain.verdict is :no_valid_reading(_) { return Report { ..plain, inspect: none } }
  next = places_to_look(plain, usual, page).first_where(position => not marked.has(position))
  Report { ..plain, inspect: next else usual }
}

// Some positions start out marked, and then a person can't read any that they're sent to. Returns
// the kind of page each time that they're sent on to another.
fn try_marks(style: Style, seed: u64) -> List<Text> {
  var rng = random.new(seed), kinds = List<Text>()
  page = random_page(edit rng, style)
  (form, unmarked, margin) = (form_of(page), scan_of(page), rng.below(6))
  for work_limit in [0, 2, enough_work] {
    limits = random_limits(edit rng, page, choose(form, unmarked, margin, work_limit))
    plain = choose(form, unmarked, margin, work_limit, limits)
    everywhere = ranked_by(page, page.indexes(), (_, _) => 0)
    var scan = copy unmarked, marked = Set.of(everywhere.filter(_ => rng.chance(0.2)))
    for position in marked { scan.mark_illegible(position) }
    loop {
      report = choose(form, scan, margin, work_limit, limits)
      expect report == with_marks(plain, page, marked)
      position = report.inspect else break
      if not marked.add(position) { break }
      scan.mark_illegible(position)
      if position == plain.inspect { continue }
      kinds.push(match report.verdict {
        :held(hold) if hold.over_limit.any(each => each.position == position) => "correction"
        :held(_) => "held"
        :out_of_work(none) => "no record"
        :out_of_work(_) | :accepted(Choice { runner_up: none, .. }) => "no runner-up"
        else => "runner-up"
      })
    }
  }

  kinds
}

test "any marks get the model's answer" (seed: u64) {
  for style in Style.all { _ = try_marks(style, seed) }
}

test "marks send a person on in each way that they can" {
  var counts = Map<Text, Int>()
  for seed in 0..200 {
    for style in Style.all {
      for kind in try_marks(style, u64(seed)) { counts.increment(kind) }
    }
  }

  expect counts.size == 5 and counts.all((_, count) => count >= 30)
}

test "a report doesn't depend on the order in which things were offered" (style: Style, seed: u64) {
  var rng = random.new(seed)
  page = random_page(edit rng, style)
  var shuffled = Scan()
  for index, field in reverse page.fields {
    var positions = copy page.offered[index]
    for edit offered in positions { rng.shuffle(edit offered) }
    shuffled.set(field.name, positions)
  }

  for work_limit in [2, enough_work] {
    expect choose(form_of(page), shuffled, margin: 3, work_limit)
      == choose(form_of(page), scan_of(page), margin: 3, work_limit)
  }
}

test "a character that doesn't suit its position takes no work" (style: Style, seed: u64) {
  var rng = random.new(seed)
  page = random_page(edit rng, style)
  var suiting = Scan()
  for field, positions in page.offered {
    suiting.set(page.fields[field].name, List.filled_by(positions.size, index => {
      positions[index].filter(each => scores_at(page, field, index).has(each.char))
    }))
  }

  expect choose(form_of(page), suiting, margin: 3).work
    == choose(form_of(page), scan_of(page), margin: 3).work
}

test "the pages of each style reach every kind of verdict" {
  (style, pages, least) = each(
    (Style.dense, 300, 50),
    (Style.varied, 300, 30),
    (Style.large, 100, 10),
    (Style.coded, 300, 5),
    (Style.marred, 300, 5),
  )
  var counts = Map<Text, Int>()
  for seed in 0..pages {
    for kind in try_page(style, u64(seed)) { counts.increment(kind) }
  }

  expect counts.size == 5 and counts.all((_, count) => count >= least)
}
