// Compares the package with the model, on random pages of each style.

import random
import readings { Choice, Limits, Report, Scan, choose }
import ./expectations { enough_work, expect_agreement, form_of, least_settled, scan_of }
import ./model { corrections_of, ranked_by, report_with_limits, report_with_marks, scores_at }
import ./random_pages {
  Page, coded_page, dense_page, large_page, marred_page, summed_page, varied_page,
}

type Style = dense | summed | varied | large | coded | marred

fn random_page(edit rng: random.Rng, style: Style) -> Page {
  match style {
    :dense => dense_page(edit rng)
    :summed => summed_page(edit rng)
    :varied => varied_page(edit rng)
    :large => large_page(edit rng)
    :coded => coded_page(edit rng)
    :marred => marred_page(edit rng)
  }
}

fn try_page(style: Style, seed: u64) -> List<Text> {
  var rng = random.new(seed)
  page = random_page(edit rng, style)
  expect_agreement(page, margin: rng.below(6))
}

test "any page gets the model's answer" (seed: u64) {
  for style in Style.all { _ = try_page(style, seed) }
}

// Many of the limits are just at a correction's cost, or just under it.
fn random_limits(edit rng: random.Rng, page: Page, plain: Report) -> Limits {
  var amounts: List<Int> = [0, 1]
  if plain.verdict is :accepted(choice) | :too_close(choice) | :out_of_work(some(choice)) {
    for reading in [choice.best, choice.runner_up else choice.best] {
      for each in corrections_of(page, reading) { amounts.extend([each.cost - 1, each.cost]) }
    }
  }

  var limits = Limits {}
  if rng.chance(0.7) { limits.page = amounts[rng.below(amounts.size)] }
  for field in page.fields {
    if rng.chance(0.3) { limits.fields[field.name] = amounts[rng.below(amounts.size)] }
  }

  limits
}

// Returns the verdicts that holding the page took the place of.
fn try_limits(style: Style, seed: u64) -> List<Text> {
  var rng = random.new(seed)
  page = random_page(edit rng, style)
  (form, scan, margin) = (form_of(page), scan_of(page), rng.below(6))
  [0, 1, 2, 5, 20, enough_work].filter_map(work_limit => {
    plain = choose(form, scan, margin, work_limit)
    limits = random_limits(edit rng, page, plain)
    report = choose(form, scan, margin, work_limit, limits)
    expect report == report_with_limits(plain, page, limits)
    if report.verdict is not :held(_) { return none }
    expect report.inspect is some(position)
      and scan.at(position.field, position.index) is some(offered)
      and Set.of(offered.map(each => each.char)).size > 1
    match plain.verdict {
      :accepted(_) => Text("accepted")
      :too_close(_) => Text("too close")
      else => Text("out of work")
    }
  })
}

test "any limits get the model's answer" (seed: u64) {
  for style in Style.all { _ = try_limits(style, seed) }
}

test "pages are held in place of each verdict that has a best record" {
  var counts = Map<Text, Int>()
  for seed in 0..300 {
    for style in Style.all {
      for kind in try_limits(style, u64(seed)) { counts.increment(kind) }
    }
  }

  expect counts.size == 3 and counts.all((_, count) => count >= 50)
}

// Some positions start out marked, and then a person can't read any that they're sent to. Returns
// the kind of page each time that they're sent on to another.
fn try_marks(style: Style, seed: u64) -> List<Text> {
  var rng = random.new(seed), kinds = List<Text>()
  page = random_page(edit rng, style)
  (form, unmarked, margin) = (form_of(page), scan_of(page), rng.below(6))
  for work_limit in [0, 2, enough_work] {
    limits = random_limits(edit rng, page, choose(form, unmarked, margin, work_limit))
    plain = choose(form, unmarked, margin, work_limit, limits)
    unsettled = least_settled(plain, page)
    everywhere = ranked_by(page, page.indexes(), (_, _) => 0)
    var scan = copy unmarked, marked = Set.of(everywhere.filter(_ => rng.chance(0.2)))
    for position in marked { scan.mark_illegible(position) }
    loop {
      report = choose(form, scan, margin, work_limit, limits)
      expect report == report_with_marks(plain, page, unsettled, marked)
      position = report.inspect else break
      if not marked.add(position) { break }
      scan.mark_illegible(position)
      if position == plain.inspect { continue }
      kinds.push(match report.verdict {
        :held(hold) if hold.over_limit.any(each => each.position == position) => "correction"
        :held(_) => "held"
        :out_of_work(none) => "no record"
        :out_of_work(_) | :accepted(Choice { runner_up: none, .. }) => "no runner-up"
        else => "runner-up"
      })
    }
  }

  kinds
}

test "any marks get the model's answer" (seed: u64) {
  for style in Style.all { _ = try_marks(style, seed) }
}

test "marks send a person on in each way that they can" {
  var counts = Map<Text, Int>()
  for seed in 0..200 {
    for style in Style.all {
      for kind in try_marks(style, u64(seed)) { counts.increment(kind) }
    }
  }

  expect counts.size == 5 and counts.all((_, count) => count >= 30)
}

test "a report doesn't depend on the order in which things were offered" (style: Style, seed: u64) {
  var rng = random.new(seed)
  page = random_page(edit rng, style)
  var shuffled = Scan()
  for index, field in reverse page.fields {
    var positions = copy page.offered[index]
    for edit offered in positions { rng.shuffle(edit offered) }
    shuffled.set(field.name, positions)
  }

  for work_limit in [2, enough_work] {
    expect choose(form_of(page), shuffled, margin: 3, work_limit)
      == choose(form_of(page), scan_of(page), margin: 3, work_limit)
  }
}

test "a character that doesn't suit its position takes no work" (style: Style, seed: u64) {
  var rng = random.new(seed)
  page = random_page(edit rng, style)
  var suiting = Scan()
  for field, positions in page.offered {
    suiting.set(page.fields[field].name, List.filled_by(positions.size, index => {
      positions[index].filter(each => scores_at(page, field, index).has(each.char))
    }))
  }

  expect choose(form_of(page), suiting, margin: 3).work
    == choose(form_of(page), scan_of(page), margin: 3).work
}

test "the pages of each style reach every kind of verdict" {
  (style, pages, least) = each(
    (Style.dense, 300, 50),
    (Style.varied, 300, 30),
    (Style.large, 100, 10),
    (Style.coded, 300, 5),
    (Style.marred, 300, 5),
  )
  var counts = Map<Text, Int>()
  for seed in 0..pages {
    for kind in try_page(style, u64(seed)) { counts.increment(kind) }
  }

  expect counts.size == 5 and counts.all((_, count) => count >= least)
}
