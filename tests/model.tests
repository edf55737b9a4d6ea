// Compares the package with a model that tries every combination of a small page. The model has its
// own arithmetic for each check, and calls nothing of the package's.

import random
import readings { Alternative, Check, Choice, Field, Form, Position, Reading, Report, Scan, choose }

// A page has four fields of two digits each, so a record is a text of eight characters.
const names: List<Text> = ["a", "b", "c", "d"]

type Rule =
  | luhn(Int, Int)
  | range(Int, Int, Int)
  | in_order(Int, Int)
  | sum(Int, Int, Int)
  | odd(Int)

data Page { rules: List<Rule>, positions: List<List<Alternative>> }

fn Rule.holds(self, values: [Int]) -> Bool {
  doubled = [0, 2, 4, 6, 8, 1, 3, 5, 7, 9]
  match self {
    :luhn(x, y) => [values[x], values[y]].sum(pair => doubled[pair / 10] + pair % 10) % 10 == 0
    :range(x, low, high) => low <= values[x] <= high
    :in_order(x, y) => values[x] <= values[y]
    :sum(x, y, total) => values[x] + values[y] == values[total]
    :odd(x) => values[x] % 2 == 1
  }
}

// Each valid record, with its score.
fn valid_records(page: Page) -> Map<Text, Int> {
  var records = Map.of_pairs([(Text(""), 0)])
  for offered in page.positions {
    var longer = Map<Text, Int>()
    for text, score in records {
      for option in offered {
        edit best = longer.get_or_insert("{text}{option.char}", Int.min_value())
        best = max(best, score + option.score)
      }
    }

    records = longer
  }

  records.retain((text, _) => {
    values = text.bytes.chunks(2).filter_map(pair => pair.to_int())
    values.size == 4 and page.rules.all(rule => rule.holds(values))
  })

  records
}

fn is_odd(texts: [Text]) -> Bool { "13579".has(texts[0][1]) }

fn Rule.check(self) -> Check {
  match self {
    :luhn(x, y) => Check.check_digit(:luhn, [names[x], names[y]])
    :range(x, low, high) => Check.range(names[x], "{low}", "{high}")
    :in_order(x, y) => Check.in_order([names[x], names[y]])
    :sum(x, y, total) => Check.sum([names[x], names[y]], names[total])
    :odd(x) => Check.custom("odd", [names[x]], is_odd)
  }
}

fn report_on(page: Page, margin: Int, work_limit: Int) -> Report {
  form = Form(names.map(name => Field(name, :digits)), page.rules.map(rule => rule.check()))
  var scan = Scan()
  for index, name in names { scan.set(name, page.positions[2 * index..2 * index + 2]) }
  choose(form, scan, margin, work_limit)
}

// With few characters and few scores, there are many valid sums, ties and repeated alternatives.
fn random_page(edit rng: random.Rng) -> Page {
  var page = Page { rules: [], positions: [] }
  for _ in 0..rng.below(5) {
    (x, y, z, low) = (rng.below(4), rng.below(4), rng.below(4), rng.below(25))
    kinds: List<Rule> = [
      :luhn(x, y),
      :range(x, low, low + 20),
      :in_order(x, y),
      :sum(x, y, z),
      :odd(x),
    ]
    page.rules.push(kinds[rng.below(kinds.size)])
  }

  spread = [4, 40, 1 << 32][rng.below(3)]
  for _ in 0..8 {
    page.positions.push(List.filled_by(1 + rng.below(3), _ => {
      Alternative(Char("0000111122223334S"[rng.below(17)]), rng.below(spread) - spread / 2)
    }))
  }

  page
}

fn joined(reading: Reading) -> Text { reading.fields.values().join("") }

fn expect_right_choice(choice: Choice, inspect: Position?, valid: Map<Text, Int>) {
  scores = valid.values().sorted().reversed()
  expect valid.get(joined(choice.best)) == choice.best.score and choice.best.score == scores[0]
  expect (choice.runner_up is not none) == (choice.lead is :exactly(_))
  expect (inspect is none) == (choice.lead is :unrivaled)
  match choice.lead {
    :exactly(points) => expect points == scores[0] - scores[1]
    :at_least(points) =>
      expect points >= 0 and scores[1..].all(score => scores[0] - score >= points)
    :unrivaled => expect scores.size == 1
  }

  if choice.runner_up is some(rival) and inspect is some(position) {
    expect valid.get(joined(rival)) == rival.score and rival.score == scores[1]
    at = 2 * (names.find(position.field) else panic("no such field")) + position.index
    expect joined(choice.best)[at] != joined(rival)[at]
  }
}

// Returns the kind of verdict.
fn expect_right_report(report: Report, margin: Int, valid: Map<Text, Int>) -> Str {
  top = valid.values().max()
  contenders = valid.count((_, score) => top is some(best) and best - score <= margin)
  if report.verdict is :accepted(choice) | :too_close(choice) | :out_of_work(some(choice)) {
    expect_right_choice(choice, report.inspect, valid)
  }

  match report.verdict {
    :accepted(choice) => {
      expect contenders == 1
      if choice.lead is :at_least(_) { "accepted early" } else { "accepted" }
    }
    :too_close(_) => {
      expect contenders > 1
      "too close"
    }
    :no_valid_reading(obstacle) => {
      expect valid.is_empty() and not obstacle.checks.is_empty()
      "no valid reading"
    }
    :out_of_work(_) => {
      expect report.inspect is not none
      "out of work"
    }
  }
}

// Returns the kinds of verdict that the page got, at limits from nothing to enough for every
// combination.
fn expect_agreement(seed: u64) -> List<Text> {
  var rng = random.new(seed)
  page = random_page(edit rng)
  margin = rng.below(6)
  valid = valid_records(page)

  [0, 1, 2, 5, 20, 3.pow(8)].map(work_limit => {
    report = report_on(page, margin, work_limit)
    kind = expect_right_report(report, margin, valid)
    expect report.work <= work_limit
    if kind is "out of work" | "accepted early" {
      expect report.work == work_limit and work_limit < 3.pow(8)
    }

    Text(kind)
  })
}

test "any page gets the model's answer" (seed: u64) { _ = expect_agreement(seed) }

test "the pages reach every kind of verdict" {
  var counts = Map<Text, Int>()
  for seed in 0..300 {
    for kind in expect_agreement(u64(seed)) { counts.increment(kind) }
  }

  expect counts.size == 5 and counts.all((_, count) => count >= 50)
}
