// Pages with a field that has no reading that fits its format, among others that have to be mended.

import random
import readings { Alternative, Check, Field, Form, Format, Obstacle, Report, Scan, choose }
import ../test/row_pages { invoice, misread_invoice, row_names, scanned_as }
import ./helpers { at }

fn blames_only(report: Report, field: Str) -> Bool {
  report.verdict == :no_valid_reading(Obstacle { fields: [field], checks: ["format of {field}"] })
}

// Each of its twenty rows has a comma for a point, or a point for a comma. Only the second suits
// its position.
fn read_invoice(misread: Str, total: Str) -> Report {
  (form, scan) = misread_invoice(20, misread, scanned_as(total))
  choose(form, scan, margin: 2000)
}

test "a total that lost its point is blamed, and its rows aren't" {
  expect blames_only(read_invoice(each("1,00", "1.000.00"), "2000"), "total")
}

test "the same rows are mended if their total can be read" {
  (misread, total) = each(("1,00", "20.00"), ("1.000.00", "20,000.00"))
  expect read_invoice(misread, total).verdict is :accepted(choice) and choice.best.score == -2000
}

test "a date that can't be read is found, though each of twenty others can be mended in two ways" {
  names = List.filled_by(21, row => "date {row}")
  var scan = Scan()
  for name in names[..20] {
    scan.set_text(name, "31/04/2027")
    scan.offer(name, 1, '0', score: -100)
    scan.offer(name, 4, '5', score: -200)
  }

  scan.set_text("date 20", "30/02/2028")
  form = Form(names.map(name => Field(name, :date("DD/MM/YYYY"))), [Check.in_order(names)])
  expect blames_only(choose(form, scan, margin: 2000), "date 20")
}

// The first text doesn't fit, but some mixes of it and the second do. No mix of the last two fits.
const spoiled: List<(Format, [Text; 4])> = [
  (:decimal(2), ["1,,00", "21.50", "12000", "-,,5 "]),
  (:decimal(2), ["1.200.00", "2,311.50", "12000000", "-1,,15  "]),
  (:date("DD/MM/YYYY"), ["31/04/2027", "30/05/2028", "30/02/2028", "41/22/2027"]),
  (:one_of(["AAA", "BBB", "ABB", "BCC"]), ["BAA", "ABB", "BAA", "BAC"]),
]

fn mix_of(first: Str, second: Str) -> List<List<Alternative>> {
  List.filled_by(first.size, index => [
    Alternative(Char(first[index]), 0),
    Alternative(Char(second[index]), -100 - index),
  ])
}

fn anything_goes(_texts: [Text]) -> Bool { true }

test "the work of mending other fields only adds to that of finding an unreadable one" (seed: u64) {
  var rng = random.new(seed), fields = List<Field>(), scan = Scan(), work_apart = 0
  count = rng.between(1, 30)
  culprit = rng.below(count)
  for row in 0..count {
    (format, texts) = spoiled[rng.below(spoiled.size)]
    field = Field("row {row}", format)
    positions = if row == culprit { mix_of(texts[2], texts[3]) } else { mix_of(texts[0], texts[1]) }
    var alone = Scan()
    alone.set(field.name, positions)
    work_apart += choose(Form([field]), alone, margin: 0).work
    scan.set(field.name, positions)
    fields.push(field)
  }

  form = Form(fields, [Check.custom("all", fields.map(field => field.name), anything_goes)])
  expect blames_only(choose(form, scan, margin: 0, work_limit: work_apart), "row {culprit}")
}

// The amount is out of range, which is plain from the start. The day takes a step to settle.
fn read_payment(other_month: Char, work_limit: Int) -> Report {
  form = Form(
    [Field("amount", :digits), Field("day", :date("YYMMDD"))],
    [Check.range("amount", high: "5")],
  )
  var scan = Scan()
  scan.set_text("amount", "8")
  scan.set_text("day", "270231")
  scan.offer("day", 3, other_month, score: -100)
  choose(form, scan, margin: 0, work_limit)
}

test "no other check is blamed until each field is known to be readable" {
  expect read_payment(each('3', '4'), work_limit: 0)
    == Report { verdict: :out_of_work(none), inspect: at("day", 3), work: 0 }
  expect blames_only(read_payment('4', work_limit: 1), "day")
  expect read_payment('3', work_limit: 1) == Report {
    verdict: :no_valid_reading(Obstacle { fields: ["amount"], checks: ["range of amount"] }),
    inspect: none,
    work: 1,
  }
}

test "a field that's hard to mend doesn't hide that another is unreadable" {
  var scan = Scan()
  scan.set("hard", mix_of(",".repeat(40) + ".00", "1".repeat(40) + ".00"))
  scan.set("day", mix_of("270231", "270230"))
  form = Form([Field("hard", :decimal(2)), Field("day", :date("YYMMDD"))])
  expect blames_only(choose(form, scan, margin: 0, work_limit: 2), "day")
}

// The total has lost its point, and each of its digits may be any other.
fn invoice_without_a_point() -> (Form, Scan) {
  total = "390900".chars.map(scanned => {
    "0123456789".chars.map(char => Alternative(char, if char == scanned { 0 } else { -3000 }))
  })

  invoice(30, _ => scanned_as("130.30", [(1, '8', -900), (4, '8', -900)]), total)
}

test "when the work runs out on a total, the person is sent there and not to its rows" {
  var (form, scan) = invoice_without_a_point()
  (marked, named) = each((0, 0), (1, 1), (6, 0))
  for index in 0..marked { scan.mark_illegible(at("total", index)) }
  report = choose(form, scan, margin: 2000)
  expect report.verdict == :out_of_work(none) and report.inspect == at("total", named)
}

test "one look at that total shows that it can't be read" {
  var (form, scan) = invoice_without_a_point()
  scan.confirm(at("total", 0), '3')
  expect blames_only(choose(form, scan, margin: 2000), "total")
}

// A field fits as it is, or after one try, or in none of its 1,024 readings.
table Condition | scanned: Str | other: Str {
  sound         | "1234567.00" | "7654321.88"
  mendable      | "1234567000" | "1234567.00"
  unreadable    | "1234567000" | "7655321888"
}

test "when the work runs out on fields by themselves, a person is kept to one of them" (seed: u64) {
  var rng = random.new(seed), scan = Scan()
  var conditions =
    List.filled_by(rng.below(8), _ => Condition.all[rng.below(3)]) + [Condition.unreadable]
  rng.shuffle(edit conditions)
  names = row_names(conditions.size)
  for row, condition in conditions {
    scan.set_text(names[row], condition.scanned)
    for index, char in condition.other.char_list() {
      scan.offer(names[row], index, char, score: -1 - rng.below(50))
    }
  }

  // The fields take turns, so there's enough work for each mendable one to be mended.
  work_limit = conditions.size + rng.below(50)
  checks = List.filled_by(rng.below(4), _ => {
    Check.custom("any", List.filled_by(3, _ => names[rng.below(names.size)]), anything_goes)
  })

  form = Form(names.map(name => Field(name, :decimal(2))), checks)
  usual = choose(form, scan, margin: 0, work_limit).inspect else panic("no position")
  expect names.find(usual.field).map(row => conditions[row]) == Condition.unreadable

  closest_first = List
    .filled_by(10, index => at(usual.field, index))
    .sorted_by(position => -scan.fields[usual.field][position.index][1].score)
  for position in closest_first + [usual] {
    expect choose(form, scan, margin: 0, work_limit)
      == Report { verdict: :out_of_work(none), inspect: position, work: work_limit }
    scan.mark_illegible(position)
  }
}
