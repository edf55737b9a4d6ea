// Pages with a field that has no reading that fits its format, among others that have to be mended.

import readings { Check, Field, Form, Obstacle, Report, Scan, choose }

fn blames_only(report: Report, field: Str) -> Bool {
  report.verdict == :no_valid_reading(Obstacle { fields: [field], checks: ["format of {field}"] })
}

// Each of its twenty rows has a comma that may be a point.
fn read_invoice(total: Str) -> Report {
  rows = List.filled_by(20, row => "row {row}")
  var scan = Scan()
  for row in rows {
    scan.set_text(row, "1,00")
    scan.offer(row, 1, '.', score: -100)
  }

  scan.set_text("total", total)
  fields = (rows + ["total"]).map(name => Field(name, :decimal(2)))
  choose(Form(fields, [Check.sum(rows, "total")]), scan, margin: 2000)
}

test "a total that lost its point is blamed, and its rows aren't" {
  expect blames_only(read_invoice("2000"), "total")
}

test "the same rows are mended if their total can be read" {
  expect read_invoice("20.00").verdict is :accepted(choice) and choice.best.score == -2000
}

test "a date that can't be read is found, though each of twenty others can be mended in two ways" {
  names = List.filled_by(21, row => "date {row}")
  var scan = Scan()
  for name in names[..20] {
    scan.set_text(name, "31/04/2027")
    scan.offer(name, 1, '0', score: -100)
    scan.offer(name, 4, '5', score: -200)
  }

  scan.set_text("date 20", "30/02/2028")
  form = Form(names.map(name => Field(name, :date("DD/MM/YYYY"))), [Check.in_order(names)])
  expect blames_only(choose(form, scan, margin: 2000), "date 20")
}
