// Pages with characters that no text of their field's length and format has at that position.

import readings { Check, Field, Form, Format, Obstacle, Position, Report, Scan, choose }

// Each of its twenty rows has this character in place of its point.
fn read_invoice(misread_point: Char) -> Report {
  rows = List.filled_by(20, row => "row {row}")
  var scan = Scan()
  for row in rows {
    scan.set_text(row, "13{misread_point}30")
    scan.offer(row, 2, '.', score: -1500)
    for index in [1, 3] { scan.offer(row, index, '8', score: -900) }
  }

  scan.set_text("total", "266.00")
  fields = (rows + ["total"]).map(name => Field(name, :decimal(2)))
  choose(Form(fields, [Check.sum(rows, "total")]), scan, margin: 2000)
}

test "points that were read as commas take no more work than if they were read as colons" {
  (commas, colons) = (read_invoice(','), read_invoice(':'))
  expect commas.verdict is :accepted(choice)
    and choice.best.fields.values() == List.filled(20, Text("13.30")) + ["266.00"]
    and choice.best.score == -30_000
    and choice.best.corrections.size == 20
    and colons.verdict is :accepted(other)
    and choice.lead == other.lead
  expect commas.work == colons.work and commas.inspect == colons.inspect
}

fn read_alone(format: Format, text: Str) -> Report {
  var scan = Scan()
  scan.set_text("a", text)
  choose(Form([Field("a", format)]), scan, margin: 2000)
}

fn expect_unreadable(format: Format, text: Str, named: Size?) {
  report = read_alone(format, text)
  expect report.verdict == :no_valid_reading(Obstacle { fields: ["a"], checks: ["format of a"] })
  expect report.inspect == named.map(index => Position { field: "a", index })
}

test "no position is named in an amount that's too short" {
  expect_unreadable(:decimal(2), "1O", named: none)
}

test "a character that no amount or date has at its position is named" {
  expect_unreadable(:decimal(2), "1O.60", named: 1)
  expect_unreadable(:decimal(2), "15,60", named: 2)
  expect_unreadable(:decimal_comma(2), "15.60", named: 2)
  expect_unreadable(:date("DD/MM/YYYY"), "81/01/2027", named: 0)
}

test "no position is named in a date whose characters are only wrong together" {
  expect_unreadable(:date("DD/MM/YYYY"), "31/04/2027", named: none)
}

test "an amount may still be padded, signed, grouped or begin with its point" {
  text = each(".50", "-.50", "1,234.50", "1.50   ", "  -1,234.50 ")
  expect read_alone(:decimal(2), text).verdict is :accepted(choice)
    and choice.best.fields.get("a") == text
}
