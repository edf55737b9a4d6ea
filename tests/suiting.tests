// Pages with characters that no text of their field's length and format has at that position.

import readings { Check, Field, Form, Format, Obstacle, Position, Report, Scan, choose }

// Each of its twenty rows has this character in place of its point.
fn read_invoice(misread_point: Char) -> Report {
  rows = List.filled_by(20, row => "row {row}")
  var scan = Scan()
  for row in rows {
    scan.set_text(row, "13{misread_point}30")
    scan.offer(row, 2, '.', score: -1500)
    for index in [1, 3] { scan.offer(row, index, '8', score: -900) }
  }

  scan.set_text("total", "266.00")
  fields = (rows + ["total"]).map(name => Field(name, :decimal(2)))
  choose(Form(fields, [Check.sum(rows, "total")]), scan, margin: 2000)
}

test "points that were read as commas take no more work than if they were read as colons" {
  (commas, colons) = (read_invoice(','), read_invoice(':'))
  expect commas.verdict is :accepted(choice)
    and choice.best.fields.values() == List.filled(20, Text("13.30")) + ["266.00"]
    and choice.best.score == -30_000
    and choice.best.corrections.size == 20
    and colons.verdict is :accepted(other)
    and choice.lead == other.lead
  expect commas.work == colons.work and commas.inspect == colons.inspect
}
