// The small bill that many tests read, and a short way to write a position.

import readings { Check, Field, Form, Position, Scan }

pub fn at(field: Str, index: Size) -> Position { Position { field, index } }

pub fn bill(others: List<Field> = []) -> Form {
  amounts = ["net", "tax", "total"].map(name => Field(name, :decimal(2)))
  Form(amounts + others, [Check.sum(["net", "tax"], total: "total")])
}

// The fields aren't set in the form's order, which mustn't matter.
pub fn scanned_bill(net: Str, tax: Str, total: Str) -> Scan {
  var scan = Scan()
  scan.set_text("total", total)
  scan.set_text("net", net)
  scan.set_text("tax", tax)
  scan
}

// The total's true 5 wasn't offered.
pub fn bill_missing_a_five() -> Scan {
  var scan = scanned_bill("13.00", "2.60", "16.60")
  scan.offer("tax", 0, '3', score: -2700)
  scan.offer("total", 1, '8', score: -900)
  scan
}

// The same, with a doubt in net too.
pub fn bill_with_three_doubts() -> Scan {
  var scan = bill_missing_a_five()
  scan.offer("net", 1, '8', score: -1500)
  scan
}
