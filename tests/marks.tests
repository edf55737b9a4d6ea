// Pages with characters that a person can't read either.

import readings { Position, Scan, ScanError }

fn at(field: Str, index: Size) -> Position { Position { field, index } }

fn scanned_bill(net: Str, tax: Str, total: Str) -> Scan {
  var scan = Scan()
  scan.set_text("net", net)
  scan.set_text("tax", tax)
  scan.set_text("total", total)
  scan
}

fn with_marks(take scan: Scan, positions: [Position]) -> Scan {
  for position in positions { scan.mark_illegible(position) }
  scan
}

// It can be mended as 13.00 + 2.60 for 400 points, or with a total of 16.60 for 2,100.
fn close_bill() -> Scan {
  var scan = scanned_bill("14.00", "2.60", "15.60")
  scan.offer("net", 1, '3', score: -400)
  scan.offer("tax", 2, '5', score: -200)
  scan.offer("total", 1, '6', score: -2100)
  scan
}

test "a mark leaves the alternatives as they are, and marking twice is the same as once" {
  scan = with_marks(close_bill(), [at("net", 1)])
  expect scan.fields == close_bill().fields and scan != close_bill()
  expect scan.is_illegible(at("net", 1))
  expect not scan.is_illegible(each(at("net", 0), at("tax", 1), at("vat", 1)))
  expect with_marks(scan, [at("net", 1)]) == scan
}

test "marking a position that the scan lacks is refused, and changes nothing" {
  var scan = close_bill()
  position = each(at("net", 5), at("vat", 0))
  expect scan.mark_illegible(position) fails ScanError.unknown_position(position)
  expect scan == close_bill()
}

test "confirming a position clears its mark, and no other" {
  others = each(List<Position>(), [at("net", 0), at("tax", 1)])
  var scan = with_marks(close_bill(), [at("net", 1)] + others), unmarked = close_bill()
  scan.confirm(at("net", 1), '3')
  unmarked.confirm(at("net", 1), '3')
  expect scan == with_marks(unmarked, others)
}

test "setting a field anew clears its marks, and no others" {
  var scan = with_marks(close_bill(), [at("net", 1), at("net", 4), at("tax", 1)])
  if each(true, false) { scan.set_text("net", "14.00") } else { scan.set("net", []) }
  expect not scan.is_illegible(at("net", 1)) and not scan.is_illegible(at("net", 4))
  expect scan.is_illegible(at("tax", 1))
}
