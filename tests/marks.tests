// Pages with characters that a person can't read either.

import readings {
  Alternative, Check, Correction, Field, Form, Hold, Limits, Position, Report, Scan, ScanError,
  choose,
}
import ./helpers { at, bill, bill_with_three_doubts, scanned_bill }

fn with_marks(take scan: Scan, positions: [Position]) -> Scan {
  for position in positions { scan.mark_illegible(position) }
  scan
}

// It can be mended as 13.00 + 2.60 for 400 points, or with a total of 16.60 for 2,100.
fn close_bill() -> Scan {
  var scan = scanned_bill("14.00", "2.60", "15.60")
  scan.offer("net", 1, '3', score: -400)
  scan.offer("tax", 2, '5', score: -200)
  scan.offer("total", 1, '6', score: -2100)
  scan
}

test "a mark leaves the alternatives as they are, and marking twice is the same as once" {
  scan = with_marks(close_bill(), [at("net", 1)])
  expect scan.fields == close_bill().fields and scan != close_bill()
  expect scan.is_illegible(at("net", 1))
  expect not scan.is_illegible(each(at("net", 0), at("tax", 1), at("vat", 1)))
  expect with_marks(scan, [at("net", 1)]) == scan
}

test "marking a position that the scan lacks is refused, and changes nothing" {
  var scan = close_bill()
  position = each(at("net", 5), at("vat", 0))
  expect scan.mark_illegible(position) fails ScanError.unknown_position(position)
  expect scan == close_bill()
}

test "confirming a position clears its mark, and no other" {
  others = each(List<Position>(), [at("net", 0), at("tax", 1)])
  var scan = with_marks(close_bill(), [at("net", 1)] + others), unmarked = close_bill()
  scan.confirm(at("net", 1), '3')
  unmarked.confirm(at("net", 1), '3')
  expect scan == with_marks(unmarked, others)
}

test "setting a field anew clears its marks, and no others" {
  var scan = with_marks(close_bill(), [at("net", 1), at("net", 4), at("tax", 1)])
  if each(true, false) { scan.set_text("net", "14.00") } else { scan.set("net", []) }
  expect not scan.is_illegible(at("net", 1)) and not scan.is_illegible(at("net", 4))
  expect scan.is_illegible(at("tax", 1))
}

// Marks each position as it's named, and expects no other change in the report. Once they're all
// marked, there's nowhere else to look, so the first is named again.
fn expect_named_in_turn(
  positions: [Position],
  form: Form,
  take scan: Scan,
  margin: Int = 2000,
  work_limit: Int = readings.default_work_limit,
  limits: Limits = Limits {},
) {
  plain = choose(form, scan, margin, work_limit, limits)
  for position in positions + [positions[0]] {
    expect choose(form, scan, margin, work_limit, limits) == Report { ..plain, inspect: position }
    scan.mark_illegible(position)
  }
}

test "a person who can't read one character settles the page at another" {
  var scan = close_bill()
  expect choose(bill(), scan, margin: 2000).verdict is :too_close(close)
    and close.lead == :exactly(1700)
  expect_named_in_turn([at("net", 1), at("total", 1)], bill(), scan)

  scan.mark_illegible(at("net", 1))
  scan.confirm(at("total", 1), '5')
  :accepted(choice) = choose(bill(), scan, margin: 2000).verdict else panic("not accepted")
  expect choice.best.fields.values() == ["13.00", "2.60", "15.60"] and choice.lead == :unrivaled
  expect choice.best.corrections
    == [Correction { position: at("net", 1), scanned: '4', chosen: '3', cost: 400 }]
}

test "marks on other positions change nothing" {
  scan = with_marks(close_bill(), [at("tax", 2), at("total", 1)])
  report = choose(bill(), scan, margin: 2000)
  expect report == choose(bill(), close_bill(), margin: 2000) and report.inspect == at("net", 1)
}

test "a mark outlasts another alternative, but not setting the field anew" {
  var scan = with_marks(close_bill(), [at("net", 1), at("net", 1)])
  expect choose(bill(), scan, margin: 2000).inspect == at("total", 1)
  scan.offer("net", 1, '9', score: -5000)
  expect choose(bill(), scan, margin: 2000).inspect == at("total", 1)
  scan.set("net", close_bill().fields["net"])
  expect choose(bill(), scan, margin: 2000).inspect == at("net", 1)
}

test "the places where the runner-up differs are named from the least backed to the most" {
  var scan = scanned_bill("17.00", "2.60", "19.60")
  scan.offer("net", 1, '8', score: -100)
  scan.offer("total", 0, '2', score: -700)
  scan.offer("total", 1, '0', score: -300)
  expect choose(bill(), scan, margin: 2000).verdict is :too_close(choice)
    and choice.lead == :exactly(1100)
  expect choose(bill(), scan, margin: 1000).verdict is :accepted(_)
  positions = [at("net", 1), at("total", 1), at("total", 0)]
  expect_named_in_turn(positions, bill(), scan, margin: each(2000, 1000))
}

test "a tie for the next place goes to the first in the form's order, and then by index" {
  var scan = scanned_bill("17.00", "2.60", "19.60")
  scan.offer("total", 1, '0', score: -100)
  scan.offer("total", 0, '2', score: -100)
  scan.offer("net", 1, '8', score: -100)
  positions = [at("net", 1), at("total", 0), at("total", 1)]
  expect_named_in_turn(positions, bill(), scan, work_limit: each(0, 100))
}

test "when the work runs out, the closest calls are named in turn" {
  scan = bill_with_three_doubts()
  expect choose(bill(), scan, margin: 2000, work_limit: 0).verdict == :out_of_work(none)
  expect_named_in_turn([at("total", 1), at("net", 1), at("tax", 0)], bill(), scan, work_limit: 0)
}

test "with a best record but no runner-up, calls are measured from it unless the page is held" {
  (limits, positions) = each(
    (Limits {}, [at("tax", 0), at("total", 1), at("net", 1)]),
    (Limits { page: 2000 }, [at("total", 1), at("tax", 0), at("net", 1)]),
  )

  scan = bill_with_three_doubts()
  verdict = choose(bill(), scan, margin: 20_000, work_limit: 4, limits).verdict
  :out_of_work(some(choice)) | :held(Hold { choice, .. }) = verdict else panic("no best record")
  expect (verdict is :held(_)) == (limits.page is not none)
  expect choice.best.fields.values() == ["13.00", "3.60", "16.60"] and choice.lead == :at_least(900)
  expect_named_in_turn(positions, bill(), scan, margin: 20_000, work_limit: 4, limits)
}

test "when the work runs out on a field that doesn't fit, the next call is in the same fields" {
  var scan = Scan()
  scan.set_text("ref", "4")
  scan.offer("ref", 0, '9', score: -1)
  scan.set_text("day", "270231")
  scan.offer("day", 3, '3', score: -200)
  scan.offer("day", 4, '2', score: -100)
  form = Form([Field("ref", :digits), Field("day", :date("YYMMDD"))])
  expect_named_in_turn([at("day", 4), at("day", 3)], form, scan, work_limit: 0)
}

test "with no valid reading, a marked position isn't named, and nor is another" {
  form = Form([Field("ref", :digits)])
  var scan = Scan()
  scan.set_text("ref", each("1O", "1OO"))
  plain = choose(form, scan, margin: 2000)
  expect plain.verdict is :no_valid_reading(_) and plain.inspect == at("ref", 1)

  scan.mark_illegible(at("ref", 1))
  expect choose(form, scan, margin: 2000) == Report { ..plain, inspect: none }
  scan.confirm(at("ref", 1), 'Q')
  expect choose(form, scan, margin: 2000) == plain
}

test "a held page names its corrections over the limit next, and then the closest calls" {
  (scan, limits) = (bill_with_three_doubts(), Limits { page: 2000 })
  expect choose(bill(), scan, margin: 2000, limits: limits).verdict is :held(hold)
    and hold.choice.best.fields.get("tax") == "3.60"
  expect_named_in_turn([at("total", 1), at("tax", 0), at("net", 1)], bill(), scan, limits: limits)
}

test "a held page's next closest call is in any of the fields to compare, and in no other" {
  // A check connects a to c, and none connects b or d. Only d has no correction.
  form = Form(["a", "b", "c", "d"].map(name => Field(name, :digits)), [Check.in_order(["a", "c"])])
  var scan = Scan()
  doubt: List<Alternative> = [Alternative('1', 0), Alternative('7', -500)]
  scan.set("a", [[Alternative('O', 0), Alternative('0', -2500)]])
  scan.set("b", [doubt, [Alternative('O', 0), Alternative('0', -3000)], doubt])
  scan.set("c", [doubt, [Alternative('1', 0), Alternative('7', -499)]])
  scan.set("d", [[Alternative('1', 0), Alternative('7', -1)]])

  corrections = [at("b", 1), at("a", 0)]
  closest_calls: List<Position> = [at("c", 1), at("b", 0), at("b", 2), at("c", 0)]
  expect_named_in_turn(corrections + closest_calls, form, scan, limits: Limits { page: 2000 })
}
