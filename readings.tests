import ./tests/helpers { at, bill, scanned_bill }

// The scanner's first choices don't add up.
fn misread_bill() -> Scan { scanned_bill("18.00", "2.60", "15.60") }

// It can be mended as 13.00 + 2.60 for 100 points, or as 18.00 + 1.60 = 19.60 for 700.
fn doubtful_bill() -> Scan {
  var scan = misread_bill()
  scan.offer("net", 1, '3', score: -100)
  scan.offer("tax", 0, '1', score: -300)
  scan.offer("total", 1, '9', score: -400)
  scan
}

test "a sum overrules the scanner's first choice" {
  :accepted(choice) =
    choose(bill(), doubtful_bill(), margin: 599).verdict else panic("not accepted")
  expect choice.best.fields.values() == ["13.00", "2.60", "15.60"] and choice.best.score == -100
  expect choice.runner_up?.fields.values() == ["18.00", "1.60", "19.60"]
  expect choice.lead == :exactly(600)
}

test "a rival that's exactly the margin behind is within it" {
  expect choose(bill(), doubtful_bill(), margin: 600).verdict is :too_close(_)
}

test "a tie is never accepted" {
  var scan = Scan()
  scan.set("a", [[Alternative('8', 7), Alternative('3', 7)]])
  expect choose(Form([Field("a", :digits)]), scan, margin: 0).verdict
    is :too_close(Choice { lead: :exactly(0), .. })
}

test "the only valid record clears any margin, even if a character was offered twice" {
  var scan = misread_bill()
  for _ in 0..2 { scan.offer("net", 1, '3', score: -100) }
  expect choose(bill(), scan, margin: Int.max_value(), work_limit: Int.max_value()).verdict
    is :accepted(Choice { lead: :unrivaled, runner_up: none, .. })
}

test "running out of work isn't finding no valid reading" {
  expect choose(bill(), doubtful_bill(), margin: 0, work_limit: 0).verdict == :out_of_work(none)
  expect choose(bill(), misread_bill(), margin: 0, work_limit: 0).verdict
    == :no_valid_reading(Obstacle {
      fields: ["net", "tax", "total"],
      checks: ["net + tax = total"],
    })
}

test "a page that's known to have no valid reading says so, even with no work left" {
  form = Form(
    [Field("a", :digits), Field("b", :digits)],
    [Check.range("a", low: "5"), Check.range("b", low: "5")],
  )
  var scan = Scan()
  scan.set("a", [[Alternative('3', 0), Alternative('8', -1)]])
  scan.set_text("b", "3")
  expect choose(form, scan, margin: 0, work_limit: 0).verdict
    == :no_valid_reading(Obstacle { fields: ["b"], checks: ["range of b"] })
}

test "two texts with the same value are rivals" {
  var scan = Scan()
  scan.set("a", [[Alternative(' ', 0), Alternative('0', -1)], [Alternative('5', 0)]])
  expect choose(Form([Field("a", :decimal(0))]), scan, margin: 1).verdict is :too_close(_)
}

test "the highest and lowest scores add up exactly" {
  (lowest, highest) = (-2_147_483_648, 2_147_483_647)
  expect Score.of(lowest - 1) is none and Score.of(highest + 1) is none

  var scan = Scan()
  scan.set("a", List.filled(3, [Alternative('3', lowest), Alternative('8', highest)]))
  expect choose(Form([Field("a", :digits)]), scan, margin: 0).verdict is :accepted(choice)
    and choice.best.score == 3 * highest
    and choice.lead == :exactly(highest - lowest)
}

test "without a runner-up, a record is accepted only as far as its rivals were ruled out" {
  :accepted(choice) =
    choose(bill(), doubtful_bill(), margin: 199, work_limit: 1).verdict else panic("not accepted")
  expect choice.lead == :at_least(200) and choice.runner_up is none
  expect choose(bill(), doubtful_bill(), margin: 200, work_limit: 1).verdict == :out_of_work(choice)
}

test "a position where nothing fits the format has no valid reading" {
  var scan = doubtful_bill()
  scan.set_text("tax", "2.6O")
  expect choose(bill(), scan, margin: 0).verdict
    == :no_valid_reading(Obstacle { fields: ["tax"], checks: ["format of tax"] })
}

test "an obstacle names every check that it takes to rule the page out, and no other" {
  form = Form(["a", "b", "c", "d"].map(name => Field(name, :digits)), [
    Check.in_order(["a", "b"]),
    Check.in_order(["b", "c"]),
    Check.in_order(["c", "d"]),
  ])

  // Each reading of b passes one of its two checks.
  var scan = Scan()
  for (name, text) in [("a", "6"), ("b", "3"), ("c", "5"), ("d", "9")] { scan.set_text(name, text) }
  scan.offer("b", 0, '8', score: -1)
  expect choose(form, scan, margin: 0).verdict
    == :no_valid_reading(Obstacle { fields: ["a", "b", "c"], checks: ["a <= b", "b <= c"] })
}

test "a blank field is judged by its format, and a blank form is accepted" {
  var scan = Scan()
  expect choose(Form([]), scan, margin: 0).verdict is :accepted(_)
  scan.set_text("a", "")
  expect choose(Form([Field("a", :anything)]), scan, margin: 0).verdict is :accepted(_)
  expect choose(Form([Field("a", :decimal(2))]), scan, margin: 0).verdict is :no_valid_reading(_)
}

test "a scan has to have just the form's fields" {
  expect choose(bill(), Scan(), margin: 0) fails :missing_field("net")
  var scan = doubtful_bill()
  scan.set_text("tip", "1.00")
  expect choose(bill(), scan, margin: 0) fails :unknown_field("tip")
}

test "a person is sent to where a check overruled the scanner, and settles the matter" {
  var scan = doubtful_bill()
  position = at("net", 1)
  expect choose(bill(), scan, margin: 1000, work_limit: each(0, 1, 100)).inspect == position

  (seen, total) = each(('3', "15.60"), ('8', "19.60"))
  scan.confirm(position, Char(seen))
  :accepted(choice) = choose(bill(), scan, margin: 1000).verdict else panic("not accepted")
  expect choice.best.fields.get("total") == total
}

test "a character that's confirmed scores 0, whatever the scanner gave it" {
  form = Form([Field("a", :digits)])
  var scan = Scan()
  scan.set("a", [[Alternative('1', 95)], [Alternative('3', 60), Alternative('8', 55)]])
  :too_close(before) = choose(form, scan, margin: 20).verdict else panic("not too close")
  expect "{before.best}" == "a=13" and before.best.score == 155 and before.lead == :exactly(5)

  scan.confirm(at("a", 1), '3')
  :accepted(after) = choose(form, scan, margin: 20).verdict else panic("not accepted")
  expect "{after.best}" == "a=13" and after.best.score == 95 and after.lead == :unrivaled
}

test "a doubt that the checks have settled isn't worth a look" {
  var scan = doubtful_bill()
  scan.offer("tax", 3, '9', score: 500)
  expect choose(bill(), scan, margin: 1000).inspect == at("net", 1)
}

test "when the work runs out, a person is sent to the closest call" {
  // A total of 15.60 leaves the page unsolved, and 20.60 leaves a best record without a runner-up.
  var scan = misread_bill()
  scan.set_text("total", each("15.60", "20.60"))
  closest = each("net", "tax", "total")
  for field in ["net", "tax", "total"] {
    scan.offer(field, 0, '7', score: if field == closest { -99 } else { -100 })
  }

  report = choose(bill(), scan, margin: 1000, work_limit: 0)
  expect report.verdict is :out_of_work(_)
  expect report.inspect == at(closest, 0)
}

test "the closest call is looked for in the least settled fields" {
  form = Form([Field("a", :digits), Field("b", :digits)], [Check.range("b", low: "5")])
  var scan = Scan()
  scan.set("a", [[Alternative('3', 0), Alternative('8', -1)]])
  scan.set("b", [[Alternative('3', 0), Alternative('8', -500)]])
  expect choose(form, scan, margin: 1000, work_limit: 0).inspect == at("b", 0)
  expect choose(form, scan, margin: 1000, work_limit: 1).inspect == at("a", 0)
}

test "with no valid reading, a position is named only if nothing offered there fits" {
  var scan = misread_bill()
  expect choose(bill(), scan, margin: 0).inspect is none
  scan.set_text("tax", "2.6O")
  expect choose(bill(), scan, margin: 0).inspect == at("tax", 3)
}

test "a field of the wrong length has to be retyped, so no position is named" {
  (format, text) = each(
    (Format.date("DD/MM/YYYY"), "1/01/2027"),
    (Format.pattern("AA-9999"), "AB-12345"),
    (Format.one_of(["EUR", "USD"]), "EU"),
  )

  var scan = Scan()
  scan.set_text("a", text)
  report = choose(Form([Field("a", format)]), scan, margin: 0)
  expect report.verdict == :no_valid_reading(Obstacle { fields: ["a"], checks: ["format of a"] })
  expect report.inspect is none
}

test "a form that no page can pass is allowed, and names no position" {
  (form, text, blamed) = each(
    (Form([Field("a", :one_of([]))]), "EUR", "format of a"),
    (Form([Field("a", :letters)], [Check.check_digit(:luhn, ["a"])]), "AB", "check digit of a"),
  )

  var scan = Scan()
  scan.set_text("a", text)
  report = choose(form, scan, margin: 2000)
  expect report.verdict == :no_valid_reading(Obstacle { fields: ["a"], checks: [blamed] })
  expect report.inspect is none
}

test "a range's ends are compared by their values, however they're written" {
  fields: List<Field> = [Field("a", :decimal(2))]
  (high, mistake) = each(("999.99", Mistake.empty_range), ("999.9", Mistake.bad_bound))
  expect Form(fields, [Check.range("a", "1,000.00", high)]) fails FormError.bad_check(
    "range of a",
    mistake,
  )

  form = Form(fields, [Check.range("a", "1,000.00", "1000.00")])
  var scan = Scan()
  scan.set_text("a", each("1,000.00", "1000.00"))
  expect choose(form, scan, margin: 2000).verdict is :accepted(_)
  scan.set_text("a", "1000.01")
  expect choose(form, scan, margin: 2000).verdict is :no_valid_reading(_)
}

test "likelihoods become scores that add" {
  expect score_of(1.0) == 0 and score_of(0.5) == -301 and score_of(100.0) == 2000
  expect score_of(1e-300) == -300_000
  expect score_of(each(0.0, -0.5, F64.infinity(), 0.0 / 0.0)) is none
}

test "a person can read what went wrong, and how sure an answer is" {
  expect Check.sum(["a", "b"], total: "d", minus: ["c"]).name == "a + b - c = d"
  expect "{Lead.at_least(5)}" == "a lead of at least 5"
  expect "{ScanError.missing_field("tax")}" == "the scan lacks the field tax"
  expect "{ScanError.unknown_position(at("tax", 0))}" == "the scan has no character 1 of tax"
  expect "{ScanError.limit_on_unknown_field("vat")}"
    == "there's a limit for vat, which isn't a field"
  expect "{FormError.bad_pattern("code")}"
    == "the pattern of code ends in a backslash that has nothing to escape"
  expect "{FormError.bad_check("a <= b", :no_fields)}" == "the check \"a <= b\" names no fields"
}
