// Pages with a code whose scheme fixes its length.

import readings { Check, Field, Form, Obstacle, Report, Scan, Scheme, choose }

fn form_for(scheme: Scheme) -> Form {
  Form([Field("code", :anything)], [Check.check_digit(scheme, ["code"])])
}

fn scanned_code(code: Str) -> Scan {
  var scan = Scan()
  scan.set_text("code", code)
  scan
}

fn blames_the_code(report: Report) -> Bool {
  report.verdict
      == :no_valid_reading(Obstacle { fields: ["code"], checks: ["check digit of code"] })
    and report.inspect is none
}

test "an IBAN that lost a digit isn't mended to suit its check digits" {
  var scan = scanned_code("DE8937040044053201300")
  scan.offer("code", 11, '1', score: -2500)
  expect blames_the_code(choose(form_for(:iban), scan, margin: 2000))
}

test "a GS1 code that lost a digit isn't mended to suit its check digit" {
  var scan = scanned_code("03600029145")
  scan.offer("code", 10, '3', score: -900)
  expect blames_the_code(choose(form_for(:gs1), scan, margin: 2000))
}

test "a GS1 code of 13 digits that lost one is only caught by a pattern" {
  var scan = scanned_code("400638133393")
  scan.offer("code", 11, '0', score: -900)
  expect choose(form_for(:gs1), scan, margin: 2000).verdict is :accepted(choice)
    and choice.best.fields.get("code") == "400638133390"
    and choice.lead is :unrivaled

  strict = Form([Field("code", :pattern("9".repeat(13)))], [Check.check_digit(:gs1, ["code"])])
  report = choose(strict, scan, margin: 2000)
  expect report.verdict
    == :no_valid_reading(Obstacle { fields: ["code"], checks: ["format of code"] })
  expect report.inspect is none
}

test "an IBAN of an unlisted country has no valid reading, though its check digits suit" {
  expect blames_the_code(
    choose(form_for(:iban), scanned_code("ZZ22370400440532013000"), margin: 2000)
  )
}

test "a code that's too long is mended by reading a digit as a space" {
  var scan = scanned_code("DE8913704 0044 0532 0130 00")
  scan.offer("code", 4, ' ', score: -300)
  expect choose(form_for(:iban), scan, margin: 2000).verdict is :accepted(choice)
    and choice.best.fields.get("code") == "DE89 3704 0044 0532 0130 00"
    and choice.best.score == -300
    and choice.lead is :unrivaled
}

test "a code of a right length is accepted" {
  (scheme, code) = each(
    (Scheme.iban, "NO9386011117947"),
    (Scheme.iban, "RU0304452522540817810538091310419"),
    (Scheme.gs1, "96385074"),
    (Scheme.gs1, "036000291452"),
    (Scheme.gs1, "978-0-306-40615-7"),
  )

  expect choose(form_for(scheme), scanned_code(code), margin: 2000).verdict is :accepted(choice)
    and choice.best.fields.get("code") == code
}

test "doubts that can't give a code a right length cost no work" {
  (scheme, code) = each(
    (Scheme.iban, "DE8937040044053201300"),
    (Scheme.iban, "ZZ22370400440532013000"),
    (Scheme.gs1, "03600029145"),
    (Scheme.isbn10, "0-306-40615"),
  )

  var scan = scanned_code(code)
  for index, char in code.char_list() {
    if char == 'D' { scan.offer("code", index, 'O', score: -500) }
    if not char.is_digit() { continue }
    for other in "0123456789".chars { scan.offer("code", index, other, score: -1000) }
  }

  expect blames_the_code(choose(form_for(scheme), scan, margin: 2000, work_limit: each(100, 0)))
}
