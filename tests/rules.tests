// Compares each format and check digit scheme with its plain version, on texts that are a few slips
// away from a right one.

import random
import readings { Check, Field, Form, Format, Scheme, Weighting }
import ./plain_rules { fits, has_check_digit, has_right_length }

// It has the neighbors of each run of digits or letters.
const strays = "0123456789012399.,- +/:<@AXZ[`az\{é٣"

// Changes, adds or drops up to two characters.
fn with_slips(edit rng: random.Rng, text: Str) -> Text {
  var chars = text.char_list()
  for _ in 0..rng.below(3) {
    at = rng.below(chars.size + 1)
    if at < chars.size and rng.chance(0.8) { chars.remove(at) }
    if rng.chance(0.8) {
      chars.insert(at, strays.char_list()[rng.below(strays.char_count())])
    }
  }

  Text.from_chars(chars)
}

const fitting: List<(Format, Text)> = [
  (:anything, "é 1"),
  (:digits, "09"),
  (:letters, "Az"),
  (:characters("é-Z"), "Zé"),
  (:pattern("A9X?é"), "Z0A-é"),
  (:pattern(`\A\9\X\?\é\\9`), `A9X?é\0`),
  (:one_of(["AZ", "ZA", "é", ""]), "AZ"),
  (:decimal(0), "1,000,000"),
  (:decimal(1), " -.5"),
  (:decimal(2), "-123,456.70 "),
  (:decimal_comma(3), "1.234,500"),
  (:date("DD/MM/YYYY"), "29/02/2000"),
  (:date("YYYY-MM-DD"), "2027-10-31"),
  (:date("YYéMMDD"), "00é0229"),
]

test "a format fits just what its plain version does" (seed: u64) {
  var rng = random.new(seed)
  for (format, right) in fitting {
    form = Form([Field("a", format)])
    expect form.passes([right])
    for _ in 0..20 {
      text = with_slips(edit rng, right)
      expect (text, form.passes([text])) == (text, fits(format, text))
    }
  }
}

const codes: List<(Scheme, Text)> = [
  (:luhn, "7992 7398713"),
  (:gs1, "0-36000291452"),
  (:isbn10, "080442957X"),
  (:iban, "NO93 8601 1117 947"),
  (:iban, "GB82WEST12345698765432"),
  (:iban, "NL91ABNA0417164300"),
  (:icao, "ZE184226B<<<<<1"),
  (:icao, "<<"),
  (:weighted(Weighting { weights: [-1, 2, 5], modulus: 7 }), "1128"),
  (:weighted(Weighting { weights: [1], modulus: 2 }), "1012"),
]

test "a scheme passes just what its plain version does" (seed: u64) {
  var rng = random.new(seed)
  for (scheme, right) in codes {
    form = Form([Field("a", :anything)], [Check.check_digit(scheme, ["a"])])
    expect form.passes([right])
    for _ in 0..20 {
      code = with_slips(edit rng, right)
      expect (code, form.passes([code])) == (code, has_check_digit(scheme, code))
    }
  }
}

fn random_digits(edit rng: random.Rng, count: Size) -> Text {
  List.filled_by(count, _ => "{rng.below(10)}").join("")
}

test "a GS1 code can pass just if it has a right length" (seed: u64) {
  var rng = random.new(seed)
  form = Form([Field("a", :anything)], [Check.check_digit(:gs1, ["a"])])
  for count in 0..40 {
    start = random_digits(edit rng, count)
    passing = List.filled_by(10, digit => "{start}-{digit}").count(code => form.passes([code]))
    expect (start, passing) == (start, Int(has_right_length(:gs1, "{start}0")))
  }
}

test "an IBAN whose check digits suit passes just if it has its country's length" {
  var rng = random.new(0), passing = 0
  form = Form([Field("a", :anything)], [Check.check_digit(:iban, ["a"])])
  for pair in 0..26 * 26 {
    country = Text.from_chars([pair / 26, pair % 26].map(letter => Char(u8(65 + letter))))
    for count in 1..36 {
      code = plain_rules.issue_iban(country, random_digits(edit rng, count))
      expect (code, form.passes([code])) == (code, has_right_length(:iban, code))
      passing += Int(form.passes([code]))
    }
  }

  expect passing == 89
}
