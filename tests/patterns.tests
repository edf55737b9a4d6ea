// Patterns with a backslash, which makes the next character stand for itself.

import random
import readings { Field, Form, Format, Position, Scan, choose }
import ./plain_rules { fits }

test "a pattern can spell a prefix" {
  form = Form([Field("a", :pattern(`T\A\X-99`))])
  var scan = Scan()
  scan.set_text("a", "TAK-12")
  scan.offer("a", 2, 'X', score: -300)
  expect choose(form, scan, margin: 2000).verdict is :accepted(choice)
    and choice.best.fields.get("a") == "TAX-12"
    and choice.best.score == -300
    and choice.lead is :unrivaled
  expect not form.passes(["TB7-12"])
}

test "a person is sent to an escaped character that was misread" {
  var scan = Scan()
  scan.set_text("a", "TAK-12")
  expect choose(Form([Field("a", :pattern(`T\A\X-99`))]), scan, margin: 2000).inspect
    == Position { field: "a", index: 2 }
}

test "a backslash can stand for itself" { expect Format.pattern(`9\\9`).fits(`1\2`) }

test "a pattern that ends in a lone backslash is refused, and fits nothing" {
  expect Form([Field("a", :pattern(`99\`))]) fails :bad_pattern("a")
  expect not Format.pattern(`99\`).fits(each("12", `12\`, ""))
}

test "a date's layout has no escape" { expect Format.date(`DD\MM\YY`).fits(`09\01\27`) }

fn random_text(edit rng: random.Rng, alphabet: Str, size: Size) -> Text {
  chars = alphabet.char_list()
  Text.from_chars(List.filled_by(size, _ => chars[rng.below(chars.size)]))
}

test "any text, with each character escaped, is a pattern that fits it alone" (
  text: Text,
  other: Text,
) {
  format = Format.pattern(text.chars.map(char => "\\{char}").join(""))
  expect format.fits(text) and format.fits(other) == (other == text)
}

test "any pattern fits what its plain version does, or is refused" (seed: u64) {
  var rng = random.new(seed)
  pattern = random_text(edit rng, `\\\9AX?é`, rng.below(5))
  format = Format.pattern(pattern)
  for _ in 0..50 {
    text = random_text(edit rng, `\9AX?é1B`, rng.below(4))
    expect (pattern, text, format.fits(text)) == (pattern, text, fits(format, text))
  }

  if pattern.replace(`\\`, "").ends_with(`\`) {
    expect Form([Field("a", format)]) fails :bad_pattern("a")
  } else {
    _ = Form([Field("a", format)])
  }
}
