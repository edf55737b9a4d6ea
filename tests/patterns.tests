// Patterns with a backslash, which makes the next character stand for itself.

import readings { Field, Form, Format, Position, Scan, choose }

test "a pattern can spell a prefix" {
  form = Form([Field("a", :pattern(`T\A\X-99`))])
  var scan = Scan()
  scan.set_text("a", "TAK-12")
  scan.offer("a", 2, 'X', score: -300)
  expect choose(form, scan, margin: 2000).verdict is :accepted(choice)
    and choice.best.fields.get("a") == "TAX-12"
    and choice.best.score == -300
    and choice.lead is :unrivaled
  expect not form.passes(["TB7-12"])
}

test "a person is sent to an escaped character that was misread" {
  var scan = Scan()
  scan.set_text("a", "TAK-12")
  expect choose(Form([Field("a", :pattern(`T\A\X-99`))]), scan, margin: 2000).inspect
    == Position { field: "a", index: 2 }
}

test "a backslash can stand for itself" { expect Format.pattern(`9\\9`).fits(`1\2`) }

test "a pattern that ends in a lone backslash is refused, and fits nothing" {
  expect Form([Field("a", :pattern(`99\`))]) fails _
  expect not Format.pattern(`99\`).fits(each("12", `12\`, ""))
}

test "a date's layout has no escape" { expect Format.date(`DD\MM\YY`).fits(`09\01\27`) }
