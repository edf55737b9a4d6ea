// Pages that are too large for the model.

import readings { Alternative, Check, Field, Form, Obstacle, Scan, choose }
import ../test/row_pages { row_names }

const look_alikes: List<(Char, Char)> = [('3', '8'), ('0', 'O'), ('1', 'I'), ('2', 'Z'), ('4', 'A')]

// Offers each character's look-alike too, as a distant second.
fn set_with_doubts(edit scan: Scan, field: Str, text: Str) {
  scan.set_text(field, text)
  for index, char in text.char_list() {
    for (a, b) in look_alikes {
      if char == a { scan.offer(field, index, b, score: -2000) }
      if char == b { scan.offer(field, index, a, score: -2000) }
    }
  }
}

test "ICAO's specimen passport is read through a mistake in each field" {
  names: List<Text> = ["number", "birth", "expiry", "personal"]
  form = Form(
    [
      Field("number", :pattern("XXXXXXXXX9")),
      Field("birth", :digits),
      Field("expiry", :digits),
      Field("personal", :anything),
      Field("composite", :digits),
    ],
    names.map(name => Check.check_digit(:icao, [name]))
      + [Check.check_digit(:icao, names + ["composite"])],
  )

  var scan = Scan()
  scan.set_text("composite", "0")
  mistakes: List<(Text, Size, Char)> = [
    ("L893902C36", 3, '8'),
    ("7403122", 3, '8'),
    ("1Z04159", 1, '2'),
    ("2E184226B<<<<<1", 0, 'Z'),
  ]
  for field, (misread, index, right) in mistakes {
    set_with_doubts(edit scan, names[field], misread)
    scan.offer(names[field], index, right, score: -300)
  }

  :accepted(choice) =
    choose(form, scan, margin: 1000, work_limit: 10).verdict else panic("not accepted")
  expect choice.best.fields.values() == ["L898902C36", "7408122", "1204159", "ZE184226B<<<<<1", "0"]
}

test "a field that would use up the work doesn't hide that another can't be read" {
  form =
    Form([Field("hard", :digits), Field("day", :date("YYMMDD"))], [Check.range("hard", high: "1")])
  var scan = Scan()
  set_with_doubts(edit scan, "hard", "3".repeat(50))
  set_with_doubts(edit scan, "day", "270233")
  expect choose(form, scan, margin: 0, work_limit: 20).verdict
    == :no_valid_reading(Obstacle { fields: ["day"], checks: ["format of day"] })
}

fn is_even(texts: [Text]) -> Bool { (texts[0].to_int() else panic("it's a number")) % 2 == 0 }

test "the search never gives a custom check a field that doesn't fit" {
  form = Form([Field("a", :decimal(0))], [Check.custom("even", ["a"], is_even)])
  var scan = Scan()
  (misread, right) = each(("4-", "42"), ("4-2", "422"))
  scan.set_text("a", misread)
  scan.offer("a", 1, '2', score: -1)
  expect choose(form, scan, margin: 0).verdict is :accepted(choice)
    and "{choice.best}" == "a={right}"
}

// In order of code point, and of one to four bytes each.
const alphabet = " -09AZaz~£éЖ中\u{fffd}😀"

fn is_among(texts: [Text], wanted: Text) -> Bool { wanted.contains(texts[0]) }

// One position, which offers the whole alphabet, each character a point behind the one before it.
fn crowded_scan() -> Scan {
  var offered = List<Alternative>(), scan = Scan()
  for rank, char in alphabet.char_list() { offered.push(Alternative(char, -rank)) }
  scan.set("a", [offered])
  scan
}

test "any offered character can be the only valid one, however far down it is" {
  for rank, char in alphabet.char_list() {
    form = Form([Field("a", :anything)], [Check.custom("only", ["a"], is_among(_, "{char}"))])
    expect choose(form, crowded_scan(), margin: 1000).verdict is :accepted(choice)
      and "{choice.best}" == "a={char}"
      and choice.best.score == -rank
  }
}

test "any offered character can be the rival that stops a record from being accepted" {
  for rank, char in alphabet.char_list() {
    if rank == 0 { continue }
    form = Form([Field("a", :anything)], [Check.custom("two", ["a"], is_among(_, " {char}"))])
    expect choose(form, crowded_scan(), margin: rank).verdict is :too_close(choice)
      and choice.runner_up?.fields.get("a") == "{char}"
  }
}

test "every check in a long chain of fields is heeded" {
  names = row_names(40)
  form = Form(
    names.map(name => Field(name, :digits)),
    List.filled_by(39, row => Check.in_order([names[row], names[row + 1]])),
  )

  for misread in 1..40 {
    var scan = Scan()
    for row, name in names {
      scan.set_text(name, if row == misread { "3" } else { "8" })
    }

    scan.offer(names[misread], 0, '8', score: -1)
    expect choose(form, scan, margin: 1000).verdict is :accepted(choice)
      and choice.best.fields.all((_, text) => text == "8")
  }
}
