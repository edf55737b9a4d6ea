// Pages whose best record overrules the scanner further than the caller allows.

import readings { Alternative, Check, Correction, Field, Form, Hold, Limits, Report, Scan, choose }
import ./helpers { at, bill, bill_missing_a_five, bill_with_three_doubts, scanned_bill }

fn read_page(form: Form, scan: Scan, limits: Limits = Limits {}) -> Report {
  choose(form, scan, margin: 2000, limits: limits)
}

fn hold_in(report: Report) -> Hold {
  :held(hold) = report.verdict else panic("not held")
  hold
}

test "a correction that costs just the limit is accepted, and one that costs more is held" {
  var scan = scanned_bill("18.00", "2.60", "15.60")
  scan.offer("net", 1, '3', score: -100)
  correction = Correction { position: at("net", 1), scanned: '8', chosen: '3', cost: 100 }
  expect read_page(bill(), scan, each(Limits {}, Limits { page: 100 })).verdict is :accepted(choice)
    and choice.best.fields.get("net") == "13.00"
    and choice.best.corrections == [correction]

  report = read_page(bill(), scan, Limits { page: 99 })
  expect hold_in(report).over_limit == [correction] and report.inspect == at("net", 1)

  scan.confirm(at("net", 1), '3')
  expect read_page(bill(), scan, Limits { page: 0 }).verdict is :accepted(confirmed)
    and confirmed.best.corrections.is_empty()
}

test "a bill that's wrong on paper is held, though it's unrivaled" {
  var scan = scanned_bill("13.00", "2.60", "75.60")
  scan.offer("net", 0, '7', score: -9000)
  expect read_page(bill(), scan).verdict is :accepted(choice)
    and choice.best.fields.get("net") == "73.00"

  report = read_page(bill(), scan, Limits { page: 2000 })
  hold = hold_in(report)
  expect hold.choice.lead == :unrivaled and hold.fields == ["net", "tax", "total"]
  expect report.inspect == at("net", 0)

  scan.confirm(at("net", 0), '1')
  expect read_page(bill(), scan, Limits { page: 2000 }).verdict is :no_valid_reading(_)
}

test "when a sure character is overruled, a person is sent to the closest call connected to it" {
  var scan = bill_missing_a_five()
  limits = Limits { page: 2000 }
  report = read_page(bill(), scan, limits)
  hold = hold_in(report)
  expect hold.choice.best.fields.get("tax") == "3.60" and report.inspect == at("total", 1)
  expect hold.over_limit
    == [Correction { position: at("tax", 0), scanned: '2', chosen: '3', cost: 2700 }]

  unsearched = choose(bill(), scan, margin: 2000, work_limit: 0, limits)
  expect unsearched.verdict == :out_of_work(none)
  expect unsearched == choose(bill(), scan, margin: 2000, work_limit: 0)

  scan.confirm(at("total", 1), '5')
  expect read_page(bill(), scan, limits).verdict is :accepted(choice)
    and choice.best.fields.values() == ["13.00", "2.60", "15.60"]
    and choice.best.corrections.is_empty()
}

test "a missing character still gets through if a cheap correction makes up for it" {
  var scan = scanned_bill("13.00", "2.60", "16.60")
  scan.offer("tax", 0, '3', score: -300)
  expect read_page(bill(), scan, Limits { page: 2000 }).verdict is :accepted(choice)
    and choice.best.fields.values() == ["13.00", "3.60", "16.60"]
}

test "a held page leaves out a closer call that no check connects to the correction" {
  form = bill([Field("ref", :digits)])
  var scan = bill_missing_a_five()
  scan.set_text("ref", "41")
  scan.offer("ref", 0, '9', score: -50)
  plain = read_page(form, scan)
  expect plain.verdict is :too_close(_) and plain.inspect == at("ref", 0)

  report = read_page(form, scan, Limits { page: 2000 })
  hold = hold_in(report)
  expect hold.choice.lead == :exactly(50)
  expect hold.choice.runner_up is some(rival)
    and rival.fields.get("ref") == "91"
    and rival.corrections.map(each => each.position) == [at("tax", 0), at("ref", 0)]
  expect hold.fields == ["net", "tax", "total"] and report.inspect == at("total", 1)
}

test "a correction that's over only its field's limit is itself the place to look" {
  var scan = scanned_bill("18.00", "2.60", "15.60")
  scan.offer("net", 1, '3', score: -600)
  scan.offer("tax", 2, '5', score: -200)
  expect read_page(bill(), scan, Limits { fields: Map.of_pairs([("total", 0)]) }).verdict
      is :accepted(choice)
    and choice.best.fields.get("net") == "13.00"

  (page, net, position) = each((2000, 0, at("net", 1)), (500, 1000, at("tax", 2)))
  report = read_page(bill(), scan, Limits { page, fields: Map.of_pairs([("net", net)]) })
  expect report.verdict is :held(_) and report.inspect == position
  expect read_page(bill(), scan, Limits {
    fields: Map.of_pairs([("vat", 0)]),
  }) fails :limit_on_unknown_field("vat")
}

test "a tie for the closest call goes to the first in the form's order, and then by index" {
  var scan = bill_missing_a_five()
  scan.offer("net", 4, '8', score: -900)
  scan.offer("net", 3, '8', score: -900)
  scan.offer("net", 0, 'I', score: -1)  // It doesn't suit the format, so it's no close call.
  expect read_page(bill(), scan, Limits { page: 2000 }).inspect == at("net", 3)
}

test "a top character that suits the format counts, though the scanner's own ties with it and doesn't" {
  var scan = bill_missing_a_five()
  scan.offer("tax", 0, '!', score: 0)
  report = read_page(bill(), scan, Limits { page: 2000 })
  expect hold_in(report).over_limit[0].scanned == '!' and report.inspect == at("total", 1)
}

test "the runner-up's corrections don't hold a page, and it's still a rival" {
  var scan = scanned_bill("14.00", "2.60", "15.60")
  scan.offer("net", 1, '3', score: -400)
  scan.offer("total", 1, '6', score: -2100)
  report = read_page(bill(), scan, Limits { page: 2000 })
  expect report == read_page(bill(), scan) and report.inspect == at("net", 1)

  :too_close(choice) = report.verdict else panic("not too close")
  expect choice.lead == :exactly(1700) and choice.best.fields.get("net") == "13.00"
  expect choice.runner_up?.fields.get("total") == "16.60"
  expect choice.runner_up?.corrections
    == [Correction { position: at("total", 1), scanned: '5', chosen: '6', cost: 2100 }]
}

test "a top character that doesn't suit the format is overruled like any other" {
  form = Form([Field("a", :digits)])
  var scan = Scan()
  scan.set("a", [
    [Alternative('1', -10), Alternative('7', -2500)],
    [Alternative('O', -20), Alternative('0', -3020)],
    [Alternative('S', -30), Alternative('5', -30)],
  ])

  report = read_page(form, scan, Limits { page: 2000 })
  choice = hold_in(report).choice
  expect choice.best.fields.get("a") == "105" and choice.best.score == -3060
  expect choice.lead == :exactly(2490) and report.inspect == at("a", 1)
  expect choice.best.corrections
    == [Correction { position: at("a", 1), scanned: 'O', chosen: '0', cost: 3000 }]

  lenient = read_page(form, scan, Limits { page: 3000 })
  expect lenient.verdict == :accepted(choice) and lenient.inspect == at("a", 0)
}

test "the corrections over a limit come costliest first, and their costs aren't added up" {
  form = Form(["a", "b", "c"].map(name => Field(name, :digits)))
  var scan = Scan()
  scan.set("a", [[Alternative('O', 0), Alternative('0', -2500)]])
  scan.set("b", [[Alternative('S', 0), Alternative('5', -300)]])
  scan.set("c", [[Alternative('B', 0), Alternative('8', -4000)]])

  report = read_page(form, scan, Limits { page: 2000 })
  hold = hold_in(report)
  expect hold.choice.best.corrections.map(each => each.position.field) == ["a", "b", "c"]
  expect hold.over_limit.map(each => each.position.field) == ["c", "a"]
  expect hold.fields == ["a", "c"] and report.inspect == at("c", 0)
  expect read_page(form, scan, Limits { page: 4000 }).verdict is :accepted(_)
}

test "a limit for a field that the form lacks is refused, even with no valid reading" {
  scan = scanned_bill(each("13.00", "18.00", "1B.00"), "2.60", "15.60")
  limits = Limits { fields: Map.of_pairs([("net", 0), ("vat", 0)]) }
  expect read_page(bill(), scan, limits) fails :limit_on_unknown_field("vat")
}

test "a field that the scan lacks is refused before a limit for one that the form lacks" {
  var scan = Scan()
  scan.set_text("net", "13.00")
  scan.set_text("total", "16.60")
  limits = Limits { fields: Map.of_pairs([("vat", 0)]) }
  expect read_page(bill(), scan, limits) fails :missing_field("tax")
}

test "a point that was read as a comma is itself the place to look" {
  var scan = scanned_bill("13.00", "2.60", "15,60")
  scan.offer("net", 1, '8', score: -100)
  scan.offer("total", 2, '.', score: -2500)
  report = read_page(bill(), scan, Limits { page: 2000 })
  expect report.verdict is :held(_) and report.inspect == at("total", 2)

  scan.confirm(at("total", 2), '.')
  expect read_page(bill(), scan, Limits { page: 2000 }).verdict is :accepted(choice)
    and choice.best.fields.values() == ["13.00", "2.60", "15.60"]
}

test "a day that no month has is itself the place to look" {
  names = List.filled_by(10, row => "date {row}")
  var scan = Scan()
  for row, name in names[..9] {
    scan.set_text(name, "13/0{row + 1}/2027")
    scan.offer(name, 1, '8', score: -2100)
  }

  (misread, index, right) = each(("80/11/2027", 0, '3'), ("39/11/2027", 1, '0'))
  scan.set_text("date 9", misread)
  scan.offer("date 9", index, Char(right), score: -2500)
  form = Form(names.map(name => Field(name, :date("DD/MM/YYYY"))), [Check.in_order(names)])
  report = read_page(form, scan, Limits { page: 2000 })
  expect report.verdict is :held(_) and report.inspect == at("date 9", index)
}

test "a second point is itself the place to look, though another amount could have one there" {
  var scan = scanned_bill("1.213.00", "2.60", "1,215.60")
  scan.offer("net", 1, ',', score: -2500)
  scan.offer("net", 4, '8', score: -100)
  report = read_page(bill(), scan, Limits { page: 2000 })
  expect report.verdict is :held(_) and report.inspect == at("net", 1)
}

test "of the characters that tie for the top, it's enough that the field could keep one" {
  form = Form([Field("day", :date("YYYYMMDD"))], [Check.range("day", low: "20270220")])
  var scan = Scan()
  scan.set_text("day", "20270200")
  scan.offer("day", 2, '1', score: 0)
  scan.offer("day", 6, '2', score: -2500)

  // February has no day 0 and no 30th, but it has a 10th.
  (tied, position) = each(('3', at("day", 6)), ('1', at("day", 2)))
  scan.offer("day", 6, Char(tied), score: 0)
  report = read_page(form, scan, Limits { page: 2000 })
  expect report.verdict is :held(_) and report.inspect == position
}

test "a digit that its field could keep still sends a person to the closest call" {
  report = read_page(bill(), bill_with_three_doubts(), Limits { page: 2000 })
  expect report.verdict is :held(_) and report.inspect == at("total", 1)
}
