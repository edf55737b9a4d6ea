// Pages whose best record overrules the scanner further than the caller allows.

import readings {
  Alternative, Check, Correction, Field, Form, Hold, Limits, Position, Report, Scan, choose,
}

fn bill(others: List<Field> = []) -> Form {
  amounts = ["net", "tax", "total"].map(name => Field(name, :decimal(2)))
  Form(amounts + others, [Check.sum(["net", "tax"], total: "total")])
}

fn scanned_bill(net: Str, tax: Str, total: Str) -> Scan {
  var scan = Scan()
  scan.set_text("net", net)
  scan.set_text("tax", tax)
  scan.set_text("total", total)
  scan
}

fn read_page(form: Form, scan: Scan, limits: Limits = Limits {}) -> Report {
  choose(form, scan, margin: 2000, limits: limits)
}

fn at(field: Str, index: Size) -> Position { Position { field, index } }

fn hold_in(report: Report) -> Hold {
  :held(hold) = report.verdict else panic("not held")
  hold
}

test "a correction that costs just the limit is accepted, and one that costs more is held" {
  var scan = scanned_bill("18.00", "2.60", "15.60")
  scan.offer("net", 1, '3', score: -100)
  correction = Correction { position: at("net", 1), scanned: '8', chosen: '3', cost: 100 }
  expect read_page(bill(), scan, each(Limits {}, Limits { page: 100 })).verdict is :accepted(choice)
    and choice.best.fields.get("net") == "13.00"
    and choice.best.corrections == [correction]

  report = read_page(bill(), scan, Limits { page: 99 })
  expect hold_in(report).over_limit == [correction] and report.inspect == at("net", 1)

  scan.confirm(at("net", 1), '3')
  expect read_page(bill(), scan, Limits { page: 0 }).verdict is :accepted(confirmed)
    and confirmed.best.corrections.is_empty()
}

test "a bill that's wrong on paper is held, though it's unrivaled" {
  var scan = scanned_bill("13.00", "2.60", "75.60")
  scan.offer("net", 0, '7', score: -9000)
  expect read_page(bill(), scan).verdict is :accepted(choice)
    and choice.best.fields.get("net") == "73.00"

  report = read_page(bill(), scan, Limits { page: 2000 })
  hold = hold_in(report)
  expect hold.choice.lead == :unrivaled and hold.fields == ["net", "tax", "total"]
  expect report.inspect == at("net", 0)

  scan.confirm(at("net", 0), '1')
  expect read_page(bill(), scan, Limits { page: 2000 }).verdict is :no_valid_reading(_)
}

test "the runner-up's corrections don't hold a page, and it's still a rival" {
  var scan = scanned_bill("14.00", "2.60", "15.60")
  scan.offer("net", 1, '3', score: -400)
  scan.offer("total", 1, '6', score: -2100)
  report = read_page(bill(), scan, Limits { page: 2000 })
  expect report == read_page(bill(), scan) and report.inspect == at("net", 1)

  :too_close(choice) = report.verdict else panic("not too close")
  expect choice.lead == :exactly(1700) and choice.best.fields.get("net") == "13.00"
  expect choice.runner_up?.fields.get("total") == "16.60"
  expect choice.runner_up?.corrections
    == [Correction { position: at("total", 1), scanned: '5', chosen: '6', cost: 2100 }]
}

test "a top character that doesn't suit the format is overruled like any other" {
  form = Form([Field("a", :digits)])
  var scan = Scan()
  scan.set("a", [
    [Alternative('1', -10), Alternative('7', -2500)],
    [Alternative('O', -20), Alternative('0', -3020)],
    [Alternative('S', -30), Alternative('5', -30)],
  ])

  report = read_page(form, scan, Limits { page: 2000 })
  choice = hold_in(report).choice
  expect choice.best.fields.get("a") == "105" and choice.best.score == -3060
  expect choice.lead == :exactly(2490) and report.inspect == at("a", 1)
  expect choice.best.corrections
    == [Correction { position: at("a", 1), scanned: 'O', chosen: '0', cost: 3000 }]

  lenient = read_page(form, scan, Limits { page: 3000 })
  expect lenient.verdict == :accepted(choice) and lenient.inspect == at("a", 0)
}

test "the corrections over a limit come costliest first, and their costs aren't added up" {
  form = Form(["a", "b", "c"].map(name => Field(name, :digits)))
  var scan = Scan()
  scan.set("a", [[Alternative('O', 0), Alternative('0', -2500)]])
  scan.set("b", [[Alternative('S', 0), Alternative('5', -300)]])
  scan.set("c", [[Alternative('B', 0), Alternative('8', -4000)]])

  report = read_page(form, scan, Limits { page: 2000 })
  hold = hold_in(report)
  expect hold.choice.best.corrections.map(each => each.position.field) == ["a", "b", "c"]
  expect hold.over_limit.map(each => each.position.field) == ["c", "a"]
  expect hold.fields == ["a", "c"] and report.inspect == at("c", 0)
  expect read_page(form, scan, Limits { page: 4000 }).verdict is :accepted(_)
}

test "a limit for a field that the form lacks is refused, even with no valid reading" {
  scan = scanned_bill(each("13.00", "18.00", "1B.00"), "2.60", "15.60")
  limits = Limits { fields: Map.of_pairs([("net", 0), ("vat", 0)]) }
  expect read_page(bill(), scan, limits) fails :limit_on_unknown_field("vat")
}
