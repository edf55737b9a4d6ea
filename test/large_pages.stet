// Runs large and hard pages at the default work limit, and prints how long each takes.

import readings {
  Alternative, Check, Field, Form, Limits, Position, Report, Scan, choose, default_work_limit,
}
import ./row_pages { Offered, Rows, holds_every_row, invoice, marked_rows, misread_invoice }

// Each character could also be the digit that's two higher, so no doubt can change a sum's parity.
fn doubtful(text: Str, seed: Int) -> Offered {
  var positions = Offered()
  for index, char in text.char_list() {
    var offered: List<Alternative> = [Alternative(char, 0)]
    if char.to_digit(10) is some(digit) {
      offered.push(Alternative(Char("2345678901"[digit]), -100 - (seed * 7 + index) * 37 % 900))
    }

    positions.push(offered)
  }

  positions
}

// A column of amounts whose total is a cent out, whichever characters are chosen.
fn hopeless_sum(rows: Size, work_limit: Int) -> Report {
  (form, scan) = invoice(rows, row => doubtful("120.00", row), doubtful("{120 * rows}.01", rows))
  choose(form, scan, margin: 50, work_limit)
}

// Unrelated card numbers, each with its last digit misread.
fn many_cards(count: Size) -> Report {
  names = List.filled_by(count, card => "card {card}")
  var scan = Scan()
  for card, name in names {
    scan.set(name, doubtful("4111111111111117", card))
    scan.offer(name, 15, '1', score: -10)
  }

  checks = names.map(name => Check.check_digit(:luhn, [name]))
  choose(Form(names.map(name => Field(name, :digits)), checks), scan, margin: 50)
}

fn is_all_eights(texts: [Text]) -> Bool { not texts[0].has('3') }

// Every position is a tie, and every one has to change, which makes the longest trail of splits.
fn long_field(width: Size) -> Report {
  var scan = Scan()
  scan.set("code", List.filled(width, [Alternative('3', 0), Alternative('8', 0)]))
  form = Form([Field("code", :digits)], [Check.custom("eights", ["code"], is_all_eights)])
  choose(form, scan, margin: 0, work_limit: 2 * width)
}

fn misread_rows(rows: Size, misread: Str, total: Str) -> Report {
  (form, scan) = misread_invoice(rows, misread, doubtful(total, rows))
  choose(form, scan, margin: 50)
}

// Each position but the last 34 could be a space, or any digit or capital.
fn overlong_iban(width: Size) -> Report {
  offered = " 0123456789ABCDEFGHIJKLMNOPQRSTUVWXYZ".chars.map(char => Alternative(char, 0))
  var scan = Scan()
  scan.set("code", List.filled_by(width, at => offered[Int(at >= width - 34)..]))
  form = Form([Field("code", :anything)], [Check.check_digit(:iban, ["code"])])
  choose(form, scan, margin: 50)
}

// None of the top characters at index 1 can be put back.
fn wide_held_field(width: Size, ties: Size) -> Report {
  var scan = Scan()
  scan.set_text("amount", "1.".pad_end(width, '0') + ".00")
  for tie in 0..ties {
    scan.offer("amount", 1, Char.of(u32(0x4e00 + tie)) else panic("there are more"), score: 0)
  }

  scan.offer("amount", 1, '0', score: -1)
  choose(Form([Field("amount", :decimal(2))]), scan, margin: 50, limits: Limits { page: 0 })
}

fn names_the_last_unmarked(rows: Size, kind: Rows, limits: Limits) -> Bool {
  last = Position { field: "row {rows - 1}", index: 1 }
  (form, scan) = marked_rows(rows, kind, legible: last)
  choose(form, scan, margin: 50, work_limit: 0, limits).inspect == last
}

fn timed<E>(name: Str, is_right: fn() -> Bool fails E) {
  start = Clock.monotonic()
  if not is_right() { panic("a wrong answer for {name}") }
  Console.print("{name}: {Clock.monotonic() - start}")
}

fn main() {
  timed("a sum of 30 rows", () => {
    report = hopeless_sum(30, default_work_limit)
    report.verdict is :out_of_work(none) and report.work == default_work_limit
  })

  timed(
    "a sum of 10,000 rows",
    () => hopeless_sum(10_000, work_limit: 100).verdict is :out_of_work(none),
  )

  timed("10,000 cards", () => {
    :accepted(choice) = many_cards(10_000).verdict else return false
    choice.best.fields.all((_, text) => text == "4111111111111111")
  })

  timed("a field of 5,000 ties", () => {
    :out_of_work(some(choice)) = long_field(5_000).verdict else return false
    choice.best.fields.get("code") == "8".repeat(5_000)
  })

  timed("an unreadable total of 50,000 misread rows", () => {
    ["1,00", "1.000.00"].all(misread => {
      misread_rows(50_000, misread, total: "5000000").verdict is :no_valid_reading(obstacle)
        and obstacle.fields == ["total"]
    })
  })

  timed("a total that uses up the work, under 50,000 misread rows", () => {
    report = misread_rows(50_000, "1.000.00", total: "5".repeat(20))
    report.verdict is :out_of_work(none) and report.inspect?.field == "total"
  })

  timed("a sum of 50,000 rows with commas for points", () => {
    misread_rows(50_000, "1,00", total: "50000.00").verdict is :accepted(choice)
      and choice.best.corrections.size == 50_000
  })

  timed("a held field of 100,000 positions, with 20,000 ties for the top", () => {
    report = wide_held_field(100_000, ties: 20_000)
    report.verdict is :held(_) and report.inspect?.index == 1
  })

  timed("an IBAN of 10,000 positions", () => {
    report = overlong_iban(10_000)
    report.verdict is :no_valid_reading(_) and report.work == 0
  })

  timed("200,000 separate rows held", () => holds_every_row(200_000, :separate))
  timed("a sum of 200,000 rows held", () => holds_every_row(200_000, :summed))
  timed("200,000 separate rows held and marked", () => {
    names_the_last_unmarked(200_000, :separate, Limits { page: 0 })
  })

  timed("a sum of 200,000 rows marked", () => names_the_last_unmarked(200_000, :summed, Limits {}))
}
