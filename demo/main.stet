// Reads an invoice whose scanner can't always tell a 3 from an 8.

import readings { Check, Field, Form, Report, Scan, choose }

fn invoice_form() -> Form {
  Form(
    fields: [
      Field("account", :digits),
      Field("date", :date("DD/MM/YYYY")),
      Field("net", :decimal(2)),
      Field("tax", :decimal(2)),
      Field("total", :decimal(2)),
    ],
    checks: [
      Check.check_digit(:luhn, ["account"]),
      Check.range("total", low: "0.01", high: "500.00"),
      Check.sum(["net", "tax"], total: "total"),
    ],
  )
}

// The scanner's first choices score 0, and its other guesses score less.
fn scanned_invoice() -> Scan {
  var scan = Scan()
  scan.set_text("account", "79927898713")
  scan.offer("account", 5, '3', score: -200)
  scan.set_text("date", "81/01/2027")
  scan.offer("date", 0, '3', score: -150)
  scan.set_text("net", "130.00")
  scan.offer("net", 1, '8', score: -400)
  scan.set_text("tax", "12.5O")
  scan.offer("tax", 4, '0', score: -20)
  scan.set_text("total", "192.50")
  scan.offer("total", 1, '4', score: -100)
  scan
}

fn describe(report: Report) -> Text {
  match report.verdict {
    :accepted(choice) => "Accepted {choice.best}: {choice.lead}"
    :too_close(choice) => "Unsure of {choice.best}: {choice.lead}"
    :held(hold) => "Held {hold.choice.best}: {hold.over_limit[0]}"
    :out_of_work(_) => "Gave up after {report.work} tries"
    :no_valid_reading(obstacle) => "Nothing passes {obstacle.checks.join(" and ")}"
  }
}

fn main() {
  form = invoice_form()
  var scan = scanned_invoice()
  report = choose(form, scan, margin: 1000)
  Console.print(describe(report))

  if report.verdict is not :accepted(_) and report.inspect is some(position) {
    Console.print("A person looks at {position}, and sees a 4")
    scan.confirm(position, '4')
    Console.print(describe(choose(form, scan, margin: 1000)))
  }
}
