// Pages of many rows, for the scripts here and the tests in tests/.

import readings { Alternative, Check, Field, Form, Limits, Position, Scan, Score, choose }

// The alternatives at each of a field's positions.
pub type Offered = List<List<Alternative>>

pub fn row_names(rows: Size) -> List<Text> { List.filled_by(rows, row => "row {row}") }

// The text's characters score 0. Each other guess has its index, its character and its score.
pub fn scanned_as(text: Str, guesses: [(Size, Char, Score)] = []) -> Offered {
  var offered: Offered = text.chars.map(char => [Alternative(char, 0)])
  for (index, char, score) in guesses { offered[index].push(Alternative(char, score)) }
  offered
}

// Amounts that have to add up to a field named total.
pub fn invoice(rows: Size, scan_row: fn(Int) -> Offered, total: Offered) -> (Form, Scan) {
  names = row_names(rows)
  var scan = Scan()
  for row, name in names { scan.set(name, scan_row(row)) }
  scan.set("total", total)
  fields = scan.fields.map((name, _) => Field(name, :decimal(2)))
  (Form(fields, [Check.sum(names, "total")]), scan)
}

// At index 1, each row has a comma that may be a point, or a point that may be a comma.
pub fn misread_invoice(rows: Size, misread: Str, total: Offered) -> (Form, Scan) {
  require misread.get(1) is some(',' | '.')

  row = scanned_as(misread, [(1, if misread[1] == ',' { '.' } else { ',' }, -100)])
  invoice(rows, _ => row, total)
}

// Rows of digits are either separate, or the first is the sum of the rest.
pub type Rows = separate | summed

fn form_of_digits(names: [Text], kind: Rows) -> Form {
  checks: List<Check> = match kind {
    :separate => []
    :summed => [Check.sum(names[1..], total: names[0])]
  }

  Form(names.map(name => Field(name, :digits)), checks)
}

// Each row has a letter that must be a digit, which is over its own limit and the page's. The last
// row's costs most.
pub fn holds_every_row(rows: Size, kind: Rows) -> Bool {
  names = row_names(rows)
  var scan = Scan()
  for row, name in names { scan.set(name, scanned_as("O", [(0, '0', -1 - row)])) }

  limits = Limits { page: 0, fields: Map.of(names, name => (name, 0)) }
  report = choose(form_of_digits(names, kind), scan, margin: 50, limits: limits)
  report.verdict is :held(hold)
    and hold.over_limit.size == rows
    and hold.fields.size == rows
    and report.inspect?.field == names.last()
}

// Each row has a letter that must be a digit, and then a close call. Both are marked, unless one is
// the position that's legible.
pub fn marked_rows(rows: Size, kind: Rows, legible: Position? = none) -> (Form, Scan) {
  names = row_names(rows)
  var scan = Scan()
  for name in names {
    scan.set(name, scanned_as("O0", [(0, '0', -1), (1, '8', -1)]))
    for index in 0..2 {
      position = Position { field: name, index }
      if legible != position { scan.mark_illegible(position) }
    }
  }

  (form_of_digits(names, kind), scan)
}
