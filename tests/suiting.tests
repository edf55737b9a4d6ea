// Pages with characters that no text of their field's length and format has at that position.

import readings { Field, Form, Format, Obstacle, Position, Report, Scan, choose }
import ../rules/formats { Matcher }
import ../test/row_pages { invoice, scanned_as }
import ./plain_rules

// Each of its twenty rows has this character in place of its point.
fn read_twenty_rows(misread_point: Char) -> Report {
  row = scanned_as("13{misread_point}30", [(2, '.', -1500), (1, '8', -900), (3, '8', -900)])
  (form, scan) = invoice(20, _ => row, total: scanned_as("266.00"))
  choose(form, scan, margin: 2000)
}

test "points that were read as commas take no more work than if they were read as colons" {
  (commas, colons) = (read_twenty_rows(','), read_twenty_rows(':'))
  expect commas.verdict is :accepted(choice)
    and choice.best.fields.values() == List.filled(20, Text("13.30")) + ["266.00"]
    and choice.best.score == -30_000
    and choice.best.corrections.size == 20
    and colons.verdict is :accepted(other)
    and choice.lead == other.lead
  expect commas.work == colons.work and commas.inspect == colons.inspect
}

fn read_alone(format: Format, text: Str) -> Report {
  var scan = Scan()
  scan.set_text("a", text)
  choose(Form([Field("a", format)]), scan, margin: 2000)
}

fn expect_unreadable(format: Format, text: Str, named: Size?) {
  report = read_alone(format, text)
  expect report.verdict == :no_valid_reading(Obstacle { fields: ["a"], checks: ["format of a"] })
  expect report.inspect == named.map(index => Position { field: "a", index })
}

test "no position is named in an amount that's too short" {
  expect_unreadable(:decimal(2), "1O", named: none)
}

test "a character that no amount or date has at its position is named" {
  expect_unreadable(:decimal(2), "1O.60", named: 1)
  expect_unreadable(:decimal(2), "15,60", named: 2)
  expect_unreadable(:decimal_comma(2), "15.60", named: 2)
  expect_unreadable(:date("DD/MM/YYYY"), "81/01/2027", named: 0)
}

test "an amount that lost a digit names its point" {
  expect_unreadable(:decimal(2), "15.6", named: 2)
}

test "of several positions where nothing suits, the first is named" {
  expect_unreadable(:decimal(2), "1O.6O", named: 1)
}

test "no position is named in a date whose characters are only wrong together" {
  expect_unreadable(:date("DD/MM/YYYY"), "31/04/2027", named: none)
}

test "an amount may still be padded, signed, grouped or begin with its point" {
  text = each(".50", "-.50", "1,234.50", "1.50   ", "  -1,234.50 ")
  expect read_alone(:decimal(2), text).verdict is :accepted(choice)
    and choice.best.fields.get("a") == text
}

// Expects just these characters to suit each position of a field.
fn expect_suiting(format: Format, columns: [Set<Char>], candidates: Str) {
  (matcher, width) = (Matcher(format), columns.size)
  for index, column in columns {
    suiting = Set.of(candidates.chars.filter(char => matcher.suits(char, index, width)))
    expect (width, index, suiting) == (width, index, column)
    expect matcher.something_suits(index, width) == not column.is_empty()
  }
}

// Tries each of the texts, which all have this width.
fn expect_suiting_what_fits(format: Format, width: Size, texts: [Text], candidates: Str) {
  form = Form([Field("a", format)])
  var columns = List.filled(width, Set<Char>())
  for text in texts {
    does_fit = plain_rules.fits(format, text)
    expect (text, form.passes([text])) == (text, does_fit)
    if not does_fit { continue }
    for index, char in text.char_list() { columns[index].add(char) }
  }

  expect_suiting(format, columns, candidates)
}

test "a character suits a position just if some text that fits has it there" {
  (format, alphabet, widest) = each(
    (Format.decimal(0), "7.,- ", 6),
    (Format.decimal(1), "7.,- ", 7),
    (Format.decimal_comma(2), "7.,- ", 6),
    (Format.anything, "7é", 2),
    (Format.digits, "7A", 2),
    (Format.letters, "7Az", 2),
    (Format.characters("é7"), "7éA", 2),
    (Format.characters(""), "7", 2),
    (Format.pattern(`A9X?\9`), "A97-", 6),
    (Format.one_of(["AB", "BC", "é", ""]), "ABCé", 3),
  )

  var texts: List<Text> = [""]
  for width in 1..=widest {
    texts = texts.flat_map(text => alphabet.chars.map(char => "{text}{char}"))
    expect_suiting_what_fits(format, width, texts, alphabet)
  }
}

test "a character suits a position in a date just if some real day has it there" {
  layout = each("DD/MM/YYYY", "YYMMDD", "YYYY年MM月DD日", "MM3DD-YY")
  var texts = List<Text>()
  for number in 0..10_000 {
    // The years are 0000, 1111 and so on, some of which are leap years.
    (day, month, year) = (number % 100, number / 100, "{number % 10}")
    texts.push(
      layout.replace("DD", day.zero_pad(2)).replace("MM", month.zero_pad(2)).replace("Y", year)
    )
  }

  expect_suiting_what_fits(:date(layout), layout.char_count(), texts, "0123456789/-年月日 O")
}

test "longer amounts are suited by just what suits their plain versions" {
  places = each(0, 1, 2, 3, 4, 255)
  format = each(Format.decimal(u8(places)), Format.decimal_comma(u8(places)))
  candidates = "09.,- +/:O\t٣"
  for width in max(places - 1, 0)..places + if places > 4 { 8 } else { 16 } {
    expect_suiting(
      format,
      List.filled_by(width, index => {
        Set.of(candidates.chars.filter(char => plain_rules.suits(format, char, index, width)))
      }),
      candidates,
    )
  }
}
