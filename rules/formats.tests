fn fitting(format: Format, texts: [Str]) -> List<Str> { texts.filter(text => format.fits(text)) }

test "a class of characters fits text of any length" {
  texts = ["", "042", "Ab", "4B", "ÄÖ", "٣"]
  expect fitting(:anything, texts) == texts
  expect fitting(:digits, texts) == ["", "042"]
  expect fitting(:letters, texts) == ["", "Ab"]
  expect fitting(:characters("ÖÄ4B"), texts) == ["", "4B", "ÄÖ"]
}

test "a pattern fixes the length and each character" {
  expect fitting(:pattern("A№9X?"), [
    "B№12é", "B№1Z-", "8№12é", "b№12é", "B-12é", "B№I2é", "B№1zé", "B№12", "",
  ]) == ["B№12é", "B№1Z-"]
}

test "a mix of two words is neither of them" {
  expect fitting(:one_of(["USD", "EUR", "£"]), ["EUR", "£", "USR", "US", ""]) == ["EUR", "£"]
}

test "a number is counted in its last place" {
  (text, cents) =
    each(("1,234.50", 123450), ("1234.50", 123450), (" -0.07 ", -7), (".50", 50), ("-0.00", 0))
  expect Format.decimal(2).fits(text)
  expect Format.decimal(2).value(text) == Integer.from_int(cents)
}

test "a number with a stray or missing mark doesn't fit" {
  text = each(
    "",
    " ",
    "-",
    ".",
    "1",
    "1.5",
    "1.500",
    "1,50",
    "12,34.50",
    ",123.00",
    "1234,567.00",
    "--1.00",
    "+1.00",
    "1-.00",
    "1 2.00",
    "1.-5",
    "1.0.",
    "- 1.00",
  )
  expect not Format.decimal(2).fits(text)
}

expect fitting(:decimal(0), ["12", "1,200", "12.", "12.0", "", "-"]) == ["12", "1,200"]
expect Format.decimal_comma(2).value("-1.234,50") == Integer.from_int(-123450)
expect not Format.decimal_comma(2).fits("1,234.50")
expect Format.digits.value("9".repeat(6000))?.decimal() == "9".repeat(6000)

test "any whole number reads back" (number: Int) {
  expect Format.decimal(0).value(number.with_commas()) == Integer.from_int(number)
}

test "a date has to be on the calendar" {
  expect fitting(:date("DD/MM/YYYY"), [
    "29/02/2024", "29/02/2023", "29/02/1900", "31/04/2024", "01/13/2024", "00/01/2024",
    "01-01-2024", "1/1/2024", "+1/01/2024", "",
  ]) == ["29/02/2024"]
  expect fitting(:date("YYMMDD"), ["000229", "010229", "991231"]) == ["000229", "991231"]
  expect Format.date("YYYY年MM月DD日").fits("2027年01月08日")
}

test "a layout needs one year, one month and one day" {
  expect Format.date(each("YYMMDD", "MM/DD/YYYY")).flaw() is none
  expect Format.date(each("", "MM/YY", "YYYMMDD", "D/MM/YY", "YYMMDDYY", "dd/mm/yyyy")).flaw()
    == :bad_date_layout
}

test "no format panics on any text" (format: Format, text: Text) {
  _ = format.fits(text)
  _ = format.value(text)
}
