// The formats and checks as README.md describes them, for short texts. They have their own parsing
// and arithmetic, and call nothing of the package's.

import readings { Field, Format, Scheme }

// The numbers are indexes of fields.
pub type Rule =
  | check_digit(Scheme, List<Int>)
  | range(Int, Text?, Text?)
  | in_order(List<Int>)
  // The parts, the total, and what's subtracted.
  | sum(List<Int>, Int, List<Int>)
  // A custom check, that the last byte of the joined fields is odd.
  | odd(List<Int>)

pub fn Rule.fields(self) -> List<Int> {
  match self {
    :check_digit(_, fields) | :in_order(fields) | :odd(fields) => fields
    :range(field, _, _) => [field]
    :sum(parts, total, minus) => parts + minus + [total]
  }
}

// The rule's own fields have to fit their formats.
pub fn Rule.holds(self, fields: [Field], texts: [Text]) -> Bool {
  own = @fields().map(field => texts[field])
  values = @fields().filter_map(field => value(fields[field].format, texts[field]))
  are_values = values.size == own.size
  match self {
    :check_digit(scheme, _) => has_check_digit(scheme, own.join(""))
    :range(field, low, high) => are_values
      and (low is none or low is some(end) and value_of_end(fields[field], end) <= values[0])
      and (high is none or high is some(end) and values[0] <= value_of_end(fields[field], end))
    :in_order(_) => are_values and values.is_sorted()
    :sum(parts, _, _) => are_values
      and values[..parts.size].sum() - values[parts.size..own.size - 1].sum() == values.last()
    :odd(_) => is_odd(own)
  }
}

pub fn is_odd(texts: [Text]) -> Bool { texts.join("").bytes.last() is some(byte) and byte % 2 == 1 }

fn value_of_end(field: Field, end: Str) -> Int {
  value(field.format, end) else panic("a range's ends fit its field")
}

pub fn fits(format: Format, text: Str) -> Bool {
  chars = text.char_list()
  for index, char in chars {
    if not is_right_kind(format, char, index, chars.size) { return false }
  }

  match format {
    :pattern(pattern) => pieces_of(pattern)?.size == text.char_count()
    :one_of(words) => words.has(text)
    :decimal(_) | :decimal_comma(_) | :date(_) => value(format, text) is not none
    else => true
  }
}

pub fn all_suit(format: Format, text: Str) -> Bool {
  chars = text.char_list()
  for index, char in chars {
    if not suits(format, char, index, chars.size) { return false }
  }

  true
}

const digits = "0123456789"
const capitals = "ABCDEFGHIJKLMNOPQRSTUVWXYZ"

// Whether some text of this width that fits the format has the character at this index.
pub fn suits(format: Format, char: Char, index: Int, width: Int) -> Bool {
  if not is_right_kind(format, char, index, width) { return false }
  shape = if digits.chars.has(char) { Char('0') } else { char }
  match format {
    :decimal(places) => zeros(width, places, ".", ",").any(text => Char(text[index]) == shape)
    :decimal_comma(places) => zeros(width, places, ",", ".").any(text => Char(text[index]) == shape)
    :date(layout) => {
      symbols = layout.char_list()
      if symbols[index] is not 'D' | 'M' { return true }
      place = symbols[..index].count(symbol => symbol == symbols[index])
      List
        .filled_by(if symbols[index] == 'D' { 31 } else { 12 }, at => (at + 1).zero_pad(2))
        .any(number => Char(number[place]) == char)
    }
    else => true
  }
}

// Each way of writing an amount of this width whose digits are all 0.
fn zeros(width: Int, places: Int, point: Str, separator: Str) -> List<Text> {
  var texts = List<Text>()
  for count in max(places, 1)..=width {
    for written in ways_to_write("0".repeat(count), places, point, separator) {
      for signed in [written, "-{written}"] {
        for before in 0..=width - signed.size {
          texts.push((" ".repeat(before) + signed).pad_end(width))
        }
      }
    }
  }

  texts
}

fn is_right_kind(format: Format, char: Char, index: Int, width: Int) -> Bool {
  symbol = match format {
    :pattern(pattern) => {
      pieces = pieces_of(pattern) else return false
      if pieces.size != width { return false }
      if pieces[index] is [_, escaped] { return char == escaped }
      pieces[index][0]
    }
    :date(layout) => {
      if layout.char_count() != width { return false }
      layout.char_list()[index]
    }
    else => Char('?')
  }

  alphabet: Text = match (format, symbol) {
    (:anything, _) | (:pattern(_), '?') => return true
    (:digits, _) | (:pattern(_), '9') | (:date(_), 'Y' | 'M' | 'D') => digits
    (:letters, _) => capitals + capitals.lower_ascii()
    (:characters(listed), _) => listed
    (:pattern(_), 'A') => capitals
    (:pattern(_), 'X') => digits + capitals
    (:pattern(_) | :date(_), _) => "{symbol}"
    (:decimal(_) | :decimal_comma(_), _) => digits + ".,- "
    (:one_of(words), _) => Text.from_chars(
      words.filter(word => word.char_count() == width).map(word => word.char_list()[index])
    )
  }

  alphabet.chars.has(char)
}

// Cuts a pattern into a piece for each position. It's none if the last is cut short.
fn pieces_of(pattern: Str) -> List<List<Char>>? {
  chars = pattern.char_list()
  var pieces = List<List<Char>>(), start = 0
  while start < chars.size {
    end = start + if chars[start] == '\\' { 2 } else { 1 }
    if end > chars.size { return none }
    pieces.push(copy chars[start..end])
    start = end
  }

  pieces
}

// A number in thousandths, or a date as YYYYMMDD.
pub fn value(format: Format, text: Str) -> Int? {
  match format {
    :digits => 1000 * try text.to_int()
    :decimal(places) => number(text, places, ".", ",")
    :decimal_comma(places) => number(text, places, ",", ".")
    :date(layout) => date(text, layout)
    else => none
  }
}

// Takes the digits out, and tries each way of writing them back.
fn number(text: Str, places: Int, point: Str, separator: Str) -> Int? {
  figures = Text.from_chars(text.chars.filter(char => digits.chars.has(char)))
  if figures.size < max(places, 1) { return none }
  thousandths = (try figures.to_int()) * 10.pow(3 - places)
  for written in ways_to_write(figures, places, point, separator) {
    if text.trim() == written { return thousandths }
    if text.trim() == "-{written}" { return -thousandths }
  }

  none
}

// Without separators, and with them.
fn ways_to_write(figures: Str, places: Int, point: Str, separator: Str) -> List<Text> {
  whole = figures[..figures.size - places]
  fraction = if places == 0 { Text("") } else { point + figures[whole.size..] }
  var grouped = ""
  for index in 0..whole.size {
    if index > 0 and (whole.size - index) % 3 == 0 { grouped.add(separator) }
    grouped.add(whole[index..index + 1])
  }

  [whole + fraction, grouped + fraction]
}

fn date(text: Str, layout: Str) -> Int? {
  if text.char_count() != layout.char_count() { return none }
  chars = text.char_list()
  var year = 0, month = 0, day = 0
  for index, symbol in layout.char_list() {
    if symbol == 'Y' { year = 10 * year + try chars[index].to_digit(10) }
    if symbol == 'M' { month = 10 * month + try chars[index].to_digit(10) }
    if symbol == 'D' { day = 10 * day + try chars[index].to_digit(10) }
  }

  is_leap = year % 400 == 0 or (year % 4 == 0 and year % 100 != 0)
  days = try [31, 28 + Int(is_leap), 31, 30, 31, 30, 31, 31, 30, 31, 30, 31].get(month - 1)
  if 1 <= day <= days { 10_000 * year + 100 * month + day } else { none }
}

pub fn has_check_digit(scheme: Scheme, printed: Str) -> Bool {
  code = if scheme is :icao { Text(printed) } else { printed.replace(" ", "").replace("-", "") }
  values = code.chars.filter_map(char => if scheme is :icao and char == '<' {
    0
  } else {
    (digits + capitals).char_list().find(char)
  })

  if values.size != code.size or values.size < 2 { return false }
  if not has_right_length(scheme, code) { return false }

  are_digits = values.all(each => each < 10)
  last = values.size - 1
  match scheme {
    :luhn => are_digits
      and from_right(values, (at, digit) => {
        if at % 2 == 0 { digit } else { [0, 2, 4, 6, 8, 1, 3, 5, 7, 9][digit] }
      }) % 10 == 0
    :gs1 => are_digits and from_right(values, (at, digit) => digit * (1 + at % 2 * 2)) % 10 == 0
    :weighted(rule) => are_digits
      and from_right(values, (at, digit) => { digit * Int(rule.weights[at % rule.weights.size]) })
          % Int(rule.modulus)
        == 0
    :isbn10 => values[..9].all(each => each < 10)
      and (values[9] < 10 or code[9] == 'X')
      and from_right(values, (at, digit) => min(digit, 10) * (at + 1)) % 11 == 0
    :icao => code == "<".repeat(code.size)
      or digits.has(code[last])
        and List.filled_by(last, at => values[at] * [7, 3, 1][at % 3]).sum() % 10 == values[last]
    :iban => is_iban(values)
  }
}

const iban_countries: List<(Int, Text)> = [
  (15, "NO"),
  (16, "BE"),
  (18, "DK FI FK FO GL NL SD"),
  (19, "MK SI"),
  (20, "AT BA EE KZ LT LU MN XK"),
  (21, "CH HR LI LV"),
  (22, "BG BH CR DE GB GE IE ME RS VA"),
  (23, "AE GI IL IQ OM SO TL"),
  (24, "AD CZ ES MD PK RO SA SE SK TN VG"),
  (25, "LY PT ST"),
  (26, "IS TR"),
  (27, "BI DJ FR GR IT MC MR SM"),
  (28, "AL AZ BY CY DO GT HN HU LB NI PL SV"),
  (29, "BR EG PS QA UA"),
  (30, "JO KW MU YE"),
  (31, "MT SC"),
  (32, "LC"),
  (33, "RU"),
]

pub fn has_right_length(scheme: Scheme, printed: Str) -> Bool {
  code = printed.replace(" ", "").replace("-", "")
  match scheme {
    :gs1 => [8, 12, 13, 14, 17, 18].has(code.char_count())
    :isbn10 => code.char_count() == 10
    :iban => iban_countries.any(((length, countries)) => {
      code.char_count() == length and countries.words().any(country => code.starts_with(country))
    })
    :luhn | :icao | :weighted(_) => true
  }
}

fn from_right(values: [Int], term: fn(Int, Int) -> Int) -> Int {
  List.filled_by(values.size, at => term(at, values[values.size - 1 - at])).sum()
}

fn is_iban(values: [Int]) -> Bool {
  values is [10..=35, 10..=35, 0..=9, 0..=9, _, ..]
    and iban_digits(values[..2], values[4..]) == 10 * values[2] + values[3]
}

// Works out the check digits, as a bank that issues the number would.
fn iban_digits(country: [Int], account: [Int]) -> Int {
  var remainder = 0
  for byte in "{(account + country).map(each => "{each}").join("")}00".bytes {
    remainder = (10 * remainder + Int(byte - '0')) % 97
  }

  98 - remainder
}

// The check digits suit, whatever the country and the length are.
pub fn issue_iban(country: Str, account: Str) -> Text {
  values = (country + account).chars.filter_map(char => char.to_digit(36))
  "{country}{iban_digits(values[..2], values[2..]).zero_pad(2)} {account}"
}
