// What one field may look like, and the number or the date that its text stands for.

import big { Integer }
import time

// Letters and digits are ASCII's. For another alphabet, list it in `characters`.
pub type Format =
  | anything
  | digits
  | letters
  // Any run of these characters.
  | characters(Text)
  // One character for each of the pattern's: 9 is a digit, A is a capital, X is either of those,
  // and ? is anything. Every other character stands for itself, as does any that follows a
  // backslash. Those two take one position.
  | pattern(Text)
  | one_of(List<Text>)
  // A number with exactly this many decimal places, as in -1,234.50. The commas are optional, and
  // it may be padded with spaces.
  | decimal(u8)
  // The same, with the point and the comma swapped, as in -1.234,50.
  | decimal_comma(u8)
  // A day of the calendar, in a layout such as "DD/MM/YYYY" or "YYMMDD".
  | date(Text)

// This indexes the format on each call. A Form does that once, so use one to test many texts.
pub fn Format.fits(self, text: Str) -> Bool { Matcher(self).fits(text) }

// A format with an index of its alphabet, template or words, so that the time to test a text
// depends only on the text. The parts that its format has no use for are empty.
pub type Matcher {
  pub readonly format: Format,
  alphabet: Set<Char> = Set(),
  // A pattern or a date's layout.
  template: List<Symbol> = [],
  words: Set<Text> = Set(),
  // For a width and an index, the characters that the words of that width have there.
  columns: Map<(Int, Int), Set<Char>> = Map(),
}

// What may stand at one position of a pattern or a date.
type Symbol =
  | digit
  // The first digit of a day or a month.
  | digit_up_to(Char)
  | capital
  | digit_or_capital
  | anything
  | literal(Char)
  // A backslash that ends a pattern. Nothing matches it.
  | unfinished

pub fn Matcher.new(format: Format) -> Matcher {
  claim result.format == format

  match format {
    :anything | :digits | :letters | :decimal(_) | :decimal_comma(_) => Matcher { format }
    :characters(alphabet) => Matcher { format, alphabet: Set.of(alphabet.char_list()) }
    :pattern(pattern) => Matcher { format, template: symbols_of(pattern) }
    :date(layout) => Matcher { format, template: layout_symbols(layout) }
    :one_of(words) => Matcher { format, words: Set.of(words), columns: columns_of(words) }
  }
}

fn symbols_of(pattern: Str) -> List<Symbol> {
  var symbols = List<Symbol>(), is_escaped = false
  for char in pattern.chars {
    if is_escaped {
      symbols.push(:literal(char))
      is_escaped = false
    } else if char == '\\' {
      is_escaped = true
    } else {
      symbols.push(pattern_symbol(char))
    }
  }

  if is_escaped { symbols.push(:unfinished) }
  symbols
}

table pattern_symbol(char: Char) -> Symbol {
  '9'  => :digit
  'A'  => :capital
  'X'  => :digit_or_capital
  '?'  => :anything
  else => :literal(char)
}

fn layout_symbols(layout: Str) -> List<Symbol> {
  var symbols = layout.chars.map(layout_symbol)
  for (run, highest) in [("DD", '3'), ("MM", '1')] {
    start = layout.find_bytes(run) else continue
    symbols[layout[..start].char_count()] = :digit_up_to(Char(highest))
  }

  symbols
}

fn layout_symbol(char: Char) -> Symbol {
  if char is 'Y' | 'M' | 'D' { :digit } else { :literal(char) }
}

fn columns_of(words: [Text]) -> Map<(Int, Int), Set<Char>> {
  var columns = Map<(Int, Int), Set<Char>>()
  for word in words {
    chars = word.char_list()
    for index, char in chars { columns.get_or_insert((chars.size, index), Set()).add(char) }
  }

  columns
}

pub fn Matcher.fits(self, text: Str) -> Bool {
  claim if result { @is_suited_by_all_of(text) }

  chars = text.char_list()
  for index, char in chars {
    if not @suits(char, index, chars.size) { return false }
  }

  match @format {
    :anything | :digits | :letters | :characters(_) => true
    :pattern(_) => @template.size == chars.size
    :one_of(_) => @words.has(text)
    :decimal(_) | :decimal_comma(_) | :date(_) => @format.value(text) is not none
  }
}

// Whether the character suits this index: some text that fits, and has `width` characters, has it
// there. One that doesn't is left out of the search, and costs no work.
pub fn Matcher.suits(self, char: Char, index: Int, width: Int) -> Bool {
  match @format {
    :anything => true
    :digits => char.is_digit()
    :letters => char is 'A'..='Z' | 'a'..='z'
    :characters(_) => @alphabet.has(char)
    :pattern(_) | :date(_) => @symbol_at(index, width) is some(symbol) and symbol.matches(char)
    :one_of(_) => @columns.get((width, index)) is some(column) and column.has(char)
    :decimal(places) => suits_number(char, index, width, places, point: '.', separator: ',')
    :decimal_comma(places) => suits_number(char, index, width, places, point: ',', separator: '.')
  }
}

// Padding and more digits can fill any room that's left over, so a character only needs room for
// the shortest amount that has it. The examples are those amounts, for two places after a point.
fn suits_number(
  char: Char,
  index: Int,
  width: Int,
  places: u8,
  point: Char,
  separator: Char,
) -> Bool {
  // These are widths. The fraction is ".50", which is an amount by itself. With no places, the
  // shortest amount is one digit.
  fraction = if places == 0 { 0 } else { Int(places) + 1 }
  shortest_amount = max(fraction, 1)
  thousands_group = 3

  (room_before, room_after) = (index, width - 1 - index)
  width >= shortest_amount and match char {
    // Either digit of ".50", or the 1 of "1.50". Only a whole digit can come first.
    '0'..='9' => room_before > 0 or room_after >= fraction
    // "-.50"
    '-' => room_after >= shortest_amount
    // ".50 " or " .50"
    ' ' => room_before >= shortest_amount or room_after >= shortest_amount
    // ".50"
    _ if char == point => 0 < places <= room_after
    // "1,000.50"
    _ if char == separator => room_before > 0 and room_after >= thousands_group + fraction
    else => false
  }
}

// Whether a text of this width fits so long as each of its characters suits its position.
pub fn Matcher.takes_any_mix(self, width: Int) -> Bool {
  match @format {
    :anything | :digits | :letters | :characters(_) => true
    :pattern(_) => @template.size == width
    :one_of(_) | :decimal(_) | :decimal_comma(_) | :date(_) => false
  }
}

// Whether any character at all suits this index. None does in a field of the wrong length.
pub fn Matcher.something_suits(self, index: Size, width: Size) -> Bool {
  require index < width <= 1 << 48
  claim if result { @is_suited_by_something(index, width) }

  example: Char? = match @format {
    :anything | :digits => '0'
    :decimal(_) | :decimal_comma(_) => "0.,".chars.first_where(char => @suits(char, index, width))
    :letters => 'A'
    :characters(alphabet) => alphabet.chars.first()
    :pattern(_) | :date(_) => @symbol_at(index, width)?.example()
    :one_of(_) => @columns.get((width, index))?.keys().first()
  }

  example is some(char) and @suits(char, index, width)
}

fn Matcher.symbol_at(self, index: Int, width: Int) -> Symbol? {
  if @template.size == width { @template.get(index) } else { none }
}

fn Symbol.matches(self, char: Char) -> Bool {
  match self {
    :digit => char.is_digit()
    :digit_up_to(highest) => '0' <= char <= highest
    :capital => char is 'A'..='Z'
    :digit_or_capital => char.is_digit() or char is 'A'..='Z'
    :anything => true
    :literal(wanted) => char == wanted
    :unfinished => false
  }
}

fn Symbol.example(self) -> Char? {
  match self {
    :digit | :digit_up_to(_) | :digit_or_capital | :anything => '0'
    :capital => 'A'
    :literal(char) => char
    :unfinished => none
  }
}

// Why a form can't have a field of some format.
internal type Flaw =
  // A pattern ends in a backslash that has nothing to escape.
  | bad_pattern
  // A layout doesn't have one year, one month and one day.
  | bad_date_layout

internal fn Format.flaw(self) -> Flaw? {
  match self {
    :pattern(pattern) => if symbols_of(pattern).has(:unfinished) { :bad_pattern } else { none }
    :date(layout) => if is_date_layout(layout) { none } else { :bad_date_layout }
    :anything
      | :digits
      | :letters
      | :characters(_)
      | :one_of(_)
      | :decimal(_)
      | :decimal_comma(_) => none
  }
}

fn is_date_layout(layout: Str) -> Bool {
  (has_run(layout, "YYYY") or has_run(layout, "YY"))
    and has_run(layout, "MM")
    and has_run(layout, "DD")
}

// Whether the layout has this run of one letter, and that letter nowhere else.
fn has_run(layout: Str, run: Str) -> Bool {
  layout.contains(run) and layout.bytes.count(byte => run.bytes.has(byte)) == run.size
}

internal fn Format.is_number(self) -> Bool { self is :digits | :decimal(_) | :decimal_comma(_) }

// A date with a short year can't be put in order without guessing its century.
internal fn Format.is_full_date(self) -> Bool { self is :date(layout) and layout.contains("YYYY") }

internal fn Format.places(self) -> Int {
  if self is :decimal(places) | :decimal_comma(places) { places } else { 0 }
}

// A number in units of its last decimal place, or a date as a count of days. Numbers have no limit
// on their size, so a long misreading can't overflow a sum.
internal fn Format.value(self, text: Str) -> Integer? {
  match self {
    :decimal(places) => parse_number(text, places, point: '.', separator: ',')
    :decimal_comma(places) => parse_number(text, places, point: ',', separator: '.')
    :date(layout) => Integer.from_int((try parse_date(text, layout)).day_number())
    :anything | :digits | :letters | :characters(_) | :pattern(_) | :one_of(_) => parse_digits(text)
  }
}

fn parse_digits(text: Str) -> Integer? {
  if not text.bytes.all(byte => byte.is_digit()) { return none }
  Integer.parse_decimal(text, max_digits: text.size)
}

fn parse_number(text: Str, places: u8, point: Ascii, separator: Ascii) -> Integer? {
  signed = text.trim()
  (whole, fraction) = signed.trim_prefix("-").cut(point)
  has_right_places = if fraction is some(after) { 0 < after.size == places } else { places == 0 }
  if not has_right_places or not is_grouped_in_threes(whole, separator) { return none }

  var digits = ""
  for group in whole.split(separator) { digits.add(group) }
  digits.add(fraction else "")
  magnitude = try parse_digits(digits)
  if signed.starts_with("-") { magnitude.neg() } else { magnitude }
}

fn is_grouped_in_threes(whole: Str, separator: Ascii) -> Bool {
  (first, rest) = whole.cut(separator)
  others = rest else return true
  1 <= first.size <= 3 and others.split(separator).all(group => group.size == 3)
}

fn parse_date(text: Str, layout: Str) -> time.Date? {
  // A short year is taken to be in the 2000s, which lets the year 00 have a February 29.
  year = if layout.contains("YYYY") {
    try date_part(text, layout, "YYYY")
  } else {
    2000 + try date_part(text, layout, "YY")
  }

  time.Date.of(year, try date_part(text, layout, "MM"), try date_part(text, layout, "DD"))
}

fn date_part(text: Str, layout: Str, run: Str) -> Int? {
  start = try layout.find_bytes(run)
  (try text.slice(start, start + run.size)).to_int()
}

// Claims are written in these terms. `accepts` is `fits`, and `is_suited_by` is `suits`, except
// that they're false where the code wouldn't return.

pub spec fn Matcher.accepts(self, text: Str) -> Bool {
  opaque

  claim if result { @is_suited_by_all_of(text) }

  @fits(text) returns _ and @fits(text)
}

pub spec fn Matcher.is_suited_by(self, char: Char, index: Int, width: Int) -> Bool {
  opaque
  0 <= index < width <= 1 << 48
    and @suits(char, index, width) returns _
    and @suits(char, index, width)
}

pub spec fn Matcher.is_suited_by_something(self, index: Int, width: Int) -> Bool {
  any char: Char { @is_suited_by(char, index, width) }
}

// The search would leave out none of the text's characters.
pub spec fn Matcher.is_suited_by_all_of(self, text: Str) -> Bool {
  chars = text.chars.remaining()
  every index, char in chars { @is_suited_by(char, index, chars.size) }
}
