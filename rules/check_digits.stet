// Check digit schemes. Each tests a whole code, with its check digits in their usual place.

import ./code_lengths { has_right_length, is_right_length, is_separator, symbols_in }

// All but `icao` skip spaces and hyphens, since codes are often printed in groups.
pub type Scheme =
  // Payment cards and IMEIs.
  | luhn
  // EAN, UPC, ISBN-13 and other bar codes.
  | gs1
  | isbn10
  | iban
  // The machine-readable lines of passports and identity cards.
  | icao
  | weighted(Weighting)

// A code of digits passes if their weighted sum is a multiple of the modulus. The weights start at
// the last digit, which is usually the check digit, and repeat as they go left.
pub data Weighting { weights: List<i32>, modulus: u32 } where weights.size > 0 and modulus >= 2

const gs1_weighting = Weighting { weights: [1, 3], modulus: 10 }
const isbn10_weighting = Weighting { weights: [1, 2, 3, 4, 5, 6, 7, 8, 9, 10], modulus: 11 }
const icao_weights = [7, 3, 1]

pub fn Scheme.passes(self, code: Str) -> Bool {
  claim if result { is_right_length(self, symbols_in(code.chars.remaining())) }

  symbols = code.chars.filter(char => self is :icao or not is_separator(char))
  prove self is :icao or symbols == symbols_in(code.chars.remaining())

  // A check digit needs something to check. Otherwise a blank would pass, with a sum of 0.
  if symbols.size < 2 { return false }
  if not has_right_length(self, symbols) { return false }

  remainder = match self {
    :luhn => luhn_remainder(symbols)
    :gs1 => digits_of(symbols).map(digits => gs1_weighting.remainder(digits))
    :isbn10 => isbn10_remainder(symbols)
    :iban => iban_remainder(symbols)
    :icao => icao_remainder(symbols)
    :weighted(weighting) => digits_of(symbols).map(digits => weighting.remainder(digits))
  }

  remainder == if self is :iban { 1 } else { 0 }
}

fn Weighting.remainder(self, digits: [Int]) -> Int {
  var remainder = 0
  for index, digit in digits {
    weight = @weights[(digits.size - 1 - index) % @weights.size]
    remainder = (remainder + digit * weight).floor_mod(@modulus)
  }

  remainder
}

// These take a code of a right length. They return none if it has a character where their scheme
// doesn't allow it.

fn luhn_remainder(symbols: [Char]) -> Int? {
  var total = 0
  for index, digit in (try digits_of(symbols)).reversed() {
    total += if index % 2 == 0 { digit } else { digit * 2 / 10 + digit * 2 % 10 }
  }

  total % 10
}

fn isbn10_remainder(symbols: [Char]) -> Int? {
  var digits = try digits_of(symbols[..9])
  digits.push(if symbols[9] == 'X' { 10 } else { try symbols[9].to_digit(10) })
  isbn10_weighting.remainder(digits)
}

fn iban_remainder(symbols: [Char]) -> Int? {
  if symbols is not ['A'..='Z', 'A'..='Z', '0'..='9', '0'..='9', _, ..] { return none }

  // These leave the same remainders as 97, 98 and 02, but are never issued.
  if symbols[2..4] is ['0', '0'] | ['0', '1'] | ['9', '9'] { return none }

  var remainder = 0
  for index in 0..symbols.size {
    value = try alphanumeric_value(symbols[(index + 4) % symbols.size])
    remainder = (remainder * (if value < 10 { 10 } else { 100 }) + value) % 97
  }

  remainder
}

fn icao_remainder(symbols: [Char]) -> Int? {
  // An unused field may have a filler in place of its check digit.
  if symbols.all(symbol => symbol == '<') { return 0 }

  var total = 0
  for index, symbol in symbols[..symbols.size - 1] {
    if symbol != '<' {
      total += icao_weights[index % 3] * try alphanumeric_value(symbol)
    }
  }

  (total - try symbols[symbols.size - 1].to_digit(10)).floor_mod(10)
}

fn alphanumeric_value(symbol: Char) -> Int? {
  if symbol is '0'..='9' | 'A'..='Z' { symbol.to_digit(36) } else { none }
}

fn digits_of(symbols: [Char]) -> List<Int>? {
  var digits = List<Int>()
  for symbol in symbols { digits.push(try symbol.to_digit(10)) }
  digits
}
