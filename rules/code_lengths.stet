// The lengths that each scheme's codes can have. A check digit alone can't tell that a character
// was lost, since a change somewhere else can make up for it.

import ./check_digits { Scheme }

const gs1_lengths = [8, 12, 13, 14, 17, 18]
const isbn10_length = 10

const iban_lengths = by_country([
  (15, "NO"),
  (16, "BE"),
  (18, "DK FI FK FO GL NL SD"),
  (19, "MK SI"),
  (20, "AT BA EE KZ LT LU MN XK"),
  (21, "CH HR LI LV"),
  (22, "BG BH CR DE GB GE IE ME RS VA"),
  (23, "AE GI IL IQ OM SO TL"),
  (24, "AD CZ ES MD PK RO SA SE SK TN VG"),
  (25, "LY PT ST"),
  (26, "IS TR"),
  (27, "BI DJ FR GR IT MC MR SM"),
  (28, "AL AZ BY CY DO GT HN HU LB NI PL SV"),
  (29, "BR EG PS QA UA"),
  (30, "JO KW MU YE"),
  (31, "MT SC"),
  (32, "LC"),
  (33, "RU"),
])

fn by_country(rows: [(Size, Text)]) -> Map<(Char, Char), Size> {
  var lengths = Map<(Char, Char), Size>()
  for (length, countries) in rows {
    for country in countries.words() { lengths[(Char(country[0]), Char(country[1]))] = length }
  }

  lengths
}

pub fn is_separator(char: Char) -> Bool { char is ' ' | '-' }

// The symbols are a code's characters, less the separators that its scheme skips.
pub fn has_right_length(scheme: Scheme, symbols: [Char]) -> Bool {
  claim result == is_right_length(scheme, symbols)

  match scheme {
    :gs1 => gs1_lengths.has(symbols.size)
    :isbn10 => symbols.size == isbn10_length
    :iban =>
      symbols is ['A'..='Z', _, ..] and iban_lengths.get((symbols[0], symbols[1])) == symbols.size
    :luhn | :icao | :weighted(_) => true
  }
}

// Whether some choice of one character at each position has a right length. It takes one pass,
// however many choices there are.
pub fn could_have_right_length(scheme: Scheme, positions: [List<Char>]) -> Bool {
  claim every code: List<Char> {
    if is_choice_of(positions, code) and is_right_length(scheme, symbols_in(code)) { result }
  }

  var needs: Set<Need> = match scheme {
    :gs1 => Set.of(gs1_lengths.map(length => Need.symbols(length)))
    :isbn10 => Set.of([Need.symbols(isbn10_length)])
    :iban => Set.of([Need.country])
    :luhn | :icao | :weighted(_) => return true
  }

  for at, offered in positions {
    invariant every code: List<Char> {
      if is_choice_of(positions, code) and is_right_length(scheme, symbols_in(code)) {
        any need in needs { need.is_met_by(symbols_in(code[at..])) }
      }
    }

    needs = needs_after(needs, offered)
  }

  needs.has(:symbols(0))
}

// What the rest of a code has to hold, for the whole to have a right length.
type Need =
  // An IBAN's two letters, and then as many symbols as that country takes.
  | country
  // The same, once this first letter has been read.
  | rest_of_country(Char)
  | symbols(Int)

fn needs_after(needs: Set<Need>, offered: [Char]) -> Set<Need> {
  claim every need in needs {
    every char in offered {
      if need.after(char) is some(rest) { result.has(rest) }
    }
  }

  var next = Set<Need>()
  for need in needs {
    for char in offered {
      if need.after(char) is some(rest) { next.add(rest) }
    }
  }

  next
}

// It's none if no code that has this character next could have a right length.
fn Need.after(self, char: Char) -> Need? {
  if is_separator(char) { return self }
  match self {
    :country => if char is 'A'..='Z' { :rest_of_country(char) } else { none }
    :rest_of_country(first) => :symbols((try iban_lengths.get((first, char))) - 2)
    :symbols(count) => if count > 0 { :symbols(count - 1) } else { none }
  }
}

// Claims are written in these terms.

pub spec fn symbols_in(code: [Char]) -> [Char] { code.filter(char => not is_separator(char)) }

pub spec fn is_choice_of(positions: [List<Char>], code: [Char]) -> Bool {
  code.size == positions.size and every at, char in code { positions[at].has(char) }
}

pub spec fn is_right_length(scheme: Scheme, symbols: [Char]) -> Bool {
  match scheme {
    :gs1 => any length in gs1_lengths { symbols.size == length }
    :isbn10 => symbols.size == isbn10_length
    :iban => Need.country.is_met_by(symbols)
    :luhn | :icao | :weighted(_) => true
  }
}

spec fn Need.is_met_by(self, symbols: [Char]) -> Bool {
  match self {
    :country =>
      symbols is ['A'..='Z', _, ..] and is_iban_length(symbols[0], symbols[1], symbols.size)
    :rest_of_country(first) =>
      symbols is [second, ..] and is_iban_length(first, second, symbols.size + 1)
    :symbols(count) => symbols.size == count
  }
}

spec fn is_iban_length(first: Char, second: Char, length: Int) -> Bool {
  iban_lengths.get((first, second)) is some(listed) and listed == length
}
