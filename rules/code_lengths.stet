// The lengths that each scheme's codes can have. A check digit alone can't tell that a character
// was lost, since a change somewhere else can make up for it.

import ./check_digits { Scheme }

const gs1_lengths = [8, 12, 13, 14, 17, 18]
const isbn10_length = 10

const iban_lengths = by_country([
  (15, "NO"),
  (16, "BE"),
  (18, "DK FI FK FO GL NL SD"),
  (19, "MK SI"),
  (20, "AT BA EE KZ LT LU MN XK"),
  (21, "CH HR LI LV"),
  (22, "BG BH CR DE GB GE IE ME RS VA"),
  (23, "AE GI IL IQ OM SO TL"),
  (24, "AD CZ ES MD PK RO SA SE SK TN VG"),
  (25, "LY PT ST"),
  (26, "IS TR"),
  (27, "BI DJ FR GR IT MC MR SM"),
  (28, "AL AZ BY CY DO GT HN HU LB NI PL SV"),
  (29, "BR EG PS QA UA"),
  (30, "JO KW MU YE"),
  (31, "MT SC"),
  (32, "LC"),
  (33, "RU"),
])

fn by_country(rows: [(Size, Text)]) -> Map<(Char, Char), Size> {
  var lengths = Map<(Char, Char), Size>()
  for (length, countries) in rows {
    for country in countries.words() { lengths[(Char(country[0]), Char(country[1]))] = length }
  }

  lengths
}

// The symbols are a code's characters, less the spaces and hyphens that its scheme skips.
internal fn has_right_length(scheme: Scheme, symbols: [Char]) -> Bool {
  match scheme {
    :gs1 => gs1_lengths.has(symbols.size)
    :isbn10 => symbols.size == isbn10_length
    :iban => symbols is [first, second, ..] and iban_lengths.get((first, second)) == symbols.size
    :luhn | :icao | :weighted(_) => true
  }
}
