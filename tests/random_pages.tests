// Pages that are small enough for the model to try every combination.

import random
import readings { Alternative, Field, Format, Scheme, Weighting }
import ./plain_rules { Rule, value }

pub data Page {
  fields: List<Field> = [],
  rules: List<Rule> = [],
  // For each field, the alternatives at each of its positions.
  offered: List<List<List<Alternative>>> = [],
}

pub fn Page.indexes(self) -> List<Int> { List.filled_by(@fields.size, at => Int(at)) }

// Four fields of two digits. With few characters and few scores, there are many valid sums, ties
// and repeated alternatives.
pub fn dense_page(edit rng: random.Rng) -> Page {
  var page = Page { fields: ["a", "b", "c", "d"].map(name => Field(name, :digits)) }
  for _ in 0..rng.below(5) {
    (x, y, z, low) = (rng.below(4), rng.below(4), rng.below(4), rng.below(25))
    kinds: List<Rule> = [
      :check_digit(:luhn, [x, y]),
      :range(x, "{low}", "{low + 20}"),
      :in_order([x, y]),
      :sum([x, y], z, []),
      :odd([x]),
    ]
    page.rules.push(kinds[rng.below(kinds.size)])
  }

  spread = [4, 40, 1 << 32][rng.below(3)]
  page.offered = List.filled_by(4, _ => List.filled_by(2, _ => {
    List.filled_by(1 + rng.below(3), _ => {
      Alternative(Char("0000111122223334S"[rng.below(17)]), rng.below(spread) - spread / 2)
    })
  }))

  page
}

// A sum whose digits may each be 0 or 1, so any two valid records differ in more than one place.
pub fn summed_page(edit rng: random.Rng) -> Page {
  spread = [4, 40][rng.below(2)]
  Page {
    fields: ["a", "b", "c"].map(name => Field(name, :digits)),
    rules: [:sum([0, 1], 2, [])],
    offered: List.filled_by(3, _ => List.filled_by(2, _ => {
      "01".chars.map(char => Alternative(char, rng.below(spread)))
    })),
  }
}

// A few fields of any format, with checks of any kind.
pub fn varied_page(edit rng: random.Rng) -> Page {
  var original = Original {}
  for _ in 0..rng.between(1, 5) { original.add_sample(edit rng) }
  for _ in 0..rng.below(6) { original.add_rule(edit rng) }
  original.scanned(edit rng, any_misreadings)
}

// So many checks that most of the fields are in one group.
pub fn large_page(edit rng: random.Rng) -> Page {
  var original = Original {}
  for _ in 0..rng.between(8, 16) { original.add_sample(edit rng) }
  for _ in 0..rng.between(15, 40) { original.add_rule(edit rng) }
  original.scanned(edit rng, any_misreadings)
}

// A code whose scheme fixes its length, among other fields. Many of the doubts could change its
// length or its country.
pub fn coded_page(edit rng: random.Rng) -> Page {
  var original = Original {}
  for _ in 0..rng.between(1, 2) { original.add_sample(edit rng) }
  for _ in 0..rng.below(3) { original.add_rule(edit rng) }
  original.add_code(edit rng)
  original.scanned(edit rng, "   --01589BDEKNOS")
}

// Amounts and dates whose characters suit their positions, but often don't fit together.
pub fn marred_page(edit rng: random.Rng) -> Page {
  var original = Original {}
  wanted = samples.filter(((format, _)) => format is :decimal(_) | :decimal_comma(_) | :date(_))
  for _ in 0..rng.between(2, 4) {
    (format, texts) = pick(edit rng, wanted)
    _ = original.add_field(format, pick(edit rng, texts))
  }

  for _ in 0..rng.between(1, 4) { original.add_rule(edit rng) }
  original.scanned(edit rng, "0139", lost_one_in: 4)
}

// A page before it's scanned. Nearly all of its rules hold, or most pages would have no reading.
data Original { fields: List<Field> = [], rules: List<Rule> = [], texts: List<Text> = [] }

const samples: List<(Format, List<Text>)> = [
  (:anything, ["", "z~", "é中😀", "7<"]),
  (:digits, ["", "0", "7", "18", "120"]),
  (:letters, ["", "z", "Ab"]),
  (:characters("z£3"), ["", "£3z"]),
  (:pattern("A-9X?"), ["B-8Zé", "Z-30z"]),
  (:pattern(`\A\9\\9\?`), [`A9\3?`]),
  (:one_of(["EUR", "USD", "EUS", "£", "z", ""]), ["EUR", "USD", "£", ""]),
  (:decimal(0), ["3", " 8", "-13", "1,200"]),
  (:decimal(2), ["3.80", "-.50", "0.00 "]),
  (:decimal_comma(1), ["1.234,5", "-8,0"]),
  (:date("DD/MM/YYYY"), ["29/02/2028", "31/01/2027"]),
  (:date("YYYYMMDD"), ["20270131", "99991230"]),
  (:date("YYMMDD"), ["000229"]),
]

const schemes: List<Scheme> = [
  :luhn,
  :gs1,
  :icao,
  :weighted(Weighting { weights: [1, 2], modulus: 3 }),
]

fn pick<T: Copy>(edit rng: random.Rng, items: [T]) -> T { items[rng.below(items.size)] }

// Returns the new field's index.
fn Original.add_field(edit self, format: Format, text: Str) -> Int {
  @fields.push(Field("f{@fields.size}", format))
  @texts.push(text)
  @fields.size - 1
}

fn Original.add_sample(edit self, edit rng: random.Rng) {
  (format, texts) = pick(edit rng, samples)
  _ = @add_field(format, pick(edit rng, texts))
}

const codes: List<(Scheme, Text)> = [
  (:gs1, "96385074"),
  (:gs1, "978-0-306-40615-7"),
  (:isbn10, "0-8044-2957-X"),
  (:iban, "NO9386011117947"),
  (:iban, " B-E68 5390 0754 7034"),
  (:iban, "DK5000400440116243"),
]

// The code is cut into fields, some of which refuse spaces and hyphens. It may be a little short or
// long.
fn Original.add_code(edit self, edit rng: random.Rng) {
  (scheme, code) = pick(edit rng, codes)
  text = pick(edit rng, [code, code, code, code[..code.size - 1], "{code}1", "1{code}"])
  cuts = [0, rng.below(3), rng.below(5), rng.below(text.size), text.size].sorted()
  fields = List.filled_by(cuts.size - 1, at => {
    piece = text[cuts[at]..cuts[at + 1]]
    is_strict = rng.chance(0.3) and not piece.has(' ') and not piece.has('-')
    @add_field(if is_strict { :characters("0123456789BDEKNOSX") } else { :anything }, piece)
  })

  @rules.push(:check_digit(scheme, fields))
}

// Up to three fields, which may repeat.
fn Original.some_fields(self, edit rng: random.Rng, is_wanted: fn(Format) -> Bool) -> List<Int> {
  wanted = List.filled_by(@fields.size, at => Int(at)).filter(at => is_wanted(@fields[at].format))
  if wanted.is_empty() {
    []
  } else {
    List.filled_by(rng.between(1, 3), _ => pick(edit rng, wanted))
  }
}

fn Original.value(self, field: Int) -> Int? { value(@fields[field].format, @texts[field]) }

fn Original.add_rule(edit self, edit rng: random.Rng) {
  any = @some_fields(edit rng, _ => true)
  numbers = @some_fields(edit rng, is_number)
  comparable = if rng.chance(0.6) { numbers } else { @some_fields(edit rng, is_full_date) }
  rule: Rule = match rng.below(5) {
    0 => @with_check_digit(pick(edit rng, schemes), any)
    1 if comparable is [field, ..] and @value(field) is not none => {
      end = some(@texts[field])
      pick(edit rng, [
        Rule.range(field, end, none),
        :range(field, none, end),
        :range(field, end, end),
      ])
    }
    2 if not comparable.is_empty() => :in_order(comparable.sorted_by(field => @value(field) else 0))
    3 if not numbers.is_empty() => {
      parts = rng.between(0, numbers.size)
      @with_total(numbers[..parts], minus: numbers[parts..])
    }
    else => :odd(any)
  }

  if rule.holds(@fields, @texts) or rng.below(40) == 0 { @rules.push(rule) }
}

fn is_number(format: Format) -> Bool { format is :digits | :decimal(_) | :decimal_comma(_) }

fn is_full_date(format: Format) -> Bool { format is :date(layout) and layout.contains("YYYY") }

// Adds a field for the check digit, if there's one that passes.
fn Original.with_check_digit(edit self, scheme: Scheme, fields: [Int]) -> Rule {
  code = fields.map(field => @texts[field]).join("")
  for digit in 0..10 {
    if plain_rules.has_check_digit(scheme, "{code}{digit}") {
      return :check_digit(scheme, fields + [@add_field(:digits, "{digit}")])
    }
  }

  :check_digit(scheme, fields)
}

// Adds a field for the total.
fn Original.with_total(edit self, parts: [Int], minus: [Int]) -> Rule {
  cents = (parts.sum(field => @value(field) else 0) - minus.sum(field => @value(field) else 0)) / 10
  text = "{if cents < 0 { "-" } else { "" }}{cents.abs() / 100}.{(cents.abs() % 100).zero_pad(2)}"
  :sum(parts, @add_field(:decimal(2), text), minus)
}

const any_misreadings = "01234567890123456789 .,-/<ABERSUZaz~£é中😀"
const most_combinations = 150

// The scanner offers the right character nearly everywhere, but may rank it below many others.
fn Original.scanned(self, edit rng: random.Rng, misreadings: Str, lost_one_in: Size = 15) -> Page {
  spread = [4, 40, 1 << 32][rng.below(3)]
  var offered = @texts.map(text => text.chars.map(char => {
    List.filled(1, Alternative(char, rng.below(spread) - spread / 2))
  }))

  var combinations = 1
  for _ in 0..8 {
    edit positions = offered[rng.below(offered.size)]
    extra = pick(edit rng, [1, 1, 2, 3, 12])
    if positions.is_empty() or combinations * (1 + extra) > most_combinations { continue }
    combinations *= 1 + extra

    edit alternatives = positions[rng.below(positions.size)]
    for _ in 0..extra {
      char = pick(edit rng, misreadings.char_list())
      alternatives.push(Alternative(char, rng.below(spread) - spread / 2))
    }

    if rng.below(lost_one_in) == 0 { alternatives.remove(0) }
    if rng.below(100) == 0 { alternatives.clear() }
  }

  // Now and then, it misses a character or invents one.
  if rng.below(10) == 0 {
    edit positions = offered[rng.below(offered.size)]
    if positions.is_empty() or rng.chance(0.5) {
      positions.insert(rng.between(0, positions.size), [Alternative('1', 0)])
    } else {
      positions.remove(rng.below(positions.size))
    }
  }

  Page { fields: @fields, rules: @rules, offered }
}
