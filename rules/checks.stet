// The checks that a record has to pass, each on the texts of one or more fields.

import big { Integer }
import ../pages { chars_of }
import ./check_digits { Scheme }
import ./code_lengths { is_right_length, symbols_in }
import ./formats { Format, Matcher }

// The name describes the check to a person.
pub type Check {
  pub readonly name: Text,
  pub readonly fields: List<Text>,
  // It's shared, since each page takes a copy of the checks, and a rule can store a large table.
  internal rule: Frozen<Rule>,
}

internal type Rule =
  | format
  | check_digit(Scheme)
  | range(Text?, Text?)
  | in_order
  // This many of the first fields add up to the same as the rest do.
  | balance(Size)
  | custom(fn([Text]) -> Bool)

// Tests the code that these fields spell when they're joined in this order.
pub fn Check.check_digit(scheme: Scheme, take fields: List<Text>) -> Check {
  Check {
    name: "check digit of {fields.join(", ")}",
    fields,
    rule: Frozen.of(:check_digit(scheme)),
  }
}

// The ends are included, and are written as the field is, such as "0.00" or "31/12/2030".
pub fn Check.range(field: Str, low: Str? = none, high: Str? = none) -> Check {
  Check { name: "range of {field}", fields: [field], rule: Frozen.of(:range(low, high)) }
}

// No number or date is greater than the next one.
pub fn Check.in_order(take fields: List<Text>) -> Check {
  Check { name: fields.join(" <= "), fields, rule: Frozen.of(:in_order) }
}

// The parts, less any in `minus`, add up to exactly the total.
pub fn Check.sum(take parts: List<Text>, total: Str, take minus: List<Text> = []) -> Check {
  name = parts.join(" + ") + minus.map(field => " - {field}").join("") + " = {total}"
  rule = Frozen.of(Rule.balance(parts.size))
  var fields = parts + minus
  fields.push(total)
  Check { name, fields, rule }
}

// Any other rule. It's given the texts of these fields, in this order, and only if they fit their
// formats.
pub fn Check.custom(name: Str, take fields: List<Text>, take passes: fn([Text]) -> Bool) -> Check {
  Check { name, fields, rule: Frozen.of(:custom(passes)) }
}

pub fn format_check(field: Str) -> Check {
  Check { name: "format of {field}", fields: [field], rule: Frozen.of(:format) }
}

// This isn't a method, so that the package's users don't see it.
pub fn scheme_of(check: Check) -> read Scheme? {
  if check.rule is :check_digit(scheme) { scheme } else { none }
}

pub spec fn Check.is_format(self) -> Bool { @rule is :format }

// If it's a check digit, these texts spell a code of a right length for its scheme.
pub spec fn Check.gets_right_length_from(self, texts: [Text]) -> Bool {
  if @rule is :check_digit(scheme) {
    is_right_length(scheme, symbols_in(code_in(texts)))
  } else {
    true
  }
}

pub spec fn code_in(texts: [Text]) -> [Char] { texts.flat_map(text => chars_of(text)) }

proof fn joining_keeps_the_chars(texts: [Text]) {
  claim is_utf8(texts.join(""))
  claim if pages.is_a_text(texts.join("")) { chars_of(texts.join("")) == code_in(texts) }

  if texts.size > 0 { joining_keeps_the_chars(texts[..texts.size - 1]) }
}

// The values of a range's ends. They're worked out once, when the form is made.
internal data Ends { low: Frozen<Integer>? = none, high: Frozen<Integer>? = none }

internal fn Check.ends(self, matchers: [Frozen<Matcher>]) -> Ends {
  :range(low, high) = @rule else return Ends {}
  Ends { low: end_value(matchers[0].format, low), high: end_value(matchers[0].format, high) }
}

fn end_value(format: Format, end: Str?) -> Frozen<Integer>? {
  Frozen.of(format.value(try end) else panic("a form refuses an end that has no value"))
}

fn Ends.include(self, value: Integer) -> Bool {
  not (@low is some(low) and value.compare(low.value) < 0)
    and not (@high is some(high) and value.compare(high.value) > 0)
}

// There's a matcher and a text for each of the check's fields.
internal fn Check.passes(self, matchers: [Frozen<Matcher>], ends: Ends, texts: [Text]) -> Bool {
  claim if @is_format() { result == matchers[0].accepts(texts[0]) }
  claim if result { @gets_right_length_from(texts) } by { joining_keeps_the_chars(texts) }

  match @rule {
    :format => matchers[0].fits(texts[0])
    :check_digit(scheme) => scheme.passes(texts.join(""))
    :range(_, _) => matchers[0].format.value(texts[0]) is some(value) and ends.include(value)
    :in_order => values_of(matchers, texts) is some(values) and is_ascending(values)
    :balance(count) => values_of(matchers, texts) is some(values)
      and total_of(values[..count]) == total_of(values[count..])
    :custom(passes) => passes(texts)
  }
}

fn is_at_most(format: Format, text: Str, limit: Str) -> Bool {
  format.value(text) is some(a) and format.value(limit) is some(b) and a.compare(b) <= 0
}

// The fields' values, in units of the finest decimal place that any of them has.
fn values_of(matchers: [Frozen<Matcher>], texts: [Text]) -> List<Integer>? {
  var finest = 0
  for matcher in matchers { finest = max(finest, matcher.format.places()) }

  var values = List<Integer>()
  for index, matcher in matchers {
    var value = try matcher.format.value(texts[index])
    for _ in matcher.format.places()..finest { value = value.mul_int(10) }
    values.push(value)
  }

  values
}

fn is_ascending(values: [Integer]) -> Bool {
  for index in 1..values.size {
    if values[index - 1].compare(values[index]) > 0 { return false }
  }

  true
}

fn total_of(values: [Integer]) -> Integer {
  var total = Integer.from_int(0)
  for value in values { total = total.add(value) }
  total
}

// Why a check makes no sense for its fields.
pub table Mistake | message: Str {
  no_fields       | "names no fields"
  not_numbers     | "can only add fields of digits or decimals"
  not_comparable  | "can only compare numbers, or else dates with four-digit years"
  bad_bound       | "has an end that doesn't fit the field's format"
  empty_range     | "has its low end above its high end"
}

internal fn Check.mistake(self, matchers: [Frozen<Matcher>]) -> Mistake? {
  [first, ..] = matchers else return :no_fields
  are_numbers = matchers.all(matcher => matcher.format.is_number())
  are_comparable = are_numbers or matchers.all(matcher => matcher.format.is_full_date())

  match @rule {
    :format | :check_digit(_) | :custom(_) => none
    :balance(_) => if are_numbers { none } else { :not_numbers }
    :in_order => if are_comparable { none } else { :not_comparable }
    :range(low, high) => if are_comparable {
      range_mistake(first.format, low, high)
    } else {
      :not_comparable
    }
  }
}

fn range_mistake(format: Format, low: Str?, high: Str?) -> Mistake? {
  for bound in [low, high] {
    if bound is some(text) and (not format.fits(text) or format.value(text) is none) {
      return :bad_bound
    }
  }

  if is_at_most(format, try low, try high) { none } else { :empty_range }
}
