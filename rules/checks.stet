// The checks that a record has to pass, each on the texts of one or more fields.

import big { Integer }
import ../pages { chars_of }
import ./check_digits { Scheme }
import ./code_lengths { is_right_length, symbols_in }
import ./formats { Matcher }

// The name describes the check to a person.
pub type Check { pub readonly name: Text, pub readonly fields: List<Text>, draft: Draft }

// A check's rule, as far as it's known before there's a form. It's shared, since each page takes a
// copy of the checks, and a rule can store a large table.
type Draft =
  | ready(Frozen<Rule>)
  // A range's ends can't be read until its field's format is known.
  | range(Frozen<(Text?, Text?)>)

internal type Rule =
  | format
  | check_digit(Scheme)
  // The values of the low end and the high end.
  | range(Integer?, Integer?)
  | in_order
  // This many of the first fields add up to the same as the rest do.
  | balance(Size)
  | custom(fn([Text]) -> Bool)

fn ready(take rule: Rule) -> Draft { :ready(Frozen.of(rule)) }

// Tests the code that these fields spell when they're joined in this order.
pub fn Check.check_digit(scheme: Scheme, take fields: List<Text>) -> Check {
  Check { name: "check digit of {fields.join(", ")}", fields, draft: ready(:check_digit(scheme)) }
}

// The ends are included, and are written as the field is, such as "0.00" or "31/12/2030".
pub fn Check.range(field: Str, low: Str? = none, high: Str? = none) -> Check {
  Check { name: "range of {field}", fields: [field], draft: :range(Frozen.of((low, high))) }
}

// No number or date is greater than the next one.
pub fn Check.in_order(take fields: List<Text>) -> Check {
  Check { name: fields.join(" <= "), fields, draft: ready(:in_order) }
}

// The parts, less any in `minus`, add up to exactly the total.
pub fn Check.sum(take parts: List<Text>, total: Str, take minus: List<Text> = []) -> Check {
  name = parts.join(" + ") + minus.map(field => " - {field}").join("") + " = {total}"
  draft = ready(:balance(parts.size))
  var fields = parts + minus
  fields.push(total)
  Check { name, fields, draft }
}

// Any other rule. It's given the texts of these fields, in this order, and only if they fit their
// formats.
pub fn Check.custom(name: Str, take fields: List<Text>, take passes: fn([Text]) -> Bool) -> Check {
  Check { name, fields, draft: ready(:custom(passes)) }
}

pub fn format_check(field: Str) -> Check {
  Check { name: "format of {field}", fields: [field], draft: ready(:format) }
}

// This isn't a method, so that the package's users don't see it.
pub fn scheme_of(check: Check) -> read Scheme? {
  if check.draft is :ready(rule) and rule is :check_digit(scheme) { scheme } else { none }
}

pub spec fn Check.is_format(self) -> Bool { @draft is :ready(rule) and rule is :format }

// If it's a check digit, these texts spell a code of a right length for its scheme.
pub spec fn Check.gets_right_length_from(self, texts: [Text]) -> Bool {
  if @draft is :ready(rule) and rule is :check_digit(scheme) {
    is_right_length(scheme, symbols_in(code_in(texts)))
  } else {
    true
  }
}

// It's the rule that the check was made with, or for a range, one that has values for its ends.
internal spec fn Check.has_rule(self, rule: Rule) -> Bool {
  if @draft is :ready(own) { identical(own.value, rule) } else { rule is :range(_, _) }
}

pub spec fn code_in(texts: [Text]) -> [Char] { texts.flat_map(text => chars_of(text)) }

proof fn joining_keeps_the_chars(texts: [Text]) {
  claim is_utf8(texts.join(""))
  claim if pages.is_a_text(texts.join("")) { chars_of(texts.join("")) == code_in(texts) }

  if texts.size > 0 { joining_keeps_the_chars(texts[..texts.size - 1]) }
}

// There's a matcher and a text for each of the check's fields.
internal fn Rule.passes(self, matchers: [Frozen<Matcher>], texts: [Text]) -> Bool {
  claim if self is :format { result == matchers[0].accepts(texts[0]) }
  claim if result and self is :check_digit(scheme) {
    is_right_length(scheme, symbols_in(code_in(texts)))
  } by {
    joining_keeps_the_chars(texts)
  }

  match self {
    :format => matchers[0].fits(texts[0])
    :check_digit(scheme) => scheme.passes(texts.join(""))
    :range(low, high) => matchers[0].format.value(texts[0]) is some(value)
      and not (low is some(least) and is_above(least, value))
      and not (high is some(most) and is_above(value, most))
    :in_order => values_of(matchers, texts) is some(values) and is_ascending(values)
    :balance(count) => values_of(matchers, texts) is some(values)
      and total_of(values[..count]) == total_of(values[count..])
    :custom(passes) => passes(texts)
  }
}

fn is_above(a: Integer, b: Integer) -> Bool { a.compare(b) > 0 }

// The fields' values, in units of the finest decimal place that any of them has.
fn values_of(matchers: [Frozen<Matcher>], texts: [Text]) -> List<Integer>? {
  var finest = 0
  for matcher in matchers { finest = max(finest, matcher.format.places()) }

  var values = List<Integer>()
  for index, matcher in matchers {
    var value = try matcher.format.value(texts[index])
    for _ in matcher.format.places()..finest { value = value.mul_int(10) }
    values.push(value)
  }

  values
}

fn is_ascending(values: [Integer]) -> Bool {
  for index in 1..values.size {
    if is_above(values[index - 1], values[index]) { return false }
  }

  true
}

fn total_of(values: [Integer]) -> Integer {
  var total = Integer.from_int(0)
  for value in values { total = total.add(value) }
  total
}

// Why a check makes no sense for its fields.
pub table Mistake | message: Str {
  no_fields       | "names no fields"
  not_numbers     | "can only add fields of digits or decimals"
  not_comparable  | "can only compare numbers, or else dates with four-digit years"
  bad_bound       | "has an end that doesn't fit the field's format"
  empty_range     | "has its low end above its high end"
}

// The rule that a form applies to the check's fields, which have these matchers.
internal fn Check.rule_for(self, matchers: [Frozen<Matcher>]) -> Frozen<Rule> fails Mistake {
  claim if succeeds { @has_rule(result.value) }

  [first, ..] = matchers else fail :no_fields
  are_numbers = matchers.all(matcher => matcher.format.is_number())
  are_comparable = are_numbers or matchers.all(matcher => matcher.format.is_full_date())

  match @draft {
    :ready(rule) => {
      if rule is :balance(_) and not are_numbers { fail :not_numbers }
      if rule is :in_order and not are_comparable { fail :not_comparable }
      rule
    }
    :range(ends) => {
      if not are_comparable { fail :not_comparable }
      (low, high) = (read_end(first.value, ends.0), read_end(first.value, ends.1))
      if low is some(least) and high is some(most) and is_above(least, most) { fail :empty_range }
      Frozen.of(:range(low, high))
    }
  }
}

// It's none for an end that was left out.
fn read_end(matcher: Matcher, end: Str?) -> Integer? fails Mistake {
  text = try end
  if not matcher.fits(text) { fail :bad_bound }
  matcher.format.value(text) else fail :bad_bound
}
