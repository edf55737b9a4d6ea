// A scan that's been matched to its form, and the terms in which claims speak of its records. None
// of them depends on how the search works.

import ./rules/forms { Form }
import ./scans { Alternative, Scan, ScanError }

// For each of a form's fields in order, the alternatives at each of its positions.
pub type Page = List<List<List<Alternative>>>

pub fn page_of(form: Form, scan: Scan) -> Page fails ScanError {
  claim succeeds == has_just_the_fields(form, scan)
  claim if succeeds {
    result.size == form.fields.size
      and every index, field in form.fields { scan.fields.get(field.name) == result[index] }
  }

  names = Set.of(form.fields.map(field => field.name))
  for name, _ in scan.fields {
    if not names.has(name) { fail ScanError.unknown_field(name) }
  }

  form.fields.map(
    field => scan.fields.get(field.name) else fail ScanError.missing_field(field.name)
  )
}

pub spec fn has_just_the_fields(form: Form, scan: Scan) -> Bool {
  (every field in form.fields { scan.fields.has(field.name) }) and every name, _ in scan.fields {
    any field in form.fields { field.name == name }
  }
}

// A record is a text for each field.
pub type Record = List<Text>

pub spec fn is_valid(form: Form, page: Page, record: Record) -> Bool {
  is_on(page, record) and form.accepts(record)
}

// Whether each of the record's characters was offered at its position.
pub spec fn is_on(page: Page, record: Record) -> Bool {
  record.size == page.size and every field in 0..page.size { is_field_on(page, record, field) }
}

pub spec fn is_field_on(page: Page, record: Record, field: Int) -> Bool {
  0 <= field < min(page.size, record.size)
    and chars_of(record[field]).size == page[field].size
    and every index, offered in page[field] { offers(offered, char_in(record, field, index)) }
}

pub spec fn offers(offered: [Alternative], char: Char) -> Bool {
  any each in offered { each.char == char }
}

pub spec fn score_on(page: Page, record: Record) -> Int {
  range_list(0, page.size).sum(field => field_score(page, record, field))
}

pub spec fn field_score(page: Page, record: Record, field: Int) -> Int {
  if not 0 <= field < page.size { return 0 }
  range_list(0, page[field].size).sum(index => char_score(page, record, field, index))
}

pub spec fn char_score(page: Page, record: Record, field: Int, index: Int) -> Int {
  if not 0 <= field < page.size or not 0 <= index < page[field].size { return 0 }
  best_score(page[field][index], char_in(record, field, index))
}

// If a character was offered more than once, its highest score counts.
pub spec fn best_score(offered: [Alternative], char: Char) -> Int {
  claim every each in offered { each.char != char or each.score <= result }
  claim if offers(offered, char) {
    any each in offered { each.char == char and each.score == result }
  }

  last = offered.last() else return 0
  earlier = offered[..offered.size - 1]
  if last.char != char { return best_score(earlier, char) }
  if offers(earlier, char) { max(best_score(earlier, char), last.score) } else { last.score }
}

// A definition needs a value for every input, but no record that's on its page gets the stand-in.
pub spec fn char_in(record: Record, field: Int, index: Int) -> Char {
  if not 0 <= field < record.size or not 0 <= index < chars_of(record[field]).size { return ' ' }
  chars_of(record[field])[index]
}

pub spec fn chars_of(text: Str) -> [Char] {
  opaque
  if is_a_text(text) { text.chars.remaining() } else { [] }
}

// Any text that a program can hold is one.
pub spec fn is_a_text(text: [u8]) -> Bool { text.size <= Size.max_items() and is_utf8(text) }

pub proof fn same_chars_same_text(a: Str, b: Str) {
  require is_a_text(a), is_a_text(b), chars_of(a) == chars_of(b)
  claim a == b

  code_points_of(a)
  code_points_of(b)
  utf8_back(a, b)
}

proof fn code_points_of(text: Str) {
  require is_a_text(text)
  claim chars_of(text).map(char => Int(u32(char))) == utf8_chars(text)
}
