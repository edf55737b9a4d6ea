// A model that tries every combination of a small page. It uses the package's data types, but calls
// none of its functions. plain_rules.tests has its formats and checks.

import readings { Correction, Hold, Limits, Position, Reading, Report }
import ./plain_rules { Rule, fits, has_right_length, suits }
import ./random_pages { Page }

// A record is a text for each field, and each has its score.
pub type Records = Map<List<Text>, Int>

// Every record that can be spelled with what was offered.
pub fn offered_records(page: Page) -> Records {
  var records = Map.of_pairs([(List.filled(page.fields.size, Text("")), 0)])
  for field, positions in page.offered {
    for offered in positions {
      var longer = Records()
      for texts, score in records {
        for option in offered {
          var next = copy texts
          next[field].push_char(option.char)
          edit best = longer.get_or_insert(next, Int.min_value())
          best = max(best, score + option.score)
        }
      }

      records = longer
    }
  }

  records
}

pub fn is_valid(page: Page, texts: [Text]) -> Bool {
  for index, field in page.fields {
    if not fits(field.format, texts[index]) { return false }
  }

  page.rules.all(rule => rule.holds(page.fields, texts))
}

pub fn names_of(page: Page, fields: [Int]) -> List<Text> { fields.map(at => page.fields[at].name) }

pub fn field_of(page: Page, position: Position) -> Int {
  page.fields.find_where(field => field.name == position.field) else panic("no such field")
}

fn chars_of(reading: Reading) -> List<List<Char>> {
  reading.fields.map((_, text) => text.char_list())
}

// The best score of each character that suits a position.
pub fn scores_at(page: Page, field: Int, index: Int) -> Map<Char, Int> {
  var scores = Map<Char, Int>()
  for option in page.offered[field][index].sorted_by(each => each.score) {
    if suits(page.fields[field].format, option.char, index, page.offered[field].size) {
      scores[option.char] = option.score
    }
  }

  scores
}

// The fields that a chain of checks connects to this one.
pub fn connected_to(page: Page, field: Int) -> List<Int> {
  var fields = Set.of([field])
  for _ in page.rules {
    for rule in page.rules {
      if rule.fields().any(at => fields.has(at)) { fields.extend(rule.fields()) }
    }
  }

  fields.keys()
}

// Each position where the reading's character scores less than the top score.
pub fn corrections_of(page: Page, reading: Reading) -> List<Correction> {
  var corrections = List<Correction>()
  for field, chars in chars_of(reading) {
    for index, chosen in chars {
      offered = page.offered[field][index]
      top = offered.map(each => each.score).sorted().reversed()[0]
      scanned = offered.filter(each => each.score == top).map(each => each.char).sorted()
      if scanned.has(chosen) { continue }
      corrections.push(Correction {
        position: Position { field: page.fields[field].name, index },
        scanned: scanned[0],
        chosen,
        cost: top - scores_at(page, field, index)[chosen],
      })
    }
  }

  corrections
}

// What rules a page out by itself.
pub data Faults {
  wrong_lengths: List<Rule>,
  // The fields that have no reading that fits.
  unreadable: List<Int>,
  // The work of trying every reading of each field by itself.
  work_apart: Int,
}

pub fn faults_of(page: Page, records: Records) -> Faults {
  readings = page.indexes().map(field => Set.of(records.map((texts, _) => texts[field])).keys())
  Faults {
    wrong_lengths: wrong_lengths(page, records),
    unreadable: page.indexes()
      .filter(field => not readings[field].any(text => fits(page.fields[field].format, text))),
    work_apart: readings.sum(texts => max(texts.size - 1, 0)),
  }
}

// The checks whose code has a wrong length, whichever suitable characters are chosen.
fn wrong_lengths(page: Page, records: Records) -> List<Rule> {
  page.rules.filter(rule => {
    :check_digit(scheme, fields) = rule else return false
    not records.any((texts, _) => {
      has_right_length(scheme, fields.map(at => texts[at]).join(""))
        and fields.all(at => plain_rules.all_suit(page.fields[at].format, texts[at]))
    })
  })
}

// Whether the field has a position where nothing that was offered suits its format.
pub fn is_hopeless(page: Page, field: Int) -> Bool {
  List.filled_by(page.offered[field].size, at => scores_at(page, field, at).size).has(0)
}

// Whether a person could type something at each of the field's positions that suits its format.
// Any format on these pages that takes some character takes one of Latin-1's.
pub fn could_be_typed_over(page: Page, field: Int) -> Bool {
  width = page.offered[field].size
  keyboard = List.filled_by(256, code => Char(u8(code)))
  List
    .filled_by(width, at => keyboard.any(char => suits(page.fields[field].format, char, at, width)))
    .all(is_possible => is_possible)
}

// Whether the best suiting characters, at each of the field's positions, fit its format together.
pub fn first_choices_fit(page: Page, field: Int) -> Bool {
  first_choices = List.filled_by(page.offered[field].size, index => {
    scores_at(page, field, index).map((char, score) => (-score, char)).sorted()[0].1
  })

  fits(page.fields[field].format, Text.from_chars(first_choices))
}

// The positions in these fields that have a measure, from the least measure to the greatest. A tie
// goes to the first in the form's order, and then by index.
pub fn ranked_by(page: Page, fields: [Int], measure: fn(Int, Int) -> Int?) -> List<Position> {
  var places = List<(Int, Int, Size)>()
  for field in fields {
    for index in 0..page.offered[field].size {
      if measure(field, index) is some(amount) { places.push((amount, field, index)) }
    }
  }

  places.sorted().map(((_, field, index)) => Position { field: page.fields[field].name, index })
}

// The positions in these fields where two characters suit, with the closest call first. Without a
// record to measure from, it goes by the first choices.
fn closest_calls(page: Page, fields: [Int], measured_from: Reading?) -> List<Position> {
  chosen = measured_from.map(chars_of)
  ranked_by(page, fields, (field, index) => {
    var scores = scores_at(page, field, index)
    char = chosen.map(chars => chars[field][index])
      else (try scores.entry_list().max_by(entry => entry.value)).key
    (try scores.swap_remove(char)) - try scores.values().max()
  })
}

// The places where the two differ, starting where the scanner backs the best least.
fn differences(page: Page, best: Reading, runner_up: Reading) -> List<Position> {
  (chosen, rival) = (chars_of(best), chars_of(runner_up))
  ranked_by(page, page.indexes(), (field, index) => {
    (ours, theirs) = (chosen[field][index], rival[field][index])
    scores = scores_at(page, field, index)
    if ours == theirs { none } else { scores[ours] - scores[theirs] }
  })
}

// The useful positions, in order, given the report that a page gets without marks. Unless it's
// held, that names the first of them.
pub fn places_to_look(plain: Report, page: Page, least_settled: [Int]) -> List<Position> {
  choice = match plain.verdict {
    :no_valid_reading(_) => return []
    :held(hold) => {
      compared = page.indexes().filter(field => hold.fields.has(page.fields[field].name))
      return hold.over_limit.map(each => each.position)
        + closest_calls(page, compared, measured_from: none)
    }
    :accepted(made) | :too_close(made) => some(made)
    :out_of_work(made) => made
  }

  if choice is some(made) and made.runner_up is some(runner_up) {
    return differences(page, made.best, runner_up)
  }

  closest_calls(page, least_settled, measured_from: choice?.best)
}

fn where_to_look(page: Page, record: Reading, first: Correction, limits: Limits) -> Position {
  own = field_of(page, first.position)
  offered = page.offered[own][first.position.index]
  top = offered.map(each => each.score).max()
  would_still_fit = offered.any(each => {
    var chars = record.fields[first.position.field].char_list()
    chars[first.position.index] = each.char
    top == each.score and fits(page.fields[own].format, Text.from_chars(chars))
  })

  if not (limits.page is some(limit) and first.cost > limit and would_still_fit) {
    return first.position
  }

  closest_calls(page, connected_to(page, own), measured_from: none)[0]
}

// What a report has to become when there are limits.
pub fn report_with_limits(plain: Report, page: Page, limits: Limits) -> Report {
  :accepted(choice) | :too_close(choice) | :out_of_work(some(choice)) =
    plain.verdict else return plain
  over = corrections_of(page, choice.best).filter(each => {
    own = limits.fields.get(each.position.field)
    each.cost > min(limits.page else Int.max_value(), own else Int.max_value())
  })

  if over.is_empty() { return plain }
  costs = Set.of(over.map(each => each.cost)).keys().sorted().reversed()
  over_limit = costs.flat_map(cost => over.filter(each => each.cost == cost))
  fields = page.indexes().filter(field => {
    connected = names_of(page, connected_to(page, field))
    over.any(each => connected.has(each.position.field))
  })

  Report {
    verdict: :held(Hold { choice, over_limit, fields: names_of(page, fields) }),
    inspect: where_to_look(page, choice.best, over_limit[0], limits),
    work: plain.work,
  }
}

// What a report has to become when these positions are marked.
pub fn report_with_marks(
  plain: Report,
  page: Page,
  least_settled: [Int],
  marked: Set<Position>,
) -> Report {
  usual = plain.inspect else return plain
  if not marked.has(usual) { return plain }
  if plain.verdict is :no_valid_reading(_) { return Report { ..plain, inspect: none } }
  next =
    places_to_look(plain, page, least_settled).first_where(position => not marked.has(position))
  Report { ..plain, inspect: next else usual }
}
