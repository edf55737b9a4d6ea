// The places where a record overrules the scanner.

import ./pages { Page, Record, best_score, char_in, chars_of, is_on, offers }
import ./rules/forms { Form }
import ./scans { Alternative, Position }

// How far a character's score is below the top score at its position.
pub type Cost = Int where it >= 0

// The record has `chosen`, though `scanned` had the top score. If several characters had it,
// `scanned` is the lowest in Unicode order. It needn't suit the field's format.
pub data Correction { position: Position, scanned: Char, chosen: Char, cost: Cost }

Correction is Shown {
  fn text(self) -> Text {
    "{@position}: '{@scanned}' changed to '{@chosen}', costing {@cost}"
  }
}

// They're in the form's order, and then by index.
pub fn corrections_in(form: Form, page: Page, record: Record) -> List<Correction> {
  require page.size == form.fields.size
  claim if is_on(page, record) { are_corrections_of(result, form, page, record) }

  var corrections = List<Correction>()
  for field, positions in page {
    invariant if is_on(page, record) {
      are_corrections_before(corrections, form, page, record, field, 0)
    }

    // Most fields have no doubts, and needn't be taken apart.
    if positions.all(offered => offered.size == 1) { continue }
    for index, chosen in record[field].char_list() {
      invariant if is_on(page, record) {
        are_corrections_before(corrections, form, page, record, field, index)
      }

      offered = positions[index]
      top = first_choice(offered)
      if top.char == chosen { continue }
      cost = top.score - score_among(offered, chosen)
      if cost > 0 {
        position = Position { field: form.fields[field].name, index }
        corrections.push(Correction { position, scanned: top.char, chosen, cost })
      }
    }
  }

  corrections
}

fn first_choice(offered: [Alternative]) -> Alternative {
  claim is_first_choice(offered, result.char, result.score)

  var top = offered[0]
  for each in offered[1..] {
    if each.score > top.score or (each.score == top.score and each.char < top.char) { top = each }
  }

  top
}

// If a character was offered more than once, its highest score counts.
fn score_among(offered: [Alternative], char: Char) -> Int {
  claim if offers(offered, char) { result == best_score(offered, char) }

  best = offered.max_by(each => (each.char == char, each.score))
  best?.score else panic("a record's characters were offered")
}

// The list has each of the record's corrections once, in order, and nothing else.
pub spec fn are_corrections_of(list: [Correction], form: Form, page: Page, record: Record) -> Bool {
  opaque
  page.size == form.fields.size and are_corrections_before(list, form, page, record, page.size, 0)
}

// The same, of the positions that come before index `stop` of the field `last`.
spec fn are_corrections_before(
  list: [Correction],
  form: Form,
  page: Page,
  record: Record,
  last: Int,
  stop: Int,
) -> Bool {
  (every each in list {
    any field in 0..page.size {
      each.is_true_to(form, page, record, field)
        and (field, Int(each.position.index)) < (last, stop)
    }
  })
    and (every field in 0..page.size {
      every index in 0..page[field].size {
        if (field, index) < (last, stop) and overrules_by_over(0, page, record, field, index) {
          any each in list {
            each.is_true_to(form, page, record, field) and each.position.index == index
          }
        }
      }
    })
    and every j in 0..list.size {
      every i in 0..j { is_before(form, list[i].position, list[j].position) }
    }
}

// It's a correction in this field of the record, with the right characters and cost.
pub spec fn Correction.is_true_to(
  self,
  form: Form,
  page: Page,
  record: Record,
  field: Int,
) -> Bool {
  index = @position.index
  0 <= field < page.size == form.fields.size
    and @position.field == form.fields[field].name
    and index < page[field].size
    and @chosen == char_in(record, field, index)
    and offers(page[field][index], @chosen)
    and @cost > 0
    and is_first_choice(
      page[field][index],
      @scanned,
      best_score(page[field][index], @chosen) + @cost,
    )
}

// The character was offered with this score. Nothing scored more, and no lower character as much.
spec fn is_first_choice(offered: [Alternative], char: Char, score: Int) -> Bool {
  (any each in offered { each.char == char and each.score == score }) and every each in offered {
    each.score < score or (each.score == score and each.char >= char)
  }
}

// Something that was offered at this position scored over `points` more than the record's
// character.
pub spec fn overrules_by_over(
  points: Int,
  page: Page,
  record: Record,
  field: Int,
  index: Int,
) -> Bool {
  0 <= field < page.size and 0 <= index < page[field].size and any each in page[field][index] {
    each.score - pages.char_score(page, record, field, index) > points
  }
}

spec fn is_before(form: Form, a: Position, b: Position) -> Bool {
  any j in 0..form.fields.size {
    form.fields[j].name == b.field and any i in 0..=j {
      form.fields[i].name == a.field and (i < j or a.index < b.index)
    }
  }
}
