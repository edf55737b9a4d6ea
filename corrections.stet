// The places where a record overrules the scanner.

import ./pages { Page, Record }
import ./rules/forms { Form }
import ./scans { Alternative, Position }

// How far a character's score is below the top score at its position.
pub type Cost = Int where it >= 0

// The record has `chosen`, though `scanned` had the top score. If several characters had it,
// `scanned` is the lowest in Unicode order. It needn't suit the field's format.
pub data Correction { position: Position, scanned: Char, chosen: Char, cost: Cost }

Correction is Shown {
  fn text(self) -> Text {
    "{@position}: '{@scanned}' changed to '{@chosen}', costing {@cost}"
  }
}

// They're in the form's order, and then by index.
pub fn corrections_in(form: Form, page: Page, record: Record) -> List<Correction> {
  var corrections = List<Correction>()
  for field, positions in page {
    for index, chosen in record[field].char_list() {
      offered = positions[index]
      top = first_choice(offered)
      if top.char == chosen { continue }
      cost = top.score - score_among(offered, chosen)
      if cost > 0 {
        position = Position { field: form.fields[field].name, index }
        corrections.push(Correction { position, scanned: top.char, chosen, cost })
      }
    }
  }

  corrections
}

fn first_choice(offered: [Alternative]) -> Alternative {
  var top = offered[0]
  for each in offered[1..] {
    if each.score > top.score or (each.score == top.score and each.char < top.char) { top = each }
  }

  top
}

// If a character was offered more than once, its highest score counts.
fn score_among(offered: [Alternative], char: Char) -> Int {
  best = offered.max_by(each => (each.char == char, each.score))
  best?.score else panic("a record's characters were offered")
}
