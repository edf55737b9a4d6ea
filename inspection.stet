// Decides where a person is sent to look.
//
// Each kind of page has its useful positions, in an order that doesn't depend on marks. The first
// that isn't marked is named, or the very first if they all are.

part inspection_proofs

import ./corrections { Correction }
import ./holds { Limits, exceeds }
import ./marks { Marks }
import ./pages { Page, chars_of }
import ./readings { Hold, Verdict }
import ./records { Reading }
import ./rules/forms { Form, matchers_of }
import ./scans { Position }
import ./search/groups { Group }
import ./search/outcomes { Outcome }
import ./search/search { Search, an_open_search_has_a_doubt }
import ./search/slots { Slot }
import ./search/splitting { is_split_of }
import ./search/standing { groups_of, standing_of }

pub fn position_to_inspect(
  verdict: Verdict,
  outcome: Outcome,
  limits: Limits,
  form: Form,
  page: Page,
  marks: Marks,
) -> Position? {
  match outcome {
    // There's no valid reading, so a marked position isn't named even as a last resort.
    :hopeless(hopeless) => if hopeless.can_be_mended {
      first_unmarked([hopeless.position], marks)
    } else {
      none
    }
    :fault(_, _) => none
    :undecided(search) => position_in_search(search, marks)
    :searched(searches) => if verdict is :held(hold) {
      position_on_held_page(hold, searches, limits, form, page, marks)
    } else {
      position_in_search(searches[try standing.weakest(searches)], marks)
    }
  }
}

// This is the only code that marks have a say in.
fn first_unmarked(positions: [read Position], marks: Marks) -> Position? {
  positions.first_where(position => not marks.has(position))
}

// It's none if choosing among the offered characters couldn't change the answer.
fn position_in_search(search: Search, marks: Marks) -> Position? {
  // Where there's a runner-up, a position is named, and the two have different options there.
  claim if search.is_sound() and search.found.size > 1 {
    any index, slot in search.group.slots {
      result == slot.position
        and is_weakest_difference(
          search.group,
          search.found[0].ranks,
          search.found[1].ranks,
          marks,
          index,
        )
    }
  }

  // If the work ran out first, it's the closest call for the best combination, or if that hasn't
  // been found, for the scanner's first choices.
  claim if search.is_sound() and standing_of(search).is_open() {
    any index, slot in search.group.slots {
      result == slot.position and is_closest_call(search.group, leading_ranks(search), marks, index)
    }
  }

  claim if standing_of(search) is :impossible | :solved(:unrivaled) { result is none }

  proof an_open_search_has_a_doubt(search)

  group = search.group
  match standing_of(search) {
    :impossible | :solved(:unrivaled) => none
    :unsolved => closest_call(group, measured_from: group.first_choices(), marks)
    :solved(:at_least(_)) => closest_call(group, measured_from: search.found[0].ranks, marks)
    :solved(:exactly(_)) =>
      weakest_difference(group, search.found[0].ranks, search.found[1].ranks, marks)
  }
}

// After its usual position come the corrections that are over a limit, and then the closest calls
// in all the fields to compare.
fn position_on_held_page(
  hold: Hold,
  searches: [Search],
  limits: Limits,
  form: Form,
  page: Page,
  marks: Marks,
) -> Position {
  spec is_split = is_split_of(groups_of(searches), form, page)
  claim if is_split and every each in hold.over_limit { has_rivals(form, page, each.position) } {
    has_rivals(form, page, result)
  }

  claim if is_split
      and hold.over_limit.first() is some(costliest)
      and not marks.has(costliest.position) {
    result == costliest.position
      or could_keep_a_top_character(form, page, hold.choice.best, costliest.position)
  }

  claim if marks.has(result) {
    (every each in hold.over_limit { marks.has(each.position) }) and every position: Position {
      if hold.fields.has(position.field) and is_in_doubt(position, searches) { marks.has(position) }
    }
  }

  proof if is_split { each_doubt_has_rivals(searches, form, page) }
  usual = usual_position(hold.over_limit[0], hold.choice.best, searches, limits, form, page)
  first_unmarked([usual], marks)
    else first_unmarked(hold.over_limit.map(each => each.position), marks)
    else first_unmarked(calls_in_fields(hold.fields, searches), marks)
    else usual
}

// If the checks overruled a character that its field could have kept, by more than the page allows,
// the real mistake is probably somewhere less certain. Otherwise the correction itself is what
// needs a look.
fn usual_position(
  costliest: Correction,
  best: Reading,
  searches: [Search],
  limits: Limits,
  form: Form,
  page: Page,
) -> Position {
  claim result == costliest.position or is_in_doubt(result, searches)
  claim if is_split_of(groups_of(searches), form, page) {
    result == costliest.position or could_keep_a_top_character(form, page, best, costliest.position)
  }

  if not exceeds(costliest, limits.page) { return costliest.position }
  for search in searches {
    slot = search.group.slots.first_where(slot => slot.position == costliest.position) else continue
    if not fits_with_top_put_back(best, slot, form, page) { return costliest.position }
    return closest_call(search.group, measured_from: search.group.first_choices(), Marks())
      else panic("the top character and the chosen one both suit")
  }

  panic("each position is in some group")
}

// Several characters may tie for the top score, and any of them will do. One that isn't among the
// slot's options doesn't suit the position, so it needn't be tried.
fn fits_with_top_put_back(best: Reading, slot: Slot, form: Form, page: Page) -> Bool {
  claim if result and slot.is_true_to(form, page) {
    could_keep_a_top_character(form, page, best, slot.position)
  }

  top = slot.options[0].score
  if page[slot.field][slot.position.index].any(each => each.score > top) { return false }
  slot.options.any(option => {
    option.score == top
      and matchers_of(form)[slot.field]
        .fits(with_char(best.fields[slot.position.field], slot.position.index, option.char))
  })
}

fn with_char(text: Str, index: Size, char: Char) -> Text {
  claim is_changed_to(char, index, chars_of(text), chars_of(result))

  var chars = text.char_list()
  chars[index] = char
  Text.from_chars(chars)
}

// A slot, and how far the option that's taken there is ahead of another. It's below 0 where a check
// overruled the scanner.
data Doubt { slot: read Slot, advantage: Int }

fn Doubt.new(slot: Slot, taken: Size, other: Size) -> Doubt {
  Doubt { slot, advantage: slot.options[taken].score - slot.options[other].score }
}

// Where the scanner backs a character least, it's the likeliest to be wrong. A tie goes to the
// first in the form's order, and then by index.
fn least_backed_first(take doubts: List<Doubt>) -> List<read Position> {
  claim every at, position in result {
    any doubt in old doubts {
      position == doubt.slot.position and every other in old doubts {
        if other.advantage < doubt.advantage {
          any earlier in 0..at { result[earlier] == other.slot.position }
        }
      }
    }
  }

  claim every doubt in old doubts {
    any position in result { position == doubt.slot.position }
  }

  doubts.sort_by(doubt => (doubt.advantage, doubt.slot.field, doubt.slot.position.index))
  doubts.map(doubt => doubt.slot.position)
}

fn least_backed(take doubts: List<Doubt>, marks: Marks) -> Position? {
  claim if (old doubts).is_empty() {
    result is none
  } else {
    any doubt in old doubts {
      result == doubt.slot.position and doubt.comes_first(old doubts, marks)
    }
  }

  positions = least_backed_first(doubts)
  first_unmarked(positions, marks) else positions.first()
}

// A look at any slot where the two differ tells them apart.
fn weakest_difference(group: Group, best: [Size], rival: [Size], marks: Marks) -> Position? {
  claim if group.has(best) and group.has(rival) and best != rival {
    any at, slot in group.slots {
      result == slot.position and is_weakest_difference(group, best, rival, marks, at)
    }
  }

  differing = group.all_slots().filter(at => best[at] != rival[at])
  least_backed(differing.map(at => Doubt(group.slots[at], best[at], rival[at])), marks)
}

// With no rival to go by, this is where the combination that it's measured from is least ahead of
// any other option. From the first choices, that's where the two best characters are nearest in
// score. From the best combination, any place where that overrules the first choices goes first.
fn closest_call(group: Group, measured_from: [Size], marks: Marks) -> Position? {
  claim if result is some(position) { has_doubt_at(group, position) }
  claim if group.has(measured_from) and any slot in group.slots { slot.options.size > 1 } {
    any at, slot in group.slots {
      result == slot.position and is_closest_call(group, measured_from, marks, at)
    }
  }

  least_backed(calls_in(group, measured_from), marks)
}

fn calls_in(group: Group, measured_from: [Size]) -> List<Doubt> {
  claim every call in result {
    any at in 0..group.slots.size { call.is_call_at(group, measured_from, at) }
  }

  claim every at, slot in group.slots {
    if slot.options.size > 1 {
      any call in result { call.is_call_at(group, measured_from, at) }
    }
  }

  var calls = List<Doubt>()
  for at, slot in group.slots {
    if slot.options.size == 1 { continue }
    taken = measured_from[at]
    calls.push(Doubt(slot, taken, other: if taken == 0 { 1 } else { 0 }))
  }

  calls
}

// They're measured from the first choices, and the closest is first.
fn calls_in_fields(fields: [Text], searches: [Search]) -> List<read Position> {
  claim every position in result { is_in_doubt(position, searches) }
  claim every position: Position {
    if fields.has(position.field) and is_in_doubt(position, searches) {
      any each in result { each == position }
    }
  }

  wanted = Set.of(fields)
  calls = searches.flat_map(search => calls_in(search.group, search.group.first_choices()))
  prove every call in calls { is_in_doubt(call.slot.position, searches) }
  prove every search in searches {
    every slot in search.group.slots {
      if slot.options.size > 1 {
        any call in calls { call.slot.position == slot.position }
      }
    }
  }

  least_backed_first(calls.filter(call => wanted.has(call.slot.position.field)))
}
