// Picks the position that a person could most usefully look at. One that's marked as illegible is
// picked only if all the others that would be of use are marked too.

import ../marks { Marks }
import ../scans { Position }
import ./groups { Group }
import ./search { Search, an_open_search_has_a_doubt, runner_up_differs }
import ./slots { Slot }
import ./standing { standing_of }

// It's none if choosing among the offered characters couldn't change the answer.
pub fn position_to_inspect(search: Search, marks: Marks) -> Position? {
  // Where there's a runner-up, a position is named, and the two have different options there.
  claim if search.is_sound() and search.found.size > 1 {
    any index, slot in search.group.slots {
      result == slot.position
        and is_weakest_difference(
          search.group,
          search.found[0].ranks,
          search.found[1].ranks,
          marks,
          index,
        )
    }
  }

  // If the work ran out first, it's the closest call for the best combination, or if that hasn't
  // been found, for the scanner's first choices.
  claim if search.is_sound() and standing_of(search).is_open() {
    any index, slot in search.group.slots {
      result == slot.position and is_closest_call(search.group, leading_ranks(search), marks, index)
    }
  }

  claim if standing_of(search) is :impossible | :solved(:unrivaled) { result is none }

  proof {
    runner_up_differs(search)
    an_open_search_has_a_doubt(search)
  }

  group = search.group
  slot = try match standing_of(search) {
    :impossible | :solved(:unrivaled) => none
    :unsolved => closest_call(group, group.first_choices(), marks)
    :solved(:at_least(_)) => closest_call(group, search.found[0].ranks, marks)
    :solved(:exactly(_)) =>
      weakest_difference(group, search.found[0].ranks, search.found[1].ranks, marks)
  }

  group.slots[slot].position
}

// Where the two best characters that suit the format are nearest in score. A tie goes to the first
// slot, and the slots are in the form's order.
pub fn closest_call_in(group: Group) -> Position? {
  claim if result is some(position) {
    any slot in group.slots { slot.position == position and slot.options.size > 1 }
  }

  claim if any slot in group.slots { slot.options.size > 1 } {
    any index, slot in group.slots {
      result == slot.position and is_closest_call(group, group.first_choices(), Marks(), index)
    }
  }

  group.slots[try closest_call(group, group.first_choices(), Marks())].position
}

// The same, among the slots of several groups, whose fields may be interleaved in the form.
pub fn closest_call_among(slots: [Slot]) -> Position? {
  claim (result is none) == every slot in slots { slot.options.size == 1 }
  claim if result is some(position) {
    any slot in slots { slot.position == position and slot.options.size > 1 }
  }

  slots
    .filter(slot => slot.options.size > 1)
    .min_by(slot => (advantage(slot, 0, over: 1), slot.field, slot.position.index))?.position
}

// Any slot where the two differ tells them apart. The one where the scanner backs the best least is
// the likeliest to be wrong, and if a check overruled the scanner there, other rivals dispute it
// too.
fn weakest_difference(group: Group, best: [Size], rival: [Size], marks: Marks) -> Size? {
  claim if group.has(best) and group.has(rival) and best != rival {
    result is some(slot) and is_weakest_difference(group, best, rival, marks, slot)
  }

  slots = group.all_slots().filter(slot => best[slot] != rival[slot])
  slots.min_by(slot => priority(group.slots[slot], best[slot], over: rival[slot], marks))
}

// With no rival to go by, this is the slot whose chosen character is least ahead of another.
fn closest_call(group: Group, ranks: [Size], marks: Marks) -> Size? {
  claim if group.has(ranks) and any slot in group.slots { slot.options.size > 1 } {
    result is some(slot) and is_closest_call(group, ranks, marks, slot)
  }

  slots = group.all_slots().filter(slot => group.slots[slot].options.size > 1)
  slots.min_by(
    slot => priority(
      group.slots[slot],
      ranks[slot],
      over: if ranks[slot] == 0 { 1 } else { 0 },
      marks,
    )
  )
}

// The lowest goes first: unmarked slots, and then those where one option is least ahead of the
// other.
fn priority(slot: Slot, rank: Size, over: Size, marks: Marks) -> (Bool, Int) {
  (marks.has(slot.position), advantage(slot, rank, over))
}

fn advantage(slot: Slot, rank: Size, over: Size) -> Int {
  slot.options[rank].score - slot.options[over].score
}

// The two differ at this slot, and it's unmarked if any such slot is. Of those that are marked as
// it is, there's none where the best is less far ahead.
pub spec fn is_weakest_difference(
  group: Group,
  best: [Size],
  rival: [Size],
  marks: Marks,
  slot: Int,
) -> Bool {
  0 <= slot < best.size == rival.size
    and best[slot] != rival[slot]
    and every other in 0..best.size {
      best[other] == rival[other]
        or (is_marked(group, marks, slot), group.score_at(slot, best) - group.score_at(slot, rival))
          <= (
            is_marked(group, marks, other),
            group.score_at(other, best) - group.score_at(other, rival),
          )
    }
}

// The slot is unmarked if any with a doubt is. Of those that are marked as it is, no change of one
// character costs less than some change at this slot does.
spec fn is_closest_call(group: Group, ranks: [Size], marks: Marks, slot: Int) -> Bool {
  0 <= slot < ranks.size == group.slots.size and any rank, option in group.slots[slot].options {
    rank != ranks[slot]
      and no_change_comes_before(
        group,
        ranks,
        marks,
        slot,
        group.score_at(slot, ranks) - option.score,
      )
  }
}

spec fn no_change_comes_before(
  group: Group,
  ranks: [Size],
  marks: Marks,
  slot: Int,
  cost: Int,
) -> Bool {
  every other in 0..min(ranks.size, group.slots.size) {
    every rank, option in group.slots[other].options {
      rank == ranks[other]
        or (is_marked(group, marks, slot), cost)
          <= (is_marked(group, marks, other), group.score_at(other, ranks) - option.score)
    }
  }
}

spec fn is_marked(group: Group, marks: Marks, slot: Int) -> Bool {
  0 <= slot < group.slots.size and marks.has(group.slots[slot].position)
}

spec fn leading_ranks(search: Search) -> List<Size> {
  search.found.first()?.ranks else search.group.slots.map(_ => Size(0))
}
