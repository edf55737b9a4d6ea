// Picks the position that a person could most usefully look at.

import ../scans { Position }
import ./groups { Group }
import ./search { Search, runner_up_differs }
import ./slots { Slot }
import ./standing { standing_of }

// It's none if choosing among the offered characters couldn't change the answer.
pub fn position_to_inspect(search: Search) -> Position? {
  // Where there's a runner-up, a position is named, and the two have different options there.
  claim if search.is_sound() and search.found.size > 1 {
    any index, slot in search.group.slots {
      result == slot.position and search.found[0].ranks[index] != search.found[1].ranks[index]
    }
  }

  proof runner_up_differs(search)
  group = search.group
  slot = try match standing_of(search) {
    :impossible | :solved(:unrivaled) => none
    :unsolved => closest_call(group, List.filled(group.slots.size, Size(0)))
    :solved(:at_least(_)) => closest_call(group, search.found[0].ranks)
    :solved(:exactly(_)) => weakest_difference(group, search.found[0].ranks, search.found[1].ranks)
  }

  group.slots[slot].position
}

// Any slot where the two differ tells them apart. The one where the scanner backs the best least is
// the likeliest to be wrong, and if a check overruled the scanner there, other rivals dispute it
// too.
fn weakest_difference(group: Group, best: [Size], rival: [Size]) -> Size? {
  slots = group.all_slots().filter(slot => best[slot] != rival[slot])
  slots.min_by(slot => advantage(group.slots[slot], best[slot], over: rival[slot]))
}

// With no rival to go by, this is the slot whose chosen character is least ahead of another.
fn closest_call(group: Group, ranks: [Size]) -> Size? {
  slots = group.all_slots().filter(slot => group.slots[slot].options.size > 1)
  slots.min_by(
    slot => advantage(group.slots[slot], ranks[slot], over: if ranks[slot] == 0 { 1 } else { 0 })
  )
}

fn advantage(slot: Slot, rank: Size, over: Size) -> Int {
  slot.options[rank].score - slot.options[over].score
}
