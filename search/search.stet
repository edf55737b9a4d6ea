// Finds a group's valid combinations, from the most plausible to the least.
//
// What's left to try is kept as regions. A region's best combination is its corner. When that fails
// a check, so does everything that agrees with it on the slots that the check reads, so the next
// one worth trying advances whichever of those slots costs least. That splits the region in two:
// the part where that slot has advanced, and the part where it's pinned.

part search_proofs

import ../rules/checks { Check }
import ./groups { Group }

pub data Candidate { ranks: List<Size>, score: Int }

pub type Search {
  pub readonly group: Group,
  // The valid combinations so far, with the best first.
  pub readonly found: List<Candidate> = [],
  // The links that have rejected a combination.
  conflicts: Set<Size> = Set(),
  pub readonly steps: Size = 0,
  open: Heap<Branch> = Heap(),
}

// The combinations that have each slot at the corner's rank, or at a later one if it isn't pinned.
data Region { corner: List<Size>, is_pinned: List<Bool> }

// The splits that led to a region, with the latest first. Regions share their earlier splits, so a
// step takes the same memory however large the group is.
type Trail = whole | advanced(Size, Frozen<Trail>) | pinned(Size, Frozen<Trail>)

// A region whose corner has been tried.
data Branch {
  trail: Frozen<Trail>,
  region: ProofOnly<Region>,
  // The link that the corner failed, or none if it was valid.
  conflict: Size?,
  // The slot to advance next, and the score that the corner will then have.
  slot: Size,
  score: Int,
  serial: Int,
}

// In a tie, the newest goes first. That keeps what has been mended so far, when many scores are
// equal.
fn is_before(a: Branch, b: Branch) -> Bool {
  a.score > b.score or (a.score == b.score and a.serial > b.serial)
}

// Starts by trying the scanner's first choices.
pub fn Search.new(take group: Group) -> Search {
  claim result.is_sound() and identical(result.group, old group) and result.steps == 0
  claim Group.conflict.calls.size == 1

  trail = Frozen.of(Trail.whole)
  region = replay(trail, group.slots.size)
  var search = Search { group }
  search.try_corner(trail, region)
  search
}

// No valid combination that's still to be found scores more than this. It's none if none is left.
pub fn Search.ceiling(self) -> Int? {
  claim if @is_sound() { @bounds_the_rest(result) }

  @open.peek()?.score
}

// The checks that have rejected a combination.
pub fn Search.failed_checks(self) -> List<Check> {
  // If there's no valid combination, those checks are enough to reject them all.
  claim if @is_sound() and @found.is_empty() and @ceiling() is none {
    reject_everything(result, @group)
  }

  @conflicts.map(link => @group.links[link].constraint.check)
}

// Tries one more combination.
pub fn Search.step(edit self) {
  proved require @is_sound()
  claim @is_sound() and identical(@group, old @group) and @steps == old @steps + 1
  claim Group.conflict.calls.size == 1

  branch = @take_best_branch()
  spec before = branch.region
  slot = branch.slot
  @steps += 1

  var region = replay(branch.trail, @group.slots.size)
  prove region.corner == before.corner and region.is_pinned == before.is_pinned

  region.is_pinned[slot] = true
  pinned = Frozen.of(Trail.pinned(slot, branch.trail))
  @keep_open(pinned, region, branch.conflict, serial: 2 * @steps)

  region.is_pinned[slot] = false
  region.corner[slot] += 1
  @try_corner(Frozen.of(Trail.advanced(slot, branch.trail)), region)

  // Whatever was untried in the region is in exactly one of its two parts.
  prove @holds_each_once()
  prove @has_found_the_best() by {
    groups.one_change_in_score(@group, before.corner, region.corner, slot)
    if @found.size > (old @found).size { next_best_keeps_order(old self, self) }
  }
}

fn Search.take_best_branch(edit self) -> Branch {
  proved require @is_sound()
  claim @is_queue_sound() and result.is_ready(@group) and (old self).bounds_the_rest(result.score)
  claim @has_noted(result.conflict)
  claim every ranks: List<Size> {
    if @is_unrefuted(ranks) {
      @times_held(ranks) + Int(result.region.has_untried(ranks)) == 1
    }
  }

  prove if @open.size > 0 { @bounds_the_rest(@open.items()[0].score) }

  @open.pop(is_before) else panic("a search without a ceiling has no next step")
}

fn Search.try_corner(edit self, trail: Frozen<Trail>, region: Region) {
  proved require leads_to(@group, trail, region), @is_queue_sound()
  claim @is_queue_sound() and Group.conflict.calls.size == 1
  claim if @group.is_valid(region.corner) {
    @found.size == old @found.size + 1
      and @found[..old @found.size] == old @found
      and @found[old @found.size].ranks == region.corner
      and @found[old @found.size].score == @group.exact_score(region.corner)
  } else {
    @found == old @found
  }

  claim every ranks: List<Size> {
    if @is_unrefuted(ranks) {
      (old self).is_unrefuted(ranks)
        and @times_held(ranks) == (old self).times_held(ranks) + Int(region.has(ranks))
    }
  }

  conflict = @group.conflict(region.corner)
  if conflict is some(link) {
    @conflicts.add(link)
  } else {
    @found.push(Candidate { ranks: region.corner, score: @group.score(region.corner) })
  }

  @keep_open(trail, region, conflict, serial: 2 * @steps + 1)
}

// Queues the rest of a region, unless no slot that could help is free to advance.
fn Search.keep_open(edit self, trail: Frozen<Trail>, region: Region, conflict: Size?, serial: Int) {
  proved require leads_to(@group, trail, region),
    explains(@group, region, conflict),
    @has_noted(conflict),
    @is_queue_sound()
  claim @is_queue_sound()
  claim every ranks: List<Size> {
    if @is_unrefuted(ranks) {
      @times_held(ranks) == (old self).times_held(ranks) + Int(region.has_untried(ranks))
    }
  }

  slot = cheapest_slot(@group, region, conflict) else return
  score = @group.score(region.corner) - cost_to_advance(@group, region, slot)
  @open.push(Branch { trail, region: proof_only(region), conflict, slot, score, serial }, is_before)
}

fn cheapest_slot(group: Group, region: Region, conflict: Size?) -> Size? {
  proved require region.is_in(group), explains(group, region, conflict)
  claim if result is some(slot) { is_free(group, region, slot) }
  claim every ranks: List<Size> {
    if gets_past(group, conflict, ranks) and region.has_untried(ranks) {
      result is some(slot) and group.exact_score(ranks) <= score_after(group, region, slot)
    }
  } by {
    some_slot_has_to_advance(group, region, conflict, ranks)
  }

  slots = if conflict is some(link) { group.links[link].scope } else { group.all_slots() }
  slots
    .filter(slot => can_advance(group, region, slot))
    .min_by(slot => cost_to_advance(group, region, slot))
}

fn can_advance(group: Group, region: Region, slot: Size) -> Bool {
  not region.is_pinned[slot] and region.corner[slot] + 1 < group.slots[slot].options.size
}

fn cost_to_advance(group: Group, region: Region, slot: Size) -> Int {
  options = group.slots[slot].options
  options[region.corner[slot]].score - options[region.corner[slot] + 1].score
}

fn replay(trail: Frozen<Trail>, size: Size) -> Region {
  claim result.corner.size == size and result.is_pinned.size == size
  claim every slot in 0..size {
    result.corner[slot] == rank_in(trail, slot)
      and result.is_pinned[slot] == is_pinned_in(trail, slot)
  }

  var region = Region { corner: List.filled(size, Size(0)), is_pinned: List.filled(size, false) }
  var rest: read Trail = trail.value
  loop {
    invariant every slot in 0..size {
      region.corner[slot] + rank_in(rest, slot) == rank_in(trail, slot)
        and (region.is_pinned[slot] or is_pinned_in(rest, slot)) == is_pinned_in(trail, slot)
    }

    match rest {
      :whole => return region
      :advanced(slot, earlier) => {
        region.corner[slot] += 1
        rest = earlier
      }
      :pinned(slot, earlier) => {
        region.is_pinned[slot] = true
        rest = earlier
      }
    }
  }
}

// Each combination has been found once, or is waiting in one branch, or fails one of the conflicts.
pub spec fn Search.is_sound(self) -> Bool {
  @has_found_the_best() and @is_queue_sound() and @holds_each_once()
}

// No valid combination that's still to be found scores more. If it's none, all have been found.
pub spec fn Search.bounds_the_rest(self, ceiling: Int?) -> Bool {
  every ranks: List<Size> {
    if @group.is_valid(ranks) and not is_among(@found, ranks) {
      ceiling is some(score) and @group.exact_score(ranks) <= score
    }
  }
}

// Each candidate is valid, and only those that were found before it score more.
pub spec fn Search.has_found_the_best(self) -> Bool {
  every index, candidate in @found {
    @group.is_valid(candidate.ranks)
      and candidate.score == @group.exact_score(candidate.ranks)
      and every ranks: List<Size> {
        if @group.is_valid(ranks) and @group.exact_score(ranks) > candidate.score {
          is_among(@found[..index], ranks)
        }
      }
  }
}

pub spec fn reject_everything(checks: [Check], group: Group) -> Bool {
  every ranks: List<Size> {
    if group.has(ranks) {
      any link in group.links {
        not group.satisfies(link, ranks)
          and any check in checks { identical(check, link.constraint.check) }
      }
    }
  }
}

pub spec fn is_among(found: [Candidate], ranks: [Size]) -> Bool {
  any candidate in found { candidate.ranks == ranks }
}
