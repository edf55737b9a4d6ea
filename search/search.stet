// Finds a group's valid combinations, from the most plausible to the least.
//
// What's left to try is kept as regions. A region's best combination is its corner. When that fails
// a check, so does everything that agrees with it on the slots that the check reads, so the next
// one worth trying advances whichever of those slots costs least. That splits the region in two:
// the part where that slot has advanced, and the part where it's pinned.

import ../rules/checks { Check }
import ./groups { Group }

pub data Candidate { ranks: List<Size>, score: Int }

pub type Search {
  pub readonly group: Group,
  // The valid combinations so far, with the best first.
  pub readonly found: List<Candidate> = [],
  // The links that have rejected a combination.
  conflicts: Set<Size> = Set(),
  pub readonly steps: Size = 0,
  open: Heap<Branch> = Heap(),
}

// The combinations that have each slot at the corner's rank, or at a later one if it isn't pinned.
data Region { corner: List<Size>, is_pinned: List<Bool> }

// The splits that led to a region, with the latest first. Regions share their earlier splits, so a
// step takes the same memory however large the group is.
type Trail = whole | advanced(Size, Frozen<Trail>) | pinned(Size, Frozen<Trail>)

// A region whose corner has been tried.
data Branch {
  trail: Frozen<Trail>,
  // The link that the corner failed, or none if it was valid.
  conflict: Size?,
  // The slot to advance next, and the score that the corner will then have.
  slot: Size,
  score: Int,
  serial: Int,
}

// In a tie, the newest goes first. That keeps what has been mended so far, when many scores are
// equal.
fn is_before(a: Branch, b: Branch) -> Bool {
  a.score > b.score or (a.score == b.score and a.serial > b.serial)
}

// Starts by trying the scanner's first choices.
pub fn Search.new(take group: Group) -> Search {
  trail = Frozen.of(Trail.whole)
  region = replay(trail, group.slots.size)
  var search = Search { group }
  search.try_corner(trail, region)
  search
}

// No valid combination that's still to be found scores more than this. It's none if none is left.
pub fn Search.ceiling(self) -> Int? { @open.peek()?.score }

// The checks that have rejected a combination.
pub fn Search.failed_checks(self) -> List<Check> {
  @conflicts.map(link => @group.links[link].constraint.check)
}

// Tries one more combination.
pub fn Search.step(edit self) {
  branch = @open.pop(is_before) else panic("a search without a ceiling has no next step")
  @steps += 1

  var region = replay(branch.trail, @group.slots.size)
  region.is_pinned[branch.slot] = true
  @keep_open(
    Frozen.of(Trail.pinned(branch.slot, branch.trail)),
    region,
    branch.conflict,
    serial: 2 * @steps,
  )

  region.is_pinned[branch.slot] = false
  region.corner[branch.slot] += 1
  @try_corner(Frozen.of(Trail.advanced(branch.slot, branch.trail)), region)
}

fn Search.try_corner(edit self, trail: Frozen<Trail>, region: Region) {
  conflict = @group.conflict(region.corner)
  if conflict is some(link) {
    @conflicts.add(link)
  } else {
    @found.push(Candidate { ranks: region.corner, score: @group.score(region.corner) })
  }

  @keep_open(trail, region, conflict, serial: 2 * @steps + 1)
}

// Queues the rest of a region, unless no slot that could help is free to advance.
fn Search.keep_open(edit self, trail: Frozen<Trail>, region: Region, conflict: Size?, serial: Int) {
  slot = cheapest_slot(@group, region, conflict) else return
  score = @group.score(region.corner) - cost_to_advance(@group, region, slot)
  @open.push(Branch { trail, conflict, slot, score, serial }, is_before)
}

fn cheapest_slot(group: Group, region: Region, conflict: Size?) -> Size? {
  slots = if conflict is some(link) { group.links[link].scope } else { group.all_slots() }
  slots
    .filter(slot => can_advance(group, region, slot))
    .min_by(slot => cost_to_advance(group, region, slot))
}

fn can_advance(group: Group, region: Region, slot: Size) -> Bool {
  not region.is_pinned[slot] and region.corner[slot] + 1 < group.slots[slot].options.size
}

fn cost_to_advance(group: Group, region: Region, slot: Size) -> Int {
  options = group.slots[slot].options
  options[region.corner[slot]].score - options[region.corner[slot] + 1].score
}

fn replay(trail: Frozen<Trail>, size: Size) -> Region {
  var region = Region { corner: List.filled(size, Size(0)), is_pinned: List.filled(size, false) }
  var rest: read Trail = trail.value
  loop {
    match rest {
      :whole => return region
      :advanced(slot, earlier) => {
        region.corner[slot] += 1
        rest = earlier
      }
      :pinned(slot, earlier) => {
        region.is_pinned[slot] = true
        rest = earlier
      }
    }
  }
}
