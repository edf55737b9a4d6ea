// Why a search loses no valid combination, and finds them in order.

part of search

spec fn Search.holds_each_once(self) -> Bool {
  every ranks: List<Size> {
    if @is_unrefuted(ranks) { @times_held(ranks) == 1 }
  }
}

// It passes each link that has rejected a combination so far, as any valid combination does.
spec fn Search.is_unrefuted(self, ranks: [Size]) -> Bool {
  claim if @group.is_valid(ranks) { result }

  @group.has(ranks) and every index, link in @group.links {
    if @conflicts.has(index) { @group.satisfies(link, ranks) }
  }
}

spec fn Search.has_noted(self, conflict: Size?) -> Bool {
  if conflict is some(link) { @conflicts.has(link) } else { true }
}

spec fn gets_past(group: Group, conflict: Size?, ranks: [Size]) -> Bool {
  group.has(ranks)
    and if conflict is some(link) {
      link < group.links.size and group.satisfies(group.links[link], ranks)
    } else {
      true
    }
}

spec fn Search.times_held(self, ranks: [Size]) -> Int {
  @found.count(candidate => candidate.ranks == ranks)
    + @open.items().count(branch => branch.region.has_untried(ranks))
}

spec fn Search.is_queue_sound(self) -> Bool {
  is_heap(@open.items(), is_before)
    and every branch in @open.items() { branch.is_sound(@group) and @has_noted(branch.conflict) }
}

// Nothing that's left in it scores more than its next combination.
spec fn Branch.is_sound(self, group: Group) -> Bool {
  opaque
  @is_ready(group) and every ranks: List<Size> {
    if group.is_valid(ranks) and @region.has_untried(ranks) { group.exact_score(ranks) <= @score }
  }
}

spec fn Branch.is_ready(self, group: Group) -> Bool {
  leads_to(group, @trail, @region)
    and explains(group, @region, @conflict)
    and is_free(group, @region, @slot)
    and @score == score_after(group, @region, @slot)
}

spec fn Region.is_in(self, group: Group) -> Bool {
  group.has(@corner) and @is_pinned.size == @corner.size
}

spec fn Region.has(self, ranks: [Size]) -> Bool {
  ranks.size == @corner.size and @is_pinned.size == @corner.size and every slot in 0..ranks.size {
    if @is_pinned[slot] { ranks[slot] == @corner[slot] } else { ranks[slot] >= @corner[slot] }
  }
}

spec fn Region.has_untried(self, ranks: [Size]) -> Bool { @has(ranks) and ranks != @corner }

spec fn leads_to(group: Group, trail: Trail, region: Region) -> Bool {
  region.is_in(group) and every slot in 0..region.corner.size {
    region.corner[slot] == rank_in(trail, slot)
      and region.is_pinned[slot] == is_pinned_in(trail, slot)
  }
}

spec fn rank_in(trail: Trail, slot: Int) -> Int {
  match trail {
    :whole => 0
    :advanced(at, earlier) => rank_in(earlier, slot) + Int(at == slot)
    :pinned(_, earlier) => rank_in(earlier, slot)
  }
}

spec fn is_pinned_in(trail: Trail, slot: Int) -> Bool {
  match trail {
    :whole => false
    :advanced(_, earlier) => is_pinned_in(earlier, slot)
    :pinned(at, earlier) => at == slot or is_pinned_in(earlier, slot)
  }
}

// The corner really does fail the link that's blamed.
spec fn explains(group: Group, region: Region, conflict: Size?) -> Bool {
  if conflict is some(link) {
    link < group.links.size and not group.satisfies(group.links[link], region.corner)
  } else {
    true
  }
}

spec fn could_help(group: Group, conflict: Size?, slot: Int) -> Bool {
  if conflict is some(link) {
    link < group.links.size and any read in group.links[link].scope { read == slot }
  } else {
    true
  }
}

spec fn is_free(group: Group, region: Region, slot: Int) -> Bool {
  region.is_in(group)
    and 0 <= slot < group.slots.size
    and not region.is_pinned[slot]
    and region.corner[slot] + 1 < group.slots[slot].options.size
}

spec fn score_after(group: Group, region: Region, slot: Int) -> Int {
  require is_free(group, region, slot)

  options = group.slots[slot].options
  group.exact_score(region.corner)
    - options[region.corner[slot]].score
    + options[region.corner[slot] + 1].score
}

proof fn some_slot_has_to_advance(group: Group, region: Region, conflict: Size?, ranks: [Size]) {
  require region.is_in(group), explains(group, region, conflict)
  require gets_past(group, conflict, ranks), region.has_untried(ranks)
  claim any slot in 0..ranks.size {
    could_help(group, conflict, slot)
      and is_free(group, region, slot)
      and group.exact_score(ranks) <= score_after(group, region, slot)
  }

  if conflict is some(link) {
    groups.only_scope_matters(group, group.links[link], ranks, region.corner)
  }

  // To pass, a combination has to differ from the corner at a slot that the failed check reads.
  prove any slot in 0..ranks.size {
    could_help(group, conflict, slot) and ranks[slot] != region.corner[slot]
  }

  prove every slot in 0..ranks.size {
    if ranks[slot] != region.corner[slot] {
      is_free(group, region, slot) and group.exact_score(ranks) <= score_after(group, region, slot)
    }
  } by {
    groups.later_ranks_score_less(group, region.corner, ranks, slot)
  }
}

proof fn next_best_keeps_order(before: Search, after: Search) {
  spec known = before.found.size

  require identical(before.group, after.group), before.has_found_the_best()
  require after.found.size == known + 1, after.found[..known] == before.found

  spec next = after.found[known]

  require after.group.is_valid(next.ranks), next.score == after.group.exact_score(next.ranks)
  require before.bounds_the_rest(next.score)

  claim after.has_found_the_best()
}

pub proof fn runner_up_differs(search: Search) {
  claim if search.is_sound() and search.found.size > 1 {
    search.found[0].ranks != search.found[1].ranks
  }
}

pub proof fn an_open_search_has_a_doubt(search: Search) {
  claim if search.is_sound() and search.ceiling() is not none {
    any slot in search.group.slots { slot.options.size > 1 }
  }
}
