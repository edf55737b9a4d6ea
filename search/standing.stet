// Shares the work among a page's groups, and says how far the page as a whole has been settled.
//
// The best record has the best combination of each group, and the runner-up differs from it in just
// one group. So a page stands wherever its weakest group does, and only work there can help.

import ./groups { Group }
import ./search { Search }
import ./translation { Picks }

// How far the best record's score is above that of every other valid one.
pub type Lead =
  | exactly(Int)
  // The work ran out before a runner-up was found, but any closer one had been ruled out.
  | at_least(Int)
  // There's no other valid record.
  | unrivaled

Lead is Shown {
  fn text(self) -> Text {
    match self {
      :exactly(points) => "a lead of {points}"
      :at_least(points) => "a lead of at least {points}"
      :unrivaled => "no rival"
    }
  }
}

pub type Standing = impossible | unsolved | solved(Lead)

// A rival that's exactly the margin behind is within it, so a tie never clears one.
pub fn Lead.clears(self, margin: Int) -> Bool {
  match self {
    :exactly(points) | :at_least(points) => points > margin
    :unrivaled => true
  }
}

pub fn standing_of(search: Search) -> Standing {
  claim (result is :solved(_)) == (search.found.size > 0)
  claim if result is :solved(:exactly(points)) {
    search.found.size > 1 and points == search.found[0].score - search.found[1].score
  }

  claim if search.is_sound() { is_true_of_group(result, search) }

  match (search.found[..], search.ceiling()) {
    ([], none) => :impossible
    ([], some(_)) => :unsolved
    ([_], none) => :solved(:unrivaled)
    ([best], some(ceiling)) => :solved(:at_least(best.score - ceiling))
    ([best, second, ..], _) => :solved(:exactly(best.score - second.score))
  }
}

// Whether more work could change it.
pub fn Standing.is_open(self) -> Bool { self is :unsolved | :solved(:at_least(_)) }

// How far to search: until each group has some valid combination, or until the lead is known.
pub type Goal = solve | settle

fn Standing.falls_short_of(self, goal: Goal) -> Bool {
  match goal {
    :solve => self is :unsolved
    :settle => @is_open()
  }
}

// Unsolved groups take turns, so that a hard one can't hide that another is impossible.
fn strength(search: Search) -> (Int, Int, Int) {
  match standing_of(search) {
    :impossible => (0, 0, 0)
    :unsolved => (1, search.steps, 0)
    :solved(:exactly(points)) => (2, points, 0)
    :solved(:at_least(points)) => (2, points, 1)
    :solved(:unrivaled) => (3, 0, 0)
  }
}

// The index of the weakest group's search. It's none only for a page without fields.
pub fn weakest(searches: [Search]) -> Size? {
  claim (result is none) == searches.is_empty()
  claim if result is some(index) {
    index < searches.size and every search in searches {
      is_as_strong(standing_of(search), standing_of(searches[index]))
    }
  }

  claim if result is some(index) { is_weakest(searches, index) }

  searches.find_min_by(strength)
}

pub fn standing_of_page(searches: [Search]) -> Standing {
  spec are_sound = every search in searches { search.is_sound() }
  claim if are_sound and result is :impossible {
    every picks: Picks { not are_valid(searches, picks) }
  }

  claim if are_sound and result is :solved(lead) { leads_by(searches, lead) } by {
    if are_sound and result is :solved(lead) { a_page_leads_as_its_groups_do(searches, lead) }
  }

  claim if is_settled(searches) { not result.is_open() }

  if weakest(searches) is some(index) { standing_of(searches[index]) } else { :solved(:unrivaled) }
}

// Works on the weakest group until the goal or the limit is reached, or a group proves impossible.
pub fn run(take groups: List<Group>, goal: Goal, work_limit: Int) -> List<Search> {
  claim every search in result { search.is_sound() }
  claim result.size == (old groups).size
    and every index, search in result { identical(search.group, (old groups)[index]) }
  claim result.sum(search => search.steps) <= max(work_limit, 0)
  claim result.sum(search => search.steps) >= work_limit or has_reached(result, goal)

  // The steps that are counted are the combinations that were tried, after each group's first.
  claim Group.conflict.calls.size == result.size + result.sum(search => search.steps)

  var searches = List<Search>(), turns = Heap<Turn>()
  for index, group in take groups {
    invariant searches.size == index and searches.sum(search => search.steps) == 0
    invariant is_queue_of(turns, searches, except: none) and Group.conflict.calls.size == index

    search = Search(group)
    searches.push(search)
    give_turn(edit turns, searches, index)
  }

  for work in 0..work_limit {
    invariant searches.size == (old groups).size and searches.sum(search => search.steps) == work
    invariant every at, search in searches {
      search.is_sound() and identical(search.group, (old groups)[at])
    }

    // This is why the search whose turn it is stands for the whole page.
    invariant is_queue_of(turns, searches, except: none)

    index = take_turn(edit turns, searches) else break
    if not standing_of(searches[index]).falls_short_of(goal) { break }
    searches[index].step()
    give_turn(edit turns, searches, index)
  }

  searches
}

data Turn { strength: (Int, Int, Int), index: Size }

fn is_weaker(a: Turn, b: Turn) -> Bool { (a.strength, a.index) < (b.strength, b.index) }

// Returns the index of the weakest search.
fn take_turn(edit turns: Heap<Turn>, searches: [Search]) -> Size? {
  proved require is_queue_of(turns, searches, except: none)
  claim (result is none) == searches.is_empty()
  claim if result is some(index) {
    is_weakest(searches, index) and is_queue_of(turns, searches, except: index)
  }

  prove every at in 0..searches.size {
    any turn in turns.items() { turn.index == at }
  }

  prove every turn in turns.items() { turns.items()[0].strength <= turn.strength }

  Turn { index, .. } = try turns.pop(is_weaker)
  prove turns_of(turns.items(), index) + 1 == turns_of((old turns).items(), index)
  prove turns_of(turns.items(), index) == 0
  index
}

fn give_turn(edit turns: Heap<Turn>, searches: [Search], index: Size) {
  proved require index < searches.size, is_queue_of(turns, searches, except: index)
  claim is_queue_of(turns, searches, except: none)

  turns.push(Turn { strength: strength(searches[index]), index }, is_weaker)
}

// Each search has one turn, which has its present strength, apart from one that's being worked on.
spec fn is_queue_of(turns: Heap<Turn>, searches: [Search], except: Size?) -> Bool {
  is_heap(turns.items(), is_weaker)
    and (every turn in turns.items() {
      turn.index < searches.size
        and except != turn.index
        and turn.strength == strength_of(searches[turn.index])
    })
    and every index in 0..searches.size { except == index or turns_of(turns.items(), index) == 1 }
}

spec fn turns_of(turns: [Turn], index: Int) -> Int { turns.count(turn => turn.index == index) }

spec fn strength_of(search: Search) -> (Int, Int, Int) {
  opaque
  strength(search)
}

// More work couldn't change how the page stands.
pub spec fn is_settled(searches: [Search]) -> Bool { has_reached(searches, :settle) }

pub spec fn has_reached(searches: [Search], goal: Goal) -> Bool {
  searches.is_empty() or any index, search in searches {
    is_weakest(searches, index) and not standing_of(search).falls_short_of(goal)
  }
}

pub spec fn is_weakest(searches: [Search], index: Int) -> Bool {
  0 <= index < searches.size
    and every search in searches { strength_of(searches[index]) <= strength_of(search) }
}

pub spec fn groups_of(searches: [Search]) -> List<Group> {
  opaque

  claim result.size == searches.size
    and every index, search in searches { identical(result[index], search.group) }

  searches.map(search => search.group)
}

pub spec fn are_valid(searches: [Search], picks: Picks) -> Bool {
  picks.size == searches.size
    and every index, search in searches { search.group.is_valid(picks[index]) }
}

pub spec fn are_the_best(searches: [Search], picks: Picks) -> Bool {
  picks.size == searches.size and every index, search in searches {
    search.found.size > 0 and picks[index] == search.found[0].ranks
  }
}

// How far a record's score is below the best one's.
pub spec fn shortfall(searches: [Search], picks: Picks) -> Int {
  range_list(0, searches.size).sum(index => shortfall_at(searches, picks, index))
}

pub spec fn shortfall_at(searches: [Search], picks: Picks, index: Int) -> Int {
  if not 0 <= index < min(searches.size, picks.size) or searches[index].found.size == 0 { return 0 }
  searches[index].found[0].score - searches[index].group.exact_score(picks[index])
}

// No other valid record is nearer to the best than the lead says, and none is ahead of it.
pub spec fn leads_by(searches: [Search], lead: Lead) -> Bool {
  every picks: Picks {
    if are_valid(searches, picks) and not are_the_best(searches, picks) {
      lead.is_true_of_rival(shortfall(searches, picks))
    }
  }
}

// A valid record could be this far behind the best one, without making the lead false.
pub spec fn Lead.is_true_of_rival(self, behind: Int) -> Bool {
  self is :exactly(points) | :at_least(points) and behind >= max(points, 0)
}

spec fn is_true_of_group(standing: Standing, search: Search) -> Bool {
  match standing {
    :impossible => every ranks: List<Size> { not search.group.is_valid(ranks) }
    :unsolved => true
    :solved(lead) => group_leads_by(search, lead)
  }
}

spec fn group_leads_by(search: Search, lead: Lead) -> Bool {
  search.found.size > 0 and every ranks: List<Size> {
    if search.group.is_valid(ranks) and ranks != search.found[0].ranks {
      lead.is_true_of_rival(search.found[0].score - search.group.exact_score(ranks))
    }
  }
}

spec fn is_as_strong(standing: Standing, other: Standing) -> Bool {
  match other {
    :impossible => true
    :unsolved => standing is not :impossible
    :solved(:unrivaled) => standing is :solved(:unrivaled)
    :solved(:exactly(least) | :at_least(least)) => standing is :solved(lead)
      and (lead is :unrivaled or (lead is :exactly(points) | :at_least(points) and points >= least))
  }
}

proof fn a_page_leads_as_its_groups_do(searches: [Search], lead: Lead) {
  require every search in searches { search.has_found_the_best() and group_leads_by(search, lead) }
  claim leads_by(searches, lead)

  prove every picks: Picks {
    every index in 0..searches.size {
      if are_valid(searches, picks) {
        shortfall(searches, picks) >= shortfall_at(searches, picks, index)
      }
    }
  } by {
    prove if are_valid(searches, picks) {
      every at in 0..searches.size { shortfall_at(searches, picks, at) >= 0 }
    }
  }
}
